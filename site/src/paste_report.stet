// Shows what a paste would do: its totals, and then each row's outcome.
import fields
import locale
import extra/data_table
import ./playhead
import ./rules/block { Block }
import ./rules/outcome { Outcome }
import ./rules/paste { Paste }
import ./rules/runs { run_of }
import ./rules/schedule { Schedule }
import ./rules/sheet { Sheet }
import ./rules/stack { Stack }
import ./wording { episode_names }

data Line { place: Int, name: Text, outcome: Outcome = :unchanged }
Line is fields.Fields { skip outcome }

pub view PasteReport(sheet: Sheet, paste: Paste) {
  live schedule = Schedule(paste.after.blocks, 1)
  live table = data_table.table(lines_of(sheet, paste), line => "{line.place}", [])

  <div class="summary" role="status">
    <b>{totals(paste.outcomes)}</b>
    if not sheet.ignored.is_empty() {
      <p>
        "Ignored {if sheet.ignored.size == 1 { "column" } else { "columns" }}: {sheet.ignored.join(", ")}."
      </p>
    }
    if paste.obstacle is none | some(:no_change) { <p>{current_words(@schedule, playhead.now)}</p> }
  </div>
  <ul id={@table.top_id} class="lines" aria-label="What each row comes to">
    for line in @table.page.map(row => row.record) key line.place {
      <ReportLine line={line} after={paste.after}/>
    }
  </ul>
  <data_table.Footer table={@table} label="Pages of pasted rows"/>
}

fn lines_of(sheet: Sheet, paste: Paste) -> List<Line> {
  lines = List.filled_by(sheet.rows.size, index => Line {
    place: sheet.rows[index].place,
    name: sheet.rows[index].name,
    outcome: paste.outcomes[index],
  })

  lines.sorted_by(line => line.outcome is not :wrong(_))
}

table label(outcome: Outcome) -> Str {
  :wrong(_)       => "wrong"
  :new(_)         => "new"
  :put_back(_)    => "put back"
  :new_address(_) => "new address"
  :unchanged      => "unchanged"
  :skipped        => "skipped"
}

// Such as "3 rows: 2 new, 1 unchanged."
fn totals(outcomes: [Outcome]) -> Text {
  var counts = Map<Text, Int>()
  for outcome in outcomes.sorted_by(it => it is not :wrong(_)) {
    counts.get_or_insert(label(outcome), 0) += 1
  }

  parts = counts.map((name, count) => "{count.with_commas()} {name}")
  "{outcomes.size.with_noun("row", "rows")}: {parts.join(", ")}."
}

fn current_words(schedule: Schedule, now: Moment) -> Text {
  current = schedule.active(now).map(it => schedule.blocks[it]).filter(it => it.kind == :episode)
  if current.is_empty() { return "No episode will be current now." }
  "{current.size.with_noun("episode", "episodes")} will be current now: {episode_names(current).join(", ")}."
}

view ReportLine(line: Line, after: Stack) {
  <li>
    <b>{line.name}</b>
    <small class="muted">"Row {line.place}"</small>
    <span
      class="badge"
      class.danger={line.outcome is :wrong(_)}
      class.success={line.outcome is :new(_) | :put_back(_) | :new_address(_)}
    >
      {label(line.outcome)}
    </span>
    <p>
      for i, detail in details(line.outcome, after) key i { <span>{detail}</span> }
    </p>
  </li>
}

fn details(outcome: Outcome, after: Stack) -> List<Text> {
  match outcome {
    :wrong(reason) => [reason]
    :new(episode) | :put_back(episode) => {
      added = after.find(episode.id) else return ["It has no start yet."]
      timing_words(added, after) + [address_words(added)]
    }
    :new_address(episode) => [address_words(episode)]
    :unchanged => []
    :skipped => ["It has been withdrawn."]
  }
}

fn timing_words(episode: Block, after: Stack) -> List<Text> {
  start = episode.starts else return ["Goes straight to the archive."]
  var words: List<Text> = ["Starts {in_full(start)}."]
  if episode.ends is some(end) { words.push("Ends {in_full(end)}.") }
  if run_of(episode, after.blocks).is_empty() { words.push("Goes straight to the archive then.") }
  replaced = if episode.replaces is some(id) { after.find(id)?.name() } else { none }
  words + ["Replaces {replaced else "nothing"}."]
}

// A back catalogue spans years, so every date has its year.
fn in_full(at: Moment) -> Text {
  "{locale.moment_date(at, :short_weekday)}, {locale.date_time(at)}"
}

fn address_words(episode: Block) -> Text {
  if episode.address.is_empty() { return "No address yet." }
  "Leads to {episode.address.trim_prefix("https://")}"
}
