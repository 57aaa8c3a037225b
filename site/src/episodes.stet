// A table of every episode that has ever had a number, and where a search for it leads.
import fields
import icons { Icon }
import extra/data_table
import ./editing
import ./playhead
import ./rules/block { Block }
import ./store
import ./wording { standing }

data EpisodeSummary { number: Int, title: Text, standing: Text, address: Text }
EpisodeSummary is fields.Fields

live columns = [
  data_table.column("number", "No.", numeric: true),
  data_table.column("title", "Title"),
  data_table.column("standing", "At the previewed time"),
  data_table.column("address", "Leads to"),
]

pub view EpisodeTable() {
  live summaries =
    listed() + store.plan.stack.withdrawn.values().map(block => summary_of(block, "Withdrawn"))
  live table =
    data_table.table(@summaries, episode => "{episode.number}", @columns, default_sort: "-number")

  <div class="stack">
    <div class="row">
      <p class="muted">
        "A number is never changed or reused, so old videos still point to the right place."
      </p>
      <button on.click={editing.open_paste()}>
        <Icon name={icons.clipboard_paste}/>"Paste episodes"
      </button>
      <data_table.Search class="end" table={@table} label="Search episodes"/>
    </div>
    <data_table.Table
      table={@table}
      label="Episodes"
      class="in-pane"
      empty="There are no episodes yet."
    >
      view cell(episode, field) {
        match field {
          "title" => <Title episode={episode}/>
          "address" => <span class="address">
            {
              if episode.address.is_empty() {
                "No address yet"
              } else {
                episode.address.trim_prefix("https://")
              }
            }
          </span>
          else => "{@table.cell_text(episode, field)}"
        }
      }
    </data_table.Table>
    <data_table.Footer table={@table}/>
  </div>
}

fn listed() -> List<EpisodeSummary> {
  store.schedule.episodes().map(
    position => summary_of(
      store.schedule.blocks[position],
      standing(store.schedule, playhead.lineup, position, playhead.moment),
    )
  )
}

fn summary_of(block: Block, standing_words: Str) -> EpisodeSummary {
  EpisodeSummary {
    number: block.number else panic("an episode has a number"),
    title: block.title,
    standing: standing_words,
    address: block.address,
  }
}

view Title(episode: EpisodeSummary) {
  stack = store.plan.stack

  if stack.blocks.first_where(block => block.number == episode.number) is some(block) {
    <button class="link" on.click={editing.open(block)}>{episode.title}</button>
  } else if stack.withdrawn.values().first_where(block => block.number == episode.number)
      is some(block) {
    <del>{episode.title}</del>
    " "
    <button class="small" aria-label="Put back {block.name()}" on.click={editing.open(block)}>
      "Put back"
    </button>
  }
}
