// A table of every episode that has ever had a number, and where a search for it leads.
import fields
import icons { Icon }
import extra/data_table
import ./editing
import ./playhead
import ./rules/block { Block }
import ./store
import ./wording { standing }

data Entry { number: Int, title: Text, standing: Text, address: Text }
Entry is fields.Fields

live columns = [
  data_table.column("number", "No.", numeric: true),
  data_table.column("title", "Title"),
  data_table.column("standing", "At the previewed time"),
  data_table.column("address", "Leads to"),
]

pub view EpisodeTable() {
  live entries =
    listed() + store.plan.stack.withdrawn.values().map(block => entry_for(block, "Withdrawn"))
  live table =
    data_table.table(@entries, entry => "{entry.number}", @columns, default_sort: "-number")

  <div class="stack">
    <div class="row">
      <p class="muted">
        "A number is never changed or reused, so old videos still point to the right place."
      </p>
      <button on.click={editing.open_paste()}>
        <Icon name={icons.clipboard_paste}/>"Paste episodes"
      </button>
      <data_table.Search class="end" table={@table} label="Search episodes"/>
    </div>
    <data_table.Table
      table={@table}
      label="Episodes"
      class="in-pane"
      empty="There are no episodes yet."
    >
      view cell(entry, field) {
        match field {
          "title" => <Title entry={entry}/>
          "address" => <span class="address">
            {
              if entry.address.is_empty() {
                "No address yet"
              } else {
                entry.address.trim_prefix("https://")
              }
            }
          </span>
          else => "{@table.cell_text(entry, field)}"
        }
      }
    </data_table.Table>
    <data_table.Footer table={@table}/>
  </div>
}

fn listed() -> List<Entry> {
  store.schedule.episodes().map(
    position => entry_for(
      store.schedule.blocks[position],
      standing(store.schedule, playhead.lineup, position, playhead.moment),
    )
  )
}

fn entry_for(block: Block, standing_words: Str) -> Entry {
  Entry {
    number: block.number else panic("an episode has a number"),
    title: block.title,
    standing: standing_words,
    address: block.address,
  }
}

view Title(entry: Entry) {
  stack = store.plan.stack

  if stack.blocks.first_where(block => block.number == entry.number) is some(block) {
    <button class="link" on.click={editing.open(block)}>{entry.title}</button>
  } else if stack.withdrawn.values().first_where(block => block.number == entry.number)
      is some(block) {
    <del>{entry.title}</del>
    " "
    <button class="small" aria-label="Put back {block.name()}" on.click={editing.open(block)}>
      "Put back"
    </button>
  }
}
