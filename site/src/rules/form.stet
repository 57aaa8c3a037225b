// A block as it's being filled in, which may not make a block yet.
import unicode
import ./address { read_address }
import ./block { Block, Date, EpisodeNumber, Id, Kind, Priority }

pub data Form {
  id: Id,
  kind: Kind,
  number: EpisodeNumber? = none,
  title: Text = "",
  note: Text = "",
  emoji: Text = "",
  address: Text = "",
  starts: Date? = none,
  ends: Date? = none,
  priority: Priority = :normal,
  replaces: Id? = none,
  // True of a new episode until its maker chooses what it replaces. See succession.stet.
  wants_suggestion: Bool = false,
}

pub type Field = number | title | address | ends
pub data Problem { field: Field, message: Text }

pub fn Form.of(block: Block) -> Form {
  Block { id, kind, number, title, note, emoji, address, starts, ends, priority, replaces } = block
  Form { id, kind, number, title, note, emoji, address, starts, ends, priority, replaces }
}

// Fails with the first problem, from the top of the form.
pub fn Form.to_block(self) -> Block {
  title = unicode.trim(@title)
  if title.is_empty() { fail Problem { field: :title, message: "Give it a title." } }
  address = @checked_address()
  Block { ..@outline(), title, address, note: unicode.trim(@note), emoji: unicode.trim(@emoji) }
}

fn Form.checked_address(self) -> Text {
  // An episode is often planned before its video has an address.
  if @address.is_blank() and @kind != :link { return "" }
  read_address(@address)
    else fail Problem { field: :address, message: "Enter a web address, such as example.com/shop." }
}

// The block without its words, which is enough to say when it would show.
pub fn Form.outline(self) -> Block {
  if @kind == :episode and @number is none {
    fail Problem { field: :number, message: "Give it a number." }
  }

  if @kind == :countdown and @ends is none {
    fail Problem { field: :ends, message: "Say what time it counts down to." }
  }

  if @starts is some(start) and @ends is some(end) and end <= start {
    fail Problem { field: :ends, message: "It has to end after it starts." }
  }

  Block {
    id: @id,
    kind: @kind,
    number: if @kind == :episode { @number } else { none },
    title: "",
    starts: @starts,
    ends: @ends,
    priority: @priority,
    replaces: if @replaces == @id { none } else { @replaces },
  }
}
