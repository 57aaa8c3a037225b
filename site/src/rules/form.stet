// A block as it's being filled in, which may not make a block yet.
import unicode
import ./address { read_address }
import ./block { Block, CalendarMoment, EpisodeNumber, Id, Kind, Priority }
import ./span { forever, long_ago }

pub data Form {
  id: Id,
  kind: Kind,
  number: EpisodeNumber? = none,
  title: Text = "",
  note: Text = "",
  emoji: Text = "",
  address: Text = "",
  starts: CalendarMoment? = none,
  ends: CalendarMoment? = none,
  priority: Priority = :normal,
  replaces: Id? = none,
  // True of a new episode until its maker chooses what it replaces. See succession.stet.
  wants_suggestion: Bool = false,
}

pub type Field = number | title | address | starts | ends
pub data Problem { field: Field, message: Text }

pub fn Form.of(block: Block) -> Form {
  claim has_same_timing(result, block) and not result.wants_suggestion
  claim (result.title, result.note, result.emoji, result.address)
    == (block.title, block.note, block.emoji, block.address)

  Block { id, kind, number, title, note, emoji, address, starts, ends, priority, replaces } = block
  Form { id, kind, number, title, note, emoji, address, starts, ends, priority, replaces }
}

// Keeps the fields that were changed since `base`, and takes the others from `latest`.
pub fn Form.rebased(self, base: Form, latest: Form) -> Form {
  // Neither side's changes are lost if the other made none.
  claim if latest == base { result == self }
  claim if self == base {
    result == Form {
      ..latest,
      id: @id,
      kind: @kind,
      number: @number,
      wants_suggestion: @wants_suggestion,
    }
  }

  Form {
    ..self,
    title: merged(@title, base.title, latest.title),
    note: merged(@note, base.note, latest.note),
    emoji: merged(@emoji, base.emoji, latest.emoji),
    address: merged(@address, base.address, latest.address),
    starts: merged(@starts, base.starts, latest.starts),
    ends: merged(@ends, base.ends, latest.ends),
    priority: merged(@priority, base.priority, latest.priority),
    replaces: merged(@replaces, base.replaces, latest.replaces),
  }
}

fn merged<T: Equal + Copy>(typed: T, base: T, latest: T) -> T {
  if typed == base { latest } else { typed }
}

// Fails with the first problem, from the top of the form.
pub fn Form.to_block(self) -> Block {
  claim if succeeds { has_same_timing(self, result) }
  claim if succeeds {
    result.title == unicode.trim(@title)
      and result.note == unicode.trim(@note)
      and result.emoji == unicode.trim(@emoji)
      and (@address.is_blank() or read_address(@address) == result.address)
  }

  // It's refused just when the title, the address or the timing is wrong.
  claim succeeds
    == (not unicode.trim(@title).is_empty()
      and (@address.is_blank() and @kind != :link or read_address(@address) is not none)
      and has_usable_timing(self))

  title = unicode.trim(@title)
  if title.is_empty() { fail Problem { field: :title, message: "Give it a title." } }
  address = @checked_address()
  Block { ..@outline(), title, address, note: unicode.trim(@note), emoji: unicode.trim(@emoji) }
}

fn Form.checked_address(self) -> Text {
  // An episode is often planned before its video has an address.
  if @address.is_blank() and @kind != :link { return "" }
  read_address(@address)
    else fail Problem { field: :address, message: "Enter a web address, such as example.com/shop." }
}

// The block without its words, which is enough to say when it would show.
pub fn Form.outline(self) -> Block {
  claim succeeds == has_usable_timing(self)
  claim if succeeds { has_same_timing(self, result) }

  if @kind == :episode and @number is none {
    fail Problem { field: :number, message: "Give it a number." }
  }

  if @kind == :countdown and @ends is none {
    fail Problem { field: :ends, message: "Say what time it counts down to." }
  }

  if @starts is some(start) and @ends is some(end) and end <= start {
    fail Problem { field: :ends, message: "It has to end after it starts." }
  }

  Block {
    id: @id,
    kind: @kind,
    number: if @kind == :episode { @number } else { none },
    title: "",
    starts: @starts,
    ends: @ends,
    priority: @priority,
    replaces: if @replaces == @id { none } else { @replaces },
  }
}

// The two agree on all that decides when and where a block shows. A form only shows a number for an
// episode, and never offers the block itself under Replaces.
pub spec fn has_same_timing(form: Form, block: Block) -> Bool {
  (block.id, block.kind, block.priority) == (form.id, form.kind, form.priority)
    and (block.starts, block.ends) == (form.starts, form.ends)
    and (form.kind != :episode or block.number == form.number)
    and if form.replaces == form.id {
      block.replaces is none
    } else {
      block.replaces == form.replaces
    }
}

spec fn has_usable_timing(form: Form) -> Bool {
  (form.kind != :episode or form.number is not none)
    and (form.kind != :countdown or form.ends is not none)
    and (form.starts else long_ago) < (form.ends else forever)
}
