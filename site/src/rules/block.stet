// A block is one thing on the page, with the dates and the priority that its maker gave it.
import json { Json }
import ./span { forever, long_ago }

pub type Id = Int
pub type EpisodeNumber = Int where 1 <= it <= 999_999, "Use a whole number from 1 to 999,999."

// A moment that a block can start or end at.
pub type CalendarMoment = Moment where long_ago < it < forever, "Use a date from 1970 to 9999."

// A `where` can't take its message from a constant, so these take theirs from it, at build time.
pub const number_advice = message_for<EpisodeNumber>(json.encode(0))
pub const date_advice = message_for<CalendarMoment>(json.encode(long_ago))

fn message_for<T: Json + Owned>(out_of_range: Str) -> Text {
  _ = json.decode<T>(out_of_range) catch e { return "{e.reason}" }
  panic("that value is in range")
}

pub table Kind | label: Str     | emoji: Str | purpose: Str {
  link         | "Link"         | "🔗"       | "A shop, a sponsor or a sign-up"
  countdown    | "Countdown"    | "⏳"       | "Ticks toward a launch, and then leaves"
  announcement | "Announcement" | "📣"       | "News that shouldn’t be missed"
  episode      | "Episode"      | "🎬"       | "Gets a number, and later joins the archive"
}

pub table Priority | label: Str | level: Int {
  low              | "Low"      | 1
  normal           | "Normal"   | 2
  high             | "High"     | 3
  urgent           | "Urgent"   | 4
}

// The claims about top spots compare levels, so they'd miss two that were swapped here.
claim Priority.low.level < Priority.normal.level < Priority.high.level < Priority.urgent.level

pub data Block {
  key id: Id,
  kind: Kind,
  number: EpisodeNumber? = none,
  title: Text,
  note: Text = "",
  emoji: Text = "",
  address: Text = "",
  starts: CalendarMoment? = none,
  ends: CalendarMoment? = none,
  priority: Priority = :normal,
  replaces: Id? = none,
}
  where (kind == :episode) == (number is not none), "Episodes have numbers, and nothing else does.",
    kind != :countdown or ends is not none, "A countdown needs an end.",
    (starts else long_ago) < (ends else forever), "A block has to start before it ends.",
    replaces != id, "A block can't replace itself."

pub Block is Json

// What the builder calls a block, such as "#12 Dumplings".
pub fn Block.name(self) -> Text {
  if @number is some(number) { "#{number} {@title}" } else { @title }
}

// Only its start, its end and what it replaces can differ, and they needn't.
pub spec fn is_same_but_for_timing(block: Block, original: Block) -> Bool {
  block.id == original.id
    and (block.kind, block.number, block.priority)
      == (original.kind, original.number, original.priority)
    and (block.title, block.note, block.emoji, block.address)
      == (original.title, original.note, original.emoji, original.address)
}
