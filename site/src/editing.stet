// Which block is open in the editor, the ways to open one, and whether episodes are being pasted.
import ./playhead
import ./rules/block { Block, CalendarMoment, Kind }
import ./rules/form { Form }
import ./rules/span { Span }
import ./store

// What the editor began with. It keeps its own copy while that's being changed.
pub var opened: Form? = none

pub fn open(block: Block) { @opened = Form.of(block) }

pub fn close() { @opened = none }

pub var is_pasting = false

pub fn open_paste() { @is_pasting = true }

pub fn close_paste() { @is_pasting = false }

// The previewed moment, or now if that's later.
pub live default_start = max(playhead.moment, playhead.now)

// A new block starts at the previewed moment, if that's in the future. A new episode is always
// offered a start.
pub fn add(kind: Kind) {
  has_start = kind == :episode or playhead.moment > playhead.now
  starts = if has_start { CalendarMoment.of(@default_start.round_down(1m)) } else { none }
  @opened = Form { ..blank(kind), starts }
}

// Opens a new block whose dates are those of a gap.
pub fn fill(kind: Kind, gap: Span) {
  @opened = Form {
    ..blank(kind),
    starts: CalendarMoment.of(gap.from),
    ends: CalendarMoment.of(gap.until),
  }
}

pub fn extend(block: Block, until: Moment) {
  @opened = Form { ..Form.of(block), ends: CalendarMoment.of(until) }
}

// Ids are random, so that blocks that are made in two tabs or on two devices stay distinct.
fn blank(kind: Kind) -> Form {
  number = if kind == :episode { store.plan.stack.next_number() } else { none }
  Form {
    id: Random.below(1 << 50),
    kind,
    number,
    emoji: kind.emoji,
    wants_suggestion: kind == :episode,
  }
}
