// Which block is open in the editor, and the ways to open one.
import ./playhead
import ./rules/block { Block, Date, Id, Kind }
import ./rules/form { Form }
import ./rules/span { Span }
import ./store

// What the editor began with. It keeps its own copy while that's being changed.
pub var opened: Form? = none

pub fn open(block: Block) { @opened = Form.of(block) }

pub fn close() { @opened = none }

// A new block starts at the previewed moment, if that's in the future. A new episode always has a
// start, and takes over from the episode that's current then.
pub fn add(kind: Kind) {
  start = Date.of(max(playhead.moment, playhead.now).round_down(1m))
  @opened = if kind == :episode {
    Form {
      ..blank(kind),
      starts: start,
      replaces: current_episode(max(playhead.moment, playhead.now)),
    }
  } else {
    Form { ..blank(kind), starts: if playhead.moment > playhead.now { start } else { none } }
  }
}

// Opens a new block whose dates are those of a gap.
pub fn fill(kind: Kind, gap: Span) {
  @opened = Form { ..blank(kind), starts: Date.of(gap.from), ends: Date.of(gap.until) }
}

pub fn extend(block: Block, until: Moment) {
  @opened = Form { ..Form.of(block), ends: Date.of(until) }
}

// Ids are random, so that blocks that are made in two tabs or on two devices stay distinct.
fn blank(kind: Kind) -> Form {
  number = if kind == :episode { store.plan.stack.next_number() } else { none }
  Form { id: Random.below(1 << 50), kind, number, emoji: kind.emoji }
}

fn current_episode(at: Moment) -> Id? {
  position = try store.schedule.episodes().first_where(it => store.schedule.runs[it].has(at))
  store.schedule.blocks[position].id
}
