// What becomes of the handovers that a block had, when it's taken off the page.
import ./block { Block, CalendarMoment, Id, is_same_but_for_timing }
import ./runs { findable_from, handovers_are_clean, has_unique_ids, run_of }
import ./span { Span, forever, long_ago }

// The other blocks, once the one at `position` has gone.
pub fn remaining(before: [Block], position: Size) -> List<Block> {
  proved require position < before.size and has_unique_ids(before)

  spec others = before.without(position)
  claim result.size == others.size
  claim every i, block in result { is_same_but_for_timing(block, others[i]) }
  claim every i, block in result {
    keeps_times(others[i], run_of(others[i], before), run_of(block, result), before[position])
  }

  claim every i, block in result {
    block.kind != :episode or findable_from(block, result) == findable_from(others[i], before)
  }

  claim every block in result {
    block.replaces != before[position].id
      or block.starts is none
      or needs_its_handovers(before[position], before)
  }

  claim if needs_its_handovers(before[position], before) {
    keeps_handovers(before, position, result)
  }

  removed = before[position]
  after = (before[..position] + before[position + 1..]).map(block => keep_end(block, removed))
  settled = after.map(block => let_go(keep_start(block, before, after), removed, before))
  prove every i in 0..settled.size {
    ends_in_time(others[i], run_of(others[i], before), run_of(settled[i], settled), removed)
  } by {
    ends_are_kept(before, position, after, settled, i)
  }

  prove every i in 0..settled.size {
    starts_in_time(others[i], run_of(others[i], before), run_of(settled[i], settled))
  } by {
    starts_are_kept(before, position, after, settled, i)
  }

  settled
}

// How the run of a block that stays can change, from `was` to `now`.
pub spec fn keeps_times(block: Block, was: Span, now: Span, removed: Block) -> Bool {
  starts_in_time(block, was, now) and ends_in_time(block, was, now, removed)
}

spec fn starts_in_time(block: Block, was: Span, now: Span) -> Bool {
  if block.starts is not none or not was.is_empty() {
    now.from == was.from
  } else {
    was.from <= now.from
  }
}

// Only a countdown, or a block that was replaced by its start, runs on once what cut it short has
// gone.
spec fn ends_in_time(block: Block, was: Span, now: Span, removed: Block) -> Bool {
  was_cut_short = removed.replaces == block.id and removed.starts == was.until
  may_run_on =
    was_cut_short and (block.kind == :countdown or block.starts is not none and was.is_empty())
  if may_run_on { now.until >= was.until } else { now.until == was.until }
}

// A withdrawn episode keeps the dates that its handovers gave it, in case it's put back.
pub fn standing_alone(block: Block, run: Span) -> Block {
  claim is_same_but_for_timing(result, block)

  if run.is_empty() { return block }
  Block {
    ..block,
    starts: CalendarMoment.of(run.from),
    ends: CalendarMoment.of(run.until),
    replaces: none,
  }
}

// A block that would never have had its turn goes on waiting.
fn keep_start(block: Block, before: [Block], after: [Block]) -> Block {
  claim is_same_but_for_timing(result, block)

  run = run_of(block, before)
  if run.is_empty() or run.from == run_of(block, after).from { return block }
  Block { ..block, starts: CalendarMoment.of(run.from) }
}

// An episode that never had a turn has no dates to stand alone on. So its replacement goes on
// naming it, and ends it again if it's put back.
fn needs_its_handovers(removed: Block, before: [Block]) -> Bool {
  removed.kind == :episode and run_of(removed, before).is_empty()
}

fn let_go(block: Block, removed: Block, before: [Block]) -> Block {
  claim is_same_but_for_timing(result, block)

  if block.replaces == removed.id
      and block.starts is not none
      and not needs_its_handovers(removed, before) {
    Block { ..block, replaces: none }
  } else {
    block
  }
}

// A countdown is left alone, since its end is also what it counts down to.
fn keep_end(block: Block, removed: Block) -> Block {
  claim is_same_but_for_timing(result, block)

  if removed.replaces != block.id or block.kind == :countdown { return block }
  end = removed.starts else return block
  is_cut_short = (block.starts else long_ago) < end < (block.ends else forever)
  if is_cut_short { Block { ..block, ends: end } } else { block }
}

spec fn keeps_handovers(before: [Block], position: Size, after: [Block]) -> Bool {
  others = before.without(position)
  after.size == others.size and every i, block in after {
    (block.id, block.replaces) == (others[i].id, others[i].replaces)
      and (block.starts == others[i].starts
        or others[i].starts is none and block.starts == run_of(others[i], before).from)
      and (before[position].starts is not none
        or run_of(block, after).until == run_of(others[i], before).until)
  }
}

pub proof fn handovers_resume(before: [Block], position: Size, after: [Block]) {
  require position < before.size and has_unique_ids(before)
  require if needs_its_handovers(before[position], before) {
    keeps_handovers(before, position, after)
  }

  spec removed = before[position]
  spec again = [removed] + after
  claim if needs_its_handovers(removed, before) {
    run_of(removed, again) == run_of(removed, before)
  }

  if needs_its_handovers(removed, before) {
    spec others = before.without(position)
    prove every i in 0..after.size { again[i + 1] == after[i] and before.has(others[i]) }

    // The same blocks cut it short, and one that has been given a start does so no sooner.
    prove every i in 0..after.size {
      if after[i].replaces == removed.id and after[i].starts is some(start) {
        run_of(removed, before).until <= start
      }
    } by {
      if others[i].replaces == removed.id { handovers_are_clean(before, removed, others[i]) }
    }

    prove every i in 0..after.size {
      if others[i].replaces == removed.id and others[i].starts is some(start) {
        run_of(removed, again).until <= start
      }
    } by {
      prove again[i + 1] == after[i]
    }

    prove run_of(removed, again).until >= run_of(removed, before).until
    prove run_of(removed, again).until <= run_of(removed, before).until

    // What it waits for leaves when it did, or is gone as it was.
    if removed.starts is none and removed.replaces is some(id) {
      if others.find_where(other => other.id == id) is some(j) {
        prove has_unique_ids(again) and again.has(after[j]) and again[0] == removed
        handovers_are_clean(before, others[j], removed)
        handovers_are_clean(again, after[j], removed)
        prove run_of(after[j], again).until == run_of(after[j], after).until
      } else {
        prove every block in again { block.id != id }
        prove every block in before { block.id != id }
      }
    }
  }
}

// The lemmas below are about the lists that `remaining` goes through.
spec fn are_stages(before: [Block], position: Size, after: [Block], settled: [Block]) -> Bool {
  position < before.size
    and has_unique_ids(before)
    and after.size == before.size - 1
    and settled.size == after.size
    and every i in 0..after.size {
      after[i] == keep_end(before.without(position)[i], before[position])
        and settled[i] == let_go(keep_start(after[i], before, after), before[position], before)
    }
}

proof fn ends_are_kept(before: [Block], position: Size, after: [Block], settled: [Block], i: Size) {
  require are_stages(before, position, after, settled) and i < after.size

  spec block = before.without(position)[i]
  spec was = run_of(block, before)
  claim was.until <= run_of(settled[i], settled).until <= run_of(after[i], after).until
  claim ends_in_time(block, was, run_of(settled[i], settled), before[position])

  spec others = before.without(position)

  // No start that was given to a waiting block is earlier than this one's old end.
  prove before.has(block) and block.id != before[position].id
  prove every j in 0..after.size {
    if settled[j].replaces == block.id and settled[j].starts is some(start) { was.until <= start }
  } by {
    prove before.has(others[j])
  }

  // And every other block that cut it short still does.
  prove every j in 0..after.size {
    if others[j].replaces == block.id and others[j].starts is some(start) {
      after[j].replaces == block.id
        and after[j].starts == start
        and settled[j].replaces == block.id
        and settled[j].starts == start
    }
  }

  prove run_of(settled[i], settled).until <= run_of(after[i], after).until
  prove every j in 0..after.size {
    if others[j].replaces == block.id and others[j].starts is some(start) {
      run_of(settled[i], settled).until <= start
    }
  }
}

proof fn starts_are_kept(
  before: [Block],
  position: Size,
  after: [Block],
  settled: [Block],
  i: Size,
) {
  require are_stages(before, position, after, settled) and i < after.size

  spec block = before.without(position)[i]
  claim starts_in_time(block, run_of(block, before), run_of(settled[i], settled))

  spec others = before.without(position)
  prove run_of(after[i], before).from == run_of(block, before).from
  if block.starts is none and block.replaces is some(id) {
    spec turn = run_of(block, before).from
    prove long_ago < turn <= forever
    prove run_of(block, before).until <= (after[i].ends else forever)
    prove if settled[i].starts is some(start) { run_of(settled[i], settled).from == start }
    prove after[i].starts is none and after[i].replaces == id

    // What it waits for is either still on the page, with its end kept, or gone.
    if others.find_where(other => other.id == id) is some(j) {
      ends_are_kept(before, position, after, settled, j)
      handovers_are_clean(before, others[j], block)
      prove has_unique_ids(after) and has_unique_ids(settled)
      handovers_are_clean(after, after[j], after[i])
      if settled[i].replaces == id { handovers_are_clean(settled, settled[j], settled[i]) }
    } else {
      prove every k in 0..after.size { after[k].id != id and settled[k].id != id }
    }
  }
}
