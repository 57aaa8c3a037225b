// When each block is active, once replacements are counted. That stretch is the block's run.
//
// A replacement and the block that it replaces are never active together. If the replacement has a
// start, the other block leaves then. If it has none, it waits for the other block to leave.
// Neither case follows a chain, so blocks that replace each other in a ring can't cause a loop.
import ./block { Block }
import ./span { Span, forever, long_ago }

pub fn run_of(block: Block, blocks: [Block]) -> Span {
  // A run stays within the block's own dates.
  claim if block.starts is some(start) { result.from == start }
  claim if block.ends is some(end) { result.until <= end }

  // It's over once a replacement has started, and nothing else makes it any shorter.
  claim every other in blocks {
    if other.replaces == block.id and other.starts is some(start) { result.until <= start }
  }

  claim if block.starts is none and block.replaces is none { result.from == long_ago }
  claim result.until == (block.ends else forever)
    or blocks.any(other => other.replaces == block.id and other.starts == result.until)

  // A block that waits isn't there from the beginning, and stays hidden if what it waits for is
  // gone.
  claim if block.starts is none and block.replaces is some(awaited) {
    long_ago < result.from <= forever
      and (result.from == forever or blocks.any(other => other.id == awaited))
  }

  Span { from: arrival(block, blocks), until: departure(block, blocks) }
}

fn arrival(block: Block, blocks: [Block]) -> Moment {
  if block.starts is some(start) { return start }
  awaited = block.replaces else return long_ago

  // If the block that it waits for is missing, it's safer to stay hidden than to show too soon.
  replaced = blocks.first_where(other => other.id == awaited) else return forever
  departure(replaced, blocks)
}

fn departure(block: Block, blocks: [Block]) -> Moment {
  var earliest: Moment = block.ends else forever
  for other in blocks {
    if other.replaces == block.id and other.starts is some(start) {
      earliest = min(earliest, start)
    }
  }

  earliest
}

// What a block's run becomes when another is added to the page.
pub fn run_beside(block: Block, run: Span, added: Block, added_run: Span) -> Span {
  handover: Moment = added.starts else forever
  until = if added.replaces == block.id { min(run.until, handover) } else { run.until }
  if block.starts is none and block.replaces is some(awaited) {
    if awaited == added.id { return Span { from: added_run.until, until } }
    if added.replaces == awaited { return Span { from: min(run.from, handover), until } }
  }

  Span { from: run.from, until }
}

pub proof fn run_beside_is_right(before: [Block], added: Block, after: [Block], block: Block) {
  require after == [added] + before
  require added.replaces is none or before.any(other => added.replaces == other.id)

  claim run_of(block, after)
    == run_beside(block, run_of(block, before), added, run_of(added, after))

  if block.starts is none and block.replaces is some(id) and id != added.id {
    if before.find_where(other => other.id == id) is some(j) {
      prove run_of(block, before).from == run_of(before[j], before).until
      prove run_of(block, after).from == run_of(before[j], after).until
    }
  }
}

// When an episode joins the archive. That waits for a start of its own, but not for its turn, which
// may never come.
pub fn archived_from(episode: Block, run: Span) -> Moment {
  if episode.starts is none { run.until } else { max(run.from, run.until) }
}

// When an episode comes onto the page. With no start, that's when it gets its turn, or when it's
// archived without one.
pub fn debut(episode: Block, run: Span) -> Moment {
  claim every blocks: List<Block> {
    if run == run_of(episode, blocks) { result == findable_from(episode, blocks) }
  }

  episode.starts else min(run.from, run.until)
}

// From this moment on, an episode is somewhere on the page. This checks `debut`, so it mustn't
// call it.
pub spec fn findable_from(episode: Block, blocks: [Block]) -> Moment {
  run = run_of(episode, blocks)
  min(run.from, archived_from(episode, run))
}

pub spec fn has_unique_ids(blocks: [Block]) -> Bool {
  every i in 0..blocks.size {
    every j in 0..blocks.size { i == j or blocks[i].id != blocks[j].id }
  }
}

pub proof fn handovers_are_clean(blocks: [Block], earlier: Block, later: Block) {
  require has_unique_ids(blocks) and blocks.has(earlier) and blocks.has(later)
  require later.replaces == earlier.id

  // The two are never active together, and one that waits takes over at the very moment.
  claim run_of(earlier, blocks).until <= run_of(later, blocks).from
  claim if later.starts is none { run_of(later, blocks).from == run_of(earlier, blocks).until }
}
