// Decides what followers see at a moment. Blocks are named here by their positions in page order.
import ./block { Block }
import ./runs { archived_from, findable_from, run_beside, run_beside_is_right, run_of }
import ./span { Span }

pub const max_spots = 5

pub type Spots = Int where 1 <= it <= max_spots

pub type Schedule {
  pub readonly blocks: List<Block>,
  pub readonly runs: List<Span>,
  pub readonly spots: Spots,
}
  claim @runs.size == @blocks.size
  claim every position, block in @blocks { @runs[position] == run_of(block, @blocks) }

pub fn Schedule.new(blocks: [Block], spots: Spots) -> Schedule {
  claim result.blocks == blocks and result.spots == spots

  Schedule { blocks, runs: blocks.map(block => run_of(block, blocks)), spots }
}

// Adds a block at the top. This takes one pass, where a new Schedule takes one for each block.
pub fn Schedule.add(edit self, added: Block) {
  proved require added.replaces is none or @blocks.any(block => added.replaces == block.id)
  claim @blocks == [added] + old @blocks

  spec before = @blocks
  @blocks.insert(0, added)
  run = run_of(added, @blocks)
  prove every block in before {
    run_of(block, @blocks) == run_beside(block, run_of(block, before), added, run)
  } by {
    run_beside_is_right(before, added, @blocks, block)
  }

  others = List.filled_by(@runs.size, it => run_beside(@blocks[it + 1], @runs[it], added, run))
  @runs = [run] + others
}

// The three parts of the followers' page.
pub type Place = top | more | archive

pub data Lineup { top: List<Size>, more: List<Size>, archive: List<Size> }

pub fn Lineup.part(self, place: Place) -> [Size] {
  match place {
    :top => @top
    :more => @more
    :archive => @archive
  }
}

pub fn Lineup.is_active(self, position: Size) -> Bool { @top.has(position) or @more.has(position) }

pub fn Lineup.shows(self, position: Size) -> Bool { @is_active(position) or @archive.has(position) }

pub fn Schedule.lineup(self, at: Moment) -> Lineup {
  // Every active block is either in a top spot or listed below, and no other block is.
  claim every position in 0..@blocks.size {
    @runs[position].has(at) == (result.top.has(position) or result.more.has(position))
  }

  claim every position in result.top { not result.more.has(position) }

  // The top spots go to the best blocks, in order, and none is left open while a block is below.
  claim result.top.size <= @spots and (result.top.size == @spots or result.more.is_empty())
  claim every winner in result.top {
    every loser in result.more { outranks(@blocks, winner, loser) }
  }

  claim every spot in 1..result.top.size {
    outranks(@blocks, result.top[spot - 1], result.top[spot])
  }

  // The archive has just the episodes that have ended, and have no start still to come.
  claim every position, block in @blocks {
    result.archive.has(position)
      == (block.kind == :episode
        and at >= @runs[position].until
        and (block.starts is none or at >= @runs[position].from))
  }

  // Only blocks of this page are named. The list below is in page order, and the archive goes from
  // the highest number to the lowest.
  claim every position in result.top + result.more + result.archive { position < @blocks.size }
  claim every i in 1..result.more.size { result.more[i - 1] < result.more[i] }
  claim every i in 1..result.archive.size {
    (@blocks[result.archive[i - 1]].number else 0) >= (@blocks[result.archive[i]].number else 0)
  }

  claim has_no_repeats(result.archive)

  top = @top_of(@ranking(at))
  more = @active(at).filter(position => not top.has(position))
  Lineup { top, more, archive: @archived(at) }
}

spec fn has_no_repeats(positions: [Size]) -> Bool {
  every later in 0..positions.size {
    every earlier in 0..later { positions[earlier] != positions[later] }
  }
}

spec fn outranks(blocks: [Block], one: Size, other: Size) -> Bool {
  (level, other_level) = (blocks[one].priority.level, blocks[other].priority.level)
  level > other_level or (level == other_level and one < other)
}

pub fn Schedule.positions(self) -> List<Size> { List.filled_by(@blocks.size, position => position) }

// The blocks that are active, in page order.
pub fn Schedule.active(self, at: Moment) -> List<Size> {
  @positions().filter(position => @runs[position].has(at))
}

// The blocks that are active, best first.
pub fn Schedule.ranking(self, at: Moment) -> List<Size> { @best_first(@active(at)) }

pub fn Schedule.best_first(self, positions: [Size]) -> List<Size> {
  proved require every position in positions { position < @blocks.size }
  claim never panics

  positions.sorted_by(position => (-@blocks[position].priority.level, position))
}

pub fn Schedule.top_of(self, ranking: [Size]) -> List<Size> { ranking[..min(@spots, ranking.size)] }

// All the episodes, from the highest number to the lowest.
pub fn Schedule.episodes(self) -> List<Size> {
  claim every position in result { position < @blocks.size }
  claim every position, block in @blocks { result.has(position) == (block.kind == :episode) }
  claim has_no_repeats(result)
  claim every later in 0..result.size {
    every earlier in 0..later {
      (@blocks[result[earlier]].number else 0) >= (@blocks[result[later]].number else 0)
    }
  }

  episodes = @positions().filter(position => @blocks[position].kind == :episode)
  episodes.sorted_by(position => -(@blocks[position].number else 0))
}

fn Schedule.archived(self, at: Moment) -> List<Size> {
  @episodes().filter(position => archived_from(@blocks[position], @runs[position]) <= at)
}

// Nothing changes between two moments unless a run begins or ends.
pub proof fn stands_still(schedule: Schedule, since: Moment, at: Moment) {
  require every run in schedule.runs {
    (run.from <= since) == (run.from <= at) and (run.until <= since) == (run.until <= at)
  }

  claim schedule.lineup(since) == schedule.lineup(at)

  spec runs = schedule.runs
  filter_same(schedule.positions(), it => runs[it].has(since), it => runs[it].has(at))
  filter_same(
    schedule.episodes(),
    it => archived_from(schedule.blocks[it], runs[it]) <= since,
    it => archived_from(schedule.blocks[it], runs[it]) <= at,
  )
}

// Blocks never swap places within a part of the page, so a part is always a selection from one
// order.
pub proof fn parts_keep_one_order(schedule: Schedule, at: Moment) {
  spec top = schedule.lineup(at).top
  spec more = schedule.lineup(at).more
  spec archive = schedule.lineup(at).archive
  spec ranked = schedule.best_first(schedule.positions())

  claim ranked.filter(it => top.has(it)) == top
  claim schedule.positions().filter(it => more.has(it)) == more
  claim schedule.episodes().filter(it => archive.has(it)) == archive

  spec blocks = schedule.blocks
  spec best = ranked.filter(it => top.has(it))
  prove is_ranked(blocks, ranked)
  prove is_ranked(blocks, best)
  prove every it in 0..blocks.size { schedule.positions()[it] == it }
  prove every it in top { schedule.positions().has(it) } by { prove schedule.positions()[it] == it }
  prove every it in top { ranked.has(it) }
  prove every it in top { best.has(it) }
  ranked_lists_agree(blocks, best, top)

  spec below = schedule.positions().filter(it => more.has(it))
  prove every it in more { schedule.positions().has(it) } by {
    prove schedule.positions()[it] == it
  }

  prove every it in more { below.has(it) }
  prove every i in 0..more.size { below.has(more[i]) }
  same_members_sorted(below, more, (one, other) => one < other)

  filter_same(
    schedule.episodes(),
    it => archive.has(it),
    it => archived_from(blocks[it], schedule.runs[it]) <= at,
  )
}

spec fn is_ranked(blocks: [Block], positions: [Size]) -> Bool {
  every later in 0..positions.size {
    positions[later] < blocks.size and every earlier in 0..later {
      positions[earlier] < blocks.size and outranks(blocks, positions[earlier], positions[later])
    }
  }
}

proof fn ranked_lists_agree(blocks: [Block], one: [Size], other: [Size]) {
  require is_ranked(blocks, one) and is_ranked(blocks, other)
  require one.all(it => other.has(it)) and other.all(it => one.has(it))
  claim one == other

  same_members_sorted(
    one,
    other,
    (a, b) => a < blocks.size and b < blocks.size and outranks(blocks, a, b),
  )
}

// These are the harms that must never happen, in terms of the dates that the maker typed.
pub proof fn nothing_shows_early_or_late(schedule: Schedule, position: Size, at: Moment) {
  require position < schedule.blocks.size

  spec block = schedule.blocks[position]
  spec lineup = schedule.lineup(at)

  claim if block.starts is some(start) and at < start { not lineup.shows(position) }
  claim if block.ends is some(end) and at >= end {
    not lineup.top.has(position) and not lineup.more.has(position)
  }
}

// What it replaces plays no part here, so no change to that block can take it out of the archive.
pub proof fn an_ended_episode_is_in_the_archive(schedule: Schedule, position: Size, at: Moment) {
  require position < schedule.blocks.size and schedule.blocks[position].kind == :episode

  spec block = schedule.blocks[position]
  spec is_archived = schedule.lineup(at).archive.has(position)

  claim if block.ends is some(end) and end <= at { is_archived }
  claim every other in schedule.blocks {
    if other.replaces == block.id and other.starts is some(handover) and handover <= at {
      is_archived or block.starts is some(start) and at < start
    }
  }
}

pub proof fn an_episode_never_vanishes(
  schedule: Schedule,
  position: Size,
  filmed: Moment,
  watched: Moment,
) {
  require position < schedule.blocks.size and schedule.blocks[position].kind == :episode
  require filmed <= watched

  claim if schedule.lineup(filmed).shows(position) { schedule.lineup(watched).shows(position) }
  claim schedule.lineup(watched).shows(position)
    == (findable_from(schedule.blocks[position], schedule.blocks) <= watched)
}
