// All that a paste would do to a page, worked out before it's saved.
import ./block { Block, CalendarMoment, Id, is_same_but_for_timing }
import ./local_time { LocalTime }
import ./outcome { Outcome, outcome_of }
import ./placing { placed }
import ./runs { findable_from, handovers_are_clean, has_unique_ids, run_of }
import ./schedule { Schedule }
import ./sheet { Row }
import ./span { dawn, long_ago }
import ./stack { Stack }

pub type Step = Int where 1 <= it <= 365, "Use a whole number of days from 1 to 365."

// What becomes of the added episodes that have no start.
pub type Undated = undecided | archive | release(first: LocalTime, step: Step)

pub data Choices { puts_back: Bool = false, undated: Undated = :undecided }

// Why there's nothing that can be saved.
pub type Obstacle = wrong_rows | undecided | release_too_late | no_change

// `outcomes` has one for each row. `after` leaves out any episode whose start isn't settled.
pub type Paste {
  before: Stack,
  pub readonly outcomes: List<Outcome>,
  pub readonly after: Stack,
  pub readonly obstacle: Obstacle?,
}
  claim only_adds_and_readdresses(@before.blocks, @after.blocks)
  claim (@obstacle == :wrong_rows) == @outcomes.any(outcome => outcome is :wrong(_))
  // Gaps would offer to extend the one that has ended, and so feature an old episode again.
  claim none_replaces_one_that_ends(@after.blocks, @after.blocks.size - @before.blocks.size)

// The added episodes are the first `count` blocks. Any end that one has came from the paste.
spec fn none_replaces_one_that_ends(blocks: [Block], count: Int) -> Bool {
  every i, later in blocks {
    every j, earlier in blocks {
      if i < count and j < count and later.replaces == earlier.id { earlier.ends is none }
    }
  }
}

// The blocks that were there are now at the bottom, in order, and only their addresses can differ.
spec fn only_adds_and_readdresses(before: [Block], after: [Block]) -> Bool {
  after.size >= before.size and every i, was in before {
    kept = after[after.size - before.size + i]
    kept == Block { ..was, address: kept.address }
  }
}

// It's on the page with its words, and with its own start if it had one.
spec fn is_added(episode: Block, blocks: [Block]) -> Bool {
  blocks.any(
    it => is_same_but_for_timing(it, episode)
      and (episode.starts is none or it.starts == episode.starts)
  )
}

pub fn Paste.new(rows: [Row], before: Stack, choices: Choices, id_base: Id) -> Paste {
  claim result.before == before and result.outcomes.size == rows.size
  claim every i, row in rows {
    result.outcomes[i] == outcome_of(row.reading, before, choices.puts_back, id_base)
  }

  // If it can be saved, no episode that it's shown to add is left out.
  claim every outcome in result.outcomes {
    if result.obstacle is none and outcome.added() is some(episode) {
      is_added(episode, result.after.blocks)
    }
  }

  outcomes = rows.map(row => outcome_of(row.reading, before, choices.puts_back, id_base))
  wanted = outcomes.filter_map(outcome => outcome.added()).sorted_by(it => it.number else 0)
  episodes = timed(wanted, choices.undated)

  // The count of top spots plays no part in when a block is active.
  added = placed(episodes, Schedule(before.blocks, 1))
  var after = copy before
  after.set_addresses(new_addresses(outcomes))
  add_on_top(edit after, added)

  prove episodes.size < wanted.size or every episode in wanted { is_added(episode, after.blocks) }

  obstacle: Obstacle? = if outcomes.any(outcome => outcome is :wrong(_)) {
    :wrong_rows
  } else if episodes.size < wanted.size {
    if choices.undated == :undecided { :undecided } else { :release_too_late }
  } else if after.blocks == before.blocks {
    :no_change
  } else {
    none
  }

  Paste { before, outcomes, after, obstacle }
}

// Returns false if it can't be saved, or if this isn't the page that it was worked out for.
pub fn Paste.save_to(self, edit stack: Stack) -> Bool {
  // It's saved whole or not at all, and never with a wrong row.
  claim result == (@obstacle is none and old stack == @before)
  claim if result { stack.blocks == @after.blocks } else { identical(stack, old stack) }
  claim if @outcomes.any(outcome => outcome is :wrong(_)) { not result }

  // No episode is taken off the page. Each can be found whenever it could before.
  claim every was in old stack.blocks {
    stack.blocks.any(
      it => it.id == was.id
        and findable_from(it, stack.blocks) <= findable_from(was, old stack.blocks)
    )
  }

  if @obstacle is not none or stack != @before { return false }
  stack.change_to(@after) catch _ { panic("a paste only adds to the numbers on record") }
  spec offset = @after.blocks.size - @before.blocks.size
  prove every i in 0..@before.blocks.size {
    findable_from(@after.blocks[offset + i], @after.blocks)
      <= findable_from(@before.blocks[i], @before.blocks)
  } by {
    nothing_is_delayed(@before.blocks, @after.blocks, i)
  }

  true
}

proof fn nothing_is_delayed(before: [Block], after: [Block], i: Size) {
  require only_adds_and_readdresses(before, after) and has_unique_ids(after) and i < before.size

  spec offset = after.size - before.size
  claim findable_from(after[offset + i], after) <= findable_from(before[i], before)

  if before[i].starts is none and before[i].replaces is some(id) {
    if before.find_where(other => other.id == id) is some(j) {
      prove run_of(before[i], before).from == run_of(before[j], before).until
      handovers_are_clean(after, after[offset + j], after[offset + i])
    }
  }
}

fn add_on_top(edit stack: Stack, episodes: [Block]) {
  claim stack.blocks == episodes + old stack.blocks

  for position in reverse 0..episodes.size {
    episode = episodes[position]
    if stack.find(episode.id) is not none { panic("ids are random") }
    stack.put(episode, long_ago) catch _ { panic("each number is in one row, and was looked up") }
  }
}

fn new_addresses(outcomes: [Outcome]) -> Map<Id, Text> {
  var addresses = Map<Id, Text>()
  for outcome in outcomes {
    if outcome is :new_address(episode) { addresses[episode.id] = episode.address }
  }

  addresses
}

// Carries out the choice for the episodes that have no start, and leaves out any that it can't.
fn timed(episodes: [Block], undated: Undated) -> List<Block> {
  claim result.size <= episodes.size
  claim result.size < episodes.size or every episode in episodes { is_added(episode, result) }

  var settled = List<Block>(), released = 0
  for done, episode in episodes {
    invariant settled.size <= done

    match undated {
      _ if episode.starts is not none => settled.push(episode)
      :undecided => continue
      :archive => settled.push(Block { ..episode, ends: dawn })
      :release(first, step) => {
        start = first.to_moment(days_later: released * step) else continue
        settled.push(Block { ..episode, starts: start })
        released += 1
      }
    }
  }

  settled
}
