// Keeps an episode on the page when a change to another block would send it back to waiting.
import ./block { Block, CalendarMoment, Id, is_same_but_for_timing }
import ./runs { debut, findable_from, has_unique_ids, run_of }

// Gives a start of its own to each episode that's out now on `before`, and wouldn't be on `edited`.
// The block that was saved is left as its form had it.
pub fn keep_on_page(before: [Block], edited: [Block], saved: Id, now: Moment) -> List<Block> {
  proved require has_unique_ids(edited)
  claim result.size == edited.size
  claim every i, block in edited {
    if block.id != saved and would_vanish(block, before, edited, now) {
      is_given_its_start(result[i], block, before)
    } else {
      result[i] == block
    }
  }

  // Giving one episode a start does nothing to the times of any other block.
  claim every block in edited { run_of(block, result) == run_of(block, edited) }

  // So each one that could be found still can.
  claim every i, block in edited {
    if block.kind == :episode and block.id != saved and findable_from(block, before) <= now {
      findable_from(result[i], result) <= now
    }
  }

  after = edited.map(it => if it.id == saved {
    it
  } else {
    with_start_if_needed(it, before, edited, now)
  })

  prove every block in edited { run_of(block, after).until == run_of(block, edited).until }
  prove every block in edited { run_of(block, after).from == run_of(block, edited).from } by {
    if block.starts is none and block.replaces is some(id) {
      if edited.find_where(other => other.id == id) is some(j) {
        prove after.find_where(other => other.id == id) == j
        prove run_of(block, edited).from == run_of(edited[j], edited).until
        prove run_of(block, after).from == run_of(after[j], after).until
      }
    }
  }

  after
}

// A new block can cut others short, but it makes none of them wait longer.
pub proof fn adding_delays_no_episode(
  before: [Block],
  added: Block,
  after: [Block],
  episode: Block,
) {
  require after == [added] + before and every block in before { block.id != added.id }

  claim findable_from(episode, after) <= findable_from(episode, before)

  if episode.starts is none and episode.replaces is some(id) {
    if before.find_where(other => other.id == id) is some(j) {
      prove after.find_where(other => other.id == id) == j + 1
      prove run_of(episode, before).from == run_of(before[j], before).until
      prove run_of(episode, after).from == run_of(before[j], after).until
    }
  }
}

pub spec fn would_vanish(block: Block, before: [Block], edited: [Block], now: Moment) -> Bool {
  block.kind == :episode and findable_from(block, before) <= now < findable_from(block, edited)
}

// It starts when it came onto the page, it replaces nothing, and the rest of it is the same.
pub spec fn is_given_its_start(kept: Block, episode: Block, before: [Block]) -> Bool {
  kept.starts == findable_from(episode, before)
    and kept.replaces is none
    and kept.ends == episode.ends
    and is_same_but_for_timing(kept, episode)
}

fn with_start_if_needed(block: Block, before: [Block], edited: [Block], now: Moment) -> Block {
  claim if would_vanish(block, before, edited, now) {
    is_given_its_start(result, block, before)
  } else {
    result == block
  }

  if block.kind != :episode or block.starts is not none { return block }
  came_out = debut(block, run_of(block, before))
  if now < came_out or debut(block, run_of(block, edited)) <= now { return block }
  Block { ..block, starts: CalendarMoment.of(came_out), replaces: none }
}
