// Which episode a new one takes over from, until its maker chooses for herself.
import ./block { Block, EpisodeNumber, Id }
import ./form { Form }
import ./runs { has_unique_ids, run_of }
import ./schedule { Schedule }
import ./span { forever }
import ./stack { Stack }

// The form as it's shown and saved. `previewed` stands in for a start that's empty.
pub fn with_suggestion(form: Form, schedule: Schedule, previewed: Moment) -> Form {
  // Only Replaces is filled in, and never one that was chosen or saved.
  claim result == Form { ..form, replaces: result.replaces }
  claim if not form.wants_suggestion { result == form }

  // It names the highest-numbered candidate, and says Nothing only if there is none.
  spec at = form.starts else previewed
  spec blocks = schedule.blocks
  claim if form.wants_suggestion and result.replaces is none {
    every block in blocks { not is_candidate(block, blocks, form.number, at) }
  }

  claim if form.wants_suggestion and result.replaces is some(id) {
    any named in blocks {
      named.id == id and is_candidate(named, blocks, form.number, at) and every other in blocks {
        if is_candidate(other, blocks, form.number, at) {
          (other.number else 0) <= (named.number else 0)
        }
      }
    }
  }

  if not form.wants_suggestion { return form }
  Form { ..form, replaces: predecessor(schedule, form.number, form.starts else previewed) }
}

// The same suggestion, for an episode that has no form. One with no start replaces nothing.
pub fn with_predecessor(episode: Block, schedule: Schedule) -> Block {
  claim result == Block { ..episode, replaces: result.replaces }
  claim replaces_its_predecessor(result, schedule.blocks)

  start = episode.starts else return Block { ..episode, replaces: none }
  Block { ..episode, replaces: predecessor(schedule, episode.number, start) }
}

// The highest-numbered episode that's active at a moment, and below `number` if there is one.
fn predecessor(schedule: Schedule, number: EpisodeNumber?, at: Moment) -> Id? {
  candidates = schedule.active(at).filter(it => comes_before(schedule.blocks[it], number))
  position = try candidates.max_by(it => schedule.blocks[it].number else 0)
  schedule.blocks[position].id
}

fn comes_before(block: Block, number: EpisodeNumber?) -> Bool {
  own = block.number else return false
  if number is some(limit) { own < limit } else { true }
}

spec fn is_candidate(block: Block, blocks: [Block], number: EpisodeNumber?, at: Moment) -> Bool {
  block.kind == :episode
    and run_of(block, blocks).has(at)
    and (number is none or (block.number else 0) < (number else 0))
}

// It replaces the highest-numbered candidate at its own start, and nothing only if there is none.
pub spec fn replaces_its_predecessor(added: Block, blocks: [Block]) -> Bool {
  at = added.starts else return added.replaces is none
  id = added.replaces
    else return every block in blocks { not is_candidate(block, blocks, added.number, at) }
  any named in blocks {
    named.id == id and is_candidate(named, blocks, added.number, at) and every other in blocks {
      if is_candidate(other, blocks, added.number, at) {
        (other.number else 0) <= (named.number else 0)
      }
    }
  }
}

// The block is what Save makes of a new episode's form, with Replaces left alone.
spec fn is_suggested(added: Block, schedule: Schedule, previewed: Moment) -> Bool {
  form = Form { ..Form.of(added), wants_suggestion: true }
  added.kind == :episode and added.replaces == with_suggestion(form, schedule, previewed).replaces
}

// Save gives the page what the proofs below require, so they hold of what was typed in the form.
pub proof fn saving_adds_what_is_suggested(
  stack: Stack,
  before: Schedule,
  form: Form,
  previewed: Moment,
) {
  require before.blocks == stack.blocks and stack.find(form.id) is none
  require form.kind == :episode and form.wants_suggestion

  claim if with_suggestion(form, before, previewed).to_block() returns added {
    is_suggested(added, before, previewed) and has_unique_ids([added] + before.blocks)
  }
}

// These are the harms that must never happen. `after` is the page once the episode has been added.
pub proof fn no_higher_episode_is_cut_short(
  before: Schedule,
  added: Block,
  after: [Block],
  previewed: Moment,
  higher: Block,
  at: Moment,
) {
  require has_unique_ids(after) and after == [added] + before.blocks
  require is_suggested(added, before, previewed)
  require before.blocks.has(higher) and (higher.number else 0) > (added.number else 0)

  claim if run_of(higher, before.blocks).has(at) { run_of(higher, after).has(at) }

  // If it waits for the episode that's replaced, it may begin sooner.
  prove every block in before.blocks {
    run_of(block, after).until <= run_of(block, before.blocks).until
  }

  prove run_of(higher, after).from <= run_of(higher, before.blocks).from
    or run_of(higher, before.blocks).from == forever
}

// If one episode was current at a time, that's still so after adding one that's next in order.
pub proof fn episodes_in_order_take_turns(
  before: Schedule,
  added: Block,
  after: [Block],
  previewed: Moment,
  at: Moment,
) {
  require has_unique_ids(after) and after == [added] + before.blocks
  require is_suggested(added, before, previewed)
  require every block in before.blocks { block.kind != :episode or is_in_order(block, added) }
  require every moment: Moment { at_most_one_is_current(before.blocks, moment) }

  claim at_most_one_is_current(after, at)
}

spec fn is_in_order(earlier: Block, later: Block) -> Bool {
  (earlier.number else 0) < (later.number else 0)
    and earlier.starts is some(first)
    and later.starts is some(second)
    and first <= second
}

spec fn at_most_one_is_current(blocks: [Block], at: Moment) -> Bool {
  every one in blocks {
    every other in blocks {
      if is_current(one, blocks, at) and is_current(other, blocks, at) { one.id == other.id }
    }
  }
}

spec fn is_current(block: Block, blocks: [Block], at: Moment) -> Bool {
  block.kind == :episode and run_of(block, blocks).has(at)
}
