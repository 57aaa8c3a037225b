// Which episode a new one takes over from, until its maker chooses for herself.
import ./block { Block, EpisodeNumber, Id }
import ./form { Form }
import ./schedule { Schedule }

// The form as it's shown and saved. `previewed` stands in for a start that's empty.
pub fn with_suggestion(form: Form, schedule: Schedule, previewed: Moment) -> Form {
  // Only Replaces is filled in, and never one that was chosen or saved.
  claim result == Form { ..form, replaces: result.replaces }
  claim if not form.wants_suggestion { result == form }

  if not form.wants_suggestion { return form }
  Form { ..form, replaces: predecessor(schedule, form.number, form.starts else previewed) }
}

// The highest-numbered episode that's active at a moment, and below `number` if there is one.
fn predecessor(schedule: Schedule, number: EpisodeNumber?, at: Moment) -> Id? {
  candidates = schedule.active(at).filter(it => comes_before(schedule.blocks[it], number))
  position = try candidates.max_by(it => schedule.blocks[it].number else 0)
  schedule.blocks[position].id
}

fn comes_before(block: Block, number: EpisodeNumber?) -> Bool {
  own = block.number else return false
  if number is some(limit) { own < limit } else { true }
}
