// All that a paste would do to a page, worked out before it's saved.
import ./block { Block, Date, Id }
import ./local_time { LocalTime }
import ./outcome { Outcome, outcome_of }
import ./placing { placed }
import ./schedule { Schedule }
import ./sheet { Row }
import ./span { dawn, long_ago }
import ./stack { Stack }

pub type Step = Int where 1 <= it <= 365, "Use a whole number of days from 1 to 365."

// What becomes of the added episodes that have no start.
pub type Undated = undecided | archive | release(first: LocalTime, step: Step)

pub data Choices { puts_back: Bool = false, undated: Undated = :undecided }

// Why there's nothing that can be saved.
pub type Obstacle = wrong_rows | undecided | release_too_late | no_change

// `outcomes` has one for each row. `after` leaves out any episode whose start isn't settled.
pub type Paste {
  before: Stack,
  pub readonly outcomes: List<Outcome>,
  pub readonly after: Stack,
  pub readonly obstacle: Obstacle?,
}

pub fn Paste.new(rows: [Row], before: Stack, choices: Choices, id_base: Id) -> Paste {
  outcomes = rows.map(row => outcome_of(row.reading, before, choices.puts_back, id_base))
  wanted = outcomes.filter_map(outcome => outcome.added()).sorted_by(it => it.number else 0)
  episodes = timed(wanted, choices.undated)

  var after = copy before
  after.set_addresses(new_addresses(outcomes))

  // The count of top spots plays no part in when a block is active.
  for episode in reverse placed(episodes, Schedule(before.blocks, 1)) {
    if after.find(episode.id) is not none { panic("ids are random") }
    after.put(episode, long_ago) catch _ { panic("each number is in one row, and was looked up") }
  }

  obstacle: Obstacle? = if outcomes.any(outcome => outcome is :wrong(_)) {
    :wrong_rows
  } else if episodes.size < wanted.size {
    if choices.undated == :undecided { :undecided } else { :release_too_late }
  } else if after.blocks == before.blocks {
    :no_change
  } else {
    none
  }

  Paste { before, outcomes, after, obstacle }
}

// Returns false if it can't be saved, or if this isn't the page that it was worked out for.
pub fn Paste.save_to(self, edit stack: Stack) -> Bool {
  if @obstacle is not none or stack != @before { return false }
  stack.change_to(@after) catch _ { panic("a paste only adds to the numbers on record") }
  true
}

fn new_addresses(outcomes: [Outcome]) -> Map<Id, Text> {
  var addresses = Map<Id, Text>()
  for outcome in outcomes {
    if outcome is :new_address(episode) { addresses[episode.id] = episode.address }
  }

  addresses
}

// Carries out the choice for the episodes that have no start, and leaves out any that it can't.
fn timed(episodes: [Block], undated: Undated) -> List<Block> {
  var settled = List<Block>(), released = 0
  for episode in episodes {
    match undated {
      _ if episode.starts is not none => settled.push(episode)
      :undecided => continue
      :archive => settled.push(Block { ..episode, ends: dawn })
      :release(first, step) => {
        start = first.to_date(days_later: released * step) else continue
        settled.push(Block { ..episode, starts: start })
        released += 1
      }
    }
  }

  settled
}
