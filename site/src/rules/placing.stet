// What each of many episodes replaces, and when it ends, if they're added together.
import ./block { Block, Date, EpisodeNumber, Id }
import ./form { Form }
import ./runs { archived_from }
import ./schedule { Schedule }
import ./span { Span }
import ./succession { with_suggestion }

// Adds each episode at the top in turn, and returns them in page order.
pub fn placed(episodes: [Block], before: Schedule) -> List<Block> {
  var page = copy before
  for episode in episodes {
    page.add(Block { ..episode, replaces: suggestion(episode, page) })
  }

  debuts = debuts_on(page)
  List.filled_by(episodes.size, it => with_end(page.blocks[it], page.runs[it], debuts))
}

fn suggestion(episode: Block, page: Schedule) -> Id? {
  form = Form { ..Form.of(episode), wants_suggestion: true }
  with_suggestion(form, page, try episode.starts).replaces
}

// When an episode comes onto the page, even if that's straight into the archive.
data Debut { number: EpisodeNumber, at: Moment }

fn debuts_on(page: Schedule) -> List<Debut> {
  page.positions().filter_map(position => {
    (block, run) = (page.blocks[position], page.runs[position])
    Debut { number: try block.number, at: min(run.from, archived_from(block, run)) }
  })
}

// An old episode would otherwise stay featured beside a newer one that doesn't replace it.
fn with_end(episode: Block, run: Span, debuts: [Debut]) -> Block {
  (some(number), some(start)) = (episode.number, episode.starts) else return episode
  overtaking = debuts.filter(debut => debut.number > number and start < debut.at < run.until)
  first = overtaking.min_by(debut => debut.at) else return episode
  Block { ..episode, ends: first.at }
}
