// What each of many episodes replaces, and when it ends, if they're added together.
import ./block { Block, EpisodeNumber, is_same_but_for_timing }
import ./runs { debut, findable_from, run_of }
import ./schedule { Schedule }
import ./span { forever }
import ./succession { replaces_its_predecessor, with_predecessor }

// Adds each episode at the top in turn, and returns them in page order.
pub fn placed(episodes: [Block], before: Schedule) -> List<Block> {
  // Only Replaces and the end are filled in, and an episode with no start keeps its own end.
  claim result.size == episodes.size
  claim every i, episode in episodes { is_placing_of(result[episodes.size - 1 - i], episode) }

  // The ends go by the page as it is once all are added.
  spec added = with_handovers(episodes, before).blocks
  claim every position, block in result { ends_if_overtaken(block, added[position], added) }

  // Each replaces what it did as it was added, unless that's one of these and has an end.
  claim every position, block in result {
    suggested = added[position].replaces
    is_ended = result.any(other => suggested == other.id and other.ends is not none)
    if is_ended { block.replaces is none } else { block.replaces == suggested }
  }

  page = with_handovers(episodes, before)
  debuts = debuts_on(page)
  without_replacing_ended(List.filled_by(episodes.size, it => with_end(page, it, debuts)))
}

// An episode that was given an end leaves before its replacement comes, so it hands over to none.
fn without_replacing_ended(episodes: [Block]) -> List<Block> {
  episodes.map(episode => {
    replaces_ended = episodes.any(other => episode.replaces == other.id and other.ends is not none)
    if replaces_ended { Block { ..episode, replaces: none } } else { episode }
  })
}

pub spec fn is_placing_of(added: Block, episode: Block) -> Bool {
  is_same_but_for_timing(added, episode)
    and added.starts == episode.starts
    and (episode.starts is not none or added.ends == episode.ends and added.replaces is none)
}

fn with_handovers(episodes: [Block], before: Schedule) -> Schedule {
  spec count = episodes.size
  claim result.blocks.size == count + before.blocks.size and result.blocks[count..] == before.blocks
  claim every i, episode in episodes {
    added = result.blocks[count - 1 - i]
    is_placing_of(added, episode) and added.ends == episode.ends
  }

  // Each replaces what its form would suggest, among the blocks that were there as it was added.
  claim every position in 0..count {
    replaces_its_predecessor(result.blocks[position], result.blocks[position + 1..])
  }

  var page = copy before
  for done, episode in episodes {
    invariant page.blocks.size == done + before.blocks.size and page.blocks[done..] == before.blocks
    invariant every i in 0..done {
      added = page.blocks[done - 1 - i]
      is_placing_of(added, episodes[i]) and added.ends == episodes[i].ends
    }

    invariant every position in 0..done {
      replaces_its_predecessor(page.blocks[position], page.blocks[position + 1..])
    }

    page.add(with_predecessor(episode, page))
  }

  page
}

// When a block comes onto the page, even if that's straight into the archive.
data Debut { number: EpisodeNumber?, at: Moment }

spec fn are_debuts(debuts: [Debut], blocks: [Block]) -> Bool {
  debuts.size == blocks.size and every i, block in blocks {
    debuts[i].number == block.number and debuts[i].at == findable_from(block, blocks)
  }
}

fn debuts_on(page: Schedule) -> List<Debut> {
  claim are_debuts(result, page.blocks)

  List.filled_by(page.blocks.size, position => {
    block = page.blocks[position]
    Debut { number: block.number, at: debut(block, page.runs[position]) }
  })
}

// An old episode would otherwise stay featured beside a newer one that doesn't replace it.
fn with_end(page: Schedule, position: Size, debuts: [Debut]) -> Block {
  proved require position < page.blocks.size and are_debuts(debuts, page.blocks)
  claim ends_if_overtaken(result, page.blocks[position], page.blocks)
  claim result.replaces == page.blocks[position].replaces

  (episode, run) = (page.blocks[position], page.runs[position])
  (some(number), some(start)) = (episode.number, episode.starts) else return episode
  overtaking = debuts.filter(it => (it.number else 0) > number and start < it.at < run.until)
  first = overtaking.min_by(it => it.at) else return episode
  Block { ..episode, ends: first.at }
}

// It ends as the first higher episode overtakes it, and if none does it keeps the end it had.
spec fn ends_if_overtaken(ended: Block, was: Block, blocks: [Block]) -> Bool {
  is_same_but_for_timing(ended, was)
    and ended.starts == was.starts
    and (ended.ends == was.ends
      or blocks.any(it => overtakes(it, was, blocks) and ended.ends == findable_from(it, blocks)))
    and every other in blocks {
      if overtakes(other, was, blocks) { (ended.ends else forever) <= findable_from(other, blocks) }
    }
}

// A higher-numbered episode comes onto the page after this one's start, while it's still active.
spec fn overtakes(higher: Block, episode: Block, blocks: [Block]) -> Bool {
  came_out = findable_from(higher, blocks)
  episode.number is some(number)
    and (higher.number else 0) > number
    and episode.starts is some(start)
    and start < came_out
    and run_of(episode, blocks).has(came_out)
}
