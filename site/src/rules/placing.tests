import ./helpers { Few, SmallPage, day, episode, link, sketched, with_episodes }

fn placed_on(page: [Block], episodes: [Block]) -> List<Block> {
  placed(episodes, Schedule(page, 3))
}

test "each replaces the one before, and the last ends when a higher episode comes" {
  added = [episode(1, starts: 1), episode(2, starts: 3), episode(3, starts: 3)]
  expect placed_on([episode(50, starts: 9)], added) == [
    episode(3, starts: 3, ends: 9, replaces: 2),
    episode(2, starts: 3, replaces: 1),
    episode(1, starts: 1),
  ]
}

test "a higher episode that came before its start, or with it, doesn't end it" {
  page = [episode(50, starts: each(1, 2))]
  expect placed_on(page, [episode(1, starts: 2)]) == [episode(1, starts: 2)]
}

test "a higher episode ends it even by waiting its turn, or by going straight to the archive" {
  waiting = [link(1, ends: 5), episode(50, replaces: 1)]
  archived = [link(1), episode(50, ends: 5, replaces: 1)]
  expect placed_on(each(waiting, archived), [episode(7, starts: 2)])
    == [episode(7, starts: 2, ends: 5)]
}

test "a lower episode that comes later doesn't end it, and isn't given an end itself" {
  expect placed_on([episode(1, starts: 5)], [episode(7, starts: 2)]) == [episode(7, starts: 2)]
}

// What each replaces and when it ends, worked out from what visitors see on each day.
fn plainly_placed(page: [Block], episodes: [Block]) -> List<Block> {
  var blocks: List<Block> = copy page
  for added in episodes {
    var replaced: Block? = none
    for position, other in blocks {
      if added.starts is some(start) and Schedule(blocks, 1).lineup(start).is_active(position) {
        number = other.number else 0
        if (replaced?.number else 0) < number < (added.number else 0) { replaced = other }
      }
    }

    blocks.insert(0, Block { ..added, replaces: replaced?.id })
  }

  whole = Schedule(blocks, 1)
  List.filled_by(episodes.size, position => {
    added = blocks[position]
    start = added.starts else return added
    for number in 1..=13 {
      (eve, seen) = (whole.lineup(day(number) - 1ms), whole.lineup(day(number)))
      is_overtaken = whole.positions().any(
        it => (blocks[it].number else 0) > (added.number else 0)
          and seen.shows(it)
          and not eve.shows(it)
      )
      if start < day(number) and seen.is_active(position) and is_overtaken {
        return Block { ..added, ends: day(number) }
      }
    }

    added
  })
}

// If an episode is given an end, each pasted one that would have replaced it replaces Nothing.
fn plainly_unlinked(pasted: [Block]) -> List<Block> {
  var blocks: List<Block> = copy pasted
  for ended in pasted.filter(it => it.ends is not none) {
    for edit block in blocks {
      if block.replaces == ended.id { block.replaces = none }
    }
  }

  blocks
}

// Blocks on the page can name an episode that's added, as they can one that's put back.
test "episodes are placed as a plain model places them" (
  sketches: SmallPage,
  starts: [Few?; 4],
  withdrawn: Few,
) {
  page = with_episodes(sketched(sketches))
    .filter(block => block.id != withdrawn)
    .map(block => Block { ..block, number: block.number.map(it => EpisodeNumber(it * 10)) })
  added = List.filled_by(4, i => {
    dated = if starts[i] is some(start) {
      episode(i * 20 + 5, starts: start)
    } else {
      episode(i * 20 + 5, ends: -9)
    }

    Block { ..dated, id: if i == 1 { withdrawn } else { 100 + i } }
  })

  (result, plain) = (placed_on(page, added), plainly_placed(page, added))
  expect result == plainly_unlinked(plain)

  // Replacing Nothing instead lets no block stay any longer, or come any sooner.
  expect Schedule(result + page, 1).runs == Schedule(plain + page, 1).runs
}
