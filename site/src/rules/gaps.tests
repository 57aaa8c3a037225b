import ./block { Block }
import ./helpers { SmallPage, day, days, episode, link, sketched }
import ./schedule { Spots }

fn gaps_in_march(blocks: [Block], spots: Spots) -> List<(Span, Shortage)> {
  find_gaps(Timeline(Schedule(blocks, spots), days(1, 32))).map(gap => (gap.span, gap.shortage))
}

test "open spots are counted, and listed soonest first" {
  expect gaps_in_march([link(1, ends: 20), link(2, starts: 5, ends: 10)], 2) == [
    (days(1, 5), :open_spots(1)),
    (days(10, 20), :open_spots(1)),
    (days(20, 32), :open_spots(2)),
  ]
}

test "blocks that meet exactly leave no gap" {
  expect gaps_in_march([episode(1, ends: 9), episode(2, starts: 9)], 1) == []
}

test "an archived episode isn't current, but one below the top spots is" {
  blocks = [link(9, priority: :urgent), episode(1, ends: 9), episode(2, starts: 12)]
  expect gaps_in_march(blocks, 1) == [(days(9, 12), :no_episode)]
}

test "the wait for a replacement lasts until the first one starts" {
  blocks = [
    link(9),
    link(1, ends: 4),
    link(2, starts: 8, replaces: 1),
    link(3, starts: 6, replaces: 1),
  ]
  expect gaps_in_march(blocks, 1) == [(days(4, 6), :late_handover(1, 3))]
}

test "a block is waited on just when it has shown and left, and its replacements are yet to show" (
  sketches: SmallPage,
) {
  blocks = sketched(sketches)
  schedule = Schedule(blocks, 1)
  shown = List.filled_by(14, number => schedule.active(day(number)))
  gaps = gaps_in_march(blocks, 1)
  for position, block in blocks {
    for today in 1..14 {
      has_left = shown[..today].any(it => it.has(position)) and not shown[today].has(position)
      first_replaced = shown.find_where(active => active.any(it => blocks[it].replaces == block.id))
      is_reported = gaps.any(((span, shortage)) => {
        span.has(day(today)) and shortage is :late_handover(replaced, _) and replaced == position
      })

      expect is_reported == (has_left and first_replaced is some(first) and today < first)
    }
  }
}

test "a gap that's over isn't reported" {
  expect gaps_in_march([link(1, ends: -5), link(2, starts: -2, replaces: 1)], 1) == []
}

test "an empty page is one long gap" {
  expect gaps_in_march([], 3) == [(days(1, 32), :open_spots(3))]
}
