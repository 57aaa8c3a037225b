import ./helpers { SmallPage, day, episode, link, sketched }

test "a block is there at its start, and gone at its end" {
  schedule = Schedule([link(1, starts: 2, ends: 4)], 1)
  expect schedule.lineup(day(2) - 1ms).top == []
  expect schedule.lineup(day(2)).top == [0]
  expect schedule.lineup(day(4) - 1ms).top == [0]
  expect schedule.lineup(day(4)) == Lineup { top: [], more: [], archive: [] }
}

test "priority wins a top spot, page order settles a tie, and the rest keep page order" {
  blocks = [link(9, priority: :low), link(8), link(7), link(6, priority: :urgent), link(5)]
  expect Schedule(blocks, 2).lineup(day(1)) == Lineup { top: [3, 1], more: [0, 2, 4], archive: [] }
}

test "a replacement competes by its own priority" {
  blocks = [link(1, ends: 3, priority: :urgent), link(2, priority: :low, replaces: 1), link(3)]
  expect Schedule(blocks, 1).lineup(day(3)) == Lineup { top: [2], more: [1], archive: [] }
}

test "ended episodes go to the archive, highest number first" {
  blocks = [episode(4, ends: 2), link(1, ends: 2), episode(12, ends: 3), episode(13, ends: 4)]
  expect Schedule(blocks, 1).lineup(day(3)) == Lineup { top: [3], more: [], archive: [2, 0] }
}

test "an episode that's replaced before its start isn't archived until then" {
  schedule = Schedule([episode(1, starts: 5), link(2, starts: 3, replaces: 1)], 1)
  expect schedule.lineup(day(4)).archive == []
  expect schedule.lineup(day(5)).archive == [0]
}

test "an empty page has nothing to show" {
  expect Schedule([], 3).lineup(day(1)) == Lineup { top: [], more: [], archive: [] }
}

test "adding a block gives the same runs as starting afresh" (sketches: SmallPage) {
  blocks = sketched(sketches)
  added = blocks.first() else return
  if added.replaces is some(id) and id > blocks.size { return }
  var schedule = Schedule(blocks[1..], 1)
  schedule.add(added)
  expect schedule == Schedule(blocks, 1)
}
