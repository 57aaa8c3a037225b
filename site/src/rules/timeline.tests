import ./block { Block }
import ./helpers { Sketch, day, days, episode, link, sketched, with_episodes }
import ./span { all_time, dawn }

test "an episode is pushed down by an urgent block, comes back, and is then archived" {
  blocks = [episode(1, starts: 2, ends: 9), link(2, starts: 4, ends: 6, priority: :urgent)]
  timeline = Timeline(Schedule(blocks, 1), days(1, 12))
  expect timeline.stays(0, :top) == [days(2, 4), days(6, 9)]
  expect timeline.stays(0, :more) == [days(4, 6)]
  expect timeline.stays(0, :archive) == [days(9, 12)]
  expect timeline.stays(1, :archive) == []
}

test "a stay isn't cut by the comings and goings of other blocks" {
  timeline = Timeline(Schedule([link(1), link(2, starts: 4, ends: 6)], 1), all_time)
  expect timeline.scenes.size == 3
  expect timeline.stays(0, :top) == [all_time]
}

test "a change at this very moment isn't the next one" {
  schedule = Schedule([link(1, starts: 2, ends: 4), link(2, starts: 4, ends: 7)], 1)
  expect next_change(schedule, day(4)) == day(7)
}

test "the changes leave out open ends, and blocks that never run" {
  blocks = [link(1, starts: 6), link(2, ends: 4), link(3, ends: 9, replaces: 1)]
  expect changes(Schedule(blocks, 1)) == [day(4), day(6)]
}

test "an episode that goes straight to the archive is a change" {
  blocks = [episode(1, starts: 5), link(2, starts: 3, replaces: 1)]
  expect changes(Schedule(blocks, 1)) == [day(3), day(5)]
}

test "an episode that was put straight in the archive isn't a change" {
  expect changes(Schedule([Block { ..episode(1), ends: dawn }, link(2, ends: 3)], 1)) == [day(3)]
}

test "the changes are just the moments when the followers' page changes" (sketches: List<Sketch>) {
  schedule = Schedule(with_episodes(sketched(sketches)), 2)
  listed = changes(schedule)
  for number in 1..=13 {
    at = day(number)
    expect listed.has(at) == (schedule.lineup(at - 1ms) != schedule.lineup(at))
  }
}
