import ./helpers { day, days, link }
import ./span { all_time }

fn runs(blocks: [Block]) -> List<Span> { blocks.map(block => run_of(block, blocks)) }

expect "{day(1)}" == "2027-03-01T00:00:00.000Z"

test "a block runs between its dates, or always if it has none" {
  expect runs([link(1, starts: 2, ends: 5), link(2)]) == [days(2, 5), all_time]
}

test "a replacement with a start ends the other block early" {
  expect runs([link(1, starts: 1, ends: 9), link(2, starts: 4, ends: 6, replaces: 1)])
    == [days(1, 4), days(4, 6)]
}

test "a late replacement doesn't keep the other block past its end" {
  expect runs([link(1, starts: 1, ends: 3), link(2, starts: 4, ends: 6, replaces: 1)])
    == [days(1, 3), days(4, 6)]
}

test "a replacement with no start waits, even for a block that leaves early" {
  blocks = [
    link(1, starts: 1, ends: 9),
    link(2, ends: 12, replaces: 1),
    link(3, starts: 5, ends: 7, replaces: 1),
  ]
  expect runs(blocks) == [days(1, 5), days(5, 12), days(5, 7)]
}

test "a block that waits for one that never leaves never runs" {
  expect runs([link(1), link(2, replaces: 1)])[1].is_empty()
}

test "a block that replaces one that's gone stays hidden, unless it has a start" {
  expect runs([link(2, replaces: 1)])[0].is_empty()
  expect runs([link(2, starts: 3, ends: 4, replaces: 1)]) == [days(3, 4)]
}

test "blocks may replace each other in a ring" {
  expect runs([link(1, ends: 3, replaces: 2), link(2, ends: 8, replaces: 1)])
    == [days(8, 3), days(3, 8)]
}
