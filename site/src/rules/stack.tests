import ./helpers {
  Few, Sketch, SmallPage, day, episode, link, shown_on, sketched, stack_of, with_episodes,
}
import ./schedule { Schedule }

fn Stack.ids(self) -> List<Id> { @blocks.map(block => block.id) }

test "a new block goes at the top, and an edited one stays where it is" {
  var stack = stack_of([link(1), link(2)])
  stack.put(link(3), day(1))
  stack.put(link(2, ends: 4), day(1))
  expect stack.blocks == [link(3), link(1), link(2, ends: 4)]
}

test "a block moves before another, or to the end" {
  var stack = stack_of([link(1), link(2), link(3)])
  stack.move(3, 2)
  expect stack.ids() == [1, 3, 2]
  stack.move(1, none)
  expect stack.ids() == [3, 2, 1]
}

test "a move that names a block that another tab has deleted loses nothing" {
  var stack = stack_of([link(1), link(2), link(3)])
  stack.move(9, 1)
  expect stack.ids() == [1, 2, 3]
  stack.move(1, 9)
  expect stack.ids() == [2, 3, 1]
}

test "an episode can't be renumbered, and its number can't go to another" {
  var stack = stack_of([episode(7)])
  expect stack.put(Block { ..episode(7), number: 8 }, day(1)) fails NumberClash { number: 7 }
  expect stack.put(link(7), day(1)) fails NumberClash { number: 7 }
  expect stack.put(Block { ..episode(8), number: 7 }, day(1)) fails NumberClash { number: 7 }
}

test "a withdrawn episode keeps its number, and can be put back" {
  var stack = stack_of([episode(7), link(1)])
  stack.remove(7)
  stack.remove(1)
  expect stack.withdrawn.keys() == [7] and stack.next_number() == 1
  expect stack.put(Block { ..episode(8), number: 7 }, day(1)) fails NumberClash { number: 7 }
  stack.put(episode(7), day(1))
  expect stack.ids() == [7] and stack.withdrawn.size == 0
}

test "the suggested number skips withdrawn ones, and recovers from a mistyped one" {
  var stack = stack_of([episode(999_999), episode(8), episode(7)])
  expect stack.next_number() is none
  stack.remove(999_999)
  stack.remove(8)
  expect stack.next_number() == 9
}

test "removing a block leaves the one that waited for it with the same start" {
  var stack = stack_of([link(1, ends: 9), link(2, replaces: 1), link(3, starts: 5, replaces: 1)])
  stack.remove(1)
  expect stack.blocks == [link(2, starts: 5), link(3, starts: 5)]
}

test "removing a block that never leaves doesn't reveal the one that waited for it" {
  var stack = stack_of([link(1), link(2, replaces: 1)])
  stack.remove(1)
  expect not run_of(stack.blocks[0], stack.blocks).has(day(1))
}

test "withdrawing an episode doesn't bring the one before it back from the archive" {
  var stack = stack_of([episode(2, starts: 5, replaces: 1), episode(1, starts: 1)])
  stack.remove(2)
  expect stack.blocks == [episode(1, starts: 1, ends: 5)]
}

test "a countdown that the removed block cut short runs on, unless another took over then" {
  countdown = Block { ..link(1, starts: 1, ends: 9), kind: :countdown }
  var stack = stack_of([countdown, link(2, starts: 5, replaces: 1)])
  stack.remove(2)
  expect stack.blocks == [countdown]

  stack = stack_of([countdown, link(2, starts: 5, replaces: 1), link(3, replaces: 1)])
  stack.remove(2)
  expect stack.blocks == [countdown, link(3, starts: 5, replaces: 1)]
}

test "a block keeps its start when it waits for one that the removed block cut short" {
  var stack =
    stack_of([link(1, starts: 1, ends: 2, replaces: 2), link(2, replaces: 1), link(3, replaces: 2)])
  stack.remove(1)
  expect run_of(stack.blocks[1], stack.blocks).from == day(1)
}

test "removing a link never changes the run of another that has one" (sketches: List<Sketch>) {
  before = stack_of(sketched(sketches))
  for removed in before.blocks {
    var after = copy before
    after.remove(removed.id)
    for block in after.blocks {
      run = run_of(before.find(block.id) else panic("a block appeared"), before.blocks)
      if not run.is_empty() { expect run_of(block, after.blocks) == run }
    }
  }
}

test "an episode that ended before its turn stays in the archive when what it waited for goes" {
  var stack = stack_of([link(1, ends: 6), episode(2, ends: 3, replaces: 1)])
  expect Schedule(stack.blocks, 1).lineup(day(3)).archive == [1]
  stack.remove(1)
  expect Schedule(stack.blocks, 1).lineup(day(3)).archive == [0]
}

test "an episode that ends before its turn isn't featured when what it waited for goes" {
  var stack = stack_of([link(1, ends: 6), episode(2, ends: 3, replaces: 1)])
  stack.remove(1)
  expect run_of(stack.blocks[0], stack.blocks).is_empty()
}

test "removing a block never takes another episode off the page" (sketches: List<Sketch>) {
  blocks = sketched(sketches).map(block => Block { ..block, kind: :episode, number: block.id })
  before = stack_of(blocks)
  shown = List.filled_by(13, number => shown_on(before, number))
  for removed in blocks {
    var after = copy before
    after.remove(removed.id)
    for number, ids in shown {
      expect shown_on(after, number) == ids.filter(id => id != removed.id)
    }
  }
}

test "an episode that has come out this very moment stays, and one that's about to doesn't" {
  var stack = stack_of([link(1, ends: 5), episode(2, replaces: 1)])
  expect stack.put(link(1, ends: 6), day(5) - 1ms) == []
  expect stack.put(link(1), day(6)) == [episode(2, starts: 6)]
}

test "an episode that was archived without a turn stays when its replacement is postponed" {
  var stack = stack_of([link(1), episode(2, replaces: 1), episode(3, starts: 4, replaces: 2)])
  expect stack.put(episode(3, starts: 9, replaces: 2), day(5)) == [episode(2, starts: 4)]
}

test "an episode that's in the archive anyway isn't rewritten" {
  var stack = stack_of([link(1, ends: 2), episode(2, ends: 4, replaces: 1)])
  expect stack.put(link(1, ends: 9), day(5)) == []
  expect stack.blocks == [link(1, ends: 9), episode(2, ends: 4, replaces: 1)]
}

// What saving a block should leave, worked out from what visitors see on each day.
fn after_saving(before: Stack, saved: Block, today: Int) -> List<Block> {
  edited = stack_of(before.blocks.map(block => if block.id == saved.id { saved } else { block }))
  lost =
    shown_on(before, today).filter(id => id != saved.id and not shown_on(edited, today).has(id))
  edited.blocks.map(block => {
    if block.kind != :episode or not lost.has(block.id) { return block }
    var came_out = today
    while shown_on(before, came_out - 1).has(block.id) { came_out -= 1 }
    Block { ..block, starts: day(came_out), replaces: none }
  })
}

test "a save rewrites just the episodes that it would take away" (
  sketches: SmallPage,
  change: Sketch,
  today: Few,
) {
  before = stack_of(with_episodes(sketched(sketches)))
  for position in 0..sketches.size {
    var changed: List<Sketch> = copy sketches
    changed[position] = change
    saved = with_episodes(sketched(changed))[position]
    var after = copy before
    after.put(saved, day(today))
    expect after.blocks == after_saving(before, saved, today)
  }
}

test "going back to an earlier version doesn't free a number" {
  earlier = stack_of([episode(1)])
  var stack = stack_of([episode(2), episode(1)])
  stack.change_to(earlier)
  expect stack.ids() == [1] and stack.withdrawn.keys() == [2] and stack.next_number() == 3
}

test "a version that gives a number to a different episode is refused" {
  var stack = stack_of([episode(1)])
  other = stack_of([Block { ..episode(2), number: 1 }])
  expect stack.change_to(other) fails NumberClash { number: 1 }
}

test "a saved stack reads back, unless it has been made to break the rules" {
  stack = stack_of([episode(2, starts: 1), episode(1)])
  saved = json.encode(stack)
  expect json.try_decode<Stack>(saved) == stack
  expect json.try_decode<Stack>(saved.replace(`"number":2`, `"number":1`)) is none
  expect json.try_decode<Stack>(saved.replace(`"number":2`, `"number":1`).replace("[2,2]", "[2,1]"))
    is none
}
