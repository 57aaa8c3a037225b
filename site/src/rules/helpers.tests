// Short ways to write the blocks and the dates that tests need.
import ./block { Block, Id, Priority }
import ./schedule { Schedule }
import ./span { Span }
import ./stack { Stack }

// A page test's clock starts at 9:00 on March 1, 2027, so day 1 is that day's midnight.
pub fn day(number: Int) -> Moment { Moment.from_seconds(1_803_859_200) + 24h * (number - 1) }

pub fn days(from: Int, until: Int) -> Span { Span { from: day(from), until: day(until) } }

// A link whose title is "Link" and its id. Its dates are the numbers of days.
pub fn link(
  id: Id,
  starts: Int? = none,
  ends: Int? = none,
  priority: Priority = :normal,
  replaces: Id? = none,
) -> Block {
  Block {
    id,
    kind: :link,
    title: "Link {id}",
    address: "https://example.com/{id}",
    starts: if starts is some(number) { day(number) } else { none },
    ends: if ends is some(number) { day(number) } else { none },
    priority,
    replaces,
  }
}

// An episode whose id is its number.
pub fn episode(number: Int, starts: Int? = none, ends: Int? = none, replaces: Id? = none) -> Block {
  Block {
    ..link(number, starts: starts, ends: ends, replaces: replaces),
    kind: :episode,
    number,
    title: "Episode {number}",
  }
}

// The blocks are in page order.
pub fn stack_of(blocks: [Block]) -> Stack {
  var stack = Stack()
  for block in reverse blocks { stack.put(block, day(1)) }
  stack
}

// The ids of the blocks that are anywhere on the followers' page as a day begins, from the lowest.
pub fn shown_on(stack: Stack, number: Int) -> List<Id> {
  lineup = Schedule(stack.blocks, 1).lineup(day(number))
  (lineup.top + lineup.more + lineup.archive).map(position => stack.blocks[position].id).sorted()
}

// A block to generate. It has few days and ids to choose from, so that ties and handovers are
// common.
pub data Sketch { starts: Few?, length: Few?, priority: Priority, replaces: Few? }
pub type Few = Int where 1 <= it <= 6
pub type SmallPage = List<Sketch> where it.size <= 6

// Makes links whose ids count from 1.
pub fn sketched(sketches: [Sketch]) -> List<Block> {
  List.filled_by(sketches.size, at => {
    sketch = sketches[at]
    starts = sketch.starts.map(it => Int(it))
    ends = sketch.length.map(length => (starts else 0) + length)
    replaces = if sketch.replaces == at + 1 { none } else { sketch.replaces.map(it => Int(it)) }
    link(at + 1, starts: starts, ends: ends, priority: sketch.priority, replaces: replaces)
  })
}

// Makes every second block an episode.
pub fn with_episodes(blocks: [Block]) -> List<Block> {
  blocks.map(block => if block.id % 2 == 0 {
    Block { ..block, kind: :episode, number: block.id }
  } else {
    block
  })
}
