import ./block { Block, Priority }
import ./helpers { Sketch, day, sketched, with_episodes }
import ./schedule { Lineup, Spots }

// The brief's rules, written as plainly as they can be and with none of the page's own code.
fn plain_lineup(blocks: [Block], spots: Spots, at: Moment) -> Lineup {
  var top = List<Size>(), more = List<Size>(), archive = List<Size>()
  for priority in [Priority.urgent, :high, :normal, :low] {
    for position, block in blocks {
      if block.priority == priority and is_active(block, blocks, at) and top.size < spots {
        top.push(position)
      }
    }
  }

  for position, block in blocks {
    if is_active(block, blocks, at) and not top.has(position) { more.push(position) }
    is_early = block.starts is some(start) and at < start
    if block.kind == :episode and not is_early and has_left(block, blocks, at) {
      archive.insert(0, position)
    }
  }

  Lineup { top, more, archive }
}

fn is_active(block: Block, blocks: [Block], at: Moment) -> Bool {
  has_come(block, blocks, at) and not has_left(block, blocks, at)
}

fn has_come(block: Block, blocks: [Block], at: Moment) -> Bool {
  if block.starts is some(start) { return start <= at }
  block.replaces is none
    or blocks.any(other => block.replaces == other.id and has_left(other, blocks, at))
}

fn has_left(block: Block, blocks: [Block], at: Moment) -> Bool {
  if block.ends is some(end) and end <= at { return true }
  blocks.any(other => other.replaces == block.id and other.starts is some(start) and start <= at)
}

fn showing(listed: [Listing], at: Moment) -> List<Size> {
  listed.filter(listing => covers(listing.spans, at)).map(listing => listing.position)
}

test "the lineup and the timetable both match a plain model, in order" (
  sketches: List<Sketch>,
  spots: Spots,
) {
  blocks = with_episodes(sketched(sketches))
  schedule = Schedule(blocks, spots)
  Timetable { top, more, archive } = timetable_for(schedule)
  for number in 1..=13 {
    for at in [day(number) - 1ms, day(number)] {
      expected = plain_lineup(blocks, spots, at)
      expect schedule.lineup(at) == expected
      expect Lineup {
        top: showing(top, at),
        more: showing(more, at),
        archive: showing(archive, at),
      } == expected
    }
  }
}
