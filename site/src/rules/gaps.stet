// Finds the times when followers would arrive and find something missing.
import ./schedule { Schedule }
import ./span { Span }
import ./timeline { Timeline }

pub type Shortage =
  | open_spots(count: Int)
  | no_episode
  | late_handover(replaced: Size, replacement: Size)

pub data Gap { span: Span, shortage: Shortage }

// Every gap in the timeline, soonest first.
pub fn find_gaps(timeline: Timeline) -> List<Gap> {
  // Open spots are reported at every moment when there are some, and at no other.
  claim every at: Moment {
    reports_open_spots(result, at) == has_open_spots(timeline, at)
  }

  // Each such gap says how many are open.
  claim every gap in result { counts_its_spots(gap, timeline) }

  // On a page that has episodes, so is every moment when none is current.
  claim every at: Moment {
    reports_no_episode(result, at) == has_no_episode(timeline, at)
  }

  // A late replacement is reported only between two blocks that both get a turn, at moments when
  // one has left and the other hasn't come.
  claim every gap in result { is_truly_late(gap, timeline.schedule) }

  gaps = open_spots(timeline) + no_episode(timeline) + late_handovers(timeline)
  gaps.sorted_by(gap => gap.span.from)
}

spec fn reports_open_spots(gaps: [Gap], at: Moment) -> Bool {
  gaps.any(gap => gap.shortage is :open_spots(_) and gap.span.has(at))
}

spec fn has_open_spots(timeline: Timeline, at: Moment) -> Bool {
  timeline.within.has(at) and timeline.schedule.lineup(at).top.size < timeline.schedule.spots
}

spec fn counts_its_spots(gap: Gap, timeline: Timeline) -> Bool {
  every at: Moment {
    if gap.shortage is :open_spots(count) and gap.span.has(at) {
      count == timeline.schedule.spots - timeline.schedule.lineup(at).top.size
    }
  }
}

spec fn reports_no_episode(gaps: [Gap], at: Moment) -> Bool {
  gaps.any(gap => gap.shortage is :no_episode and gap.span.has(at))
}

spec fn has_no_episode(timeline: Timeline, at: Moment) -> Bool {
  blocks = timeline.schedule.blocks
  timeline.within.has(at)
    and blocks.any(block => block.kind == :episode)
    and every position, block in blocks {
      block.kind != :episode or not timeline.schedule.runs[position].has(at)
    }
}

spec fn is_truly_late(gap: Gap, schedule: Schedule) -> Bool {
  if gap.shortage is :late_handover(replaced, replacement) {
    hands_over(schedule, replaced, replacement)
      and schedule.runs[replaced].until <= gap.span.from
      and gap.span.until <= schedule.runs[replacement].from
  } else {
    true
  }
}

spec fn hands_over(schedule: Schedule, replaced: Size, replacement: Size) -> Bool {
  replaced < schedule.blocks.size
    and replacement < schedule.blocks.size
    and schedule.blocks[replacement].replaces == schedule.blocks[replaced].id
    and not schedule.runs[replaced].is_empty()
    and not schedule.runs[replacement].is_empty()
}

fn open_spots(timeline: Timeline) -> List<Gap> {
  claim every gap in result {
    gap.shortage is :open_spots(_) and counts_its_spots(gap, timeline)
  }

  claim every at: Moment {
    reports_open_spots(result, at) == has_open_spots(timeline, at)
  }

  var gaps = List<Gap>()
  for filled in 0..timeline.schedule.spots {
    spans = timeline.spans_where(lineup => lineup.top.size == filled)
    gaps += spans.map(span => Gap { span, shortage: :open_spots(timeline.schedule.spots - filled) })
  }

  gaps
}

// A page that has no episodes at all isn't missing one.
fn no_episode(timeline: Timeline) -> List<Gap> {
  claim every gap in result { gap.shortage is :no_episode }
  claim every at: Moment {
    reports_no_episode(result, at) == has_no_episode(timeline, at)
  }

  episodes = timeline.schedule.episodes()
  if episodes.is_empty() { return [] }
  spans = timeline.spans_where(lineup => not episodes.any(it => lineup.is_active(it)))
  spans.map(span => Gap { span, shortage: :no_episode })
}

// The waits between a block's leaving and its replacement's start, where both get a turn.
fn late_handovers(timeline: Timeline) -> List<Gap> {
  claim every gap in result {
    gap.shortage is :late_handover(_, _) and is_truly_late(gap, timeline.schedule)
  }

  schedule = timeline.schedule
  var gaps = List<Gap>()
  for replaced, block in schedule.blocks {
    if schedule.runs[replaced].is_empty() { continue }
    replacements = schedule.positions().filter(
      other => schedule.blocks[other].replaces == block.id and not schedule.runs[other].is_empty()
    )
    first = replacements.min_by(other => schedule.runs[other].from) else continue
    wait = Span { from: schedule.runs[replaced].until, until: schedule.runs[first].from }
    span = wait.overlap(timeline.within)
    if not span.is_empty() {
      gaps.push(Gap { span, shortage: :late_handover(replaced, first) })
    }
  }

  gaps
}
