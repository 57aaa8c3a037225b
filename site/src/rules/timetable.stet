// The whole schedule, worked out ahead of time. The exported page carries this in place of the
// rules, so all that its script has to do is compare the visitor's clock with some spans.
import ./schedule { Place, Schedule }
import ./span { Span, all_time, covers }
import ./timeline { Timeline }

pub data Listing { position: Size, spans: List<Span> }

// Blocks never swap places within a part of the page, so each part needs only one order.
pub data Timetable { top: List<Listing>, more: List<Listing>, archive: List<Listing> }

pub fn timetable_for(schedule: Schedule) -> Timetable {
  claim agrees(result.top, schedule, :top)
  claim agrees(result.more, schedule, :more)
  claim agrees(result.archive, schedule, :archive)

  timeline = Timeline(schedule, all_time)
  Timetable {
    top: listings(timeline, schedule.best_first(schedule.positions()), :top),
    more: listings(timeline, schedule.positions(), :more),
    archive: archive_listings(schedule),
  }
}

// At every moment, the listings put just the blocks in this place that the rules do.
spec fn agrees(listed: [Listing], schedule: Schedule, place: Place) -> Bool {
  every at: Moment {
    every position in 0..schedule.blocks.size {
      listed.any(listing => listing.position == position and covers(listing.spans, at))
        == (all_time.has(at) and schedule.lineup(at).part(place).has(position))
    }
  }
}

fn listings(timeline: Timeline, order: [Size], place: Place) -> List<Listing> {
  order.map(position => Listing { position, spans: timeline.stays(position, place) })
}

// An episode never leaves the archive, so there's no need to look for it in every scene.
fn archive_listings(schedule: Schedule) -> List<Listing> {
  claim agrees(result, schedule, :archive)

  schedule.episodes()
    .map(position => Listing { position, spans: archived(schedule.runs[position]) })
}

fn archived(run: Span) -> List<Span> {
  claim every at: Moment { covers(result, at) == (all_time.has(at) and run.is_over(at)) }

  span = all_time.overlap(Span { from: max(run.from, run.until), until: all_time.until })
  if span.is_empty() { [] } else { [span] }
}
