// The whole schedule, worked out ahead of time. The exported page carries this in place of the
// rules, so all that its script has to do is compare the visitor's clock with some spans.
import ./runs { archived_from }
import ./schedule { Place, Schedule, parts_keep_one_order }
import ./span { Span, all_time, covers }
import ./timeline { Timeline }

pub data Listing { position: Size, spans: List<Span> }

// Blocks never swap places within a part of the page, so each part needs only one order.
pub data Timetable { top: List<Listing>, more: List<Listing>, archive: List<Listing> }

pub fn timetable_for(schedule: Schedule) -> Timetable {
  claim agrees(result.top, schedule, :top)
  claim agrees(result.more, schedule, :more)
  claim agrees(result.archive, schedule, :archive)

  // The top spots always follow the ranking of all the blocks, and the list below the page order.
  proof one_order(schedule, schedule.best_first(schedule.positions()), :top)
  proof one_order(schedule, schedule.positions(), :more)
  timeline = Timeline(schedule, all_time)
  Timetable {
    top: listings(timeline, schedule.best_first(schedule.positions()), :top),
    more: listings(timeline, schedule.positions(), :more),
    archive: archive_listings(schedule),
  }
}

// At every moment, the listings put just the blocks in this place that the rules do, in their
// order.
pub spec fn agrees(listed: [Listing], schedule: Schedule, place: Place) -> Bool {
  every at: Moment { listed_at(listed, at) == wanted(schedule, place, at) }
}

spec fn wanted(schedule: Schedule, place: Place, at: Moment) -> [Size] {
  if all_time.has(at) { schedule.lineup(at).part(place) } else { [] }
}

spec fn is_order_of(order: [Size], schedule: Schedule, place: Place) -> Bool {
  every at: Moment {
    order.filter(it => wanted(schedule, place, at).has(it)) == wanted(schedule, place, at)
  }
}

pub spec fn listed_at(listed: [Listing], at: Moment) -> [Size] {
  listed.filter(listing => covers(listing.spans, at)).map(listing => listing.position)
}

fn listings(timeline: Timeline, order: [Size], place: Place) -> List<Listing> {
  proved require timeline.within == all_time and is_order_of(order, timeline.schedule, place)
  claim agrees(result, timeline.schedule, place)

  listed = order.map(position => Listing { position, spans: timeline.stays(position, place) })
  prove every at: Moment {
    listed_at(listed, at) == wanted(timeline.schedule, place, at)
  } by {
    selects(listed, order, wanted(timeline.schedule, place, at), at)
  }

  listed
}

// An episode never leaves the archive, so there's no need to look for it in every scene.
fn archive_listings(schedule: Schedule) -> List<Listing> {
  claim agrees(result, schedule, :archive)

  order = schedule.episodes()
  listed = order.map(position => Listing {
    position,
    spans: ever_after(archived_from(schedule.blocks[position], schedule.runs[position])),
  })

  proof one_order(schedule, order, :archive)
  prove every at: Moment { listed_at(listed, at) == wanted(schedule, :archive, at) } by {
    selects(listed, order, wanted(schedule, :archive, at), at)
  }

  listed
}

fn ever_after(from: Moment) -> List<Span> {
  claim every at: Moment { covers(result, at) == (all_time.has(at) and from <= at) }

  span = all_time.overlap(Span { from, until: all_time.until })
  if span.is_empty() { [] } else { [span] }
}

proof fn one_order(schedule: Schedule, order: [Size], place: Place) {
  require order == match place {
    :top => schedule.best_first(schedule.positions())
    :more => schedule.positions()
    :archive => schedule.episodes()
  }

  claim is_order_of(order, schedule, place)

  prove every at: Moment {
    order.filter(it => wanted(schedule, place, at).has(it)) == wanted(schedule, place, at)
  } by {
    parts_keep_one_order(schedule, at)
    if not all_time.has(at) {
      filter_none(order, it => wanted(schedule, place, at).has(it))
    }
  }
}

// Listings that were made from an order pick a part's blocks out of that order.
proof fn selects(listed: [Listing], order: [Size], part: [Size], at: Moment) {
  require listed.size == order.size
  require every i, listing in listed {
    listing.position == order[i] and covers(listing.spans, at) == part.has(order[i])
  }

  claim listed_at(listed, at) == order.filter(it => part.has(it))

  if listed.size > 0 {
    selects(listed[..listed.size - 1], order[..order.size - 1], part, at)
  }
}
