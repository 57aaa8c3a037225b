// The timetable as the exported page's script reads it: JSON, with its times in milliseconds.
import json { Json }
import ./schedule { Schedule }
import ./span { all_time, covers }
import ./timetable { Listing, listed_at, timetable_for }

// `tile` is the block's position in page order.
data ExportedListing { tile: Size, spans: List<(Int, Int)> }

data ExportedTimetable is Json {
  top: List<ExportedListing>,
  more: List<ExportedListing>,
  archive: List<ExportedListing>,
}

pub fn timetable_json(schedule: Schedule) -> Text {
  claim json.try_decode<ExportedTimetable>(result) is some(read_back)
    and follows(read_back, schedule)

  json.encode(exported_timetable_for(schedule))
}

fn exported_timetable_for(schedule: Schedule) -> ExportedTimetable {
  claim follows(result, schedule)

  timetable = timetable_for(schedule)
  ExportedTimetable {
    top: exported_part(timetable.top),
    more: exported_part(timetable.more),
    archive: exported_part(timetable.archive),
  }
}

// Whatever a visitor's clock reads, each part has just the tiles that the rules give it, in order.
spec fn follows(exported: ExportedTimetable, schedule: Schedule) -> Bool {
  every at: Moment {
    if is_clock_time(at) {
      showing(exported.top, at.ms()) == schedule.lineup(at).top
        and showing(exported.more, at.ms()) == schedule.lineup(at).more
        and showing(exported.archive, at.ms()) == schedule.lineup(at).archive
    }
  }
}

// A browser's clock counts whole milliseconds. Readings before 1970 or after 9999 are left out.
spec fn is_clock_time(at: Moment) -> Bool { all_time.has(at) and at.micros() == at.ms() * 1000 }

// This says what the function of the same name in exported/follow_clock.js does.
spec fn showing(part: [ExportedListing], now: Int) -> [Size] {
  part.filter(listing => is_showing(listing, now)).map(listing => listing.tile)
}

spec fn is_showing(listing: ExportedListing, now: Int) -> Bool {
  listing.spans.any(span => span.0 <= now < span.1)
}

fn exported_part(listings: [Listing]) -> List<ExportedListing> {
  claim every at: Moment {
    if is_clock_time(at) { showing(result, at.ms()) == listed_at(listings, at) }
  }

  prove every at: Moment {
    if is_clock_time(at) {
      showing(
        listings.filter(listing => not listing.spans.is_empty()).map(exported_listing),
        at.ms(),
      ) == listed_at(listings, at)
    }
  } by {
    listings_agree(listings, at)
  }

  listings.filter(listing => not listing.spans.is_empty()).map(exported_listing)
}

fn exported_listing(listing: Listing) -> ExportedListing {
  claim result.tile == listing.position
  claim every at: Moment {
    if is_clock_time(at) { is_showing(result, at.ms()) == covers(listing.spans, at) }
  }

  ExportedListing {
    tile: listing.position,
    spans: listing.spans.map(span => (milliseconds(span.from), milliseconds(span.until))),
  }
}

// The first reading of a browser's clock that isn't before this moment.
pub fn milliseconds(moment: Moment) -> Int {
  claim every at: Moment {
    if is_clock_time(at) { (result <= at.ms()) == (moment <= at) }
  }

  moment.round_up(1ms).ms()
}

proof fn listings_agree(listings: [Listing], at: Moment) {
  require is_clock_time(at)
  claim showing(
    listings.filter(listing => not listing.spans.is_empty()).map(exported_listing),
    at.ms(),
  ) == listed_at(listings, at)

  if listings.size > 0 { listings_agree(listings[..listings.size - 1], at) }
}
