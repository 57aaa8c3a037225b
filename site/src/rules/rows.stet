// The timetable as the exported page's script reads it: JSON, with its times in milliseconds.
import json { Json }
import ./schedule { Schedule }
import ./span { all_time, covers }
import ./timetable { Listing, listed_at, timetable_for }

// `tile` is the block's position in page order.
data Row { tile: Size, spans: List<(Int, Int)> }
data Rows is Json { top: List<Row>, more: List<Row>, archive: List<Row> }

pub fn timetable_json(schedule: Schedule) -> Text {
  claim json.try_decode<Rows>(result) is some(read_back) and follows(read_back, schedule)

  json.encode(rows_for(schedule))
}

fn rows_for(schedule: Schedule) -> Rows {
  claim follows(result, schedule)

  timetable = timetable_for(schedule)
  Rows { top: rows(timetable.top), more: rows(timetable.more), archive: rows(timetable.archive) }
}

// Whatever a visitor's clock reads, each part has just the tiles that the rules give it, in order.
spec fn follows(exported: Rows, schedule: Schedule) -> Bool {
  every at: Moment {
    if is_reading(at) {
      showing(exported.top, at.ms()) == schedule.lineup(at).top
        and showing(exported.more, at.ms()) == schedule.lineup(at).more
        and showing(exported.archive, at.ms()) == schedule.lineup(at).archive
    }
  }
}

// A browser's clock counts whole milliseconds. Readings before 1970 or after 9999 are left out.
spec fn is_reading(at: Moment) -> Bool { all_time.has(at) and at.micros() == at.ms() * 1000 }

// This says what the function of the same name in exported/follow_clock.js does.
spec fn showing(part: [Row], now: Int) -> [Size] {
  part.filter(row => is_showing(row, now)).map(row => row.tile)
}

spec fn is_showing(row: Row, now: Int) -> Bool { row.spans.any(span => span.0 <= now < span.1) }

fn rows(listings: [Listing]) -> List<Row> {
  claim every at: Moment {
    if is_reading(at) { showing(result, at.ms()) == listed_at(listings, at) }
  }

  prove every at: Moment {
    if is_reading(at) {
      showing(listings.filter(listing => not listing.spans.is_empty()).map(row), at.ms())
        == listed_at(listings, at)
    }
  } by {
    rows_agree(listings, at)
  }

  listings.filter(listing => not listing.spans.is_empty()).map(row)
}

fn row(listing: Listing) -> Row {
  claim result.tile == listing.position
  claim every at: Moment {
    if is_reading(at) { is_showing(result, at.ms()) == covers(listing.spans, at) }
  }

  Row {
    tile: listing.position,
    spans: listing.spans.map(span => (milliseconds(span.from), milliseconds(span.until))),
  }
}

// The first reading of a browser's clock that isn't before this moment.
pub fn milliseconds(moment: Moment) -> Int {
  claim every at: Moment {
    if is_reading(at) { (result <= at.ms()) == (moment <= at) }
  }

  moment.round_up(1ms).ms()
}

proof fn rows_agree(listings: [Listing], at: Moment) {
  require is_reading(at)
  claim showing(listings.filter(listing => not listing.spans.is_empty()).map(row), at.ms())
    == listed_at(listings, at)

  if listings.size > 0 { rows_agree(listings[..listings.size - 1], at) }
}
