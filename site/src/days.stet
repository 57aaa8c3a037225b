// The days that the chart and the slider cover.
import time { Date }
import ./rules/span { Span, forever }
import ./wording { local_midnight }

// `step` is how far an arrow key moves the slider.
pub table Zoom | label: Str | days: Int | step: Duration {
  week         | "Week"     | 7         | 15m
  month        | "Month"    | 28        | 1h
  season       | "Season"   | 91        | 6h
}

pub data Days { first: Date, zoom: Zoom }

// Leaves a little of the past in sight, and most of the room for what's to come.
pub fn Days.around(day: Date, zoom: Zoom) -> Days {
  Days { first: day, zoom }.shifted(-zoom.days / 7)
}

// Stops at either end of the calendar.
pub fn Days.shifted(self, count: Int) -> Days {
  latest = time.date(forever - 1s).day_number() - @zoom.days
  Days { ..self, first: Date.from_day_number((@first.day_number() + count).clamp(0, latest)) }
}

fn Days.day(self, count: Int) -> Date { Date.from_day_number(@first.day_number() + count) }

pub fn Days.last(self) -> Date { @day(@zoom.days - 1) }

pub fn Days.span(self) -> Span {
  Span { from: local_midnight(@first), until: local_midnight(@day(@zoom.days)) }
}

// The days that get a label on the axis.
pub fn Days.marks(self) -> List<Date> {
  days = List.filled_by(@zoom.days, count => @day(count))
  if @zoom == :season { days.filter(day => day == day.monday()) } else { days }
}

// How far through a span a moment is, from 0 to 100.
pub fn percent_through(span: Span, at: Moment) -> F64 {
  100.0 * F64((at - span.from).ms()) / F64((span.until - span.from).ms())
}
