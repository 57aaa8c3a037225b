// Stretches of time. Each includes its first moment and leaves out its last, so when one ends as
// another begins, they neither overlap nor leave a hole.

// Every date falls between these two, so they can stand for "no start" and "no end". They're the
// first moments of 1970 and of the year 10000.
pub const long_ago = Moment.epoch()
pub const forever = Moment.from_seconds(253_402_300_800)

// The earliest end that a form can hold. An episode that has it goes straight to the archive.
pub const dawn = Moment.from_seconds(60)

pub data Span { from: Moment, until: Moment }

pub const all_time = Span { from: long_ago, until: forever }

pub fn Span.has(self, at: Moment) -> Bool { @from <= at < @until }

pub fn Span.is_empty(self) -> Bool {
  claim result == not @has(@from)

  @until <= @from
}

pub fn Span.overlap(self, other: Span) -> Span {
  claim every at: Moment { result.has(at) == (@has(at) and other.has(at)) }

  Span { from: max(@from, other.from), until: min(@until, other.until) }
}

pub fn covers(spans: [Span], at: Moment) -> Bool { spans.any(span => span.has(at)) }

// Adds a span to a list. If it carries straight on from the last one, the two are joined.
pub fn add_joined(edit spans: List<Span>, next: Span) {
  require not next.is_empty()
  claim every at: Moment { covers(spans, at) == (covers(old spans, at) or next.has(at)) }

  if spans.last() is some(last) and last.until == next.from and not last.is_empty() {
    spans[spans.size - 1].until = next.until
  } else {
    spans.push(next)
  }
}
