// How times and blocks are put into words.
import locale
import time
import ./rules/block { Block }
import ./rules/query { Query }
import ./rules/schedule { Lineup, Place, Schedule }
import ./rules/search { Answer }
import ./rules/span { Span, forever, long_ago }

// The line above a block's title on the followers' page.
pub fn kicker(block: Block) -> Text {
  if block.number is some(number) { "Episode {number}" } else { "" }
}

pub const search_hint = "Episode # or words in its title"

// The line under a search's matches. `remark` in exported/follow_clock.js has the same words.
pub fn search_remark(query: Query, answer: Answer) -> Text {
  if answer.more > 0 {
    return "And {answer.more.with_commas()} more. Add a word to narrow it down."
  }

  if query is :blank or not answer.listed.is_empty() { return "" }
  sought = if query is :number(_) { "that number" } else { "those words" }
  "There’s no episode with {sought} here."
}

// Each episode's number and title, from the highest number down.
pub fn episode_names(episodes: [Block]) -> List<Text> {
  episodes.sorted_by(episode => -(episode.number else 0)).map(episode => "“{episode.name()}”")
}

// Names the five highest episodes, and counts the rest.
pub fn short_list(episodes: [Block]) -> Text {
  var names = episode_names(episodes)
  names.truncate(5)
  if names.size < episodes.size {
    names.push("and {(episodes.size - names.size).with_commas()} more")
  }

  names.join(", ")
}

// What a countdown shows. It rounds up, so it never reads zero while there's still time.
pub fn time_left(left: Duration) -> Text {
  seconds = left.ms().ceil_div(1000)
  (days, hours, minutes) = (seconds / 86_400, seconds / 3600 % 24, seconds / 60 % 60)
  "{days}d {hours.zero_pad(2)}h {minutes.zero_pad(2)}m {(seconds % 60).zero_pad(2)}s"
}

expect time_left(49h + 3m + 4s) == "2d 01h 03m 04s"
expect time_left(1ms) == "0d 00h 00m 01s"

// A moment with its weekday, such as "Fri, Mar 5, 6:00 PM". It has its year if that isn't this one.
pub fn when(at: Moment, today: time.Date) -> Text {
  is_this_year = local_day(at).year == today.year
  day = locale.moment_date(at, if is_this_year { :month_and_day } else { :medium })
  "{locale.moment_date(at, :short_weekday)}, {day}, {locale.moment_time(at)}"
}

pub fn distance(day: time.Date, today: time.Date) -> Text {
  days = day.day_number() - today.day_number()
  match days {
    0 => "Today"
    1 => "Tomorrow"
    -1 => "Yesterday"
    else => if days > 0 {
      "In {days.with_commas()} days"
    } else {
      "{(-days).with_commas()} days ago"
    }
  }
}

pub fn span_words(span: Span, today: time.Date) -> Text {
  match (span.from > long_ago, span.until < forever) {
    (true, true) => "from {when(span.from, today)} until {when(span.until, today)}"
    (true, false) => "from {when(span.from, today)} on"
    (false, true) => "until {when(span.until, today)}"
    (false, false) => "all the time"
  }
}

pub fn local_day(at: Moment) -> time.Date { locale.local_date(at) else time.date(at) }

pub fn local_midnight(day: time.Date) -> Moment {
  locale.moment_at(day, time.TimeOfDay.from_ms_since_midnight(0)) else day.start_of_day()
}

pub table place_name(place: Place) -> Str {
  :top     => "In a top spot"
  :more    => "Listed below"
  :archive => "In the archive"
}

// Where a block stands at a moment, given that moment's lineup.
pub fn standing(schedule: Schedule, lineup: Lineup, position: Size, at: Moment) -> Text {
  run = schedule.runs[position]
  if lineup.top.find(position) is some(spot) { return "Top spot {spot + 1}" }
  if lineup.more.has(position) { return place_name(:more) }
  if lineup.archive.has(position) { return place_name(:archive) }
  if run.is_empty() { return "Never gets its turn" }
  if at < run.from { "Starts {locale.moment_date(run.from, :month_and_day)}" } else { "Ended" }
}
