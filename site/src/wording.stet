// How times and blocks are put into words.
import locale
import time
import ./block { Block }

// The line above a block's title on the followers' page.
pub fn kicker(block: Block) -> Text {
  if block.number is some(number) { "Episode {number}" } else { "" }
}

// What a countdown shows. It rounds up, so it never reads zero while there's still time.
pub fn time_left(left: Duration) -> Text {
  seconds = left.ms().ceil_div(1000)
  (days, hours, minutes) = (seconds / 86_400, seconds / 3600 % 24, seconds / 60 % 60)
  "{days}d {hours.zero_pad(2)}h {minutes.zero_pad(2)}m {(seconds % 60).zero_pad(2)}s"
}

expect time_left(49h + 3m + 4s) == "2d 01h 03m 04s"
expect time_left(1ms) == "0d 00h 00m 01s"

// A moment with its weekday, such as "Fri, Mar 5, 6:00 PM". It has its year if that isn't this one.
pub fn when(at: Moment, now: Moment) -> Text {
  is_this_year = local_day(at).year == local_day(now).year
  day = locale.moment_date(at, if is_this_year { :month_and_day } else { :medium })
  "{locale.moment_date(at, :short_weekday)}, {day}, {locale.moment_time(at)}"
}

pub fn local_day(at: Moment) -> time.Date { locale.local_date(at) else time.date(at) }

pub fn local_midnight(day: time.Date) -> Moment {
  locale.moment_at(day, time.TimeOfDay.from_ms_since_midnight(0)) else day.start_of_day()
}
