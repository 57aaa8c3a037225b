// A day and a time as the maker's own clock shows them.
import locale
import time { TimeOfDay }
import ./block { CalendarMoment }

pub data LocalTime { day: time.Date, of_day: TimeOfDay }

// Reads "2027-03-08 18:00", or "2027-03-08" for midnight, and no other form.
pub fn LocalTime.read(text: Str) -> LocalTime? {
  (day, typed_time) = text.cut(' ')
  hours_and_minutes = typed_time else "00:00"
  if hours_and_minutes.size != 5 { return none }
  LocalTime { day: try time.Date.parse(day), of_day: try TimeOfDay.parse(hours_and_minutes) }
}

// This time of day, some days later. It's none if that's outside the years that a block can have.
pub fn LocalTime.to_moment(self, days_later: Int = 0) -> CalendarMoment? {
  CalendarMoment.of(try locale.moment_at(try @day.plus_days(days_later), @of_day))
}

expect LocalTime.read("2027-03-08")?.of_day == TimeOfDay.of(0, 0, 0)

expect LocalTime.read(each("3/8/2027", "2027-3-8", "2027-02-30", "20270308", "2027-03-08T18:00"))
  is none

expect LocalTime.read(
  "2027-03-08 {each("", "6:00", "18", "24:00", "18:00:00", "06:00 PM", "18:00Z")}"
) is none
