import test_tabs { css, open_tab, wait }
import ./helpers { begin_block, open_in_new_york, preview_at, shown_time, top_spots }

with test_tabs

test "the slider shows what followers will see, and Back to now returns" {
  tab = open_tab("/")
  expect shown_time(tab) == "Mon, Mar 1, 9:00 AM"

  // The chart begins on February 25, and the slider counts hours.
  tab.type("Time", "{24 * 9 + 19}")
  expect shown_time(tab) == "Sat, Mar 6, 7:00 PM"
  expect top_spots(tab) == ["Supper club pop-up", "My cookbook is coming", "One-pan gnocchi"]
  expect tab.texts(css(".tile-clock")) == ["3d 15h 00m 00s"]
  expect tab.texts(css(".archive small")) == ["Episode 41", "Episode 40", "Episode 39"]
  expect tab.texts(css(".readout small")) == ["In 5 days · Back to now"]
  tab.click("Back to now")
  expect shown_time(tab) == "Mon, Mar 1, 9:00 AM" and tab.is_visible("Right now")
}

test "the countdown gives way to its replacement at the very minute" {
  tab = open_tab("/")
  preview_at(tab, "2027-03-10T09:59")
  expect top_spots(tab)[0] == "My cookbook is coming"
  tab.click("Next change")
  expect shown_time(tab) == "Wed, Mar 10, 10:00 AM"
  expect top_spots(tab) == ["Order the cookbook", "One-pan gnocchi", "Recipes by email"]
  tab.click("Previous change")
  expect shown_time(tab) == "Mon, Mar 8, 12:00 AM"
}

test "the chart follows the playhead to a far date, where nothing more changes" {
  tab = open_tab("/")
  preview_at(tab, "2031-07-20T12:30")
  expect shown_time(tab) == "Sun, Jul 20, 2031, 12:30 PM"
  expect tab.texts(css(".days-shown")) == ["Jul 16 to Aug 12, 2031"]
  expect tab.is_disabled("Next change")
}

test "zooming and turning change the days on the axis" {
  tab = open_tab("/")
  tab.click("Week")
  expect tab.texts(css(".mark small")) == ["Sun", "Mon", "Tue", "Wed", "Thu", "Fri", "Sat"]
  tab.click("Later")
  expect shown_time(tab) == "Mon, Mar 8, 9:00 AM"
  tab.click("Earlier")
  tab.click("Earlier")
  expect shown_time(tab) == "Mon, Feb 22, 9:00 AM"
}

test "a season is 91 days in steps of six hours, and the readout counts calendar days" {
  tab = open_in_new_york(at: 9h)
  expect shown_time(tab) == "Mon, Mar 1, 9:00 AM"
  tab.click("Season")
  expect tab.texts(css(".days-shown")) == ["Feb 16 to May 17, 2027"]
  for (local_time, distance) in [
    ("2027-03-02T00:00", "Tomorrow"), ("2027-02-28T23:59", "Yesterday"),
    ("2027-02-26T12:00", "3 days ago"),
  ] {
    preview_at(tab, local_time)
    expect tab.texts(css(".readout small")) == ["{distance} · Back to now"]
  }

  tab.press_in("Time", "right")
  expect shown_time(tab) == "Fri, Feb 26, 6:00 PM"
}

test "playing stops when the slider is grabbed, and at the chart's end" {
  tab = open_tab("/")
  tab.click("Play")
  wait(1s)
  tab.type("Time", "660")
  wait(1s)
  expect shown_time(tab) == "Wed, Mar 24, 12:00 PM"
  tab.click("Play")
  wait(1s)
  expect shown_time(tab) == "Wed, Mar 24, 11:00 PM" and tab.is_visible("Play")
}

test "times are in the maker's own zone, across a change of the clocks" {
  tab = open_in_new_york()
  expect shown_time(tab) == "Mon, Mar 1, 4:00 AM"

  // The clocks go forward on March 14, so 18 days of 24 hours end at 1:00.
  tab.type("Time", "{24 * 18}")
  expect shown_time(tab) == "Mon, Mar 15, 1:00 AM"
}

test "the chart stops at the ends of the calendar" {
  tab = open_tab("/")
  preview_at(tab, "9999-12-30T12:00")
  tab.click("Later")
  expect tab.texts(css(".days-shown")) == ["Dec 3 to Dec 30, 9999"]
  preview_at(tab, "1970-01-02T12:00")
  tab.click("Earlier")
  expect tab.texts(css(".days-shown")) == ["Jan 1 to Jan 28, 1970"]
}

test "left alone, the preview follows the clock through a change" {
  tab = open_tab("/")
  begin_block(tab, "Announcement", "Live now")
  tab.type("Ends (optional)", "2027-03-01T09:01")
  tab.click("Save")
  expect top_spots(tab).has("Live now")
  wait(60s)
  expect not top_spots(tab).has("Live now") and shown_time(tab) == "Mon, Mar 1, 9:01 AM"
}
