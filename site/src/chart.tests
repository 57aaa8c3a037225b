import random
import test_tabs { BrowserTab, css, open_tab }
import ./helpers { bars, begin_block, open_on, preview_at, shown_time, top_spots }

with test_tabs

test "a lane shows who holds its spot, and from when to when" {
  tab = open_tab("/")
  tab.click("Week")
  expect bars(tab, ".spot-1") == [
    "My cookbook is coming: the chart’s start to Wed, Mar 3, 12:00 PM",
    "Supper club pop-up: Wed, Mar 3, 12:00 PM to Sat, Mar 6, 10:00 PM",
    "My cookbook is coming: Sat, Mar 6, 10:00 PM to the chart’s end",
  ]
  preview_at(tab, "2027-03-23T12:00")
  expect tab.texts(css(".holder")) == ["Recipes by email", "What’s in my kitchen", "Open"]
}

test "a bar and the playhead are drawn at their times on the axis" {
  tab = open_tab("/")
  tab.click("Week")
  preview_at(tab, "2027-03-03T12:00")
  axis = tab.bounding_box(css(".axis"))

  // The pop-up starts 3.5 days into the 7 that are shown, and lasts 82 of their 168 hours.
  for bar in tab.bounding_boxes(css(".bar.kind-announcement, .kind-announcement .bar")) {
    expect (bar.x - (axis.x + axis.width / 2.0)).abs() < 1.0
    expect (bar.width - axis.width * 82.0 / 168.0).abs() < 1.0
  }

  for marker in tab.bounding_boxes(css(".playhead, .knob")) {
    expect (marker.x + marker.width / 2.0 - (axis.x + axis.width / 2.0)).abs() < 1.0
  }
}

test "dragging along a lane moves the playhead, until the button is let go" {
  tab = open_tab("/")
  lane = css(".spot-2 .track")
  width = tab.bounding_box(lane).width
  tab.point_at(lane, 10.0, 5.0)
  tab.pointer_down()
  tab.point_at(lane, width + 50.0, 5.0)
  tab.pointer_up()
  tab.point_at(lane, 10.0, 5.0)
  expect shown_time(tab) == "Wed, Mar 24, 11:00 PM"
}

const supper_club = ".blocks > li:first-child .track"

// How far along a strip it's noon on a day of March. The chart has 28 days, from February 25.
fn march(tab: BrowserTab, strip: Str, day: Int) -> F64 {
  tab.bounding_box(strip).width * (F64(day) + 3.5) / 28.0
}

// Puts a finger on March 16, takes it to each of these offsets from there, and lifts it.
fn swipe(tab: BrowserTab, strip: Str, path: [(F64, F64)]) {
  (x, top) = (march(tab, strip, 16), tab.bounding_box(strip).y)
  tab.finger_down(strip, x, 13.0)
  for (across, down) in path {
    scrolled = top - tab.bounding_box(strip).y
    tab.finger_move(strip, x + across, 13.0 + down + scrolled)
  }

  tab.finger_up()
}

fn page_top(tab: BrowserTab) -> F64 { tab.bounding_box(css(".top-bar")).y }

test "a swipe that scrolls leaves the time alone, so a new link has no start" {
  set_time_limit(120s)
  tab = open_on(:phone)
  swipe(tab, css(each(supper_club, ".spot-1 .track")), [(0.0, -150.0)])
  expect page_top(tab) < -100.0 and tab.is_visible("Right now")
  begin_block(tab, "Link", "Pans")
  expect tab.value("Starts (optional)") == ""
  tab.type("Web address", "example.com/pans")
  for label in ["Save", "Followers’ view"] { tab.click(label) }
  expect top_spots(tab)[1] == "Pans"
}

// All that can be pressed to choose a time.
fn every_strip() -> Text {
  css(each(".axis", ".spot-1 .track", ".gap-lane .track", supper_club))
}

test "wherever a swipe begins and however it wanders, it never both scrolls and changes the time" {
  set_time_limit(120s)
  strip = every_strip()
  tab = open_on(:phone)
  var dice = random.new(1), scrolls = 0
  for _ in 0..12 {
    wobble = (F64(dice.below(25) - 12), F64(dice.below(9) - 4))
    bend = (F64(dice.below(121) - 60), F64(-dice.below(60)))
    swipe(tab, strip, [wobble, bend, (bend.0, -110.0)])
    if page_top(tab) < 0.0 {
      expect tab.is_visible("Right now")
      scrolls += 1
      tab.scroll_by(css(".time-bar"), 0.0, -9000.0)
    } else {
      tab.click("Back to now")
    }
  }

  expect 0 < scrolls < 12
}

test "a tap, a sideways drag and the mouse all move the time, on any strip" {
  set_time_limit(120s)
  strip = every_strip()
  tab = open_on(:phone)
  swipe(tab, strip, [])
  expect shown_time(tab).starts_with("Tue, Mar 16,")

  // The time follows the finger before it's lifted, even back to where it began.
  tab.finger_down(strip, march(tab, strip, 8), 13.0)
  for day in [12, 8, 16] {
    tab.finger_move(strip, march(tab, strip, day), 10.0)
    expect shown_time(tab).contains("Mar {day},")
  }

  tab.finger_up()
  expect shown_time(tab).starts_with("Tue, Mar 16,") and page_top(tab) == 0.0

  // A mouse can't scroll by dragging, so it may go any way.
  tab.point_at(strip, march(tab, strip, 4), 13.0)
  tab.pointer_down()
  tab.point_at(strip, march(tab, strip, 5), -40.0)
  expect shown_time(tab).starts_with("Fri, Mar 5,")
  tab.pointer_up()
  expect shown_time(tab).starts_with("Fri, Mar 5,")
}

test "pressing the slider moves it at once, and leaves it ready for the arrow keys" {
  tab = open_on(:desktop)
  axis = css(".axis")
  tab.point_at(axis, march(tab, axis, 8), 13.0)
  tab.pointer_down()
  expect shown_time(tab) == "Mon, Mar 8, 12:00 PM"
  tab.pointer_up()
  tab.press("right")
  expect shown_time(tab) == "Mon, Mar 8, 1:00 PM"
}
