import test_tabs { css, open_tab }
import ./helpers { bars, preview_at, top_spots }

with test_tabs

test "each row says where its block stands at the previewed moment" {
  tab = open_tab("/")
  preview_at(tab, "2027-03-07T12:00")
  expect tab.texts(css(".standing")) == [
    "Ended", "Top spot 1", "Starts Mar 10", "Starts Mar 15", "Top spot 2", "In the archive",
    "In the archive", "Top spot 3", "Listed below", "Listed below",
  ]
}

test "a row's bars show a block being pushed out of the top spots, and coming back" {
  tab = open_tab("/")
  expect bars(tab, ".blocks > li:nth-child(8)") == [
    "In a top spot: the chart’s start to Wed, Mar 3, 12:00 PM",
    "In a top spot: Sat, Mar 6, 10:00 PM to Mon, Mar 8, 12:00 AM",
    "Listed below: Wed, Mar 3, 12:00 PM to Sat, Mar 6, 10:00 PM",
  ]
}

test "moving a block up wins it a tie, and the order is saved" {
  tab = open_tab("/")
  tab.press_in("Move 20% off my skillet", "space")
  for _ in 0..2 { tab.press("up") }
  tab.press("space")
  tab.reload()
  expect top_spots(tab) == ["My cookbook is coming", "20% off my skillet", "Midnight chili noodles"]
}

test "blocks that finished before the chart are folded away" {
  tab = open_tab("/")
  expect not tab.is_visible("#39 Eggs in a hurry")

  // Looking far ahead doesn't fold away a block that has yet to finish.
  preview_at(tab, "2027-09-01T12:00")
  expect tab.is_visible("Supper club pop-up")
  tab.click("Show 2 finished blocks")
  expect tab.is_visible("#39 Eggs in a hurry")
}

test "a row names the block that it replaces" {
  tab = open_tab("/")
  expect tab.name_of(css(".blocks > li:nth-child(3) .handover")) == "Replaces My cookbook is coming"
}

test "a replaced episode is named by its number, and any other block by its emoji" {
  tab = open_tab("/")
  expect tab.texts(css(".handover"))
    == ["· replaces ⏳", "· replaces #42", "· replaces #41", "· replaces #40", "· replaces #39"]
}

test "the replaced episode's number isn't cut off" {
  tab = open_tab("/")
  tab.resize(each(360, 1024), 800)
  expect not tab.overflows_horizontally(css(".blocks > li:nth-child(4) small"))
}
