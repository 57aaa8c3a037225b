import test_tabs { css, open_tab, wait }

with test_tabs

test "a countdown ticks toward its end" {
  tab = open_tab("/")
  wait(61s)
  expect tab.texts(css(".tile-clock")) == ["9d 00h 58m 59s"]
}

test "an episode is found by its number, whether it's current or archived, but not early" {
  tab = open_tab("/")
  tab.type("Here from an older video?", "#39")
  expect tab.texts(css(".found strong")) == ["Eggs in a hurry"]
  expect tab.attribute(css(".found a"), "href") == "https://example.com/39"
  tab.type("Here from an older video?", "41")
  expect tab.texts(css(".found strong")) == ["Midnight chili noodles"]
  tab.type("Here from an older video?", "42")
  expect tab.texts(css(".finder p")) == ["There’s no episode with that number here."]
}
