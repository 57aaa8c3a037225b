import test_tabs { css, open_tab }
import ./helpers { open_part, top_spots }

test "a first visit shows the sample" with test_tabs {
  tab = open_tab("/")
  expect tab.texts(css(".maker")) == ["Noor’s Tiny Kitchen"]
  expect top_spots(tab) == ["My cookbook is coming", "Midnight chili noodles", "20% off my skillet"]
  expect tab.texts(css(".more-links strong")) == ["Recipes by email", "What’s in my kitchen"]
  expect tab.texts(css(".archive small")) == ["Episode 40", "Episode 39"]
}

test "a phone shows the schedule or the preview, with the slider in both" with test_tabs {
  tab = open_tab("/")
  tab.resize(360, 740)
  for part in ["Gaps", "Episodes", "Profile", "Blocks"] {
    open_part(tab, part)
    expect not tab.overflows_horizontally(css("html"))
  }

  expect not tab.is_visible(css(".followers"))
  tab.click("Followers’ view")
  tab.type("Time", "400")
  expect top_spots(tab)[0] == "Order the cookbook" and not tab.is_visible("Add a block")
}

test "random clicking and typing never breaks the page" with test_tabs {
  set_time_limit(120s)
  open_tab("/").run_random_steps(60)
}
