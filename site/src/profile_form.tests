import test_tabs { css, open_tab }
import ./helpers { open_part, top_spots }

with test_tabs

test "the preview follows the profile, which is saved" {
  tab = open_tab("/")
  open_part(tab, "Profile")
  tab.type("Name", "Sam")
  tab.type("One line about you", "Bikes, mostly.")
  tab.type("Emoji", "🚴‍♀️ and more")
  tab.click("Midnight")
  tab.reload()
  expect tab.texts(css(".masthead > *")) == ["🚴‍♀️", "Sam", "Bikes, mostly."]
  expect tab.count(css(".followers.theme-midnight")) == 1
}

test "all the typing in one field is one step for Undo" {
  tab = open_tab("/")
  open_part(tab, "Profile")
  tab.type("Name", "Sam")
  tab.type("One line about you", "Bikes")
  tab.click("Undo")
  expect tab.texts(css(".maker, .masthead p")) == ["Sam", "Sixty-second dinners on two burners."]
  tab.click("Undo")
  expect tab.value("Name") == "Noor’s Tiny Kitchen" and tab.is_disabled("Undo")
}

test "with fewer top spots, the rest are listed below in page order" {
  tab = open_tab("/")
  open_part(tab, "Profile")
  tab.click("1 top spot")
  expect top_spots(tab) == ["My cookbook is coming"] and tab.count(css(".holder")) == 1
  expect tab.texts(css(".more-links strong"))
    == ["Midnight chili noodles", "20% off my skillet", "Recipes by email", "What’s in my kitchen"]
}
