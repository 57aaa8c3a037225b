// An episode that's out stays out when another block is saved. It's 9:00 AM on March 1, 2027.
import test_tabs { BrowserTab, css, open_tab }
import ./helpers {
  add_block, empty_page, evening, open_block, preview_at, sleep_through, store_page, stored_page,
  timing_of, top_spots,
}

with test_tabs

fn launch_page(launch_ends: Str, shop_starts: Str = "") -> BrowserTab {
  tab = empty_page()
  add_block(tab, "Countdown", "Launch", ends: launch_ends)
  add_block(tab, "Episode", "Soup", number: 12, replaces: "Launch")
  add_block(tab, "Link", "Shop", starts: shop_starts, replaces: "Launch")
  tab
}

fn set_date(tab: BrowserTab, name: Str, field: Str, day: Str) {
  open_block(tab, name)
  tab.type(field, evening(day))
  tab.click("Save")
}

fn says_it_stays(tab: BrowserTab) -> Bool { tab.has_text(css("body"), "on the page") }

const soup_stays = "“#12 Soup” is already out, so it stays on the page, with a start of its own."

test "using a countdown again leaves the episode that waited for it on the page" {
  tab = launch_page("02-22")
  set_date(tab, "Launch", "Counts down to", "03-08")
  expect top_spots(tab) == ["Soup", "Launch"]
  expect tab.is_visible(soup_stays) and says_it_stays(tab)
  expect tab.texts(css(".standing"))[0] == "Starts Mar 8"
  expect timing_of(tab, "#12 Soup") == (evening("02-22"), "", "Nothing")
  expect timing_of(tab, "Shop") == ("", "", "Launch")

  tab.click("Undo")
  expect timing_of(tab, "Launch") == ("", evening("02-22"), "Nothing")
  expect timing_of(tab, "#12 Soup") == ("", "", "Launch")
  tab.click("Redo")
  expect timing_of(tab, "#12 Soup") == (evening("02-22"), "", "Nothing")
}

test "postponing the block that brought an episode forward leaves that episode on the page" {
  tab = launch_page("03-20", shop_starts: "02-25")
  set_date(tab, "Shop", "Starts (optional)", "03-05")
  expect top_spots(tab) == ["Soup", "Launch"] and tab.is_visible(soup_stays)
  expect timing_of(tab, "#12 Soup") == (evening("02-25"), "", "Nothing")
}

test "every episode that stays is named, and the form's forecast counts them" {
  tab = launch_page("02-22")
  add_block(tab, "Episode", "Rice", number: 100, replaces: "Launch")
  add_block(tab, "Episode", "Pie", number: 9, replaces: "Launch")
  open_block(tab, "Launch")
  tab.type("Counts down to", evening("03-08"))
  expect tab.has_text(css(".outlook"), "Other blocks keep it out of the top spots.")
  tab.click("Save")
  expect top_spots(tab) == ["Pie", "Rice", "Soup"]
  expect tab.is_visible(
    "These episodes are already out, so each stays on the page, with a start of its own: “#100 Rice”, “#12 Soup”, “#9 Pie”."
  )
}

test "an episode that another tab added while this one slept stays too" {
  (tab, other) = (empty_page(), open_tab("/", browser: "other"))
  add_block(tab, "Countdown", "Launch", ends: "02-28")
  store_page(other, stored_page(tab))
  add_block(other, "Episode", "Soup", number: 12, replaces: "Launch")
  sleep_through(tab, stored_page(other))
  set_date(tab, "Launch", "Counts down to", "03-08")
  expect top_spots(tab) == ["Soup", "Launch"] and tab.is_visible(soup_stays)
}

test "an episode that would be found anyway goes on following its countdown" {
  tab = launch_page("02-22")
  set_date(tab, "Launch", "Counts down to", "02-23")
  expect not says_it_stays(tab)
  expect timing_of(tab, "#12 Soup") == ("", "", "Launch")
}

test "an episode that's out only in the preview goes on following its countdown" {
  tab = launch_page("03-03")
  preview_at(tab, evening("03-04"))
  expect top_spots(tab) == ["Shop", "Soup"]
  set_date(tab, "Launch", "Counts down to", "03-08")
  expect not says_it_stays(tab)
  expect timing_of(tab, "#12 Soup") == ("", "", "Launch")
  preview_at(tab, "2027-03-08T17:59")
  expect top_spots(tab) == ["Launch"]
  preview_at(tab, evening("03-08"))
  expect top_spots(tab) == ["Shop", "Soup"]
}

test "an episode that's out stays, even if the preview is from before it came out" {
  tab = launch_page("02-22")
  preview_at(tab, evening("02-20"))
  set_date(tab, "Launch", "Counts down to", "03-08")
  expect timing_of(tab, "#12 Soup") == (evening("02-22"), "", "Nothing")
}

test "an episode can be postponed in its own form" {
  tab = launch_page("02-22")
  set_date(tab, "#12 Soup", "Starts (optional)", "03-08")
  expect not top_spots(tab).has("Soup") and not says_it_stays(tab)
}
