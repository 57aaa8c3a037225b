// What a new episode replaces. The page tests' clock starts at 9:00 AM on March 1, 2027.
import test_tabs { BrowserTab, css, open_tab }
import ./helpers { begin_block, preview_at, top_spots }

with test_tabs

fn replaces(tab: BrowserTab) -> Text { tab.texts(css(".editor option:checked"))[0] }

fn archive(tab: BrowserTab) -> List<Text> { tab.texts(css(".archive strong")) }

fn empty_page() -> BrowserTab {
  tab = open_tab("/")
  tab.click("start your own page")
  tab
}

// A shop, today's episode, and three more that start a week apart.
fn weekly_page() -> BrowserTab {
  tab = empty_page()
  begin_block(tab, "Link", "Shop")
  tab.type("Web address", "example.com/shop")
  tab.click("Save")
  begin_block(tab, "Episode", "Soup")
  tab.click("Save")
  weeks = [("Rice", "08", "#1 Soup"), ("Tacos", "15", "#2 Rice"), ("Pie", "22", "#3 Tacos")]
  for (title, day, previous) in weeks {
    begin_block(tab, "Episode", title)
    tab.type("Starts (optional)", "2027-03-{day}T18:00")
    expect replaces(tab) == previous
    tab.click("Save")
  }

  tab
}

test "episodes that are added in one sitting each take over from the one before" {
  tab = weekly_page()
  preview_at(tab, "2027-03-23T12:00")
  expect top_spots(tab) == ["Pie", "Shop"]
  expect archive(tab) == ["Tacos", "Rice", "Soup"]
}

test "adding an old episode leaves the current one alone" {
  start = each("2026-05-01T18:00", "")
  tab = empty_page()
  begin_block(tab, "Episode", "Noodles")
  tab.type("Number", "50")
  tab.click("Save")
  begin_block(tab, "Episode", "Dumplings")
  tab.type("Number", "12")
  tab.type("Starts (optional)", start)
  tab.type("Ends (optional)", "2026-05-08T18:00")
  expect replaces(tab) == "Nothing"
  tab.click("Save")
  expect top_spots(tab) == ["Noodles"]
  expect archive(tab) == ["Dumplings"]
}

test "Replaces follows a new episode's start, to the minute" {
  tab = weekly_page()
  begin_block(tab, "Episode", "Stew")
  expect tab.value("Number") == "5"
  tab.type("Starts (optional)", "2027-03-15T17:59")
  expect replaces(tab) == "#2 Rice"
  tab.type("Starts (optional)", "2027-03-15T18:00")
  expect replaces(tab) == "#3 Tacos"
  tab.type("Starts (optional)", "2027-02-01T18:00")
  expect replaces(tab) == "Nothing"
  tab.type("Starts (optional)", "")
  expect replaces(tab) == "#1 Soup"
}

test "a choice of Nothing stays when a start is typed" {
  tab = weekly_page()
  begin_block(tab, "Episode", "Stew")
  tab.type("Replaces", "Nothing")
  tab.type("Starts (optional)", "2027-03-29T18:00")
  expect replaces(tab) == "Nothing"
  tab.click("Save")
  preview_at(tab, "2027-03-30T12:00")
  expect top_spots(tab) == ["Stew", "Pie", "Shop"]
}

test "a saved episode keeps what it replaces when its start is changed" {
  tab = weekly_page()
  tab.click("Edit #4 Pie")
  tab.type("Starts (optional)", "2027-03-10T18:00")
  expect replaces(tab) == "#3 Tacos"
}
