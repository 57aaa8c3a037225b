import test_tabs { BrowserTab, css, in_row, open_tab }
import ./helpers { add_block, bars, empty_page, evening, open_part, shown_time, top_spots }

with test_tabs

test "the sample's gaps are listed, counted and charted" {
  tab = open_tab("/")
  open_part(tab, "Gaps")
  expect tab.texts(css(".gaps b")) == [
    "No episode is current",
    "“#42 One-pan gnocchi” leaves before “#43 Crispy rice salad” starts",
    "No episode is current",
    "1 top spot is open",
  ]
  expect tab.texts(css(".gaps small")) == [
    "For 3d, from Fri, Mar 12, 6:00 PM until Mon, Mar 15, 6:00 PM",
    "For 3d, from Fri, Mar 12, 6:00 PM until Mon, Mar 15, 6:00 PM",
    "For good, from Sat, Mar 20, 6:00 PM on",
    "For good, from Mon, Mar 22, 12:00 AM on",
  ]
  expect tab.texts(css("[role=tab] .badge")) == ["4"]
  expect bars(tab, ".gap-lane")[3] == "1 top spot is open: Mon, Mar 22, 12:00 AM to the chart’s end"
}

test "Preview shows the page during a gap" {
  tab = open_tab("/")
  open_part(tab, "Gaps")
  tab.click(in_row("1 top spot is open", "Preview"))
  expect shown_time(tab) == "Mon, Mar 22, 12:00 AM"
  expect top_spots(tab) == ["Recipes by email", "What’s in my kitchen"]
  expect tab.texts(css(".gap-here")) == ["No episode is current"]

  // The list still counts from now, and not from the previewed time.
  expect tab.count(css(".gaps li")) == 4
}

test "each remedy closes its gap" {
  tab = open_tab("/")
  open_part(tab, "Gaps")
  tab.click("Extend it")
  tab.click("Save")
  expect tab.texts(css(".gaps b")) == ["No episode is current", "1 top spot is open"]
  tab.click("Add a link")
  expect tab.value("Starts (optional)") == "2027-03-22T00:00"
  tab.type("Title", "Aprons")
  tab.type("Web address", "example.com/aprons")
  tab.click("Save")
  expect tab.texts(css(".gaps b")) == ["No episode is current"]
  tab.click("Add an episode")
  tab.type("Title", "Toast")
  tab.click("Save")
  expect tab.is_visible("No gaps ahead")
}

test "a block that fills a gap ends when the gap does" {
  tab = open_tab("/")
  open_part(tab, "Gaps")
  tab.click(css(".gaps li:first-child button", text: "Add an episode"))
  expect tab.value("Starts (optional)") == "2027-03-12T18:00"
  expect tab.value("Ends (optional)") == "2027-03-15T18:00"
}

fn late_replacements(tab: BrowserTab) -> List<Text> {
  open_part(tab, "Gaps")
  late = tab.texts(css(".gaps li > div")).filter(text => text.contains("leaves before"))
  open_part(tab, "Blocks")
  late
}

test "a block that never gets its turn isn't said to leave" {
  tab = empty_page()
  add_block(tab, "Countdown", "Launch", ends: "03-20")
  add_block(tab, "Link", "Early", ends: "03-10", replaces: "Launch")
  add_block(tab, "Link", "Shop", starts: "03-15", replaces: "Early")
  expect late_replacements(tab) == []
  tab.click("Edit Early")
  tab.type("Starts (optional)", evening("03-05"))
  tab.click("Save")
  expect late_replacements(tab) == [
    "“Early” leaves before “Shop” starts For 5d, from Wed, Mar 10, 6:00 PM until Mon, Mar 15, 6:00 PM",
  ]
}
