import test_tabs { BrowserTab, css }
import ./helpers {
  add_block, archive, emptied, open_block, open_in_new_york, open_part, paste_rows, preview_at,
  sleep_through, stored_page, timing_of, top_spots,
}

with test_tabs

const rows_field = "Rows from your spreadsheet"
const season = "Number\tTitle\n52\tPie\n51\tStew\n53\tBuns"

fn shop_and_noodles() -> BrowserTab {
  tab = emptied(open_in_new_york())
  add_block(tab, "Link", "Shop")
  add_block(tab, "Episode", "Noodles", number: 50, starts: "02-22")
  tab
}

fn release(tab: BrowserTab, first: Str, step: Int) {
  tab.click("Release them")
  tab.type("First start", first)
  tab.type("Days apart", "{step}")
}

fn after_the_season() -> BrowserTab {
  tab = shop_and_noodles()
  paste_rows(tab, season)
  release(tab, "2027-03-08T18:00", 7)
  tab.click("Save")
  tab
}

fn report(tab: BrowserTab) -> List<Text> { tab.texts(css(".paste .lines > li")) }

fn summary(tab: BrowserTab) -> List<Text> { tab.texts(css(".paste .summary > *")) }

fn obstacle(tab: BrowserTab) -> Text {
  expect tab.is_disabled("Save")
  tab.texts(css(".obstacle"))[0]
}

fn current_at(tab: BrowserTab, local_time: Str) -> List<Text> {
  preview_at(tab, local_time)
  tab.texts(css(":is(.top-spots, .more-links) .tile-episode strong"))
}

fn offered_number(tab: BrowserTab) -> Text {
  for label in ["Add a block", "Episode"] { tab.click(label) }
  number = tab.value("Number")
  tab.click("Cancel")
  number
}

test "a back catalogue goes to the archive, and leaves today's episode alone" {
  set_time_limit(120s)
  tab = shop_and_noodles()
  open_part(tab, "Episodes")
  tab.click("Paste episodes")
  rows = """
    Title,number,Starts,Views,Address
    "Rice, fried",#2,2026-05-08,900,example.com/2
    Soup,1,2026-05-01,120,example.com/1
    Tacos,3,2026-05-08,75,
    """
  tab.paste(rows_field, rows)
  expect summary(tab)
    == ["3 rows: 3 new.", "Ignored column: Views.", "1 episode will be current now: “#50 Noodles”."]
  expect report(tab) == [
    "#2 Rice, fried Row 2 new Starts Fri, May 8, 2026, 12:00 AM. Goes straight to the archive then. Replaces #1 Soup. Leads to example.com/2",
    "#1 Soup Row 3 new Starts Fri, May 1, 2026, 12:00 AM. Replaces nothing. Leads to example.com/1",
    "#3 Tacos Row 4 new Starts Fri, May 8, 2026, 12:00 AM. Ends Mon, Feb 22, 2027, 6:00 PM. Replaces #2 Rice, fried. No address yet.",
  ]
  tab.click("Save")
  tab.reload()
  expect top_spots(tab) == ["Noodles", "Shop"] and archive(tab) == ["Tacos", "Rice, fried", "Soup"]
  expect timing_of(tab, "#1 Soup") == ("2026-05-01T00:00", "", "Nothing")
  expect timing_of(tab, "#2 Rice, fried") == ("2026-05-08T00:00", "", "#1 Soup")
  expect timing_of(tab, "#3 Tacos") == ("2026-05-08T00:00", "2027-02-22T18:00", "#2 Rice, fried")
  tab.type("Here from an older video?", "2")
  expect tab.texts(css(".found strong")) == ["Rice, fried"]
  for label in ["Export", "Download index.html"] { tab.click(label) }
  tile = `<li data-number="2"><a class="tile tile-episode" href="https://example.com/2">`
  expect tab.downloads()[0].text().contains(tile)
}

test "a season is released in number order, at the same local time when the clocks change" {
  tab = shop_and_noodles()
  paste_rows(tab, season)
  expect obstacle(tab) == "Choose what happens to the episodes with no start."
  expect summary(tab) == ["3 rows: 3 new."]
  release(tab, "2027-03-08T18:00", 7)
  expect report(tab) == [
    "#52 Pie Row 2 new Starts Mon, Mar 15, 2027, 6:00 PM. Replaces #51 Stew. No address yet.",
    "#51 Stew Row 3 new Starts Mon, Mar 8, 2027, 6:00 PM. Replaces #50 Noodles. No address yet.",
    "#53 Buns Row 4 new Starts Mon, Mar 22, 2027, 6:00 PM. Replaces #52 Pie. No address yet.",
  ]
  tab.click("Save")
  expect tab.texts(css(".blocks .name"))
    == ["#53 Buns", "#52 Pie", "#51 Stew", "#50 Noodles", "Shop"]
  expect current_at(tab, "2027-03-15T17:59") == ["Stew"]
  expect current_at(tab, "2027-03-15T18:00") == ["Pie"]
}

test "a first start that the clocks skip doesn't move the later ones" {
  tab = shop_and_noodles()
  paste_rows(tab, "Number,Title\n51,Stew\n52,Pie")
  release(tab, "2027-03-14T02:30", 1)
  expect tab.texts(css(".lines p > :first-child"))
    == ["Starts Sun, Mar 14, 2027, 3:30 AM.", "Starts Mon, Mar 15, 2027, 2:30 AM."]
}

test "a release needs a first start and a step of 1 to 365 days" {
  tab = shop_and_noodles()
  paste_rows(tab, season)
  for (first, step) in [
    ("", 7), ("0027-03-08T18:00", 7), ("2027-03-08T18:00", 0), ("2027-03-08T18:00", 366),
  ] {
    release(tab, first, step)
    expect obstacle(tab) == "Give a first start from 1970 to 9999, and 1 to 365 days apart."
  }

  release(tab, "9998-03-08T18:00", 365)
  expect obstacle(tab) == "Some would start after the year 9999."
  release(tab, "2027-03-08T18:00", 365)
  expect tab.is_enabled("Save")
}

test "archived episodes aren't active in past years, even after a change in their form" {
  tab = shop_and_noodles()
  paste_rows(tab, "Number,Title\n1,Soup\n2,Rice")
  tab.click("Archive them")
  expect report(tab)[0] == "#1 Soup Row 2 new Goes straight to the archive. No address yet."
  tab.click("Save")
  expect archive(tab) == ["Rice", "Soup"] and top_spots(tab) == ["Noodles", "Shop"]
  expect current_at(tab, "2020-03-01T09:00") == [] and archive(tab) == ["Rice", "Soup"]
  open_block(tab, "#1 Soup")
  expect tab.has_text(css(".outlook"), "It’s always in the archive")
  tab.type("Title", "Broth")
  tab.click("Save")
  expect top_spots(tab) == ["Shop"] and archive(tab) == ["Rice", "Broth"]
  expect current_at(tab, "2027-03-01T09:00") == ["Noodles"] and archive(tab) == ["Rice", "Broth"]
}

test "an episode that's pasted between two others takes its turn between them" {
  tab = emptied(open_in_new_york())
  add_block(tab, "Episode", "Soup", number: 12, starts: "02-22")
  add_block(tab, "Episode", "Pie", number: 14, starts: "03-15", replaces: "#12 Soup")
  paste_rows(tab, "Number,Title,Starts\n13,Rice,2027-03-08 18:00")
  tab.click("Save")
  expect timing_of(tab, "#13 Rice") == ("2027-03-08T18:00", "2027-03-15T18:00", "#12 Soup")
  expect tab.texts(css(".blocks > li:nth-child(1) .handover")) == ["· replaces #12"]
  expect current_at(tab, "2027-03-07T12:00") == ["Soup"]
  expect current_at(tab, "2027-03-10T12:00") == ["Rice"]
  expect current_at(tab, "2027-03-16T12:00") == ["Pie"]
}

const catalogue_and_season = """
  Number,Title,Starts
  2,Rice,2026-05-01
  3,Tacos,2026-05-08
  51,Stew,2027-03-08 18:00
  52,Pie,2027-03-15 18:00
  """

test "a new season doesn't replace an old episode that the same paste ends" {
  set_time_limit(120s)
  (noodles_end, stew_replaces) = each(("03-05", "Nothing"), ("", "#50 Noodles"))
  tab = emptied(open_in_new_york())
  add_block(tab, "Episode", "Noodles", number: 50, starts: "02-22", ends: noodles_end)
  paste_rows(tab, catalogue_and_season)
  expect tab.texts(css(".lines span", showing: "Replaces")) == [
    "Replaces nothing.",
    "Replaces #2 Rice.",
    "Replaces {stew_replaces.replace("Nothing", "nothing")}.",
    "Replaces #51 Stew.",
  ]
  tab.click("Save")
  expect timing_of(tab, "#2 Rice") == ("2026-05-01T00:00", "", "Nothing")
  expect timing_of(tab, "#3 Tacos") == ("2026-05-08T00:00", "2027-02-22T18:00", "#2 Rice")
  expect timing_of(tab, "#51 Stew") == ("2027-03-08T18:00", "", stew_replaces)
  expect timing_of(tab, "#52 Pie") == ("2027-03-15T18:00", "", "#51 Stew")
  open_part(tab, "Gaps")
  expect not tab.is_visible("Extend it")
  expect tab.texts(css(".gaps li > div", showing: "No episode"))
    == if noodles_end == "" {
      []
    } else {
      ["No episode is current For 3d, from Fri, Mar 5, 6:00 PM until Mon, Mar 8, 6:00 PM"]
    }
}

test "an episode that's cut short without being given an end is replaced by both that follow it" {
  set_time_limit(120s)
  tab = emptied(open_in_new_york(at: 9h))
  add_block(tab, "Episode", "Noodles", number: 50, starts: "02-22")
  paste_rows(tab, "Number,Title,Starts\n51,Stew,2027-03-15 18:00\n52,Pie,2027-03-08 18:00")
  tab.click("Save")
  expect timing_of(tab, "#50 Noodles") == ("2027-02-22T18:00", "", "Nothing")
  expect timing_of(tab, "#51 Stew") == ("2027-03-15T18:00", "", "#50 Noodles")
  expect timing_of(tab, "#52 Pie") == ("2027-03-08T18:00", "", "#50 Noodles")
  preview_at(tab, "2027-03-09T12:00")
  expect top_spots(tab) == ["Pie"] and archive(tab) == ["Noodles"]
  preview_at(tab, "2027-03-16T12:00")
  expect top_spots(tab) == ["Pie", "Stew"] and archive(tab) == ["Noodles"]
}

test "episodes on the page only take addresses, and a second paste changes nothing" {
  set_time_limit(120s)
  tab = after_the_season()
  rows = """
    Number,Title,Address,Starts
    51,STEW,example.com/51,2027-04-01
    52,Pie,,
    54,Flan,,2027-03-29 18:00
    """
  paste_rows(tab, rows)
  expect not tab.is_visible("Archive them")
  expect summary(tab)[0] == "3 rows: 1 new address, 1 unchanged, 1 new."
  expect report(tab) == [
    "#51 STEW Row 2 new address Leads to example.com/51",
    "#52 Pie Row 3 unchanged",
    "#54 Flan Row 4 new Starts Mon, Mar 29, 2027, 6:00 PM. Replaces #53 Buns. No address yet.",
  ]
  tab.click("Save")
  expect timing_of(tab, "#51 Stew") == ("2027-03-08T18:00", "", "#50 Noodles")
  expect current_at(tab, "2027-03-09T12:00") == ["Stew"]
  expect tab.attribute(css(".top-spots .tile-episode"), "href") == "https://example.com/51"
  paste_rows(tab, rows)
  expect summary(tab) == ["3 rows: 3 unchanged.", "1 episode will be current now: “#50 Noodles”."]
  expect obstacle(tab) == "There’s nothing to save."
}

test "one Undo takes a paste back, and its episodes can be put back with new starts" {
  set_time_limit(120s)
  tab = after_the_season()
  tab.click("Undo")
  expect tab.texts(css(".blocks .name")) == ["#50 Noodles", "Shop"] and offered_number(tab) == "54"
  paste_rows(tab, season)
  expect summary(tab)[0] == "3 rows: 3 skipped." and obstacle(tab) == "There’s nothing to save."
  tab.click("Put back withdrawn episodes")
  release(tab, "2027-03-09T18:00", 1)
  expect summary(tab)[0] == "3 rows: 3 put back."
  tab.click("Save")
  expect timing_of(tab, "#51 Stew") == ("2027-03-09T18:00", "", "#50 Noodles")
  expect timing_of(tab, "#52 Pie") == ("2027-03-10T18:00", "", "#51 Stew")
  expect timing_of(tab, "#53 Buns") == ("2027-03-11T18:00", "", "#52 Pie")
  tab.click("Export")
  expect tab.is_visible("Export your page") and not tab.has_text(css("dialog"), "withdrawn")
}

test "nothing can be saved while a row is wrong, and Escape asks before it discards them" {
  tab = shop_and_noodles()
  rows = """
    Number,Title,Starts
    50,Ramen,
    7,Soup,2026-05-01
    7,Rice,2026-05-08
    0,Pie,2026-05-15
    8,,2026-05-22
    9,Stew,3/8/2027
    10,Buns,2027-02-30
    60,Flan,2027-03-08
    """
  paste_rows(tab, rows)
  expect report(tab) == [
    "#50 Ramen Row 2 wrong Number 50 belongs to “Noodles”.",
    "#7 Soup Row 3 wrong Number 7 is also in row 4.",
    "#7 Rice Row 4 wrong Number 7 is also in row 3.",
    "0 Pie Row 5 wrong Use a whole number from 1 to 999,999, written as 12 or #12.",
    "#8 Row 6 wrong Give it a title.",
    "#9 Stew Row 7 wrong Use a real date, written as 2027-03-08 18:00 or 2027-03-08.",
    "#10 Buns Row 8 wrong Use a real date, written as 2027-03-08 18:00 or 2027-03-08.",
    "#60 Flan Row 9 new Starts Mon, Mar 8, 2027, 12:00 AM. Replaces #50 Noodles. No address yet.",
  ]
  expect obstacle(tab) == "Nothing can be saved while a row is wrong."
  tab.press("escape")
  tab.click("Keep editing")
  expect tab.value(rows_field) == rows
  tab.press("escape")
  tab.click("Discard")
  expect offered_number(tab) == "51"
}

test "Escape and a reload only ask while there are rows to lose" {
  tab = open_in_new_york()
  paste_rows(tab, " ")
  tab.press("escape")
  paste_rows(tab, "Number,Title,Starts\n1,Soup,2026-05-01")
  tab.click("Save")
  tab.reload()
  expect tab.browser_messages() == []
  paste_rows(tab, "Not even a heading")
  tab.reload()
  expect tab.browser_messages() == ["Leave site?"]
}

test "the outcome is worked out again when another tab changes the page" {
  tab = shop_and_noodles()
  paste_rows(tab, "Number,Title,Starts\n52,Pie,2027-03-15")
  expect tab.has_text(css(".lines"), "Replaces #50 Noodles.")
    and tab.count(css(".paste .alert")) == 0
  add_block(open_in_new_york(), "Episode", "Stew", starts: "03-08", replaces: "#50 Noodles")
  expect tab.has_text(css(".lines"), "Replaces #51 Stew.")
  expect tab.is_visible("Your page has changed, so the outcome has been worked out again.")
  tab.click("Save")
  expect timing_of(tab, "#52 Pie") == ("2027-03-15T00:00", "", "#51 Stew")
}

test "two tabs that paste the same rows add them once" {
  tabs = [shop_and_noodles(), open_in_new_york()]
  for tab in tabs { paste_rows(tab, "Number,Title,Starts\n52,Pie,2027-03-15") }
  tabs[0].click("Save")
  expect report(tabs[1]) == ["#52 Pie Row 2 unchanged"]
  expect obstacle(tabs[1]) == "There’s nothing to save."
}

test "a change that this tab slept through is shown before anything is saved" {
  tab = shop_and_noodles()
  paste_rows(tab, "Number,Title,Starts\n52,Pie,2027-03-15")
  postponed = stored_page(tab).replace("2027-02-22", "2027-04-22")
  sleep_through(tab, postponed)
  tab.click("Save")
  expect stored_page(tab) == postponed
  expect tab.has_text(css(".paste .alert"), "Nothing was saved, since another tab had changed")
  expect tab.has_text(css(".lines"), "Replaces nothing.")
  tab.click("Save")
  expect timing_of(tab, "#52 Pie") == ("2027-03-15T00:00", "", "Nothing")
}

test "if the browser has no room, none of a paste is stored, and she's told" {
  tab = shop_and_noodles()
  before = stored_page(tab)
  paste_rows(tab, "Number,Title,Address\n1,Soup\n50,Noodles,example.com/50")
  tab.click("Archive them")
  tab.set_storage_full(true)
  tab.click("Save")
  expect stored_page(tab) == before
  expect tab.has_text(css("body"), "This browser couldn’t store your latest change")
  tab.set_storage_full(false)
  add_block(tab, "Link", "Tips")
  expect not tab.has_text(css("body"), "This browser couldn’t store your latest change")
  tab.reload()
  expect archive(tab) == ["Soup"]
}

test "it all fits on a phone, even with a long title and address" {
  tab = open_in_new_york()
  tab.resize(360, 740)
  paste_rows(tab, "Number,Title,Address,{"v".repeat(90)}\n1,{"w".repeat(90)},a.b/{"x".repeat(90)}")
  release(tab, "2027-02-08T18:00", 7)
  expect not tab.overflows_horizontally(css(".paste")) and tab.is_enabled("Save")
}

test "wrong rows come first, even from a later page of the table" {
  set_time_limit(120s)
  tab = shop_and_noodles()
  rows = "Number,Title\n" + List.filled_by(49, it => "{it + 1},Dish\n").join("")
  paste_rows(tab, rows)
  tab.click("Next page")
  expect report(tab)[0] == "#26 Dish Row 27 new It has no start yet."
  tab.paste(rows_field, "50,Dish")
  expect summary(tab) == ["50 rows: 1 wrong, 49 new."]
  expect report(tab)[..2] == [
    "#50 Dish Row 51 wrong Number 50 belongs to “Noodles”.",
    "#1 Dish Row 2 new It has no start yet.",
  ]
}

test "rows that can't be read are refused, with the reason" {
  tab = shop_and_noodles()
  paste_rows(tab, "1,Soup\n2,Rice")
  expect tab.texts(css(".paste .alert")) == ["The first row needs the headings Number and Title."]
  expect tab.is_disabled("Save")
}
