import test_tabs { css, open_tab }
import ./helpers { begin_block }

with test_tabs

test "Export points out what's amiss, and downloads the page as it is now" {
  tab = open_tab("/")
  begin_block(tab, "Episode", "Toast")
  tab.type("Ends (optional)", "2027-03-04T09:00")
  tab.click("Save")
  tab.click("Export")
  expect tab.texts(css("dialog .alert")) == [
    "There’s a gap in coverage from Thu, Mar 4, 9:00 AM.",
    "“#44 Toast” has no web address yet.",
  ]
  tab.click("Download index.html")
  expect tab.downloads().map(file => file.name) == ["index.html"]
  expect tab.downloads()[0].text().contains("<strong>Toast</strong>")
}

test "a block that can never show is pointed out, in its row and before exporting" {
  tab = open_tab("/")
  begin_block(tab, "Announcement", "Stuck")
  tab.type("Replaces", "Recipes by email")
  tab.click("Save")
  expect tab.texts(css(".standing"))[0] == "Never gets its turn"
  tab.click("Export")
  expect tab.is_visible("“Stuck” never gets its turn.")
}
