import test_tabs { BrowserTab, css }
import ./helpers { every_screen, expect_in_sight, open_on }

with test_tabs

fn warning() -> Text {
  css(".alert", showing: "This browser couldn’t store your latest change")
}

fn retitle(tab: BrowserTab, title: Str, new_title: Str) {
  tab.click("Edit {title}")
  tab.type("Title", new_title)
  tab.click("Save")
}

fn scroll_page(tab: BrowserTab, down: F64) { tab.scroll_by(css(".time-bar"), 0.0, down) }

test "a change that wasn't stored is warned of in sight, until a later one is stored" {
  set_time_limit(120s)
  screen = every_screen()
  tab = open_on(screen)
  tab.set_storage_full(true)
  scroll_page(tab, 9000.0)
  retitle(tab, "What’s in my kitchen", "My pans")
  for down in [0.0, -9000.0, 9000.0] {
    scroll_page(tab, down)
    expect_in_sight(tab, screen, warning())
  }

  tab.set_storage_full(false)
  expect_in_sight(tab, screen, warning())
  retitle(tab, "My pans", "My pots")
  expect tab.count(warning()) == 0
  tab.reload()
  expect tab.browser_messages() == [] and tab.is_visible("Edit My pots")
}

test "a reload asks before it loses a change that wasn't stored" {
  tab = open_on(:desktop)
  tab.set_storage_full(true)
  retitle(tab, "What’s in my kitchen", "My pans")
  tab.reload()
  expect tab.browser_messages() == ["Leave site?"]
}
