import test_tabs { BrowserTab, css }
import ./helpers {
  backup_of, every_edit, every_screen, expect_in_sight, has_stored_page, make_edit, open_on,
  with_unstored_change,
}

with test_tabs

fn warning() -> Text {
  css(".alert", showing: "This browser couldn’t store your latest change")
}

fn retitle(tab: BrowserTab, title: Str, new_title: Str) {
  tab.click("Edit {title}")
  tab.type("Title", new_title)
  tab.click("Save")
}

fn scroll_page(tab: BrowserTab, down: F64) { tab.scroll_by(css(".time-bar"), 0.0, down) }

test "a change that wasn't stored is warned of in sight, until a later one is stored" {
  set_time_limit(120s)
  screen = every_screen()
  tab = open_on(screen)
  tab.set_storage_full(true)
  scroll_page(tab, 9000.0)
  retitle(tab, "What’s in my kitchen", "My pans")
  for down in [0.0, -9000.0, 9000.0] {
    scroll_page(tab, down)
    expect_in_sight(tab, screen, warning())
  }

  tab.set_storage_full(false)
  expect_in_sight(tab, screen, warning())
  retitle(tab, "My pans", "My pots")
  expect tab.count(warning()) == 0
  tab.reload()
  expect tab.browser_messages() == [] and tab.is_visible("Edit My pots")
}

test "a reload asks before it loses a change that wasn't stored, and a backup has that change" {
  tab = open_on(:desktop)
  tab.set_storage_full(true)
  retitle(tab, "What’s in my kitchen", "My pans")
  expect backup_of(tab).contains("My pans") and tab.browser_messages() == []
  tab.reload()
  expect tab.browser_messages() == ["Leave site?"]
}

test "whatever the change, she's warned and asked just if it wasn't stored" {
  set_time_limit(120s)
  kind = every_edit()
  is_full = each(true, false)
  tab = open_on(:phone)
  tab.set_storage_full(is_full)
  make_edit(tab, kind)
  scroll_page(tab, 9000.0)
  expect has_stored_page(tab) != is_full
  if is_full { expect_in_sight(tab, :phone, warning()) } else { expect tab.count(warning()) == 0 }
  tab.reload()
  expect tab.browser_messages().size == if is_full { 1 } else { 0 }
}

test "the warning and a dialog's buttons are in sight together, whichever dialog it is" {
  set_time_limit(120s)
  screen = every_screen()
  tab = with_unstored_change(screen)
  dialogs: List<(List<Text>, List<Text>)> = [
    (["Edit #42 One-pan gnocchi"], ["Withdraw", "Cancel", "Save"]),
    (["Add a block", "Paste episodes"], ["Cancel", "Save"]),
    (["Export"], ["Cancel", "Download index.html"]),
    (["start your own page"], ["Cancel", "Replace"]),
  ]
  for (openers, buttons) in dialogs {
    for label in openers { tab.click(label) }
    if openers.has("Paste episodes") {
      tab.paste(css("textarea"), "Number,Title,Starts\n50,Stew,2027-04-01")
    }

    expect_in_sight(tab, screen, warning())
    expect not tab.bounding_box(warning()).overlaps(tab.bounding_box(css("dialog")))
    for label in buttons { expect_in_sight(tab, screen, label) }
    tab.click("Cancel")
  }
}

test "the warning covers neither the way to a backup nor what stays put as the page scrolls" {
  set_time_limit(120s)
  screen = every_screen()
  tab = with_unstored_change(screen)
  scroll_page(tab, -9000.0)
  expect_in_sight(tab, screen, "Backups and more")
  scroll_page(tab, 9000.0)
  expect_in_sight(tab, screen, warning())
  expect_in_sight(tab, screen, css(".time-bar"))
  expect_in_sight(tab, screen, css(if screen == :phone { ".side-switch" } else { ".phone" }))
}
