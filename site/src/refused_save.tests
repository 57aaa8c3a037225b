import test_tabs { BrowserTab, css, open_tab }
import ./helpers {
  Screen, add_block, begin_block, emptied, every_screen, expect_in_sight, make_edit, open_on,
  paste_rows, sleep_through, stored_page, with_unstored_change, withdraw,
}

with test_tabs

test "Save says in sight that another tab withdrew the episode, and a second press puts it back" {
  set_time_limit(120s)
  screen = every_screen()
  first = emptied(open_on(screen))
  add_block(first, "Episode", "Noodles", number: 50)
  first.click("Edit #50 Noodles")
  first.type("Title", "Ramen")
  second = open_tab("/")
  withdraw(second, "#50 Noodles")
  first.click("Save")
  reason = css(".alert", showing: "Another tab has taken this block off the page")
  expect_in_sight(first, screen, reason)
  expect second.is_visible("No blocks yet")
  first.click("Save")
  expect second.is_visible("Edit #50 Ramen") and second.texts(css(".standing")) == ["Top spot 1"]
}

// Presses Save with the form scrolled to each of its ends, and then presses Enter in the field.
fn expect_refused(tab: BrowserTab, screen: Screen, field: Str, reason: Str) {
  for down in [-9000.0, 9000.0] {
    tab.scroll_by(css(".editor footer"), 0.0, down)
    tab.click("Save")
    expect_in_sight(tab, screen, css(".field-error", showing: reason))
  }

  tab.scroll_by(css(".editor footer"), 0.0, -9000.0)
  tab.press("enter")
  expect_in_sight(tab, screen, css(".field-error", showing: reason))
  expect tab.is_focused(field)
}

test "whatever is wrong in a form, and wherever it's scrolled to, Save shows why" {
  set_time_limit(120s)
  screen = every_screen()
  tab = with_unstored_change(screen)
  mistakes = [
    ("Title", " ", "Give it a title."),
    ("Number", "", "Give it a number."),
    ("Number", "41", "Number 41 is taken for good."),
    ("Number", "0", "Use a whole number from 1 to 999,999."),
    ("Web address (optional)", "no such place", "Enter a web address"),
    ("Ends (optional)", "2027-02-01T10:00", "It has to end after it starts."),
    ("Starts (optional)", "0027-03-09T10:00", "Use a date from 1970 to 9999."),
  ]
  begin_block(tab, "Episode", "Toast")
  for (field, text, reason) in mistakes {
    before = tab.value(field)
    tab.type(field, text)
    expect_refused(tab, screen, field, reason)
    tab.type(field, before)
  }

  tab.press_in("Ends (optional)", "3")
  expect_refused(tab, screen, "Ends (optional)", "incomplete")
}

test "another tab's change is shown in sight, and so is a mistake that it brings into the form" {
  set_time_limit(120s)
  screen = every_screen()
  (first, second) = (open_on(screen), open_tab("/"))
  for tab in [first, second] { tab.click("Edit Recipes by email") }
  first.type("Ends (optional)", "2027-03-10T10:00")
  second.type("Starts (optional)", "2027-03-20T10:00")
  for tab in [second, first] { tab.click("Save") }
  changed = css(".alert", showing: "Another tab has changed this block.")
  expect_in_sight(first, screen, changed)
  expect_refused(first, screen, "Ends (optional)", "It has to end after it starts.")
  expect_in_sight(first, screen, changed)
}

test "whatever keeps a paste from being saved, the reason is in sight" {
  set_time_limit(120s)
  screen = every_screen()
  tab = with_unstored_change(screen)
  many = "Number,Title\n" + List.filled_by(30, it => "{it + 1},Dish\n").join("")
  pastes: List<(Text, Text)> = [
    (" ", "There’s nothing to save."),
    ("1,Soup\n2,Rice", "The first row needs the headings Number and Title."),
    (many, "Choose what happens to the episodes with no start."),
    (many + "41,Dish", "Nothing can be saved while a row is wrong."),
    ("Number,Title\n40,Freezer dumplings", "There’s nothing to save."),
  ]
  for (rows, reason) in pastes {
    paste_rows(tab, rows)
    expect tab.is_disabled("Save")
    expect_in_sight(tab, screen, css(".paste p", text: reason))
    tab.click("Cancel")
  }
}

test "a paste that Save finds to be out of date says so in sight" {
  set_time_limit(120s)
  screen = every_screen()
  tab = open_on(screen)
  make_edit(tab, :priority)
  paste_rows(tab, "Number,Title\n" + List.filled_by(30, it => "{it + 1},Dish\n").join(""))
  tab.click("Archive them")
  sleep_through(tab, stored_page(tab).replace("Forty seats", "Fifty seats"))
  tab.click("Save")
  expect_in_sight(tab, screen, css(".alert", showing: "Nothing was saved"))
}
