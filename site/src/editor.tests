import test_tabs { BrowserTab, css, open_tab, role }
import time
import ./helpers {
  add_block, begin_block, emptied, empty_page, open_in_new_york, preview_at, shown_replaces,
  store_page, stored_page, stored_plan, top_spots, withdraw,
}
import ./rules/block { Priority }

with test_tabs

test "a new link shows between its dates, and is still there after a reload" {
  tab = open_tab("/")
  begin_block(tab, "Link", "Flash sale")
  tab.type("Web address", "example.com/sale")
  tab.type("Starts (optional)", "2027-03-02T08:00")
  tab.type("Ends (optional)", "2027-03-02T20:00")
  tab.click("Urgent")
  tab.click("Save")
  tab.reload()
  expect not top_spots(tab).has("Flash sale")
  preview_at(tab, "2027-03-02T08:00")
  expect top_spots(tab) == ["Flash sale", "My cookbook is coming", "Midnight chili noodles"]
  expect tab.attribute(css(".top-spots li:first-child a"), "href") == "https://example.com/sale"
  preview_at(tab, "2027-03-02T20:00")
  expect not tab.has_text(css(".followers"), "Flash sale")
}

// New York's clocks go forward on March 14, between this start and this end.
test "Save keeps what each field shows, with its dates in the maker's time zone" {
  priority = each(Priority.low, :normal, :high, :urgent)
  tab = open_in_new_york()
  begin_block(tab, "Episode", "Toast")
  tab.type("Number", "70")
  tab.type("Starts (optional)", "2027-03-13T18:05")
  tab.type("Ends (optional)", "2027-03-14T18:10")
  tab.click(priority.label)
  tab.type("Replaces", "Recipes by email")
  tab.click("Save")
  saved = stored_plan(tab).stack.blocks[0]
  expect saved.starts == time.parse("2027-03-13T23:05:00Z")
  expect saved.ends == time.parse("2027-03-14T22:10:00Z")
  expect saved.number == 70 and saved.priority == priority and saved.replaces == 5

  tab.click("Edit #70 Toast")
  expect tab.value("Starts (optional)") == "2027-03-13T18:05"
  expect tab.value("Ends (optional)") == "2027-03-14T18:10"
  expect tab.texts(css(".editor .priority [aria-pressed=true]")) == [priority.label]
  expect shown_replaces(tab) == "Recipes by email"
}

test "a new episode gets the next number, and sends the current one to the archive" {
  tab = open_tab("/")
  begin_block(tab, "Episode", "Toast")
  expect tab.value("Number") == "44"
  tab.click("Save")
  expect tab.texts(css(".top-spots small")) == ["Episode 44"]
  expect tab.texts(css(".archive small")) == ["Episode 41", "Episode 40", "Episode 39"]
  tab.click("Edit #44 Toast")
  expect tab.is_visible("Edit episode 44") and not tab.is_visible("Number")
}

test "moving a countdown moves the block that waits for it" {
  tab = open_tab("/")
  tab.click("Edit My cookbook is coming")
  tab.type("Counts down to", "2027-03-12T10:00")
  tab.click("Save")
  expect tab.texts(css(".standing"))[2] == "Starts Mar 12"
}

test "deleting a countdown doesn't give away what was to follow it" {
  tab = open_tab("/")
  tab.click("Edit My cookbook is coming")
  tab.click("Delete")
  expect top_spots(tab) == ["Midnight chili noodles", "20% off my skillet", "Recipes by email"]
  expect tab.texts(css(".standing"))[1] == "Starts Mar 10"
}

test "a block that waits for a deleted one stays hidden, until it replaces Nothing" {
  tab = emptied(open_in_new_york(at: 9h))
  add_block(tab, "Link", "Shop")
  add_block(tab, "Link", "Sale", replaces: "Shop")
  for label in ["Edit Shop", "Delete"] { tab.click(label) }
  expect tab.is_visible("Deleted “Shop”.") and tab.count(css(".followers .tile")) == 0
  expect tab.texts(css(".standing")) == ["Never gets its turn"]
  tab.click("Edit Sale")
  expect shown_replaces(tab) == "A block that’s gone"
  tab.type("Replaces", "Nothing")
  tab.click("Save")
  expect top_spots(tab) == ["Sale"]
}

test "a form with a mistake stays open, and points to the mistake" {
  tab = open_tab("/")
  begin_block(tab, "Link", " ")
  tab.click("Save")
  expect tab.texts(css(".field-error")) == ["Give it a title."] and tab.is_focused("Title")
  tab.type("Title", "Shop")
  tab.type("Web address", "javascript:alert(1)")
  tab.click("Save")
  expect tab.texts(css(".field-error")) == ["Enter a web address, such as example.com/shop."]
  tab.type("Web address", "example.com")
  tab.type("Starts (optional)", "2027-03-09T10:00")
  tab.type("Ends (optional)", "2027-03-08T10:00")
  tab.click("Save")
  expect tab.texts(css(".field-error")) == ["It has to end after it starts."]
}

test "a withdrawn episode's number can't be used again" {
  tab = open_tab("/")
  withdraw(tab, "#43 Crispy rice salad")
  begin_block(tab, "Episode", "Toast")
  expect tab.value("Number") == "44"
  tab.type("Number", "43")
  tab.click("Save")
  expect tab.texts(css(".field-error")) == ["Number 43 is taken for good."]
}

test "two tabs that add an episode at once don't share a number" {
  (first, second) = (open_tab("/"), open_tab("/"))
  begin_block(first, "Episode", "Toast")
  begin_block(second, "Episode", "Jam")
  first.click("Save")
  second.click("Save")
  expect second.texts(css(".field-error")) == ["Number 44 is taken for good."]
  second.type("Number", "45")
  second.click("Save")
  expect first.is_visible("Edit #44 Toast") and first.is_visible("Edit #45 Jam")
}

test "Escape asks before it throws away a half-filled form" {
  tab = open_tab("/")
  begin_block(tab, "Announcement", "Half a thought")
  tab.press("escape")
  tab.click("Keep editing")
  expect tab.value("Title") == "Half a thought"
  tab.press("escape")
  tab.click("Discard")
  expect tab.count(role(:dialog)) == 0 and not tab.has_text(css("body"), "Half a thought")
}

test "the editor says what the dates will come to, as they're typed" {
  tab = open_tab("/")
  begin_block(tab, "Link", "Thanks for coming")
  tab.type("Replaces", "Supper club pop-up")
  tab.type("Ends (optional)", "2027-03-08T10:00")
  expect tab.texts(css(".outlook")) == [
    "Active from Sat, Mar 6, 10:00 PM until Mon, Mar 8, 10:00 AM. It holds a top spot throughout. It has no start, so it waits for “Supper club pop-up” to leave.",
  ]
  tab.click("Low")
  expect tab.has_text(css(".outlook"), "It holds a top spot for part of that time.")
  expect tab.count(css(".outlook.warning")) == 0
  tab.type("Replaces", "Recipes by email")
  expect tab.has_text(css(".outlook.warning"), "With these dates, it never gets its turn.")
}

test "the forecast waits for the form to be in order, and says when a block is already over" {
  tab = open_in_new_york(at: 9h)
  begin_block(tab, "Countdown", "Soon")
  expect tab.texts(css(".outlook"))
    == ["Once the form is in order, this will say when the block shows."]
  tab.type("Counts down to", "2027-02-20T10:00")
  expect tab.texts(css(".outlook")) == ["Active until Sat, Feb 20, 10:00 AM. That’s already over."]
}

test "a date that's out of range isn't saved as no date at all" {
  tab = open_tab("/")
  begin_block(tab, "Announcement", "Secret")
  tab.type("Starts (optional)", "0027-03-09T10:00")
  tab.click("Save")
  expect tab.is_visible("New announcement") and not top_spots(tab).has("Secret")
}

test "a date that's half typed isn't saved as no date at all" {
  tab = open_tab("/")
  begin_block(tab, "Announcement", "Secret")
  tab.press_in("Starts (optional)", "3")
  tab.click("Save")
  expect tab.is_visible("New announcement") and not top_spots(tab).has("Secret")
}

test "a block that's added while previewing the future starts then" {
  tab = open_tab("/")
  preview_at(tab, "2027-03-07T12:30")
  begin_block(tab, "Announcement", "Later")
  expect tab.value("Starts (optional)") == "2027-03-07T12:30"
  tab.click("Cancel")
  begin_block(tab, "Episode", "Later")
  expect tab.has_text(css(".outlook"), "“#42 One-pan gnocchi” is gone by the time it starts.")
}

test "saving a form doesn't erase what another tab has saved in that block" {
  (first, second) = (open_tab("/"), open_tab("/"))
  first.click("Edit 20% off my skillet")
  first.click("Urgent")
  second.click("Edit 20% off my skillet")
  second.type("Title", "30% off")
  second.click("Save")
  first.click("Save")
  expect second.is_visible("Edit 30% off")
  expect first.has_text(css(".editor .alert"), "Another tab") and first.value("Title") == "30% off"
  first.click("Save")
  expect top_spots(second)[0] == "30% off"
}

test "where both tabs changed a field, the form keeps its own, and takes the other changes" {
  (first, second) = (open_in_new_york(at: 9h), open_in_new_york())
  first.click("Edit 20% off my skillet")
  first.type("Title", "30% off")
  second.click("Edit 20% off my skillet")
  second.type("Title", "Half price")
  for label in ["Urgent", "Save"] { second.click(label) }
  first.click("Save")
  expect first.value("Title") == "30% off"
  expect first.texts(css(".editor .priority [aria-pressed=true]")) == ["Urgent"]
  expect top_spots(first)[0] == "Half price"
  first.click("Save")
  expect top_spots(first)[0] == "30% off" and top_spots(second)[0] == "30% off"
}

test "saving a form doesn't quietly put back an episode that another tab withdrew" {
  (first, second) = (open_tab("/"), open_tab("/", browser: "other"))
  first.click("Edit #40 Freezer dumplings")
  withdraw(second, "#40 Freezer dumplings")
  store_page(first, stored_page(second), is_heard: each(true, false))
  first.click("Save")
  expect first.texts(css(".archive small")) == ["Episode 39"]
  first.click("Save")
  expect first.texts(css(".archive small")) == ["Episode 40", "Episode 39"]
}

test "the browser asks before a reload throws away a half-filled form, and only then" {
  tab = open_tab("/")
  tab.click("Edit Recipes by email")
  tab.reload()
  begin_block(tab, "Announcement", "A whole thought")
  tab.click("Save")
  tab.reload()
  expect tab.browser_messages() == []
  begin_block(tab, "Announcement", "Half a thought")
  tab.reload()
  expect tab.browser_messages() == ["Leave site?"]
}

test "Escape asks before it throws away an emoji that's still being typed" {
  tab = empty_page()
  add_block(tab, "Link", "Shop")
  tab.click("Edit Shop")
  tab.type("Emoji", "🍲")
  tab.press("escape")
  expect tab.is_visible("Discard your changes?")
  tab.click("Keep editing")
  tab.click("Save")
  expect tab.texts(css(".blocks .emoji")) == ["🍲"]
}

test "Escape and a reload ask about a change in any field, while the cursor is still in it" {
  set_time_limit(120s)
  entries = [
    ("Emoji", "🍲"),
    ("Title", "Toast"),
    ("Number", "70"),
    ("Web address (optional)", "example.com"),
    ("Second line (optional)", "Buttered"),
    ("Starts (optional)", "2027-03-02T08:00"),
    ("Ends (optional)", "2027-03-09T08:00"),
    ("Replaces", "Recipes by email"),
  ]
  is_reload = each(false, true)
  tab = open_tab("/")
  for done, (label, text) in entries {
    for button in ["Add a block", "Episode"] { tab.click(button) }

    // A field that's added to the form has to be added above too.
    expect tab.count(css(".editor :is(input, select, textarea)")) == entries.size
    tab.type(label, text)
    if is_reload {
      tab.reload()
      expect tab.browser_messages().size == done + 1
    } else {
      tab.press("escape")
      tab.click("Discard")
    }
  }
}

fn press_keys(tab: BrowserTab, field: Str, keys: Str) {
  tab.focus(field)
  for key in keys.split(' ') { tab.press(key) }
}

test "Escape and a reload ask about a date that has only a month and a day" {
  set_time_limit(120s)
  field = each("Starts (optional)", "Ends (optional)")
  tab = open_tab("/")
  tab.click("Edit Recipes by email")
  press_keys(tab, field, "0 3 0 8 escape")
  expect tab.is_visible("Discard your changes?")
  tab.click("Keep editing")

  // A field has no value until it's whole, so the rest is typed to see what it had kept.
  tab.focus("Title")
  press_keys(tab, field, "right right 2 0 2 7 right 0 6 0 0 p")
  expect tab.value(field) == "2027-03-08T18:00"

  for label in ["Cancel", "Edit Recipes by email"] { tab.click(label) }
  press_keys(tab, field, "0 3 0 8")
  tab.reload()
  expect tab.browser_messages() == ["Leave site?"]
}

test "Escape asks about a date even if the key that began it is still down" {
  tab = open_tab("/")
  tab.click("Edit Recipes by email")
  tab.focus("Starts (optional)")
  tab.key_down("3")
  tab.press("escape")
  expect tab.is_visible("Discard your changes?")
}

test "moving the cursor through the dates isn't a change" {
  tab = open_tab("/")
  tab.click("Edit Recipes by email")
  press_keys(tab, "Starts (optional)", "right left tab tab tab tab tab tab tab tab")
  expect tab.is_focused("Ends (optional)")
  tab.press("escape")
  expect tab.count(css("dialog")) == 0
}

test "whatever is typed in an empty date, Escape and a reload ask just if some of it is still there" {
  set_time_limit(120s)
  (kind, field) = each(("Link", "Starts (optional)"), ("Countdown", "Counts down to"))
  is_reload = each(false, true)
  entries = [
    ("up", true),
    ("right right 2 0 2 7", true),
    ("right right right 0 6 tab tab tab tab", true),
    ("0 2 3 0 2 0 2 7 right 0 6 0 0 p", true),
    ("0 3 0 8 1 9 6 0 right 0 6 0 0 p", true),
    ("0 3 0 8 2 0 2 7 right 0 6 0 0 p", true),
    ("0 3 left backspace", false),
    ("x", false),
  ]
  tab = open_tab("/")
  for (keys, is_change) in entries {
    for button in ["Add a block", kind] { tab.click(button) }
    press_keys(tab, field, keys)
    if is_reload {
      asked = tab.browser_messages().size
      tab.reload()
      expect (tab.browser_messages().size > asked) == is_change
    } else {
      tab.press("escape")
      if is_change { tab.click("Discard") }
      expect tab.count(css("dialog")) == 0
    }
  }
}
