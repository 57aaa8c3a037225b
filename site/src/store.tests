import test_tabs { css, open_tab }
import ./helpers { begin_block, top_spots }

with test_tabs

test "Undo brings back a deleted block with its handover, and Redo deletes it again" {
  tab = open_tab("/")
  expect tab.is_disabled("Undo")
  tab.click("Edit My cookbook is coming")
  tab.click("Delete")
  tab.press("ctrl+z")
  expect top_spots(tab)[0] == "My cookbook is coming"
  tab.click("Edit Order the cookbook")
  expect tab.value("Starts (optional)") == ""

  // Saving without a change isn't a step, so it leaves Redo alone.
  tab.click("Save")
  tab.press("ctrl+shift+z")
  expect top_spots(tab)[0] == "Midnight chili noodles" and tab.is_disabled("Redo")
}

test "undoing a new episode doesn't free its number" {
  tab = open_tab("/")
  begin_block(tab, "Episode", "Toast")
  tab.click("Save")
  tab.click("Undo")
  expect tab.texts(css(".top-spots small")) == ["Episode 41"]
  tab.reload()
  begin_block(tab, "Episode", "Jam")
  expect tab.value("Number") == "45"
}

test "Undo can't erase what another tab has done" {
  (first, second) = (open_tab("/"), open_tab("/"))
  begin_block(first, "Announcement", "One")
  first.click("Save")
  expect first.is_enabled("Undo")
  begin_block(second, "Announcement", "Two")
  second.click("Save")
  expect first.is_visible("Edit Two") and first.is_disabled("Undo")
}

test "Undo can't erase a change that this tab slept through" {
  tab = open_tab("/")
  begin_block(tab, "Announcement", "One")
  tab.click("Save")
  text = tab.stored(:local, "plan") else panic("nothing was saved")
  tab.store(:local, "plan", text.replace(`"One"`, `"Two"`), is_heard: false)
  tab.click("Undo")
  expect tab.is_visible("Edit Two") and tab.is_disabled("Redo")
}
