import test_tabs { css, open_blank_tab, open_tab }
import ./helpers {
  add_episode, begin_block, every_edit, make_edit, sleep_through, store_page, stored_page,
  stored_plan, top_spots,
}

with test_tabs

test "Undo brings back a deleted block with its handover, and Redo deletes it again" {
  tab = open_tab("/")
  expect tab.is_disabled("Undo")
  tab.click("Edit My cookbook is coming")
  tab.click("Delete")
  tab.press("ctrl+z")
  expect top_spots(tab)[0] == "My cookbook is coming"
  tab.click("Edit Order the cookbook")
  expect tab.value("Starts (optional)") == ""

  // Saving without a change isn't a step, so it leaves Redo alone.
  tab.click("Save")
  tab.press("ctrl+shift+z")
  expect top_spots(tab)[0] == "Midnight chili noodles" and tab.is_disabled("Redo")
}

test "undoing a new episode doesn't free its number" {
  tab = open_tab("/")
  add_episode(tab, "Toast")
  tab.click("Undo")
  expect tab.texts(css(".top-spots small")) == ["Episode 41"]
  tab.reload()
  begin_block(tab, "Episode", "Jam")
  expect tab.value("Number") == "45"
}

test "Undo can't erase what another tab has done" {
  (first, second) = (open_tab("/"), open_tab("/"))
  begin_block(first, "Announcement", "One")
  first.click("Save")
  expect first.is_enabled("Undo")
  begin_block(second, "Announcement", "Two")
  second.click("Save")
  expect first.is_visible("Edit Two") and first.is_disabled("Undo")
}

test "Undo can't erase a change that this tab slept through" {
  tab = open_tab("/")
  begin_block(tab, "Announcement", "One")
  tab.click("Save")
  sleep_through(tab, stored_page(tab).replace(`"One"`, `"Two"`))
  tab.click("Undo")
  expect tab.is_visible("Edit Two") and tab.is_disabled("Redo")
}

test "every edit has the same result whether or not the tab heard of another's work" {
  set_time_limit(120s)
  kind = every_edit()
  var results = List<(Profile, Spots, List<Block>)>()
  for is_heard in [true, false] {
    tab = open_tab("/", browser: "{is_heard}")
    for label in ["Edit 20% off my skillet", "Delete"] { tab.click(label) }
    reworded =
      stored_page(tab).replace("Forty seats", "Fifty seats").replace("two burners", "one burner")
    store_page(tab, reworded, is_heard: is_heard)
    make_edit(tab, kind)

    // A form that was out of date is shown again first.
    if tab.is_visible("Save") { tab.click("Save") }
    result = stored_plan(tab)
    blocks = result.stack.blocks.map(block => Block { ..block, id: 0 })
    results.push((result.profile, result.spots, blocks))
  }

  expect results[1] == results[0]
}

test "a page that an earlier build saved is carried over, and that build can still read it" {
  earlier = open_tab("/", browser: "earlier")
  add_episode(earlier, "Toast")
  tab = open_blank_tab()
  tab.store(:local, "plan", stored_page(earlier))
  tab.visit("/")
  add_episode(tab, "Jam")
  tab.reload()
  expect tab.is_visible("Edit #44 Toast") and tab.is_visible("Edit #45 Jam")
  expect tab.stored(:local, "plan") == stored_page(tab)
}
