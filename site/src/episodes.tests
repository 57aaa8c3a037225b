import test_tabs { css, open_tab }
import ./helpers {
  add_episode, archive, begin_block, empty_page, open_in_new_york, open_part, preview_at, put_back,
  withdraw,
}

with test_tabs

test "the table has every episode, newest first, as of the previewed time" {
  tab = open_tab("/")
  open_part(tab, "Episodes")
  preview_at(tab, "2027-03-06T12:00")
  expect tab.texts(css("tbody tr")) == [
    "43 Crispy rice salad Starts Mar 15 example.com/43",
    "42 One-pan gnocchi Top spot 3 example.com/42",
    "41 Midnight chili noodles In the archive example.com/41",
    "40 Freezer dumplings In the archive example.com/40",
    "39 Eggs in a hurry In the archive example.com/39",
  ]
}

test "a withdrawn episode leaves the archive, and comes back with the same number" {
  tab = open_tab("/")
  open_part(tab, "Episodes")
  tab.click(css("td button", text: "Freezer dumplings"))
  tab.click("Withdraw")
  tab.reload()
  expect tab.texts(css(".archive small")) == ["Episode 39"]
  open_part(tab, "Episodes")
  tab.click("Put back #40 Freezer dumplings")
  expect tab.is_visible("Edit episode 40") and not tab.is_visible("Number")
  tab.click("Save")
  expect tab.texts(css(".archive small")) == ["Episode 40", "Episode 39"]
}

test "a withdrawn episode is said to keep its number, and can be searched for in the table" {
  tab = open_in_new_york(at: 9h)
  withdraw(tab, "#40 Freezer dumplings")
  expect tab.is_visible("Episode 40 is off the page. It keeps its number.")
  open_part(tab, "Episodes")
  tab.type("Search episodes", "dump")
  expect tab.texts(css("tbody tr")) == ["40 Freezer dumplings Put back Withdrawn example.com/40"]
}

test "withdrawing an episode leaves the one that waited for it in the archive" {
  tab = open_tab("/")
  begin_block(tab, "Episode", "Old toast")
  tab.type("Number", "12")
  tab.type("Starts (optional)", "")
  tab.type("Ends (optional)", "2027-01-08T18:00")
  tab.type("Replaces", "#40 Freezer dumplings")
  tab.click("Save")
  expect tab.texts(css(".archive small")) == ["Episode 40", "Episode 39", "Episode 12"]
  withdraw(tab, "#40 Freezer dumplings")
  expect tab.texts(css(".archive small")) == ["Episode 39", "Episode 12"]
}

test "an episode stays in the archive when the countdown that it waited for is used again" {
  tab = empty_page()
  begin_block(tab, "Countdown", "Coming soon")
  tab.type("Counts down to", "2027-02-27T10:00")
  tab.click("Save")
  begin_block(tab, "Episode", "Toast")
  tab.type("Starts (optional)", "")
  tab.type("Replaces", "Coming soon")
  tab.click("Save")
  add_episode(tab, "Jam")
  expect archive(tab) == ["Toast"]
  tab.click("Edit Coming soon")
  tab.type("Counts down to", "2027-06-01T10:00")
  tab.click("Save")
  expect archive(tab) == ["Toast"]
}

test "an episode that Redo withdrew goes back to the archive" {
  tab = open_tab("/")
  withdraw(tab, "#40 Freezer dumplings")
  tab.click("Undo")
  tab.click("Redo")
  put_back(tab, "#40 Freezer dumplings")
  expect tab.texts(css(".archive small")) == ["Episode 40", "Episode 39"]
}

test "an episode that was replaced as it started goes back to the archive" {
  tab = empty_page()
  for title in ["Toast", "Jam"] { add_episode(tab, title) }

  withdraw(tab, "#1 Toast")
  put_back(tab, "#1 Toast")
  expect archive(tab) == ["Toast"]
}
