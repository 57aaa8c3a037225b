import json
import test_tabs { BrowserTab, css, open_tab, wait }
import ./helpers { open_file, preview_at, withdraw }
import ./rules/helpers as rule_helpers { episode, link, stack_of }
import ./rules/plan { Plan }

with test_tabs

test "a countdown ticks toward its end" {
  tab = open_tab("/")
  wait(61s)
  expect tab.texts(css(".tile-clock")) == ["9d 00h 58m 59s"]
}

test "an episode is found by its number, whether it's current or archived, but not early" {
  tab = open_tab("/")
  tab.type("Here from an older video?", "#39")
  expect tab.texts(css(".found strong")) == ["Eggs in a hurry"]
  expect tab.attribute(css(".found a"), "href") == "https://example.com/39"
  tab.type("Here from an older video?", "41")
  expect tab.texts(css(".found strong")) == ["Midnight chili noodles"]
  tab.type("Here from an older video?", "42")
  expect tab.texts(css(".finder p")) == ["There’s no episode with that number here."]
}

fn page_with(blocks: [Block]) -> BrowserTab {
  plan = Plan { ..Plan.empty(1), stack: stack_of(blocks.reversed()) }
  tab = open_tab("/")
  open_file(tab, json.encode(plan))
  tab
}

fn archived(number: Int, title: Str, note: Str = "") -> Block {
  Block { ..episode(number, ends: -20), title, note }
}

// The page order isn't that of the numbers, and the newest episode isn't at either end.
fn kitchen() -> BrowserTab {
  page_with([
    archived(21, "12 dumpling folds"),
    archived(3, "Pork dumplings"),
    Block { ..episode(50, starts: -6, ends: 5), title: "Rice dumplings" },
    archived(30, "Mac & cheese (vegan)", note: "Better than rice"),
    archived(7, "Phở bò"),
    archived(12, "Grandma’s fried rice"),
    Block { ..link(1), title: "Dumpling shop" },
  ])
}

// All that's under the box, with each match as its number.
fn answer(tab: BrowserTab, typed: Str) -> List<Text> {
  tab.type("Here from an older video?", typed)
  tab.texts(css(".found small")).map(kicker => kicker.replace("Episode ", "#"))
    + tab.texts(css(".finder p, .offer h3, .offer strong"))
}

test "words find episodes from the highest number down, wherever they are, and nothing else" {
  tab = kitchen()
  parts = css(":is(.top-spots, .more-links, .archive) strong")
  before = tab.texts(parts)
  expect answer(tab, "dumpling") == ["#50", "#21", "#3"]
  expect tab.texts(parts) == before and before.size == 7
  preview_at(tab, "2027-03-06T09:00")
  expect tab.texts(css(".archive small"))[0] == "Episode 50"
  expect answer(tab, "dumpling") == ["#50", "#21", "#3"]
}

test "every word has to be in the title, whatever its capitals, accents and apostrophes" {
  tab = kitchen()
  expect answer(tab, "RICE fri") == ["#12"] and answer(tab, "rice") == ["#50", "#12"]
  expect answer(tab, "pho") == ["#7"] and answer(tab, "PHỞ BO") == ["#7"]
  expect answer(tab, "grandma's") == ["#12"]
  expect answer(tab, "(vegan") == ["#30"] and answer(tab, "&") == ["#30"]
}

test "a number alone is that episode, and with a word it's part of a title" {
  tab = kitchen()
  for typed in ["12", "#12", "012"] { expect answer(tab, typed) == ["#12"] }
  expect answer(tab, "12 folds") == ["#21"]
}

test "a search that finds nothing offers the newest episode, and a blank one shows nothing" {
  tab = kitchen()
  offer: List<Text> = ["Try the newest one", "Rice dumplings"]
  no_words = ["There’s no episode with those words here."] + offer
  expect answer(tab, "lasagne") == no_words and answer(tab, ".*") == no_words
  expect answer(tab, "99") == ["There’s no episode with that number here."] + offer
  expect tab.attribute(css(".offer a"), "href") == "https://example.com/50"
  expect answer(tab, "   ") == []

  expect answer(tab, "pork") == ["#3"]
  withdraw(tab, "#3 Pork dumplings")
  expect answer(tab, "pork") == no_words
}

test "ten matches are listed, and the rest are counted" {
  tab = page_with(List.filled_by(12, at => archived(at + 1, "Soup")))
  expect answer(tab, "soup")
    == List.filled_by(10, at => "#{12 - at}") + ["And 2 more. Add a word to narrow it down."]
}
