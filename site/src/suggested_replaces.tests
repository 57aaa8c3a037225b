// What a new episode's form suggests under Replaces. The page tests' clock starts at 9:00 AM on
// March 1, 2027.
import json
import random { Rng }
import test_tabs { BrowserTab, css, open_tab, role, wait }
import ./helpers {
  add_episode, archive, begin_block, empty_page, open_part, preview_at, shown_replaces, store_page,
  stored_plan, top_spots, withdraw,
}
import ./rules/block { Block }
import ./rules/helpers as blocks { Few, Sketch, day, sketched }
import ./rules/plan { Plan }
import ./rules/schedule { Schedule }

with test_tabs

// A shop, today's episode, and three more that start a week apart.
fn weekly_page() -> BrowserTab {
  tab = empty_page()
  begin_block(tab, "Link", "Shop")
  tab.type("Web address", "example.com/shop")
  tab.click("Save")
  add_episode(tab, "Soup")
  weeks = [("Rice", "08", "#1 Soup"), ("Tacos", "15", "#2 Rice"), ("Pie", "22", "#3 Tacos")]
  for (title, day, previous) in weeks {
    begin_block(tab, "Episode", title)
    tab.type("Starts (optional)", "2027-03-{day}T18:00")
    expect shown_replaces(tab) == previous
    tab.click("Save")
  }

  tab
}

test "episodes that are added in one sitting each take over from the one before" {
  tab = weekly_page()
  preview_at(tab, "2027-03-23T12:00")
  expect top_spots(tab) == ["Pie", "Shop"]
  expect archive(tab) == ["Tacos", "Rice", "Soup"]
}

test "adding an old episode leaves the current one alone" {
  start = each("2026-05-01T18:00", "")
  tab = empty_page()
  begin_block(tab, "Episode", "Noodles")
  tab.type("Number", "50")
  tab.click("Save")
  begin_block(tab, "Episode", "Dumplings")
  tab.type("Number", "12")
  tab.type("Starts (optional)", start)
  tab.type("Ends (optional)", "2026-05-08T18:00")
  expect shown_replaces(tab) == "Nothing"
  tab.click("Save")
  expect top_spots(tab) == ["Noodles"]
  expect archive(tab) == ["Dumplings"]
}

test "Replaces follows a new episode's start, to the minute" {
  tab = weekly_page()
  begin_block(tab, "Episode", "Stew")
  expect tab.value("Number") == "5"
  tab.type("Starts (optional)", "2027-03-15T17:59")
  expect shown_replaces(tab) == "#2 Rice"
  tab.type("Starts (optional)", "2027-03-15T18:00")
  expect shown_replaces(tab) == "#3 Tacos"
  tab.type("Starts (optional)", "2027-02-01T18:00")
  expect shown_replaces(tab) == "Nothing"
  tab.type("Starts (optional)", "")
  expect shown_replaces(tab) == "#1 Soup"
}

test "a choice of Nothing stays when a start is typed" {
  tab = weekly_page()
  begin_block(tab, "Episode", "Stew")
  tab.type("Replaces", "Nothing")
  tab.type("Starts (optional)", "2027-03-29T18:00")
  expect shown_replaces(tab) == "Nothing"
  tab.click("Save")
  preview_at(tab, "2027-03-30T12:00")
  expect top_spots(tab) == ["Stew", "Pie", "Shop"]
}

test "a saved episode keeps what it replaces when its start is changed" {
  tab = weekly_page()
  tab.click("Edit #4 Pie")
  tab.type("Starts (optional)", "2027-03-10T18:00")
  expect shown_replaces(tab) == "#3 Tacos"
}

test "while Number isn't usable, every active episode counts" {
  tab = open_tab("/")
  begin_block(tab, "Episode", "Toast")
  for unusable in ["", "0", "1000000", "twelve"] {
    tab.type("Number", "12")
    expect shown_replaces(tab) == "Nothing"
    tab.type("Number", unusable)
    expect shown_replaces(tab) == "#41 Midnight chili noodles"
  }
}

test "with no start, Replaces goes by the clock if the preview is behind it" {
  tab = open_tab("/")
  begin_block(tab, "Episode", "Toast")
  tab.type("Starts (optional)", "2027-03-01T09:01")
  tab.click("Save")
  preview_at(tab, "2027-02-20T12:00")
  begin_block(tab, "Episode", "Jam")
  tab.type("Starts (optional)", "")
  expect shown_replaces(tab) == "#41 Midnight chili noodles"
  wait(1m)
  expect shown_replaces(tab) == "#44 Toast"
}

test "Replaces follows an episode that's begun from a gap too" {
  tab = open_tab("/")
  open_part(tab, "Gaps")
  tab.click(css(".gaps li:first-child button", text: "Add an episode"))
  expect shown_replaces(tab) == "Nothing"
  tab.type("Starts (optional)", "2027-03-11T18:00")
  expect shown_replaces(tab) == "#42 One-pan gnocchi"
}

test "Replaces doesn't follow the start of a link, or of an episode that's put back" {
  tab = open_tab("/")
  begin_block(tab, "Link", "Aprons")
  tab.type("Starts (optional)", "2027-03-02T18:00")
  expect shown_replaces(tab) == "Nothing"
  tab.click("Cancel")
  withdraw(tab, "#43 Crispy rice salad")
  open_part(tab, "Episodes")
  tab.click("Put back #43 Crispy rice salad")
  tab.type("Starts (optional)", "2027-03-02T18:00")
  expect shown_replaces(tab) == "Nothing"
}

test "Escape doesn't ask about a new episode that hasn't been touched" {
  tab = open_tab("/")
  tab.click("Add a block")
  tab.click("Episode")
  expect shown_replaces(tab) == "#41 Midnight chili noodles"
  tab.press("escape")
  expect tab.count(role(:dialog)) == 0 and not tab.is_visible("Keep editing")
}

// The rest of the tests draw their cases. A run in Chromium takes seconds, so they draw from a few
// seeds, where a test with parameters would have 200 runs.
fn few(edit dice: Rng) -> Few { dice.below(6) + 1 }

fn few_or_none(edit dice: Rng) -> Few? { Few.of(dice.below(8)) }

fn typed_day(number: Int?) -> Text {
  if number is some(it) { "2027-03-{it.zero_pad(2)}T00:00" } else { "" }
}

// Episodes 2, 4, 6, 8, 10 and 12, which leaves the odd numbers free.
fn drawn_page(edit dice: Rng) -> BrowserTab {
  sketches = List.filled_by(6, _ => Sketch {
    starts: few_or_none(edit dice),
    length: few_or_none(edit dice),
    priority: :normal,
    replaces: Few.of(dice.below(18)),
  })

  var plan = Plan.empty(1)
  for block in sketched(sketches) {
    plan.stack.put(Block { ..block, kind: :episode, number: 2 * block.id }, day(1))
  }

  tab = open_tab("/")
  store_page(tab, json.encode(plan))
  tab
}

// The suggestion, found the slow way: count down from the new number to an episode that's active.
fn first_active_below(schedule: Schedule, number: Int, at: Moment) -> Block? {
  for lower in reverse 1..number {
    for position, block in schedule.blocks {
      if block.number == lower and schedule.runs[position].has(at) { return block }
    }
  }

  none
}

test "Replaces, the sentence and Save agree with the rule, whatever is typed in whatever order" {
  set_time_limit(120s)
  var dice = random.new(each(1..=4))
  tab = drawn_page(edit dice)
  previewed = few(edit dice)
  schedule = stored_plan(tab).schedule()
  preview_at(tab, "2027-03-0{previewed}T12:00")
  begin_block(tab, "Episode", "New")
  var at = day(previewed) + 12h, number: Int? = 13, has_chosen = false, expected: Block? = none
  for _ in 0..16 {
    drawn = few_or_none(edit dice)
    match dice.below(16) {
      0..=6 => {
        tab.type("Starts (optional)", typed_day(drawn))
        at = if drawn is some(it) { day(it) } else { day(previewed) + 12h }
      }
      7..=13 => {
        number = drawn.map(it => 2 * it + 1)
        tab.type("Number", if number is some(it) { "{it}" } else { "" })
      }
      14 => tab.type("Title", "Renamed")
      else => {
        expected = schedule.blocks.first_where(block => block.id == drawn)

        // `type` can't pick what's already shown, so test/same_choice.mjs tries that.
        if shown_replaces(tab) == (expected?.name() else "Nothing") { continue }
        tab.type("Replaces", expected?.name() else "Nothing")
        has_chosen = true
      }
    }

    if not has_chosen { expected = first_active_below(schedule, number else 99, at) }
    expect shown_replaces(tab) == (expected?.name() else "Nothing")
    if number is none { continue }
    named = schedule.blocks.filter(block => tab.has_text(css(".outlook"), "“{block.name()}”"))
    expect named.first() == expected and named.size <= 1
  }

  if number is none { return }
  tab.click("Save")
  added = stored_plan(tab).stack.blocks[0]
  expect added.number == number and added.replaces == expected?.id
}

test "adding an episode never cuts short one with a higher number" {
  set_time_limit(120s)
  var dice = random.new(each(1..=3))
  tab = drawn_page(edit dice)
  for number in [7, 1, 11, 5] {
    starts = few_or_none(edit dice)
    ends = few_or_none(edit dice).map(length => (starts else 0) + length)
    before = stored_plan(tab).schedule()
    begin_block(tab, "Episode", "New")
    tab.type("Starts (optional)", typed_day(starts))
    tab.type("Ends (optional)", typed_day(ends))
    tab.type("Number", "{number}")
    tab.click("Save")
    after = stored_plan(tab).schedule()
    expect after.blocks[1..] == before.blocks
    for position, block in before.blocks {
      if (block.number else 0) < number { continue }
      (was, now) = (before.runs[position], after.runs[position + 1])
      expect now.from <= was.from and now.until == was.until
    }
  }
}

test "episodes that are added in order are current one at a time" {
  set_time_limit(120s)
  var dice = random.new(each(1..=3))
  starts = List.filled_by(5, _ => few(edit dice))
  tab = empty_page()
  for start in starts.sorted() {
    begin_block(tab, "Episode", "New")
    tab.type("Starts (optional)", typed_day(start))
    tab.click("Save")
  }

  schedule = stored_plan(tab).schedule()
  for today in 1..=7 {
    started = starts.count(start => start <= today)
    current = schedule.active(day(today)).filter_map(it => schedule.blocks[it].number)
    expect current.size == min(started, 1) and current.all(number => number == started)
  }
}
