import messages
import time
import ./helpers { Few, SmallPage, day, episode, link, shown_on, sketched, stack_of, with_episodes }
import ./sheet { read_sheet }

with Intl = messages.English { offset: 0h }

fn pasted(rows: Str, stack: Stack, choices: Choices = Choices {}) -> Paste {
  Paste(read_sheet("Number,Title,Starts,Address\n{rows}").rows, stack, choices, 100)
}

fn release(first: Str, step: Step) -> Undated {
  :release(LocalTime.read(first) else panic("that's a date"), step)
}

test "episodes go on top in number order, and only those with no start are released" {
  rows = "4,Pie\n3,Rice,2027-03-20\n2,Soup\n5,Stew"
  paste = pasted(rows, stack_of([link(1)]), choices: Choices { undated: release("2027-03-02", 3) })
  expect paste.after.blocks.map(it => (it.title, it.starts else long_ago)) == [
    ("Stew", day(8)),
    ("Pie", day(5)),
    ("Rice", day(20)),
    ("Soup", day(2)),
    ("Link 1", long_ago),
  ]
}

test "archived episodes replace nothing, and cut no other short" {
  paste = pasted("9,Pie\n2,Soup,2027-03-02", Stack(), choices: Choices { undated: :archive })
  expect paste.after.blocks.map(it => (it.ends, it.replaces)) == [(dawn, none), (none, none)]
}

test "a paste that has an obstacle saves nothing" {
  (rows, undated, obstacle) = each(
    ("2,Soup,2027-03-02\n1,Pie", Undated.archive, Obstacle.wrong_rows),
    ("2,Soup,2027-03-02\n3,Pie", :undecided, :undecided),
    ("2,Soup\n3,Pie", release("9999-06-01", 365), Obstacle.release_too_late),
    ("1,Episode 1", :undecided, :no_change),
  )
  var stack = stack_of([episode(1)])
  paste = pasted(rows, stack, choices: Choices { undated })
  expect paste.obstacle == obstacle
  expect not paste.save_to(edit stack) and stack == stack_of([episode(1)])
}

test "a paste isn't saved to a page that has changed" {
  paste = pasted("2,Soup,2027-03-02", Stack())
  var stack = stack_of([link(1)])
  expect not paste.save_to(edit stack) and stack == stack_of([link(1)])
}

data Typed { starts: Few?, has_address: Bool }

// Some of the rows are new, some are on the page, and one may be withdrawn.
test "a paste harms no episode, and pasting it again changes nothing" (
  sketches: SmallPage,
  withdrawn: Few,
  typed: [Typed; 6],
  puts_back: Bool,
  first: Few?,
) {
  var before = stack_of(with_episodes(sketched(sketches)))
  before.remove(withdrawn)
  var rows = ""
  for i, row in typed {
    title = if i % 2 == 1 and i < sketches.size { "LINK {i + 1}" } else { "Dish" }
    starts = if row.starts is some(it) { "{time.date(day(it))}" } else { "" }
    rows += "{i + 1},{title},{starts},{if row.has_address { "a.b/{i}" } else { "" }}\n"
  }

  undated: Undated = if first is some(it) { release("{time.date(day(it))}", 1) } else { :archive }
  choices = Choices { puts_back, undated }
  var after = copy before
  expect pasted(rows, before, choices: choices).save_to(edit after)
  expect after.numbers.size == 6 and (not puts_back or after.withdrawn.size == 0)
  for number in 0..=13 {
    (was_shown, shown) = (shown_on(before, number), shown_on(after, number))
    expect after.blocks.all(it => not shown.has(it.id) or (it.starts else long_ago) <= day(number))
    expect before.blocks.all(
      it => it.kind != :episode or not was_shown.has(it.id) or shown.has(it.id)
    )
  }

  expect pasted(rows, after, choices: choices).obstacle == :no_change
}
