import test_tabs { css, open_tab }
import ./helpers { add_block, every_screen, expect_in_sight, open_on, top_spots }

with test_tabs

test "Save says in sight that another tab withdrew the episode, and a second press puts it back" {
  set_time_limit(120s)
  screen = every_screen()
  first = open_on(screen)
  first.click("start your own page")
  add_block(first, "Episode", "Noodles", number: 50)
  first.click("Edit #50 Noodles")
  first.type("Title", "Ramen")
  second = open_tab("/")
  for label in ["Edit #50 Noodles", "Withdraw"] { second.click(label) }
  first.click("Save")
  reason = css(".alert", showing: "Another tab has taken this block off the page")
  expect_in_sight(first, screen, reason)
  expect top_spots(second) == []
  first.click("Save")
  expect top_spots(second) == ["Ramen"]
}
