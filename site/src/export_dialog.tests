import random
import test_tabs { BrowserTab, css, open_tab, wait }
import ./helpers {
  Screen, add_block, backup_of, begin_block, emptied, empty_page, every_screen, expect_in_sight,
  open_file, open_on, paste_rows, put_back, withdraw,
}

with test_tabs

test "Export points out what's amiss, and downloads the page as it is now" {
  tab = open_tab("/")
  begin_block(tab, "Episode", "Toast")
  tab.type("Ends (optional)", "2027-03-04T09:00")
  tab.click("Save")
  tab.click("Export")
  expect tab.texts(css("dialog .alert")) == [
    "There’s a gap in coverage from Thu, Mar 4, 9:00 AM.",
    "1 episode has no web address yet: “#44 Toast”.",
  ]
  tab.click("Download index.html")
  expect tab.downloads().map(file => file.name) == ["index.html"]
  expect tab.downloads()[0].text().contains("<strong>Toast</strong>")
}

test "a block that can never show is pointed out, in its row and before exporting" {
  tab = open_tab("/")
  begin_block(tab, "Announcement", "Stuck")
  tab.type("Replaces", "Recipes by email")
  tab.click("Save")
  expect tab.texts(css(".standing"))[0] == "Never gets its turn"
  tab.click("Export")
  expect tab.is_visible("“Stuck” never gets its turn.")
}

fn withdrawal_warnings(tab: BrowserTab) -> List<Text> {
  tab.click("Export")
  warnings = tab.texts(css("dialog .alert")).filter(text => text.contains("withdrawn"))
  tab.click("Download index.html")
  warnings
}

test "Export warns of an episode that a backup withdrew, until it's put back" {
  tab = empty_page()
  add_block(tab, "Episode", "Soup")
  backup = backup_of(tab)
  add_block(tab, "Episode", "Rice")
  add_block(tab, "Link", "Shop")
  open_file(tab, backup)
  tab.click("Open the backup")
  expect withdrawal_warnings(tab)
    == ["1 episode is withdrawn, so visitors can’t find it: “#2 Rice”."]
  expect tab.downloads().last()?.name == "index.html"
  put_back(tab, "#2 Rice")
  expect withdrawal_warnings(tab) == []
}

test "Export names the five highest withdrawn episodes, and counts the rest" {
  set_time_limit(120s)
  tab = empty_page()
  var warnings = List<List<Text>>()
  for number in [4, 7, 1, 6, 3, 2, 5] {
    add_block(tab, "Episode", "Pie", number: number)
    withdraw(tab, "#{number} Pie")
    if number is 3 | 5 { warnings.push(withdrawal_warnings(tab)) }
  }

  cannot_find = "episodes are withdrawn, so visitors can’t find them"
  expect warnings == [
    ["5 {cannot_find}: “#7 Pie”, “#6 Pie”, “#4 Pie”, “#3 Pie”, “#1 Pie”."],
    ["7 {cannot_find}: “#7 Pie”, “#6 Pie”, “#5 Pie”, “#4 Pie”, “#3 Pie”, and 2 more."],
  ]
}

test "however an episode leaves the page, it's either in the export or in the warning" {
  set_time_limit(120s)
  var dice = random.new(each(1..=3))
  tab = empty_page()
  var backup = backup_of(tab), titles = List<Text>()
  for step in 0..10 {
    // There are never more than five episodes, so the warning names every one that it counts.
    if step % 2 == 0 {
      titles.push("Dish {titles.size + 1}")
      add_block(tab, "Episode", titles[titles.size - 1], number: titles.size)
    }

    number = dice.below(titles.size) + 1
    name = "#{number} Dish {number}"
    match dice.below(6) {
      0 => if tab.is_enabled("Undo") { tab.click("Undo") }
      1 => if tab.is_enabled("Redo") { tab.click("Redo") }
      2 => backup = backup_of(tab)
      3 => {
        open_file(tab, backup)
        if tab.is_visible("Open the backup") { tab.click("Open the backup") }
      }
      else => if tab.is_visible("Edit {name}") { withdraw(tab, name) } else { put_back(tab, name) }
    }

    // Chromium drops the eleventh download in one second.
    wait(1s)
    warnings = withdrawal_warnings(tab)
    page = (tab.downloads().last() else panic("nothing was downloaded")).text()
    missing = titles.filter(title => not page.contains(title))
    expect warnings.size == min(missing.size, 1)
    for warning in warnings {
      expect warning.starts_with("{missing.size} ")
      expect titles.filter(title => warning.contains(title)) == missing
    }
  }
}

// A new page, with these episodes. Those that have no start are archived.
fn with_pasted(screen: Screen, rows: Str) -> BrowserTab {
  tab = emptied(open_on(screen))
  paste_rows(tab, rows)
  for label in ["Archive them", "Save"] { tab.click(label) }
  tab
}

fn address_warnings(tab: BrowserTab) -> List<Text> {
  tab.texts(css("dialog .alert", showing: "web address"))
}

test "300 episodes with no address share one warning, and don't hide that one is withdrawn" {
  set_time_limit(120s)
  screen = every_screen()
  rows = List.filled_by(300, it => "{it + 1},Soup {it + 1}").join("\n")
  tab = with_pasted(screen, "Number,Title\n{rows}")
  withdraw(tab, "#299 Soup 299")
  tab.click("Export")
  expect_in_sight(tab, screen, css("dialog .alert", showing: "1 episode is withdrawn"))
  expect_in_sight(tab, screen, "Download index.html")
  expect address_warnings(tab) == [
    "299 episodes have no web address yet: “#300 Soup 300”, “#298 Soup 298”, “#297 Soup 297”, “#296 Soup 296”, “#295 Soup 295”, and 294 more.",
  ]
}

test "the warning about addresses counts only the episodes that have none" {
  tab = with_pasted(:desktop, "Number,Title,Address\n1,Soup\n2,Rice\n3,Pie,example.com/3")
  begin_block(tab, "Announcement", "No address")
  for label in ["Save", "Export"] { tab.click(label) }
  expect address_warnings(tab) == ["2 episodes have no web address yet: “#2 Rice”, “#1 Soup”."]
}

// Of episodes that start together, only the last gets its turn, and each of the others has a line.
test "however much else Export has to say, it opens with the withdrawn episodes and Download in sight" {
  set_time_limit(120s)
  screen = every_screen()
  (count, title) = each((2, "Pie"), (7, "Very slow stew ".repeat(6)), (40, "w".repeat(60)))
  gone = List.filled_by(count, it => "{it + 1},{title}").join("\n")
  tab = with_pasted(screen, "Number,Title\n{gone}")
  tab.click("Undo")
  crowded = List.filled_by(count, it => "{it + 101},{title},2027-04-01").join("\n")
  paste_rows(tab, "Number,Title,Starts\n{crowded}")
  for label in ["Save", "Export"] { tab.click(label) }
  expect tab.count(css("dialog .alert", showing: "never gets its turn")) == count - 1
  expect_in_sight(tab, screen, css("dialog .alert", showing: "{count} episodes are withdrawn"))
  expect_in_sight(tab, screen, "Download index.html")
  expect tab.is_focused("Download index.html") and not tab.overflows_horizontally(css("dialog"))
}
