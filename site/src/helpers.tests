// Steps and questions that several page tests share.
import json
import test_tabs { BrowserTab, css, open_blank_tab, open_tab, wait }
import ./rules/plan { Plan }

pub fn shown_time(tab: BrowserTab) -> Text { tab.texts(css(".moment"))[0] }

pub fn top_spots(tab: BrowserTab) -> List<Text> { tab.texts(css(".top-spots strong")) }

pub fn archive(tab: BrowserTab) -> List<Text> { tab.texts(css(".archive strong")) }

pub fn preview_at(tab: BrowserTab, local_time: Str) {
  tab.click(css(".moment"))
  tab.type("Preview at", local_time)
  tab.click("Go")
}

// What each bar in a part of the chart says of itself.
pub fn bars(tab: BrowserTab, row: Str) -> List<Text> {
  List.filled_by(
    tab.count(css("{row} .bar")),
    at => tab.name_of(css("{row} .bar:nth-child({at + 1})")),
  )
}

// Opens the editor for a new block, and gives it a title.
pub fn begin_block(tab: BrowserTab, kind: Str, title: Str) {
  tab.click("Add a block")
  tab.click(kind)
  tab.type("Title", title)
}

pub fn open_part(tab: BrowserTab, name: Str) { tab.click(css("[role=tab]", showing: name)) }

// Swaps the untouched sample for a new page.
pub fn emptied(tab: BrowserTab) -> BrowserTab {
  tab.click("start your own page")
  tab
}

pub fn empty_page(browser: Str = "tab") -> BrowserTab { emptied(open_tab("/", browser: browser)) }

// What a date field holds for 6:00 PM on a day of 2027, such as "03-08".
pub fn evening(day: Str) -> Text {
  if day.is_empty() { "" } else { "2027-{day}T18:00" }
}

// Adds a block through its form. Its dates are days for `evening`.
pub fn add_block(
  tab: BrowserTab,
  kind: Str,
  title: Str,
  number: Int? = none,
  starts: Str = "",
  ends: Str = "",
  replaces: Str = "Nothing",
) {
  begin_block(tab, kind, title)
  if number is some(it) { tab.type("Number", "{it}") }
  tab.type(css("#field-address"), "example.com")
  tab.type("Starts (optional)", evening(starts))
  tab.type(css("#field-ends"), evening(ends))
  tab.type("Replaces", replaces)
  tab.click("Save")
}

// Adds an episode with the number, the start and the Replaces that its form suggests.
pub fn add_episode(tab: BrowserTab, title: Str) {
  begin_block(tab, "Episode", title)
  tab.click("Save")
}

pub fn paste_rows(tab: BrowserTab, rows: Str) {
  for label in ["Add a block", "Paste episodes"] { tab.click(label) }
  tab.paste("Rows from your spreadsheet", rows)
}

// Opens a block's form, even if it's folded away among the finished ones.
pub fn open_block(tab: BrowserTab, name: Str) {
  if not tab.is_visible("Edit {name}") { tab.click(css("[role=switch]")) }
  tab.click("Edit {name}")
}

pub fn withdraw(tab: BrowserTab, name: Str) {
  open_block(tab, name)
  tab.click("Withdraw")
}

// Puts a withdrawn episode back unchanged, and returns to Blocks.
pub fn put_back(tab: BrowserTab, name: Str) {
  open_part(tab, "Episodes")
  for label in ["Put back {name}", "Save"] { tab.click(label) }
  open_part(tab, "Blocks")
}

// What the open form shows under Replaces.
pub fn shown_replaces(tab: BrowserTab) -> Text { tab.texts(css(".editor option:checked"))[0] }

// Opens a block's form to read its Starts, its end and its Replaces.
pub fn timing_of(tab: BrowserTab, name: Str) -> (Text, Text, Text) {
  open_block(tab, name)
  timing = (tab.value("Starts (optional)"), tab.value(css("#field-ends")), shown_replaces(tab))
  tab.click("Cancel")
  timing
}

// One change of each kind to the sample.
pub type Edit = priority | delete | reorder | add | name | emoji | colors | spots

pub fn every_edit() -> Edit { Edit.all[each(0..Edit.all.size)] }

pub fn make_edit(tab: BrowserTab, kind: Edit) {
  if kind is :name | :emoji | :colors | :spots { open_part(tab, "Profile") }
  match kind {
    :priority => for label in ["Edit Supper club pop-up", "Low", "Save"] { tab.click(label) }
    :delete => for label in ["Edit Recipes by email", "Delete"] { tab.click(label) }
    :reorder => for key in ["space", "up", "space"] { tab.press_in("Move Recipes by email", key) }
    :add => add_episode(tab, "Toast")
    :name => tab.type("Name", "Sam")
    :emoji => {
      tab.type("Emoji", "🍲")
      tab.press("enter")
    }
    :colors => tab.click("Midnight")
    :spots => tab.click("1 top spot")
  }
}

pub fn backup_of(tab: BrowserTab) -> Text {
  tab.click("Backups and more")
  tab.click("Save a backup")
  (tab.downloads().last() else panic("nothing was downloaded")).text()
}

pub fn open_file(tab: BrowserTab, text: Str) {
  tab.add_file("backup.json", "application/json", text)
  tab.click("Backups and more")
  tab.type("Open a backup", "backup.json")
}

// This is the copy that the builder goes by. store.stet says why there's a spare in `:local`.
fn main_copy(tab: BrowserTab) -> Text? { tab.stored(:unsent, "plan") }

pub fn has_stored_page(tab: BrowserTab) -> Bool { main_copy(tab) is not none }

pub fn stored_page(tab: BrowserTab) -> Text { main_copy(tab) else panic("nothing was stored") }

pub fn stored_plan(tab: BrowserTab) -> Plan { json.decode<Plan>(stored_page(tab)) }

// Stores a page as another tab of the same browser would.
pub fn store_page(tab: BrowserTab, page: Str, is_heard: Bool = true) {
  tab.store(:unsent, "plan", page, is_heard: is_heard)
}

// Another tab stores this page while this one is asleep, so it doesn't hear.
pub fn sleep_through(tab: BrowserTab, page: Str) { store_page(tab, page, is_heard: false) }

// The windows in which a warning has to be read without scrolling.
pub table Screen | width: Int | height: Int {
  phone          | 390        | 750
  laptop         | 1366       | 650
  desktop        | 1280       | 800
}

pub fn every_screen() -> Screen { each(Screen.phone, :laptop, :desktop) }

fn blank_tab_in_new_york() -> BrowserTab {
  tab = open_blank_tab()
  tab.set_time_zone("America/New_York")
  tab
}

// A test begins at 4:00 AM there, on March 1, 2027. The clocks go forward on the 14th.
pub fn open_in_new_york(at: Duration = 4h) -> BrowserTab {
  tab = blank_tab_in_new_york()
  wait(at - 4h)
  tab.visit("/")
  tab
}

// Opens the sample in New York.
pub fn open_on(screen: Screen) -> BrowserTab {
  tab = blank_tab_in_new_york()
  if screen == :phone { tab.add_touch_screen() }
  tab.resize(screen.width, screen.height)
  tab.visit("/")
  tab
}

// Its warning is up, which leaves a dialog the least room.
pub fn with_unstored_change(screen: Screen) -> BrowserTab {
  tab = open_on(screen)
  tab.set_storage_full(true)
  make_edit(tab, :priority)
  tab
}

// `is_visible` only says that something is on the page. This says that all of it is in the window,
// with nothing over it.
pub fn expect_in_sight(tab: BrowserTab, screen: Screen, target: Str) {
  box = tab.bounding_box(target)
  expect box.x >= 0.0 and box.x + box.width <= F64(screen.width)
  expect box.y >= 0.0 and box.y + box.height <= F64(screen.height)

  // Pointing fails if something else is there, or else scrolls to what's cut off.
  for y in [1.0, box.height - 1.0] { tab.point_at(target, box.width / 2.0, y) }
  expect tab.bounding_box(target) == box
}
