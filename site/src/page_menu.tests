import test_tabs { BrowserTab, css, open_blank_tab, open_tab }
import ./helpers {
  add_block, add_episode, backup_of, begin_block, empty_page, every_edit, make_edit, open_file,
  open_in_new_york, shown_time, sleep_through, store_page, stored_page, top_spots, withdraw,
}

with test_tabs

test "a new page is empty, and its first episode may carry on from any number" {
  tab = empty_page()
  expect tab.is_visible("No blocks yet")
    and tab.is_visible("Nothing new right now. Check back soon!")
  expect tab.texts(css(".gap-here")) == ["Nothing is featured"]
  tab.click("Add the first episode")
  tab.type("Title", "Toast")
  expect tab.value("Number") == "1"
  tab.type("Number", "200")
  tab.click("Save")
  add_episode(tab, "Jam")
  expect tab.texts(css(".followers small")) == ["Episode 201", "Episode 200"]
}

test "work isn't replaced without asking" {
  tab = open_tab("/")
  add_episode(tab, "Toast")
  tab.click("start your own page")
  tab.click("Cancel")
  expect tab.is_visible("Edit #44 Toast")
  tab.click("start your own page")
  tab.click("Replace")
  expect tab.is_visible("No blocks yet") and tab.is_disabled("Undo")
}

test "a backup carries a page to another browser" {
  (laptop, phone) = (empty_page(), open_tab("/", browser: "phone"))
  add_episode(laptop, "Toast")
  open_file(phone, backup_of(laptop))
  expect top_spots(phone) == ["Toast"]
}

test "a backup is named for the maker's own day, even when it's tomorrow in UTC" {
  tab = open_in_new_york(at: 23h + 30m)
  expect shown_time(tab) == "Mon, Mar 1, 11:30 PM"
  _ = backup_of(tab)
  expect tab.downloads().map(file => file.name) == ["marquee-2027-03-01.json"]
}

test "an old backup doesn't free the numbers that were given out since" {
  tab = open_tab("/")
  backup = backup_of(tab)
  add_episode(tab, "Toast")
  open_file(tab, backup)
  tab.click("Open the backup")
  expect not top_spots(tab).has("Toast")
  add_episode(tab, "Jam")
  expect tab.is_visible("Edit #45 Jam")
}

const not_replaced = "Another tab has changed your page, so it wasn’t replaced."

fn question(tab: BrowserTab) -> List<Text> { tab.texts(css("dialog p")) }

const changes_are_lost = "The changes that you’ve made since it was saved will be lost."

test "an older backup of this page asks first, and names the episode that it would withdraw" {
  tab = empty_page()
  add_episode(tab, "Soup")
  backup = backup_of(tab)
  add_block(tab, "Episode", "Rice")
  add_block(tab, "Link", "Shop")
  saved = stored_page(tab)
  open_file(tab, backup)
  expect question(tab) == ["{changes_are_lost} It will withdraw 1 episode: “#2 Rice”."]
  tab.click("Cancel")
  expect top_spots(tab) == ["Shop", "Rice", "Soup"] and stored_page(tab) == saved

  open_file(tab, backup)
  tab.click("Open the backup")
  expect top_spots(tab) == ["Soup"]
  begin_block(tab, "Episode", "Pie")
  expect tab.value("Number") == "3"
  tab.click("Cancel")

  open_file(tab, backup)
  expect question(tab) == [] and tab.is_visible("Opened the backup. It changed nothing.")
  tab.click("Undo")
  expect top_spots(tab) == ["Shop", "Rice", "Soup"]
}

test "whatever has changed since a backup, it's kept until there's a yes" {
  set_time_limit(120s)
  tab = open_tab("/")
  backup = backup_of(tab)
  make_edit(tab, every_edit())
  edited = backup_of(tab)
  open_file(tab, backup)
  expect stored_page(tab) == edited
  expect tab.has_text(css("dialog"), changes_are_lost)
  tab.click("Open the backup")
  (was, now) = (json.decode<Plan>(backup), json.decode<Plan>(backup_of(tab)))
  expect (now.profile, now.spots, now.stack.blocks) == (was.profile, was.spots, was.stack.blocks)
}

test "the question names the five highest episodes, and none that's already withdrawn" {
  set_time_limit(120s)
  tab = empty_page()
  backup = backup_of(tab)
  for number in [9, 100, 3, 20, 1, 11, 2] { add_block(tab, "Episode", "Pie", number: number) }
  withdraw(tab, "#20 Pie")
  open_file(tab, backup)
  names = "“#100 Pie”, “#11 Pie”, “#9 Pie”, “#3 Pie”, “#2 Pie”, and 1 more"
  expect question(tab) == ["{changes_are_lost} It will withdraw 6 episodes: {names}."]
}

test "a backup of this page is refused if another tab changes the page while it's asking" {
  (tab, other) = (empty_page(), open_tab("/", browser: "other"))
  backup = backup_of(tab)
  add_episode(tab, "Soup")
  store_page(other, stored_page(tab))
  open_file(tab, backup)
  add_block(other, "Link", "Shop")
  store_page(tab, stored_page(other), is_heard: each(true, false))
  tab.click("Open the backup")
  expect tab.is_visible(not_replaced) and top_spots(tab) == ["Shop", "Soup"]
}

test "a backup asks before it drops what another tab saved while this one slept" {
  (tab, other) = (empty_page(), open_tab("/", browser: "other"))
  backup = backup_of(tab)
  open_file(other, backup)
  add_episode(other, "Soup")
  sleep_through(tab, stored_page(other))
  open_file(tab, backup)
  expect question(tab) == ["{changes_are_lost} It will withdraw 1 episode: “#1 Soup”."]
}

test "an old backup doesn't free numbers that were given out while this tab slept" {
  (tab, other) = (open_tab("/"), empty_page(browser: "other"))
  add_episode(other, "Toast")
  backup = backup_of(other)
  add_episode(other, "Jam")
  sleep_through(tab, stored_page(other))
  open_file(tab, backup)
  tab.click("Open the backup")
  add_episode(tab, "Soup")
  expect tab.is_visible("Edit #3 Soup") and not tab.is_visible("Edit #2 Jam")
}

test "work that this tab slept through isn't replaced without asking" {
  (tab, other) = (open_tab("/"), open_tab("/", browser: "other"))
  add_episode(other, "Toast")
  sleep_through(tab, stored_page(other))
  tab.click("start your own page")
  expect tab.is_visible(not_replaced)
  tab.click("start your own page")
  tab.click("Cancel")
  expect tab.is_visible("Edit #44 Toast")
}

test "an old backup doesn't free numbers that another tab gave out while this one was asking" {
  (tab, other) = (open_tab("/"), empty_page(browser: "other"))
  backup = backup_of(other)
  add_episode(tab, "Toast")
  open_file(tab, backup)
  add_episode(other, "Jam")
  store_page(tab, stored_page(other))
  tab.click("Replace")
  expect tab.is_visible(not_replaced)
  add_episode(tab, "Soup")
  expect tab.is_visible("Edit #2 Soup")
}

test "a backup isn't mixed into another page that was started while this tab slept" {
  (tab, other) = (open_tab("/"), empty_page(browser: "other"))
  backup = backup_of(tab)
  add_episode(other, "Toast")
  sleep_through(tab, stored_page(other))
  open_file(tab, backup)
  tab.click("Cancel")
  expect top_spots(tab) == ["Toast"]
}

test "a page that couldn't be saved can still be replaced" {
  tab = open_tab("/")
  add_episode(tab, "Toast")
  tab.set_storage_full(true)
  add_episode(tab, "Jam")
  expect tab.is_visible("Edit #45 Jam")
  tab.click("start your own page")
  tab.click("Replace")
  expect tab.is_visible("No blocks yet")
}

test "a change that couldn't be saved isn't dropped by a backup without a yes" {
  tab = empty_page()
  add_episode(tab, "Toast")
  backup = backup_of(tab)
  tab.set_storage_full(true)
  add_episode(tab, "Jam")
  open_file(tab, backup)
  tab.click("Cancel")
  expect tab.is_visible("Edit #2 Jam")
  open_file(tab, backup)
  tab.click("Open the backup")
  expect top_spots(tab) == ["Toast"]
}

test "Undo can't erase the work of another tab that opening a backup has brought to light" {
  (tab, other) = (empty_page(), open_tab("/", browser: "other"))
  add_episode(tab, "Toast")
  backup = backup_of(tab)
  open_file(other, backup)
  add_block(other, "Link", "Shop")
  sleep_through(tab, stored_page(other))
  open_file(tab, backup)
  expect question(tab) == [changes_are_lost]
  tab.click("Cancel")
  expect top_spots(tab) == ["Shop", "Toast"] and tab.is_disabled("Undo")
}

test "a backup that gives a number to a different episode is refused" {
  (laptop, phone) = (open_tab("/"), open_tab("/", browser: "phone"))
  open_file(phone, backup_of(laptop))
  add_episode(laptop, "Toast")
  add_episode(phone, "Jam")
  open_file(phone, backup_of(laptop))
  expect phone.is_visible(
    "That backup gives number 44 to a different episode, so it wasn’t opened."
  )
  expect phone.is_visible("Edit #44 Jam") and question(phone) == []
}

test "a file that isn't a backup changes nothing" {
  tab = open_tab("/")
  open_file(tab, each("<html>", `{"id": 7}`))
  expect tab.is_visible("That file isn’t a Marquee backup, or it’s damaged.")
  expect top_spots(tab).size == 3
}

test "damaged storage is reported" {
  tab = open_blank_tab()
  tab.store(:local, "plan", `{"id":`)
  tab.visit("/")
  expect tab.has_text(css(".alert"), "can’t be read")
}

test "a backup opens over damaged storage, and the damaged text is kept" {
  backup = backup_of(open_tab("/", browser: "other"))
  tab = open_blank_tab()
  tab.store(:local, "plan", `{"id":`)
  tab.visit("/")
  open_file(tab, backup)
  expect tab.stored(:local, "plan") == backup
  expect tab.stored(:local, "plan.unread") == `{"id":`
}

fn reopen_sample(tab: BrowserTab) {
  tab.click("Backups and more")
  tab.click("Open the sample")
  if tab.is_visible("Replace") { tab.click("Replace") }
}

test "a page that grew from the sample comes back after another look at the sample" {
  tab = open_tab("/")
  add_episode(tab, "Toast")
  backup = backup_of(tab)
  reopen_sample(tab)
  add_episode(tab, "Just trying")
  open_file(tab, backup)
  tab.click("Replace")
  expect tab.is_visible("Edit #44 Toast")
}

type Beginning = first_visit | reopened_sample | new_page

fn page_with(title: Str, beginning: Beginning) -> BrowserTab {
  tab = open_tab("/", browser: title)
  match beginning {
    :first_visit => {}
    :reopened_sample => reopen_sample(tab)
    :new_page => tab.click("start your own page")
  }

  begin_block(tab, "Announcement", title)
  tab.click("Save")
  tab
}

test "however two pages began, one doesn't replace the other without asking" {
  set_time_limit(120s)
  mine = page_with("Mine", each(Beginning.first_visit, :reopened_sample, :new_page))
  theirs = page_with("Theirs", each(Beginning.first_visit, :reopened_sample, :new_page))
  open_file(mine, backup_of(theirs))
  expect mine.is_visible("Replace")
  mine.click("Cancel")
  expect mine.is_visible("Edit Mine")
}
