// Backups, and starting again.
import icons { Icon }
import json
import uploads
import widgets/dialog
import widgets/menus
import widgets/toasts
import ./playhead
import ./rules/block { Block }
import ./rules/plan { Plan }
import ./sample { new_sample_id }
import ./store
import ./wording { short_list }

const changed_elsewhere = "Another tab has changed your page, so it wasn’t replaced."

var chosen_files: List<File> = []

pub view PageMenu() {
  <menus.Popover
    class="ghost"
    popup_label="Your page"
    popup_class="page-menu"
    aria-label="Backups and more"
  >
    view label() {
      <Icon name={icons.folder}/><span class="wide-only">"Page"</span>
    }
    <p class="muted">"Your page is saved in this browser only."</p>
    <button class="ghost" on.click={save_backup()}>
      <Icon name={icons.download}/>"Save a backup"
    </button>
    <uploads.FileButton
      class="ghost"
      accept=".json,application/json"
      multiple={false}
      on.files={for file in value { @chosen_files.push(file) }}
    >
      <Icon name={icons.upload}/>"Open a backup"
    </uploads.FileButton>
    <button class="ghost" on.click={start_new_page()}>
      <Icon name={icons.file_plus}/>"Start a new page"
    </button>
    <button class="ghost" on.click={open_sample()}>
      <Icon name={icons.soup}/>"Open the sample"
    </button>
  </menus.Popover>
}

fn save_backup() {
  menus.close_popover()
  name = "marquee-{playhead.today}.json"
  Files.download(Files.from_bytes(name, "application/json", json.encode(store.plan)))
}

// A question that's asked from the file field's own handler can be declined before she sees it.
task open_chosen_files {
  run while not @chosen_files.is_empty()

  while not @chosen_files.is_empty() {
    file = copy @chosen_files[0]
    await open_backup(file)
    _ = @chosen_files.remove(0)
  }
}

fn open_backup(file: File) {
  menus.close_popover()
  text = await Files.read_text(file)
  backup = json.try_decode<Plan>(text else "")
    else return toasts.show("That file isn’t a Marquee backup, or it’s damaged.", kind: :error)

  store.read_again()
  if backup.id == store.plan.id { await go_back_to(backup) } else { await switch_to(backup) }
}

fn go_back_to(backup: Plan) {
  seen = copy store.plan
  var restored = copy seen
  restored.change_to(backup) catch clash {
    return toasts.show(
      "That backup gives number {clash.number} to a different episode, so it wasn’t opened.",
      kind: :error,
      duration: 0s,
    )
  }

  if restored == seen { return toasts.show("Opened the backup. It changed nothing.") }
  if not await confirm_going_back(seen.stack.episodes_missing_from(backup.stack)) { return }
  if not store.restore(backup, seen) { return toasts.show(changed_elsewhere, kind: :error) }
  toasts.show("Opened the backup. Undo takes you back.", kind: :success)
}

fn confirm_going_back(withdrawn: [Block]) -> Bool {
  var detail = "The changes that you’ve made since it was saved will be lost."
  if not withdrawn.is_empty() {
    count = withdrawn.size.with_noun("episode", "episodes")
    detail += " It will withdraw {count}: {short_list(withdrawn)}."
  }

  await dialog.confirm(
    "Go back to this backup?",
    detail: detail,
    accept: "Open the backup",
    is_destructive: true,
  )
}

pub action start_new_page() {
  skip if running

  await switch_to(Plan.empty(1 + Random.below(1 << 50)))
}

action open_sample() {
  skip if running

  await switch_to(Plan { ..store.sample, id: new_sample_id() })
}

fn switch_to(other: Plan) {
  menus.close_popover()
  seen = copy store.plan
  if store.has_work(seen) and not await confirm_replacing() { return }
  if not store.switch_to(other, seen) { return toasts.show(changed_elsewhere, kind: :error) }
  playhead.go_to_now()
}

fn confirm_replacing() -> Bool {
  await dialog.confirm(
    "Replace “{store.plan.profile.heading()}”?",
    detail: "Its blocks and episode numbers will be erased from this browser, and Undo can’t bring them back. Save a backup first if you want to keep them.",
    accept: "Replace",
    is_destructive: true,
  )
}
