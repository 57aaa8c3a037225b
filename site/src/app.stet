// Marquee builds a link page whose blocks come and go on a schedule.
import site
import widgets/dialog
import widgets/shortcuts
import widgets/toasts
import widgets/tooltips
import ./board { Board }
import ./editing
import ./editor { Editor }
import ./paste_dialog { PasteDialog }
import ./playhead
import ./preview { Preview }
import ./store
import ./top_bar { TopBar }
import ./unstored { UnstoredWarning }

// This lets the site be served from any folder.
const config = site.Config { base: "./" }

// No button, present or future, can lose an episode's number. `store.save` is proved to keep them
// all, and the only other way to write is to switch to another page.
claim never uses Storage.set except [store.save, store.switch_to]

// That erases the page that was there, so it needs a yes unless there's nothing to lose.
claim before store.switch_to(_, seen) {
  dialog.confirm returned true or store.has_work(seen) returned false
}

// Going back to a backup of this page drops the changes since, so that always needs a yes.
claim before store.restore(_, _) { dialog.confirm returned true }

type Command = undo | redo

const commands = [
  shortcuts.Command { id: Command.undo, label: "Undo", keys: "mod+z" },
  shortcuts.Command { id: Command.redo, label: "Redo", keys: "mod+shift+z" },
]

fn run(command: Command) {
  match command {
    :undo => store.undo_change()
    :redo => store.redo_change()
  }
}

view Page() {
  var listener = shortcuts.Listener()

  // A narrow screen has room for the schedule or the preview, but not both.
  var shows_preview = false
  var warning_height = 0.0

  <div
    class="builder"
    class.previewing={@shows_preview}
    class.has-unstored-change={store.has_unstored_change}
    style.--warning-height="{if store.has_unstored_change { @warning_height } else { 0.0 }}px"
    on.keydown={if @listener.press(event, commands) is some(command) { run(command) }}
  >
    if store.has_unstored_change { <UnstoredWarning height={edit @warning_height}/> }
    <TopBar/>
    <main>
      <Board/>
      <aside class="stage" aria-label="What followers see">
        <div class="phone">
          <Preview
            profile={store.plan.profile}
            schedule={store.schedule}
            lineup={playhead.lineup}
            at={playhead.moment}
          />
        </div>
      </aside>
    </main>
    <div class="segmented side-switch" role="group" aria-label="Show">
      <button aria-pressed={not @shows_preview} on.click={@shows_preview = false}>
        "Schedule"
      </button>
      <button aria-pressed={@shows_preview} on.click={@shows_preview = true}>
        "Followers’ view"
      </button>
    </div>
    if editing.opened is some(opened) { <Editor key={opened.id} opened={opened}/> }
    if editing.is_pasting { <PasteDialog/> }
    <dialog.ConfirmDialog/>
    <toasts.ToastList/>
    <tooltips.Tooltips/>
  </div>
}
