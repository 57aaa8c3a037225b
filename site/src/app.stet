// Marquee builds a link page whose blocks come and go on a schedule.
import widgets/dialog
import widgets/shortcuts
import widgets/toasts
import widgets/tooltips
import ./board { Board }
import ./editing
import ./editor { Editor }
import ./playhead
import ./preview { Preview }
import ./store
import ./top_bar { TopBar }

type Command = undo | redo

const commands = [
  shortcuts.Command { id: Command.undo, label: "Undo", keys: "mod+z" },
  shortcuts.Command { id: Command.redo, label: "Redo", keys: "mod+shift+z" },
]

fn run(command: Command) {
  match command {
    :undo => store.undo_change()
    :redo => store.redo_change()
  }
}

view Page() {
  var listener = shortcuts.Listener()

  <div
    class="builder"
    on.keydown={if @listener.press(event, commands) is some(command) { run(command) }}
  >
    <TopBar/>
    <main>
      <Board/>
      <aside class="stage" aria-label="What followers see">
        <div class="phone">
          <Preview
            profile={store.plan.profile}
            schedule={store.schedule}
            lineup={playhead.lineup}
            at={playhead.moment}
          />
        </div>
      </aside>
    </main>
    if editing.opened is some(opened) { <Editor key={opened.id} opened={opened}/> }
    <dialog.ConfirmDialog/>
    <toasts.ToastList/>
    <tooltips.Tooltips/>
  </div>
}
