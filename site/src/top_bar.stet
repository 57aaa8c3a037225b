// The page's name, and the buttons that act on the whole plan.
import icons { Icon }
import ./export_dialog { ExportDialog }
import ./page_menu { PageMenu }
import ./store

pub view TopBar() {
  var is_exporting = false

  <header class="top-bar">
    <h1><img src="icon.svg" alt="" width="30" height="30"/>"Marquee"</h1>
    if store.is_sample {
      <p class="hint">
        "This is a sample. Drag the slider to see its future, or "
        <button class="link" on.click={page_menu.start_new_page()}>"start your own page"</button>
        "."
      </p>
    } else {
      <p class="muted wide-only">"A link page that keeps its own schedule"</p>
    }
    <div class="tools">
      <button
        class="ghost icon"
        aria-label="Undo"
        data-tip="Undo"
        disabled={not store.can_undo}
        on.click={store.undo_change()}
      >
        <Icon name={icons.undo_2}/>
      </button>
      <button
        class="ghost icon"
        aria-label="Redo"
        data-tip="Redo"
        disabled={not store.can_redo}
        on.click={store.redo_change()}
      >
        <Icon name={icons.redo_2}/>
      </button>
      <PageMenu/>
      <button class="primary" on.click={@is_exporting = true}>
        <Icon name={icons.share}/>"Export"
      </button>
    </div>
  </header>
  if store.is_unreadable {
    <p class="alert danger" role="alert">
      "The page that was saved here can’t be read, so this is the sample. If you have a backup, open it."
    </p>
  }
  if @is_exporting { <ExportDialog on.close={@is_exporting = false}/> }
}
