// Offers the standalone page, after a last look at what might be wrong with it.
import icons { Icon }
import widgets/dialog
import widgets/toasts
import ./coverage
import ./playhead
import ./standalone { standalone_page }
import ./store
import ./wording { short_list, when }

pub view ExportDialog(on.close) {
  fn download() {
    page = standalone_page(store.plan, Clock.now())
    Files.download(Files.from_bytes("index.html", "text/html", page))
    toasts.show("Exported index.html.", kind: :success)
    on.close()
  }

  <dialog.Dialog class="export" aria-labelledby="export-title" on.close={on.close()}>
    <h2 id="export-title">"Export your page"</h2>
    <div class="stack">
      // This comes first, so that nothing can push it out of sight.
      if withdrawal_warning() is some(words) { <p class="alert warning">{words}</p> }
      <p>
        "You get one file, which follows each visitor’s clock. Put it on any web host, and link to it from your profile."
      </p>
      <ul>
        <li>"Export again whenever you change something here."</li>
        <li>
          "To send people to an episode, end the page’s address with its number, as in "
          <code>"#12"</code> "."
        </li>
        <li>
          "Blocks that haven’t started are hidden, but they aren’t secret. Anyone can read them in the file."
        </li>
      </ul>
      for worry in worries() { <p class="alert warning">{worry}</p> }
    </div>
    <footer class="pinned">
      <button on.click={on.close()}>"Cancel"</button>
      <button class="primary" autofocus on.click={download()}>
        <Icon name={icons.download}/>"Download index.html"
      </button>
    </footer>
  </dialog.Dialog>
}

fn withdrawal_warning() -> Text? {
  withdrawn = store.plan.stack.withdrawn.values()
  if withdrawn.is_empty() { return none }
  count = withdrawn.size.with_noun("episode is", "episodes are")
  them = if withdrawn.size == 1 { "it" } else { "them" }
  "{count} withdrawn, so visitors can’t find {them}: {short_list(withdrawn)}."
}

fn worries() -> List<Text> {
  var found = List<Text>()
  if coverage.ahead.first() is some(gap) {
    found.push("There’s a gap in coverage from {when(gap.span.from, playhead.today)}.")
  }

  unaddressed = store.schedule.blocks.filter(it => it.kind == :episode and it.address.is_empty())
  if not unaddressed.is_empty() {
    count = unaddressed.size.with_noun("episode has", "episodes have")
    found.push("{count} no web address yet: {short_list(unaddressed)}.")
  }

  for position, block in store.schedule.blocks {
    if store.schedule.runs[position].is_empty() {
      found.push("“{block.name()}” never gets its turn.")
    }
  }

  found
}
