// The dialog for pasting many episodes from a spreadsheet.
import widgets/dialog
import ./editing
import ./leaving { discard_guard }
import ./paste_report { PasteReport }
import ./rules/local_time { LocalTime }
import ./rules/paste { Choices, Obstacle, Paste, Step, Undated }
import ./rules/sheet { Sheet, max_rows, read_sheet }
import ./store

type Contents = blank | refused(message: Text) | read(Sheet)

// The fields for the episodes that have no start. The first start is kept as it's typed, since as a
// moment it would lose its time of day if the clocks skipped that.
type Way = archive | release
data Timing { way: Way? = none, first: Text = "", step: Step? = 7 }

pub view PasteDialog() {
  var pasted = ""
  var puts_back = false
  var timing = Timing {}

  // Ids are random, as they are in a block's form.
  var id_base = Random.below(1 << 50)
  live contents = contents_of(@pasted)
  live choices = Choices { puts_back: @puts_back, undated: @timing.undated() }
  live paste = if @contents is :read(sheet) {
    Paste(sheet.rows, store.plan.stack, @choices, @id_base)
  } else {
    none
  }

  live obstacle: Obstacle? = if @contents is :blank { :no_change } else { @paste?.obstacle }

  // The blocks as they were when she began, to tell her if they change under her.
  var began_with = store.plan.stack
  var was_outdated = false
  live guard = discard_guard(
    "Discard what you’ve pasted?",
    () => not @pasted.is_blank(),
    on.close: editing.close_paste(),
  )

  fn save(shown: Paste) {
    if store.paste(shown) { editing.close_paste() } else { @was_outdated = true }
  }

  <dialog.AlertDialog
    class="paste"
    role="dialog"
    aria-labelledby="paste-title"
    on.close={@guard.close()}
  >
    <h2 id="paste-title">"Paste episodes"</h2>
    <div class="stack">
      <label>
        "Rows from your spreadsheet"
        <textarea
          autofocus
          autocapitalize="off"
          spellcheck="false"
          wrap="off"
          aria-describedby="paste-hint"
          placeholder="Number,Title,Address,Starts\n12,Dumplings,example.com/12,2027-03-08 18:00"
          value={edit @pasted}
        ></textarea>
      </label>
      <small id="paste-hint" class="muted">
        "Up to {max_rows.with_commas()} rows, under the headings Number and Title. Address and Starts are optional. A start is "
        <code>"2027-03-08 18:00"</code> ", or " <code>"2027-03-08"</code> " for midnight."
      </small>
      if @contents is :refused(message) { <p class="alert danger" role="alert">{message}</p> }
      if @contents is :read(sheet) and @paste is some(paste) {
        if paste.outcomes.any(outcome => outcome is :skipped | :put_back(_)) {
          <label>
            <input type="checkbox" checked={edit @puts_back}/>"Put back withdrawn episodes"
          </label>
        }
        undated = paste.outcomes.count(it => it.added() is some(episode) and episode.starts is none)
        if undated > 0 { <TimingFields timing={edit @timing} count={undated}/> }

        // The key turns back to the first page when a row becomes wrong, since that's where it is.
        <PasteReport key={paste.obstacle == :wrong_rows} sheet={sheet} paste={paste}/>
      }
    </div>
    <Footer paste={@paste} obstacle={@obstacle} way={@timing.way} on.save={save(value)}>
      if @paste is not none and (@was_outdated or store.plan.stack != @began_with) {
        <p class="alert warning" role="alert">{outdated_words(@was_outdated)}</p>
      }
    </Footer>
  </dialog.AlertDialog>
}

fn contents_of(pasted: Str) -> Contents {
  if pasted.is_blank() { return :blank }
  Contents.read(read_sheet(pasted)) catch e { Contents.refused(e.message) }
}

fn Timing.undated(self) -> Undated {
  match (@way, LocalTime.read(@first.replace("T", " ")), @step) {
    (some(:archive), _, _) => :archive
    (some(:release), some(first), some(step)) if first.to_moment() is not none =>
      :release(first, step)
    else => :undecided
  }
}

view TimingFields(edit timing: Timing, count: Int) {
  <fieldset>
    <legend>"{count.with_noun("episode has", "episodes have")} no start"</legend>
    <div class="row">
      for (way, label) in [(Way.archive, "Archive them"), (Way.release, "Release them")] key way {
        <label>
          <input
            type="radio"
            name="way"
            checked={@timing.way == way}
            on.change={@timing.way = way}
          />
          {label}
        </label>
      }
    </div>
    if @timing.way == :release {
      <div class="release">
        <label>"First start" <input type="datetime-local" value={edit @timing.first}/></label>
        <label>"Days apart" <input inputmode="numeric" value={edit @timing.step}/></label>
      </div>
    }
  </fieldset>
}

// A view's parameters hold what was last drawn, so Save can only send what she has been shown.
view Footer(paste: Paste?, obstacle: Obstacle?, way: Way?, children: view(), on.save: Paste) {
  <footer class="pinned">
    children()
    <p class="obstacle" role="status">
      if obstacle is some(it) { {obstacle_words(it, way)} }
    </p>
    <button on.click={editing.close_paste()}>"Cancel"</button>
    <button
      class="primary"
      disabled={paste is none or obstacle is not none}
      on.click={if paste is some(shown) { on.save(shown) }}
    >
      "Save"
    </button>
  </footer>
}

fn outdated_words(was_refused: Bool) -> Str {
  if was_refused {
    "Nothing was saved, since another tab had changed your page. Check the new outcome, and save again."
  } else {
    "Your page has changed, so the outcome has been worked out again."
  }
}

table obstacle_words(obstacle: Obstacle, way: Way?) -> Str {
  :wrong_rows       | _    => "Nothing can be saved while a row is wrong."
  :undecided        | none => "Choose what happens to the episodes with no start."
  :undecided        | _    => "Give a first start from 1970 to 9999, and 1 to 365 days apart."
  :release_too_late | _    => "Some would start after the year 9999."
  :no_change        | _    => "There’s nothing to save."
}
