// The dialog for adding or changing a block.
import widgets/dialog
import widgets/toasts
import ./block_fields { ScheduleFields, WordFields }
import ./editing
import ./field_checks { field_checks }
import ./leaving { discard_guard }
import ./outlook { Outlook }
import ./rules/block { Block }
import ./rules/form { Form, Problem }
import ./rules/stack { NumberClash }
import ./rules/succession { with_suggestion }
import ./store { Outdated }
import ./wording { episode_names }

pub view Editor(opened: Form) {
  var draft = opened

  // The saved block that the draft is a change to.
  var seen: Block? = store.plan.stack.find(opened.id)
  var was_outdated = false
  live shown = with_suggestion(@draft, store.schedule, editing.default_start)
  live is_on_page = store.plan.stack.find(opened.id) is not none
  live is_new = not @is_on_page and not store.plan.stack.numbers.has(opened.id)

  live checks = field_checks()
  live guard = discard_guard(
    "Discard your changes?",
    () => @draft != opened or @checks.has_unreadable_text,
    on.close: editing.close(),
  )

  fn save() {
    kept = store.put(@shown.to_block(), @seen) catch e {
      found = match e {
        Problem(it) => it
        NumberClash(it) => Problem { field: :number, message: clash_words(it) }
        Outdated(it) => return catch_up(it.latest)
      }

      return @checks.refuse(found)
    }

    editing.close()
    if not kept.is_empty() { toasts.show(kept_words(kept), duration: 15s) }
  }

  fn catch_up(latest: Block?) {
    base = if @seen is some(block) { Form.of(block) } else { opened }
    kept = if latest is none { store.plan.stack.withdrawn.get(opened.id) } else { latest }
    if kept is some(block) { @draft = @draft.rebased(base, Form.of(block)) }
    @seen = latest
    @was_outdated = true
  }

  fn leave() {
    @checks.look_again()
    @guard.close()
  }

  <dialog.AlertDialog
    class="editor"
    role="dialog"
    aria-labelledby="editor-title"
    on.close={leave()}
  >
    <h2 id="editor-title">{heading(opened, @is_new)}</h2>
    <form on.submit={save()} on.input={@checks.note_change()} on.keyup={@checks.look_again()}>
      <WordFields
        form={edit @draft}
        checks={@checks}
        asks_for_number={@is_new and opened.kind == :episode}
      />
      <ScheduleFields form={edit @draft} checks={@checks} replaces={@shown.replaces}/>
      <Outlook draft={@shown}/>
      <footer class="pinned">
        if @was_outdated {
          <p class="alert warning" role="alert">{outdated_words(@seen)}</p>
        }
        if @is_on_page { <RemoveButton opened={opened}/> }
        <button type="button" on.click={editing.close()}>"Cancel"</button>
        <button class="primary">"Save"</button>
      </footer>
    </form>
  </dialog.AlertDialog>
}

fn heading(opened: Form, is_new: Bool) -> Text {
  if is_new { return "New {opened.kind.name}" }
  if opened.number is some(number) { "Edit episode {number}" } else { "Edit {opened.kind.name}" }
}

fn clash_words(clash: NumberClash) -> Text { "Number {clash.number} is taken for good." }

fn kept_words(episodes: [Block]) -> Text {
  names = episode_names(episodes).join(", ")
  if episodes.size == 1 {
    "{names} is already out, so it stays on the page, with a start of its own."
  } else {
    "These episodes are already out, so each stays on the page, with a start of its own: {names}."
  }
}

fn outdated_words(latest: Block?) -> Text {
  if latest is none {
    "Another tab has taken this block off the page. Save again to put it back."
  } else {
    "Another tab has changed this block. The form now has those changes and yours, so check it and save again."
  }
}

view RemoveButton(opened: Form) {
  fn remove() {
    store.remove(opened.id)
    editing.close()
    toasts.show(match opened.number {
      some(number) => "Episode {number} is off the page. It keeps its number."
      none => "Deleted “{opened.title}”."
    })
  }

  <button type="button" class="ghost danger remove" on.click={remove()}>
    if opened.kind == :episode { "Withdraw" } else { "Delete" }
  </button>
}
