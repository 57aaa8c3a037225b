// The dialog for adding or changing a block.
import widgets/dialog
import widgets/toasts
import ./block_fields { ScheduleFields, WordFields }
import ./editing
import ./field_checks { field_checks }
import ./leaving { discard_guard }
import ./outlook { Outlook }
import ./rules/block { Block }
import ./rules/draft { Draft }
import ./rules/form { Form, Problem }
import ./rules/stack { NumberClash }
import ./rules/succession { with_suggestion }
import ./store { Outdated }
import ./wording { episode_names }

pub view Editor(opened: Form) {
  var draft = Draft(opened, store.plan.stack)
  live shown = with_suggestion(@draft.form, store.schedule, editing.default_start)
  live is_on_page = store.plan.stack.find(opened.id) is not none
  live is_new = not @is_on_page and not store.plan.stack.numbers.has(opened.id)
  live checks = field_checks()
  live guard = discard_guard(
    "Discard your changes?",
    () => @draft.is_changed() or @checks.has_unreadable_text,
    on.close: editing.close(),
  )

  fn save() {
    kept = store.put(@shown.to_block(), @draft.seen) catch e {
      return match e {
        Problem(it) => @checks.refuse(it)
        NumberClash(it) => @checks.refuse(number_is_taken(it))
        Outdated(it) => @draft.merge(it.latest, store.plan.stack)
      }
    }

    editing.close()
    if not kept.is_empty() { toasts.show(kept_words(kept), duration: 15s) }
  }

  fn leave() {
    @checks.look_again()
    @guard.close()
  }

  <dialog.AlertDialog
    class="editor"
    role="dialog"
    aria-labelledby="editor-title"
    on.close={leave()}
  >
    <h2 id="editor-title">{heading(opened, @is_new)}</h2>
    <form on.submit={save()} on.input={@checks.note_change()} on.keyup={@checks.look_again()}>
      <WordFields
        form={edit @draft.form}
        checks={@checks}
        asks_for_number={@is_new and opened.kind == :episode}
      />
      <ScheduleFields form={edit @draft.form} checks={@checks} replaces={@shown.replaces}/>
      <Outlook form={@shown}/>
      <footer class="pinned">
        if @draft.was_outdated {
          <p class="alert warning" role="alert">{outdated_words(@draft.seen)}</p>
        }
        if @is_on_page { <RemoveButton opened={opened}/> }
        <button type="button" on.click={editing.close()}>"Cancel"</button>
        <button class="primary">"Save"</button>
      </footer>
    </form>
  </dialog.AlertDialog>
}

fn heading(opened: Form, is_new: Bool) -> Text {
  if is_new { return "New {opened.kind.name}" }
  if opened.number is some(number) { "Edit episode {number}" } else { "Edit {opened.kind.name}" }
}

fn number_is_taken(clash: NumberClash) -> Problem {
  Problem { field: :number, message: "Number {clash.number} is taken for good." }
}

fn kept_words(episodes: [Block]) -> Text {
  names = episode_names(episodes).join(", ")
  if episodes.size == 1 {
    "{names} is already out, so it stays on the page, with a start of its own."
  } else {
    "These episodes are already out, so each stays on the page, with a start of its own: {names}."
  }
}

fn outdated_words(latest: Block?) -> Text {
  if latest is none {
    "Another tab has taken this block off the page. Save again to put it back."
  } else {
    "Another tab has changed this block. The form now has those changes and yours, so check it and save again."
  }
}

view RemoveButton(opened: Form) {
  fn remove() {
    store.remove(opened.id)
    editing.close()
    toasts.show(match opened.number {
      some(number) => "Episode {number} is off the page. It keeps its number."
      none => "Deleted “{opened.title}”."
    })
  }

  <button type="button" class="ghost danger remove" on.click={remove()}>
    if opened.kind == :episode { "Withdraw" } else { "Delete" }
  </button>
}
