// Keeps what's typed in a dialog from being thrown away by Escape or a reload, without a yes.
import router
import widgets/dialog

// `has_changes` is a function so that `close` gets the answer as it is now, and not as it was
// drawn.
pub helper discard_guard(question: Str, has_changes: fn() -> Bool, on.close) {
  task guard_against_a_reload {
    run while has_changes()

    await router.ask_before_leaving(question)
  }

  // Sends `on.close`, unless there's something to lose and she chooses to keep it.
  pub action close() {
    skip if running

    if not has_changes() or await confirm_discard(question) { await on.close() }
  }
}

fn confirm_discard(question: Str) -> Bool {
  await dialog.confirm(question, accept: "Discard", decline: "Keep editing", is_destructive: true)
}
