// Warns of a change that the browser couldn't store, and has a reload ask first.
import page
import router

const warning_words = "This browser couldn’t store your latest change, so a reload would lose it. Save a backup to keep it."

// It lies along the top of the window, even above a dialog. style.css keeps the rest of the page
// out from under it, by this height.
pub view UnstoredWarning(edit height: F64) {
  task guard_the_change { await router.ask_before_leaving(warning_words) }

  task measure {
    await page.watch_rect(".unstored", box => @height = box?.height else 0.0)
  }

  <div>
    <div class="unstored" popover="manual" on.mount={Window.show_above_modals(element)}>
      <p class="alert danger" role="alert">{warning_words}</p>
    </div>
  </div>
}
