// A block's form while it's open, with what's needed to merge another tab's change into it.
import ./block { Block }
import ./form { Form }
import ./stack { Stack }

// `seen` is the saved block that the form is a change to, or none if that isn't on the page.
pub type Draft {
  opened: Form,
  pub form: Form,
  pub readonly seen: Block?,
  pub readonly was_outdated: Bool = false,
}

pub fn Draft.new(opened: Form, stack: Stack) -> Draft {
  Draft { opened, form: opened, seen: stack.find(opened.id) }
}

pub fn Draft.is_changed(self) -> Bool { @form != @opened }

// Another tab has changed the block to `latest`, or has taken it off the page. An episode that it
// withdrew may have been changed too, so that's looked for in `stack`.
pub fn Draft.merge(edit self, latest: Block?, stack: Stack) {
  base = if @seen is some(block) { Form.of(block) } else { @opened }
  theirs = if latest is none { stack.withdrawn.get(@opened.id) } else { latest }
  if theirs is some(block) { @form = @form.rebased(base, Form.of(block)) }
  @seen = latest
  @was_outdated = true
}
