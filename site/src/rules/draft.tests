import ./helpers { day, episode, link, stack_of }

fn retitled(block: Block, stack: Stack) -> Draft {
  var draft = Draft(Form.of(block), stack)
  expect not draft.is_changed()
  draft.form.title = "Mine"
  draft
}

test "each merge takes what the other tab has changed since the last one" {
  stack = stack_of([link(1)])
  var draft = retitled(link(1), stack)
  draft.merge(Block { ..link(1, ends: 5), title: "Theirs" }, stack)
  expect draft.form == Form { ..Form.of(link(1, ends: 5)), title: "Mine" }
  draft.merge(link(1), stack)
  expect draft.form == Form { ..Form.of(link(1)), title: "Mine" }
  expect draft.seen == link(1) and draft.was_outdated and draft.is_changed()
}

test "a withdrawn episode's changes are merged too, and a deleted link's form stays as it is" {
  (block, expected) = each((episode(1), episode(1, ends: 5)), (link(1), link(1)))
  var stack = stack_of([block])
  var draft = retitled(block, stack)
  stack.put(Block { ..block, ends: day(5) }, day(1))
  stack.remove(1)
  draft.merge(none, stack)
  expect draft.form == Form { ..Form.of(expected), title: "Mine" } and draft.seen is none
}
