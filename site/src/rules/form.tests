import ./helpers { day, episode, link }

test "a block that's opened and saved is unchanged" {
  block = each(link(1, starts: 2, ends: 3, priority: :high, replaces: 7), Block {
    ..episode(4),
    note: "Soup",
    emoji: "🍲",
  })

  expect Form.of(block).to_block() == block
}

test "words are trimmed, and an address is completed" {
  form = Form { id: 1, kind: :link, title: " Link 1\u{a0}", address: "example.com/1" }
  expect form.to_block() == link(1)
}

test "only a link has to have an address, but any address has to be a real one" {
  form = Form { id: 1, kind: :announcement, title: "Hello" }
  expect form.to_block().address == ""
  expect Form { ..form, kind: :link }.to_block() fails Problem { field: :address, .. }
  expect Form { ..form, address: "my shop" }.to_block() fails Problem { field: :address, .. }
}

test "each thing that's missing is blamed on its own field" {
  form = Form.of(link(1))
  expect Form { ..form, title: "  " }.to_block() fails Problem { field: :title, .. }
  expect Form { ..form, kind: :episode }.to_block() fails Problem { field: :number, .. }
  expect Form { ..form, kind: :countdown }.to_block() fails Problem { field: :ends, .. }
  expect Form { ..form, starts: day(2), ends: day(2) }.to_block() fails Problem { field: :ends, .. }
}

test "no form makes the page panic" (form: Form) {
  _ = form.to_block() catch _ { return }
}

// Putting an episode back opens it in the form, which mustn't refuse or alter what it saved before.
test "what a form has saved can be saved again unchanged" (form: Form, path: Text) {
  site = each("example.com/", "HTTP://example.com:80?", "noor@example.com", "tel:+1")
  block = Form { ..form, address: site + path }.to_block() catch _ { return }
  expect Form.of(block).to_block() == block
}
