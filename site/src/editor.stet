// The dialog for adding or changing a block.
import browser
import page
import widgets/dialog
import widgets/toasts
import ./editing
import ./emoji_field { EmojiField }
import ./leaving { discard_guard }
import ./outlook { Outlook }
import ./rules/block { Block, Id, Priority }
import ./rules/form { Field, Form, Problem }
import ./rules/stack { NumberClash }
import ./rules/succession { with_suggestion }
import ./store { Outdated }
import ./wording { episode_names }

pub view Editor(opened: Form) {
  var draft = opened
  var problem: Problem? = none

  // The saved block that the draft is a change to.
  var seen: Block? = store.plan.stack.find(opened.id)
  var was_outdated = false
  live shown = with_suggestion(@draft, store.schedule, editing.default_start)
  live is_on_page = store.plan.stack.find(opened.id) is not none
  live is_new = not @is_on_page and not store.plan.stack.numbers.has(opened.id)

  // Text that isn't a usable date never reaches the draft, and a browser sends no `input` for a
  // date until it's whole. So the fields are looked at after each key too.
  var has_unreadable_text = false
  live guard = discard_guard(
    "Discard your changes?",
    () => @draft != opened or @has_unreadable_text,
    on.close: editing.close(),
  )

  fn look_at_fields() { @has_unreadable_text = page.exists(".editor input:invalid") }

  fn save() {
    kept = store.put(@shown.to_block(), @seen) catch e {
      found = match e {
        Problem(it) => it
        NumberClash(it) => Problem { field: :number, message: clash_words(it) }
        Outdated(it) => return catch_up(it.latest)
      }

      return refuse(found)
    }

    editing.close()
    if not kept.is_empty() { toasts.show(kept_words(kept), duration: 15s) }
  }

  fn refuse(found: Problem) {
    @problem = found
    Window.focus("field-{found.field.name}")

    // The focus alone may leave the message behind the buttons, or not scroll at all.
    Window.scroll_to("labeled-{found.field.name}")
  }

  // The browser stops Save for text that isn't a number or a date, with a bubble that soon fades.
  fn refuse_unreadable(event: Event) {
    input = event.target?.as<HTMLInputElement>() else return
    field = Field.from_name(input.id.trim_prefix("field-")) else return
    event.prevent_default()
    refuse(Problem { field, message: unreadable_words(field, input.validity.bad_input) })
  }

  fn catch_up(latest: Block?) {
    base = if @seen is some(block) { Form.of(block) } else { opened }
    kept = if latest is none { store.plan.stack.withdrawn.get(opened.id) } else { latest }
    if kept is some(block) { @draft = @draft.rebased(base, Form.of(block)) }
    @seen = latest
    @was_outdated = true
  }

  fn leave() {
    look_at_fields()
    @guard.close()
  }

  <dialog.AlertDialog
    class="editor"
    role="dialog"
    aria-labelledby="editor-title"
    on.close={leave()}
  >
    <h2 id="editor-title">{heading(opened, @is_new)}</h2>
    <form
      on.mount={element.on_invalid(event => refuse_unreadable(event), capture: true)}
      on.submit={save()}
      on.input={
        @problem = none
        look_at_fields()
      }
      on.keyup={look_at_fields()}
    >
      <Words
        draft={edit @draft}
        problem={@problem}
        asks_for_number={@is_new and opened.kind == :episode}
      />
      <Timing draft={edit @draft} replaces={@shown.replaces} problem={@problem}/>
      <Outlook draft={@shown}/>
      <footer class="pinned">
        if @was_outdated {
          <p class="alert warning" role="alert">{outdated_words(@seen)}</p>
        }
        if @is_on_page { <RemoveButton opened={opened}/> }
        <button type="button" on.click={editing.close()}>"Cancel"</button>
        <button class="primary">"Save"</button>
      </footer>
    </form>
  </dialog.AlertDialog>
}

fn heading(opened: Form, is_new: Bool) -> Text {
  if is_new { return "New {opened.kind.name}" }
  if opened.number is some(number) { "Edit episode {number}" } else { "Edit {opened.kind.name}" }
}

fn clash_words(clash: NumberClash) -> Text { "Number {clash.number} is taken for good." }

table unreadable_words(field: Field, is_incomplete: Bool) -> Str {
  :number | _     => "Use a whole number from 1 to 999,999."
  _       | true  => "This date is incomplete, or doesn’t exist."
  _       | false => "Use a date from 1970 to 9999."
}

fn kept_words(episodes: [Block]) -> Text {
  names = episode_names(episodes).join(", ")
  if episodes.size == 1 {
    "{names} is already out, so it stays on the page, with a start of its own."
  } else {
    "These episodes are already out, so each stays on the page, with a start of its own: {names}."
  }
}

fn outdated_words(latest: Block?) -> Text {
  if latest is none {
    "Another tab has taken this block off the page. Save again to put it back."
  } else {
    "Another tab has changed this block. The form now has those changes and yours, so check it and save again."
  }
}

view RemoveButton(opened: Form) {
  fn remove() {
    store.remove(opened.id)
    editing.close()
    toasts.show(match opened.number {
      some(number) => "Episode {number} is off the page. It keeps its number."
      none => "Deleted “{opened.title}”."
    })
  }

  <button type="button" class="ghost danger remove" on.click={remove()}>
    if opened.kind == :episode { "Withdraw" } else { "Delete" }
  </button>
}

view Words(edit draft: Form, problem: Problem?, asks_for_number: Bool) {
  <div class="title-row">
    <EmojiField emoji={@draft.emoji} on.pick={@draft.emoji = value}/>
    <Labeled label="Title" field={:title} problem={problem}>
      <input id="field-title" autofocus autocomplete="off" value={edit @draft.title}/>
    </Labeled>
    if asks_for_number {
      <Labeled label="Number" field={:number} problem={problem}>
        <input id="field-number" inputmode="numeric" value={edit @draft.number}/>
      </Labeled>
    }
  </div>
  <Labeled
    label={if @draft.kind == :link { "Web address" } else { "Web address (optional)" }}
    field={:address}
    problem={problem}
  >
    <input
      id="field-address"
      inputmode="url"
      autocapitalize="off"
      placeholder="example.com/shop"
      value={edit @draft.address}
    />
  </Labeled>
  <label>"Second line (optional)" <input autocomplete="off" value={edit @draft.note}/></label>
}

view Timing(edit draft: Form, replaces: Id?, problem: Problem?) {
  <div class="pair">
    <Labeled label="Starts (optional)" field={:starts} problem={problem}>
      <input id="field-starts" type="datetime-local" value={edit @draft.starts}/>
    </Labeled>
    <Labeled
      label={if @draft.kind == :countdown { "Counts down to" } else { "Ends (optional)" }}
      field={:ends}
      problem={problem}
    >
      <input id="field-ends" type="datetime-local" value={edit @draft.ends}/>
    </Labeled>
    <div class="priority">
      <span id="priority-label">"Priority"</span>
      <div class="segmented" role="group" aria-labelledby="priority-label">
        for priority in Priority.all {
          <button
            type="button"
            aria-pressed={@draft.priority == priority}
            on.click={@draft.priority = priority}
          >
            {priority.label}
          </button>
        }
      </div>
    </div>
    <ReplacesField
      id={@draft.id}
      replaces={replaces}
      is_suggestion={@draft.wants_suggestion}
      on.choose={@draft = Form { ..@draft, replaces: value, wants_suggestion: false }}
    />
  </div>
}

view ReplacesField(id: Id, replaces: Id?, is_suggestion: Bool, on.choose: Id?) {
  // A browser doesn't report a pick of the option that's already selected. So a suggestion is shown
  // by a hidden twin of its option, and picking the real one counts as a choice.
  <label>
    "Replaces"
    <select value={replaces} on.change={on.choose(value)}>
      if is_suggestion and replaces is none { <option hidden value="">"Nothing"</option> }
      <option value="">"Nothing"</option>
      for block in store.plan.stack.blocks if block.id != id {
        if is_suggestion and replaces == block.id {
          <option hidden value={block.id}>{block.name()}</option>
        }
        <option value={block.id}>{block.name()}</option>
      }
      if replaces is some(gone) and store.plan.stack.find(gone) is none {
        <option value={gone}>"A block that’s gone"</option>
      }
    </select>
  </label>
}

view Labeled(label: Str, field: Field, problem: Problem?, children: view()) {
  <div id="labeled-{field.name}" class="labeled">
    <label>{label} children()</label>
    if problem is some(found) and found.field == field {
      <small class="field-error" role="alert">{found.message}</small>
    }
  </div>
}
