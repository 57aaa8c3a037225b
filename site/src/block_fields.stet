// The fields of a block's form.
import ./emoji_field { EmojiField }
import ./field_checks { CheckedField, field_checks }
import ./rules/block { Id, Priority }
import ./rules/form { Form }
import ./store

pub view WordFields(edit form: Form, checks: field_checks, asks_for_number: Bool) {
  <div class="title-row">
    <EmojiField emoji={@form.emoji} on.pick={@form.emoji = value}/>
    <CheckedField
      label="Title"
      field={:title}
      checks={checks}
      autofocus
      autocomplete="off"
      value={edit @form.title}
    />
    if asks_for_number {
      <CheckedField
        label="Number"
        field={:number}
        checks={checks}
        inputmode="numeric"
        value={edit @form.number}
      />
    }
  </div>
  <CheckedField
    label={if @form.kind == :link { "Web address" } else { "Web address (optional)" }}
    field={:address}
    checks={checks}
    inputmode="url"
    autocapitalize="off"
    placeholder="example.com/shop"
    value={edit @form.address}
  />
  <label>"Second line (optional)" <input autocomplete="off" value={edit @form.note}/></label>
}

// `replaces` is what that field shows, which may be a suggestion.
pub view ScheduleFields(edit form: Form, checks: field_checks, replaces: Id?) {
  <div class="pair">
    <CheckedField
      label="Starts (optional)"
      field={:starts}
      checks={checks}
      type="datetime-local"
      value={edit @form.starts}
    />
    <CheckedField
      label={if @form.kind == :countdown { "Counts down to" } else { "Ends (optional)" }}
      field={:ends}
      checks={checks}
      type="datetime-local"
      value={edit @form.ends}
    />
    <div class="priority">
      <span id="priority-label">"Priority"</span>
      <div class="segmented" role="group" aria-labelledby="priority-label">
        for priority in Priority.all {
          <button
            type="button"
            aria-pressed={@form.priority == priority}
            on.click={@form.priority = priority}
          >
            {priority.label}
          </button>
        }
      </div>
    </div>
    <ReplacesField
      id={@form.id}
      replaces={replaces}
      is_suggestion={@form.wants_suggestion}
      on.choose={@form = Form { ..@form, replaces: value, wants_suggestion: false }}
    />
  </div>
}

view ReplacesField(id: Id, replaces: Id?, is_suggestion: Bool, on.choose: Id?) {
  // A browser doesn't report a pick of the option that's already selected. So a suggestion is shown
  // by a hidden twin of its option, and picking the real one counts as a choice.
  <label>
    "Replaces"
    <select value={replaces} on.change={on.choose(value)}>
      if is_suggestion and replaces is none { <option hidden value="">"Nothing"</option> }
      <option value="">"Nothing"</option>
      for block in store.plan.stack.blocks if block.id != id {
        if is_suggestion and replaces == block.id {
          <option hidden value={block.id}>{block.name()}</option>
        }
        <option value={block.id}>{block.name()}</option>
      }
      if replaces is some(gone) and store.plan.stack.find(gone) is none {
        <option value={gone}>"A block that’s gone"</option>
      }
    </select>
  </label>
}
