// The fields of a block's form that can be wrong, and how Save points to the one that is.
import browser
import page
import ./rules/block { date_advice, number_advice }
import ./rules/form { Field, Problem }

pub helper field_checks() {
  pub var problem: Problem? = none

  // Text that isn't a usable number or date never reaches the draft.
  pub var has_unreadable_text = false

  // A browser sends no `input` for a date until it's whole, so call this after each key too.
  pub fn look_again() {
    @has_unreadable_text = Field.all.any(field => is_unreadable(field))
  }

  pub fn note_change() {
    @problem = none
    look_again()
  }

  pub fn refuse(found: Problem) {
    @problem = found
    Window.focus(input_id(found.field))

    // The focus alone may leave the message behind the buttons, or not scroll at all.
    Window.scroll_to(frame_id(found.field))
  }
}

// An input with its label, and under it the reason that Save refused it.
pub view CheckedField(label: Str, field: Field, checks: field_checks, ...input) {
  // The browser stops Save for text that isn't a number or a date, with a bubble that soon fades.
  fn refuse_unreadable(event: Event) {
    input = event.target?.as<HTMLInputElement>() else return
    event.prevent_default()
    checks.refuse(Problem { field, message: unreadable_words(field, input.validity.bad_input) })
  }

  <div id={frame_id(field)} class="labeled">
    <label>
      {label}
      <input
        id={input_id(field)}
        on.mount={element.on_invalid(event => refuse_unreadable(event))}
        ...
      />
    </label>
    if checks.problem is some(found) and found.field == field {
      <small class="field-error" role="alert">{found.message}</small>
    }
  </div>
}

fn input_id(field: Field) -> HtmlName { "field-{field.name}" }

fn frame_id(field: Field) -> HtmlName { "labeled-{field.name}" }

fn is_unreadable(field: Field) -> Bool {
  page.exists("{page.id_selector(input_id(field))}:invalid")
}

table unreadable_words(field: Field, is_incomplete: Bool) -> Str {
  :number | _     => number_advice
  _       | true  => "This date is incomplete, or doesn’t exist."
  _       | false => date_advice
}
