// A field that holds one emoji, or nothing.
import unicode

// What the field holds while it's being typed in, and the emoji that it had before.
data Typing { text: Text, before: Text }

// Each key picks an emoji, so that leaving can't lose it. The text is only tidied once the typing
// has finished, since one emoji can take several keys.
pub view EmojiField(emoji: Text, on.pick: Text, on.finish) {
  var typing: Typing? = none

  fn retype(text: Str) {
    before = copy @typing?.before else emoji
    @typing = Typing { text, before }
    on.pick(chosen_emoji(text, before))
  }

  fn finish() {
    @typing = none
    on.finish()
  }

  <label>
    "Emoji"
    <input
      autocomplete="off"
      value={@typing?.text else emoji}
      on.input={retype(value)}
      on.change={finish()}
      on.blur={finish()}
    />
  </label>
}

// People often type the new one beside the old, so the one that wasn't there before wins.
fn chosen_emoji(typed: Str, before: Str) -> Text {
  symbols = unicode.graphemes(typed.trim()).list()
  symbols.first_where(symbol => symbol != before) else symbols.first() else ""
}

expect chosen_emoji(each("🔗🍲", "🍲🔗", " 🍲 soup"), "🔗") == "🍲"
expect chosen_emoji("🔗🔗", "🔗") == "🔗"
expect chosen_emoji(" ", "🔗") == ""
