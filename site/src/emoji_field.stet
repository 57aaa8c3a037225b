// A field that holds one emoji, or nothing.
import unicode

pub view EmojiField(emoji: Text, on.pick: Text) {
  <label>
    "Emoji"
    <input autocomplete="off" value={emoji} on.change={on.pick(chosen_emoji(value, emoji))}/>
  </label>
}

// People often type the new one beside the old, so the one that wasn't there before wins.
fn chosen_emoji(typed: Str, before: Str) -> Text {
  symbols = unicode.graphemes(typed.trim()).list()
  symbols.first_where(symbol => symbol != before) else symbols.first() else ""
}

expect chosen_emoji(each("🔗🍲", "🍲🔗", " 🍲 soup"), "🔗") == "🍲"
expect chosen_emoji("🔗🔗", "🔗") == "🔗"
expect chosen_emoji(" ", "🔗") == ""
