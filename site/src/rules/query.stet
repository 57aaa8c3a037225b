// What a visitor means by what they type in the search box. The exported page has none of this
// code, so exported/follow_clock.js has a `readQuery` and a `fold` that have to do the same.
import unicode

// A number that's too long for an Int is none. The words have been through `fold`.
pub type Query = blank | number(Int?) | words(List<Text>)

pub fn read_query(typed: Str) -> Query {
  digits = unicode.trim(typed).trim_prefix("#").bytes
  if not digits.is_empty() and digits.all(byte => byte.is_digit()) {
    return :number(digits.parse_digits(10))
  }

  words = unicode.words(fold(typed)).map(word => Text(word))
  if words.is_empty() { :blank } else { :words(words) }
}

// Leaves out what doesn't matter in a search: capitals, accents and the curl of an apostrophe.
// text_search.fold goes too far for this, since it also merges dashes, quotes and digits.
pub fn fold(text: Str) -> Text {
  // Going by way of the capitals brings ẞ, ß and ss together, and likewise ı and i.
  small = unicode.lower(unicode.upper(unicode.lower(text)))
  var folded = ""
  for char in unicode.nfd(small).chars {
    if not is_accent(char) { folded.push_char(plain(char)) }
  }

  // This puts back together what was split but has no accent, such as が or 김.
  unicode.nfc(folded)
}

// These are the combining diacritical marks, apart from the slash that makes = into ≠.
fn is_accent(char: Char) -> Bool { char is '\u{300}'..='\u{36f}' and char != '\u{338}' }

// Unicode doesn't split a stroke from its letter, and σ is written ς at the end of a word.
table plain(char: Char) -> Char {
  '’'  => '\''
  'đ'  => 'd'
  'ħ'  => 'h'
  'ł'  => 'l'
  'ø'  => 'o'
  'ŧ'  => 't'
  'ς'  => 'σ'
  else => char
}
