test "a number may have a #, zeros before it and spaces around it" {
  for typed in ["12", "#12", "012", "#012", " 12 ", "\u{a0}12\u{3000}", "{"0".repeat(40)}12"] {
    expect read_query(typed) == :number(12)
  }
}

test "digits that no episode could have are still a number" {
  expect read_query("0") == :number(0)
  expect read_query("9".repeat(40)) == :number(none)
}

test "anything else is words" {
  for typed in ["+12", "-12", "12.", "##12", "#", "1e3", "１２", ".*"] {
    expect read_query(typed) == :words([typed])
  }

  expect read_query("# 12") == :words(["#", "12"])
  expect read_query(" RICE \u{a0}fri\t12 ") == :words(["rice", "fri", "12"])
}

test "spaces alone are blank, and so is an accent with no letter" {
  for typed in ["", "   ", "\u{a0}\u{3000}", "\u{301}"] { expect read_query(typed) == :blank }
}

test "capitals, accents and a curly apostrophe are folded away" {
  expect fold("PHỞ BÒ") == "pho bo" and fold("Pho\u{31b}\u{309}") == "pho"
  expect fold("Grandma’s") == "grandma's"
  expect fold("Đậu Smørrebrød Łazanki Ħobż Ŧ") == "dau smorrebrod lazanki hobz t"
  expect fold("İÇLİ kıyma KIYMA") == "icli kiyma kiyma"
  expect fold("Soße SOSSE SOẞE") == "sosse sosse sosse"
  expect fold("ΓΎΡΟΣ γύρος") == "γυροσ γυροσ"
}

test "every other character stands for itself" {
  for text in ["‘“”–—", "æœ", "（＆２²", "≠", "がぎ", "김치", "ต้มยำ", "कुल्फ़ी", "🌶️"] {
    expect fold(text) == text
  }
}

test "a letter is the same whether it's stored whole or in parts" (text: Text) {
  expect fold(unicode.nfd(text)) == fold(text)
  expect fold("か\u{3099}") == "が"
}

test "a title is the same in capitals" (title: Text) {
  expect fold(unicode.upper(title)) == fold(title)
}
