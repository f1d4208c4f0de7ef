test "words have their case folded, their accents composed and single spaces between" {
  expect wording(" Its ORBIT,\r\n  Straße 66!") == "its orbit strasse 66"
  expect wording("ORBITE\u{301}") == "orbit\u{e9}"
  expect wording(each("", " ", "?!", "\u{ad}")) == ""
}

test "apostrophes and hyphens separate words, and invisible characters don't" {
  expect wording("Mercury\u{2019}s boil\u{ad}ing\u{2011}point") == "mercury s boiling point"
  expect wording("o\u{2bc}clock snake_case \u{149}") == "o clock snake case n"
}

test "punctuation, subscripts and the zero-width non-joiner separate words" {
  expect wording("C++") == "c" and wording("CO₂") == "co" and wording("a\u{200c}b") == "a b"
}

test "a word may be in any script, and keeps its combining marks" {
  expect wording("हिन्दी, ٣٤ 水星的轨道。1\u{20e3}") == "हिन्दी ٣٤ 水星的轨道 1\u{20e3}"
}

test "a mark that follows no letter or digit is no part of a word" {
  expect wording("\u{301}a -\u{301}\u{302}b \u{2764}\u{fe0f}") == "a b"
}

test "just letters, decimal digits and marks are kept inside a word" {
  for code in 0..u32(0x110000) {
    character = Char.of(code) else continue
    text = "1{character}2"
    if normalize(text) != text { continue }
    label = unicode.category(character).label
    is_kept = label == "Nd" or label.starts_with("L") or label.starts_with("M")
    expect wording(text) == if is_kept { text } else { "1 2" }
  }
}

test "a text's words are composed, and read the same a second time" (text: Text) {
  words = wording(text)
  expect unicode.nfc(words) == words and wording(words) == words
}
