// Decides which spellings are the same name, and reads cues and contexts as words. The proofs take
// these functions on trust, so only the tests check them.

import unicode

// Returns the form in which aliases and mentions are compared. It ignores case, how an accent, an
// apostrophe or a hyphen was typed, some invisible characters, and the spacing of words, since a
// document may break a name across lines. Any Unicode white space separates words, such as a web
// page's no-break space, which Str.words would keep.
pub fn normalize(alias: Str) -> Text {
  // An invisible character has to go before the key is made, or it could part a letter from its
  // accent. An apostrophe has to be made plain afterward too, since U+0149 folds to one and an n.
  key = if alias.bytes.is_ascii() {
    unicode.name_key(alias)
  } else {
    untypeset(unicode.name_key(untypeset(alias)))
  }

  unicode.words(key).join(" ")
}

// Makes apostrophes and hyphens plain, and drops the invisible characters that guide line breaks or
// the direction of writing.
fn untypeset(text: Str) -> Text {
  var plain = ""
  for character in text.chars {
    match character {
      '\u{2018}' | '\u{2019}' | '\u{2bc}' => plain.push('\'')
      '\u{2010}' | '\u{2011}' | '\u{2013}' => plain.push('-')
      '\u{ad}' | '\u{200b}' | '\u{2060}' | '\u{feff}' => {}
      '\u{61c}' | '\u{200e}' | '\u{200f}' | '\u{202a}'..='\u{202e}' | '\u{2066}'..='\u{2069}' => {}
      else => plain.push_char(character)
    }
  }

  plain
}

// Returns the text's words, spelled as names are, with single spaces between.
pub fn wording(text: Str) -> Text { words_of(normalize(text)) }

// The same, for a text that's already normalized. A word is a run of letters and decimal digits,
// each with its combining marks.
pub fn words_of(normalized: Str) -> Text {
  var words = "", is_in_word = false
  for character in normalized.chars {
    was_in_word = is_in_word
    is_in_word = unicode.is_letter(character)
      or unicode.is_digit(character)
      or (was_in_word and is_mark(character))
    if not is_in_word { continue }
    if not was_in_word and not words.is_empty() { words.push(' ') }
    words.push_char(character)
  }

  words
}

fn is_mark(character: Char) -> Bool {
  unicode.category(character) is :nonspacing_mark | :spacing_mark | :enclosing_mark
}
