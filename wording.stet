// Reads cues and contexts as words.

import unicode
import ./catalog { normalize }

// Returns the text's words, spelled as names are, with single spaces between.
pub fn wording(text: Str) -> Text { words_of(normalize(text)) }

// The same, for a text that's already normalized. A word is a run of letters and decimal digits,
// each with its combining marks.
pub fn words_of(normalized: Str) -> Text {
  var words = "", is_in_word = false
  for character in normalized.chars {
    was_in_word = is_in_word
    is_in_word = unicode.is_letter(character)
      or unicode.is_digit(character)
      or (was_in_word and is_mark(character))
    if not is_in_word { continue }
    if not was_in_word and not words.is_empty() { words.push(' ') }
    words.push_char(character)
  }

  words
}

fn is_mark(character: Char) -> Bool {
  unicode.category(character) is :nonspacing_mark | :spacing_mark | :enclosing_mark
}
