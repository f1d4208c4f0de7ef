import ./meanings { Catalog, Entry, Mention, Resolution, RunnerUp, resolve }
import ./samples { entry, ids, ids_for, mentions }
import ./tests/helpers { answers, cue, figures, mercury, mercury_entries, rival }

// Which spellings are the same name.

test "case, spacing and the way that an accent was typed don't matter, but the accent does" {
  catalog = Catalog.new([Entry { id: "city", aliases: ["São Paulo"] }])
  expect ids_for(catalog, each("SÃO PAULO", " são\r\n  paulo\t", "Sa\u{303}o Paulo")) == ["city"]
  expect ids_for(catalog, each("Sao Paulo", "SãoPaulo")).is_empty()
}

test "Turkish capitals make a different name" {
  catalog = Catalog.new([Entry { id: "city", aliases: ["Diyarbakır"] }])
  expect ids_for(catalog, "DİYARBAKIR").is_empty()
}

// Unicode's White_Space characters, written out so that the tests don't share the code's list.
const white_space = "\t\n\u{b}\u{c}\r \u{85}\u{a0}\u{1680}\u{2000}\u{2001}\u{2002}\u{2003}\u{2004}"
  + "\u{2005}\u{2006}\u{2007}\u{2008}\u{2009}\u{200a}\u{2028}\u{2029}\u{202f}\u{205f}\u{3000}"

test "any Unicode white space counts as space, in a mention or in an alias" {
  space = each(white_space.char_list())
  written = each("Henry{space}VIII", "{space}Henry{space} {space}VIII{space}")
  (alias, mention) = each((written, "Henry VIII"), ("Henry VIII", written))
  expect ids_for(Catalog.new([Entry { id: "king", aliases: [alias] }]), mention) == ["king"]
}

const apostrophes = "'\u{2bc}\u{2018}\u{2019}"
const hyphens = "-\u{2010}\u{2011}\u{2013}"

const invisibles = "\u{ad}\u{61c}\u{200b}\u{200e}\u{200f}\u{202a}\u{202b}\u{202c}\u{202d}\u{202e}"
  + "\u{2060}\u{2066}\u{2067}\u{2068}\u{2069}\u{feff}"

fn every_character() -> List<Char> {
  List.filled_by(0x110000, code => Char.of(u32(code))).filter_map(character => character)
}

test "just the listed characters count as space, an apostrophe, a hyphen or nothing" {
  var found = Map<Text, Text>()
  for character in every_character() {
    name = normalize("1{character}2")
    if name is "1 2" | "1'2" | "1-2" | "12" {
      found.get_or_insert(name, "").push_char(character)
    } else if character != '\u{149}' {
      expect name == unicode.name_key("1{character}2")
    }
  }

  expect found["1 2"] == white_space and found["12"] == invisibles
  expect found["1'2"] == apostrophes and found["1-2"] == hyphens
}

test "every character matches its folded and decomposed forms, even with invisibles inside" {
  for character in every_character() {
    written = "{character}"
    for form in [unicode.fold_full(written), unicode.nfd(written)] {
      if form == written { continue }
      expect normalize(form) == normalize(written)
      expect normalize(form.char_list().map(part => "{part}").join(invisibles))
        == normalize(written)
    }
  }
}

test "an invisible character changes no name, wherever it's put" (before: Text, after: Text) {
  invisible = each(invisibles.char_list())
  expect normalize("{before}{invisible}{after}") == normalize(before + after)
}

test "no character that Unicode says controls direction changes a name or a cue" (
  before: Text,
  after: Text,
) {
  ranges = unicode.property_ranges("Bidi_Control") else panic("Unicode has that property")
  expect not ranges.is_empty()
  for range in ranges.chunks(2) {
    for code in range[0]..=range[1] {
      mark = Char.of(u32(code)) else panic("it's a character")
      expect normalize("{before}{mark}{after}") == normalize(before + after)
      expect wording("{before}{mark}{after}") == wording(before + after)
    }
  }
}

test "an invisible character doesn't move an accent from a Greek letter to its iota subscript" {
  written = normalize("\u{1fb3}\u{ad}\u{301}")
  expect written == normalize("\u{1fb4}") and written == normalize("άι")
  expect written != normalize("αι\u{ad}\u{301}")
}

// How a text is read as words.

test "words have their case folded, their accents composed and single spaces between" {
  expect wording(" Its ORBIT,\r\n  Straße 66!") == "its orbit strasse 66"
  expect wording("ORBITE\u{301}") == "orbit\u{e9}"
  expect wording(each("", " ", "?!", "\u{ad}")) == ""
}

test "apostrophes and hyphens separate words, and invisible characters don't" {
  expect wording("Mercury\u{2019}s boil\u{ad}ing\u{2011}point") == "mercury s boiling point"
  expect wording("o\u{2bc}clock snake_case \u{149}") == "o clock snake case n"
}

test "punctuation, subscripts and the zero-width non-joiner separate words" {
  expect wording("C++") == "c" and wording("CO₂") == "co" and wording("a\u{200c}b") == "a b"
}

test "a word may be in any script, and keeps its combining marks" {
  expect wording("हिन्दी, ٣٤ 水星的轨道。1\u{20e3}") == "हिन्दी ٣٤ 水星的轨道 1\u{20e3}"
}

test "a mark that follows no letter or digit is no part of a word" {
  expect wording("\u{301}a -\u{301}\u{302}b \u{2764}\u{fe0f}") == "a b"
}

test "just letters, decimal digits and marks are kept inside a word" {
  for code in 0..u32(0x110000) {
    character = Char.of(code) else continue
    text = "1{character}2"
    if normalize(text) != text { continue }
    label = unicode.category(character).label
    is_kept = label == "Nd" or label.starts_with("L") or label.starts_with("M")
    expect wording(text) == if is_kept { text } else { "1 2" }
  }
}

test "a text's words are composed, and read the same a second time" (text: Text) {
  words = wording(text)
  expect unicode.nfc(words) == words and wording(words) == words
}

// What a user of `resolve` sees of both.

test "a name with a no-break space is the same name, whether it's pinned or repeated" {
  catalog = Catalog.new([
    entry("king", ["Henry VIII"], 0, ["queen"]),
    entry("queen", ["Anne Boleyn"], 0, []),
  ])

  expect ids(catalog, ["Henry\u{a0}VIII", "Anne\u{a0}Boleyn=queen"]) == ["king", "queen"]
  expect ids(catalog, ["Henry\u{a0}VIII", "Henry VIII"]) == ["?", "?"]
}

fn punctuated_catalog() -> Catalog {
  Catalog.new([
    entry("obrien", ["O'Brien"], 0, []),
    entry("sartre", ["Jean-Paul Sartre"], 0, []),
    entry("experiment", ["Michelson\u{2013}Morley"], 0, []),
    entry("city", ["New York"], 0, []),
    entry("article", ["\u{149}"], 0, []),
  ])
}

test "a name is found as it's typeset, whether or not it's pinned" {
  (text, id) = each(
    ("O\u{2019}Brien", "obrien"),
    ("Jean\u{2011}Paul Sartre", "sartre"),
    ("Michelson-Morley", "experiment"),
    ("Jean-Paul Sar\u{ad}tre", "sartre"),
    ("\u{feff}New \u{200b} York", "city"),
  )

  expect ids(punctuated_catalog(), [each(text, "{text}={id}")], 0) == [id]
}

test "other punctuation still matters, and an invisible character doesn't separate words" {
  text = each("OBrien", "Jean Paul Sartre", "Jean\u{2014}Paul Sartre", "New\u{200b}York")
  expect resolve(punctuated_catalog(), mentions([text]), 0)[0].value == Resolution {}
}

test "a letter that has an apostrophe built in matches however that's written" {
  expect ids(punctuated_catalog(), [each("\u{149}", "\u{2bc}n", "'n")], 0) == ["article"]
}

test "entries whose aliases differ only in how they're typeset are rivals" {
  catalog = Catalog.new([
    entry("a", ["O'Brien"], 0, ["Ireland"]),
    entry("b", ["O\u{2019}Brien"], 0, ["Ireland"]),
  ])

  unknown = Resolution { rejected: "a", runner_up: RunnerUp { id: "b", evidence: 0 } }
  expect resolve(catalog, mentions(["O'Brien", "O\u{2019}Brien"])).map(answer => answer.value)
    == [unknown, unknown]
}

test "a direction mark doesn't hide a name, whether or not it's pinned" {
  mercury_mark = Mention { text: "Mercury\u{200e}", pin: each(none, "planet") }
  resolutions =
    answers(mercury_entries(), [mercury_mark, Mention { text: "\u{2068}Venus\u{2069}" }])
  expect figures(resolutions) == [("planet", 0.5), ("venus", 0.5)]
}

test "a direction mark doesn't separate words" {
  expect answers(mercury_entries(), [mercury("a cra\u{200f}ter")]) == [
    Resolution {
      id: "planet",
      evidence: 1,
      cues: [cue("crater", 1, 0)],
      runner_up: rival("element", 0),
    },
  ]

  expect answers(mercury_entries(), [mercury("a\u{200f}crater")])[0].id is none
}
