fn ids_for(catalog: Catalog, alias: Str) -> List<Text> {
  catalog.carriers(normalize(alias)).map(index => catalog.records[index].id)
}

test "an alias finds its entries, the most popular first, and then by id" {
  catalog = Catalog.new([
    Entry { id: "planet", aliases: ["Mercury"], popularity: 5 },
    Entry { id: "element", aliases: ["Mercury", "Hg"], popularity: 5 },
    Entry { id: "singer", aliases: ["Freddie Mercury", "Mercury"], popularity: 9 },
  ])

  expect ids_for(catalog, "Mercury") == ["singer", "element", "planet"]
  expect ids_for(catalog, "Hg") == ["element"]
  expect ids_for(catalog, each("planet", "Freddie", "")).is_empty()
  expect catalog.find("element") == 1 and catalog.find("Element") is none
}

test "case, spacing and the way that an accent was typed don't matter, but the accent does" {
  catalog = Catalog.new([Entry { id: "city", aliases: ["São Paulo"] }])
  expect ids_for(catalog, each("SÃO PAULO", " são\r\n  paulo\t", "Sa\u{303}o Paulo")) == ["city"]
  expect ids_for(catalog, each("Sao Paulo", "SãoPaulo")).is_empty()
}

test "Turkish capitals make a different name" {
  catalog = Catalog.new([Entry { id: "city", aliases: ["Diyarbakır"] }])
  expect ids_for(catalog, "DİYARBAKIR").is_empty()
}

// Unicode's White_Space characters, written out so that the tests don't share the code's list.
const white_space = "\t\n\u{b}\u{c}\r \u{85}\u{a0}\u{1680}\u{2000}\u{2001}\u{2002}\u{2003}\u{2004}"
  + "\u{2005}\u{2006}\u{2007}\u{2008}\u{2009}\u{200a}\u{2028}\u{2029}\u{202f}\u{205f}\u{3000}"

test "any Unicode white space counts as space, in a mention or in an alias" {
  space = each(white_space.char_list())
  written = each("Henry{space}VIII", "{space}Henry{space} {space}VIII{space}")
  (alias, mention) = each((written, "Henry VIII"), ("Henry VIII", written))
  expect ids_for(Catalog.new([Entry { id: "king", aliases: [alias] }]), mention) == ["king"]
}

const apostrophes = "'\u{2bc}\u{2018}\u{2019}"
const hyphens = "-\u{2010}\u{2011}\u{2013}"

const invisibles = "\u{ad}\u{61c}\u{200b}\u{200e}\u{200f}\u{202a}\u{202b}\u{202c}\u{202d}\u{202e}"
  + "\u{2060}\u{2066}\u{2067}\u{2068}\u{2069}\u{feff}"

fn every_character() -> List<Char> {
  List.filled_by(0x110000, code => Char.of(u32(code))).filter_map(character => character)
}

test "just the listed characters count as space, an apostrophe, a hyphen or nothing" {
  var found = Map<Text, Text>()
  for character in every_character() {
    name = normalize("1{character}2")
    if name is "1 2" | "1'2" | "1-2" | "12" {
      found.get_or_insert(name, "").push_char(character)
    } else if character != '\u{149}' {
      expect name == unicode.name_key("1{character}2")
    }
  }

  expect found["1 2"] == white_space and found["12"] == invisibles
  expect found["1'2"] == apostrophes and found["1-2"] == hyphens
}

test "every character matches its folded and decomposed forms, even with invisibles inside" {
  for character in every_character() {
    written = "{character}"
    for form in [unicode.fold_full(written), unicode.nfd(written)] {
      if form == written { continue }
      expect normalize(form) == normalize(written)
      expect normalize(form.char_list().map(part => "{part}").join(invisibles))
        == normalize(written)
    }
  }
}

test "an invisible character changes no name, wherever it's put" (before: Text, after: Text) {
  invisible = each(invisibles.char_list())
  expect normalize("{before}{invisible}{after}") == normalize(before + after)
}

test "no character that Unicode says controls direction changes a name or a cue" (
  before: Text,
  after: Text,
) {
  ranges = unicode.property_ranges("Bidi_Control") else panic("Unicode has that property")
  expect not ranges.is_empty()
  for range in ranges.chunks(2) {
    for code in range[0]..=range[1] {
      mark = Char.of(u32(code)) else panic("it's a character")
      expect normalize("{before}{mark}{after}") == normalize(before + after)
      expect wording("{before}{mark}{after}") == wording(before + after)
    }
  }
}

test "an invisible character doesn't move an accent from a Greek letter to its iota subscript" {
  written = normalize("\u{1fb3}\u{ad}\u{301}")
  expect written == normalize("\u{1fb4}") and written == normalize("άι")
  expect written != normalize("αι\u{ad}\u{301}")
}

test "an entry that repeats an alias is found once" {
  catalog = Catalog.new([Entry { id: "planet", aliases: ["Venus", "Hesperus", "VENUS"] }])
  expect ids_for(catalog, "Venus") == ["planet"]
}

test "two entries can't have one id" {
  entries = [Entry { id: "a", aliases: ["Venus"] }, Entry { id: "a", aliases: ["Mars"] }]
  expect Catalog.new(entries) fails DuplicateId { id: "a" }
}

expect "{DuplicateId { id: "a" }}" == `more than one entry has the id "a"`

fn linked(id: Str, links: List<Text>) -> Entry { Entry { id, aliases: [], links } }

test "a shared link is worth less the more entries have it" {
  catalog = Catalog.new([
    linked("venus", ["thing", "planet"]),
    linked("mars", ["thing", "planet"]),
    linked("copper", ["thing"]),
    linked("tin", ["thing"]),
    linked("queen", ["music"]),
  ])

  expect catalog.relatedness("copper", "tin") == 0.25
  expect catalog.relatedness("venus", "mars") == 0.75
  expect catalog.relatedness("venus", "queen") == 0
  expect catalog.relatedness("venus", "planet") is none
  expect catalog.relatedness("planet", "venus") is none
}

test "a link between entries relates them both ways, and relates those that one entry links to" {
  catalog = Catalog.new([linked("sun", ["venus", "mars"]), linked("venus", []), linked("mars", [])])
  expect catalog.relatedness("venus", "mars") == 0.333333
  expect catalog.relatedness("sun", "venus") == 0.833333
  expect catalog.relatedness("venus", "sun") == 0.833333
}

test "a link counts once, however often it's given" {
  catalog = Catalog.new([linked("a", ["a", "b", "b", "x", "x"]), linked("b", ["a", "x"])])
  expect catalog.relatedness("a", "b") == 1.5
}

fn cued(id: Str, cues: List<Text>) -> Entry { Entry { id, aliases: [], cues } }

test "cues with the same words are one cue, and one with no words is ignored" {
  catalog = Catalog.new([cued("a", ["Solar-System", "orbit", "?!", "Orbit.", "", "solar  system"])])
  expect catalog.records[0].cues == ["orbit", "solar system"]
  expect catalog.cue_worth("orbit") == 1
}

test "a cue is worth less the more entries list it" {
  catalog = Catalog.new(List.filled_by(6, at => cued("{at}", ["all", "Half {at % 2}", "{at}"])))
  expect ["all", "half 0", "5"].map(cue => catalog.cue_worth(cue)) == [0.166666, 0.333333, 1]
}

test "cues and kinds aren't links" {
  catalog = Catalog.new([
    Entry { id: "a", aliases: [], links: ["x"], kinds: ["x", "b"], cues: ["x", "b"] },
    Entry { id: "b", aliases: [], links: ["x"], kinds: ["x", "b"], cues: ["x", "b"] },
    Entry { id: "c", aliases: [], kinds: ["x"], cues: ["x"] },
  ])

  expect catalog.relatedness("a", "b") == 0.5 and catalog.relatedness("a", "c") == 0
  expect catalog.cue_worth("x") == 0.333333
}
