import ./samples { ids_for }

test "an alias finds its entries, the most popular first, and then by id" {
  catalog = Catalog.new([
    Entry { id: "planet", aliases: ["Mercury"], popularity: 5 },
    Entry { id: "element", aliases: ["Mercury", "Hg"], popularity: 5 },
    Entry { id: "singer", aliases: ["Freddie Mercury", "Mercury"], popularity: 9 },
  ])

  expect ids_for(catalog, "Mercury") == ["singer", "element", "planet"]
  expect ids_for(catalog, "Hg") == ["element"]
  expect ids_for(catalog, each("planet", "Freddie", "")).is_empty()
  expect catalog.find("element") == 1 and catalog.find("Element") is none
}

test "an entry that repeats an alias is found once" {
  catalog = Catalog.new([Entry { id: "planet", aliases: ["Venus", "Hesperus", "VENUS"] }])
  expect ids_for(catalog, "Venus") == ["planet"]
}

test "two entries can't have one id" {
  entries = [Entry { id: "a", aliases: ["Venus"] }, Entry { id: "a", aliases: ["Mars"] }]
  expect Catalog.new(entries) fails DuplicateId { id: "a" }
}

expect "{DuplicateId { id: "a" }}" == `more than one entry has the id "a"`

fn linked(id: Str, links: List<Text>) -> Entry { Entry { id, aliases: [], links } }

test "a shared link is worth less the more entries have it" {
  catalog = Catalog.new([
    linked("venus", ["thing", "planet"]),
    linked("mars", ["thing", "planet"]),
    linked("copper", ["thing"]),
    linked("tin", ["thing"]),
    linked("queen", ["music"]),
  ])

  expect catalog.relatedness("copper", "tin") == 0.25
  expect catalog.relatedness("venus", "mars") == 0.75
  expect catalog.relatedness("venus", "queen") == 0
  expect catalog.relatedness("venus", "planet") is none
  expect catalog.relatedness("planet", "venus") is none
}

test "a link between entries relates them both ways, and relates those that one entry links to" {
  catalog = Catalog.new([linked("sun", ["venus", "mars"]), linked("venus", []), linked("mars", [])])
  expect catalog.relatedness("venus", "mars") == 0.333333
  expect catalog.relatedness("sun", "venus") == 0.833333
  expect catalog.relatedness("venus", "sun") == 0.833333
}

test "a link counts once, however often it's given" {
  catalog = Catalog.new([linked("a", ["a", "b", "b", "x", "x"]), linked("b", ["a", "x"])])
  expect catalog.relatedness("a", "b") == 1.5
}

fn cued(id: Str, cues: List<Text>) -> Entry { Entry { id, aliases: [], cues } }

test "cues with the same words are one cue, and one with no words is ignored" {
  catalog = Catalog.new([cued("a", ["Solar-System", "orbit", "?!", "Orbit.", "", "solar  system"])])
  expect catalog.records[0].cues == ["orbit", "solar system"]
  expect catalog.cue_worth("orbit") == 1
}

test "a cue is worth less the more entries list it" {
  catalog = Catalog.new(List.filled_by(6, at => cued("{at}", ["all", "Half {at % 2}", "{at}"])))
  expect ["all", "half 0", "5"].map(cue => catalog.cue_worth(cue)) == [0.166666, 0.333333, 1]
}

test "cues and kinds aren't links" {
  catalog = Catalog.new([
    Entry { id: "a", aliases: [], links: ["x"], kinds: ["x", "b"], cues: ["x", "b"] },
    Entry { id: "b", aliases: [], links: ["x"], kinds: ["x", "b"], cues: ["x", "b"] },
    Entry { id: "c", aliases: [], kinds: ["x"], cues: ["x"] },
  ])

  expect catalog.relatedness("a", "b") == 0.5 and catalog.relatedness("a", "c") == 0
  expect catalog.cue_worth("x") == 0.333333
}
