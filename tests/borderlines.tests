// Documents that sit at the edge of a rule, where a slip in its order or its rounding would show.

import meanings { BadPin, Catalog, DuplicateId, Entry, Evidence, Mention, Resolution }
import ./helpers { answers, cue, figures, half_from, rival }

fn planets() -> List<Entry> {
  [
    Entry { id: "venus", aliases: ["Venus", "Morning Star"], links: ["planets"], cues: ["orbit"] },
    Entry { id: "goddess", aliases: ["Venus", "Morning Star"] },
    Entry { id: "mars", aliases: ["Mars"], links: ["planets"], cues: ["red"] },
  ]
}

fn venus_twice_and_mars(required: Evidence, lead: Evidence? = none) -> List<Resolution> {
  mentions = [
    Mention { text: "Venus" },
    Mention { text: "Morning Star", context: "orbit" },
    Mention { text: "Mars", context: "red" },
  ]

  answers(planets(), mentions, required, lead)
}

fn close_calls(resolutions: [Resolution]) -> List<Text> {
  resolutions.filter(each => each.is_close_call).map(each => each.rejected else "?")
}

test "an entry that has too little evidence under one name still supports under another" {
  all = venus_twice_and_mars(meanings.default_required_evidence)
  expect figures(all) == [("venus", 0.5), ("venus", 1.5), ("mars", 1.5)]
  expect all[2].supporters == [half_from("venus", 0)]

  two = venus_twice_and_mars(1.5)
  expect figures(two) == [("?", 0.5), ("venus", 1.5), ("mars", 1.5)]
  expect two[0].rejected == "venus" and two[2].supporters == [half_from("venus", 1)]

  unknowns = venus_twice_and_mars(1.500001)
  expect figures(unknowns) == [("?", 0), ("?", 1), ("?", 1)]
  expect close_calls(all + two + unknowns).is_empty()
}

test "an entry that's a close call under one name still supports under another" {
  resolutions = venus_twice_and_mars(meanings.default_required_evidence, 0.75)
  expect figures(resolutions) == [("?", 0.5), ("venus", 1.5), ("mars", 1.5)]
  expect close_calls(resolutions) == ["venus"] and resolutions[0].runner_up == rival("goddess", 0)
  expect resolutions[2].supporters == [half_from("venus", 1)]
}

// Its alias is its id's first letter.
fn lettered(id: Str, links: List<Text>, cues: List<Text>) -> Entry {
  Entry { id, aliases: [id.first_bytes(1)], links, cues }
}

fn letter(text: Str, pin: Text? = none) -> Mention { Mention { text, pin, context: "x y z" } }

test "a larger required lead can resolve a mention that a smaller one doesn't" {
  entries = [
    lettered("a1", ["p"], []),
    lettered("a2", ["q", "r"], ["x"]),
    lettered("b1", ["p", "s", "t"], ["y"]),
    lettered("b2", ["q", "r"], []),
    lettered("c1", ["s", "t"], []),
    lettered("c2", [], ["z"]),
  ]

  mentions = [letter("A"), letter("B"), letter("C")]
  smaller = answers(entries, mentions, lead: 0.25)
  expect figures(smaller)[0] == ("a2", 1) and close_calls(smaller) == ["b1", "c1"]
  larger = answers(entries, mentions, lead: 0.75)
  expect figures(larger)[1] == ("b1", 1) and close_calls(larger) == ["a2", "c1"]
}

test "a pin that only confirms one answer can change another" {
  entries = [
    lettered("a1", [], ["x"]),
    lettered("a2", ["p", "q"], []),
    lettered("b1", [], ["y"]),
    lettered("b2", ["p", "q"], ["z"]),
  ]

  expect figures(answers(entries, [letter("A"), letter("B")])) == [("a1", 1), ("b2", 1)]
  pinned = answers(entries, [letter("A", "a1"), letter("B")])
  expect figures(pinned)[1] == ("b1", 1) and pinned[1].runner_up == rival("b2", 1)
}

test "a share of popularity is rounded down to thousandths" {
  (popularity, winner, runner_up) = each(
    (1000, rival("obscure", 2), rival("famous", 1)),
    (1001, rival("famous", 1), rival("obscure", 2)),
  )

  entries = [
    Entry { id: "famous", aliases: ["A"], popularity, cues: ["x"] },
    Entry { id: "obscure", aliases: ["A"], popularity: 1, cues: ["y", "z"] },
  ]

  resolutions = answers(entries, [letter("A")])
  expect figures(resolutions) == [(winner.id, winner.evidence)]
  expect resolutions[0].runner_up == runner_up
}

test "cues that overlap are all found, even across a full stop, unless they're in the name" {
  cues: List<Text> = ["Mercury", "mercury poisoning", "poisoning risk", "poisoning"]
  element = Entry { id: "element", aliases: ["Mercury"], cues }
  expect answers([element], [Mention { text: "Mercury", context: "Mercury. Poisoning risk!" }]) == [
    Resolution {
      id: "element",
      evidence: 3,
      cues: [cue("mercury poisoning", 1, 0), cue("poisoning", 1, 0), cue("poisoning risk", 1, 0)],
    },
  ]
}

test "a blank alias matches a blank mention, and a blank link is a topic" {
  entries = [
    Entry { id: "a", aliases: [""], links: [""] },
    Entry { id: "b", aliases: ["B"], links: [""] },
  ]
  expect figures(answers(entries, [Mention { text: " \u{200b}" }, Mention { text: "B" }]))
    == [("a", 0.5), ("b", 0.5)]
}

test "a call fails for its first bad pin, and a catalog for the first id that comes again" {
  mentions = [
    Mention { text: "Mars" },
    Mention { text: "Venus", pin: "mars" },
    Mention { text: "Mars", pin: "pluto" },
  ]

  expect answers(planets(), mentions) fails BadPin { mention: 1, id: "mars", reason: :lacks_alias }
  entries = ["a", "b", "b", "a"].map(id => Entry { id, aliases: [] })
  expect Catalog.new(entries) fails DuplicateId { id: "b" }
}
