// Kinds and cues, as a user sees them.

import meanings { Entry, Mention, Resolution, RunnerUp, Supporter }
import ./helpers { answers, cue, half_from, mercury, mercury_entries, rival }

fn winners(entries: [Entry], mentions: [Mention]) -> List<Text> {
  answers(entries, mentions, 0).map(resolution => resolution.id else "?")
}

fn a(kind: Text?, text: Str) -> Mention { Mention { text, kind } }

test "a name has a meaning for each kind, and an entry without kinds fits any" {
  mentions = [a("person", "Mercury"), a("place", "Mercury"), a(none, "Mercury"), a("x", "Copper")]
  expect winners(mercury_entries(), mentions) == ["freddie", "planet", "element", "copper"]
}

test "kinds are compared exactly, and giving a name another kind is no evidence" {
  mentions = [a("place", "Venus"), a(none, "Venus"), a("person", "Venus"), a("Place", "Venus")]
  unknown = Resolution { rejected: "venus" }
  expect answers(mercury_entries(), mentions) == [unknown, unknown, Resolution {}, Resolution {}]
  expect winners(mercury_entries(), [a("", "Venus")]) == ["?"]
}

test "a pinned mention's kind is ignored, so it doesn't part it from its repeats" {
  pins = ["person", "thing"].map(kind => Mention { text: "Mercury", pin: "planet", kind })
  expect answers(mercury_entries(), pins)
    == [Resolution { id: "planet" }, Resolution { id: "planet" }]
}

test "entries that carry one name are rivals, whatever their kinds" {
  var related = mercury_entries()
  related[2].links.push("planets")
  place = each(a("place", "Mercury"), Mention { text: "Mercury", pin: "planet" })
  expect answers(related, [a("person", "Mercury"), place])[0] == Resolution { rejected: "freddie" }
}

test "a kind can leave two names with one candidate in common, which then supports itself" {
  georgias = [
    Entry { id: "country", aliases: ["Georgia", "Georgian"], kinds: ["country"] },
    Entry { id: "state", aliases: ["Georgia", "Georgian"], kinds: ["state"] },
  ]

  expect answers(georgias, [a("state", "Georgia"), a(none, "Georgian")])[1] == Resolution {
    id: "state",
    evidence: 1,
    supporters: [Supporter { id: "state", mention: 0, strength: 1 }],
    runner_up: RunnerUp { id: "country", evidence: 0 },
  }
}

test "popularity is measured against the most popular entry that fits the kind" {
  catalog = [
    Entry { id: "star", aliases: ["A"], popularity: 1000, kinds: ["person"] },
    Entry { id: "city", aliases: ["A"], popularity: 10, links: ["x", "y"], kinds: ["place"] },
    Entry { id: "village", aliases: ["A"], links: ["p", "q", "r"], kinds: ["place"] },
    Entry { id: "b", aliases: ["B"], links: ["x", "y", "p", "q", "r"] },
  ]

  expect winners(catalog, [a("place", "A"), a(none, "B")]) == ["city", "b"]
  expect winners(catalog, [a(none, "A"), a(none, "B")]) == ["village", "b"]
}

test "cues alone resolve a mention, and each counts once" {
  expect answers(mercury_entries(), [mercury("Its ORBIT is the solar system's smallest orbit.")])
    == [
      Resolution {
        id: "planet",
        evidence: 1.5,
        cues: [cue("solar system", 1, 0), cue("orbit", 0.5, 0)],
        runner_up: rival("element", 0),
      },
    ]
}

test "only whole words in one context are found, and not the mention's own name" {
  mentions = [mercury("Mercury: orbital, orbité, craters?! boiling"), mercury("point")]
  unknown = Resolution { rejected: "element", runner_up: rival("freddie", 0) }
  expect answers(mercury_entries(), mentions) == [unknown, unknown]
}

test "a cue is found as it's typeset" {
  expect answers(mercury_entries(), [mercury("Mercury\u{2019}s boil\u{ad}ing\u{2011}point")]) == [
    Resolution {
      id: "element",
      evidence: 1,
      cues: [cue("boiling point", 1, 0)],
      runner_up: rival("freddie", 0),
    },
  ]
}

fn three_contexts() -> List<Mention> {
  [mercury("a thermometer"), mercury("a crater"), mercury("crater and orbit")]
}

test "repeats pool their cues, and get one answer" {
  planet = Resolution {
    id: "planet",
    evidence: 1.5,
    cues: [cue("crater", 1, 1), cue("orbit", 0.5, 2)],
    runner_up: rival("element", 1),
  }

  expect answers(mercury_entries(), three_contexts()) == [planet, planet, planet]
}

test "popularity weighs a candidate's cues, but not its evidence" {
  var popular = mercury_entries()
  popular[1].popularity = 10
  element = Resolution {
    id: "element",
    evidence: 1,
    cues: [cue("thermometer", 1, 0)],
    runner_up: rival("planet", 1.5),
  }

  expect answers(popular, three_contexts()) == [element, element, element]
}

fn beside_copper_and_venus(context: Text?) -> List<Mention> {
  [mercury("in orbit"), Mention { text: "Copper" }, Mention { text: "Venus", context }]
}

fn planet_in_orbit(venus_at: Size) -> Resolution {
  Resolution {
    id: "planet",
    evidence: 1,
    supporters: [half_from("venus", venus_at)],
    cues: [cue("orbit", 0.5, 0)],
  }
}

test "cues add to the support from other mentions, but only for their own" {
  expect answers(mercury_entries(), beside_copper_and_venus(none)) == [
    Resolution { ..planet_in_orbit(2), runner_up: rival("element", 0) },
    Resolution { rejected: "copper" },
    Resolution { id: "venus", evidence: 0.5, supporters: [half_from("planet", 0)] },
  ]
}

test "a rejected winner lists its cues" {
  expect answers(mercury_entries(), beside_copper_and_venus(none), 1) == [
    Resolution {
      rejected: "planet",
      evidence: 0.5,
      cues: [cue("orbit", 0.5, 0)],
      runner_up: rival("element", 0),
    },
    Resolution { rejected: "copper" },
    Resolution { rejected: "venus" },
  ]
}

test "winners resolve if their cues and each other's support are enough together" {
  expect answers(mercury_entries(), beside_copper_and_venus("its orbit"), 1) == [
    Resolution { ..planet_in_orbit(2), runner_up: rival("element", 0) },
    Resolution { rejected: "copper" },
    Resolution {
      id: "venus",
      evidence: 1,
      supporters: [half_from("planet", 0)],
      cues: [cue("orbit", 0.5, 2)],
    },
  ]
}

test "each kind of a name has its own cues, supporters and runner-up" {
  singer = Mention { ..mercury("the singer"), kind: "person" }
  mentions = [singer, a("place", "Mercury"), a(none, "Mercury"), a("person", "Copper")]
  expect answers(mercury_entries(), mentions) == [
    Resolution { id: "freddie", evidence: 1, cues: [cue("singer", 1, 0)] },
    Resolution { rejected: "planet" },
    Resolution {
      id: "element",
      evidence: 0.5,
      supporters: [half_from("copper", 3)],
      runner_up: rival("freddie", 0),
    },
    Resolution { id: "copper", evidence: 0.5, supporters: [half_from("element", 2)] },
  ]
}

test "a pin has its own cues as evidence, whatever kind it's given" {
  pinned = Mention { ..mercury("the singer in orbit"), kind: "person", pin: "planet" }
  expect answers(mercury_entries(), [pinned, Mention { text: "Venus" }]) == [
    planet_in_orbit(1),
    Resolution { id: "venus", evidence: 0.5, supporters: [half_from("planet", 0)] },
  ]
}
