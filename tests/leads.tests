// Required leads and close calls, as a user sees them.

import meanings { Entry, Evidence, Mention, Resolution }
import ./helpers { answers, cue, half_from, mercury, mercury_entries, rival }

fn entry(id: Str, alias: Str, links: List<Text>, cues: List<Text>) -> Entry {
  Entry { id, aliases: [alias], links, cues }
}

// The same winner and figures, as a close call.
fn too_close(resolved: Resolution) -> Resolution {
  Resolution { ..resolved, id: none, rejected: resolved.id, is_close_call: true }
}

fn by_thermometer(planet_has: Evidence) -> Resolution {
  Resolution {
    id: "element",
    evidence: 1,
    cues: [cue("thermometer", 1, 0)],
    runner_up: rival("planet", planet_has),
  }
}

test "a tie resolves unless some lead is required" {
  mentions = [mercury("a crater and a thermometer")]
  expect answers(mercury_entries(), mentions, lead: none) == [by_thermometer(1)]
  expect answers(mercury_entries(), mentions, lead: 0) == [by_thermometer(1)]
  expect answers(mercury_entries(), mentions, lead: 0.000001) == [too_close(by_thermometer(1))]
}

fn two_contexts() -> List<Mention> { [mercury("a thermometer"), mercury("crater and orbit")] }

test "exactly the required lead is enough" {
  planet = Resolution {
    id: "planet",
    evidence: 1.5,
    cues: [cue("crater", 1, 1), cue("orbit", 0.5, 1)],
    runner_up: rival("element", 1),
  }

  expect answers(mercury_entries(), two_contexts(), lead: 0.5) == [planet, planet]
  expect answers(mercury_entries(), two_contexts(), lead: 0.500001)
    == [too_close(planet), too_close(planet)]
}

test "popularity is no part of a lead, and a negative one lets the winner trail" {
  var popular = mercury_entries()
  popular[1].popularity = 10
  element = by_thermometer(1.5)
  expect answers(popular, two_contexts(), lead: none) == [element, element]
  expect answers(popular, two_contexts(), lead: -0.5) == [element, element]
  expect answers(popular, two_contexts(), lead: each(-0.499999, 0))
    == [too_close(element), too_close(element)]
}

test "a winner with too little evidence isn't a close call, and nor is a name with no candidate" {
  (required, is_close_call) = each((meanings.default_required_evidence, false), (Evidence(0), true))
  mentions = [Mention { text: "Mercury" }, Mention { text: "Pluto" }]
  expect answers(mercury_entries(), mentions, required, 0.25) == [
    Resolution { rejected: "element", runner_up: rival("freddie", 0), is_close_call },
    Resolution {},
  ]
}

test "a winner that had no rival needs no lead, and nor does a pin" {
  mention = mercury("a singer in orbit")
  expect answers(mercury_entries(), [Mention { ..mention, kind: "place" }], lead: 5)
    == [Resolution { id: "planet", evidence: 0.5, cues: [cue("orbit", 0.5, 0)] }]
  expect answers(mercury_entries(), [Mention { ..mention, pin: "element" }], lead: 5)
    == [Resolution { id: "element" }]
}

fn beside_venus() -> List<Mention> { [Mention { text: "Mercury" }, Mention { text: "Venus" }] }

test "a lead may come from another mention" {
  expect answers(mercury_entries(), beside_venus(), lead: 0.5) == [
    Resolution {
      id: "planet",
      evidence: 0.5,
      supporters: [half_from("venus", 1)],
      runner_up: rival("element", 0),
    },
    Resolution { id: "venus", evidence: 0.5, supporters: [half_from("planet", 0)] },
  ]
}

fn by_crater(element_has: Evidence) -> Resolution {
  Resolution {
    id: "planet",
    evidence: 1,
    cues: [cue("crater", 1, 0)],
    runner_up: rival("element", element_has),
  }
}

test "a pin's support for the runner-up narrows the lead" {
  mentions = [mercury("a crater"), Mention { text: "Copper", pin: "copper" }]
  copper = Resolution { id: "copper" }
  expect answers(mercury_entries(), mentions, lead: 0.5) == [by_crater(0.5), copper]
  expect answers(mercury_entries(), mentions, lead: 0.75) == [too_close(by_crater(0.5)), copper]
}

test "support from a winner with too little evidence counts when the runner-up is removed" {
  mentions = [mercury("a crater"), Mention { text: "Copper" }]
  copper = Resolution { rejected: "copper" }
  expect answers(mercury_entries(), mentions, lead: 0.5) == [by_crater(0), copper]
  expect answers(mercury_entries(), mentions, lead: 0.75) == [too_close(by_crater(0)), copper]
}

test "support from a winner with too little evidence doesn't narrow the lead at the end" {
  // The probe outlasts the element, so the planet leads by 1.5 when that's removed.
  messengers = [
    entry("probe", "Messenger", ["planet"], []),
    entry("app", "Messenger", [], ["chat", "phone"]),
  ]

  messenger = Mention { text: "Messenger", context: "chat by phone" }
  mentions = [mercury("a crater"), Mention { text: "Copper" }, messenger]
  expect answers(mercury_entries() + messengers, mentions, lead: 0.75)[..2]
    == [by_crater(0), Resolution { rejected: "copper" }]
}

test "only the runner-up is compared, even if an earlier rival has more evidence" {
  rivals = [
    Entry { id: "winner", aliases: ["A"], popularity: 10, cues: ["a1", "a2", "a3"] },
    Entry { id: "second", aliases: ["A"], popularity: 10, cues: ["b1", "b2"] },
    Entry { id: "obscure", aliases: ["A"], cues: ["c1", "c2", "c3"] },
  ]

  context = rivals.flat_map(each => each.cues).join(" ")
  resolution = answers(rivals, [Mention { text: "A", context }], lead: 1)[0]
  expect resolution.id == "winner" and resolution.evidence == 3
  expect resolution.runner_up == rival("second", 2)
}

test "a close call supports nobody, and stays one when it loses the winners that relied on it" {
  expect answers(mercury_entries(), beside_venus(), lead: 0.500001) == [
    Resolution { rejected: "planet", runner_up: rival("element", 0), is_close_call: true },
    Resolution { rejected: "venus" },
  ]
}

test "a close call lists the supporters that stand without it" {
  mentions = [Mention { text: "Mercury" }, Mention { text: "Venus", context: "its orbit" }]
  expect answers(mercury_entries(), mentions, lead: 0.75) == [
    Resolution {
      rejected: "planet",
      evidence: 0.5,
      supporters: [half_from("venus", 1)],
      runner_up: rival("element", 0),
      is_close_call: true,
    },
    Resolution { id: "venus", evidence: 0.5, cues: [cue("orbit", 0.5, 1)] },
  ]
}

// "Mercury" is element by a tie, and these are the meanings of "Lead".
fn beside_lead(senses: List<Entry>, context: Str, lead: Evidence?) -> Resolution {
  mentions = [mercury("a crater and a thermometer"), Mention { text: "Lead", context }]
  answers(mercury_entries().first_items(3).list() + senses, mentions, lead: lead)[1]
}

test "a winner whose lead came from a close call is one too" {
  senses = [
    entry("metal", "Lead", ["metals"], ["pipe", "solder"]),
    entry("leash", "Lead", [], ["dog"]),
  ]

  metal = Resolution {
    id: "metal",
    evidence: 2,
    cues: [cue("pipe", 1, 1), cue("solder", 1, 1)],
    runner_up: rival("leash", 1),
  }

  expect beside_lead(senses, "dog pipe solder", none).evidence == 2.5
  expect beside_lead(senses, "dog pipe solder", 1) == metal
  expect beside_lead(senses, "dog pipe solder", 1.25) == too_close(metal)
}

test "a close call stays one when its runner-up loses the support of another" {
  senses = [entry("metal", "Lead", ["metals"], []), entry("leash", "Lead", [], ["dog"])]
  leash = Resolution { id: "leash", evidence: 1, cues: [cue("dog", 1, 1)] }
  expect beside_lead(senses, "dog", 0) == Resolution { ..leash, runner_up: rival("metal", 0.5) }
  expect beside_lead(senses, "dog", 0.5) == Resolution { ..leash, runner_up: rival("metal", 0) }
  expect beside_lead(senses, "dog", 0.75)
    == too_close(Resolution { ..leash, runner_up: rival("metal", 0) })
}

fn between_venus_and_copper(context: Text?) -> List<Mention> {
  [Mention { text: "Venus" }, Mention { text: "Mercury", context }, Mention { text: "Copper" }]
}

test "an exact tie is a close call, even if the runner-up's supporter falls with it" {
  mentions = between_venus_and_copper(none)
  expect answers(mercury_entries(), mentions, lead: each(0.5, 0.000001)) == [
    Resolution { rejected: "venus" },
    Resolution { rejected: "element", runner_up: rival("planet", 0), is_close_call: true },
    Resolution { rejected: "copper" },
  ]

  expect answers(mercury_entries(), mentions, lead: each(none, 0)).map(each => each.id else "?")
    == ["?", "element", "copper"]
}

test "found cues count in the lead when the runner-up is removed, and just enough will do" {
  mentions = between_venus_and_copper("in orbit")
  planet = Resolution { cues: [cue("orbit", 0.5, 1)], runner_up: rival("element", 0) }
  expect answers(mercury_entries(), mentions, lead: 0.5) == [
    Resolution { id: "venus", evidence: 0.5, supporters: [half_from("planet", 1)] },
    Resolution { ..planet, id: "planet", evidence: 1, supporters: [half_from("venus", 0)] },
    Resolution { rejected: "copper" },
  ]

  expect answers(mercury_entries(), mentions, lead: 0.500001) == [
    Resolution { rejected: "venus" },
    Resolution { ..planet, rejected: "planet", evidence: 0.5, is_close_call: true },
    Resolution { rejected: "copper" },
  ]
}

test "popularity is no part of the lead when the runner-up is removed" {
  var popular = mercury_entries()
  popular[0].popularity = 10
  expect answers(popular, between_venus_and_copper(none), lead: 0.000001)[1]
    == Resolution { rejected: "planet", runner_up: rival("element", 0), is_close_call: true }
}

test "of two readings that tie, the mention that's decided first is a close call" {
  readings = [
    entry("planet", "Mercury", ["planets"], []),
    entry("venus", "Venus", ["planets"], []),
    entry("god", "Mercury", ["gods"], []),
    entry("goddess", "Venus", ["gods"], []),
  ]

  expect answers(readings, beside_venus(), lead: 0.5) == [
    Resolution { rejected: "god", runner_up: rival("planet", 0) },
    Resolution { rejected: "goddess", runner_up: rival("venus", 0), is_close_call: true },
  ]

  pinned = [Mention { text: "Mercury" }, Mention { text: "Venus", pin: "venus" }]
  planet = answers(readings, pinned, lead: 0.5)[0]
  expect planet.id == "planet" and planet.evidence == 0.5
}
