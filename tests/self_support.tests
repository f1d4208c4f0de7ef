// An entry's support for itself, where a mention's context favors another, as a user sees it.

import meanings { Entry, Mention, Resolution, RunnerUp }
import ./helpers { answers, figures, mercury_entries }

fn manchesters() -> List<Entry> {
  [
    Entry { id: "city", aliases: ["Manchester"], cues: ["mayor", "rain"] },
    Entry {
      id: "club",
      aliases: ["Manchester", "Manchester United"],
      links: ["football", "league", "cup"],
      cues: ["goal"],
    },
  ]
}

fn beside_the_club(context: Text?) -> List<Mention> {
  [Mention { text: "Manchester", context }, Mention { text: "Manchester United" }]
}

test "a longer name doesn't overrule a mention's context" {
  resolutions = answers(manchesters(), beside_the_club("The mayor spoke in the rain"))
  expect figures(resolutions) == [("city", 2), ("?", 0)]
  expect resolutions[0].runner_up == RunnerUp { id: "club", evidence: 0 }
  expect resolutions[1] == Resolution { rejected: "club" }
}

test "an entry still supports itself if no other candidate's cues total more" {
  expect figures(answers(manchesters(), beside_the_club("a goal in the rain")))
    == [("club", 5), ("club", 4)]
  expect figures(answers(manchesters(), beside_the_club(none))) == [("club", 4), ("club", 4)]
}

test "other support can outweigh a context, whose candidate counts even once it's removed" {
  var entries = manchesters() + [Entry { id: "rovers", aliases: ["Rovers"] }]
  entries[2].links = ["football", "league", "cup"]
  resolutions = answers(entries, beside_the_club("in the rain") + [Mention { text: "Rovers" }])
  expect figures(resolutions) == [("club", 1.5), ("club", 1.5), ("rovers", 1.5)]
}

test "a kind that leaves one candidate in common doesn't overrule a context" {
  names: List<Text> = ["Lincoln", "Abraham Lincoln"]
  lincolns = [
    Entry { id: "city", aliases: ["Lincoln"], kinds: ["place"], cues: ["Nebraska"] },
    Entry { id: "president", aliases: names, kinds: ["person"] },
    Entry { id: "ship", aliases: names, links: ["navy", "carriers"] },
  ]

  resolutions = answers(lincolns, [
    Mention { text: "Lincoln", kind: "place", context: "Lincoln, Nebraska" },
    Mention { text: "Abraham Lincoln" },
  ])

  expect figures(resolutions) == [("city", 1), ("?", 0)]
  expect resolutions[0].runner_up == RunnerUp { id: "ship", evidence: 0 }
  expect resolutions[1].rejected == "president"
}

fn beside_a_pin(context: Text?, pins_context: Text? = none) -> List<Resolution> {
  pinned = Mention { text: "Mercury", pin: "planet", context: pins_context }
  answers(mercury_entries(), [pinned, Mention { text: "Mercury", context }])
}

test "a pin doesn't overrule another mention's context" {
  resolutions = beside_a_pin("a thermometer")
  expect figures(resolutions) == [("planet", 0), ("element", 1)]
  expect resolutions[1].runner_up?.id == "freddie"
}

test "a pin still settles a mention without a context, whatever its own context says" {
  expect figures(beside_a_pin(none, each(none, "a thermometer")))
    == [("planet", 1.5), ("planet", 1.5)]
}
