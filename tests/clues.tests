// Kinds and cues, as a user sees them.

import meanings { Catalog, Entry, Evidence, Mention, Resolution, RunnerUp, Supporter }

fn entries() -> List<Entry> {
  [
    Entry { id: "planet", aliases: ["Mercury"], links: ["planets"], kinds: ["place"] },
    Entry { id: "element", aliases: ["Mercury"], links: ["metals"], kinds: ["thing"] },
    Entry { id: "freddie", aliases: ["Mercury"], links: ["music"], kinds: ["person"] },
    Entry { id: "venus", aliases: ["Venus"], links: ["planets"], kinds: ["place"] },
    Entry { id: "copper", aliases: ["Copper"], links: ["metals"] },
  ]
}

fn answers(entries: [Entry], mentions: [Mention], required: Evidence = 0.01) -> List<Resolution> {
  meanings.resolve(Catalog.new(entries), mentions, required).map(resolution => resolution.value)
}

fn winners(entries: [Entry], mentions: [Mention]) -> List<Text> {
  answers(entries, mentions, 0).map(resolution => resolution.id else "?")
}

fn a(kind: Text?, text: Str) -> Mention { Mention { text, kind } }

test "a name has a meaning for each kind, and an entry without kinds fits any" {
  mentions = [a("person", "Mercury"), a("place", "Mercury"), a(none, "Mercury"), a("x", "Copper")]
  expect winners(entries(), mentions) == ["freddie", "planet", "element", "copper"]
}

test "kinds are compared exactly, and giving a name another kind is no evidence" {
  mentions = [a("place", "Venus"), a(none, "Venus"), a("person", "Venus"), a("Place", "Venus")]
  unknown = Resolution { rejected: "venus" }
  expect answers(entries(), mentions) == [unknown, unknown, Resolution {}, Resolution {}]
  expect winners(entries(), [a("", "Venus")]) == ["?"]
}

test "a pinned mention's kind is ignored, so it doesn't part it from its repeats" {
  pins = ["person", "thing"].map(kind => Mention { text: "Mercury", pin: "planet", kind })
  expect answers(entries(), pins) == [Resolution { id: "planet" }, Resolution { id: "planet" }]
}

test "entries that carry one name are rivals, whatever their kinds" {
  var related = entries()
  related[2].links.push("planets")
  place = each(a("place", "Mercury"), Mention { text: "Mercury", pin: "planet" })
  expect answers(related, [a("person", "Mercury"), place])[0] == Resolution { rejected: "freddie" }
}

test "a kind can leave two names with one candidate in common, which then supports itself" {
  georgias = [
    Entry { id: "country", aliases: ["Georgia", "Georgian"], kinds: ["country"] },
    Entry { id: "state", aliases: ["Georgia", "Georgian"], kinds: ["state"] },
  ]

  expect answers(georgias, [a("state", "Georgia"), a(none, "Georgian")])[1] == Resolution {
    id: "state",
    evidence: 1,
    supporters: [Supporter { id: "state", mention: 0, strength: 1 }],
    runner_up: RunnerUp { id: "country", evidence: 0 },
  }
}

test "popularity is measured against the most popular entry that fits the kind" {
  catalog = [
    Entry { id: "star", aliases: ["A"], popularity: 1000, kinds: ["person"] },
    Entry { id: "city", aliases: ["A"], popularity: 10, links: ["x", "y"], kinds: ["place"] },
    Entry { id: "village", aliases: ["A"], links: ["p", "q", "r"], kinds: ["place"] },
    Entry { id: "b", aliases: ["B"], links: ["x", "y", "p", "q", "r"] },
  ]

  expect winners(catalog, [a("place", "A"), a(none, "B")]) == ["city", "b"]
  expect winners(catalog, [a(none, "A"), a(none, "B")]) == ["village", "b"]
}
