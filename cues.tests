import ./catalog { Entry }
import ./contests { gather }

fn catalog() -> Catalog {
  Catalog.new([
    Entry { id: "city", aliases: ["New York"], cues: ["subway", "York", "New York Times", "big"] },
    Entry { id: "state", aliases: ["New York"], cues: ["new-york", "Albany", "big", "york new"] },
    Entry { id: "tube", aliases: ["Tube"], cues: ["subway", "London"] },
  ])
}

fn sightings(mentions: List<Mention>) -> List<Sightings> {
  find_cues(catalog(), mentions, gather(catalog(), mentions))
}

fn new_york(context: Text?) -> Mention { Mention { text: "New York", context } }

test "a contest pools its contexts, and notes the first mention that has each cue" {
  found = sightings([new_york(none), new_york("Albany"), new_york("a big subway, Albany, London")])
  expect found == [Map.of_pairs([("albany", 1), ("big", 2), ("subway", 2)])]
}

test "a cue that's in the mention's own name is never found, but one that has more is" {
  expect sightings([new_york("The New York Times")]) == [Map.of_pairs([("new york times", 0)])]
  expect sightings([new_york("Times")]) == [Sightings()]
}

test "a context counts only for its own mention and that one's repeats" {
  other = each(
    Mention { text: "Tube" },
    Mention { text: "New York", kind: "place" },
    Mention { text: "New York", pin: "city" },
  )

  expect sightings([other, new_york("subway")]) == [Sightings(), Map.of_pairs([("subway", 1)])]
}

test "an entry's found cues come with the most valuable first, and then by text" {
  found = sightings([new_york("Albany"), new_york("the big subway in the New York Times")])[0]
  expect found_worth(catalog(), 0, found) == 2
  expect list_found(catalog(), 0, found) == [
    FoundCue { text: "new york times", worth: 1, mention: 1 },
    FoundCue { text: "big", worth: 0.5, mention: 1 },
    FoundCue { text: "subway", worth: 0.5, mention: 1 },
  ]
}
