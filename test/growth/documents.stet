// Documents whose entries, aliases, links, mentions and related pairs are all in proportion to
// `size`, for test/growth.sh. Each function resolves one, and says whether the answers are right.

import meanings { Catalog, Entry, Evidence, Mention }
import ../catalogs { chain }

fn mention_names(count: Size) -> List<Mention> {
  List.filled_by(count, name => Mention { text: "name {name}" })
}

fn ids(entries: [Entry], mentions: [Mention], required: Evidence) -> List<Text?> {
  meanings.resolve(Catalog.new(entries), mentions, required).map(resolution => resolution.id)
}

// Each winner needs both of its neighbors. The first is pinned, so they fall from the last one.
pub fn falling_winners(size: Size) -> Bool {
  var mentions = mention_names(size)
  mentions[0].pin = "e0"
  ids(chain(size, 1), mentions, 1).filter(id => id is not none) == ["e0"]
}

// Two names have many meanings, each of which is related to one meaning of the other name.
pub fn many_rivals(size: Size) -> Bool {
  entries = List.filled_by(size, at => Entry {
    id: "e{at}",
    aliases: ["name {at % 2}"],
    links: ["{at / 2}"],
  })

  ids(entries, mention_names(2), 0.5) == ["e0", "e1"]
}

// Two names have many meanings in common, which are their least popular.
pub fn shared_rivals(size: Size) -> Bool {
  entries = List.filled_by(size, at => if at % 3 == 2 {
    Entry { id: "e{at}", aliases: ["name 0", "name 1"] }
  } else {
    Entry { id: "e{at}", aliases: ["name {at % 3}"], popularity: 1 }
  })

  ids(entries, mention_names(2), 0) == ["e0", "e1"]
}

// One entry has many aliases, and is related to all the others.
pub fn many_aliases(size: Size) -> Bool {
  hub = Entry {
    id: "hub",
    aliases: List.filled_by(size, at => "name {size + at}"),
    links: List.filled_by(size, at => "{at}"),
  }

  others =
    List.filled_by(size, at => Entry { id: "e{at}", aliases: ["name {at}"], links: ["{at}"] })
  not ids(others + [hub], mention_names(size + 1), 0.5).has(none)
}

// Each winner needs both of its neighbors and the hub for its lead, so one becomes a close call in
// each round. Each time, the hub's winner and runner-up lose the same support, and it keeps its
// lead.
pub fn close_calls(size: Size) -> Bool {
  var entries = List<Entry>()
  for at in 0..size {
    links: List<Text> = ["{at}", "{at + 1}", "hub {at}", "rival hub {at}"]
    entries.push(Entry { id: "e{at}", aliases: ["name {at}"], links })
    entries.push(Entry { id: "rival {at}", aliases: ["name {at}"] })
  }

  for id in ["hub", "rival hub"] {
    links = List.filled_by(size, at => "{id} {at}")
    entries.push(Entry { id, aliases: ["hub"], links, cues: ["{id} cue", "{id} clue"] })
  }

  var mentions = mention_names(size) + [Mention { text: "hub", context: "hub cue, hub clue" }]
  mentions[0].pin = "e0"
  resolutions = meanings.resolve(Catalog.new(entries), mentions, required_lead: 1.5)
  resolutions[1..size].all(resolution => resolution.is_close_call) and resolutions[size].id == "hub"
}
