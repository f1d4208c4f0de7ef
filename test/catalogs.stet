// Catalogs that both large_inputs.stet and the documents in growth/ use.

import meanings { Entry, Mention }

// Each entry shares a link with its two neighbors, and their names' numbers are `stride` apart.
pub fn chain(size: Size, stride: Size) -> List<Entry> {
  List.filled_by(size, at => Entry {
    id: "e{at}",
    aliases: ["Name {at * stride % size}"],
    links: ["{at}", "{at + 1}"],
  })
}

// Many entries link to one, which comes first and has many aliases.
pub fn country(aliases: Size, towns: Size) -> List<Entry> {
  [Entry { id: "country", aliases: List.filled_by(aliases, at => "Name {at}") }]
    + List.filled_by(towns, at => Entry { id: "town {at}", aliases: [], links: ["country"] })
}

// Many entries have one name and these links.
pub fn johns(count: Size, links: List<Text>) -> List<Entry> {
  List.filled_by(count, at => Entry { id: "e{at}", aliases: ["John"], links })
}

// Mentions their name once with each of that many kinds.
pub fn john_as(kinds: Size) -> List<Mention> {
  List.filled_by(kinds, at => Mention { text: "John", kind: "kind {at}" })
}
