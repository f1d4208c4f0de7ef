// Documents in which several mentions have the same candidates, for test/growth.sh. Each function
// resolves one, and says whether the answers are right.

import meanings { Catalog, Entry, Mention }

// Many entries link to one, which is mentioned by each of its aliases.
pub fn country(alias_count: Size) -> Bool {
  aliases = List.filled_by(alias_count, at => "name {at}")
  entries = [Entry { id: "country", aliases }]
    + List.filled_by(5000, at => Entry { id: "e{at}", aliases: [], links: ["country"] })
  mentions = aliases.map(text => Mention { text })
  meanings.resolve(Catalog.new(entries), mentions).all(resolution => resolution.id == "country")
}

// Many entries have one name and these links, and just that name is mentioned, with several kinds.
pub fn johns(count: Size, kinds: Size, links: List<Text>) -> Bool {
  entries = List.filled_by(count, at => Entry { id: "e{at}", aliases: ["John"], links })
  mentions = List.filled_by(kinds, at => Mention { text: "John", kind: "kind {at}" })
  meanings.resolve(Catalog.new(entries), mentions).all(resolution => resolution.rejected == "e0")
}
