// Documents in which several mentions have the same candidates, for test/growth.sh. Each function
// resolves one, and says whether the answers are right.

import meanings { Catalog, Entry, Mention }

// Many entries link to one, which is mentioned by each of its aliases.
pub fn country(alias_count: Size) -> Bool {
  aliases = List.filled_by(alias_count, at => "name {at}")
  entries = [Entry { id: "country", aliases }]
    + List.filled_by(5000, at => Entry { id: "e{at}", aliases: [], links: ["country"] })
  mentions = aliases.map(text => Mention { text })
  meanings.resolve(Catalog.new(entries), mentions).all(resolution => resolution.id == "country")
}
