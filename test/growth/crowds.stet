// Documents in which several mentions have the same candidates, for test/growth.sh. Each function
// resolves one, and says whether the answers are right.

import meanings { Catalog, Mention }
import ../catalogs { country, john_as, johns }

// A much-linked entry is mentioned by each of its aliases.
pub fn every_alias(alias_count: Size) -> Bool {
  entries = country(alias_count, 5000)
  mentions = entries[0].aliases.map(text => Mention { text })
  meanings.resolve(Catalog.new(entries), mentions).all(resolution => resolution.id == "country")
}

// Just one name is mentioned, with several kinds, and its many entries all have these links.
pub fn one_name(count: Size, kinds: Size, links: List<Text>) -> Bool {
  resolutions = meanings.resolve(Catalog.new(johns(count, links)), john_as(kinds))
  resolutions.all(resolution => resolution.rejected == "e0")
}
