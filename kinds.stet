// Narrows a name's candidates to those that fit the kind that a mention expects.

import ./catalog { Catalog, EntryIndex }

// The entries that carry one name. They're grouped once, so that a name with many entries can be
// given many kinds.
pub type KindIndex { by_kind: Map<Text, Set<EntryIndex>>, without_kinds: Set<EntryIndex> }

pub fn KindIndex.new(catalog: Catalog, name: Text) -> KindIndex {
  claim result.is_for(catalog, name)

  var by_kind = Map<Text, Set<EntryIndex>>(), without_kinds = Set<EntryIndex>()
  for entry in catalog.carriers(name) {
    kinds = catalog.records[entry].kinds
    if kinds.is_empty() { without_kinds.add(entry) }
    for kind in kinds { by_kind.get_or_insert(kind, Set()).add(entry) }
  }

  KindIndex { by_kind, without_kinds }
}

// Returns the entries that list this kind, or list none.
pub fn KindIndex.fitting(self, kind: Text) -> List<EntryIndex> {
  claim result.all_distinct(entry => entry)
  claim every entry: EntryIndex { result.has(entry) == @has(kind, entry) }

  listing = @by_kind.get(kind) else return @without_kinds.keys()
  listing.union(@without_kinds).keys()
}

// The claims are written in terms of these definitions.

pub spec fn KindIndex.has(self, kind: Text, entry: EntryIndex) -> Bool {
  @without_kinds.has(entry) or (@by_kind.get(kind) is some(listing) and listing.has(entry))
}

pub spec fn KindIndex.is_for(self, catalog: Catalog, name: Text) -> Bool {
  every kind: Text {
    every entry: EntryIndex {
      @has(kind, entry) == (catalog.has_name(entry, name) and catalog.fits(entry, kind))
    }
  }
}
