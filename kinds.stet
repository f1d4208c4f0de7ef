// Narrows a name's candidates to those that fit the kind that a mention expects.

import ./catalog { Catalog, EntryIndex }

// The entries that carry one name. They're grouped once, so that a name with many entries can be
// given many kinds.
pub type KindIndex { by_kind: Map<Text, Set<EntryIndex>>, without_kinds: Set<EntryIndex> }

pub fn KindIndex.new(catalog: Catalog, name: Text) -> KindIndex {
  claim result.is_for(catalog, name)

  var by_kind = Map<Text, Set<EntryIndex>>(), without_kinds = Set<EntryIndex>()
  carriers = catalog.carriers(name)
  for at, entry in carriers {
    invariant every each: EntryIndex {
      without_kinds.has(each)
        == (carriers[..at].has(each) and catalog.records[each].kinds.is_empty())
    }

    invariant every kind: Text {
      every each: EntryIndex {
        is_under(by_kind, kind, each)
          == (carriers[..at].has(each) and catalog.records[each].kinds.has(kind))
      }
    }

    kinds = catalog.records[entry].kinds
    if kinds.is_empty() { without_kinds.add(entry) }
    spec before = by_kind
    for done, kind in kinds {
      invariant every other: Text {
        every each: EntryIndex {
          is_under(by_kind, other, each)
            == (is_under(before, other, each) or (each == entry and kinds[..done].has(other)))
        }
      }

      by_kind.get_or_insert(kind, Set()).add(entry)
    }
  }

  KindIndex { by_kind, without_kinds }
}

// Returns the entries that list this kind, or list none.
pub fn KindIndex.fitting(self, kind: Text) -> List<EntryIndex> {
  claim result.all_distinct(entry => entry)
  claim every entry: EntryIndex { result.has(entry) == @has(kind, entry) }

  listing = @by_kind.get(kind) else return @without_kinds.keys()
  listing.union(@without_kinds).keys()
}

// The claims are written in terms of these definitions.

pub spec fn KindIndex.has(self, kind: Text, entry: EntryIndex) -> Bool {
  @without_kinds.has(entry) or is_under(@by_kind, kind, entry)
}

spec fn is_under(by_kind: Map<Text, Set<EntryIndex>>, kind: Text, entry: EntryIndex) -> Bool {
  by_kind.get(kind) is some(listing) and listing.has(entry)
}

pub spec fn KindIndex.is_for(self, catalog: Catalog, name: Text) -> Bool {
  every kind: Text {
    every entry: EntryIndex {
      @has(kind, entry) == (catalog.has_name(entry, name) and catalog.fits(entry, kind))
    }
  }
}
