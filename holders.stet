// Finds which of a document's entries are related to one, and never compares two that have no link
// in common.

import ./catalog { Catalog, EntryIndex, Evidence, Link, is_rising }
import ./support { CandidateIndex }

// One of the document's entries, with its candidate in each contest that it's in.
pub data Member { entry: EntryIndex, candidates: List<CandidateIndex> }

// The entries that hold each link. An entry is here once, however many mentions it may be the
// meaning of.
pub type Holders {
  pub readonly catalog: read Catalog,
  pub readonly members: List<Member>,
  // These are positions in the members.
  by_link: Map<Link, List<Size>>,
}
  claim holders_have_links(@catalog, @members, @by_link)
  claim links_have_holders(@catalog, @members, @by_link)

pub fn Holders.new(catalog: Catalog, take members: List<Member>) -> Holders {
  claim identical(result.catalog, catalog) and result.members == old members

  by_link = index_holders(catalog, members)
  Holders { catalog, members, by_link }
}

fn index_holders(catalog: Catalog, members: [Member]) -> Map<Link, List<Size>> {
  claim holders_have_links(catalog, members, result)
  claim links_have_holders(catalog, members, result)

  var holders = Map<Link, List<Size>>()
  for index, member in members {
    invariant holders_have_links(catalog, members[..index], holders)
    invariant links_have_holders(catalog, members[..index], holders)

    links = catalog.links(member.entry)
    for at, link in links {
      invariant holders_have_links(catalog, members[..index + 1], holders)
      invariant links_have_holders(catalog, members[..index], holders)
      invariant every done in 0..at { is_holder(holders, links[done], index) }
      invariant every later in at..links.size { not is_holder(holders, links[later], index) }

      holders.get_or_insert(link, []).push(index)
    }
  }

  holders
}

// Returns the positions of the members that are related to the entry, each with its relatedness.
pub fn Holders.related_to(self, entry: EntryIndex) -> Map<Size, Evidence> {
  claim every index, strength in result { index < @members.size and strength > 0 }
  claim every index, member in @members {
    (result.get(index) else 0).units == @catalog.shared_worth(entry, member.entry)
  }

  var related = Map<Size, Evidence>()
  links = @catalog.links(entry)
  for done, link in links {
    invariant every index, strength in related { index < @members.size and strength > 0 }
    invariant every index, member in @members {
      (related.get(index) else 0).units == @catalog.worth_to(member.entry, links[..done])
    }

    worth = @catalog.worth(link)
    if worth == 0 { continue }
    holders = @by_link.get(link) else continue
    spec before = related
    for at, holder in holders {
      invariant every index, strength in related { index < @members.size and strength > 0 }
      invariant every index in 0..@members.size {
        (related.get(index) else 0).units
          == (before.get(index) else 0).units
            + if holders[..at].has(index) { worth.units } else { 0 }
      }

      related.get_or_insert(holder, 0) += worth
    }
  }

  related
}

// The claims are written in terms of these definitions.

spec fn holders_have_links(
  catalog: Catalog,
  members: [Member],
  holders: Map<Link, List<Size>>,
) -> Bool {
  every link, indexes in holders {
    is_rising(indexes) and every index in indexes {
      index < members.size and catalog.links_of(members[index].entry).has(link)
    }
  }
}

spec fn links_have_holders(
  catalog: Catalog,
  members: [Member],
  holders: Map<Link, List<Size>>,
) -> Bool {
  every index, member in members {
    every link in catalog.links_of(member.entry) { is_holder(holders, link, index) }
  }
}

spec fn is_holder(holders: Map<Link, List<Size>>, link: Link, index: Int) -> Bool {
  holders.get(link) is some(indexes) and any each in indexes { each == index }
}
