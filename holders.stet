// Finds which of a document's entries are related to one. It never compares two that have no link
// in common, and passes over the meanings of the name that it's asked about.

import ./candidates { CandidateIndex }
import ./catalog { Catalog, EntryIndex, Evidence, Link, is_rising }
import ./support { NameNumber }

// One of the document's entries, with one of its names there, and its candidate in each contest
// that it's in.
pub data Member { entry: EntryIndex, name: NameNumber, candidates: List<CandidateIndex> }

// The entries that hold each link. An entry is here once, however many mentions it may be the
// meaning of.
pub type Holders {
  pub readonly catalog: read Catalog,
  // These are in order of name, so a link's holders with one name are side by side.
  pub readonly members: List<Member>,
  // These are positions in the members.
  by_link: Map<Link, List<Size>>,
}
  claim @members.sorted((a, b) => a.name < b.name)
  claim holders_have_links(@catalog, @members, @by_link)
  claim links_have_holders(@catalog, @members, @by_link)

pub fn Holders.new(catalog: Catalog, take members: List<Member>) -> Holders {
  claim identical(result.catalog, catalog) and is_permutation(result.members, old members)

  members.sort_by_int(member => member.name)
  by_link = index_holders(catalog, members)
  Holders { catalog, members, by_link }
}

fn index_holders(catalog: Catalog, members: [Member]) -> Map<Link, List<Size>> {
  claim holders_have_links(catalog, members, result)
  claim links_have_holders(catalog, members, result)

  var holders = Map<Link, List<Size>>()
  for index, member in members {
    invariant holders_have_links(catalog, members[..index], holders)
    invariant links_have_holders(catalog, members[..index], holders)

    links = catalog.links(member.entry)
    for at, link in links {
      invariant holders_have_links(catalog, members[..index + 1], holders)
      invariant links_have_holders(catalog, members[..index], holders)
      invariant every done in 0..at { is_holder(holders, links[done], index) }
      invariant every later in at..links.size { not is_holder(holders, links[later], index) }

      holders.get_or_insert(link, []).push(index)
    }
  }

  holders
}

// Returns the positions of the members that are related to the entry, each with its relatedness.
// Those with this name are left out, and cost no time.
pub fn Holders.related_to(self, entry: EntryIndex, name: NameNumber) -> Map<Size, Evidence> {
  claim every index, strength in result { index < @members.size and strength > 0 }
  claim every index, member in @members {
    (result.get(index) else 0).units
      == if member.name == name { 0 } else { @catalog.shared_worth(entry, member.entry) }
  }

  var related = Map<Size, Evidence>()
  links = @catalog.links(entry)
  for done, link in links {
    invariant every index, strength in related { index < @members.size and strength > 0 }
    invariant every index, member in @members {
      (related.get(index) else 0).units
        == if member.name == name { 0 } else { @catalog.worth_to(member.entry, links[..done]) }
    }

    worth = @catalog.worth(link)
    if worth == 0 { continue }
    holders = @by_link.get(link) else continue
    (before, after) = around(holders, @members, name)
    prove every index, member in @members {
      holders.has(index) == @catalog.links_of(member.entry).has(link)
    }

    add_worth(before, worth, edit related)
    add_worth(after, worth, edit related)
  }

  related
}

// Returns the holders that come before those with this name, and the ones that come after them.
fn around(holders: [Size], members: [Member], name: NameNumber) -> ([Size], [Size]) {
  proved require is_rising(holders) and members.sorted((a, b) => a.name < b.name)
  proved require every index in holders { index < members.size }
  claim is_rising(result.0) and is_rising(result.1)
  claim every index: Size {
    result.0.has(index) == (holders.has(index) and members[index].name < name)
      and result.1.has(index) == (holders.has(index) and members[index].name > name)
  }

  start = holders.partition_point(index => members[index].name < name)
  end = holders.partition_point(index => members[index].name <= name)
  (holders[..start], holders[end..])
}

fn add_worth(holders: [Size], worth: Evidence, edit related: Map<Size, Evidence>) {
  proved require is_rising(holders)
  claim every index: Size {
    related.get(index)?.units
      == if holders.has(index) {
        ((old related).get(index) else 0).units + worth.units
      } else {
        (old related).get(index)?.units
      }
  }

  for at, holder in holders {
    invariant every index: Size {
      related.get(index)?.units
        == if holders[..at].has(index) {
          ((old related).get(index) else 0).units + worth.units
        } else {
          (old related).get(index)?.units
        }
    }

    related.get_or_insert(holder, 0) += worth
  }
}

// The claims are written in terms of these definitions.

spec fn holders_have_links(
  catalog: Catalog,
  members: [Member],
  holders: Map<Link, List<Size>>,
) -> Bool {
  every link, indexes in holders {
    is_rising(indexes) and every index in indexes {
      index < members.size and catalog.links_of(members[index].entry).has(link)
    }
  }
}

spec fn links_have_holders(
  catalog: Catalog,
  members: [Member],
  holders: Map<Link, List<Size>>,
) -> Bool {
  every index, member in members {
    every link in catalog.links_of(member.entry) { is_holder(holders, link, index) }
  }
}

spec fn is_holder(holders: Map<Link, List<Size>>, link: Link, index: Int) -> Bool {
  holders.get(link) is some(indexes) and any each in indexes { each == index }
}
