// Finds which of a document's entries are related to one. It never compares two that have no link
// in common.
//
// Each entry is filed under just one of its names, and a search skips those that are filed under
// the name that it's for. That's only a shortcut, for a name with thousands of meanings that share
// a link. A meaning that's filed under another name is still found, and support.stet rules it out.

import ./candidates { Candidate, CandidateIndex, is_running }
import ./catalog { Catalog, EntryIndex, Evidence, Link, is_rising }
import ./contests { Contest, ContestIndex, has_right_candidates }
import ./twins { Twins }

// Stands for one of a document's names.
pub type NameNumber = Size

// One of the document's entries, with its first candidate. It's filed under that one's name.
pub data Member { entry: EntryIndex, first: CandidateIndex, filed_under: NameNumber }

// The entries that hold each link. An entry is here once, however many mentions it may be the
// meaning of.
pub type Holders {
  pub readonly catalog: read Catalog,
  // The number of each contest's name.
  pub readonly names: List<NameNumber>,
  // These are in order of name, so a link's holders that are filed together are side by side.
  pub readonly members: List<Member>,
  // These are positions in the members.
  by_link: Map<Link, List<Size>>,
}
  claim @members.sorted((a, b) => a.filed_under < b.filed_under)
  claim holders_have_links(@catalog, @members, @by_link)
  claim links_have_holders(@catalog, @members, @by_link)

pub fn Holders.new(
  catalog: Catalog,
  contests: [Contest],
  candidates: [Candidate],
  twins: Twins,
) -> Holders {
  from catalog
  proved require twins.are_for(candidates)
  proved require every contest in contests { has_right_candidates(catalog, contest) }
  proved require every candidate in candidates { is_running(candidate, contests) }
  claim identical(result.catalog, catalog) and result.are_for(contests, candidates)

  names = number_names(contests, candidates)
  members = list_members(candidates, twins, names)
  by_link = index_holders(catalog, members)
  Holders { catalog, names, members, by_link }
}

// The numbers follow the candidates' order, so that offers mostly do too, and are quick to sort.
fn number_names(contests: [Contest], candidates: [Candidate]) -> List<NameNumber> {
  claim are_name_numbers(contests, result)

  var firsts = Map<Str, CandidateIndex>()
  for index, candidate in candidates {
    invariant every name, first in firsts {
      first < candidates.size and contests.get(candidates[first].contest)?.name == name
    }

    _ = firsts.get_or_insert(contests[candidate.contest].name, index)
  }

  // A name with no candidate gets a number that no other has.
  List.filled_by(contests.size, index => {
    firsts.get(contests[index].name) else (candidates.size + index)
  })
}

fn list_members(candidates: [Candidate], twins: Twins, names: [NameNumber]) -> List<Member> {
  proved require twins.are_for(candidates)
  claim are_members(candidates, names, result)
    and result.sorted((a, b) => a.filed_under < b.filed_under)

  var members = List<Member>()
  for index, candidate in candidates {
    invariant are_members(candidates[..index], names, members)

    if twins.spans[index].start != index { continue }
    members.push(Member {
      entry: candidate.entry,
      first: index,
      filed_under: names[candidate.contest],
    })
  }

  members.sort_by_int(member => member.filed_under)
  members
}

fn index_holders(catalog: Catalog, members: [Member]) -> Map<Link, List<Size>> {
  claim holders_have_links(catalog, members, result)
  claim links_have_holders(catalog, members, result)

  var holders = Map<Link, List<Size>>()
  for index, member in members {
    invariant holders_have_links(catalog, members[..index], holders)
    invariant links_have_holders(catalog, members[..index], holders)

    links = catalog.links(member.entry)
    for at, link in links {
      invariant holders_have_links(catalog, members[..index + 1], holders)
      invariant links_have_holders(catalog, members[..index], holders)
      invariant every done in 0..at { is_holder(holders, links[done], index) }
      invariant every later in at..links.size { not is_holder(holders, links[later], index) }

      holders.get_or_insert(link, []).push(index)
    }
  }

  holders
}

// Returns the positions of the members that are related to the entry, each with its relatedness.
// Those that are filed under the contest's name are left out, and cost no time.
pub fn Holders.related_to(self, entry: EntryIndex, contest: ContestIndex) -> Map<Size, Evidence> {
  claim every index, strength in result { index < @members.size and strength > 0 }
  claim every index, member in @members {
    (result.get(index) else 0).units
      == if member.filed_under == @names[contest] {
        0
      } else {
        @catalog.shared_worth(entry, member.entry)
      }
  }

  var related = Map<Size, Evidence>()
  name = @names[contest]
  links = @catalog.links(entry)
  for done, link in links {
    invariant every index, strength in related { index < @members.size and strength > 0 }
    invariant every index, member in @members {
      (related.get(index) else 0).units
        == if member.filed_under == name {
          0
        } else {
          @catalog.worth_to(member.entry, links[..done])
        }
    }

    worth = @catalog.worth(link)
    if worth == 0 { continue }
    holders = @by_link.get(link) else continue
    (before, after) = around(holders, @members, name)
    prove every index, member in @members {
      holders.has(index) == @catalog.links_of(member.entry).has(link)
    }

    add_worth(before, worth, edit related)
    add_worth(after, worth, edit related)
  }

  related
}

// Returns the holders that come before those filed under this name, and the ones that come after
// them.
fn around(holders: [Size], members: [Member], name: NameNumber) -> ([Size], [Size]) {
  proved require is_rising(holders) and members.sorted((a, b) => a.filed_under < b.filed_under)
  proved require every index in holders { index < members.size }
  claim is_rising(result.0) and is_rising(result.1)
  claim every index: Size {
    result.0.has(index) == (holders.has(index) and members[index].filed_under < name)
      and result.1.has(index) == (holders.has(index) and members[index].filed_under > name)
  }

  start = holders.partition_point(index => members[index].filed_under < name)
  end = holders.partition_point(index => members[index].filed_under <= name)
  (holders[..start], holders[end..])
}

fn add_worth(holders: [Size], worth: Evidence, edit related: Map<Size, Evidence>) {
  proved require is_rising(holders)
  claim every index: Size {
    related.get(index)?.units
      == if holders.has(index) {
        ((old related).get(index) else 0).units + worth.units
      } else {
        (old related).get(index)?.units
      }
  }

  for at, holder in holders {
    invariant every index: Size {
      related.get(index)?.units
        == if holders[..at].has(index) {
          ((old related).get(index) else 0).units + worth.units
        } else {
          (old related).get(index)?.units
        }
    }

    related.get_or_insert(holder, 0) += worth
  }
}

// The claims are written in terms of these definitions.

// Whether the members are the candidates' entries, and each carries the name that it's filed under.
pub spec fn Holders.are_for(self, contests: [Contest], candidates: [Candidate]) -> Bool {
  opaque

  @names.size == contests.size
    and are_members(candidates, @names, @members)
    and every index, contest in contests {
      every member in @members {
        member.filed_under != @names[index] or @catalog.has_name(member.entry, contest.name)
      }
    }
}

// Whether each entry that has a candidate is a member once, under the name of one of its own.
spec fn are_members(candidates: [Candidate], names: [NameNumber], members: [Member]) -> Bool {
  members.all_distinct(member => member.entry)
    and (every member in members {
      candidates.get(member.first) is some(candidate)
        and candidate.entry == member.entry
        and names.get(candidate.contest) == member.filed_under
    })
    and every candidate in candidates {
      any member in members { member.entry == candidate.entry }
    }
}

// Whether contests only share a number if they share a name.
spec fn are_name_numbers(contests: [Contest], names: [NameNumber]) -> Bool {
  opaque

  names.size == contests.size and every a, one in contests {
    every b, other in contests { names[a] != names[b] or one.name == other.name }
  }
}

spec fn holders_have_links(
  catalog: Catalog,
  members: [Member],
  holders: Map<Link, List<Size>>,
) -> Bool {
  every link, indexes in holders {
    is_rising(indexes) and every index in indexes {
      index < members.size and catalog.links_of(members[index].entry).has(link)
    }
  }
}

spec fn links_have_holders(
  catalog: Catalog,
  members: [Member],
  holders: Map<Link, List<Size>>,
) -> Bool {
  every index, member in members {
    every link in catalog.links_of(member.entry) { is_holder(holders, link, index) }
  }
}

spec fn is_holder(holders: Map<Link, List<Size>>, link: Link, index: Int) -> Bool {
  holders.get(link) is some(indexes) and any each in indexes { each == index }
}
