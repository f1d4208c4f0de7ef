// Works out which of a document's candidates support each other, and how strongly.

import ./candidates {
  Candidate, CandidateIndex, are_all_listed, comes_before, differ_only_in_kind, is_running,
  list_candidates,
}
import ./catalog { Catalog, EntryIndex, Evidence, is_rising, relatedness_is_mutual }
import ./contests { Contest, ContestIndex, has_right_candidates }
import ./cues { Sightings, exact_found_worth, find_outweighed, found_worth, is_outweighed }
import ./holders { Holders, Member }

pub data Offer { from: CandidateIndex, strength: Evidence }

type ContestPair = (ContestIndex, ContestIndex)

fn pair_of(a: ContestIndex, b: ContestIndex) -> ContestPair { (min(a, b), max(a, b)) }

// Stands for one of a document's names.
pub type NameNumber = Size

// Each entry's candidates, in the graph's order.
type ByEntry = Map<EntryIndex, List<CandidateIndex>>

pub type Graph {
  pub readonly catalog: read Catalog,
  pub readonly contests: List<Contest>,
  // The cues that were found for each contest.
  pub readonly sightings: List<Sightings>,
  // These are in the order that `list_candidates` gives them.
  pub readonly candidates: List<Candidate>,
  by_entry: ByEntry,
  // The number of each contest's name.
  names: List<NameNumber>,
  holders: Holders,
  // The candidates that each two contests have in common, unless they differ only in kind.
  overlaps: Map<ContestPair, List<EntryIndex>>,
  // For each contest, the candidates whose found cues total less than a rival's.
  outweighed: List<Set<EntryIndex>>,
}
  claim every contest in @contests { has_right_candidates(@catalog, contest) }
  claim every candidate in @candidates { is_running(candidate, @contests) }
  claim are_all_listed(@contests, @candidates) and @candidates.all_distinct(each => each)
  claim @candidates.sorted((a, b) => comes_before(@catalog, @contests, a, b))
  claim are_by_entry(@candidates, @by_entry) and are_by_name(@contests, @candidates, @by_entry)
  claim are_name_numbers(@contests, @names)
  claim identical(@holders.catalog, @catalog) and are_members(@candidates, @names, @holders.members)
  claim overlaps_are_shared(@candidates, @overlaps)
    and overlaps_are_complete(@contests, @candidates, @candidates.size, @overlaps)
  claim are_outweighed(@catalog, @contests, @sightings, @outweighed)

pub fn Graph.new(
  catalog: Catalog,
  take contests: List<Contest>,
  take sightings: List<Sightings>,
) -> Graph {
  proved require every contest in contests { has_right_candidates(catalog, contest) }
  claim identical(result.catalog, catalog) and result.contests == old contests
  claim identical(result.sightings, old sightings)

  candidates = list_candidates(catalog, contests)
  by_entry = index_by_entry(candidates)
  proof ties_go_by_name(catalog, contests, candidates, by_entry)
  names = number_names(contests, candidates)
  holders = index_members(catalog, candidates, names, by_entry)
  overlaps = index_overlaps(contests, candidates, by_entry)
  outweighed = List.filled_by(contests.size, index => {
    find_outweighed(catalog, contests[index].candidates, sightings[index])
  })

  Graph { catalog, contests, sightings, candidates, by_entry, names, holders, overlaps, outweighed }
}

fn index_by_entry(candidates: [Candidate]) -> ByEntry {
  claim are_by_entry(candidates, result)

  var by_entry = ByEntry()
  for index, candidate in candidates {
    invariant are_by_entry(candidates[..index], by_entry)

    by_entry.get_or_insert(candidate.entry, []).push(index)
  }

  by_entry
}

// The numbers follow the candidates' order, so that offers mostly do too, and are quick to sort.
fn number_names(contests: [Contest], candidates: [Candidate]) -> List<NameNumber> {
  claim are_name_numbers(contests, result)

  var firsts = Map<Str, CandidateIndex>()
  for index, candidate in candidates {
    invariant every name, first in firsts {
      first < candidates.size and contests.get(candidates[first].contest)?.name == name
    }

    _ = firsts.get_or_insert(contests[candidate.contest].name, index)
  }

  // A name with no candidate gets a number that no other has.
  List.filled_by(contests.size, index => {
    firsts.get(contests[index].name) else (candidates.size + index)
  })
}

fn index_members(
  catalog: Catalog,
  candidates: [Candidate],
  names: [NameNumber],
  by_entry: ByEntry,
) -> Holders {
  from catalog
  proved require are_by_entry(candidates, by_entry)
  claim identical(result.catalog, catalog) and are_members(candidates, names, result.members)

  members = by_entry.map((entry, indexes) => {
    Member { entry, name: names[candidates[indexes[0]].contest], candidates: indexes }
  })

  prove are_members(candidates, names, members)
  Holders.new(catalog, members)
}

// Returns the candidates that have this one's entry. Giving a name another kind is no evidence for
// it, so if this one is unpinned, its name's unpinned candidates are left out, and cost no time.
fn twins_of(
  contests: [Contest],
  candidates: [Candidate],
  by_entry: ByEntry,
  candidate: Candidate,
) -> List<CandidateIndex> {
  proved require are_by_entry(candidates, by_entry) and are_by_name(contests, candidates, by_entry)
  claim is_rising(result) and every index in result { index < candidates.size }
  claim every index, twin in candidates {
    (any each in result { each == index })
      == (twin.entry == candidate.entry
        and not differ_only_in_kind(contests, twin.contest, candidate.contest))
  }

  twins = by_entry.get(candidate.entry) else return []
  here = contests[candidate.contest]
  if here.pin is not none { return twins }
  start = twins.partition_point(index => {
    there = contests[candidates[index].contest]
    there.name < here.name or (there.name == here.name and there.pin is not none)
  })

  end = twins.partition_point(index => contests[candidates[index].contest].name <= here.name)
  twins[..start] + twins[end..]
}

fn index_overlaps(
  contests: [Contest],
  candidates: [Candidate],
  by_entry: ByEntry,
) -> Map<ContestPair, List<EntryIndex>> {
  proved require are_by_entry(candidates, by_entry) and are_by_name(contests, candidates, by_entry)
  claim overlaps_are_shared(candidates, result)
  claim overlaps_are_complete(contests, candidates, candidates.size, result)

  var overlaps = Map<ContestPair, List<EntryIndex>>()
  for index, candidate in candidates {
    invariant overlaps_are_shared(candidates, overlaps)
    invariant overlaps_are_complete(contests, candidates, index, overlaps)

    twins = twins_of(contests, candidates, by_entry, candidate)
    for at, twin in twins {
      invariant overlaps_are_shared(candidates, overlaps)
      invariant overlaps_are_complete(contests, candidates, index, overlaps)
      invariant every done in 0..at {
        twins[done] >= index or is_overlap(overlaps, candidates[twins[done]].contest, candidate)
      }

      if twin >= index { continue }
      pair = pair_of(candidates[twin].contest, candidate.contest)
      overlaps.get_or_insert(pair, []).push(candidate.entry)
    }
  }

  overlaps
}

// Returns the total worth of the candidate's found cues.
pub fn Graph.from_cues(self, candidate: Candidate) -> Evidence {
  claim result.units == @exact_from_cues(candidate)

  found_worth(@catalog, candidate.entry, @sightings[candidate.contest])
}

// Returns the support that each other candidate would give this one. All the support that isn't
// from cues comes from here.
pub fn Graph.offers_to(self, receiver: Candidate) -> List<Offer> {
  claim every offer in result {
    offer.from < @candidates.size and @is_outsider(@candidates[offer.from], receiver)
  }

  claim every offer in result { @is_real(offer, receiver) }
  claim result.all_distinct(offer => offer.from)
  claim every from, giver in @candidates {
    @strength(giver, receiver) == 0 or any offer in result { offer.from == from }
  }

  var offers = @offers_from_others(receiver)
  offers.append(@offers_from_twins(receiver))
  offers
}

// Returns the offers from the receiver's own entry, as the meaning of other mentions.
fn Graph.offers_from_twins(self, receiver: Candidate) -> List<Offer> {
  claim result.all_distinct(offer => offer.from)
  claim every offer in result {
    @is_real(offer, receiver) and @candidates[offer.from].entry == receiver.entry
  }

  claim every from, giver in @candidates {
    giver.entry != receiver.entry or @strength(giver, receiver) == 0 or is_offering(from, result)
  }

  var offers = List<Offer>()
  twins = twins_of(@contests, @candidates, @by_entry, receiver)
  if twins.is_empty() { return offers }
  strength = @catalog.own_worth(receiver.entry)
  if strength == 0 { return offers }
  for at, from in twins {
    invariant every offer in offers {
      @is_real(offer, receiver) and any done in 0..at { twins[done] == offer.from }
    }

    invariant every done in 0..at {
      not @is_allowed(@candidates[twins[done]], receiver) or is_offering(twins[done], offers)
    }

    if @may_support_itself(@candidates[from], receiver) { offers.push(Offer { from, strength }) }
  }

  offers
}

// Returns the offers from the other entries. The meanings of the receiver's name have none to make.
fn Graph.offers_from_others(self, receiver: Candidate) -> List<Offer> {
  claim result.all_distinct(offer => offer.from)
  claim every offer in result {
    @is_real(offer, receiver) and @candidates[offer.from].entry != receiver.entry
  }

  claim every from, giver in @candidates {
    giver.entry == receiver.entry or @strength(giver, receiver) == 0 or is_offering(from, result)
  }

  var offers = List<Offer>()
  members = @holders.members
  name = @contests[receiver.contest].name
  related = @holders.related_to(receiver.entry, @names[receiver.contest])
  prove every member in members {
    member.name != @names[receiver.contest] or @catalog.has_name(member.entry, name)
  }

  for index, strength in related {
    invariant offers.all_distinct(offer => offer.from)
    invariant every offer in offers {
      @is_real(offer, receiver) and @candidates[offer.from].entry != receiver.entry
    }

    invariant every at, member in members {
      every from in member.candidates {
        if member.entry != receiver.entry and @strength(@candidates[from], receiver) > 0 {
          is_offering(from, offers) == not _rest.has(at)
        }
      }
    }

    // Rivals are told by their aliases, so that one can't come back by way of another mention.
    member = members[index]
    if member.entry == receiver.entry or @catalog.carries(member.entry, name) { continue }
    @add_offers(member.candidates, receiver, strength, edit offers)
  }

  offers
}

// Adds an offer from each of the givers, unless the receiver is a rival meaning of its name.
fn Graph.add_offers(
  self,
  givers: [CandidateIndex],
  receiver: Candidate,
  strength: Evidence,
  edit offers: List<Offer>,
) {
  proved require is_rising(givers) and offers.all_distinct(offer => offer.from)
  proved require every offer in offers { not givers.has(offer.from) }
  proved require every from in givers {
    @candidates.get(from) is some(giver)
      and giver.entry != receiver.entry
      and @is_outsider(giver, receiver)
  }

  claim offers.all_distinct(offer => offer.from) and (old offers).is_prefix_of(offers)
  claim every offer in offers {
    (old offers).has(offer)
      or (givers.has(offer.from)
        and offer.strength == strength
        and @is_allowed(@candidates[offer.from], receiver))
  }

  claim every from in givers {
    not @is_allowed(@candidates[from], receiver) or is_offering(from, offers)
  }

  for at, from in givers {
    invariant every offer in offers { not givers[at..].has(offer.from) }

    there = @contests[@candidates[from].contest]
    if not @catalog.carries(receiver.entry, there.name) { offers.push(Offer { from, strength }) }
  }
}

fn Graph.may_support_itself(self, giver: Candidate, receiver: Candidate) -> Bool {
  proved require is_running(giver, @contests) and giver.entry == receiver.entry
  proved require not differ_only_in_kind(@contests, giver.contest, receiver.contest)
  claim result == @is_allowed(giver, receiver)

  if giver.contest == receiver.contest { return false }

  // One mention can't overrule what the other's context says.
  if @outweighed[giver.contest].has(giver.entry)
      or @outweighed[receiver.contest].has(receiver.entry) {
    return false
  }

  // "Freddie Mercury" says which "Mercury" is meant, but not if both names also fit someone else.
  shared = @overlaps.get(pair_of(giver.contest, receiver.contest)) else return true
  shared.all(entry => entry == receiver.entry)
}

// Whether the candidate's entry is also a candidate of another contest.
pub fn Graph.is_in_other_contests(self, index: CandidateIndex) -> Bool {
  claim result == @has_twin(index)

  // An entry's candidates are side by side.
  entry = @candidates[index].entry
  @candidates.get(index - 1)?.entry == entry or @candidates.get(index + 1)?.entry == entry
}

// Two candidates have the same support for each other.
pub proof fn support_is_mutual(graph: Graph, a: Candidate, b: Candidate) {
  claim graph.strength(a, b) == graph.strength(b, a)

  relatedness_is_mutual(graph.catalog, a.entry, b.entry)
}

// The claims are written in terms of these definitions.

// The total worth of the candidate's found cues, in millionths.
pub spec fn Graph.exact_from_cues(self, candidate: Candidate) -> Int {
  opaque

  sightings = @sightings.get(candidate.contest) else return 0
  exact_found_worth(@catalog, candidate.entry, sightings)
}

// The support that one candidate has for another, in millionths.
pub spec fn Graph.strength(self, giver: Candidate, receiver: Candidate) -> Int {
  claim result >= 0

  if @is_allowed(giver, receiver) { @catalog.shared_worth(receiver.entry, giver.entry) } else { 0 }
}

// Two different entries may support each other unless they're rivals for either contest's name. An
// entry may support itself if it's the only candidate that the two contests have in common, unless
// they're unpinned and have one name, or either one's cues favor another candidate.
pub spec fn Graph.is_allowed(self, giver: Candidate, receiver: Candidate) -> Bool {
  here = @contests.get(receiver.contest) else return false
  there = @contests.get(giver.contest) else return false
  giver.contest != receiver.contest
    and not differ_only_in_kind(@contests, giver.contest, receiver.contest)
    and if giver.entry == receiver.entry {
      not @is_against_cues(giver)
        and not @is_against_cues(receiver)
        and every other in here.candidates {
          other == receiver.entry or not there.candidates.has(other)
        }
    } else {
      not @catalog.has_name(giver.entry, here.name)
        and not @catalog.has_name(receiver.entry, there.name)
    }
}

// Whether the candidate has a rival whose found cues total more than its own.
pub spec fn Graph.is_against_cues(self, candidate: Candidate) -> Bool {
  @contests.get(candidate.contest) is some(contest)
    and @sightings.get(candidate.contest) is some(sightings)
    and is_outweighed(@catalog, contest.candidates, sightings, candidate.entry)
}

// Whether the giver is from another contest, and isn't a rival meaning of the receiver's name.
pub spec fn Graph.is_outsider(self, giver: Candidate, receiver: Candidate) -> Bool {
  giver.contest != receiver.contest
    and receiver.contest < @contests.size
    and (giver.entry == receiver.entry
      or (giver.entry < @catalog.records.size
        and not @catalog.records[giver.entry].names.has(@contests[receiver.contest].name)))
}

// Whether the offer has just the strength that its giver has for the receiver.
pub spec fn Graph.is_real(self, offer: Offer, receiver: Candidate) -> Bool {
  offer.from < @candidates.size
    and offer.strength > 0
    and offer.strength.units == @strength(@candidates[offer.from], receiver)
}

// Whether another candidate has the same entry as this one.
pub spec fn Graph.has_twin(self, index: Int) -> Bool {
  any at, other in @candidates { at != index and other.entry == @candidates.get(index)?.entry }
}

spec fn are_outweighed(
  catalog: Catalog,
  contests: [Contest],
  sightings: [Sightings],
  outweighed: [Set<EntryIndex>],
) -> Bool {
  opaque

  outweighed.size == contests.size <= sightings.size and every index, contest in contests {
    every entry: EntryIndex {
      outweighed[index].has(entry)
        == is_outweighed(catalog, contest.candidates, sightings[index], entry)
    }
  }
}

spec fn are_by_entry(candidates: [Candidate], by_entry: ByEntry) -> Bool {
  (every entry, indexes in by_entry {
    is_rising(indexes) and every index in indexes { candidates.get(index)?.entry == entry }
  })
    and every index, candidate in candidates {
      by_entry.get(candidate.entry) is some(indexes) and any each in indexes { each == index }
    }
}

// Whether each entry's candidates are in order of name, with a pin before the others of its name.
spec fn are_by_name(contests: [Contest], candidates: [Candidate], by_entry: ByEntry) -> Bool {
  opaque

  every _, indexes in by_entry {
    every later in 0..indexes.size {
      every earlier in 0..=later {
        is_in_order(contests, candidates, indexes[earlier], indexes[later])
      }
    }
  }
}

spec fn is_in_order(
  contests: [Contest],
  candidates: [Candidate],
  earlier: Int,
  later: Int,
) -> Bool {
  a = candidates.get(earlier) else return false
  b = candidates.get(later) else return false
  one = contests.get(a.contest) else return false
  other = contests.get(b.contest) else return false
  one.name < other.name or (one.name == other.name and (one.pin is not none or other.pin is none))
}

// Whether contests only share a number if they share a name.
spec fn are_name_numbers(contests: [Contest], names: [NameNumber]) -> Bool {
  opaque

  names.size == contests.size and every a, one in contests {
    every b, other in contests { names[a] != names[b] or one.name == other.name }
  }
}

// Whether each entry that has a candidate is a member once, with just its own candidates and the
// name of the first.
spec fn are_members(candidates: [Candidate], names: [NameNumber], members: [Member]) -> Bool {
  opaque

  members.all_distinct(member => member.entry)
    and (every member in members {
      member.candidates.first() is some(first)
        and candidates.get(first) is some(candidate)
        and names.get(candidate.contest) == member.name
        and is_rising(member.candidates)
        and every index in member.candidates { candidates.get(index)?.entry == member.entry }
    })
    and every index in 0..candidates.size {
      any member in members {
        any each in member.candidates { each == index }
      }
    }
}

spec fn is_offering(from: Int, offers: [Offer]) -> Bool {
  any offer in offers { offer.from == from }
}

spec fn overlaps_are_shared(
  candidates: [Candidate],
  overlaps: Map<ContestPair, List<EntryIndex>>,
) -> Bool {
  every pair, entries in overlaps {
    every entry in entries {
      candidates.has(Candidate { contest: pair.0, entry })
        and candidates.has(Candidate { contest: pair.1, entry })
    }
  }
}

// Whether the overlaps have all those among the first `size` candidates.
spec fn overlaps_are_complete(
  contests: [Contest],
  candidates: [Candidate],
  size: Int,
  overlaps: Map<ContestPair, List<EntryIndex>>,
) -> Bool {
  every later, b in candidates {
    every earlier, a in candidates {
      if earlier < later < size and a.entry == b.entry {
        differ_only_in_kind(contests, a.contest, b.contest) or is_overlap(overlaps, a.contest, b)
      }
    }
  }
}

// Whether the candidate's entry is listed as one that its contest shares with this other one.
spec fn is_overlap(
  overlaps: Map<ContestPair, List<EntryIndex>>,
  contest: ContestIndex,
  candidate: Candidate,
) -> Bool {
  overlaps.get(pair_of(contest, candidate.contest)) is some(entries)
    and entries.has(candidate.entry)
}

proof fn ties_go_by_name(
  catalog: Catalog,
  contests: [Contest],
  candidates: [Candidate],
  by_entry: ByEntry,
) {
  require candidates.sorted((a, b) => comes_before(catalog, contests, a, b)),
    are_by_entry(candidates, by_entry)
  require every candidate in candidates {
    candidate.contest < contests.size and candidate.entry < catalog.records.size
  }

  claim are_by_name(contests, candidates, by_entry)
}
