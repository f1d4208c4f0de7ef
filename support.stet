// Works out which of a document's candidates support each other, and how strongly.

import ./catalog { Catalog, EntryIndex, Evidence, is_rising, relatedness_is_mutual }
import ./contests { Contest, ContestIndex, has_right_candidates }
import ./cues { Sightings, exact_found_worth, find_outweighed, found_worth, is_outweighed }
import ./holders { Holders, Member }

// An entry, as the possible meaning of one contest.
pub data Candidate { contest: ContestIndex, entry: EntryIndex }

// A position in a graph's candidates.
pub type CandidateIndex = Size

pub data Offer { from: CandidateIndex, strength: Evidence }

type ContestPair = (ContestIndex, ContestIndex)

fn pair_of(a: ContestIndex, b: ContestIndex) -> ContestPair { (min(a, b), max(a, b)) }

pub type Graph {
  pub readonly catalog: read Catalog,
  pub readonly contests: [Contest],
  // The cues that were found for each contest.
  pub readonly sightings: [Sightings],
  // These are in the order that settles ties, which doesn't depend on the order of the input.
  pub readonly candidates: List<Candidate>,
  holders: Holders,
  // The candidates that each two contests have in common, if they have any.
  overlaps: Map<ContestPair, List<EntryIndex>>,
  // For each contest, the candidates whose found cues total less than a rival's.
  outweighed: List<Set<EntryIndex>>,
}
  claim every contest in @contests { has_right_candidates(@catalog, contest) }
  claim every candidate in @candidates { is_running(candidate, @contests) }
  claim are_all_listed(@contests, @candidates) and @candidates.all_distinct(each => each)
  claim @candidates.sorted((a, b) => wins_tie(@catalog, @contests, a, b))
  claim identical(@holders.catalog, @catalog) and are_members(@candidates, @holders.members)
  claim overlaps_are_shared(@candidates, @overlaps)
    and overlaps_are_complete(@candidates, @overlaps)
  claim are_outweighed(@catalog, @contests, @sightings, @outweighed)

pub fn Graph.new(catalog: Catalog, contests: [Contest], sightings: [Sightings]) -> Graph {
  proved require every contest in contests { has_right_candidates(catalog, contest) }
  claim identical(result.catalog, catalog) and result.contests == contests
  claim identical(result.sightings, sightings)

  var candidates = list_candidates(contests)
  candidates.sort_by(candidate => {
    record = catalog.records[candidate.entry]
    contest = contests[candidate.contest]
    kind: Str = contest.kind else ""
    (-record.popularity, record.id[..], contest.name[..], contest.kind is not none, kind)
  })

  holders = Holders.new(catalog, list_members(index_by_entry(candidates)))
  overlaps = index_overlaps(candidates)
  outweighed = List.filled_by(contests.size, index => {
    find_outweighed(catalog, contests[index].candidates, sightings[index])
  })

  Graph { catalog, contests, sightings, candidates, holders, overlaps, outweighed }
}

fn list_candidates(contests: [Contest]) -> List<Candidate> {
  proved require every contest in contests { contest.candidates.all_distinct(entry => entry) }
  claim every candidate in result { is_running(candidate, contests) }
  claim are_all_listed(contests, result) and result.all_distinct(each => each)

  var candidates = List<Candidate>()
  for index, contest in contests {
    invariant every candidate in candidates { is_running(candidate, contests[..index]) }

    candidates.append(contest.candidates.map(entry => Candidate { contest: index, entry }))
  }

  candidates
}

fn index_by_entry(candidates: [Candidate]) -> Map<EntryIndex, List<CandidateIndex>> {
  claim are_by_entry(candidates, result)

  var by_entry = Map<EntryIndex, List<CandidateIndex>>()
  for index, candidate in candidates {
    invariant are_by_entry(candidates[..index], by_entry)

    by_entry.get_or_insert(candidate.entry, []).push(index)
  }

  by_entry
}

fn list_members(by_entry: Map<EntryIndex, List<CandidateIndex>>) -> List<Member> {
  by_entry.map((entry, candidates) => Member { entry, candidates })
}

fn index_overlaps(candidates: [Candidate]) -> Map<ContestPair, List<EntryIndex>> {
  claim overlaps_are_shared(candidates, result) and overlaps_are_complete(candidates, result)

  var overlaps = Map<ContestPair, List<EntryIndex>>()
  var contests_by_entry = Map<EntryIndex, List<ContestIndex>>()
  for index, candidate in candidates {
    invariant overlaps_are_shared(candidates, overlaps)
    invariant overlaps_are_complete(candidates[..index], overlaps)
    invariant every entry, contests in contests_by_entry {
      every contest in contests { candidates.has(Candidate { contest, entry }) }
    }

    invariant every done in candidates[..index] {
      contests_by_entry.get(done.entry) is some(contests) and contests.has(done.contest)
    }

    edit earlier = contests_by_entry.get_or_insert(candidate.entry, [])
    for at, contest in earlier {
      invariant overlaps_are_shared(candidates, overlaps)
      invariant overlaps_are_complete(candidates[..index], overlaps)
      invariant every done in 0..at { is_overlap(overlaps, earlier[done], candidate) }

      overlaps.get_or_insert(pair_of(contest, candidate.contest), []).push(candidate.entry)
    }

    earlier.push(candidate.contest)
  }

  overlaps
}

// Returns the total worth of the candidate's found cues.
pub fn Graph.from_cues(self, candidate: Candidate) -> Evidence {
  claim result.units == @exact_from_cues(candidate)

  found_worth(@catalog, candidate.entry, @sightings[candidate.contest])
}

// Returns the support that each other candidate would give this one. All the support that isn't
// from cues comes from here.
pub fn Graph.offers_to(self, receiver: Candidate) -> List<Offer> {
  claim every offer in result {
    offer.from < @candidates.size and @is_outsider(@candidates[offer.from], receiver)
  }

  claim every offer in result { @is_real(offer, receiver) }
  claim result.all_distinct(offer => offer.from)
  claim every from, giver in @candidates {
    @strength(giver, receiver) == 0 or any offer in result { offer.from == from }
  }

  var offers = List<Offer>()
  related = @holders.related_to(receiver.entry)
  members = @holders.members
  for index, strength in related {
    invariant offers.all_distinct(offer => offer.from)
    invariant every offer in offers { @is_real(offer, receiver) }
    invariant every at, member in members {
      every from in member.candidates {
        is_offering(from, offers)
          == (not _rest.has(at) and @strength(@candidates[from], receiver) > 0)
      }
    }

    @add_offers(members[index].candidates, receiver, strength, edit offers)
  }

  offers
}

// Adds an offer from each of the givers that may support the receiver.
fn Graph.add_offers(
  self,
  givers: [CandidateIndex],
  receiver: Candidate,
  strength: Evidence,
  edit offers: List<Offer>,
) {
  proved require is_rising(givers) and offers.all_distinct(offer => offer.from)
  proved require every offer in offers { not givers.has(offer.from) }
  claim offers.all_distinct(offer => offer.from) and (old offers).is_prefix_of(offers)
  claim every offer in offers {
    (old offers).has(offer)
      or (givers.has(offer.from)
        and offer.strength == strength
        and @is_allowed(@candidates[offer.from], receiver))
  }

  claim every from in givers {
    not @is_allowed(@candidates[from], receiver) or is_offering(from, offers)
  }

  for at, from in givers {
    invariant offers.all_distinct(offer => offer.from)
    invariant every offer in offers { not givers[at..].has(offer.from) }

    if @may_support(@candidates[from], receiver) { offers.push(Offer { from, strength }) }
  }
}

fn Graph.may_support(self, giver: Candidate, receiver: Candidate) -> Bool {
  proved require is_running(giver, @contests)
  claim result == @is_allowed(giver, receiver)

  if giver.contest == receiver.contest { return false }
  here = @contests[receiver.contest]
  there = @contests[giver.contest]

  // "Freddie Mercury" says which "Mercury" is meant, but not if both names also fit someone else.
  if giver.entry == receiver.entry {
    // Giving a name another kind is no evidence for it.
    if here.pin is none and there.pin is none and here.name == there.name { return false }

    // Nor can one mention overrule what the other's context says.
    if @outweighed[giver.contest].has(giver.entry)
        or @outweighed[receiver.contest].has(receiver.entry) {
      return false
    }

    shared = @overlaps.get(pair_of(giver.contest, receiver.contest)) else return true
    return shared.all(entry => entry == receiver.entry)
  }

  // Rivals are told by their aliases, so that one can't come back by way of another mention.
  not @catalog.carries(giver.entry, here.name) and not @catalog.carries(receiver.entry, there.name)
}

// Whether the candidate's entry is also a candidate of another contest.
pub fn Graph.is_in_other_contests(self, index: CandidateIndex) -> Bool {
  claim result == @has_twin(index)

  // An entry's candidates are side by side.
  entry = @candidates[index].entry
  @candidates.get(index - 1)?.entry == entry or @candidates.get(index + 1)?.entry == entry
}

// Two candidates have the same support for each other.
pub proof fn support_is_mutual(graph: Graph, a: Candidate, b: Candidate) {
  claim graph.strength(a, b) == graph.strength(b, a)

  relatedness_is_mutual(graph.catalog, a.entry, b.entry)
}

// The claims are written in terms of these definitions.

// The total worth of the candidate's found cues, in millionths.
pub spec fn Graph.exact_from_cues(self, candidate: Candidate) -> Int {
  opaque

  sightings = @sightings.get(candidate.contest) else return 0
  exact_found_worth(@catalog, candidate.entry, sightings)
}

// The support that one candidate has for another, in millionths.
pub spec fn Graph.strength(self, giver: Candidate, receiver: Candidate) -> Int {
  claim result >= 0

  if @is_allowed(giver, receiver) { @catalog.shared_worth(receiver.entry, giver.entry) } else { 0 }
}

// Two different entries may support each other unless they're rivals for either contest's name. An
// entry may support itself if it's the only candidate that the two contests have in common, unless
// they're unpinned and have one name, or either one's cues favor another candidate.
pub spec fn Graph.is_allowed(self, giver: Candidate, receiver: Candidate) -> Bool {
  here = @contests.get(receiver.contest) else return false
  there = @contests.get(giver.contest) else return false
  giver.contest != receiver.contest
    and not @differ_only_in_kind(giver.contest, receiver.contest)
    and if giver.entry == receiver.entry {
      not @is_against_cues(giver)
        and not @is_against_cues(receiver)
        and every other in here.candidates {
          other == receiver.entry or not there.candidates.has(other)
        }
    } else {
      not @catalog.has_name(giver.entry, here.name)
        and not @catalog.has_name(receiver.entry, there.name)
    }
}

// Whether the candidate has a rival whose found cues total more than its own.
pub spec fn Graph.is_against_cues(self, candidate: Candidate) -> Bool {
  @contests.get(candidate.contest) is some(contest)
    and @sightings.get(candidate.contest) is some(sightings)
    and is_outweighed(@catalog, contest.candidates, sightings, candidate.entry)
}

// Whether the two contests are for unpinned mentions of one name.
pub spec fn Graph.differ_only_in_kind(self, a: ContestIndex, b: ContestIndex) -> Bool {
  one = @contests.get(a) else return false
  other = @contests.get(b) else return false
  one.name == other.name and one.pin is none and other.pin is none
}

// Whether the giver is from another contest, and isn't a rival meaning of the receiver's name.
pub spec fn Graph.is_outsider(self, giver: Candidate, receiver: Candidate) -> Bool {
  giver.contest != receiver.contest
    and receiver.contest < @contests.size
    and (giver.entry == receiver.entry
      or (giver.entry < @catalog.records.size
        and not @catalog.records[giver.entry].names.has(@contests[receiver.contest].name)))
}

// Whether the offer has just the strength that its giver has for the receiver.
pub spec fn Graph.is_real(self, offer: Offer, receiver: Candidate) -> Bool {
  offer.from < @candidates.size
    and offer.strength > 0
    and offer.strength.units == @strength(@candidates[offer.from], receiver)
}

// Whether another candidate has the same entry as this one.
pub spec fn Graph.has_twin(self, index: Int) -> Bool {
  any at, other in @candidates { at != index and other.entry == @candidates.get(index)?.entry }
}

pub spec fn is_running(candidate: Candidate, contests: [Contest]) -> Bool {
  candidate.contest < contests.size and contests[candidate.contest].candidates.has(candidate.entry)
}

// A tie goes to the more popular candidate, then to the earlier id, then to the earlier name, and
// then to no kind or the earlier one.
spec fn wins_tie(catalog: Catalog, contests: [Contest], a: Candidate, b: Candidate) -> Bool {
  one = catalog.records.get(a.entry) else return false
  other = catalog.records.get(b.entry) else return false
  if one.popularity != other.popularity { return one.popularity > other.popularity }
  if one.id != other.id { return one.id < other.id }
  here = contests.get(a.contest) else return false
  there = contests.get(b.contest) else return false
  if here.name != there.name { return here.name < there.name }
  later = there.kind else return false
  if here.kind is some(kind) { kind < later }
}

spec fn are_all_listed(contests: [Contest], candidates: [Candidate]) -> Bool {
  every index, contest in contests {
    every entry in contest.candidates {
      any candidate in candidates { candidate.contest == index and candidate.entry == entry }
    }
  }
}

spec fn are_outweighed(
  catalog: Catalog,
  contests: [Contest],
  sightings: [Sightings],
  outweighed: [Set<EntryIndex>],
) -> Bool {
  opaque

  outweighed.size == contests.size <= sightings.size and every index, contest in contests {
    every entry: EntryIndex {
      outweighed[index].has(entry)
        == is_outweighed(catalog, contest.candidates, sightings[index], entry)
    }
  }
}

spec fn are_by_entry(
  candidates: [Candidate],
  by_entry: Map<EntryIndex, List<CandidateIndex>>,
) -> Bool {
  (every entry, indexes in by_entry {
    is_rising(indexes) and every index in indexes { candidates.get(index)?.entry == entry }
  })
    and every index, candidate in candidates {
      by_entry.get(candidate.entry) is some(indexes) and any each in indexes { each == index }
    }
}

// Whether each entry that has a candidate is a member once, with just its own candidates.
spec fn are_members(candidates: [Candidate], members: [Member]) -> Bool {
  opaque

  members.all_distinct(member => member.entry)
    and (every member in members {
      is_rising(member.candidates)
        and every index in member.candidates { candidates.get(index)?.entry == member.entry }
    })
    and every index in 0..candidates.size {
      any member in members {
        any each in member.candidates { each == index }
      }
    }
}

spec fn is_offering(from: Int, offers: [Offer]) -> Bool {
  any offer in offers { offer.from == from }
}

spec fn overlaps_are_shared(
  candidates: [Candidate],
  overlaps: Map<ContestPair, List<EntryIndex>>,
) -> Bool {
  every pair, entries in overlaps {
    every entry in entries {
      candidates.has(Candidate { contest: pair.0, entry })
        and candidates.has(Candidate { contest: pair.1, entry })
    }
  }
}

spec fn overlaps_are_complete(
  candidates: [Candidate],
  overlaps: Map<ContestPair, List<EntryIndex>>,
) -> Bool {
  every a in candidates {
    every b in candidates {
      if a.entry == b.entry and a.contest != b.contest { is_overlap(overlaps, a.contest, b) }
    }
  }
}

// Whether the candidate's entry is listed as one that its contest shares with this other one.
spec fn is_overlap(
  overlaps: Map<ContestPair, List<EntryIndex>>,
  contest: ContestIndex,
  candidate: Candidate,
) -> Bool {
  overlaps.get(pair_of(contest, candidate.contest)) is some(entries)
    and entries.has(candidate.entry)
}
