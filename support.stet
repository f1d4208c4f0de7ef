// Works out which of a document's candidates support each other, and how strongly.

import ./candidates {
  Candidate, CandidateIndex, are_all_listed, comes_before, differ_only_in_kind, is_running,
  list_candidates,
}
import ./catalog { Catalog, EntryIndex, Evidence, is_rising, relatedness_is_mutual }
import ./contests { Contest, ContestIndex, has_right_candidates }
import ./cues { Sightings, exact_found_worth, find_outweighed, found_worth, is_outweighed }
import ./holders { Holders }
import ./twins { Span, Twins, are_by_name, order_groups_twins }

pub data Offer { from: CandidateIndex, strength: Evidence }

type ContestPair = (ContestIndex, ContestIndex)

fn pair_of(a: ContestIndex, b: ContestIndex) -> ContestPair { (min(a, b), max(a, b)) }

pub type Graph {
  pub readonly catalog: read Catalog,
  pub readonly contests: List<Contest>,
  // The cues that were found for each contest.
  pub readonly sightings: List<Sightings>,
  // These are in the order that `list_candidates` gives them.
  pub readonly candidates: List<Candidate>,
  twins: Twins,
  holders: Holders,
  // The candidates that each two contests have in common, unless they differ only in kind.
  overlaps: Map<ContestPair, List<EntryIndex>>,
  // For each contest, the candidates whose found cues total less than a rival's.
  outweighed: List<Set<EntryIndex>>,
}
  claim every contest in @contests { has_right_candidates(@catalog, contest) }
  claim every candidate in @candidates { is_running(candidate, @contests) }
  claim are_all_listed(@contests, @candidates) and @candidates.all_distinct(each => each)
  claim @candidates.sorted((a, b) => comes_before(@catalog, @contests, a, b))
  claim @twins.are_for(@candidates) and are_by_name(@contests, @candidates)
  claim identical(@holders.catalog, @catalog) and @holders.are_for(@contests, @candidates)
  claim overlaps_are_shared(@candidates, @overlaps)
    and overlaps_are_complete(@contests, @candidates, @candidates.size, @overlaps)
  claim are_outweighed(@catalog, @contests, @sightings, @outweighed)

pub fn Graph.new(
  catalog: Catalog,
  take contests: List<Contest>,
  take sightings: List<Sightings>,
) -> Graph {
  proved require every contest in contests { has_right_candidates(catalog, contest) }
  claim identical(result.catalog, catalog) and result.contests == old contests
  claim identical(result.sightings, old sightings)

  candidates = list_candidates(catalog, contests)
  proof order_groups_twins(catalog, contests, candidates)
  twins = Twins.new(candidates)
  holders = Holders.new(catalog, contests, candidates, twins)
  overlaps = index_overlaps(contests, candidates, twins)
  outweighed = List.filled_by(contests.size, index => {
    find_outweighed(catalog, contests[index].candidates, sightings[index])
  })

  Graph { catalog, contests, sightings, candidates, twins, holders, overlaps, outweighed }
}

fn index_overlaps(
  contests: [Contest],
  candidates: [Candidate],
  twins: Twins,
) -> Map<ContestPair, List<EntryIndex>> {
  proved require twins.are_for(candidates) and are_by_name(contests, candidates)
  claim overlaps_are_shared(candidates, result)
  claim overlaps_are_complete(contests, candidates, candidates.size, result)

  var overlaps = Map<ContestPair, List<EntryIndex>>()
  for index, candidate in candidates {
    invariant overlaps_are_shared(candidates, overlaps)
    invariant overlaps_are_complete(contests, candidates, index, overlaps)

    others = twins.of(contests, candidates, candidate)
    for at, twin in others {
      invariant overlaps_are_shared(candidates, overlaps)
      invariant overlaps_are_complete(contests, candidates, index, overlaps)
      invariant every done in 0..at {
        others[done] >= index or is_overlap(overlaps, candidates[others[done]].contest, candidate)
      }

      if twin >= index { continue }
      pair = pair_of(candidates[twin].contest, candidate.contest)
      overlaps.get_or_insert(pair, []).push(candidate.entry)
    }
  }

  overlaps
}

// Returns the total worth of the candidate's found cues.
pub fn Graph.from_cues(self, candidate: Candidate) -> Evidence {
  claim result.units == @exact_from_cues(candidate)

  found_worth(@catalog, candidate.entry, @sightings[candidate.contest])
}

// Returns the support that each other candidate would give this one. All the support that isn't
// from cues comes from here.
pub fn Graph.offers_to(self, receiver: Candidate) -> List<Offer> {
  claim every offer in result {
    offer.from < @candidates.size and @is_outsider(@candidates[offer.from], receiver)
  }

  claim every offer in result { @is_real(offer, receiver) }
  claim result.all_distinct(offer => offer.from)
  claim every from, giver in @candidates {
    @strength(giver, receiver) == 0 or any offer in result { offer.from == from }
  }

  var offers = @offers_from_others(receiver)
  offers.append(@offers_from_twins(receiver))
  offers
}

// Returns the offers from the receiver's own entry, as the meaning of other mentions.
fn Graph.offers_from_twins(self, receiver: Candidate) -> List<Offer> {
  claim result.all_distinct(offer => offer.from)
  claim every offer in result {
    @is_real(offer, receiver) and @candidates[offer.from].entry == receiver.entry
  }

  claim every from, giver in @candidates {
    giver.entry != receiver.entry or @strength(giver, receiver) == 0 or is_offering(from, result)
  }

  var offers = List<Offer>()
  twins = @twins.of(@contests, @candidates, receiver)
  if twins.is_empty() { return offers }
  strength = @catalog.own_worth(receiver.entry)
  if strength == 0 { return offers }
  for at, from in twins {
    invariant every offer in offers {
      @is_real(offer, receiver) and any done in 0..at { twins[done] == offer.from }
    }

    invariant every done in 0..at {
      not @is_allowed(@candidates[twins[done]], receiver) or is_offering(twins[done], offers)
    }

    if @may_support_itself(@candidates[from], receiver) { offers.push(Offer { from, strength }) }
  }

  offers
}

// Returns the offers from the other entries. The meanings of the receiver's name have none to make.
fn Graph.offers_from_others(self, receiver: Candidate) -> List<Offer> {
  claim result.all_distinct(offer => offer.from)
  claim every offer in result {
    @is_real(offer, receiver) and @candidates[offer.from].entry != receiver.entry
  }

  claim every from, giver in @candidates {
    giver.entry == receiver.entry or @strength(giver, receiver) == 0 or is_offering(from, result)
  }

  var offers = List<Offer>()
  members = @holders.members
  name = @contests[receiver.contest].name
  related = @holders.related_to(receiver.entry, receiver.contest)

  for index, strength in related {
    invariant offers.all_distinct(offer => offer.from)
    invariant every offer in offers {
      @is_real(offer, receiver) and @candidates[offer.from].entry != receiver.entry
    }

    invariant every at, member in members {
      every from, giver in @candidates {
        if giver.entry == member.entry
            and member.entry != receiver.entry
            and @strength(giver, receiver) > 0 {
          is_offering(from, offers) == not _rest.has(at)
        }
      }
    }

    // Rivals are told by their aliases, so that one can't come back by way of another mention.
    member = members[index]
    if member.entry == receiver.entry or @catalog.carries(member.entry, name) { continue }
    @add_offers(@twins.spans[member.first], receiver, strength, edit offers)
  }

  offers
}

// Adds an offer from each of the givers, unless the receiver is a rival meaning of its name.
fn Graph.add_offers(
  self,
  givers: Span,
  receiver: Candidate,
  strength: Evidence,
  edit offers: List<Offer>,
) {
  proved require offers.all_distinct(offer => offer.from)
  proved require every offer in offers { not givers.has(offer.from) }
  proved require every from in givers.start..givers.end {
    @candidates.get(from) is some(giver)
      and giver.entry != receiver.entry
      and @is_outsider(giver, receiver)
  }

  claim offers.all_distinct(offer => offer.from) and (old offers).is_prefix_of(offers)
  claim every offer in offers {
    (old offers).has(offer)
      or (givers.has(offer.from)
        and offer.strength == strength
        and @is_allowed(@candidates[offer.from], receiver))
  }

  claim every from in givers.start..givers.end {
    not @is_allowed(@candidates[from], receiver) or is_offering(from, offers)
  }

  for from in givers.start..givers.end {
    invariant every offer in offers { offer.from < from or not givers.has(offer.from) }

    there = @contests[@candidates[from].contest]
    if not @catalog.carries(receiver.entry, there.name) { offers.push(Offer { from, strength }) }
  }
}

fn Graph.may_support_itself(self, giver: Candidate, receiver: Candidate) -> Bool {
  proved require is_running(giver, @contests) and giver.entry == receiver.entry
  proved require not differ_only_in_kind(@contests, giver.contest, receiver.contest)
  claim result == @is_allowed(giver, receiver)

  if giver.contest == receiver.contest { return false }

  // One mention can't overrule what the other's context says.
  if @outweighed[giver.contest].has(giver.entry)
      or @outweighed[receiver.contest].has(receiver.entry) {
    return false
  }

  // "Freddie Mercury" says which "Mercury" is meant, but not if both names also fit someone else.
  shared = @overlaps.get(pair_of(giver.contest, receiver.contest)) else return true
  shared.all(entry => entry == receiver.entry)
}

// Whether the candidate's entry is also a candidate of another contest.
pub fn Graph.is_in_other_contests(self, index: CandidateIndex) -> Bool {
  claim result == @has_twin(index)

  span = @twins.spans[index]
  prove @candidates[span.start].entry == @candidates[index].entry
    and @candidates[span.end - 1].entry == @candidates[index].entry
  span.end - span.start > 1
}

// Two candidates have the same support for each other.
pub proof fn support_is_mutual(graph: Graph, a: Candidate, b: Candidate) {
  claim graph.strength(a, b) == graph.strength(b, a)

  relatedness_is_mutual(graph.catalog, a.entry, b.entry)
}

// The claims are written in terms of these definitions.

// The total worth of the candidate's found cues, in millionths.
pub spec fn Graph.exact_from_cues(self, candidate: Candidate) -> Int {
  opaque

  sightings = @sightings.get(candidate.contest) else return 0
  exact_found_worth(@catalog, candidate.entry, sightings)
}

// The support that one candidate has for another, in millionths.
pub spec fn Graph.strength(self, giver: Candidate, receiver: Candidate) -> Int {
  claim result >= 0

  if @is_allowed(giver, receiver) { @catalog.shared_worth(receiver.entry, giver.entry) } else { 0 }
}

// Two different entries may support each other unless they're rivals for either contest's name. An
// entry may support itself if it's the only candidate that the two contests have in common, unless
// they're unpinned and have one name, or either one's cues favor another candidate.
pub spec fn Graph.is_allowed(self, giver: Candidate, receiver: Candidate) -> Bool {
  here = @contests.get(receiver.contest) else return false
  there = @contests.get(giver.contest) else return false
  giver.contest != receiver.contest
    and not differ_only_in_kind(@contests, giver.contest, receiver.contest)
    and if giver.entry == receiver.entry {
      not @is_against_cues(giver)
        and not @is_against_cues(receiver)
        and every other in here.candidates {
          other == receiver.entry or not there.candidates.has(other)
        }
    } else {
      not @catalog.has_name(giver.entry, here.name)
        and not @catalog.has_name(receiver.entry, there.name)
    }
}

// Whether the candidate has a rival whose found cues total more than its own.
pub spec fn Graph.is_against_cues(self, candidate: Candidate) -> Bool {
  @contests.get(candidate.contest) is some(contest)
    and @sightings.get(candidate.contest) is some(sightings)
    and is_outweighed(@catalog, contest.candidates, sightings, candidate.entry)
}

// Whether the giver is from another contest, and isn't a rival meaning of the receiver's name.
pub spec fn Graph.is_outsider(self, giver: Candidate, receiver: Candidate) -> Bool {
  giver.contest != receiver.contest
    and receiver.contest < @contests.size
    and (giver.entry == receiver.entry
      or (giver.entry < @catalog.records.size
        and not @catalog.records[giver.entry].names.has(@contests[receiver.contest].name)))
}

// Whether the offer has just the strength that its giver has for the receiver.
pub spec fn Graph.is_real(self, offer: Offer, receiver: Candidate) -> Bool {
  offer.from < @candidates.size
    and offer.strength > 0
    and offer.strength.units == @strength(@candidates[offer.from], receiver)
}

// Whether another candidate has the same entry as this one.
pub spec fn Graph.has_twin(self, index: Int) -> Bool {
  any at, other in @candidates { at != index and other.entry == @candidates.get(index)?.entry }
}

spec fn are_outweighed(
  catalog: Catalog,
  contests: [Contest],
  sightings: [Sightings],
  outweighed: [Set<EntryIndex>],
) -> Bool {
  opaque

  outweighed.size == contests.size <= sightings.size and every index, contest in contests {
    every entry: EntryIndex {
      outweighed[index].has(entry)
        == is_outweighed(catalog, contest.candidates, sightings[index], entry)
    }
  }
}

spec fn is_offering(from: Int, offers: [Offer]) -> Bool {
  any offer in offers { offer.from == from }
}

spec fn overlaps_are_shared(
  candidates: [Candidate],
  overlaps: Map<ContestPair, List<EntryIndex>>,
) -> Bool {
  every pair, entries in overlaps {
    every entry in entries {
      candidates.has(Candidate { contest: pair.0, entry })
        and candidates.has(Candidate { contest: pair.1, entry })
    }
  }
}

// Whether the overlaps have all those among the first `size` candidates.
spec fn overlaps_are_complete(
  contests: [Contest],
  candidates: [Candidate],
  size: Int,
  overlaps: Map<ContestPair, List<EntryIndex>>,
) -> Bool {
  every later, b in candidates {
    every earlier, a in candidates {
      if earlier < later < size and a.entry == b.entry {
        differ_only_in_kind(contests, a.contest, b.contest) or is_overlap(overlaps, a.contest, b)
      }
    }
  }
}

// Whether the candidate's entry is listed as one that its contest shares with this other one.
spec fn is_overlap(
  overlaps: Map<ContestPair, List<EntryIndex>>,
  contest: ContestIndex,
  candidate: Candidate,
) -> Bool {
  overlaps.get(pair_of(contest, candidate.contest)) is some(entries)
    and entries.has(candidate.entry)
}
