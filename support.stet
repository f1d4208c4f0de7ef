// Decides which of a document's candidates may support each other, and how strongly. The indexes
// that find them quickly are in twins.stet, holders.stet and overlaps.stet.

import ./candidates {
  Candidate, CandidateIndex, are_all_listed, comes_before, differ_only_in_kind, is_running,
  list_candidates,
}
import ./catalog { Catalog, EntryIndex, Evidence, is_rising, relatedness_is_mutual }
import ./contests { Contest, ContestIndex, has_right_candidates }
import ./cues { Sightings, exact_found_worth, find_outweighed, found_worth, is_outweighed }
import ./holders { Holders }
import ./overlaps { Overlaps }
import ./twins { Span, Twins, are_by_name, order_groups_twins }

// The support that one candidate has for another, whether or not either goes on to win.
pub data Offer { from: CandidateIndex, strength: Evidence }

// A document's candidates, and all that's needed to work out their support.
pub type Graph {
  pub readonly catalog: read Catalog,
  pub readonly contests: List<Contest>,
  // The cues that were found for each contest.
  pub readonly sightings: List<Sightings>,
  // These are in the order that `list_candidates` gives them.
  pub readonly candidates: List<Candidate>,
  twins: Twins,
  holders: Holders,
  overlaps: Overlaps,
  // For each contest, the candidates whose found cues total less than a rival's.
  outweighed: List<Set<EntryIndex>>,
}
  claim every contest in @contests { has_right_candidates(@catalog, contest) }
  claim every candidate in @candidates { is_running(candidate, @contests) }
  claim are_all_listed(@contests, @candidates) and @candidates.all_distinct(each => each)
  claim @candidates.sorted((a, b) => comes_before(@catalog, @contests, a, b))
  claim @twins.are_for(@candidates) and are_by_name(@contests, @candidates)
  claim identical(@holders.catalog, @catalog) and @holders.are_for(@contests, @candidates)
  claim @overlaps.are_for(@contests)
  claim are_outweighed(@catalog, @contests, @sightings, @outweighed)

pub fn Graph.new(
  catalog: Catalog,
  take contests: List<Contest>,
  take sightings: List<Sightings>,
) -> Graph {
  proved require every contest in contests { has_right_candidates(catalog, contest) }
  claim identical(result.catalog, catalog) and result.contests == old contests
  claim identical(result.sightings, old sightings)

  candidates = list_candidates(catalog, contests)

  // The indexes rely on that order, which puts an entry's candidates side by side, by name.
  proof order_groups_twins(catalog, contests, candidates)
  twins = Twins.new(candidates)
  holders = Holders.new(catalog, contests, candidates, twins)
  overlaps = Overlaps.new(contests, candidates, twins)
  outweighed = List.filled_by(contests.size, index => {
    find_outweighed(catalog, contests[index].candidates, sightings[index])
  })

  Graph { catalog, contests, sightings, candidates, twins, holders, overlaps, outweighed }
}

// Who may support whom. This is the whole rule, and `offers_to` is proved to follow it.
//
// Unpinned mentions of one name give each other nothing, whatever their kinds. Two different
// entries may support each other unless they're rivals for either contest's name. An entry may
// support itself if it's the only candidate that the two contests have in common, unless either
// one's cues favor another candidate.
pub spec fn Graph.is_allowed(self, giver: Candidate, receiver: Candidate) -> Bool {
  here = @contests.get(receiver.contest) else return false
  there = @contests.get(giver.contest) else return false
  giver.contest != receiver.contest
    and not differ_only_in_kind(@contests, giver.contest, receiver.contest)
    and if giver.entry == receiver.entry {
      not @is_against_cues(giver)
        and not @is_against_cues(receiver)
        and every other in here.candidates {
          other == receiver.entry or not there.candidates.has(other)
        }
    } else {
      not @catalog.has_name(giver.entry, here.name)
        and not @catalog.has_name(receiver.entry, there.name)
    }
}

// Whether the entry is a rival of the contest's other candidates. That goes by its aliases, and not
// by whether it's a candidate there, so that a rival can't come back by way of another mention.
inline fn Graph.is_meaning_of(self, entry: EntryIndex, contest: ContestIndex) -> Bool {
  claim contest < @contests.size and result == @catalog.has_name(entry, @contests[contest].name)

  @catalog.carries(entry, @contests[contest].name)
}

fn Graph.may_support_itself(self, giver: Candidate, receiver: Candidate) -> Bool {
  proved require is_running(giver, @contests) and giver.entry == receiver.entry
  proved require not differ_only_in_kind(@contests, giver.contest, receiver.contest)
  claim result == @is_allowed(giver, receiver)

  if giver.contest == receiver.contest { return false }

  // One mention can't overrule what the other's context says.
  if @outweighed[giver.contest].has(giver.entry)
      or @outweighed[receiver.contest].has(receiver.entry) {
    return false
  }

  // "Freddie Mercury" says which "Mercury" is meant, but not if both names also fit someone else.
  not @overlaps.has_other_than(receiver.entry, giver.contest, receiver.contest)
}

// Returns the total worth of the candidate's found cues.
pub fn Graph.from_cues(self, candidate: Candidate) -> Evidence {
  claim result.units == @exact_from_cues(candidate)

  found_worth(@catalog, candidate.entry, @sightings[candidate.contest])
}

// Returns the support that each other candidate would give this one. All the support that isn't
// from cues comes from here.
pub fn Graph.offers_to(self, receiver: Candidate) -> List<Offer> {
  claim @are_offers_to(receiver, result)

  var offers = @offers_from_others(receiver)
  offers.append(@offers_from_twins(receiver))
  offers
}

// Returns the offers from the receiver's own entry, as the meaning of other mentions.
fn Graph.offers_from_twins(self, receiver: Candidate) -> List<Offer> {
  claim result.all_distinct(offer => offer.from)
  claim every offer in result {
    @is_real(offer, receiver) and @candidates[offer.from].entry == receiver.entry
  }

  claim every from, giver in @candidates {
    giver.entry != receiver.entry or @strength(giver, receiver) == 0 or is_offering(from, result)
  }

  var offers = List<Offer>()
  twins = @twins.of(@contests, @candidates, receiver)
  if twins.is_empty() { return offers }
  strength = @catalog.own_worth(receiver.entry)
  if strength == 0 { return offers }
  for at, from in twins {
    invariant every offer in offers {
      @is_real(offer, receiver) and any done in 0..at { twins[done] == offer.from }
    }

    invariant every done in 0..at {
      not @is_allowed(@candidates[twins[done]], receiver) or is_offering(twins[done], offers)
    }

    if @may_support_itself(@candidates[from], receiver) { offers.push(Offer { from, strength }) }
  }

  offers
}

// Returns the offers from the other entries. One that's a meaning of the receiver's name has none
// to make, so it's ruled out once, and not for each of its candidates.
fn Graph.offers_from_others(self, receiver: Candidate) -> List<Offer> {
  claim result.all_distinct(offer => offer.from)
  claim every offer in result {
    @is_real(offer, receiver) and @candidates[offer.from].entry != receiver.entry
  }

  claim every from, giver in @candidates {
    giver.entry == receiver.entry or @strength(giver, receiver) == 0 or is_offering(from, result)
  }

  var offers = List<Offer>()
  members = @holders.members
  related = @holders.related_to(receiver.entry, receiver.contest)

  for index, strength in related {
    invariant offers.all_distinct(offer => offer.from)
    invariant every offer in offers {
      @is_real(offer, receiver) and @candidates[offer.from].entry != receiver.entry
    }

    invariant every at, member in members {
      every from, giver in @candidates {
        if giver.entry == member.entry
            and member.entry != receiver.entry
            and @strength(giver, receiver) > 0 {
          is_offering(from, offers) == not _rest.has(at)
        }
      }
    }

    member = members[index]
    if member.entry == receiver.entry or @is_meaning_of(member.entry, receiver.contest) { continue }
    @add_offers(@twins.spans[member.first], receiver, strength, edit offers)
  }

  offers
}

// Adds an offer from each of the givers, unless the receiver is a rival meaning of its name.
fn Graph.add_offers(
  self,
  givers: Span,
  receiver: Candidate,
  strength: Evidence,
  edit offers: List<Offer>,
) {
  proved require receiver.contest < @contests.size and offers.all_distinct(offer => offer.from)
  proved require every offer in offers { not givers.has(offer.from) }
  proved require every from in givers.start..givers.end {
    @candidates.get(from) is some(giver)
      and giver.entry != receiver.entry
      and not @catalog.has_name(giver.entry, @contests[receiver.contest].name)
  }

  claim offers.all_distinct(offer => offer.from) and (old offers).is_prefix_of(offers)
  claim every offer in offers {
    (old offers).has(offer)
      or (givers.has(offer.from)
        and offer.strength == strength
        and @is_allowed(@candidates[offer.from], receiver))
  }

  claim every from in givers.start..givers.end {
    not @is_allowed(@candidates[from], receiver) or is_offering(from, offers)
  }

  for from in givers.start..givers.end {
    invariant every offer in offers { offer.from < from or not givers.has(offer.from) }

    if @is_meaning_of(receiver.entry, @candidates[from].contest) { continue }
    offers.push(Offer { from, strength })
  }
}

// Whether the candidate's entry is also a candidate of another contest.
pub fn Graph.is_in_other_contests(self, index: CandidateIndex) -> Bool {
  claim result == @has_twin(index)

  span = @twins.spans[index]
  prove @candidates[span.start].entry == @candidates[index].entry
    and @candidates[span.end - 1].entry == @candidates[index].entry
  span.end - span.start > 1
}

// Two candidates have the same support for each other.
pub proof fn support_is_mutual(graph: Graph, a: Candidate, b: Candidate) {
  claim graph.strength(a, b) == graph.strength(b, a)

  relatedness_is_mutual(graph.catalog, a.entry, b.entry)
}

// The claims are written in terms of these definitions.

// The total worth of the candidate's found cues, in millionths.
pub spec fn Graph.exact_from_cues(self, candidate: Candidate) -> Int {
  opaque

  sightings = @sightings.get(candidate.contest) else return 0
  exact_found_worth(@catalog, candidate.entry, sightings)
}

// The support that one candidate has for another, in millionths.
pub spec fn Graph.strength(self, giver: Candidate, receiver: Candidate) -> Int {
  claim result >= 0

  if @is_allowed(giver, receiver) { @catalog.shared_worth(receiver.entry, giver.entry) } else { 0 }
}

// Whether the candidate has a rival whose found cues total more than its own.
pub spec fn Graph.is_against_cues(self, candidate: Candidate) -> Bool {
  @contests.get(candidate.contest) is some(contest)
    and @sightings.get(candidate.contest) is some(sightings)
    and is_outweighed(@catalog, contest.candidates, sightings, candidate.entry)
}

// Whether there's one offer from each candidate that supports the receiver, and no other.
pub spec fn Graph.are_offers_to(self, receiver: Candidate, offers: [Offer]) -> Bool {
  offers.all_distinct(offer => offer.from)
    and (every offer in offers { @is_real(offer, receiver) })
    and every from, giver in @candidates {
      @strength(giver, receiver) == 0 or is_offering(from, offers)
    }
}

// Whether the offer has just the strength that its giver has for the receiver.
pub spec fn Graph.is_real(self, offer: Offer, receiver: Candidate) -> Bool {
  offer.from < @candidates.size
    and offer.strength > 0
    and offer.strength.units == @strength(@candidates[offer.from], receiver)
}

// Whether another candidate has the same entry as this one.
pub spec fn Graph.has_twin(self, index: Int) -> Bool {
  any at, other in @candidates { at != index and other.entry == @candidates.get(index)?.entry }
}

spec fn are_outweighed(
  catalog: Catalog,
  contests: [Contest],
  sightings: [Sightings],
  outweighed: [Set<EntryIndex>],
) -> Bool {
  opaque

  outweighed.size == contests.size <= sightings.size and every index, contest in contests {
    every entry: EntryIndex {
      outweighed[index].has(entry)
        == is_outweighed(catalog, contest.candidates, sightings[index], entry)
    }
  }
}

spec fn is_offering(from: Int, offers: [Offer]) -> Bool {
  any offer in offers { offer.from == from }
}
