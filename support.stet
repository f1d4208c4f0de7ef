// Works out which of a document's candidates support each other, and how strongly.

import ./catalog { Catalog, EntryIndex, Evidence, Link }
import ./contests { Contest, ContestIndex }

// An entry, as the possible meaning of one contest.
pub data Candidate { contest: ContestIndex, entry: EntryIndex }

// A position in a graph's candidates.
pub type CandidateIndex = Size

pub data Offer { from: CandidateIndex, strength: Evidence }

pub type Graph {
  pub readonly catalog: read Catalog,
  pub readonly contests: [Contest],
  // These are in the order that settles ties, which doesn't depend on the order of the input.
  pub readonly candidates: List<Candidate>,
  // With this, candidates that have no link in common are never compared.
  holders: Map<Link, List<CandidateIndex>>,
}
  claim every candidate in @candidates { is_running(candidate, @contests) }

pub spec fn is_running(candidate: Candidate, contests: [Contest]) -> Bool {
  candidate.contest < contests.size and contests[candidate.contest].candidates.has(candidate.entry)
}

pub fn Graph.new(catalog: Catalog, contests: [Contest]) -> Graph {
  claim identical(result.catalog, catalog) and result.contests == contests

  var candidates = List<Candidate>()
  for index, contest in contests {
    invariant every candidate in candidates { is_running(candidate, contests) }

    for entry in contest.candidates { candidates.push(Candidate { contest: index, entry }) }
  }

  candidates.sort_by(candidate => {
    record = catalog.records[candidate.entry]
    (-record.popularity, record.id[..], contests[candidate.contest].name[..])
  })

  var holders = Map<Link, List<CandidateIndex>>()
  for index, candidate in candidates {
    for link in catalog.links(candidate.entry) { holders.get_or_insert(link, []).push(index) }
  }

  Graph { catalog, contests, candidates, holders }
}

// Returns the support that each other candidate would give this one. All support comes from here.
pub fn Graph.offers_to(self, receiver: Candidate) -> List<Offer> {
  claim every offer in result {
    offer.from < @candidates.size and @is_outsider(@candidates[offer.from], receiver)
  }

  var offers = List<Offer>()
  for from, strength in @related_to(receiver.entry) {
    if @may_support(@candidates[from], receiver) { offers.push(Offer { from, strength }) }
  }

  offers
}

fn Graph.related_to(self, entry: EntryIndex) -> Map<CandidateIndex, Evidence> {
  var related = Map<CandidateIndex, Evidence>()
  for link in @catalog.links(entry) {
    worth = @catalog.worth(link)
    if worth == 0 { continue }
    holders = @holders.get(link) else continue
    for holder in holders { related.get_or_insert(holder, 0) += worth }
  }

  related
}

fn Graph.may_support(self, giver: Candidate, receiver: Candidate) -> Bool {
  if giver.contest == receiver.contest { return false }
  here = @contests[receiver.contest]
  there = @contests[giver.contest]

  // "Freddie Mercury" says which "Mercury" is meant, but not if both names also fit someone else.
  if giver.entry == receiver.entry {
    return here.candidates.all(other => other == receiver.entry or not @is_candidate(other, there))
  }

  // Rivals are told by their aliases, so that one can't come back by way of another mention.
  not @catalog.carries(giver.entry, here.name) and not @catalog.carries(receiver.entry, there.name)
}

fn Graph.is_candidate(self, entry: EntryIndex, contest: Contest) -> Bool {
  if contest.pin is some(pin) { entry == pin } else { @catalog.carries(entry, contest.name) }
}

// Whether the giver is from another contest, and isn't a rival meaning of the receiver's name.
pub spec fn Graph.is_outsider(self, giver: Candidate, receiver: Candidate) -> Bool {
  giver.contest != receiver.contest
    and receiver.contest < @contests.size
    and (giver.entry == receiver.entry
      or (giver.entry < @catalog.records.size
        and not @catalog.records[giver.entry].names.has(@contests[receiver.contest].name)))
}
