// Keeps each candidate's evidence up to date while choices become unknown.

import ./catalog { EntryIndex, Evidence }
import ./contests { ContestIndex }
import ./says { Says }
import ./support { Candidate, CandidateIndex, Graph, Offer }

// The choices that stand, and the evidence that each candidate has from them and from its cues.
pub type Scales {
  pub readonly graph: read Graph,
  pub readonly choices: List<EntryIndex?>,
  says: List<Says>,
  indexes: Map<Candidate, CandidateIndex>,
}

pub fn Scales.new(graph: Graph, choices: [EntryIndex?]) -> Scales {
  var says = graph.candidates.map(candidate => Says.new(graph, candidate))
  var indexes = Map<Candidate, CandidateIndex>()
  for index, candidate in graph.candidates {
    indexes[candidate] = index
    if choices[candidate.contest] == candidate.entry { give(graph, index, edit says) }
  }

  Scales { graph, choices, says, indexes }
}

pub fn Scales.evidence(self, candidate: Candidate) -> Evidence { @says[@indexes[candidate]].total }

// Makes the contest unknown, if it isn't already. Returns the contests whose choices it supported.
pub fn Scales.reject(edit self, contest: ContestIndex) -> List<ContestIndex> {
  entry = @choices[contest] else return []
  @choices[contest] = none
  take_back(@graph, @indexes[Candidate { contest, entry }], edit @says)
    .map(offer => @graph.candidates[offer.from])
    .filter(receiver => @choices[receiver.contest] == receiver.entry)
    .map(receiver => receiver.contest)
}

// Support is mutual, so the offers to a giver say what each of the others gets from it.
fn give(graph: Graph, giver: CandidateIndex, edit says: List<Says>) {
  for offer in graph.offers_to(graph.candidates[giver]) {
    says[offer.from].add(graph, Offer { from: giver, strength: offer.strength })
  }
}

// Undoes `give`, and returns the offers to the giver.
fn take_back(graph: Graph, giver: CandidateIndex, edit says: List<Says>) -> List<Offer> {
  offers = graph.offers_to(graph.candidates[giver])
  for offer in offers {
    says[offer.from].withdraw(graph, Offer { from: giver, strength: offer.strength })
  }

  offers
}
