// Keeps each candidate's evidence up to date while choices become unknown.

import ./candidates { Candidate, CandidateIndex }
import ./catalog { EntryIndex, Evidence }
import ./contests { ContestIndex }
import ./elimination { Outcome, are_outcomes_of }
import ./evidence { evidence_falls_by_at_most, evidence_for, is_among, share }
import ./says { Says, say_of, total_of }
import ./support { Graph, Offer, support_is_mutual }

// The choices that stand, and the evidence that each candidate has from them and from its cues.
pub type Scales {
  pub readonly graph: read Graph,
  pub readonly outcomes: [Outcome],
  // These start as the winners.
  pub readonly choices: List<EntryIndex?>,
  // The offers to each contest's winner. Support is mutual, so they also say what it gives.
  pub readonly offers: List<List<Offer>>,
  says: List<Says>,
  // Where each contest's winner and runner-up are among the candidates, if it has them.
  winner_indexes: List<CandidateIndex>,
  runner_up_indexes: List<CandidateIndex>,
}
  claim @choices.size == @graph.contests.size and are_says_of(@graph, @says)
  claim every each in @says { each.nominees == backers(@graph, @choices, each.receiver) }
  claim are_candidates(@graph, @choices) and are_outcomes_of(@outcomes, @graph.contests)
  claim @offers.size == @outcomes.size and every contest, outcome in @outcomes {
    (@choices[contest] is none or @choices[contest] == outcome.winner)
      and if outcome.winner is some(entry) {
        @graph.are_offers_to(Candidate { contest, entry }, @offers[contest])
      }
  }

  claim are_indexes_of(@graph, @outcomes.map(outcome => outcome.winner), @winner_indexes)
  claim are_indexes_of(@graph, @outcomes.map(outcome => outcome.runner_up), @runner_up_indexes)

pub fn Scales.new(graph: Graph, outcomes: [Outcome]) -> Scales {
  proved require are_outcomes_of(outcomes, graph.contests)
  claim identical(result.graph, graph) and result.outcomes == outcomes
  claim result.choices == outcomes.map(outcome => outcome.winner)

  choices = outcomes.map(outcome => outcome.winner)
  winner_indexes = find_indexes(graph, choices)
  runner_up_indexes = find_indexes(graph, outcomes.map(outcome => outcome.runner_up))
  offers = List.filled_by(choices.size, contest => {
    graph.offers_to(Candidate { contest, entry: choices[contest] else return [] })
  })

  var says = graph.candidates.map(candidate => Says.new(graph, candidate))
  for contest, choice in choices {
    invariant are_says_of(graph, says)
    invariant every each in says {
      every other, nominee in each.nominees {
        nominee == if other < contest { backer(graph, choices, other, each.receiver) } else { none }
      }
    }

    giver = Candidate { contest, entry: choice else continue }
    index = winner_indexes[contest]
    prove graph.candidates[index] == giver
    proof offers_are_returned(graph, giver, offers[contest])
    give(graph, index, offers[contest], edit says)
  }

  Scales { graph, outcomes, choices, offers, says, winner_indexes, runner_up_indexes }
}

// Takes one of each contest's candidates, or none, and returns where they are in the graph.
fn find_indexes(graph: Graph, entries: [EntryIndex?]) -> List<CandidateIndex> {
  proved require entries.size == graph.contests.size and are_candidates(graph, entries)
  claim are_indexes_of(graph, entries, result)

  var indexes = List.filled(entries.size, CandidateIndex(0))
  for index, candidate in graph.candidates {
    invariant indexes.size == entries.size and every done in graph.candidates[..index] {
      if is_among(done, entries) { graph.candidates.get(indexes[done.contest]) == done }
    }

    if entries[candidate.contest] == candidate.entry { indexes[candidate.contest] = index }
  }

  indexes
}

// Returns the evidence for a winner or a runner-up.
pub fn Scales.evidence(self, candidate: Candidate) -> Evidence {
  proved require @outcomes.get(candidate.contest) is some(outcome)
    and (outcome.winner == candidate.entry or outcome.runner_up == candidate.entry)
  claim result.units == evidence_for(@graph, candidate, @choices)

  is_winner = @outcomes[candidate.contest].winner == candidate.entry
  index = if is_winner {
    @winner_indexes[candidate.contest]
  } else {
    @runner_up_indexes[candidate.contest]
  }

  proof backers_give_evidence(@graph, @choices, @says[index])
  @says[index].total
}

// Makes the contest unknown, if it isn't already. Returns the contests whose choices it supported.
pub fn Scales.reject(edit self, contest: ContestIndex) -> List<ContestIndex> {
  claim identical(@graph, old @graph) and @outcomes == old @outcomes and contest < @choices.size
  claim @choices == (old @choices).with_item_at(contest, none)
  claim are_doubted(@graph, old @choices, @choices, result)

  entry = @choices[contest] else return []
  giver = Candidate { contest, entry }
  index = @winner_indexes[contest]
  spec before = @choices
  @choices[contest] = none
  prove every other in @graph.candidates {
    evidence_for(@graph, other, @choices)
      >= evidence_for(@graph, other, before) - @graph.strength(giver, other)
  } by {
    evidence_falls_by_at_most(@graph, other, giver, before)
  }

  proof offers_are_returned(@graph, giver, @offers[contest])
  take_back(@graph, index, @offers[contest], edit @says)
  chosen_among(@graph, @choices, @offers[contest])
}

// Returns the contests whose choices make these offers.
fn chosen_among(graph: Graph, choices: [EntryIndex?], offers: [Offer]) -> List<ContestIndex> {
  claim every offer in offers {
    candidate = graph.candidates[offer.from]
    if is_among(candidate, choices) { result.has(candidate.contest) }
  }

  var contests = List<ContestIndex>()
  for offer in offers {
    candidate = graph.candidates[offer.from]
    if choices[candidate.contest] == candidate.entry { contests.push(candidate.contest) }
  }

  contests
}

// Takes the offers to the giver, and gives each one's maker the same support in return.
fn give(graph: Graph, giver: CandidateIndex, offers: [Offer], edit says: List<Says>) {
  proved require are_says_of(graph, says) and giver < graph.candidates.size

  spec chosen = graph.candidates[giver]
  proved require are_returned(graph, chosen, offers)
  proved require every each in says { each.nominees[chosen.contest] is none }

  claim are_says_of(graph, says)
  claim every index, each in says {
    before = (old says)[index].nominees
    each.nominees
      == if graph.strength(chosen, each.receiver) > 0 {
        before.with_item_at(chosen.contest, chosen.entry)
      } else {
        before
      }
  }

  for at, offer in offers {
    invariant every index, each in says {
      before = (old says)[index].nominees
      each.nominees
        == if any done in 0..at { offers[done].from == index } {
          before.with_item_at(chosen.contest, chosen.entry)
        } else {
          before
        }
    }

    says[offer.from].add(graph, Offer { from: giver, strength: offer.strength })
  }
}

// Undoes `give`.
fn take_back(graph: Graph, giver: CandidateIndex, offers: [Offer], edit says: List<Says>) {
  proved require are_says_of(graph, says) and giver < graph.candidates.size

  spec chosen = graph.candidates[giver]
  proved require are_returned(graph, chosen, offers)
  proved require every each in says {
    each.nominees[chosen.contest]
      == if graph.strength(chosen, each.receiver) > 0 { chosen.entry } else { none }
  }

  claim are_says_of(graph, says)
  claim every index, each in says {
    each.nominees == (old says)[index].nominees.with_item_at(chosen.contest, none)
  }

  for at, offer in offers {
    invariant are_says_of(graph, says)
    invariant every index, each in says {
      before = (old says)[index].nominees
      each.nominees
        == if any done in 0..at { offers[done].from == index } {
          before.with_item_at(chosen.contest, none)
        } else {
          before
        }
    }

    says[offer.from].withdraw(graph, Offer { from: giver, strength: offer.strength })
  }
}

// The claims are written in terms of these definitions.

spec fn are_candidates(graph: Graph, choices: [EntryIndex?]) -> Bool {
  every contest, choice in choices {
    if choice is some(entry) { graph.candidates.has(Candidate { contest, entry }) }
  }
}

spec fn are_indexes_of(graph: Graph, entries: [EntryIndex?], indexes: [CandidateIndex]) -> Bool {
  indexes.size == entries.size and every contest, each in entries {
    if each is some(entry) {
      graph.candidates.get(indexes[contest]) == Candidate { contest, entry }
    }
  }
}

// Whether each choice that has less evidence than it had before is among the doubted.
pub spec fn are_doubted(
  graph: Graph,
  before: [EntryIndex?],
  choices: [EntryIndex?],
  doubted: [ContestIndex],
) -> Bool {
  every contest, choice in choices {
    if choice is some(entry) and not doubted.has(contest) {
      winner = Candidate { contest, entry }
      evidence_for(graph, winner, choices) >= evidence_for(graph, winner, before)
    }
  }
}

// Whether there's one offer from each candidate that the giver supports, and it's of that strength.
spec fn are_returned(graph: Graph, giver: Candidate, offers: [Offer]) -> Bool {
  offers.all_distinct(offer => offer.from)
    and (every offer in offers {
      offer.from < graph.candidates.size
        and offer.strength > 0
        and offer.strength.units == graph.strength(giver, graph.candidates[offer.from])
    })
    and every index, receiver in graph.candidates {
      graph.strength(giver, receiver) == 0 or any offer in offers { offer.from == index }
    }
}

spec fn are_says_of(graph: Graph, says: [Says]) -> Bool {
  says.size == graph.candidates.size and every index, each in says {
    each.receiver == graph.candidates[index] and each.is_consistent(graph)
  }
}

// The contest's choice, if that supports the receiver.
spec fn backer(
  graph: Graph,
  choices: [EntryIndex?],
  contest: Int,
  receiver: Candidate,
) -> EntryIndex? {
  if not 0 <= contest < graph.contests.size { return none }
  entry = try try choices.get(contest)
  if graph.strength(Candidate { contest, entry }, receiver) > 0 { entry } else { none }
}

spec fn backers(graph: Graph, choices: [EntryIndex?], receiver: Candidate) -> [EntryIndex?] {
  range_list(0, choices.size).map(contest => backer(graph, choices, contest, receiver))
}

// The two ways to add up a candidate's support agree.
proof fn backers_give_evidence(graph: Graph, choices: [EntryIndex?], says: Says) {
  require choices.size == graph.contests.size, are_candidates(graph, choices)
  require says.is_consistent(graph), says.nominees == backers(graph, choices, says.receiver)
  claim says.total.units == evidence_for(graph, says.receiver, choices)

  prove every giver in graph.candidates {
    if is_among(giver, choices) and graph.strength(giver, says.receiver) > 0 {
      says.nominees[giver.contest] == giver.entry
    }
  }

  prove every entry in 0..graph.catalog.records.size {
    say_of(graph, says.receiver, says.nominees, entry)
      == share(graph, entry, says.receiver, choices)
  }
}

proof fn offers_are_returned(graph: Graph, giver: Candidate, offers: [Offer]) {
  require graph.are_offers_to(giver, offers)
  claim are_returned(graph, giver, offers)

  prove every other in graph.candidates {
    graph.strength(other, giver) == graph.strength(giver, other)
  } by {
    support_is_mutual(graph, other, giver)
  }
}
