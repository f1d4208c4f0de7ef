// Removes the least supported candidate, again and again, until each contest has just one left.

import ./candidates { Candidate, CandidateIndex }
import ./catalog { EntryIndex, Evidence }
import ./contests { Contest }
import ./field { Field, are_last_two, is_contested, is_lead_over, is_weakest }
import ./support { Graph }
import ./tally { is_left, support_for }

// The runner-up is the last rival to be removed. There's a winner unless there was no candidate.
pub data Outcome {
  winner: EntryIndex? = none,
  runner_up: EntryIndex? = none,
  // If there's a runner-up, the winner's support less its own, at the step when it was removed.
  lead_at_removal: Evidence = 0,
}

// Returns an outcome for each contest.
pub fn eliminate(graph: Graph) -> List<Outcome> {
  claim are_outcomes_of(result, graph.contests)
  claim any removals: List<CandidateIndex> {
    is_weakest_first(graph, removals)
      and follow_from(graph, removals, result)
      and have_right_leads(graph, removals, result)
  }

  (removals, leads) = remove_all_rivals(graph)
  outcomes = outcomes_after(graph, removals, leads)
  proof outcomes_are_candidates(graph, removals, outcomes)
  proof leads_are_the_winners(graph, removals, leads, outcomes)
  outcomes
}

// Returns the candidates that lose, in the order that they're removed, and each contest's lead at
// its last removal.
fn remove_all_rivals(graph: Graph) -> (List<CandidateIndex>, List<Evidence>) {
  claim is_weakest_first(graph, result.0)
  claim leaves_one_each(graph, marks(graph, result.0))
  claim result.1.size == graph.contests.size and are_last_leads(graph, result.0, result.1)

  var removals = List<CandidateIndex>(), field = Field.new(graph)
  var leads = List.filled(graph.contests.size, Evidence(0))
  while field.find_weakest() is some(loser) {
    invariant field.tally.is_removed == marks(graph, removals)

    // Each removal so far was right, and none took a contest's last candidate.
    invariant is_weakest_first(graph, removals)
    invariant leaves_some_each(graph, field.tally.is_removed)
    invariant leads.size == graph.contests.size and are_last_leads(graph, removals, leads)
    decreases field.tally.is_removed.count(is_removed => not is_removed)

    if field.lead_over(loser) is some(lead) { leads[graph.candidates[loser].contest] = lead }
    field.remove(loser)
    removals.push(loser)
  }

  (removals, leads)
}

fn outcomes_after(graph: Graph, removals: [CandidateIndex], leads: [Evidence]) -> List<Outcome> {
  proved require leaves_one_each(graph, marks(graph, removals))
    and leads.size == graph.contests.size
  claim follow_from(graph, removals, result)
  claim result.size == leads.size
    and every contest, outcome in result { outcome.lead_at_removal == leads[contest] }

  var outcomes = leads.map(lead_at_removal => Outcome { lead_at_removal })
  var is_removed = List.filled(graph.candidates.size, false)
  for step, loser in removals {
    invariant outcomes.size == graph.contests.size and is_removed == marks(graph, removals[..step])
    invariant every contest, outcome in outcomes {
      outcome.winner is none and outcome.runner_up == last_removed(graph, removals[..step], contest)
    }

    is_removed[loser] = true
    outcomes[graph.candidates[loser].contest].runner_up = graph.candidates[loser].entry
  }

  for index, candidate in graph.candidates {
    invariant every contest, outcome in outcomes {
      outcome.runner_up == last_removed(graph, removals, contest)
        and if outcome.winner is some(entry) {
          any done in 0..index {
            not is_removed[done]
              and graph.candidates[done].contest == contest
              and graph.candidates[done].entry == entry
          }
        }
    }

    if not is_removed[index] { outcomes[candidate.contest].winner = candidate.entry }
  }

  outcomes
}

// The claims are written in terms of these definitions.

// Whether each contest that had a candidate has a winner, and each that had more has a runner-up,
// which is another of its candidates.
pub spec fn are_outcomes_of(outcomes: [Outcome], contests: [Contest]) -> Bool {
  outcomes.size == contests.size
    and every index, contest in contests { is_outcome_of(outcomes[index], contest.candidates) }
}

spec fn is_outcome_of(outcome: Outcome, candidates: [EntryIndex]) -> Bool {
  (if outcome.winner is some(entry) { candidates.has(entry) } else { candidates.is_empty() })
    and if outcome.runner_up is some(entry) {
      candidates.has(entry) and outcome.winner != entry
    } else {
      candidates.size <= 1
    }
}

// Whether each of these was the weakest candidate, once those before it had been removed.
pub spec fn is_weakest_first(graph: Graph, removals: [CandidateIndex]) -> Bool {
  opaque

  every step, loser in removals { is_weakest(graph, marks(graph, removals[..step]), loser) }
}

// Whether the winners are just the candidates that weren't removed, and the runners-up went last.
pub spec fn follow_from(graph: Graph, removals: [CandidateIndex], outcomes: [Outcome]) -> Bool {
  opaque

  outcomes.size == graph.contests.size
    and (every index, candidate in graph.candidates {
      removals.has(index) == (outcomes[candidate.contest].winner != candidate.entry)
    })
    and every contest, outcome in outcomes {
      outcome.runner_up == last_removed(graph, removals, contest)
        and if outcome.winner is some(entry) { graph.contests[contest].candidates.has(entry) }
    }
}

// Whether each outcome has its winner's lead, at the step of its contest's last removal.
pub spec fn have_right_leads(
  graph: Graph,
  removals: [CandidateIndex],
  outcomes: [Outcome],
) -> Bool {
  opaque

  every step in 0..removals.size {
    if is_last_of_contest(graph, removals, step) { has_right_lead(graph, removals, outcomes, step) }
  }
}

spec fn has_right_lead(
  graph: Graph,
  removals: [CandidateIndex],
  outcomes: [Outcome],
  step: Int,
) -> Bool {
  loser = removals.get(step) else return false
  rival = graph.candidates.get(loser) else return false
  outcome = outcomes.get(rival.contest) else return false
  entry = outcome.winner else return false
  winner = Candidate { contest: rival.contest, entry }
  is_removed = marks(graph, removals[..step])
  outcome.lead_at_removal.units
    == support_for(graph, is_removed, winner) - support_for(graph, is_removed, rival)
}

spec fn are_last_leads(graph: Graph, removals: [CandidateIndex], leads: [Evidence]) -> Bool {
  every step, loser in removals {
    if is_last_of_contest(graph, removals, step) {
      lead = leads.get(graph.candidates[loser].contest)
      is_lead_over(graph, marks(graph, removals[..step]), loser, lead?.units)
    }
  }
}

// Whether no later removal is from the same contest as this step's.
spec fn is_last_of_contest(graph: Graph, removals: [CandidateIndex], step: Int) -> Bool {
  removals.get(step) is some(loser)
    and graph.candidates.get(loser) is some(candidate)
    and every later in step + 1..removals.size {
      graph.candidates.get(removals[later])?.contest != candidate.contest
    }
}

spec fn last_removed(graph: Graph, removals: [CandidateIndex], contest: Int) -> EntryIndex? {
  claim if result is some(entry) {
    any loser in removals {
      graph.candidates.get(loser)?.contest == contest and graph.candidates[loser].entry == entry
    }
  } else {
    every loser in removals { graph.candidates.get(loser)?.contest != contest }
  }

  loser = try removals.last()
  if graph.candidates.get(loser) is some(candidate) and candidate.contest == contest {
    return candidate.entry
  }

  last_removed(graph, removals[..removals.size - 1], contest)
}

// Says of each candidate whether it has been removed.
spec fn marks(graph: Graph, removals: [CandidateIndex]) -> [Bool] {
  range_list(0, graph.candidates.size).map(index => any loser in removals { loser == index })
}

spec fn leaves_one_each(graph: Graph, is_removed: [Bool]) -> Bool {
  leaves_some_each(graph, is_removed)
    and every index in 0..graph.candidates.size { not is_contested(graph, is_removed, index) }
}

spec fn leaves_some_each(graph: Graph, is_removed: [Bool]) -> Bool {
  every index, contest in graph.contests {
    contest.candidates.is_empty() or any at, candidate in graph.candidates {
      candidate.contest == index and is_left(is_removed, at)
    }
  }
}

proof fn outcomes_are_candidates(graph: Graph, removals: [CandidateIndex], outcomes: [Outcome]) {
  require follow_from(graph, removals, outcomes), leaves_some_each(graph, marks(graph, removals))
  claim are_outcomes_of(outcomes, graph.contests)

  // These steps keep the search short, which matters since importers don't get saved proofs.
  prove every candidate in graph.candidates {
    outcome = outcomes[candidate.contest]
    outcome.runner_up is not none or outcome.winner == candidate.entry
  }

  prove every index, contest in graph.contests {
    if outcomes[index].runner_up is none and contest.candidates.size > 1 {
      outcomes[index].winner == contest.candidates[0]
        and outcomes[index].winner == contest.candidates[1]
    }
  }
}

// At a contest's last removal, the one rival that the loser has left is the winner.
proof fn leads_are_the_winners(
  graph: Graph,
  removals: [CandidateIndex],
  leads: [Evidence],
  outcomes: [Outcome],
) {
  require is_weakest_first(graph, removals), follow_from(graph, removals, outcomes)
  require are_last_leads(graph, removals, leads), outcomes.size == leads.size
  require every contest, outcome in outcomes { outcome.lead_at_removal == leads[contest] }
  claim have_right_leads(graph, removals, outcomes)

  prove every step in 0..removals.size {
    if is_last_of_contest(graph, removals, step) { has_right_lead(graph, removals, outcomes, step) }
  } by {
    loser = removals[step]
    contest = graph.candidates[loser].contest
    is_removed = marks(graph, removals[..step])
    prove is_contested(graph, is_removed, loser)

    prove every index, other in graph.candidates {
      if index != loser and other.contest == contest and is_left(is_removed, index) {
        are_last_two(graph, is_removed, index, loser)
      }
    }
  }
}
