// Removes the least supported candidate, again and again, until each contest has just one left.

import ./catalog { EntryIndex }
import ./contests { Contest }
import ./field { Field, is_contested, is_weakest }
import ./support { CandidateIndex, Graph }
import ./tally { is_left }

// The runner-up is the last rival to be removed. There's a winner unless there was no candidate.
pub data Outcome { winner: EntryIndex? = none, runner_up: EntryIndex? = none }

// Returns an outcome for each contest.
pub fn eliminate(graph: Graph) -> List<Outcome> {
  claim are_outcomes_of(result, graph.contests)
  claim any removals: List<CandidateIndex> {
    is_weakest_first(graph, removals) and follow_from(graph, removals, result)
  }

  removals = remove_all_rivals(graph)
  outcomes = outcomes_after(graph, removals)
  proof outcomes_are_candidates(graph, removals, outcomes)
  outcomes
}

// Returns the candidates that lose, in the order that they're removed.
fn remove_all_rivals(graph: Graph) -> List<CandidateIndex> {
  claim is_weakest_first(graph, result)
  claim leaves_one_each(graph, marks(graph, result))

  var removals = List<CandidateIndex>(), field = Field.new(graph)
  while field.find_weakest() is some(loser) {
    invariant field.tally.is_removed == marks(graph, removals)

    // Each removal so far was right, and none took a contest's last candidate.
    invariant is_weakest_first(graph, removals)
    invariant leaves_some_each(graph, field.tally.is_removed)
    decreases field.tally.is_removed.count(is_removed => not is_removed)

    field.remove(loser)
    removals.push(loser)
  }

  removals
}

fn outcomes_after(graph: Graph, removals: [CandidateIndex]) -> List<Outcome> {
  proved require leaves_one_each(graph, marks(graph, removals))
  claim follow_from(graph, removals, result)

  var outcomes = List.filled(graph.contests.size, Outcome {})
  var is_removed = List.filled(graph.candidates.size, false)
  for step, loser in removals {
    invariant outcomes.size == graph.contests.size and is_removed == marks(graph, removals[..step])
    invariant every contest, outcome in outcomes {
      outcome.winner is none and outcome.runner_up == last_removed(graph, removals[..step], contest)
    }

    is_removed[loser] = true
    outcomes[graph.candidates[loser].contest].runner_up = graph.candidates[loser].entry
  }

  for index, candidate in graph.candidates {
    invariant every contest, outcome in outcomes {
      outcome.runner_up == last_removed(graph, removals, contest)
        and if outcome.winner is some(entry) {
          any done in 0..index {
            not is_removed[done]
              and graph.candidates[done].contest == contest
              and graph.candidates[done].entry == entry
          }
        }
    }

    if not is_removed[index] { outcomes[candidate.contest].winner = candidate.entry }
  }

  outcomes
}

// The claims are written in terms of these definitions.

// Whether each contest that had a candidate has a winner, and each that had more has a runner-up,
// which is another of its candidates.
pub spec fn are_outcomes_of(outcomes: [Outcome], contests: [Contest]) -> Bool {
  outcomes.size == contests.size
    and every index, contest in contests { is_outcome_of(outcomes[index], contest.candidates) }
}

spec fn is_outcome_of(outcome: Outcome, candidates: [EntryIndex]) -> Bool {
  (if outcome.winner is some(entry) { candidates.has(entry) } else { candidates.is_empty() })
    and if outcome.runner_up is some(entry) {
      candidates.has(entry) and outcome.winner != entry
    } else {
      candidates.size <= 1
    }
}

// Whether each of these was the weakest candidate, once those before it had been removed.
pub spec fn is_weakest_first(graph: Graph, removals: [CandidateIndex]) -> Bool {
  opaque

  every step, loser in removals { is_weakest(graph, marks(graph, removals[..step]), loser) }
}

// Whether the winners are just the candidates that weren't removed, and the runners-up went last.
pub spec fn follow_from(graph: Graph, removals: [CandidateIndex], outcomes: [Outcome]) -> Bool {
  opaque

  outcomes.size == graph.contests.size
    and (every index, candidate in graph.candidates {
      removals.has(index) == (outcomes[candidate.contest].winner != candidate.entry)
    })
    and every contest, outcome in outcomes {
      outcome.runner_up == last_removed(graph, removals, contest)
        and if outcome.winner is some(entry) { graph.contests[contest].candidates.has(entry) }
    }
}

spec fn last_removed(graph: Graph, removals: [CandidateIndex], contest: Int) -> EntryIndex? {
  claim if result is some(entry) {
    any loser in removals {
      graph.candidates.get(loser)?.contest == contest and graph.candidates[loser].entry == entry
    }
  } else {
    every loser in removals { graph.candidates.get(loser)?.contest != contest }
  }

  loser = try removals.last()
  if graph.candidates.get(loser) is some(candidate) and candidate.contest == contest {
    return candidate.entry
  }

  last_removed(graph, removals[..removals.size - 1], contest)
}

// Says of each candidate whether it has been removed.
spec fn marks(graph: Graph, removals: [CandidateIndex]) -> [Bool] {
  range_list(0, graph.candidates.size).map(index => any loser in removals { loser == index })
}

spec fn leaves_one_each(graph: Graph, is_removed: [Bool]) -> Bool {
  leaves_some_each(graph, is_removed)
    and every index in 0..graph.candidates.size { not is_contested(graph, is_removed, index) }
}

spec fn leaves_some_each(graph: Graph, is_removed: [Bool]) -> Bool {
  every index, contest in graph.contests {
    contest.candidates.is_empty() or any at, candidate in graph.candidates {
      candidate.contest == index and is_left(is_removed, at)
    }
  }
}

proof fn outcomes_are_candidates(graph: Graph, removals: [CandidateIndex], outcomes: [Outcome]) {
  require follow_from(graph, removals, outcomes), leaves_some_each(graph, marks(graph, removals))
  claim are_outcomes_of(outcomes, graph.contests)
}
