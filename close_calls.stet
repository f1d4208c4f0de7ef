// Rejects the winners that don't lead their runners-up by enough, and those that relied on them.

import ./catalog { EntryIndex, Evidence }
import ./contests { ContestIndex }
import ./elimination { Outcome }
import ./scales { Scales }
import ./support { Candidate, Graph }

// Takes choices that all have the required evidence, and leaves those that also keep the required
// lead. Returns whether each contest is a close call.
pub fn reject_close(
  graph: Graph,
  outcomes: [Outcome],
  required: Evidence,
  lead: Evidence,
  edit choices: List<EntryIndex?>,
) -> List<Bool> {
  var scales = Scales.new(graph, choices)
  var are_close = List.filled(outcomes.size, false)

  // An unknown supports nobody, so one round's close calls may cost other winners their leads.
  var doubted = List.filled_by(outcomes.size, contest => ContestIndex(contest))
  while not doubted.is_empty() {
    // These are all found before any is rejected, so that their order makes no difference.
    close = doubted.filter(contest => lacks_lead(scales, contest, outcomes[contest], lead))
    doubted.clear()
    for contest in close {
      are_close[contest] = true
      doubted.append(scales.reject(contest))
    }

    reject_weakened(required, edit scales, edit doubted)
  }

  choices = scales.choices
  are_close
}

fn lacks_lead(scales: Scales, contest: ContestIndex, outcome: Outcome, lead: Evidence) -> Bool {
  winner = Candidate { contest, entry: scales.choices[contest] else return false }
  rival = Candidate { contest, entry: outcome.runner_up else return false }
  scales.evidence(winner) - scales.evidence(rival) < lead
}

// Rejects the doubted choices that have too little evidence left, and doubts those they supported.
fn reject_weakened(required: Evidence, edit scales: Scales, edit doubted: List<ContestIndex>) {
  var next = 0
  while next < doubted.size {
    contest = doubted[next]
    next += 1
    if scales.graph.contests[contest].pin is not none { continue }
    winner = Candidate { contest, entry: scales.choices[contest] else continue }
    if scales.evidence(winner) < required { doubted.append(scales.reject(contest)) }
  }
}
