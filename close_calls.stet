// Rejects the winners that don't lead their runners-up by enough, and those that relied on them.

import ./candidates { Candidate }
import ./catalog { EntryIndex, Evidence }
import ./contests { ContestIndex }
import ./elimination { Outcome }
import ./evidence { evidence_for, evidence_only_falls, is_part_of }
import ./scales { Scales, are_doubted }
import ./support { Graph }
import ./weak_winners {
  are_choices, are_rightly_rejected, keep_every_group, reject_weak, stand_together,
}

// Takes choices that all have the required evidence, and leaves those that also keep the required
// lead. Returns whether each contest is a close call.
pub fn reject_close(required: Evidence, lead: Evidence, edit scales: Scales) -> List<Bool> {
  spec graph = old scales.graph
  spec outcomes = old scales.outcomes
  proved require are_choices(
    scales.graph,
    scales.outcomes.map(outcome => outcome.winner),
    required,
    scales.choices,
  )

  claim identical(scales.graph, graph) and scales.outcomes == outcomes
  claim result.size == outcomes.size
  claim are_choices(graph, contenders(outcomes, result), required, scales.choices)
  claim every contest, choice in scales.choices {
    choice is none or not is_short(graph, contest, outcomes[contest], lead, scales.choices)
  }

  claim every contest, is_close in result {
    if is_close {
      fell_short(graph, outcomes, required, lead, scales.choices, contest)
    }
  }

  var are_close = List.filled(scales.choices.size, false)
  prove contenders(outcomes, are_close) == outcomes.map(outcome => outcome.winner)

  // An unknown supports nobody, so one round's close calls may cost other winners their leads.
  var doubted = List.filled_by(scales.choices.size, contest => ContestIndex(contest))
  loop {
    invariant identical(scales.graph, graph) and scales.outcomes == outcomes
    invariant are_close.size == outcomes.size
    invariant are_choices(graph, contenders(outcomes, are_close), required, scales.choices)
    invariant every contest, choice in scales.choices {
      choice is none
        or doubted.has(contest)
        or not is_short(graph, contest, outcomes[contest], lead, scales.choices)
    }

    invariant every contest, is_close in are_close {
      if is_close {
        fell_short(graph, outcomes, required, lead, scales.choices, contest)
      }
    }

    decreases scales.choices.count(choice => choice is not none)

    // These are all found before any is rejected, so that their order makes no difference.
    close = doubted.filter(contest => lacks_lead(scales, contest, lead))
    if close.is_empty() { break }

    spec before = scales.choices
    spec were_close = are_close

    // This keeps the search short, which matters since importers don't get saved proofs.
    prove every contest, choice in before {
      choice is none
        or close.has(contest)
        or not is_short(graph, contest, outcomes[contest], lead, before)
    }

    doubted = reject_all(close, edit scales)
    for at, contest in close {
      invariant are_close.size == were_close.size
      invariant every other, is_close in are_close {
        is_close == (were_close[other] or close[..at].has(other))
      }

      are_close[contest] = true
    }

    spec left = contenders(outcomes, are_close)
    proof leaving_out_is_right(
      graph,
      contenders(outcomes, were_close),
      left,
      required,
      before,
      scales.choices,
    )
    reject_weak(proof_only(left), required, edit scales, edit doubted)
    prove every contest, is_close in are_close {
      if is_close {
        fell_short(graph, outcomes, required, lead, scales.choices, contest)
      }
    } by {
      if is_close {
        stays_short(graph, outcomes, required, lead, before, scales.choices, contest)
      }
    }

    proof leads_hold(graph, outcomes, lead, before, scales.choices, doubted)
    proof fewer_are_chosen(scales.choices, before, close[0])
  }

  are_close
}

fn lacks_lead(scales: Scales, contest: ContestIndex, lead: Evidence) -> Bool {
  outcome = scales.outcomes[contest]
  winner = Candidate { contest, entry: scales.choices[contest] else return false }
  rival = Candidate { contest, entry: outcome.runner_up else return false }

  // The final choices alone can hide a tie, since a runner-up's supporters may have fallen with it.
  outcome.lead_at_removal < lead or scales.evidence(winner) - scales.evidence(rival) < lead
}

// Returns the contests whose choices these supported.
fn reject_all(contests: [ContestIndex], edit scales: Scales) -> List<ContestIndex> {
  claim identical(scales.graph, old scales.graph) and scales.outcomes == old scales.outcomes
  claim every contest, choice in scales.choices {
    choice == if contests.has(contest) { none } else { (old scales.choices)[contest] }
  }

  claim are_doubted(scales.graph, old scales.choices, scales.choices, result)

  var doubted = List<ContestIndex>()
  for contest in contests { doubted.append(scales.reject(contest)) }

  doubted
}

// The claims are written in terms of these definitions.

// The winners that aren't close calls.
pub spec fn contenders(outcomes: [Outcome], are_close: [Bool]) -> [EntryIndex?] {
  range_list(0, outcomes.size).map(contest => {
    if are_close.get(contest) == true { none } else { outcomes.get(contest)?.winner }
  })
}

// Whether the winner had less than that lead when its runner-up was removed, or has less from these
// choices.
pub spec fn is_short(
  graph: Graph,
  contest: ContestIndex,
  outcome: Outcome,
  lead: Evidence,
  choices: [EntryIndex?],
) -> Bool {
  winner = outcome.winner else return false
  rival = outcome.runner_up else return false
  outcome.lead_at_removal < lead
    or evidence_for(graph, Candidate { contest, entry: winner }, choices)
        - evidence_for(graph, Candidate { contest, entry: rival }, choices)
      < lead.units
}

// Whether the contest's winner lacks the lead in some group of winners that all have the required
// evidence, and that has both it and these choices.
pub spec fn fell_short(
  graph: Graph,
  outcomes: [Outcome],
  required: Evidence,
  lead: Evidence,
  choices: [EntryIndex?],
  contest: ContestIndex,
) -> Bool {
  opaque

  any group: List<EntryIndex?> {
    is_part_of(choices, group) and is_short_in(graph, outcomes, required, lead, group, contest)
  }
}

pub spec fn is_short_in(
  graph: Graph,
  outcomes: [Outcome],
  required: Evidence,
  lead: Evidence,
  group: [EntryIndex?],
  contest: ContestIndex,
) -> Bool {
  is_part_of(group, outcomes.map(outcome => outcome.winner))
    and stand_together(graph, required, group)
    and contest < group.size
    and group[contest] is not none
    and is_short(graph, contest, outcomes[contest], lead, group)
}

// Leaving the same contests out of the winners and the choices rejects nothing else needlessly.
proof fn leaving_out_is_right(
  graph: Graph,
  winners: [EntryIndex?],
  fewer_winners: [EntryIndex?],
  required: Evidence,
  choices: [EntryIndex?],
  fewer: [EntryIndex?],
) {
  require are_choices(graph, winners, required, choices), is_part_of(fewer_winners, winners)
  require fewer.size == choices.size,
    every contest, choice in fewer {
      choice == if fewer_winners[contest] is none { none } else { choices[contest] }
    }

  claim are_rightly_rejected(graph, fewer_winners, required, fewer)
  claim keep_every_group(graph, fewer_winners, required, fewer)

  prove every winner: Candidate {
    evidence_for(graph, winner, fewer) <= evidence_for(graph, winner, choices)
  } by {
    evidence_only_falls(graph, winner, fewer, choices)
  }
}

// A winner that has lost no evidence keeps its lead, since its runner-up can't have gained any.
proof fn leads_hold(
  graph: Graph,
  outcomes: [Outcome],
  lead: Evidence,
  choices: [EntryIndex?],
  fewer: [EntryIndex?],
  doubted: [ContestIndex],
) {
  require is_part_of(fewer, choices), are_doubted(graph, choices, fewer, doubted)
  require outcomes.size == fewer.size,
    every contest, choice in fewer {
      choice is none
        or (choice == outcomes[contest].winner
          and not is_short(graph, contest, outcomes[contest], lead, choices))
    }

  claim every contest, choice in fewer {
    choice is none
      or doubted.has(contest)
      or not is_short(graph, contest, outcomes[contest], lead, fewer)
  }

  prove every rival: Candidate {
    evidence_for(graph, rival, fewer) <= evidence_for(graph, rival, choices)
  } by {
    evidence_only_falls(graph, rival, fewer, choices)
  }
}

proof fn stays_short(
  graph: Graph,
  outcomes: [Outcome],
  required: Evidence,
  lead: Evidence,
  choices: [EntryIndex?],
  fewer: [EntryIndex?],
  contest: ContestIndex,
) {
  require is_part_of(fewer, choices)
  require fell_short(graph, outcomes, required, lead, choices, contest)
    or is_short_in(graph, outcomes, required, lead, choices, contest)
  claim fell_short(graph, outcomes, required, lead, fewer, contest)
}

proof fn fewer_are_chosen(fewer: [EntryIndex?], choices: [EntryIndex?], gone: ContestIndex) {
  require is_part_of(fewer, choices), gone < fewer.size
  require fewer[gone] is none, choices[gone] is not none
  claim fewer.count(choice => choice is not none) < choices.count(choice => choice is not none)
}
