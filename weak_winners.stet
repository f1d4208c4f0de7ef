// Rejects the winners that have too little evidence. This is the one place where that rule is
// applied, both at first and after each round of close calls.

import ./candidates { Candidate }
import ./catalog { EntryIndex, Evidence }
import ./contests { ContestIndex }
import ./evidence { evidence_for, evidence_only_falls, is_part_of }
import ./scales { Scales, are_doubted }
import ./support { Graph }

// Rejects the doubted choices that have too little evidence. An unknown supports nobody, so those
// that it supported are added to the doubted, and may fall too.
pub fn reject_weak(
  winners: ProofOnly<List<EntryIndex?>>,
  required: Evidence,
  edit scales: Scales,
  edit doubted: List<ContestIndex>,
) {
  spec graph = old scales.graph
  proved require every contest, choice in scales.choices {
    if choice is some(entry) and not doubted.has(contest) {
      can_stand(scales.graph, Candidate { contest, entry }, required, scales.choices)
    }
  }

  proved require are_rightly_rejected(scales.graph, winners, required, scales.choices)
  proved require keep_every_group(scales.graph, winners, required, scales.choices)

  claim identical(scales.graph, graph) and scales.outcomes == old scales.outcomes
  claim is_part_of(scales.choices, old scales.choices)
  claim are_choices(graph, winners, required, scales.choices)
  claim (old doubted).is_prefix_of(doubted)
  claim are_doubted(graph, old scales.choices, scales.choices, doubted)

  var next: Size = 0
  while next < doubted.size {
    invariant every contest, choice in scales.choices {
      if choice is some(entry) {
        can_stand(graph, Candidate { contest, entry }, required, scales.choices)
          or any later in next..doubted.size { doubted[later] == contest }
      }
    }

    decreases (scales.choices.count(choice => choice is not none), doubted.size - next)

    contest = doubted[next]
    next += 1
    if scales.graph.contests[contest].pin is not none { continue }
    winner = Candidate { contest, entry: scales.choices[contest] else continue }
    if scales.evidence(winner) >= required { continue }

    proof rejecting_is_right(graph, winners, required, scales.choices, winner)
    proof rejecting_breaks_no_group(graph, winners, required, scales.choices, winner)
    doubted.append(scales.reject(contest))
  }
}

// The claims are written in terms of these definitions.

// Whether the choices are the winners that can stand, and no others.
pub spec fn are_choices(
  graph: Graph,
  winners: [EntryIndex?],
  required: Evidence,
  choices: [EntryIndex?],
) -> Bool {
  stand_together(graph, required, choices)
    and are_rightly_rejected(graph, winners, required, choices)
    and keep_every_group(graph, winners, required, choices)
}

// Whether each of these choices is pinned, or gets the required evidence from its cues and the
// others.
pub spec fn stand_together(graph: Graph, required: Evidence, choices: [EntryIndex?]) -> Bool {
  choices.size == graph.contests.size and every contest in 0..graph.contests.size {
    if choices[contest] is some(entry) {
      can_stand(graph, Candidate { contest, entry }, required, choices)
    }
  }
}

pub spec fn can_stand(
  graph: Graph,
  winner: Candidate,
  required: Evidence,
  choices: [EntryIndex?],
) -> Bool {
  graph.contests.get(winner.contest)?.pin is not none
    or evidence_for(graph, winner, choices) >= required.units
}

// Whether the choices are the winners, less some that can't stand.
pub spec fn are_rightly_rejected(
  graph: Graph,
  winners: [EntryIndex?],
  required: Evidence,
  choices: [EntryIndex?],
) -> Bool {
  choices.size == graph.contests.size
    and is_part_of(choices, winners)
    and every contest in 0..graph.contests.size {
      if choices[contest] is none and winners[contest] is some(entry) {
        not can_stand(graph, Candidate { contest, entry }, required, choices)
      }
    }
}

// Whether the choices include every group of winners that could stand together.
pub spec fn keep_every_group(
  graph: Graph,
  winners: [EntryIndex?],
  required: Evidence,
  choices: [EntryIndex?],
) -> Bool {
  opaque

  every group: List<EntryIndex?> {
    if is_part_of(group, winners) and stand_together(graph, required, group) {
      is_part_of(group, choices)
    }
  }
}

proof fn rejecting_breaks_no_group(
  graph: Graph,
  winners: [EntryIndex?],
  required: Evidence,
  choices: [EntryIndex?],
  weak: Candidate,
) {
  require keep_every_group(graph, winners, required, choices)
  require weak.contest < choices.size, choices[weak.contest] == weak.entry
  require not can_stand(graph, weak, required, choices)

  spec fewer = choices.with_item_at(weak.contest, none)
  claim keep_every_group(graph, winners, required, fewer)

  prove every group: List<EntryIndex?> {
    if is_part_of(group, winners) and stand_together(graph, required, group) {
      is_part_of(group, fewer)
    }
  } by {
    evidence_only_falls(graph, weak, group, choices)
  }
}

proof fn rejecting_is_right(
  graph: Graph,
  winners: [EntryIndex?],
  required: Evidence,
  choices: [EntryIndex?],
  weak: Candidate,
) {
  require are_rightly_rejected(graph, winners, required, choices)
  require weak.contest < choices.size, choices[weak.contest] == weak.entry
  require not can_stand(graph, weak, required, choices)

  spec fewer = choices.with_item_at(weak.contest, none)
  claim are_rightly_rejected(graph, winners, required, fewer)

  // Those that were rejected earlier stay too weak, since evidence only falls.
  prove every winner: Candidate {
    evidence_for(graph, winner, fewer) <= evidence_for(graph, winner, choices)
  } by {
    // There's one choice fewer to give it.
    evidence_only_falls(graph, winner, fewer, choices)
  }
}
