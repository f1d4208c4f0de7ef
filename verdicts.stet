// Decides which winners have enough evidence and lead, and explains each decision.

import ./candidates { Candidate }
import ./catalog { EntryIndex, Evidence }
import ./close_calls { contenders, fell_short, is_short, reject_close }
import ./contests { ContestIndex }
import ./cues { FoundCue, are_listed, list_found }
import ./elimination { Outcome, are_outcomes_of }
import ./pledges {
  Pledge, are_pledges, evidence, evidence_falls_by_at_most, evidence_for, evidence_only_falls,
  honored, honored_add_up, is_among, is_part_of, pledges_to, total,
}
import ./support { Graph, support_is_mutual }

// What a mention means, and why. All of its evidence comes from its cues and from the other
// mentions' final choices.
pub data Resolution {
  // The entry that the mention means, or none if it's unknown.
  id: Text? = none,
  // The winner, if it had too little evidence or lead. The evidence, supporters and cues are then
  // its own.
  rejected: Text? = none,
  // The total of the supporters' strengths and the cues' worths.
  evidence: Evidence = 0,
  // The strongest comes first.
  supporters: List<Supporter> = [],
  // The last rival to be removed.
  runner_up: RunnerUp? = none,
  // The winner's found cues, the most valuable first, and then by text.
  cues: List<FoundCue> = [],
  // Whether the winner had the required evidence, but was rejected for too little lead. It and its
  // runner-up may since have lost the support of other winners that were rejected.
  is_close_call: Bool = false,
}

// Another choice, and the position of the first mention that gave its support.
pub data Supporter { id: Text, mention: Size, strength: Evidence }

pub data RunnerUp { id: Text, evidence: Evidence }

// Returns a resolution for each contest.
pub fn judge(
  graph: Graph,
  outcomes: [Outcome],
  required: Evidence,
  lead: Evidence?,
) -> List<Resolution> {
  proved require are_outcomes_of(outcomes, graph.contests)
  claim are_verdicts(graph, outcomes, required, lead, result)

  winners = outcomes.map(outcome => outcome.winner)
  pledges = List.filled_by(winners.size, contest => {
    pledges_to(graph, Candidate { contest, entry: winners[contest] else return [] }, winners)
  })

  var choices = reject_weak(graph, winners, pledges, required)
  are_close = if lead is some(least) {
    reject_close(graph, outcomes, required, least, edit choices)
  } else {
    List.filled(outcomes.size, false)
  }

  verdicts = List.filled_by(outcomes.size, index => {
    explain(graph, index, outcomes[index], pledges[index], choices, are_close[index])
  })

  prove choices_in(outcomes, verdicts) == choices
  prove verdicts.map(verdict => verdict.is_close_call) == are_close
  prove lead is not none or contenders(outcomes, are_close) == winners
  verdicts
}

fn explain(
  graph: Graph,
  contest: ContestIndex,
  outcome: Outcome,
  pledges: [Pledge],
  choices: [EntryIndex?],
  is_close_call: Bool,
) -> Resolution {
  proved require if outcome.winner is some(entry) {
    are_pledges(graph, Candidate { contest, entry }, choices, pledges)
  } else {
    outcome.runner_up is none
  }

  claim explains(graph, contest, outcome, choices, result)
  claim result.is_close_call == (is_close_call and outcome.winner is not none)

  winner = outcome.winner else return Resolution {}
  id = graph.catalog.records[winner].id
  kept = honored(pledges, choices)
  proof honored_add_up(graph, Candidate { contest, entry: winner }, choices, pledges, kept)
  Resolution {
    id: if choices[contest] is none { none } else { id },
    rejected: if choices[contest] is none { id } else { none },
    evidence: graph.from_cues(Candidate { contest, entry: winner }) + total(kept),
    supporters: kept.map(pledge => supporter(graph, pledge)),
    runner_up: outcome.runner_up.map(
      entry => runner_up(graph, Candidate { contest, entry }, choices)
    ),
    cues: list_found(graph.catalog, winner, graph.sightings[contest]),
    is_close_call,
  }
}

// Returns the winners that are left once those with too little evidence are gone. An unknown
// supports nobody, so rejecting one winner may bring down others.
fn reject_weak(
  graph: Graph,
  winners: [EntryIndex?],
  pledges: [List<Pledge>],
  required: Evidence,
) -> List<EntryIndex?> {
  proved require winners.size == graph.contests.size and pledges.size == graph.contests.size
  proved require every contest in 0..graph.contests.size {
    if winners[contest] is some(entry) {
      graph.contests[contest].candidates.has(entry)
        and are_pledges(graph, Candidate { contest, entry }, winners, pledges[contest])
    }
  }

  claim are_choices(graph, winners, required, result)

  var choices = copy winners
  from_cues = List.filled_by(winners.size, contest => {
    graph.from_cues(Candidate { contest, entry: winners[contest] else return 0 })
  })

  // The least evidence that each winner can have left. It may have more, since an entry that falls
  // under one name may stand under another. So a winner is weighed again when this gets too low.
  var floors = List.filled(winners.size, Evidence(0))
  var doubted = Deque.of(List.filled_by(winners.size, index => ContestIndex(index)))
  while doubted.pop_front() is some(index) {
    invariant are_rightly_rejected(graph, winners, required, choices)
    invariant keep_every_group(graph, winners, required, choices)
    invariant are_floors(graph, choices, floors)
    invariant every contest, choice in choices {
      choice is none
        or graph.contests[contest].pin is not none
        or floors[contest] >= required
        or doubted.has(contest)
    }

    decreases (choices.count(choice => choice is not none), doubted.size)

    if graph.contests[index].pin is not none { continue }
    winner = Candidate { contest: index, entry: choices[index] else continue }
    floors[index] = evidence(graph, winner, choices, from_cues[index], pledges[index])
    if floors[index] >= required { continue }

    proof rejecting_is_right(graph, winners, required, choices, winner)
    proof rejecting_breaks_no_group(graph, winners, required, choices, winner)
    spec before = choices
    choices[index] = none
    spec floors_before = floors
    withdraw(pledges[index], required, edit floors, edit doubted)
    proof floors_hold(graph, winner, pledges[index], before, floors_before, floors)
  }

  choices
}

// Takes a rejected winner's support out of the floors, and doubts those that it leaves too low.
// Support is mutual, so the winner's own pledges say what each of the others had from it.
fn withdraw(
  pledges: [Pledge],
  required: Evidence,
  edit floors: List<Evidence>,
  edit doubted: Deque<ContestIndex>,
) {
  proved require every pledge in pledges { pledge.strength > 0 }
  claim floors.size == old floors.size
  claim every contest, floor in floors { floor <= (old floors)[contest] }
  claim every pledge in pledges {
    pledge.giver.contest < floors.size
      and floors[pledge.giver.contest].units
        <= (old floors)[pledge.giver.contest].units - pledge.strength.units
  }

  claim every contest, floor in floors {
    if (old floors)[contest] >= required or (old doubted).has(contest) {
      floor >= required or doubted.has(contest)
    }
  }

  for pledge in pledges {
    other = pledge.giver.contest
    was_enough = floors[other] >= required
    floors[other] -= pledge.strength
    if was_enough and floors[other] < required { doubted.push_back(other) }
  }
}

fn supporter(graph: Graph, pledge: Pledge) -> Supporter {
  Supporter {
    id: graph.catalog.records[pledge.giver.entry].id,
    mention: graph.contests[pledge.giver.contest].first_mention,
    strength: pledge.strength,
  }
}

fn runner_up(graph: Graph, rival: Candidate, choices: [EntryIndex?]) -> RunnerUp {
  pledges = pledges_to(graph, rival, choices)
  RunnerUp {
    id: graph.catalog.records[rival.entry].id,
    evidence: evidence(graph, rival, choices, graph.from_cues(rival), pledges),
  }
}

// The claims are written in terms of these definitions.

pub spec fn are_verdicts(
  graph: Graph,
  outcomes: [Outcome],
  required: Evidence,
  lead: Evidence?,
  verdicts: [Resolution],
) -> Bool {
  choices = choices_in(outcomes, verdicts)
  are_close = verdicts.map(verdict => verdict.is_close_call)
  outcomes.size == graph.contests.size
    and verdicts.size == graph.contests.size
    and are_choices(graph, contenders(outcomes, are_close), required, choices)
    and heed_lead(graph, outcomes, required, lead, choices, are_close)
    and every index in 0..graph.contests.size {
      explains(graph, index, outcomes[index], choices, verdicts[index])
    }
}

// Whether each choice has the required lead, if there is one, and each close call fell short of it.
pub spec fn heed_lead(
  graph: Graph,
  outcomes: [Outcome],
  required: Evidence,
  lead: Evidence?,
  choices: [EntryIndex?],
  are_close: [Bool],
) -> Bool {
  opaque

  least = lead else return not are_close.has(true)
  choices.size == outcomes.size
    and are_close.size == outcomes.size
    and every contest, outcome in outcomes {
      (choices[contest] is none or not is_short(graph, contest, outcome, least, choices))
        and if are_close[contest] {
          fell_short(graph, outcomes, required, least, choices, contest)
        }
    }
}

// The winners that the verdicts accept.
pub spec fn choices_in(outcomes: [Outcome], verdicts: [Resolution]) -> [EntryIndex?] {
  range_list(0, verdicts.size).map(index => {
    if verdicts.get(index)?.id is none { none } else { outcomes.get(index)?.winner }
  })
}

// Whether the choices are the winners that can stand, and no others.
pub spec fn are_choices(
  graph: Graph,
  winners: [EntryIndex?],
  required: Evidence,
  choices: [EntryIndex?],
) -> Bool {
  stand_together(graph, required, choices)
    and are_rightly_rejected(graph, winners, required, choices)
    and keep_every_group(graph, winners, required, choices)
}

// Whether each of these choices is pinned, or gets the required evidence from its cues and the
// others.
pub spec fn stand_together(graph: Graph, required: Evidence, choices: [EntryIndex?]) -> Bool {
  choices.size == graph.contests.size and every contest in 0..graph.contests.size {
    if choices[contest] is some(entry) {
      can_stand(graph, Candidate { contest, entry }, required, choices)
    }
  }
}

pub spec fn can_stand(
  graph: Graph,
  winner: Candidate,
  required: Evidence,
  choices: [EntryIndex?],
) -> Bool {
  graph.contests.get(winner.contest)?.pin is not none
    or evidence_for(graph, winner, choices) >= required.units
}

// Whether each of these choices has at least that much evidence.
spec fn are_floors(graph: Graph, choices: [EntryIndex?], floors: [Evidence]) -> Bool {
  floors.size == choices.size and every contest in 0..graph.contests.size {
    if choices.get(contest) is some(some(entry)) {
      floors[contest].units <= evidence_for(graph, Candidate { contest, entry }, choices)
    }
  }
}

// Whether the choices are the winners, less some that can't stand.
pub spec fn are_rightly_rejected(
  graph: Graph,
  winners: [EntryIndex?],
  required: Evidence,
  choices: [EntryIndex?],
) -> Bool {
  choices.size == graph.contests.size
    and is_part_of(choices, winners)
    and every contest in 0..graph.contests.size {
      if choices[contest] is none and winners[contest] is some(entry) {
        not can_stand(graph, Candidate { contest, entry }, required, choices)
      }
    }
}

// Whether the choices include every group of winners that could stand together.
pub spec fn keep_every_group(
  graph: Graph,
  winners: [EntryIndex?],
  required: Evidence,
  choices: [EntryIndex?],
) -> Bool {
  opaque

  every group: List<EntryIndex?> {
    if is_part_of(group, winners) and stand_together(graph, required, group) {
      is_part_of(group, choices)
    }
  }
}

pub proof fn rejecting_breaks_no_group(
  graph: Graph,
  winners: [EntryIndex?],
  required: Evidence,
  choices: [EntryIndex?],
  weak: Candidate,
) {
  require keep_every_group(graph, winners, required, choices)
  require weak.contest < choices.size, choices[weak.contest] == weak.entry
  require not can_stand(graph, weak, required, choices)

  spec fewer = choices.with_item_at(weak.contest, none)
  claim keep_every_group(graph, winners, required, fewer)

  prove every group: List<EntryIndex?> {
    if is_part_of(group, winners) and stand_together(graph, required, group) {
      is_part_of(group, fewer)
    }
  } by {
    evidence_only_falls(graph, weak, group, choices)
  }
}

pub proof fn rejecting_is_right(
  graph: Graph,
  winners: [EntryIndex?],
  required: Evidence,
  choices: [EntryIndex?],
  weak: Candidate,
) {
  require are_rightly_rejected(graph, winners, required, choices)
  require weak.contest < choices.size, choices[weak.contest] == weak.entry
  require not can_stand(graph, weak, required, choices)

  spec fewer = choices.with_item_at(weak.contest, none)
  claim are_rightly_rejected(graph, winners, required, fewer)

  // Those that were rejected earlier stay too weak, since evidence only falls.
  prove every winner: Candidate {
    evidence_for(graph, winner, fewer) <= evidence_for(graph, winner, choices)
  } by {
    // There's one choice fewer to give it.
    evidence_only_falls(graph, winner, fewer, choices)
  }
}

// The floors still hold without a winner, once each has lost what it pledged to that winner.
proof fn floors_hold(
  graph: Graph,
  weak: Candidate,
  pledges: [Pledge],
  choices: [EntryIndex?],
  floors: [Evidence],
  lowered: [Evidence],
) {
  require is_among(weak, choices), are_pledges(graph, weak, choices, pledges)
  require choices.size == graph.contests.size, are_floors(graph, choices, floors)
  require every contest, choice in choices {
    if choice is some(entry) { graph.contests[contest].candidates.has(entry) }
  }

  require lowered.size == floors.size, every contest, floor in lowered { floor <= floors[contest] }
  require every pledge in pledges {
    pledge.giver.contest < floors.size
      and lowered[pledge.giver.contest].units
        <= floors[pledge.giver.contest].units - pledge.strength.units
  }

  spec fewer = choices.with_item_at(weak.contest, none)
  claim are_floors(graph, fewer, lowered)

  prove every other in graph.candidates {
    evidence_for(graph, other, fewer)
      >= evidence_for(graph, other, choices) - graph.strength(other, weak)
  } by {
    evidence_falls_by_at_most(graph, other, weak, choices)
    support_is_mutual(graph, other, weak)
  }
}

// Whether the resolution reports the contest's outcome, with the evidence from these choices.
pub spec fn explains(
  graph: Graph,
  contest: ContestIndex,
  outcome: Outcome,
  choices: [EntryIndex?],
  resolution: Resolution,
) -> Bool {
  entry = outcome.winner else return resolution == Resolution {}
  winner = Candidate { contest, entry }
  is_chosen = contest < choices.size and choices[contest] is not none
  has_id(graph, entry, if is_chosen { resolution.id } else { resolution.rejected })
    and (if is_chosen { resolution.rejected } else { resolution.id }) is none
    and resolution.evidence.units == evidence_for(graph, winner, choices)
    and resolution.evidence
      == resolution.supporters.sum(supporter => supporter.strength)
        + resolution.cues.sum(cue => cue.worth)
    and contest < graph.sightings.size
    and are_listed(graph.catalog, entry, graph.sightings[contest], resolution.cues)
    and resolution.supporters.all_distinct(supporter => supporter.id)
    and resolution.supporters.sorted((a, b) => a.strength > b.strength)
    and (every supporter in resolution.supporters {
      any giver in graph.candidates {
        stands_for(graph, supporter, giver)
          and is_among(giver, choices)
          and supporter.strength > 0
          and supporter.strength.units == graph.strength(giver, winner)
      }
    })
    and if outcome.runner_up is some(rival) {
      resolution.runner_up is some(shown)
        and has_id(graph, rival, shown.id)
        and shown.evidence.units
          == evidence_for(graph, Candidate { contest, entry: rival }, choices)
    } else {
      resolution.runner_up is none
    }
}

pub spec fn has_id(graph: Graph, entry: EntryIndex, id: Text?) -> Bool {
  entry < graph.catalog.records.size and id == graph.catalog.records[entry].id
}

pub spec fn stands_for(graph: Graph, supporter: Supporter, giver: Candidate) -> Bool {
  has_id(graph, giver.entry, supporter.id)
    and giver.contest < graph.contests.size
    and supporter.mention == graph.contests[giver.contest].first_mention
}
