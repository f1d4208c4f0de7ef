// Decides which winners have enough evidence and lead, and explains each decision.

import ./candidates { Candidate }
import ./catalog { EntryIndex, Evidence }
import ./close_calls { contenders, fell_short, is_short, reject_close }
import ./contests { ContestIndex }
import ./cues { FoundCue, are_listed, list_found }
import ./elimination { Outcome, are_outcomes_of }
import ./evidence { evidence_for, is_among }
import ./pledges { Pledge, pledges_add_up, pledges_among }
import ./scales { Scales }
import ./support { Graph }
import ./weak_winners { are_choices, reject_weak }

// What a mention means, and why. All of its evidence comes from its cues and from the other
// mentions' final choices.
pub data Resolution {
  // The entry that the mention means, or none if it's unknown.
  id: Text? = none,
  // The winner, if it had too little evidence or lead. The evidence, supporters and cues are then
  // its own.
  rejected: Text? = none,
  // The total of the supporters' strengths and the cues' worths.
  evidence: Evidence = 0,
  // The strongest comes first.
  supporters: List<Supporter> = [],
  // The last rival to be removed.
  runner_up: RunnerUp? = none,
  // The winner's found cues, the most valuable first, and then by text.
  cues: List<FoundCue> = [],
  // Whether the winner had the required evidence, but was rejected for too little lead. It and its
  // runner-up may since have lost the support of other winners that were rejected.
  is_close_call: Bool = false,
}

// Another choice, and the position of the first mention that gave its support.
pub data Supporter { id: Text, mention: Size, strength: Evidence }

pub data RunnerUp { id: Text, evidence: Evidence }

// Returns a resolution for each contest.
pub fn judge(
  graph: Graph,
  outcomes: [Outcome],
  required: Evidence,
  lead: Evidence?,
) -> List<Resolution> {
  proved require are_outcomes_of(outcomes, graph.contests)
  claim are_verdicts(graph, outcomes, required, lead, result)

  var scales = Scales.new(graph, outcomes)
  spec winners = outcomes.map(outcome => outcome.winner)
  var doubted = List.filled_by(outcomes.size, contest => ContestIndex(contest))
  reject_weak(proof_only(winners), required, edit scales, edit doubted)
  are_close = if lead is some(least) {
    reject_close(required, least, edit scales)
  } else {
    List.filled(outcomes.size, false)
  }

  verdicts = List.filled_by(outcomes.size, index => explain(scales, index, are_close[index]))
  prove choices_in(outcomes, verdicts) == scales.choices
  prove verdicts.map(verdict => verdict.is_close_call) == are_close
  prove lead is not none or contenders(outcomes, are_close) == winners
  verdicts
}

fn explain(scales: Scales, contest: ContestIndex, is_close_call: Bool) -> Resolution {
  proved require contest < scales.outcomes.size
  claim explains(scales.graph, contest, scales.outcomes[contest], scales.choices, result)
  claim result.is_close_call == (is_close_call and scales.outcomes[contest].winner is not none)

  graph = scales.graph
  outcome = scales.outcomes[contest]
  winner = Candidate { contest, entry: outcome.winner else return Resolution {} }
  id = graph.catalog.records[winner.entry].id
  is_chosen = scales.choices[contest] is not none
  pledges = pledges_among(graph, proof_only(winner), scales.offers[contest], scales.choices)
  proof pledges_add_up(graph, winner, scales.choices, pledges)
  Resolution {
    id: if is_chosen { id } else { none },
    rejected: if is_chosen { none } else { id },
    evidence: scales.evidence(winner),
    supporters: pledges.map(pledge => supporter(graph, pledge)),
    runner_up: outcome.runner_up.map(entry => RunnerUp {
      id: graph.catalog.records[entry].id,
      evidence: scales.evidence(Candidate { contest, entry }),
    }),
    cues: list_found(graph.catalog, winner.entry, graph.sightings[contest]),
    is_close_call,
  }
}

fn supporter(graph: Graph, pledge: Pledge) -> Supporter {
  Supporter {
    id: graph.catalog.records[pledge.giver.entry].id,
    mention: graph.contests[pledge.giver.contest].first_mention,
    strength: pledge.strength,
  }
}

// The claims are written in terms of these definitions.

pub spec fn are_verdicts(
  graph: Graph,
  outcomes: [Outcome],
  required: Evidence,
  lead: Evidence?,
  verdicts: [Resolution],
) -> Bool {
  choices = choices_in(outcomes, verdicts)
  are_close = verdicts.map(verdict => verdict.is_close_call)
  outcomes.size == graph.contests.size
    and verdicts.size == graph.contests.size
    and are_choices(graph, contenders(outcomes, are_close), required, choices)
    and heed_lead(graph, outcomes, required, lead, choices, are_close)
    and every index in 0..graph.contests.size {
      explains(graph, index, outcomes[index], choices, verdicts[index])
    }
}

// Whether each choice has the required lead, if there is one, and each close call fell short of it.
pub spec fn heed_lead(
  graph: Graph,
  outcomes: [Outcome],
  required: Evidence,
  lead: Evidence?,
  choices: [EntryIndex?],
  are_close: [Bool],
) -> Bool {
  opaque

  least = lead else return not are_close.has(true)
  choices.size == outcomes.size
    and are_close.size == outcomes.size
    and every contest, outcome in outcomes {
      (choices[contest] is none or not is_short(graph, contest, outcome, least, choices))
        and if are_close[contest] {
          fell_short(graph, outcomes, required, least, choices, contest)
        }
    }
}

// The winners that the verdicts accept.
pub spec fn choices_in(outcomes: [Outcome], verdicts: [Resolution]) -> [EntryIndex?] {
  range_list(0, verdicts.size).map(index => {
    if verdicts.get(index)?.id is none { none } else { outcomes.get(index)?.winner }
  })
}

// Whether the resolution reports the contest's outcome, with the evidence from these choices.
pub spec fn explains(
  graph: Graph,
  contest: ContestIndex,
  outcome: Outcome,
  choices: [EntryIndex?],
  resolution: Resolution,
) -> Bool {
  entry = outcome.winner else return resolution == Resolution {}
  winner = Candidate { contest, entry }
  is_chosen = contest < choices.size and choices[contest] is not none
  has_id(graph, entry, if is_chosen { resolution.id } else { resolution.rejected })
    and (if is_chosen { resolution.rejected } else { resolution.id }) is none
    and resolution.evidence.units == evidence_for(graph, winner, choices)
    and resolution.evidence
      == resolution.supporters.sum(supporter => supporter.strength)
        + resolution.cues.sum(cue => cue.worth)
    and contest < graph.sightings.size
    and are_listed(graph.catalog, entry, graph.sightings[contest], resolution.cues)
    and resolution.supporters.all_distinct(supporter => supporter.id)
    and resolution.supporters.sorted((a, b) => a.strength > b.strength)
    and (every supporter in resolution.supporters {
      any giver in graph.candidates {
        stands_for(graph, supporter, giver)
          and is_among(giver, choices)
          and supporter.strength > 0
          and supporter.strength.units == graph.strength(giver, winner)
      }
    })
    and if outcome.runner_up is some(rival) {
      resolution.runner_up is some(shown)
        and has_id(graph, rival, shown.id)
        and shown.evidence.units
          == evidence_for(graph, Candidate { contest, entry: rival }, choices)
    } else {
      resolution.runner_up is none
    }
}

pub spec fn has_id(graph: Graph, entry: EntryIndex, id: Text?) -> Bool {
  entry < graph.catalog.records.size and id == graph.catalog.records[entry].id
}

pub spec fn stands_for(graph: Graph, supporter: Supporter, giver: Candidate) -> Bool {
  has_id(graph, giver.entry, supporter.id)
    and giver.contest < graph.contests.size
    and supporter.mention == graph.contests[giver.contest].first_mention
}
