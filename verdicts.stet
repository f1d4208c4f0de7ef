// Decides which winners have enough evidence, and explains each decision.

import ./catalog { EntryIndex, Evidence }
import ./contests { Contest, ContestIndex }
import ./elimination { Outcome, are_outcomes_of }
import ./support { Candidate, Graph }

// What a mention means, and why. All of its evidence comes from the other mentions' final choices.
pub data Resolution {
  // The entry that the mention means, or none if it's unknown.
  id: Text? = none,
  // The winner, if it had too little evidence. The evidence and supporters are then this entry's.
  rejected: Text? = none,
  evidence: Evidence = 0,
  // The strongest comes first. Their strengths add up to the evidence.
  supporters: List<Supporter> = [],
  // The last rival to be removed.
  runner_up: RunnerUp? = none,
}

// Another choice, and the position of the first mention that gave its support.
pub data Supporter { id: Text, mention: Size, strength: Evidence }

pub data RunnerUp { id: Text, evidence: Evidence }

// Support that counts for as long as its giver is its contest's choice.
data Pledge { giver: Candidate, strength: Evidence }

// Returns a resolution for each contest.
pub fn judge(graph: Graph, outcomes: [Outcome], required: Evidence) -> List<Resolution> {
  proved require are_outcomes_of(outcomes, graph.contests)
  claim result.size == outcomes.size
  claim every index, resolution in result {
    names_winner(graph, resolution, outcomes[index].winner)
      and is_justified(resolution, graph.contests[index].pin is not none, required)
  }

  claim every index, resolution in result {
    every supporter in resolution.supporters {
      any giver in graph.candidates {
        stands_for(graph, supporter, giver)
          and result[giver.contest].id == supporter.id
          and outcomes[index].winner is some(entry)
          and graph.is_outsider(giver, Candidate { contest: index, entry })
      }
    }
  }

  winners = outcomes.map(outcome => outcome.winner)
  pledges = List.filled_by(winners.size, index => pledges_to(graph, index, winners[index], winners))
  choices = reject_weak(graph.contests, winners, pledges, required)
  List.filled_by(outcomes.size, index => {
    explain(graph, index, outcomes[index], pledges[index], choices)
  })
}

fn explain(
  graph: Graph,
  contest: ContestIndex,
  outcome: Outcome,
  pledges: [Pledge],
  choices: [EntryIndex?],
) -> Resolution {
  winner = outcome.winner else return Resolution {}
  id = graph.catalog.records[winner].id
  kept = honored(pledges, choices)
  Resolution {
    id: if choices[contest] is none { none } else { id },
    rejected: if choices[contest] is none { id } else { none },
    evidence: total(kept),
    supporters: kept.map(pledge => supporter(graph, pledge)),
    runner_up: outcome.runner_up.map(entry => runner_up(graph, contest, entry, choices)),
  }
}

// Returns the winners that are left once those with too little evidence are gone. An unknown
// supports nobody, so rejecting one winner may bring down others.
fn reject_weak(
  contests: [Contest],
  winners: [EntryIndex?],
  pledges: [List<Pledge>],
  required: Evidence,
) -> List<EntryIndex?> {
  proved require winners.size == contests.size and pledges.size == contests.size
  claim are_kept_or_rejected(contests, winners, result)
  claim every index, contest in contests {
    result[index] is none
      or contest.pin is not none
      or total(honored(pledges[index], result)) >= required
  }

  var choices = copy winners
  loop {
    invariant are_kept_or_rejected(contests, winners, choices)
    decreases choices.count(choice => choice is not none)

    var is_settled = true
    for index, contest in contests {
      invariant are_kept_or_rejected(contests, winners, choices)
      invariant if is_settled {
        every done in 0..index {
          choices[done] is none
            or contests[done].pin is not none
            or total(honored(pledges[done], choices)) >= required
        }
      }

      if choices[index] is none or contest.pin is not none { continue }
      if total(honored(pledges[index], choices)) < required {
        choices[index] = none
        is_settled = false
      }
    }

    if is_settled { return choices }
  }
}

// Returns what the choices offer to an entry, the strongest first, and then by id and by position.
fn pledges_to(
  graph: Graph,
  contest: ContestIndex,
  entry: EntryIndex?,
  choices: [EntryIndex?],
) -> List<Pledge> {
  claim every pledge in result {
    graph.candidates.has(pledge.giver)
      and entry is some(receiver)
      and graph.is_outsider(pledge.giver, Candidate { contest, entry: receiver })
  }

  receiver = Candidate { contest, entry: entry else return [] }
  graph.offers_to(receiver)
    .map(offer => Pledge { giver: graph.candidates[offer.from], strength: offer.strength })
    .filter(pledge => is_chosen(pledge.giver, choices))
    .sorted_by(pledge => {
      (-pledge.strength, graph.catalog.records[pledge.giver.entry].id[..], pledge.giver.contest)
    })
}

// Returns the pledges whose givers are still chosen. An entry that was chosen under several names
// counts once, which relies on its pledges being side by side.
fn honored(pledges: [Pledge], choices: [EntryIndex?]) -> List<Pledge> {
  claim every pledge in result { pledges.has(pledge) and is_chosen(pledge.giver, choices) }

  var kept = pledges.filter(pledge => is_chosen(pledge.giver, choices))
  kept.dedup_by(pledge => pledge.giver.entry)
  kept
}

fn is_chosen(candidate: Candidate, choices: [EntryIndex?]) -> Bool {
  choices[candidate.contest] == candidate.entry
}

fn total(pledges: [Pledge]) -> Evidence { pledges.sum(pledge => pledge.strength) }

fn supporter(graph: Graph, pledge: Pledge) -> Supporter {
  Supporter {
    id: graph.catalog.records[pledge.giver.entry].id,
    mention: graph.contests[pledge.giver.contest].first_mention,
    strength: pledge.strength,
  }
}

fn runner_up(
  graph: Graph,
  contest: ContestIndex,
  entry: EntryIndex,
  choices: [EntryIndex?],
) -> RunnerUp {
  pledges = pledges_to(graph, contest, entry, choices)
  RunnerUp { id: graph.catalog.records[entry].id, evidence: total(honored(pledges, choices)) }
}

// The claims are written in terms of these definitions.

// Whether the resolution has the winner's id, either as its choice or as rejected.
pub spec fn names_winner(graph: Graph, resolution: Resolution, winner: EntryIndex?) -> Bool {
  named = resolution.id else resolution.rejected
  if winner is some(entry) {
    entry < graph.catalog.records.size and named == graph.catalog.records[entry].id
  } else {
    named is none
  }
}

// Whether the evidence adds up, a pin is kept, and any other choice has the required evidence.
pub spec fn is_justified(resolution: Resolution, is_pinned: Bool, required: Evidence) -> Bool {
  resolution.evidence == resolution.supporters.sum(supporter => supporter.strength)
    and if is_pinned {
      resolution.id is not none
    } else {
      resolution.id is none or resolution.evidence >= required
    }
}

spec fn are_kept_or_rejected(
  contests: [Contest],
  winners: [EntryIndex?],
  choices: [EntryIndex?],
) -> Bool {
  winners.size == contests.size
    and choices.size == contests.size
    and every index, contest in contests {
      choices[index] == winners[index] or (choices[index] is none and contest.pin is none)
    }
}

pub spec fn stands_for(graph: Graph, supporter: Supporter, giver: Candidate) -> Bool {
  giver.entry < graph.catalog.records.size
    and giver.contest < graph.contests.size
    and supporter.id == graph.catalog.records[giver.entry].id
    and supporter.mention == graph.contests[giver.contest].first_mention
}
