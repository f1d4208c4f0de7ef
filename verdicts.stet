// Decides which winners have enough evidence, and explains each decision.

import ./catalog { EntryIndex, Evidence }
import ./contests { Contest, ContestIndex }
import ./elimination { Outcome }
import ./support { Candidate, Graph }

// What a mention means, and why. All of its evidence comes from the other mentions' final choices.
pub data Resolution {
  // The entry that the mention means, or none if it's unknown.
  id: Text? = none,
  // The winner, if it had too little evidence. The evidence and supporters are then this entry's.
  rejected: Text? = none,
  evidence: Evidence = 0,
  // The strongest comes first. Their strengths add up to the evidence.
  supporters: List<Supporter> = [],
  // The last rival to be removed.
  runner_up: RunnerUp? = none,
}

// Another choice, and the position of the first mention that gave its support.
pub data Supporter { id: Text, mention: Size, strength: Evidence }

pub data RunnerUp { id: Text, evidence: Evidence }

// Support that counts for as long as its giver is its contest's choice.
data Pledge { giver: Candidate, strength: Evidence }

// Returns a resolution for each contest.
pub fn judge(graph: Graph, outcomes: [Outcome], required: Evidence) -> List<Resolution> {
  winners = outcomes.map(outcome => outcome.winner)
  pledges = List.filled_by(winners.size, index => pledges_to(graph, index, winners[index], winners))
  choices = reject_weak(graph.contests, winners, pledges, required)
  List.filled_by(outcomes.size, index => {
    winner = winners[index] else return Resolution {}
    id = graph.catalog.records[winner].id
    kept = honored(pledges[index], choices)
    Resolution {
      id: if choices[index] is none { none } else { id },
      rejected: if choices[index] is none { id } else { none },
      evidence: total(kept),
      supporters: kept.map(pledge => supporter(graph, pledge)),
      runner_up: outcomes[index].runner_up.map(entry => runner_up(graph, index, entry, choices)),
    }
  })
}

// Returns the winners that are left once those with too little evidence are gone. An unknown
// supports nobody, so rejecting one winner may bring down others.
fn reject_weak(
  contests: [Contest],
  winners: [EntryIndex?],
  pledges: [List<Pledge>],
  required: Evidence,
) -> List<EntryIndex?> {
  var choices = copy winners
  loop {
    decreases choices.count(choice => choice is not none)

    var is_settled = true
    for index, contest in contests {
      if choices[index] is none or contest.pin is not none { continue }
      if total(honored(pledges[index], choices)) < required {
        choices[index] = none
        is_settled = false
      }
    }

    if is_settled { return choices }
  }
}

// Returns what the choices offer to an entry, the strongest first, and then by id and by position.
fn pledges_to(
  graph: Graph,
  contest: ContestIndex,
  entry: EntryIndex?,
  choices: [EntryIndex?],
) -> List<Pledge> {
  receiver = Candidate { contest, entry: entry else return [] }
  graph.offers_to(receiver)
    .map(offer => Pledge { giver: graph.candidates[offer.from], strength: offer.strength })
    .filter(pledge => is_chosen(pledge.giver, choices))
    .sorted_by(pledge => {
      (-pledge.strength, graph.catalog.records[pledge.giver.entry].id[..], pledge.giver.contest)
    })
}

// Returns the pledges whose givers are still chosen. An entry that was chosen under several names
// counts once, which relies on its pledges being side by side.
fn honored(pledges: [Pledge], choices: [EntryIndex?]) -> List<Pledge> {
  var kept = pledges.filter(pledge => is_chosen(pledge.giver, choices))
  kept.dedup_by(pledge => pledge.giver.entry)
  kept
}

fn is_chosen(candidate: Candidate, choices: [EntryIndex?]) -> Bool {
  choices[candidate.contest] == candidate.entry
}

fn total(pledges: [Pledge]) -> Evidence { pledges.sum(pledge => pledge.strength) }

fn supporter(graph: Graph, pledge: Pledge) -> Supporter {
  Supporter {
    id: graph.catalog.records[pledge.giver.entry].id,
    mention: graph.contests[pledge.giver.contest].first_mention,
    strength: pledge.strength,
  }
}

fn runner_up(
  graph: Graph,
  contest: ContestIndex,
  entry: EntryIndex,
  choices: [EntryIndex?],
) -> RunnerUp {
  pledges = pledges_to(graph, contest, entry, choices)
  RunnerUp { id: graph.catalog.records[entry].id, evidence: total(honored(pledges, choices)) }
}
