// Removes the least supported candidate, again and again, until each contest has just one left.

import ./catalog { EntryIndex, Evidence }
import ./contests { Contest }
import ./support { Candidate, CandidateIndex, Graph }
import ./tally { Tally }

// The runner-up is the last rival to be removed. There's a winner unless there was no candidate.
pub data Outcome { winner: EntryIndex? = none, runner_up: EntryIndex? = none }

// Returns an outcome for each contest.
pub fn eliminate(graph: Graph) -> List<Outcome> {
  claim are_outcomes_of(result, graph.contests)

  var outcomes = graph.contests.map(contest => Outcome { winner: contest.pin })
  var remaining = graph.contests.map(contest => contest.candidates.size)
  var field = Field.new(graph)
  while field.pop_weakest() is some(index) {
    Candidate { contest, entry } = graph.candidates[index]
    if remaining[contest] == 1 { continue }
    remaining[contest] -= 1
    outcomes[contest].runner_up = entry
    field.remove(index)
  }

  for index, candidate in graph.candidates {
    if not field.tally.is_removed[index] { outcomes[candidate.contest].winner = candidate.entry }
  }

  outcomes
}

// Whether each winner was a candidate or a pin, and each pinned contest has one.
pub spec fn are_outcomes_of(outcomes: [Outcome], contests: [Contest]) -> Bool {
  outcomes.size == contests.size and every index, contest in contests {
    if outcomes[index].winner is some(entry) {
      contest.candidates.has(entry) or contest.pin == entry
    } else {
      contest.pin is none
    }
  }
}

// A candidate's support, multiplied by its boost.
type Standing { score: Evidence, candidate: CandidateIndex }

fn is_weaker(a: Standing, b: Standing) -> Bool {
  a.score < b.score or (a.score == b.score and a.candidate > b.candidate)
}

// The candidates that are left, with the weakest at hand.
type Field {
  tally: Tally,
  boosts: List<Int>,
  // Support only falls, so a candidate's latest standing comes out before its stale ones.
  queue: Heap<Standing>,
}

fn Field.new(graph: Graph) -> Field {
  boosts = graph.candidates.map(candidate => boost(graph, candidate))
  var field = Field { tally: Tally.new(graph), boosts, queue: Heap() }
  for index, candidate in graph.candidates {
    if graph.contests[candidate.contest].candidates.size > 1 { field.enqueue(index) }
  }

  field
}

const base_boost = 1000

// Popularity can at most double a candidate's support, which it does for a contest's most popular.
fn boost(graph: Graph, candidate: Candidate) -> Int {
  favorite = graph.contests[candidate.contest].candidates[0]
  most = graph.catalog.records[favorite].popularity
  if most == 0 { return 2 * base_boost }
  popularity = graph.catalog.records[candidate.entry].popularity
  base_boost + Int(i128(popularity) * base_boost / most)
}

fn Field.enqueue(edit self, candidate: CandidateIndex) {
  @queue.push(
    Standing { score: @tally.support[candidate] * @boosts[candidate], candidate },
    is_weaker,
  )
}

fn Field.pop_weakest(edit self) -> CandidateIndex? {
  while @queue.pop(is_weaker) is some(standing) {
    decreases @queue.size

    if not @tally.is_removed[standing.candidate] { return standing.candidate }
  }

  none
}

fn Field.remove(edit self, candidate: CandidateIndex) {
  for receiver in @tally.remove(candidate) { @enqueue(receiver) }
}
