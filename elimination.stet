// Removes the least supported candidate, again and again, until each contest has just one left.

import ./catalog { EntryIndex, Evidence }
import ./contests { Contest, ContestIndex }
import ./support { Candidate, CandidateIndex, Graph, Offer }

// The runner-up is the last rival to be removed. There's a winner unless there was no candidate.
pub data Outcome { winner: EntryIndex? = none, runner_up: EntryIndex? = none }

// Returns an outcome for each contest.
pub fn eliminate(graph: Graph) -> List<Outcome> {
  claim are_outcomes_of(result, graph.contests)

  var outcomes = graph.contests.map(contest => Outcome { winner: contest.pin })
  var remaining = graph.contests.map(contest => contest.candidates.size)
  var field = Field.new(graph)
  while field.pop_weakest() is some(index) {
    Candidate { contest, entry } = graph.candidates[index]
    if remaining[contest] == 1 { continue }
    remaining[contest] -= 1
    outcomes[contest].runner_up = entry
    field.remove(index, contest)
  }

  for index, candidate in graph.candidates {
    if not field.is_removed[index] { outcomes[candidate.contest].winner = candidate.entry }
  }

  outcomes
}

// Whether each winner was a candidate or a pin, and each pinned contest has one.
pub spec fn are_outcomes_of(outcomes: [Outcome], contests: [Contest]) -> Bool {
  outcomes.size == contests.size and every index, contest in contests {
    if outcomes[index].winner is some(entry) {
      contest.candidates.has(entry) or contest.pin == entry
    } else {
      contest.pin is none
    }
  }
}

// A contest's offers to one receiver, the strongest last. Only the strongest one that's still in
// the running counts, since the contest will have just one winner.
type Backing { receiver: CandidateIndex, offers: List<Offer> }

fn Backing.strength(self) -> Evidence { @offers.last()?.strength else 0 }

// A candidate's support, multiplied by its boost.
type Standing { score: Evidence, candidate: CandidateIndex }

fn is_weaker(a: Standing, b: Standing) -> Bool {
  a.score < b.score or (a.score == b.score and a.candidate > b.candidate)
}

// The candidates, and the support that each has from those that haven't been removed.
type Field {
  support: List<Evidence>,
  boosts: List<Int>,
  is_removed: List<Bool>,
  backings_by_contest: List<List<Backing>>,
  // Support only falls, so a candidate's latest standing comes out before its stale ones.
  queue: Heap<Standing>,
}

fn Field.new(graph: Graph) -> Field {
  var field = Field {
    support: List.filled(graph.candidates.size, Evidence(0)),
    boosts: graph.candidates.map(candidate => boost(graph, candidate)),
    is_removed: List.filled(graph.candidates.size, false),
    backings_by_contest: List.filled(graph.contests.size, List<Backing>()),
    queue: Heap(),
  }

  for receiver, candidate in graph.candidates {
    if graph.contests[candidate.contest].candidates.size == 1 { continue }
    var offers = graph.offers_to(candidate)
    offers.sort_by_int(offer => offer.strength.units)
    offers.sort_by_int(offer => graph.candidates[offer.from].contest)
    for group in offers.chunks_by(offer => graph.candidates[offer.from].contest) {
      backing = Backing { receiver, offers: copy group }
      field.support[receiver] += backing.strength()
      field.backings_by_contest[graph.candidates[group[0].from].contest].push(backing)
    }

    field.enqueue(receiver)
  }

  field
}

const base_boost = 1000

// Popularity can at most double a candidate's support, which it does for a contest's most popular.
fn boost(graph: Graph, candidate: Candidate) -> Int {
  favorite = graph.contests[candidate.contest].candidates[0]
  most = graph.catalog.records[favorite].popularity
  if most == 0 { return 2 * base_boost }
  popularity = graph.catalog.records[candidate.entry].popularity
  base_boost + Int(i128(popularity) * base_boost / most)
}

fn Field.enqueue(edit self, candidate: CandidateIndex) {
  @queue.push(Standing { score: @support[candidate] * @boosts[candidate], candidate }, is_weaker)
}

fn Field.pop_weakest(edit self) -> CandidateIndex? {
  while @queue.pop(is_weaker) is some(standing) {
    decreases @queue.size

    if not @is_removed[standing.candidate] { return standing.candidate }
  }

  none
}

// Those that the candidate supported fall back on its contest's next best offer.
fn Field.remove(edit self, candidate: CandidateIndex, contest: ContestIndex) {
  @is_removed[candidate] = true
  var weakened = List<CandidateIndex>()
  for edit backing in @backings_by_contest[contest] {
    if @is_removed[backing.receiver] { continue }
    before = backing.strength()
    while backing.offers.last() is some(best) and @is_removed[best.from] {
      _ = backing.offers.pop()
    }

    if backing.strength() < before {
      @support[backing.receiver] -= before - backing.strength()
      weakened.push(backing.receiver)
    }
  }

  for receiver in weakened { @enqueue(receiver) }
}
