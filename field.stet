// Finds the least supported candidate, among those that still have a rival.

import ./candidates { Candidate, CandidateIndex }
import ./catalog { EntryIndex, Evidence }
import ./says { Says }
import ./support { Graph }
import ./tally { Tally, is_left, support_for }

// A candidate's support, multiplied by its boost.
type Standing { score: Evidence, candidate: CandidateIndex }

fn is_weaker(a: Standing, b: Standing) -> Bool {
  a.score < b.score or (a.score == b.score and a.candidate > b.candidate)
}

// The candidates that are left, with the weakest at hand.
pub type Field {
  pub readonly tally: Tally,
  boosts: List<Size>,
  // Each contest's candidates, and how many of them it has left.
  lineups: List<List<CandidateIndex>>,
  remaining: List<Size>,
  // A candidate gets a new standing whenever its support changes, and its stale ones stay here.
  queue: Heap<Standing>,
}
  claim @boosts.size == @tally.says.size
  claim every index, candidate in @tally.graph.candidates {
    @boosts[index] == exact_boost(@tally.graph, candidate)
  }

  claim are_lineups(@tally.graph, @lineups, @tally.graph.candidates.size)
  claim @remaining.size == @tally.graph.contests.size
  claim every contest, count in @remaining {
    count == count_left(@tally.graph, @tally.is_removed, contest, @tally.graph.candidates.size)
  }

  claim is_heap(@queue.items(), is_weaker)
  claim every index in 0..@tally.says.size {
    if is_contested(@tally.graph, @tally.is_removed, index) {
      is_queued(@queue.items(), index, @tally.says, @boosts)
    }
  }

pub fn Field.new(graph: Graph) -> Field {
  claim identical(result.tally.graph, graph) and not result.tally.is_removed.has(true)

  tally = Tally.new(graph)
  boosts = graph.candidates.map(candidate => boost(graph, candidate))
  var lineups = List.filled(graph.contests.size, List<CandidateIndex>())
  var remaining = List.filled(graph.contests.size, Size(0))
  for index, candidate in graph.candidates {
    invariant are_lineups(graph, lineups, index) and remaining.size == graph.contests.size
    invariant every contest, count in remaining {
      count == count_left(graph, tally.is_removed, contest, index)
    }

    lineups[candidate.contest].push(index)
    remaining[candidate.contest] += 1
  }

  var queue = Heap<Standing>()
  enqueue(
    edit queue,
    List.filled_by(graph.candidates.size, index => CandidateIndex(index)),
    tally.says,
    boosts,
  )
  Field { tally, boosts, lineups, remaining, queue }
}

const base_boost = 1000

// Popularity can at most double a candidate's support, which it does for a contest's most popular.
fn boost(graph: Graph, candidate: Candidate) -> Size {
  claim result == exact_boost(graph, candidate)

  favorite = graph.contests[candidate.contest].candidates[0]
  most = graph.catalog.records[favorite].popularity
  if most == 0 { return 2 * base_boost }
  popularity = graph.catalog.records[candidate.entry].popularity
  base_boost + Int(i128(popularity) * base_boost / most)
}

// Adds these candidates' present standings to the queue.
fn enqueue(edit queue: Heap<Standing>, candidates: [CandidateIndex], says: [Says], boosts: [Size]) {
  proved require is_heap(queue.items(), is_weaker)
  claim is_heap(queue.items(), is_weaker)
  claim every standing in (old queue).items() { queue.items().has(standing) }
  claim every candidate in candidates { is_queued(queue.items(), candidate, says, boosts) }

  for candidate in candidates {
    queue.push(Standing { score: says[candidate].total * boosts[candidate], candidate }, is_weaker)
  }
}

// Returns the next candidate to remove, or none once no contest has more than one left.
pub fn Field.find_weakest(edit self) -> CandidateIndex? {
  claim identical(@tally, old @tally)
  claim if result is some(loser) {
    is_weakest(@tally.graph, @tally.is_removed, loser)
  } else {
    every index in 0..@tally.says.size { not is_contested(@tally.graph, @tally.is_removed, index) }
  }

  while @queue.peek() is some(standing) {
    invariant is_heap(@queue.items(), is_weaker)
    invariant every index in 0..@tally.says.size {
      if is_contested(@tally.graph, @tally.is_removed, index) {
        is_queued(@queue.items(), index, @tally.says, @boosts)
      }
    }

    decreases @queue.size

    candidate = standing.candidate
    contest = @tally.graph.candidates[candidate].contest
    proof rivals_are_counted(@tally.graph, @tally.is_removed, candidate)
    if not @tally.is_removed[candidate]
        and @remaining[contest] > 1
        and standing.score == @tally.says[candidate].total * @boosts[candidate] {
      prove is_minimum(standing, @queue.items(), is_weaker)
      return candidate
    }

    @queue.pop(is_weaker)
  }

  none
}

// If the loser has just one rival left, returns that rival's support less its own.
pub fn Field.lead_over(self, loser: CandidateIndex) -> Evidence? {
  proved require is_left(@tally.is_removed, loser)
  claim is_lead_over(@tally.graph, @tally.is_removed, loser, result?.units)

  contest = @tally.graph.candidates[loser].contest
  proof two_are_left(@tally.graph, @tally.is_removed, loser)
  if @remaining[contest] != 2 { return none }
  winner =
    try @lineups[contest].first_where(index => index != loser and not @tally.is_removed[index])
  @tally.says[winner].total - @tally.says[loser].total
}

pub fn Field.remove(edit self, loser: CandidateIndex) {
  proved require is_left(@tally.is_removed, loser)
  claim identical(@tally.graph, old @tally.graph)
  claim @tally.is_removed == (old @tally.is_removed).with_item_at(loser, true)

  proof one_fewer_is_left(@tally.graph, @tally.is_removed, loser)
  @remaining[@tally.graph.candidates[loser].contest] -= 1
  changed = @tally.remove(loser)
  enqueue(edit @queue, changed, @tally.says, @boosts)
}

// The claims are written in terms of these definitions.

// Whether the candidate has the lowest score of all that still have a rival, and is the last of any
// that tie.
pub spec fn is_weakest(graph: Graph, is_removed: [Bool], loser: CandidateIndex) -> Bool {
  is_contested(graph, is_removed, loser) and every index, other in graph.candidates {
    if is_contested(graph, is_removed, index) {
      lowest = score(graph, is_removed, graph.candidates[loser])
      lowest < score(graph, is_removed, other)
        or (lowest == score(graph, is_removed, other) and index <= loser)
    }
  }
}

// Whether the candidate is left, and so is a rival.
pub spec fn is_contested(graph: Graph, is_removed: [Bool], index: Int) -> Bool {
  is_left(is_removed, index)
    and index < graph.candidates.size
    and any at, rival in graph.candidates {
      at != index and is_left(is_removed, at) and rival.contest == graph.candidates[index].contest
    }
}

// Whether this is the lead that the loser's last rival has over it, if it has just one left.
pub spec fn is_lead_over(graph: Graph, is_removed: [Bool], loser: Int, lead: Int?) -> Bool {
  opaque

  every index, winner in graph.candidates {
    if are_last_two(graph, is_removed, index, loser) {
      lead
        == support_for(graph, is_removed, winner)
          - support_for(graph, is_removed, graph.candidates[loser])
    }
  }
}

// Whether these two are all that one contest has left.
pub spec fn are_last_two(graph: Graph, is_removed: [Bool], one: Int, other: Int) -> Bool {
  one != other
    and 0 <= one < graph.candidates.size
    and 0 <= other < graph.candidates.size
    and every index, candidate in graph.candidates {
      (is_left(is_removed, index) and candidate.contest == graph.candidates[other].contest)
        == (index == one or index == other)
    }
}

spec fn score(graph: Graph, is_removed: [Bool], candidate: Candidate) -> Int {
  support_for(graph, is_removed, candidate) * exact_boost(graph, candidate)
}

// 1 plus the candidate's share of its most popular rival's popularity, in thousandths.
spec fn exact_boost(graph: Graph, candidate: Candidate) -> Int {
  contest = graph.contests.get(candidate.contest) else return 0
  most = contest.candidates.map(entry => popularity(graph, entry)).max() else 0
  if most == 0 { 2000 } else { 1000 + 1000 * popularity(graph, candidate.entry) / most }
}

spec fn popularity(graph: Graph, entry: EntryIndex) -> Int {
  graph.catalog.records.get(entry)?.popularity else 0
}

// Whether each contest's lineup has just its own of the first `size` candidates.
spec fn are_lineups(graph: Graph, lineups: [List<CandidateIndex>], size: Int) -> Bool {
  lineups.size == graph.contests.size
    and (every contest, lineup in lineups {
      every index in lineup { graph.candidates.get(index)?.contest == contest }
    })
    and every index, candidate in graph.candidates {
      index >= size or any each in lineups[candidate.contest] { each == index }
    }
}

// How many of the first `size` candidates are left in the contest.
spec fn count_left(graph: Graph, is_removed: [Bool], contest: Int, size: Int) -> Int {
  range_list(0, size)
    .count(index => is_left(is_removed, index) and graph.candidates.get(index)?.contest == contest)
}

spec fn is_queued(standings: [Standing], candidate: Int, says: [Says], boosts: [Size]) -> Bool {
  0 <= candidate < min(says.size, boosts.size) and any standing in standings {
    standing.candidate == candidate
      and standing.score.units == says[candidate].total.units * boosts[candidate]
  }
}

proof fn rivals_are_counted(graph: Graph, is_removed: [Bool], index: Int) {
  require 0 <= index < graph.candidates.size

  spec contest = graph.candidates[index].contest
  claim is_contested(graph, is_removed, index)
    == (is_left(is_removed, index)
      and count_left(graph, is_removed, contest, graph.candidates.size) > 1)

  count_differs_at(
    range_list(0, graph.candidates.size),
    index,
    at => is_left(is_removed, at) and graph.candidates.get(at)?.contest == contest,
    at => at != index and is_left(is_removed, at) and graph.candidates.get(at)?.contest == contest,
  )
}

proof fn two_are_left(graph: Graph, is_removed: [Bool], loser: CandidateIndex) {
  require is_removed.size == graph.candidates.size, is_left(is_removed, loser)

  spec contest = graph.candidates[loser].contest
  claim every index in 0..graph.candidates.size {
    if are_last_two(graph, is_removed, index, loser) {
      count_left(graph, is_removed, contest, graph.candidates.size) == 2
    }
  } by {
    // Taking out both would leave none.
    if are_last_two(graph, is_removed, index, loser) {
      fewer = is_removed.with_item_at(loser, true)
      one_fewer_is_left(graph, is_removed, loser)
      one_fewer_is_left(graph, fewer, index)
      prove count_left(graph, fewer.with_item_at(index, true), contest, graph.candidates.size) == 0
    }
  }
}

proof fn one_fewer_is_left(graph: Graph, is_removed: [Bool], loser: CandidateIndex) {
  require is_removed.size == graph.candidates.size, is_left(is_removed, loser)

  spec after = is_removed.with_item_at(loser, true)
  claim every contest in 0..graph.contests.size {
    count_left(graph, after, contest, graph.candidates.size)
      == count_left(graph, is_removed, contest, graph.candidates.size)
        - Int(graph.candidates[loser].contest == contest)
  } by {
    count_differs_at(
      range_list(0, graph.candidates.size),
      loser,
      at => is_left(is_removed, at) and graph.candidates.get(at)?.contest == contest,
      at => is_left(after, at) and graph.candidates.get(at)?.contest == contest,
    )
  }
}
