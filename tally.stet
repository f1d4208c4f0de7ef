// Keeps each candidate's support up to date while others are removed.

import ./catalog { Evidence }
import ./contests { ContestIndex }
import ./sums { sum_of_some }
import ./support { Candidate, CandidateIndex, Graph, Offer }

// The candidates, and the support that each has from those that haven't been removed.
pub type Tally {
  pub readonly graph: read Graph,
  pub readonly is_removed: List<Bool>,
  // This is only kept up for candidates that are left, and that had a rival to begin with.
  pub readonly support: List<Evidence>,
  backings_by_contest: List<List<Backing>>,
  // For each candidate, the positions of those of its contest's backings whose best offer it makes.
  // With this, a removal doesn't visit the backings that it can't change.
  leads: List<List<Size>>,
}
  claim @is_removed.size == @graph.candidates.size and @support.size == @graph.candidates.size
  claim every index, candidate in @graph.candidates {
    if not @is_removed[index] and not is_alone(@graph, candidate) {
      @support[index].units == support_for(@graph, @is_removed, candidate)
    }
  }

  claim @backings_by_contest.size == @graph.contests.size
  claim every contest, backings in @backings_by_contest {
    are_backings(@graph, @is_removed, contest, backings, @graph.candidates.size)
      and are_led(@is_removed, backings, @leads)
  }

// A contest's offers to one receiver, the strongest last. Only the strongest one that's still in
// the running counts, since the contest will have just one winner.
type Backing { receiver: CandidateIndex, offers: List<Offer> }

fn Backing.strength(self) -> Evidence { @offers.last()?.strength else 0 }

pub fn Tally.new(graph: Graph) -> Tally {
  claim identical(result.graph, graph) and not result.is_removed.has(true)

  is_removed = List.filled(graph.candidates.size, false)
  var support = List<Evidence>()
  var backings_by_contest = List.filled(graph.contests.size, List<Backing>())
  for receiver, candidate in graph.candidates {
    invariant support.size == receiver and backings_by_contest.size == graph.contests.size
    invariant every done in 0..receiver {
      is_alone(graph, graph.candidates[done])
        or support[done].units == support_for(graph, is_removed, graph.candidates[done])
    }

    invariant every contest, backings in backings_by_contest {
      are_backings(graph, is_removed, contest, backings, receiver)
    }

    if graph.contests[candidate.contest].candidates.size == 1 {
      support.push(0)
    } else {
      support.push(add_backings(graph, is_removed, receiver, edit backings_by_contest))
    }
  }

  leads = index_leads(graph.candidates.size, backings_by_contest)
  Tally { graph, is_removed, support, backings_by_contest, leads }
}

fn index_leads(candidate_count: Size, backings_by_contest: [List<Backing>]) -> List<List<Size>> {
  claim every backings in backings_by_contest {
    every at, backing in backings { is_led(backing, at, result) }
  }

  var leads = List.filled(candidate_count, List<Size>())
  for backings in backings_by_contest {
    for at, backing in backings {
      if backing.offers.last() is some(best) { leads[best.from].push(at) }
    }
  }

  leads
}

// Gives the receiver a backing from each contest that offers it anything, and returns their total.
fn add_backings(
  graph: Graph,
  is_removed: [Bool],
  receiver: CandidateIndex,
  edit backings_by_contest: List<List<Backing>>,
) -> Evidence {
  proved require receiver < graph.candidates.size
    and not is_alone(graph, graph.candidates[receiver])
  proved require is_removed.size == graph.candidates.size and not is_removed.has(true)
  proved require backings_by_contest.size == graph.contests.size
  proved require every contest, backings in backings_by_contest {
    are_backings(graph, is_removed, contest, backings, receiver)
  }

  claim result.units == support_for(graph, is_removed, graph.candidates[receiver])
  claim backings_by_contest.size == graph.contests.size
  claim every contest, backings in backings_by_contest {
    are_backings(graph, is_removed, contest, backings, receiver + 1)
  }

  candidate = graph.candidates[receiver]
  offers = sorted_offers(graph, candidate)
  groups = offers.chunks_by(offer => source(graph, offer))
  proof offers_are_grouped(graph, offers)
  spec sources = groups.map(group => source(graph, group[0]))
  prove sources.all_distinct(each => each)
  prove every at, group in groups { are_offers(graph, is_removed, sources[at], candidate, group) }
  prove every contest in 0..graph.contests.size {
    (any each in sources { each == contest })
      or best_offer(graph, is_removed, contest, candidate) == 0
  }

  var total = Evidence(0)
  for at, group in groups {
    invariant total.units
      == sources[..at].sum(each => best_offer(graph, is_removed, each, candidate))
    invariant backings_by_contest.size == graph.contests.size
    invariant every contest, backings in backings_by_contest {
      if any done in 0..at { sources[done] == contest } {
        are_backings(graph, is_removed, contest, backings, receiver + 1)
      } else {
        are_backings(graph, is_removed, contest, backings, receiver)
      }
    }

    backing = Backing { receiver, offers: copy group }
    proof last_offer_is_best(graph, is_removed, sources[at], candidate, backing.offers)
    total += backing.strength()
    backings_by_contest[source(graph, group[0])].push(backing)
  }

  proof sum_of_some(
    sources,
    graph.contests.size,
    each => best_offer(graph, is_removed, each, candidate),
  )
  total
}

// Returns the offers to a candidate, by contest and then by strength.
fn sorted_offers(graph: Graph, receiver: Candidate) -> List<Offer> {
  claim are_in_order(graph, result)
  claim every offer in result { graph.is_real(offer, receiver) }
  claim every from, giver in graph.candidates {
    graph.strength(giver, receiver) == 0 or any offer in result { offer.from == from }
  }

  var offers = graph.offers_to(receiver)
  offers.sort_by_int(offer => offer.strength.units)
  offers.sort_by_int(offer => source(graph, offer))
  offers
}

fn source(graph: Graph, offer: Offer) -> ContestIndex { graph.candidates[offer.from].contest }

// Those that the candidate supported fall back on its contest's next best offer. Returns those that
// have lost support.
pub fn Tally.remove(edit self, candidate: CandidateIndex) -> List<CandidateIndex> {
  claim identical(@graph, old @graph)
  claim @is_removed == (old @is_removed).with_item_at(candidate, true)
  claim every index in result { index < @support.size }
  claim every index, support in @support {
    support <= (old @support)[index] and (support == (old @support)[index] or result.has(index))
  }

  graph = @graph
  contest = graph.candidates[candidate].contest
  spec was_removed = @is_removed
  @is_removed[candidate] = true
  positions = replace(edit @leads[candidate], [])

  // Only this contest's backings can have been led by the candidate.
  prove every other, backings in @backings_by_contest {
    other == contest or are_led(@is_removed, backings, @leads)
  }

  weakened = fall_back(
    graph,
    proof_only(was_removed),
    @is_removed,
    contest,
    positions,
    edit @backings_by_contest[contest],
    edit @leads,
    edit @support,
  )
  prove every receiver in graph.candidates {
    support_for(graph, @is_removed, receiver) - best_offer(graph, @is_removed, contest, receiver)
      == support_for(graph, was_removed, receiver)
        - best_offer(graph, was_removed, contest, receiver)
  } by {
    sum_differs_at(
      range_list(0, graph.contests.size),
      contest,
      each => best_offer(graph, @is_removed, each, receiver),
      each => best_offer(graph, was_removed, each, receiver),
    )
  }

  weakened
}

// Takes the positions of the backings whose best offer has gone.
fn fall_back(
  graph: Graph,
  was_removed: ProofOnly<List<Bool>>,
  is_removed: [Bool],
  contest: ContestIndex,
  positions: [Size],
  edit backings: List<Backing>,
  edit leads: List<List<Size>>,
  edit support: List<Evidence>,
) -> List<CandidateIndex> {
  proved require is_removed.size == graph.candidates.size and support.size == graph.candidates.size
  proved require was_removed.size == is_removed.size
  proved require every index, was in was_removed { is_removed[index] or not was }
  proved require are_backings(graph, was_removed, contest, backings, graph.candidates.size)
  proved require every at, backing in backings {
    is_up_to_date(is_removed, backing, at, leads) or positions.has(at)
  }

  claim are_backings(graph, is_removed, contest, backings, graph.candidates.size)
  claim are_led(is_removed, backings, leads) and has_leads_of(leads, old leads)
  claim support.size == old support.size and every index in result { index < support.size }
  claim every index, left in support {
    left <= (old support)[index] and (left == (old support)[index] or result.has(index))
  }

  claim every index, receiver in graph.candidates {
    if not is_removed[index] and not is_alone(graph, receiver) {
      (old support)[index].units - support[index].units
        == best_offer(graph, was_removed, contest, receiver)
          - best_offer(graph, is_removed, contest, receiver)
    }
  }

  var weakened = List<CandidateIndex>()
  for done, at in positions {
    invariant backings.size == old backings.size and has_leads_of(leads, old leads)
    invariant every position, backing in backings {
      backing.receiver == (old backings)[position].receiver
    }

    invariant every position, backing in backings {
      is_up_to_date(is_removed, backing, position, leads) or positions[done..].has(position)
    }

    invariant every backing in backings {
      is_removed[backing.receiver]
        or are_offers(
          graph,
          is_removed,
          contest,
          graph.candidates[backing.receiver],
          backing.offers,
        )
    }

    invariant every position, backing in backings {
      (old support)[backing.receiver].units - support[backing.receiver].units
        == (old backings)[position].strength().units - backing.strength().units
    }

    invariant every index, left in support {
      left == (old support)[index] or any backing in old backings { backing.receiver == index }
    }

    receiver = backings[at].receiver
    if is_removed[receiver] { continue }
    lost = backings[at].drop_removed(graph, is_removed, contest)
    spec earlier = leads
    if backings[at].offers.last() is some(best) { leads[best.from].push(at) }
    prove has_leads_of(leads, earlier)
    if lost > 0 {
      support[receiver] -= lost
      weakened.push(receiver)
    }
  }

  prove every at, backing in backings {
    is_removed[backing.receiver]
      or (backing.strength().units
          == best_offer(graph, is_removed, contest, graph.candidates[backing.receiver])
        and (old backings)[at].strength().units
          == best_offer(graph, was_removed, contest, graph.candidates[backing.receiver]))
  } by {
    if not is_removed[backing.receiver] {
      last_offer_is_best(
        graph,
        was_removed,
        contest,
        graph.candidates[backing.receiver],
        (old backings)[at].offers,
      )
      last_offer_is_best(
        graph,
        is_removed,
        contest,
        graph.candidates[backing.receiver],
        backing.offers,
      )
    }
  }

  weakened
}

// Drops the best offers until one's giver is left, and returns the strength that's lost.
fn Backing.drop_removed(
  edit self,
  graph: Graph,
  is_removed: [Bool],
  contest: ContestIndex,
) -> Evidence {
  proved require @receiver < graph.candidates.size and is_removed.size == graph.candidates.size
  proved require are_offers(graph, is_removed, contest, graph.candidates[@receiver], @offers)
  claim @receiver == old @receiver and ends_with_one_left(is_removed, @offers)
  claim are_offers(graph, is_removed, contest, graph.candidates[@receiver], @offers)
  claim result >= 0 and result.units == (old self).strength().units - @strength().units

  before = @strength()
  while @offers.last() is some(best) and is_removed[best.from] { _ = @offers.pop() }

  before - @strength()
}

// A candidate's rivals add nothing to its support, which is the same whichever of them are left.
pub proof fn rivals_add_nothing(graph: Graph, receiver: Candidate, one: [Bool], other: [Bool]) {
  require every index, giver in graph.candidates {
    are_rivals(graph, giver, receiver) or is_left(one, index) == is_left(other, index)
  }

  claim support_for(graph, one, receiver) == support_for(graph, other, receiver)
}

// If a contest calls an entry by a name that only it has, then another contest that can only mean
// that entry adds nothing to any candidate's support, unless that's the first contest's own.
pub proof fn second_mention_adds_nothing(
  graph: Graph,
  is_removed: [Bool],
  first: CandidateIndex,
  second: CandidateIndex,
  receiver: Candidate,
) {
  require is_removed.size == graph.candidates.size, first != second
  require is_left(is_removed, first), is_left(is_removed, second)

  spec named = graph.candidates[first]
  spec again = graph.candidates[second]

  require again.entry == named.entry, is_alone(graph, again), receiver.contest != named.contest
  require every entry, record in graph.catalog.records {
    entry == named.entry or not record.names.has(graph.contests[named.contest].name)
  }

  claim support_for(graph, is_removed, receiver)
    == support_for(graph, is_removed.with_item_at(second, true), receiver)
}

// Whether the two are in one contest, or are different entries that both carry either one's name.
pub spec fn are_rivals(graph: Graph, a: Candidate, b: Candidate) -> Bool {
  a.contest == b.contest
    or (a.entry != b.entry and any index, contest in graph.contests {
      (index == a.contest or index == b.contest)
        and graph.catalog.has_name(a.entry, contest.name)
        and graph.catalog.has_name(b.entry, contest.name)
    })
}

// The claims are written in terms of these definitions.

// A candidate's support, in millionths, which is the best that each contest has left to offer it.
pub spec fn support_for(graph: Graph, is_removed: [Bool], receiver: Candidate) -> Int {
  range_list(0, graph.contests.size)
    .sum(contest => best_offer(graph, is_removed, contest, receiver))
}

pub spec fn best_offer(graph: Graph, is_removed: [Bool], contest: Int, receiver: Candidate) -> Int {
  opaque

  claim result >= 0
  claim every from, giver in graph.candidates {
    if giver.contest == contest and is_left(is_removed, from) {
      graph.strength(giver, receiver) <= result
    }
  }

  claim result == 0 or any from, giver in graph.candidates {
    giver.contest == contest
      and is_left(is_removed, from)
      and graph.strength(giver, receiver) == result
  }

  var best = 0
  for from, giver in graph.candidates {
    if giver.contest == contest and is_left(is_removed, from) {
      best = max(best, graph.strength(giver, receiver))
    }
  }

  best
}

pub spec fn is_left(is_removed: [Bool], candidate: Int) -> Bool {
  0 <= candidate < is_removed.size and not is_removed[candidate]
}

// Whether the candidate never had a rival.
pub spec fn is_alone(graph: Graph, candidate: Candidate) -> Bool {
  candidate.contest < graph.contests.size and graph.contests[candidate.contest].candidates.size == 1
}

// Whether these are all of a contest's backings for the first `count` candidates.
spec fn are_backings(
  graph: Graph,
  is_removed: [Bool],
  contest: Int,
  backings: [Backing],
  count: Int,
) -> Bool {
  backings.all_distinct(backing => backing.receiver)
    and (every backing in backings {
      backing.receiver < count and is_backing(graph, is_removed, contest, backing)
    })
    and every index, receiver in graph.candidates {
      index >= count
        or is_alone(graph, receiver)
        or best_offer(graph, is_removed, contest, receiver) == 0
        or any backing in backings { backing.receiver == index }
    }
}

spec fn is_backing(graph: Graph, is_removed: [Bool], contest: Int, backing: Backing) -> Bool {
  backing.receiver < graph.candidates.size
    and if is_left(is_removed, backing.receiver) {
      are_offers(graph, is_removed, contest, graph.candidates[backing.receiver], backing.offers)
        and ends_with_one_left(is_removed, backing.offers)
    }
}

// Whether these offers are real, are in order, and include all that the contest has left.
spec fn are_offers(
  graph: Graph,
  is_removed: [Bool],
  contest: Int,
  receiver: Candidate,
  offers: [Offer],
) -> Bool {
  offers.sorted((a, b) => a.strength < b.strength)
    and (every offer in offers {
      graph.is_real(offer, receiver) and graph.candidates[offer.from].contest == contest
    })
    and every from, giver in graph.candidates {
      if giver.contest == contest
          and is_left(is_removed, from)
          and graph.strength(giver, receiver) > 0 {
        any offer in offers { offer.from == from }
      }
    }
}

// Whether each backing that's still needed is among the leads of its best offer's giver.
spec fn are_led(is_removed: [Bool], backings: [Backing], leads: [List<Size>]) -> Bool {
  every at, backing in backings { is_up_to_date(is_removed, backing, at, leads) }
}

spec fn is_up_to_date(is_removed: [Bool], backing: Backing, at: Int, leads: [List<Size>]) -> Bool {
  if is_left(is_removed, backing.receiver) {
    ends_with_one_left(is_removed, backing.offers) and is_led(backing, at, leads)
  }
}

spec fn is_led(backing: Backing, at: Int, leads: [List<Size>]) -> Bool {
  if backing.offers.last() is some(best) {
    best.from < leads.size and any lead in leads[best.from] { lead == at }
  }
}

spec fn has_leads_of(leads: [List<Size>], earlier: [List<Size>]) -> Bool {
  leads.size == earlier.size and every from, positions in earlier {
    every at in positions { leads[from].has(at) }
  }
}

spec fn ends_with_one_left(is_removed: [Bool], offers: [Offer]) -> Bool {
  if offers.last() is some(best) { is_left(is_removed, best.from) }
}

spec fn are_in_order(graph: Graph, offers: [Offer]) -> Bool {
  (every offer in offers { offer.from < graph.candidates.size }) and every later in 0..offers.size {
    every earlier in 0..later {
      source(graph, offers[earlier]) < source(graph, offers[later])
        or (source(graph, offers[earlier]) == source(graph, offers[later])
          and offers[earlier].strength <= offers[later].strength)
    }
  }
}

proof fn last_offer_is_best(
  graph: Graph,
  is_removed: [Bool],
  contest: Int,
  receiver: Candidate,
  offers: [Offer],
) {
  require are_offers(graph, is_removed, contest, receiver, offers),
    ends_with_one_left(is_removed, offers)
  claim (offers.last()?.strength else 0).units == best_offer(graph, is_removed, contest, receiver)
}

proof fn offers_are_grouped(graph: Graph, offers: [Offer]) {
  require are_in_order(graph, offers)
  decreases offers.size

  spec groups = offers.chunks_by(offer => source(graph, offer))
  claim every group in groups {
    every offer in group { offers.has(offer) }
  }

  claim every group in groups {
    group.sorted((a, b) => a.strength < b.strength)
      and every offer in group { source(graph, offer) == source(graph, group[0]) }
  }

  claim every offer in offers {
    any group in groups { group.has(offer) }
  }

  claim groups.all_distinct(group => source(graph, group[0]))

  // These steps keep the search short, which matters since importers don't get saved proofs.
  if groups.size > 0 {
    rest = offers[groups[0].size..]
    offers_are_grouped(graph, rest)
    later = rest.chunks_by(offer => source(graph, offer))
    prove groups == [groups[0]] + later
    prove groups[0][0] == offers[0]
    prove rest.size == 0 or source(graph, offers[0]) < source(graph, rest[0])
    prove every offer in rest { source(graph, offers[0]) < source(graph, offer) }
    prove every group in later { source(graph, offers[0]) < source(graph, group[0]) }
    prove every at in 1..groups.size { groups[at] == later[at - 1] }
  }
}
