// Keeps each candidate's support up to date while others are removed.

import ./candidates { Candidate, CandidateIndex, differ_only_in_kind }
import ./catalog { EntryIndex }
import ./contests { ContestIndex }
import ./says { Says, repeat_adds_nothing, total_of }
import ./support { Graph, Offer }

// The candidates, and the support that each has from those that haven't been removed.
pub type Tally {
  pub readonly graph: read Graph,
  pub readonly is_removed: List<Bool>,
  // These are only kept up for candidates that are left, and that had a rival to begin with.
  pub readonly says: List<Says>,
  backings_by_contest: List<List<Backing>>,
  // For each candidate, the positions of those of its contest's backings that put it forward.
  // With this, a removal doesn't visit the backings that it can't change.
  by_nominee: List<List<Size>>,
}
  claim @is_removed.size == @graph.candidates.size and @says.size == @graph.candidates.size
  claim every index, candidate in @graph.candidates {
    if not @is_removed[index] and not is_alone(@graph, candidate) {
      @says[index].total.units == support_for(@graph, @is_removed, candidate)
        and are_says(@graph, @is_removed, candidate, @says[index])
    }
  }

  claim @backings_by_contest.size == @graph.contests.size
  claim every contest, backings in @backings_by_contest {
    are_backings(@graph, @is_removed, contest, backings, @graph.candidates.size)
      and are_indexed(@is_removed, backings, @by_nominee)
  }

// A contest's offers to one receiver, the best last. It puts forward only the best one that's still
// in the running, since it will have just one winner.
type Backing { receiver: CandidateIndex, offers: List<Offer> }

pub fn Tally.new(graph: Graph) -> Tally {
  claim identical(result.graph, graph) and not result.is_removed.has(true)

  is_removed = List.filled(graph.candidates.size, false)
  var says = List<Says>()
  var backings_by_contest = List.filled(graph.contests.size, List<Backing>())
  for receiver, candidate in graph.candidates {
    invariant says.size == receiver and backings_by_contest.size == graph.contests.size
    invariant every done in 0..receiver {
      is_alone(graph, graph.candidates[done])
        or are_says(graph, is_removed, graph.candidates[done], says[done])
    }

    invariant every contest, backings in backings_by_contest {
      are_backings(graph, is_removed, contest, backings, receiver)
    }

    if graph.contests[candidate.contest].candidates.size == 1 {
      says.push(Says.new(graph, candidate))
    } else {
      says.push(add_backings(graph, is_removed, receiver, edit backings_by_contest))
    }
  }

  by_nominee = index_by_nominee(graph.candidates.size, backings_by_contest)
  Tally { graph, is_removed, says, backings_by_contest, by_nominee }
}

fn index_by_nominee(
  candidate_count: Size,
  backings_by_contest: [List<Backing>],
) -> List<List<Size>> {
  claim every backings in backings_by_contest {
    every at, backing in backings { is_indexed(backing, at, result) }
  }

  var by_nominee = List.filled(candidate_count, List<Size>())
  for backings in backings_by_contest {
    for at, backing in backings {
      if backing.offers.last() is some(best) { by_nominee[best.from].push(at) }
    }
  }

  by_nominee
}

// Gives the receiver a backing from each contest that offers it anything, and returns their says.
fn add_backings(
  graph: Graph,
  is_removed: [Bool],
  receiver: CandidateIndex,
  edit backings_by_contest: List<List<Backing>>,
) -> Says {
  proved require receiver < graph.candidates.size
    and not is_alone(graph, graph.candidates[receiver])
  proved require is_removed.size == graph.candidates.size and not is_removed.has(true)
  proved require backings_by_contest.size == graph.contests.size
  proved require every contest, backings in backings_by_contest {
    are_backings(graph, is_removed, contest, backings, receiver)
  }

  claim are_says(graph, is_removed, graph.candidates[receiver], result)
  claim backings_by_contest.size == graph.contests.size
  claim every contest, backings in backings_by_contest {
    are_backings(graph, is_removed, contest, backings, receiver + 1)
  }

  candidate = graph.candidates[receiver]
  offers = sorted_offers(graph, candidate)
  groups = offers.chunks_by(offer => source(graph, offer))
  proof offers_are_grouped(graph, offers)
  spec sources = groups.map(group => source(graph, group[0]))
  prove sources.all_distinct(each => each)
  prove every at, group in groups { has_offers(graph, is_removed, sources[at], candidate, group) }
  prove every contest in 0..graph.contests.size {
    (any each in sources { each == contest })
      or nominee(graph, is_removed, contest, candidate) is none
  }

  var says = Says.new(graph, candidate)
  for at, group in groups {
    invariant says.is_consistent(graph) and says.receiver == candidate
    invariant every contest, entry in says.nominees {
      if any done in 0..at { sources[done] == contest } {
        entry == nominee(graph, is_removed, contest, candidate)
      } else {
        entry is none
      }
    }

    invariant backings_by_contest.size == graph.contests.size
    invariant every contest, backings in backings_by_contest {
      if any done in 0..at { sources[done] == contest } {
        are_backings(graph, is_removed, contest, backings, receiver + 1)
      } else {
        are_backings(graph, is_removed, contest, backings, receiver)
      }
    }

    // Of offers that tie, the best is from the candidate that comes first.
    ranked = group.sorted_by(offer => (offer.strength, -offer.from))
    proof last_offer_is_best(graph, is_removed, sources[at], candidate, ranked)
    says.add(graph, ranked[ranked.size - 1])
    backings_by_contest[source(graph, group[0])].push(Backing { receiver, offers: ranked })
  }

  says
}

// Returns the offers to a candidate, by contest.
fn sorted_offers(graph: Graph, receiver: Candidate) -> List<Offer> {
  claim are_in_order(graph, result)
  claim every offer in result { graph.is_real(offer, receiver) }
  claim every from, giver in graph.candidates {
    graph.strength(giver, receiver) == 0 or any offer in result { offer.from == from }
  }

  var offers = graph.offers_to(receiver)
  offers.sort_by_int(offer => source(graph, offer))
  offers
}

fn source(graph: Graph, offer: Offer) -> ContestIndex { graph.candidates[offer.from].contest }

// Those that the candidate supported fall back on its contest's next best offer. Returns those
// whose support has changed. It may have risen, if another contest still puts the same entry
// forward.
pub fn Tally.remove(edit self, candidate: CandidateIndex) -> List<CandidateIndex> {
  claim identical(@graph, old @graph)
  claim @is_removed == (old @is_removed).with_item_at(candidate, true)
  claim every index in result { index < @says.size }
  claim every index, says in @says { says.total == (old @says)[index].total or result.has(index) }

  graph = @graph
  contest = graph.candidates[candidate].contest
  spec was_removed = @is_removed
  @is_removed[candidate] = true
  positions = replace(edit @by_nominee[candidate], [])

  // Only this contest's backings can have put the candidate forward.
  prove every other, backings in @backings_by_contest {
    other == contest or are_indexed(@is_removed, backings, @by_nominee)
  }

  fall_back(
    graph,
    proof_only(was_removed),
    @is_removed,
    contest,
    positions,
    edit @backings_by_contest[contest],
    edit @by_nominee,
    edit @says,
  )
}

// Takes the positions of the backings whose best offer has gone, and returns the candidates whose
// support changes.
fn fall_back(
  graph: Graph,
  was_removed: ProofOnly<List<Bool>>,
  is_removed: [Bool],
  contest: ContestIndex,
  positions: [Size],
  edit backings: List<Backing>,
  edit by_nominee: List<List<Size>>,
  edit says: List<Says>,
) -> List<CandidateIndex> {
  proved require is_removed.size == graph.candidates.size and says.size == graph.candidates.size
  proved require was_removed.size == is_removed.size and contest < graph.contests.size
  proved require every index, was in was_removed {
    is_removed[index] == was or (is_removed[index] and graph.candidates[index].contest == contest)
  }

  proved require are_backings(graph, was_removed, contest, backings, graph.candidates.size)
  proved require every at, backing in backings {
    is_up_to_date(is_removed, backing, at, by_nominee) or positions.has(at)
  }

  proved require every index, receiver in graph.candidates {
    is_removed[index]
      or is_alone(graph, receiver)
      or are_says(graph, was_removed, receiver, says[index])
  }

  claim are_backings(graph, is_removed, contest, backings, graph.candidates.size)
  claim are_indexed(is_removed, backings, by_nominee) and has_all_of(by_nominee, old by_nominee)
  claim says.size == old says.size and every index in result { index < says.size }
  claim every index, now in says { now.total == (old says)[index].total or result.has(index) }
  claim every index, receiver in graph.candidates {
    is_removed[index]
      or is_alone(graph, receiver)
      or are_says(graph, is_removed, receiver, says[index])
  }

  prove every backing in backings {
    is_removed[backing.receiver]
      or is_counted(graph, is_removed, contest, backing, says[backing.receiver])
  } by {
    if not is_removed[backing.receiver] {
      receiver = graph.candidates[backing.receiver]
      others_stay(graph, was_removed, is_removed, contest, receiver)
      last_offer_is_best(graph, was_removed, contest, receiver, backing.offers)
    }
  }

  var changed = List<CandidateIndex>()
  for done, at in positions {
    invariant backings.size == old backings.size and has_all_of(by_nominee, old by_nominee)

    invariant every position, backing in backings {
      is_up_to_date(is_removed, backing, position, by_nominee) or positions[done..].has(position)
    }

    invariant every backing in backings {
      is_removed[backing.receiver]
        or is_counted(graph, is_removed, contest, backing, says[backing.receiver])
    }

    invariant every index, now in says {
      identical(now, (old says)[index]) or any backing in old backings { backing.receiver == index }
    }

    receiver = backings[at].receiver
    if is_removed[receiver] { continue }
    before = says[receiver].total
    backings[at].drop_removed(graph, is_removed, contest, edit says[receiver])
    if backings[at].offers.last() is some(best) { by_nominee[best.from].push(at) }
    if says[receiver].total != before { changed.push(receiver) }
  }

  // Each backing's last offer is now its contest's best.
  prove every backing in backings {
    is_removed[backing.receiver]
      or are_says(graph, is_removed, graph.candidates[backing.receiver], says[backing.receiver])
  }

  // Nothing has changed for a candidate that the contest didn't back.
  prove every receiver in graph.candidates {
    if nominee(graph, was_removed, contest, receiver) is none {
      nominees(graph, is_removed, receiver) == nominees(graph, was_removed, receiver)
    }
  } by {
    others_stay(graph, was_removed, is_removed, contest, receiver)
  }

  changed
}

// Drops the best offers until one's giver is left, and puts that one forward instead.
fn Backing.drop_removed(
  edit self,
  graph: Graph,
  is_removed: [Bool],
  contest: ContestIndex,
  edit says: Says,
) {
  proved require is_removed.size == graph.candidates.size
  proved require is_counted(graph, is_removed, contest, self, says)
  claim @receiver == old @receiver and ends_with_one_left(is_removed, @offers)
  claim is_counted(graph, is_removed, contest, self, says)

  if @offers.last() is some(gone) { says.withdraw(graph, gone) }
  while @offers.last() is some(best) and is_removed[best.from] { _ = @offers.pop() }
  if @offers.last() is some(best) { says.add(graph, best) }
}

// A candidate's rivals add nothing to its support, which is the same whichever of them are left.
pub proof fn rivals_add_nothing(graph: Graph, receiver: Candidate, one: [Bool], other: [Bool]) {
  require every index, giver in graph.candidates {
    are_rivals(graph, giver, receiver) or is_left(one, index) == is_left(other, index)
  }

  claim support_for(graph, one, receiver) == support_for(graph, other, receiver)

  prove nominees(graph, one, receiver) == nominees(graph, other, receiver)
}

// If a contest calls an entry by a name that only it has, then another contest that can only mean
// that entry adds nothing to any candidate's support, unless that candidate is the first contest's
// own, or both are for unpinned mentions of that name.
pub proof fn second_mention_adds_nothing(
  graph: Graph,
  is_removed: [Bool],
  first: CandidateIndex,
  second: CandidateIndex,
  receiver: Candidate,
) {
  require is_removed.size == graph.candidates.size, first != second
  require is_left(is_removed, first), is_left(is_removed, second)

  spec named = graph.candidates[first]
  spec again = graph.candidates[second]

  require again.entry == named.entry, is_alone(graph, again), receiver.contest != named.contest
  require not differ_only_in_kind(graph.contests, named.contest, receiver.contest)
  require every entry, record in graph.catalog.records {
    entry == named.entry or not record.names.has(graph.contests[named.contest].name)
  }

  claim support_for(graph, is_removed, receiver)
    == support_for(graph, is_removed.with_item_at(second, true), receiver)

  without = is_removed.with_item_at(second, true)
  prove every contest in 0..graph.contests.size {
    if contest != again.contest {
      best_giver(graph, is_removed, contest, receiver)
        == best_giver(graph, without, contest, receiver)
    }
  }

  prove every index, giver in graph.candidates {
    (giver.contest == named.contest) == (index == first)
      and (giver.contest == again.contest) == (index == second)
  }

  prove if nominee(graph, is_removed, again.contest, receiver) is some(entry) {
    can_give(graph, without, named.contest, first, receiver)
      and nominee(graph, without, named.contest, receiver) == entry
  }

  all = nominees(graph, is_removed, receiver)
  fewer = nominees(graph, without, receiver)
  prove fewer == all.with_item_at(again.contest, none)
  repeat_adds_nothing(graph, receiver, all, again.contest, named.contest)
}

// Whether the two are in one contest, or are different entries that both carry either one's name.
pub spec fn are_rivals(graph: Graph, a: Candidate, b: Candidate) -> Bool {
  a.contest == b.contest
    or (a.entry != b.entry and any index, contest in graph.contests {
      (index == a.contest or index == b.contest)
        and graph.catalog.has_name(a.entry, contest.name)
        and graph.catalog.has_name(b.entry, contest.name)
    })
}

// The claims are written in terms of these definitions.

// A candidate's support, in millionths, which is the worth of its found cues, plus its relatedness
// to the different entries that the contests put forward for it.
pub spec fn support_for(graph: Graph, is_removed: [Bool], receiver: Candidate) -> Int {
  graph.exact_from_cues(receiver) + total_of(graph, receiver, nominees(graph, is_removed, receiver))
}

spec fn nominees(graph: Graph, is_removed: [Bool], receiver: Candidate) -> [EntryIndex?] {
  range_list(0, graph.contests.size).map(contest => nominee(graph, is_removed, contest, receiver))
}

// The entry that a contest puts forward for the receiver, unless it has no support left to give.
spec fn nominee(
  graph: Graph,
  is_removed: [Bool],
  contest: Int,
  receiver: Candidate,
) -> EntryIndex? {
  graph.candidates.get(try best_giver(graph, is_removed, contest, receiver))?.entry
}

// Of the contest's candidates that are left, the one with the most support for the receiver. Of any
// that tie, it's the first in the graph, which is the more popular and then has the earlier id.
spec fn best_giver(graph: Graph, is_removed: [Bool], contest: Int, receiver: Candidate) -> Int? {
  opaque

  claim if result is some(best) { can_give(graph, is_removed, contest, best, receiver) }
  claim every from, giver in graph.candidates {
    if can_give(graph, is_removed, contest, from, receiver) {
      result is some(best)
        and graph.strength(giver, receiver) <= graph.strength(graph.candidates[best], receiver)
        and (best <= from
          or graph.strength(giver, receiver) < graph.strength(graph.candidates[best], receiver))
    }
  }

  var best: Int? = none
  var most = 0
  for from, giver in graph.candidates {
    invariant if best is some(at) {
      at < from
        and can_give(graph, is_removed, contest, at, receiver)
        and most == graph.strength(graph.candidates[at], receiver)
    } else {
      most == 0
    }

    invariant every done in 0..from {
      if can_give(graph, is_removed, contest, done, receiver) {
        graph.strength(graph.candidates[done], receiver) < most
          or (graph.strength(graph.candidates[done], receiver) == most and (best else 0) <= done)
      }
    }

    if can_give(graph, is_removed, contest, from, receiver)
        and graph.strength(giver, receiver) > most {
      (best, most) = (from, graph.strength(giver, receiver))
    }
  }

  best
}

// Whether this candidate is left in the contest, and has any support for the receiver.
spec fn can_give(
  graph: Graph,
  is_removed: [Bool],
  contest: Int,
  from: Int,
  receiver: Candidate,
) -> Bool {
  is_left(is_removed, from)
    and from < graph.candidates.size
    and graph.candidates[from].contest == contest
    and graph.strength(graph.candidates[from], receiver) > 0
}

pub spec fn is_left(is_removed: [Bool], candidate: Int) -> Bool {
  0 <= candidate < is_removed.size and not is_removed[candidate]
}

// Whether the candidate never had a rival.
pub spec fn is_alone(graph: Graph, candidate: Candidate) -> Bool {
  candidate.contest < graph.contests.size and graph.contests[candidate.contest].candidates.size == 1
}

// Whether these says are those of the entries that are put forward for the receiver.
spec fn are_says(graph: Graph, is_removed: [Bool], receiver: Candidate, says: Says) -> Bool {
  says.is_consistent(graph)
    and says.receiver == receiver
    and says.nominees == nominees(graph, is_removed, receiver)
}

// Whether the says are up to date, except that this contest's is that of the backing's last offer,
// whose giver may have been removed.
spec fn is_counted(
  graph: Graph,
  is_removed: [Bool],
  contest: Int,
  backing: Backing,
  says: Says,
) -> Bool {
  receiver = graph.candidates.get(backing.receiver) else return false
  are_offers(graph, is_removed, contest, receiver, backing.offers)
    and says.is_consistent(graph)
    and says.receiver == receiver
    and every each, entry in says.nominees {
      entry
        == if each == contest {
          last_entry(graph, backing.offers)
        } else {
          nominee(graph, is_removed, each, receiver)
        }
    }
}

spec fn last_entry(graph: Graph, offers: [Offer]) -> EntryIndex? {
  graph.candidates.get((try offers.last()).from)?.entry
}

// Whether these are all of a contest's backings for the first `count` candidates.
spec fn are_backings(
  graph: Graph,
  is_removed: [Bool],
  contest: Int,
  backings: [Backing],
  count: Int,
) -> Bool {
  backings.all_distinct(backing => backing.receiver)
    and (every backing in backings {
      backing.receiver < count and is_backing(graph, is_removed, contest, backing)
    })
    and every index, receiver in graph.candidates {
      index >= count
        or is_alone(graph, receiver)
        or nominee(graph, is_removed, contest, receiver) is none
        or any backing in backings { backing.receiver == index }
    }
}

spec fn is_backing(graph: Graph, is_removed: [Bool], contest: Int, backing: Backing) -> Bool {
  backing.receiver < graph.candidates.size
    and not is_alone(graph, graph.candidates[backing.receiver])
    and if is_left(is_removed, backing.receiver) {
      are_offers(graph, is_removed, contest, graph.candidates[backing.receiver], backing.offers)
        and ends_with_one_left(is_removed, backing.offers)
    }
}

// Whether these offers are real, are in order, and include all that the contest has left.
spec fn are_offers(
  graph: Graph,
  is_removed: [Bool],
  contest: Int,
  receiver: Candidate,
  offers: [Offer],
) -> Bool {
  offers.sorted((a, b) => a.strength < b.strength or (a.strength == b.strength and a.from > b.from))
    and has_offers(graph, is_removed, contest, receiver, offers)
}

spec fn has_offers(
  graph: Graph,
  is_removed: [Bool],
  contest: Int,
  receiver: Candidate,
  offers: [Offer],
) -> Bool {
  (every offer in offers {
    graph.is_real(offer, receiver) and graph.candidates[offer.from].contest == contest
  })
    and every from, giver in graph.candidates {
      if giver.contest == contest
          and is_left(is_removed, from)
          and graph.strength(giver, receiver) > 0 {
        any offer in offers { offer.from == from }
      }
    }
}

// Whether each backing that's still needed is listed under its best offer's giver.
spec fn are_indexed(is_removed: [Bool], backings: [Backing], by_nominee: [List<Size>]) -> Bool {
  every at, backing in backings { is_up_to_date(is_removed, backing, at, by_nominee) }
}

spec fn is_up_to_date(
  is_removed: [Bool],
  backing: Backing,
  at: Int,
  by_nominee: [List<Size>],
) -> Bool {
  if is_left(is_removed, backing.receiver) {
    ends_with_one_left(is_removed, backing.offers) and is_indexed(backing, at, by_nominee)
  }
}

spec fn is_indexed(backing: Backing, at: Int, by_nominee: [List<Size>]) -> Bool {
  if backing.offers.last() is some(best) {
    best.from < by_nominee.size and any each in by_nominee[best.from] { each == at }
  }
}

spec fn has_all_of(by_nominee: [List<Size>], earlier: [List<Size>]) -> Bool {
  by_nominee.size == earlier.size and every from, positions in earlier {
    every at in positions { by_nominee[from].has(at) }
  }
}

spec fn ends_with_one_left(is_removed: [Bool], offers: [Offer]) -> Bool {
  if offers.last() is some(best) { is_left(is_removed, best.from) }
}

spec fn are_in_order(graph: Graph, offers: [Offer]) -> Bool {
  (every offer in offers { offer.from < graph.candidates.size }) and every later in 0..offers.size {
    every earlier in 0..later {
      source(graph, offers[earlier]) <= source(graph, offers[later])
    }
  }
}

// Removals from one contest don't change what the others put forward.
proof fn others_stay(
  graph: Graph,
  was_removed: [Bool],
  is_removed: [Bool],
  contest: Int,
  receiver: Candidate,
) {
  require was_removed.size == graph.candidates.size, is_removed.size == graph.candidates.size
  require every index, giver in graph.candidates {
    giver.contest == contest or is_removed[index] == was_removed[index]
  }

  claim every other in 0..graph.contests.size {
    if other != contest {
      nominee(graph, is_removed, other, receiver) == nominee(graph, was_removed, other, receiver)
    }
  }
}

proof fn last_offer_is_best(
  graph: Graph,
  is_removed: [Bool],
  contest: Int,
  receiver: Candidate,
  offers: [Offer],
) {
  require are_offers(graph, is_removed, contest, receiver, offers),
    ends_with_one_left(is_removed, offers)
  claim last_entry(graph, offers) == nominee(graph, is_removed, contest, receiver)
}

proof fn offers_are_grouped(graph: Graph, offers: [Offer]) {
  require are_in_order(graph, offers)
  decreases offers.size

  spec groups = offers.chunks_by(offer => source(graph, offer))
  claim every group in groups {
    every offer in group { offers.has(offer) }
  }

  claim every group in groups {
    every offer in group { source(graph, offer) == source(graph, group[0]) }
  }

  claim every offer in offers {
    any group in groups { group.has(offer) }
  }

  claim groups.all_distinct(group => source(graph, group[0]))

  // These steps keep the search short, which matters since importers don't get saved proofs.
  if groups.size > 0 {
    rest = offers[groups[0].size..]
    offers_are_grouped(graph, rest)
    later = rest.chunks_by(offer => source(graph, offer))
    prove groups == [groups[0]] + later
    prove groups[0][0] == offers[0]
    prove rest.size == 0 or source(graph, offers[0]) < source(graph, rest[0])
    prove every offer in rest { source(graph, offers[0]) < source(graph, offer) }
    prove every group in later { source(graph, offers[0]) < source(graph, group[0]) }
    prove every at in 1..groups.size { groups[at] == later[at - 1] }
  }
}
