// Adds up the entries that the other contests put forward for a candidate. Each entry has one say,
// however many contests put it forward.

import ./candidates { Candidate }
import ./catalog { EntryIndex, Evidence }
import ./support { Graph, Offer }

// What one candidate has from its cues, and from the entries that are put forward for it.
pub type Says {
  pub readonly total: Evidence,
  // How many contests put forward each entry. To save time and memory, this leaves out the entries
  // that are in just one contest, as most are.
  counts: Map<EntryIndex, Size>,
  pub readonly receiver: ProofOnly<Candidate>,
  // The entry that each contest puts forward.
  pub readonly nominees: ProofOnly<List<EntryIndex?>>,
}

pub fn Says.new(graph: Graph, receiver: Candidate) -> Says {
  claim result.is_consistent(graph) and result.receiver == receiver
  claim every nominee in result.nominees { nominee is none }

  Says {
    total: graph.from_cues(receiver),
    counts: Map(),
    receiver: proof_only(receiver),
    nominees: proof_only(graph.contests.map(_ => none)),
  }
}

// Notes that the giver's contest now puts it forward.
pub fn Says.add(edit self, graph: Graph, offer: Offer) {
  proved require @is_consistent(graph) and graph.is_real(offer, @receiver)

  spec giver = graph.candidates[offer.from]
  proved require @nominees[giver.contest] is none

  claim @is_consistent(graph) and @receiver == old @receiver
  claim @nominees == (old @nominees).with_item_at(giver.contest, giver.entry)

  proof one_more_say(graph, @receiver, @nominees, giver)
  @nominees = proof_only(@nominees.with_item_at(giver.contest, giver.entry))
  if graph.is_in_other_contests(offer.from) {
    edit count = @counts.get_or_insert(graph.candidates[offer.from].entry, 0)
    count += 1
    if count > 1 { return }
  }

  @total += offer.strength
}

// Notes that the giver's contest no longer puts it forward.
pub fn Says.withdraw(edit self, graph: Graph, offer: Offer) {
  proved require @is_consistent(graph) and graph.is_real(offer, @receiver)

  spec giver = graph.candidates[offer.from]
  proved require @nominees[giver.contest] == giver.entry

  claim @is_consistent(graph) and @receiver == old @receiver
  claim @nominees == (old @nominees).with_item_at(giver.contest, none)

  spec before = @nominees
  @nominees = proof_only(@nominees.with_item_at(giver.contest, none))
  proof one_more_say(graph, @receiver, @nominees, giver)
  prove @nominees.with_item_at(giver.contest, giver.entry) == before
  if graph.is_in_other_contests(offer.from) {
    edit count = @counts.get_or_insert(graph.candidates[offer.from].entry, 0)
    count -= 1
    if count > 0 { return }
  }

  @total -= offer.strength
}

// A contest that puts an entry forward adds its say, unless another contest already has.
proof fn one_more_say(
  graph: Graph,
  receiver: Candidate,
  nominees: [EntryIndex?],
  giver: Candidate,
) {
  require giver.contest < nominees.size, nominees[giver.contest] is none
  require giver.entry < graph.catalog.records.size

  spec more = nominees.with_item_at(giver.contest, giver.entry)
  claim total_of(graph, receiver, more)
    == total_of(graph, receiver, nominees)
      + if nominees.has(giver.entry) {
        0
      } else {
        graph.catalog.shared_worth(receiver.entry, giver.entry)
      }

  sum_differs_at(
    range_list(0, graph.catalog.records.size),
    giver.entry,
    entry => say_of(graph, receiver, more, entry),
    entry => say_of(graph, receiver, nominees, entry),
  )
}

// The total is the same without a contest that puts forward nothing, or the same entry as another.
pub proof fn repeat_adds_nothing(
  graph: Graph,
  receiver: Candidate,
  nominees: [EntryIndex?],
  repeat: Int,
  first: Int,
) {
  require 0 <= repeat < nominees.size, 0 <= first < nominees.size, repeat != first
  require nominees[repeat] is none or nominees[repeat] == nominees[first]

  spec fewer = nominees.with_item_at(repeat, none)
  claim total_of(graph, receiver, nominees) == total_of(graph, receiver, fewer)
}

// The claims are written in terms of these definitions.

// The receiver's relatedness to these entries, in millionths. It has a term for each entry in the
// catalog, so none counts twice.
pub spec fn total_of(graph: Graph, receiver: Candidate, nominees: [EntryIndex?]) -> Int {
  opaque

  range_list(0, graph.catalog.records.size).sum(entry => say_of(graph, receiver, nominees, entry))
}

pub spec fn say_of(graph: Graph, receiver: Candidate, nominees: [EntryIndex?], entry: Int) -> Int {
  is_put_forward = 0 <= entry < graph.catalog.records.size and nominees.has(entry)
  if is_put_forward { graph.catalog.shared_worth(receiver.entry, entry) } else { 0 }
}

// Whether the total and the counts are those of the cues and the nominees.
pub spec fn Says.is_consistent(self, graph: Graph) -> Bool {
  @nominees.size == graph.contests.size
    and @total.units == graph.exact_from_cues(@receiver) + total_of(graph, @receiver, @nominees)
    and are_counted(graph, @nominees, @counts)
}

spec fn are_counted(graph: Graph, nominees: [EntryIndex?], counts: Map<EntryIndex, Size>) -> Bool {
  opaque

  (every contest, nominee in nominees {
    if nominee is some(entry) {
      any giver in graph.candidates { giver.contest == contest and giver.entry == entry }
    }
  })
    and every index, giver in graph.candidates {
      if graph.has_twin(index) {
        (counts.get(giver.entry) else 0) == nominees.count(nominee => nominee == giver.entry)
      }
    }
}
