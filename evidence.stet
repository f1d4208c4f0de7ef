// Defines a candidate's evidence, for the claims. It's the worth of its found cues, and its support
// from the other contests' choices. scales.stet works it out.

import ./candidates { Candidate }
import ./catalog { EntryIndex }
import ./support { Graph }

// A candidate's evidence, in millionths. It has a term for each entry, so none counts twice.
pub spec fn evidence_for(graph: Graph, receiver: Candidate, choices: [EntryIndex?]) -> Int {
  opaque

  graph.exact_from_cues(receiver)
    + range_list(0, graph.catalog.records.size).sum(entry => share(graph, entry, receiver, choices))
}

// An entry's relatedness to the receiver, if it's the choice of a contest that may give support.
pub spec fn share(graph: Graph, entry: Int, receiver: Candidate, choices: [EntryIndex?]) -> Int {
  claim result >= 0

  if not 0 <= entry < graph.catalog.records.size { return 0 }
  is_giving = any giver in graph.candidates {
    giver.entry == entry and is_among(giver, choices) and graph.is_allowed(giver, receiver)
  }

  if is_giving { graph.catalog.shared_worth(receiver.entry, entry) } else { 0 }
}

pub spec fn is_among(candidate: Candidate, choices: [EntryIndex?]) -> Bool {
  candidate.contest < choices.size and choices[candidate.contest] == candidate.entry
}

// Whether these are the same choices, except that some may be unknown.
pub spec fn is_part_of(fewer: [EntryIndex?], more: [EntryIndex?]) -> Bool {
  fewer.size == more.size
    and every index, choice in fewer { choice is none or choice == more[index] }
}

// With fewer choices there's no more evidence.
pub proof fn evidence_only_falls(
  graph: Graph,
  receiver: Candidate,
  fewer: [EntryIndex?],
  more: [EntryIndex?],
) {
  require is_part_of(fewer, more)
  claim evidence_for(graph, receiver, fewer) <= evidence_for(graph, receiver, more)
}

// Without one of the choices, a candidate loses no more than that choice's support.
pub proof fn evidence_falls_by_at_most(
  graph: Graph,
  receiver: Candidate,
  giver: Candidate,
  choices: [EntryIndex?],
) {
  require is_among(giver, choices), giver.entry < graph.catalog.records.size

  spec fewer = choices.with_item_at(giver.contest, none)
  claim evidence_for(graph, receiver, fewer)
    >= evidence_for(graph, receiver, choices) - graph.strength(giver, receiver)

  sum_differs_at(
    range_list(0, graph.catalog.records.size),
    giver.entry,
    entry => share(graph, entry, receiver, fewer),
    entry => share(graph, entry, receiver, choices),
  )
}
