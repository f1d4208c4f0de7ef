// Lists the final choices that support a winner, once for each entry.

import ./candidates { Candidate }
import ./catalog { EntryIndex, Evidence }
import ./evidence { evidence_for, is_among, share }
import ./sums { sum_of_some }
import ./support { Graph, Offer }

// An offer from a final choice, which the user is shown as a supporter.
pub data Pledge { giver: Candidate, strength: Evidence }

// Returns those of the offers to a candidate that are from these choices, the strongest first, and
// then by id. An entry that was chosen under several names counts once, at the first of them.
pub fn pledges_among(
  graph: Graph,
  receiver: ProofOnly<Candidate>,
  offers: [Offer],
  choices: [EntryIndex?],
) -> List<Pledge> {
  proved require graph.are_offers_to(receiver, offers)
  claim are_pledges(graph, receiver, choices, result)

  offered =
    offers.map(offer => Pledge { giver: graph.candidates[offer.from], strength: offer.strength })
  prove every giver in graph.candidates {
    graph.strength(giver, receiver) == 0 or any pledge in offered { pledge.giver == giver }
  }

  var pledges = offered.filter(pledge => is_chosen(pledge.giver, choices)).sorted_by(pledge => {
    (-pledge.strength, graph.catalog.records[pledge.giver.entry].id[..], pledge.giver.contest)
  })

  prove every pledge in pledges { is_real(graph, pledge, receiver, choices) }
  prove are_complete(graph, receiver, choices, pledges)
  proof one_is_kept_for_each_entry(pledges)
  pledges.dedup_by(pledge => pledge.giver.entry)
  pledges
}

fn is_chosen(candidate: Candidate, choices: [EntryIndex?]) -> Bool {
  choices[candidate.contest] == candidate.entry
}

// The claims are written in terms of these definitions.

// Whether there's one pledge for each chosen entry that supports the receiver, the strongest first.
pub spec fn are_pledges(
  graph: Graph,
  receiver: Candidate,
  choices: [EntryIndex?],
  pledges: [Pledge],
) -> Bool {
  pledges.all_distinct(pledge => pledge.giver.entry)
    and pledges.sorted((a, b) => a.strength > b.strength)
    and (every pledge in pledges { is_real(graph, pledge, receiver, choices) })
    and are_complete(graph, receiver, choices, pledges)
}

spec fn is_real(graph: Graph, pledge: Pledge, receiver: Candidate, choices: [EntryIndex?]) -> Bool {
  graph.candidates.has(pledge.giver)
    and is_among(pledge.giver, choices)
    and pledge.strength > 0
    and pledge.strength.units == graph.strength(pledge.giver, receiver)
}

spec fn are_complete(
  graph: Graph,
  receiver: Candidate,
  choices: [EntryIndex?],
  pledges: [Pledge],
) -> Bool {
  every giver in graph.candidates {
    if is_among(giver, choices) and graph.strength(giver, receiver) > 0 {
      any pledge in pledges { pledge.giver.entry == giver.entry }
    }
  }
}

// Whether the strongest comes first, and each entry's pledges are side by side.
spec fn are_in_order(pledges: [Pledge]) -> Bool {
  pledges.sorted((a, b) => a.strength > b.strength) and every last in 0..pledges.size {
    every first in 0..last {
      if pledges[first].giver.entry == pledges[last].giver.entry {
        every between in first..last { pledges[between].giver.entry == pledges[last].giver.entry }
      }
    }
  }
}

proof fn one_is_kept_for_each_entry(pledges: [Pledge]) {
  require are_in_order(pledges)

  spec kept = pledges.deduped_by(pledge => pledge.giver.entry)
  claim every pledge in kept { pledges.has(pledge) }
  claim every pledge in pledges {
    any each in kept { each.giver.entry == pledge.giver.entry }
  }

  claim kept.all_distinct(pledge => pledge.giver.entry)
  claim kept.sorted((a, b) => a.strength > b.strength)

  if pledges.size > 0 { one_is_kept_for_each_entry(pledges[..pledges.size - 1]) }
}

pub proof fn pledges_add_up(
  graph: Graph,
  receiver: Candidate,
  choices: [EntryIndex?],
  pledges: [Pledge],
) {
  require are_pledges(graph, receiver, choices, pledges)
  claim graph.exact_from_cues(receiver) + pledges.sum(pledge => pledge.strength.units)
    == evidence_for(graph, receiver, choices)

  entries = pledges.map(pledge => pledge.giver.entry)
  prove every pledge in pledges {
    pledge.strength.units == share(graph, pledge.giver.entry, receiver, choices)
  }

  sum_of_some(entries, graph.catalog.records.size, entry => share(graph, entry, receiver, choices))
}
