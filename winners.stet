// Takes a document from its mentions to a winner and a runner-up for each contest. None of these
// steps is told the required evidence or lead.

import ./catalog { Catalog }
import ./contests { BadPin, ContestIndex, Mention, gather, has_bad_pin, is_gathered }
import ./cues { are_all_sighted, find_cues }
import ./elimination { Outcome, are_outcomes_of, eliminate }
import ./support { Graph }

pub data Winners { graph: Graph, contest_by_mention: List<ContestIndex>, outcomes: List<Outcome> }

pub fn find_winners(catalog: Catalog, mentions: [Mention]) -> Winners fails BadPin {
  from catalog
  claim fails == any mention in mentions { has_bad_pin(catalog, mention) }
  claim if succeeds {
    identical(result.graph.catalog, catalog)
      and is_graph_of(result.graph, mentions, result.contest_by_mention)
  }

  // The claims on `eliminate` say how these are chosen, and how a lead at removal is measured.
  claim if succeeds {
    result.outcomes == eliminate(result.graph)
      and are_outcomes_of(result.outcomes, result.graph.contests)
  }

  document = gather(catalog, mentions)
  sightings = find_cues(catalog, mentions, document)
  graph = Graph.new(catalog, take document.contests, sightings)
  outcomes = eliminate(graph)
  Winners { graph, contest_by_mention: take document.contest_by_mention, outcomes }
}

// The claims are written in terms of these definitions.

// The outcome of the contest that the mention at this position is in.
pub spec fn Winners.outcome_at(self, at: Int) -> Outcome {
  contest = @contest_by_mention.get(at) else return Outcome {}
  @outcomes.get(contest) else Outcome {}
}

// Whether the graph has just these mentions' contests, with their candidates and their found cues.
pub spec fn is_graph_of(
  graph: Graph,
  mentions: [Mention],
  contest_by_mention: [ContestIndex],
) -> Bool {
  is_gathered(graph.catalog, mentions, graph.contests, contest_by_mention)
    and graph.contests.all_distinct(contest => (contest.name, contest.pin, contest.kind))
    and are_all_sighted(
      graph.catalog, mentions, graph.contests, contest_by_mention, graph.sightings,
    )
}
