// Resolves a document's ambiguous mentions all at once, against a catalog of your own, preferring
// meanings that are related to each other. A mention with too little evidence stays unknown.
//
//     catalog = meanings.Catalog.new(entries)
//     resolutions = meanings.resolve(catalog, [Mention { text: "Mercury" }, Mention { text: "Tin" }])

pub module

import ./catalog as catalogs
import ./contests
import ./elimination
import ./support
import ./verdicts

pub type Entry = catalogs.Entry
pub type Catalog = catalogs.Catalog
pub type DuplicateId = catalogs.DuplicateId
pub type Evidence = catalogs.Evidence

pub type Mention = contests.Mention
pub type BadPin = contests.BadPin
pub type PinProblem = contests.PinProblem

pub type Resolution = verdicts.Resolution
pub type Supporter = verdicts.Supporter
pub type RunnerUp = verdicts.RunnerUp

// One shared link is enough for this, if at most 100 entries have it.
pub const default_required_evidence: Evidence = 0.01

// Returns a resolution for each mention, in the same order. They're frozen so that the repeats of a
// name can share one.
pub fn resolve(
  catalog: Catalog,
  mentions: [Mention],
  required_evidence: Evidence = default_required_evidence,
) -> List<Frozen<Resolution>> fails BadPin {
  document = contests.gather(catalog, mentions)
  graph = support.Graph.new(catalog, document.contests)
  outcomes = elimination.eliminate(graph)
  resolutions = verdicts.judge(graph, outcomes, required_evidence).map(each => Frozen.of(each))
  document.contest_by_mention.map(contest => resolutions[contest])
}
