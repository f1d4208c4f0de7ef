// Lists a document's candidates, in an order that doesn't depend on the order of the input.

import ./catalog { Catalog, EntryIndex }
import ./contests { Contest, ContestIndex, has_right_candidates }

// An entry, as the possible meaning of one contest.
pub data Candidate { contest: ContestIndex, entry: EntryIndex }

// A position in a graph's candidates.
pub type CandidateIndex = Size

// The order has two jobs. It settles ties, which go to the earlier candidate. It also puts an
// entry's candidates side by side, and among those, a name's unpinned ones, so that they can be
// found or skipped as one span. Pins come first in their name only for that, since a pin is never
// removed.
pub fn list_candidates(catalog: Catalog, contests: [Contest]) -> List<Candidate> {
  proved require every contest in contests { has_right_candidates(catalog, contest) }
  claim every candidate in result { is_running(candidate, contests) }
  claim are_all_listed(contests, result) and result.all_distinct(each => each)
  claim result.sorted((a, b) => comes_before(catalog, contests, a, b))

  var candidates = List<Candidate>()
  for index, contest in contests {
    invariant every candidate in candidates { is_running(candidate, contests[..index]) }

    candidates.append(contest.candidates.map(entry => Candidate { contest: index, entry }))
  }

  candidates.sort_by(candidate => {
    record = catalog.records[candidate.entry]
    contest = contests[candidate.contest]
    kind: Str = contest.kind else ""
    (
      -record.popularity,
      record.id[..],
      contest.name[..],
      contest.pin is none,
      contest.kind is not none,
      kind,
    )
  })

  candidates
}

// The claims are written in terms of these definitions.

// The more popular entry comes first, then the earlier id, then the earlier name, then a pin, and
// then no kind or the earlier one.
pub spec fn comes_before(
  catalog: Catalog,
  contests: [Contest],
  a: Candidate,
  b: Candidate,
) -> Bool {
  one = catalog.records.get(a.entry) else return false
  other = catalog.records.get(b.entry) else return false
  if one.popularity != other.popularity { return one.popularity > other.popularity }
  if one.id != other.id { return one.id < other.id }
  here = contests.get(a.contest) else return false
  there = contests.get(b.contest) else return false
  if here.name != there.name { return here.name < there.name }
  if (here.pin is none) != (there.pin is none) { return there.pin is none }
  later = there.kind else return false
  if here.kind is some(kind) { kind < later }
}

pub spec fn is_running(candidate: Candidate, contests: [Contest]) -> Bool {
  candidate.contest < contests.size and contests[candidate.contest].candidates.has(candidate.entry)
}

pub spec fn are_all_listed(contests: [Contest], candidates: [Candidate]) -> Bool {
  every index, contest in contests {
    every entry in contest.candidates {
      any candidate in candidates { candidate.contest == index and candidate.entry == entry }
    }
  }
}

// Whether the two contests are for unpinned mentions of one name.
pub spec fn differ_only_in_kind(contests: [Contest], a: ContestIndex, b: ContestIndex) -> Bool {
  one = contests.get(a) else return false
  other = contests.get(b) else return false
  one.name == other.name and one.pin is none and other.pin is none
}
