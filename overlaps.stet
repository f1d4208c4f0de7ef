// Notes which candidates each two contests have in common.

import ./candidates { Candidate, are_all_listed, differ_only_in_kind, is_running }
import ./catalog { EntryIndex }
import ./contests { Contest, ContestIndex }
import ./twins { Twins, are_by_name }

type ContestPair = (ContestIndex, ContestIndex)

fn pair_of(a: ContestIndex, b: ContestIndex) -> ContestPair { (min(a, b), max(a, b)) }

// This leaves out contests that differ only in kind, which can't support each other anyway.
pub type Overlaps { by_pair: Map<ContestPair, List<EntryIndex>> }

pub fn Overlaps.new(contests: [Contest], candidates: [Candidate], twins: Twins) -> Overlaps {
  proved require twins.are_for(candidates) and are_by_name(contests, candidates)
  proved require are_all_listed(contests, candidates)
  proved require every candidate in candidates { is_running(candidate, contests) }
  claim result.are_for(contests)

  var by_pair = Map<ContestPair, List<EntryIndex>>()
  for index, candidate in candidates {
    invariant are_shared(candidates, by_pair) and are_complete(contests, candidates, index, by_pair)

    others = twins.of(contests, candidates, candidate)
    for at, twin in others {
      invariant are_shared(candidates, by_pair)
        and are_complete(contests, candidates, index, by_pair)
      invariant every done in 0..at {
        others[done] >= index
          or is_listed(
            by_pair,
            candidates[others[done]].contest,
            candidate.contest,
            candidate.entry,
          )
      }

      if twin >= index { continue }
      pair = pair_of(candidates[twin].contest, candidate.contest)
      by_pair.get_or_insert(pair, []).push(candidate.entry)
    }
  }

  Overlaps { by_pair }
}

// Whether the two contests have a candidate in common other than this one.
pub fn Overlaps.has_other_than(self, entry: EntryIndex, a: ContestIndex, b: ContestIndex) -> Bool {
  claim result == any other: EntryIndex { other != entry and @has(a, b, other) }

  shared = @by_pair.get(pair_of(a, b)) else return false
  shared.any(other => other != entry)
}

// The claims are written in terms of these definitions.

pub spec fn Overlaps.has(self, a: ContestIndex, b: ContestIndex, entry: EntryIndex) -> Bool {
  is_listed(@by_pair, a, b, entry)
}

// Whether each two contests have just their common candidates, unless they differ only in kind.
pub spec fn Overlaps.are_for(self, contests: [Contest]) -> Bool {
  opaque

  every a, one in contests {
    every b, other in contests {
      every entry: EntryIndex {
        is_common = one.candidates.has(entry) and other.candidates.has(entry)
        if @has(a, b, entry) {
          is_common
        } else {
          not is_common or a == b or differ_only_in_kind(contests, a, b)
        }
      }
    }
  }
}

spec fn is_listed(
  by_pair: Map<ContestPair, List<EntryIndex>>,
  a: ContestIndex,
  b: ContestIndex,
  entry: EntryIndex,
) -> Bool {
  by_pair.get(pair_of(a, b)) is some(entries) and entries.has(entry)
}

spec fn are_shared(candidates: [Candidate], by_pair: Map<ContestPair, List<EntryIndex>>) -> Bool {
  every pair, entries in by_pair {
    every entry in entries {
      candidates.has(Candidate { contest: pair.0, entry })
        and candidates.has(Candidate { contest: pair.1, entry })
    }
  }
}

// Whether all the overlaps among the first `size` candidates are listed.
spec fn are_complete(
  contests: [Contest],
  candidates: [Candidate],
  size: Int,
  by_pair: Map<ContestPair, List<EntryIndex>>,
) -> Bool {
  every later, b in candidates {
    every earlier, a in candidates {
      if earlier < later < size and a.entry == b.entry {
        differ_only_in_kind(contests, a.contest, b.contest)
          or is_listed(by_pair, a.contest, b.contest, b.entry)
      }
    }
  }
}
