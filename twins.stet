// Finds an entry's candidates. Two that have the same entry, in different contests, are twins.

import ./candidates { Candidate, CandidateIndex, comes_before, differ_only_in_kind }
import ./catalog { Catalog, EntryIndex, is_rising }
import ./contests { Contest }

// The positions `start..end` in a document's candidates.
pub data Span { start: CandidateIndex, end: CandidateIndex }

// An entry's candidates are side by side, so they're a span.
pub type Twins {
  // For each candidate, the span of those with its entry, which includes itself.
  pub readonly spans: List<Span>,
  firsts: Map<EntryIndex, CandidateIndex>,
}

pub fn Twins.new(candidates: [Candidate]) -> Twins {
  proved require are_side_by_side(candidates)
  claim result.are_for(candidates)

  var spans = List<Span>(), firsts = Map<EntryIndex, CandidateIndex>()
  var start: CandidateIndex = 0
  for index, candidate in candidates {
    invariant spans.size == start <= index
    invariant every at in start..index { candidates[at].entry == candidates.get(index)?.entry }
    invariant start == 0 or candidates[start - 1].entry != candidates.get(start)?.entry
    invariant every at, span in spans { is_span_of(candidates, span, at) }
    invariant every done in 0..start { firsts.has(candidates[done].entry) }

    end = index + 1
    if candidates.get(end)?.entry == candidate.entry { continue }
    firsts[candidate.entry] = start
    spans.grow_to(end, Span { start, end })
    start = end
  }

  Twins { spans, firsts }
}

// Returns the candidates that have this one's entry. Giving a name another kind is no evidence for
// it, so if this one is unpinned, its name's unpinned candidates are left out, and cost no time.
pub fn Twins.of(
  self,
  contests: [Contest],
  candidates: [Candidate],
  candidate: Candidate,
) -> List<CandidateIndex> {
  proved require @are_for(candidates) and are_by_name(contests, candidates)
  claim is_rising(result) and every index in result { index < candidates.size }
  claim every index, twin in candidates {
    (any each in result { each == index })
      == (twin.entry == candidate.entry
        and not differ_only_in_kind(contests, twin.contest, candidate.contest))
  }

  span = @spans[@firsts.get(candidate.entry) else return []]
  here = contests[candidate.contest]
  if here.pin is not none {
    return positions_around(span, Span { start: span.end, end: span.end })
  }

  twins = candidates[span.start..span.end]
  before = twins.partition_point(twin => {
    there = contests[twin.contest]
    there.name < here.name or (there.name == here.name and there.pin is not none)
  })

  through = twins.partition_point(twin => contests[twin.contest].name <= here.name)
  gap = Span { start: span.start + before, end: span.start + through }

  positions_around(span, gap)
}

// Returns the positions that are in the span, but not in the gap.
fn positions_around(span: Span, gap: Span) -> List<CandidateIndex> {
  proved require span.start <= gap.start <= gap.end <= span.end
  claim is_rising(result)
  claim every index in result { span.has(index) and not gap.has(index) }
  claim every index in span.start..span.end {
    gap.has(index) or any each in result { each == index }
  }

  var positions = List<CandidateIndex>()
  for index in span.start..gap.start { positions.push(index) }
  for index in gap.end..span.end { positions.push(index) }
  positions
}

// The claims are written in terms of these definitions.

pub spec fn Span.has(self, index: Int) -> Bool { @start <= index < @end }

pub spec fn Twins.are_for(self, candidates: [Candidate]) -> Bool {
  @spans.size == candidates.size
    and (every index, span in @spans { is_span_of(candidates, span, index) })
    and (every entry, first in @firsts { candidates.get(first)?.entry == entry })
    and every candidate in candidates { @firsts.has(candidate.entry) }
}

// Whether the span has just the candidates with the same entry as the one at this position.
pub spec fn is_span_of(candidates: [Candidate], span: Span, index: Int) -> Bool {
  span.has(index)
    and span.end <= candidates.size
    and every at, other in candidates { span.has(at) == (other.entry == candidates[index].entry) }
}

pub spec fn are_side_by_side(candidates: [Candidate]) -> Bool {
  every last in 0..candidates.size {
    every first in 0..last {
      if candidates[first].entry == candidates[last].entry {
        every between in first..last { candidates[between].entry == candidates[last].entry }
      }
    }
  }
}

// Whether each entry's candidates are in order of name, with a pin before the others of its name.
pub spec fn are_by_name(contests: [Contest], candidates: [Candidate]) -> Bool {
  opaque

  every later, b in candidates {
    every earlier in 0..=later {
      a = candidates[earlier]
      a.entry != b.entry or is_by_name(contests, a, b)
    }
  }
}

spec fn is_by_name(contests: [Contest], a: Candidate, b: Candidate) -> Bool {
  one = contests.get(a.contest) else return false
  other = contests.get(b.contest) else return false
  one.name < other.name or (one.name == other.name and (one.pin is not none or other.pin is none))
}

pub proof fn order_groups_twins(catalog: Catalog, contests: [Contest], candidates: [Candidate]) {
  require candidates.sorted((a, b) => comes_before(catalog, contests, a, b))
  require every candidate in candidates {
    candidate.contest < contests.size and candidate.entry < catalog.records.size
  }

  claim are_side_by_side(candidates) and are_by_name(contests, candidates)
}
