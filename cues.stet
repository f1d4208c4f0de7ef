// Finds the candidates' cues in the contexts of a document's mentions.

import ./catalog { Catalog, EntryIndex, Evidence, is_rising }
import ./contests { Contest, ContestIndex, Document, Mention, is_gathered }
import ./phrases { first_sightings, has_phrase }
import ./spelling { normalize, wording, words_of }

// A cue's words, and the position of the first mention in whose context it was found.
pub data FoundCue { text: Text, worth: Evidence, mention: Size }

// The cues that were found for one contest, each with the position of its first mention.
pub type Sightings = Map<Text, Size>

// Returns the sightings of each contest, which pools the contexts of its mentions.
pub fn find_cues(catalog: Catalog, mentions: [Mention], document: Document) -> List<Sightings> {
  spec contest_by_mention = document.contest_by_mention

  proved require is_gathered(catalog, mentions, document.contests, contest_by_mention)
  claim are_all_sighted(catalog, mentions, document.contests, contest_by_mention, result)

  var positions = List.filled(document.contests.size, List<Size>())
  for at, mention in mentions {
    invariant every index, each in positions {
      have_contexts(mentions[..at], contest_by_mention, index, each)
    }

    if mention.context is not none { positions[document.contest_by_mention[at]].push(at) }
  }

  List.filled_by(document.contests.size, index => {
    search(catalog, document.contests[index], mentions, positions[index])
  })
}

// Looks for the cues of the contest's candidates in the contexts at these positions.
fn search(catalog: Catalog, contest: Contest, mentions: [Mention], positions: [Size]) -> Sightings {
  proved require every entry in contest.candidates { entry < catalog.records.size }
  proved require is_rising(positions) and every at in positions {
    at < mentions.size
      and mentions[at].context is not none
      and normalize(mentions[at].text) == contest.name
  }

  claim every entry in contest.candidates {
    every cue in catalog.records[entry].cues {
      is_first_among(result.get(cue), cue, mentions, positions)
    }
  }

  var sightings = Sightings()
  if positions.is_empty() { return sightings }
  cues = contest.candidates.flat_map(entry => catalog.records[entry].cues)

  // The name is read first, so that the cues in it aren't credited to a context.
  texts = [words_of(contest.name)] + positions.map(at => wording(mentions[at].context else ""))
  firsts = first_sightings(cues.map(cue => split(cue)), texts.map(text => split(text)))
  for index, first in firsts {
    invariant every cue, at in sightings { is_first_among(at, cue, mentions, positions) }
    invariant every done in 0..index {
      is_first_among(sightings.get(cues[done]), cues[done], mentions, positions)
    }

    if first is some(text) and text > 0 { sightings[cues[index]] = positions[text - 1] }
  }

  sightings
}

fn split(words: Str) -> List<Str> { words.words().list() }

// Returns the entry's found cues, the most valuable first, and then by text.
pub fn list_found(catalog: Catalog, entry: EntryIndex, sightings: Sightings) -> List<FoundCue> {
  claim are_listed(catalog, entry, sightings, result)
  claim result.sum(cue => cue.worth.units) == exact_found_worth(catalog, entry, sightings)

  texts = catalog.records[entry].cues.filter(text => sightings.has(text))
  found =
    texts.map(text => FoundCue { text, worth: catalog.cue_worth(text), mention: sightings[text] })
  prove found.sum(cue => cue.worth.units) == texts.sum(text => catalog.exact_cue_worth(text))
  prove texts.sum(text => catalog.exact_cue_worth(text))
    == exact_found_worth(catalog, entry, sightings)

  found.sorted_by(cue => (-cue.worth, cue.text[..]))
}

// Returns the total worth of the entry's found cues.
pub fn found_worth(catalog: Catalog, entry: EntryIndex, sightings: Sightings) -> Evidence {
  claim result.units == exact_found_worth(catalog, entry, sightings)

  catalog.records[entry].cues.sum(cue => if sightings.has(cue) {
    catalog.cue_worth(cue)
  } else {
    0
  })
}

// Returns those of the entries whose found cues total less than another's.
pub fn find_outweighed(
  catalog: Catalog,
  entries: [EntryIndex],
  sightings: Sightings,
) -> Set<EntryIndex> {
  claim every entry: EntryIndex {
    result.has(entry) == is_outweighed(catalog, entries, sightings, entry)
  }

  most = entries.map(entry => found_worth(catalog, entry, sightings)).max() else return Set()
  Set.of(entries.filter(entry => found_worth(catalog, entry, sightings) < most))
}

// The claims are written in terms of these definitions.

// The total worth of the entry's found cues, in millionths.
pub spec fn exact_found_worth(catalog: Catalog, entry: EntryIndex, sightings: Sightings) -> Int {
  record = catalog.records.get(entry) else return 0
  record.cues.sum(cue => if sightings.has(cue) { catalog.exact_cue_worth(cue) } else { 0 })
}

// Whether the entry is one of these, and another's found cues total more than its own.
pub spec fn is_outweighed(
  catalog: Catalog,
  entries: [EntryIndex],
  sightings: Sightings,
  entry: EntryIndex,
) -> Bool {
  opaque

  entries.has(entry) and any other in entries {
    exact_found_worth(catalog, other, sightings) > exact_found_worth(catalog, entry, sightings)
  }
}

// Whether the cue's words come one after another in the mention's context, and not in its name.
pub spec fn is_found(cue: Text, mention: Mention) -> Bool {
  opaque

  mention.context is some(context)
    and has_phrase(split(wording(context)), split(cue))
    and not has_phrase(split(words_of(normalize(mention.text))), split(cue))
}

// Whether each contest has the first sighting, if any, of each of its candidates' cues.
pub spec fn are_all_sighted(
  catalog: Catalog,
  mentions: [Mention],
  contests: [Contest],
  contest_by_mention: [ContestIndex],
  sightings: [Sightings],
) -> Bool {
  sightings.size == contests.size and every index, contest in contests {
    every entry in contest.candidates {
      entry < catalog.records.size and every cue in catalog.records[entry].cues {
        is_first_in(sightings[index].get(cue), cue, mentions, contest_by_mention, index)
      }
    }
  }
}

// Whether this is the position of the contest's first mention that has the cue, if there is one.
pub spec fn is_first_in(
  first: Size?,
  cue: Text,
  mentions: [Mention],
  contest_by_mention: [ContestIndex],
  contest: Int,
) -> Bool {
  contest_by_mention.size == mentions.size
    and (if first is some(at) {
      at < mentions.size and contest_by_mention[at] == contest and is_found(cue, mentions[at])
    })
    and every at, mention in mentions {
      if contest_by_mention[at] == contest and is_found(cue, mention) {
        first is some(least) and least <= at
      }
    }
}

// The same, for the mentions at these positions.
spec fn is_first_among(first: Size?, cue: Text, mentions: [Mention], positions: [Size]) -> Bool {
  (if first is some(at) {
    at < mentions.size and positions.has(at) and is_found(cue, mentions[at])
  })
    and every at in positions {
      if at < mentions.size and is_found(cue, mentions[at]) { first is some(least) and least <= at }
    }
}

// Whether these are the positions of just those of the contest's mentions that have a context.
spec fn have_contexts(
  mentions: [Mention],
  contest_by_mention: [ContestIndex],
  contest: Int,
  positions: [Size],
) -> Bool {
  mentions.size <= contest_by_mention.size
    and is_rising(positions)
    and (every at in positions {
      at < mentions.size and contest_by_mention[at] == contest and mentions[at].context is not none
    })
    and every at, mention in mentions {
      if contest_by_mention[at] == contest and mention.context is not none {
        any each in positions { each == at }
      }
    }
}

// Whether these are just the entry's found cues, once each and in order.
pub spec fn are_listed(
  catalog: Catalog,
  entry: EntryIndex,
  sightings: Sightings,
  found: [FoundCue],
) -> Bool {
  opaque

  record = catalog.records.get(entry) else return false
  are_in_order(found)
    and (every cue in found {
      record.cues.has(cue.text)
        and sightings.get(cue.text) == cue.mention
        and cue.worth.units == catalog.exact_cue_worth(cue.text)
    })
    and every text in record.cues {
      if sightings.has(text) {
        any cue in found { cue.text == text }
      }
    }
}

// Whether no cue is listed twice, and the most valuable comes first, with ties going by text.
pub spec fn are_in_order(found: [FoundCue]) -> Bool {
  found.all_distinct(cue => cue.text)
    and found.sorted((a, b) => a.worth > b.worth or (a.worth == b.worth and a.text < b.text))
}
