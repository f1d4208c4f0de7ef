// Finds the candidates' cues in the contexts of a document's mentions.

import ./catalog { Catalog, EntryIndex, Evidence }
import ./contests { Contest, Document, Mention }
import ./phrases { first_sightings }
import ./wording { wording, words_of }

// A cue's words, and the position of the first mention in whose context it was found.
pub data FoundCue { text: Text, worth: Evidence, mention: Size }

// The cues that were found for one contest, each with the position of its first mention.
pub type Sightings = Map<Text, Size>

// Returns the sightings of each contest, which pools the contexts of its mentions.
pub fn find_cues(catalog: Catalog, mentions: [Mention], document: Document) -> List<Sightings> {
  var positions = List.filled(document.contests.size, List<Size>())
  for at, mention in mentions {
    if mention.context is not none { positions[document.contest_by_mention[at]].push(at) }
  }

  List.filled_by(document.contests.size, index => {
    search(catalog, document.contests[index], mentions, positions[index])
  })
}

// Looks for the cues of the contest's candidates in the contexts at these positions.
fn search(catalog: Catalog, contest: Contest, mentions: [Mention], positions: [Size]) -> Sightings {
  var sightings = Sightings()
  if positions.is_empty() { return sightings }
  cues = contest.candidates.flat_map(entry => catalog.records[entry].cues)

  // The name is read first, so that the cues in it aren't credited to a context.
  texts = [words_of(contest.name)] + positions.map(at => wording(mentions[at].context else ""))
  firsts =
    first_sightings(cues.map(cue => cue.words().list()), texts.map(text => text.words().list()))
  for index, first in firsts {
    if first is some(text) and text > 0 { sightings[cues[index]] = positions[text - 1] }
  }

  sightings
}

// Returns the entry's found cues, the most valuable first, and then by text.
pub fn list_found(catalog: Catalog, entry: EntryIndex, sightings: Sightings) -> List<FoundCue> {
  found = catalog.records[entry].cues.filter_map(text => {
    mention = try sightings.get(text)
    FoundCue { text, worth: catalog.cue_worth(text), mention }
  })

  found.sorted_by(cue => (-cue.worth, cue.text[..]))
}

// Returns the total worth of the entry's found cues.
pub fn found_worth(catalog: Catalog, entry: EntryIndex, sightings: Sightings) -> Evidence {
  claim result.units == exact_found_worth(catalog, entry, sightings)

  catalog.records[entry].cues.sum(cue => if sightings.has(cue) {
    catalog.cue_worth(cue)
  } else {
    0
  })
}

// The claims are written in terms of these definitions.

// The total worth of the entry's found cues, in millionths.
pub spec fn exact_found_worth(catalog: Catalog, entry: EntryIndex, sightings: Sightings) -> Int {
  record = catalog.records.get(entry) else return 0
  record.cues.sum(cue => if sightings.has(cue) { catalog.exact_cue_worth(cue) } else { 0 })
}
