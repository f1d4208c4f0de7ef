// Gathers the candidates for a document's mentions.

import ./catalog { Catalog, EntryIndex }
import ./kinds { KindIndex }
import ./spelling { normalize }

// A name as it appears in the document.
pub data Mention {
  text: Text,
  // The id of the entry that it means, if that's already known.
  pin: Text? = none,
  // What it's expected to be, such as a person or a place. This is ignored if it's pinned.
  kind: Text? = none,
  // The text around it, in which its candidates' cues are looked for.
  context: Text? = none,
}

// A pin that can't be kept. The mention is a position in the list of mentions.
pub data BadPin { mention: Size, id: Text, reason: PinProblem }
pub type PinProblem = no_such_entry | lacks_alias

BadPin is Shown {
  fn text(self) -> Text {
    problem = match @reason {
      :no_such_entry => "isn't in the catalog"
      :lacks_alias => "doesn't carry its alias"
    }

    "mention {@mention} is pinned to \"{@id}\", which {problem}"
  }
}

// One choice to be made. Mentions with the same name, pin and kind share a contest, so that
// repeating a name adds no evidence.
pub data Contest {
  name: Text,
  pin: EntryIndex?,
  // A pinned contest has none.
  kind: Text? = none,
  first_mention: Size,
  // The most popular comes first. A pinned contest has just its pin.
  candidates: List<EntryIndex>,
}

// A position in a document's contests.
pub type ContestIndex = Size

pub data Document { contests: List<Contest>, contest_by_mention: List<ContestIndex> }

pub fn gather(catalog: Catalog, mentions: [Mention]) -> Document fails BadPin {
  claim fails == any mention in mentions { has_bad_pin(catalog, mention) }
  claim if succeeds {
    is_gathered(catalog, mentions, result.contests, result.contest_by_mention)
      and result.contests.all_distinct(contest => (contest.name, contest.pin, contest.kind))
  }

  var contests = List<Contest>(), contest_by_mention = List<ContestIndex>()
  var seen = Map<(Text, EntryIndex?, Text?), ContestIndex>()
  var kinds_by_name = Map<Text, KindIndex>()
  for position, mention in mentions {
    // The mentions so far each have their contest.
    invariant is_gathered(catalog, mentions[..position], contests, contest_by_mention)
    invariant every key, index in seen {
      index < contests.size
        and contests[index].name == key.0
        and contests[index].pin == key.1
        and contests[index].kind == key.2
    }

    invariant every index, contest in contests {
      seen.get((contest.name, contest.pin, contest.kind)) == index
    }

    invariant every name, index in kinds_by_name { index.is_for(catalog, name) }

    name = normalize(mention.text)
    pin = find_pin(catalog, mention, name, position)
    kind = if pin is none { mention.kind } else { none }
    if seen.get((name, pin, kind)) is some(earlier) {
      contest_by_mention.push(earlier)
      continue
    }

    candidates: List<EntryIndex> = if pin is some(entry) {
      [entry]
    } else if kind is some(expected) {
      index = kinds_by_name.get_or_insert_by(name, () => KindIndex.new(catalog, name))
      catalog.ranked(index.fitting(expected))
    } else {
      catalog.carriers(name)
    }

    seen[(name, pin, kind)] = contests.size
    contest_by_mention.push(contests.size)
    contests.push(Contest { name, pin, kind, first_mention: position, candidates })
  }

  Document { contests, contest_by_mention }
}

fn find_pin(catalog: Catalog, mention: Mention, name: Text, position: Size) -> EntryIndex? {
  id = try mention.pin
  entry = catalog.find(id) else fail BadPin { mention: position, id, reason: :no_such_entry }
  if not catalog.carries(entry, name) {
    fail BadPin { mention: position, id, reason: :lacks_alias }
  }

  entry
}

// The claims are written in terms of these definitions.

pub spec fn has_bad_pin(catalog: Catalog, mention: Mention) -> Bool {
  mention.pin is some(id) and not catalog.has_alias(id, mention.text)
}

pub spec fn is_gathered(
  catalog: Catalog,
  mentions: [Mention],
  contests: [Contest],
  contest_by_mention: [ContestIndex],
) -> Bool {
  contest_by_mention.size == mentions.size
    and (every at, index in contest_by_mention {
      index < contests.size and is_contest_for(catalog, contests[index], mentions[at])
    })
    and every index, contest in contests {
      has_right_candidates(catalog, contest)
        and contest.first_mention < mentions.size
        and contest_by_mention[contest.first_mention] == index
    }
}

spec fn is_contest_for(catalog: Catalog, contest: Contest, mention: Mention) -> Bool {
  contest.name == normalize(mention.text)
    and if contest.pin is some(pin) {
      pin < catalog.records.size and mention.pin == catalog.records[pin].id and contest.kind is none
    } else {
      mention.pin is none and contest.kind == mention.kind
    }
}

// Whether the candidates are just the pin, or else all the entries that carry the name and fit the
// kind, once each.
pub spec fn has_right_candidates(catalog: Catalog, contest: Contest) -> Bool {
  contest.candidates.all_distinct(entry => entry)
    and (every entry in contest.candidates {
      entry < catalog.records.size
        and catalog.records[entry].names.has(contest.name)
        and catalog.fits(entry, contest.kind)
    })
    and (every entry in contest.candidates {
      catalog.records[entry].popularity <= catalog.records[contest.candidates[0]].popularity
    })
    and if contest.pin is some(pin) {
      contest.candidates.size == 1 and contest.candidates[0] == pin
    } else {
      every entry, record in catalog.records {
        if record.names.has(contest.name) and catalog.fits(entry, contest.kind) {
          contest.candidates.has(entry)
        }
      }
    }
}
