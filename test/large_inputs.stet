// Times the package on large inputs, and fails if any mention gets the wrong answer.

import meanings { Catalog, Entry, Evidence, FoundCue, Mention }
import ./catalogs { chain, country, john_as, johns }

data WrongAnswer { title: Text, mention: Size }

// Each name has one entry in each of `rivals` subjects, and each subject has topics of 20 entries.
// Subject 0 is the least popular, but it's the only one whose topics hold neighboring names.
fn subjects(names: Size, rivals: Size, common_links: List<Text>) -> List<Entry> {
  List.filled_by(names * rivals, index => {
    name = index / rivals
    subject = index % rivals
    topic = if subject == 0 { name / 20 } else { name % names.ceil_div(20) }
    Entry {
      id: "{name} in {subject}",
      aliases: ["Name {name}"],
      popularity: 100 + subject,
      links: common_links + ["topic {topic} of {subject}"],
    }
  })
}

// Neighbors' names are far apart in the document, so that the winners don't happen to fall in the
// order that they're checked.
fn scattered_chain(size: Size) -> List<Entry> { chain(size, 7919) }

// The same chain, but with a link that all of its entries share, and many others too.
fn crowded_chain(size: Size) -> List<Entry> {
  scattered_chain(size).map(entry => Entry { ..entry, links: entry.links + ["thing"] })
    + List.filled_by(50 * size, at => Entry { id: "other {at}", aliases: [], links: ["thing"] })
}

// Gives each name one more meaning, which has no links.
fn with_rivals(entries: [Entry]) -> List<Entry> {
  entries.flat_map(entry => [entry, Entry { id: "rival of {entry.id}", aliases: entry.aliases }])
}

// These aren't related. Each has a kind, four cues of its own, and one that they all have.
fn cued(names: Size, rivals: Size) -> List<Entry> {
  List.filled_by(names * rivals, index => {
    name = index / rivals
    subject = index % rivals
    Entry {
      id: "{name} in {subject}",
      aliases: ["Name {name}"],
      kinds: ["kind {subject % 2}"],
      cues: List.filled_by(4, at => "Cue {at} of {index}") + ["the"],
    }
  })
}

// Each context has 100 words, and a cue of the name's second entry or of its third. Only the second
// is of the expected kind.
fn in_context(names: Size, rivals: Size, repeats: Size) -> List<Mention> {
  filler = "The café’s well-known cue of ".repeat(7)
  List.filled_by(repeats * names, at => {
    name = at % names
    cue = "cue {at / names % 4} of {name * rivals + 1 + at / names % 2}"
    Mention { text: "Name {name}", kind: "kind 1", context: "{filler}{cue} {filler}" }
  })
}

// Mentions the first `names` names ten times each, and checks their ids against `expected`.
fn time(
  title: Str,
  entries: [Entry],
  names: Size,
  required: Evidence,
  expected: fn(Size) -> Text?,
  lead: Evidence? = none,
) {
  mentions = List.filled_by(10 * names, at => Mention { text: "Name {at % names}" })
  time_mentions(title, entries, mentions, required, at => expected(at % names), lead)
}

fn time_mentions(
  title: Str,
  entries: [Entry],
  mentions: [Mention],
  required: Evidence,
  expected: fn(Size) -> Text?,
  lead: Evidence? = none,
) {
  start = Clock.monotonic()
  catalog = Catalog.new(entries)
  built = Clock.monotonic()
  resolutions = meanings.resolve(catalog, mentions, required, lead)
  resolved = Clock.monotonic()
  for at, resolution in resolutions {
    if resolution.id != expected(at) { fail WrongAnswer { title, mention: at } }
  }

  Console.print("{title}: catalog {(built - start).ms()} ms, resolve {(resolved - built).ms()} ms")
}

// A cue that more than a million entries list is worth nothing, but it's still found.
fn check_worthless_cue() {
  var entries = List.filled_by(1_000_001, at => Entry { id: "{at}", aliases: [], cues: ["the"] })
  entries[0].aliases = ["Name"]
  resolution = meanings.resolve(Catalog.new(entries), [Mention { text: "Name", context: "the" }])[0]
  if resolution.rejected != "0"
      or resolution.cues != [FoundCue { text: "the", worth: 0, mention: 0 }] {
    fail WrongAnswer { title: "a worthless cue", mention: 0 }
  }
}

fn main() {
  time("1,000,000 entries, 2,000 names", subjects(100_000, 10, []), 2000, 0.5, n => "{n} in 0")
  time("1,000 rivals for each of 20 names", subjects(400, 1000, []), 20, 0.5, n => "{n} in 0")
  time("5,000 rivals for each of 20 names", subjects(40, 5000, []), 20, 0.5, n => "{n} in 0")
  time("5,000 candidates, all related", subjects(10_000, 10, ["thing"]), 500, 0.5, n => "{n} in 0")
  time("10,000 winners that fall in turn", scattered_chain(10_000), 10_000, 1, _ => none)
  time("2,000 related winners that fall in turn", crowded_chain(2000), 2000, 1, _ => none)
  time_mentions(
    "200,000 entries with cues, 2,000 names with 10 contexts",
    cued(20_000, 10),
    in_context(2000, 10, 10),
    2,
    at => "{at % 2000} in 1",
  )
  time_mentions(
    "5,000 rivals with cues, 20,000 contexts",
    cued(1, 5000),
    in_context(1, 5000, 20_000),
    2,
    _ => "0 in 1",
  )
  time(
    "5,000 related, with a lead",
    subjects(10_000, 10, ["thing"]),
    500,
    0.5,
    n => "{n} in 0",
    0.1,
  )
  time(
    "100,000 close calls in turn",
    with_rivals(scattered_chain(100_000)),
    100_000,
    0,
    _ => none,
    1,
  )
  time("2,000 related close calls in turn", with_rivals(crowded_chain(2000)), 2000, 0, _ => none, 1)
  time("300,000 links to an entry with 40 aliases", country(40, 300_000), 40, 0.5, _ => "country")
  time_mentions("5,000 rivals, 200 kinds", johns(5000, []), john_as(200), 0.01, _ => none)
  time_mentions(
    "5,000 related rivals, 4 kinds",
    johns(5000, ["person"]),
    john_as(4),
    0.01,
    _ => none,
  )
  time_mentions("40,000 related rivals", johns(40_000, ["person"]), john_as(1), 0.01, _ => none)
  check_worthless_cue()
}
