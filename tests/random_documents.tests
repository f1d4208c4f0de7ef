import meanings { Catalog, Entry, Evidence, Mention, Resolution }
import random
import ./helpers { answers }
import ./model

data Case {
  entries: List<Entry>,
  mentions: List<Mention>,
  required: Evidence,
  lead: Evidence? = none,
}

// There are few names, links and popularities, so that rivals, repeats and ties are common.
fn random_case(edit rng: random.Rng) -> Case {
  entries = List.filled_by(4 + rng.below(10), index => Entry {
    id: "e{index}",
    aliases: List.filled_by(1 + rng.below(2), _ => "name {rng.below(7)}"),
    popularity: rng.below(4),
    links: List.filled_by(rng.below(4), _ => "e{rng.below(18)}"),
  })

  mentions = List.filled_by(rng.below(9), _ => {
    text = "name {rng.below(7)}"
    carriers = entries.filter(entry => entry.aliases.has(text))
    Mention { text, pin: if rng.below(6) == 0 { rng.choice(carriers)?.id } else { none } }
  })

  Case { entries, mentions, required: Evidence(0.25) * rng.below(7) }
}

fn Case.resolve(self) -> List<Resolution> { answers(@entries, @mentions, @required, @lead) }

fn Case.expected(self) -> List<Resolution> { model.expected(@entries, @mentions, @required, @lead) }

const kinds: List<Text> = ["", "Place", "place"]

// Some of these are in the names, and some are the start or the end of another.
const words: List<Text> = ["name", "1", "a", "ab", "b"]

fn random_words(edit rng: random.Rng, most: Int) -> Text {
  List.filled_by(rng.below(most + 1), _ => words[rng.below(words.size)]).join(" ")
}

// Adds kinds, cues and contexts, and mentions some names again, so that they get several.
fn with_clues(edit rng: random.Rng, take case: Case) -> Case {
  case.mentions += case.mentions.first_items(rng.below(4)).list()
  for edit entry in case.entries {
    entry.kinds = List.filled_by(rng.below(3), _ => kinds[rng.below(3)])
    entry.cues = List.filled_by(rng.below(5), _ => random_words(edit rng, 3))
  }

  for edit mention in case.mentions {
    mention.kind = kinds.get(rng.below(5))
    if rng.below(2) == 0 { mention.context = random_words(edit rng, 8) }
  }

  case
}

// Requires little evidence, so that there are winners left for the lead to reject.
fn with_lead(edit rng: random.Rng, case: Case) -> Case {
  Case {
    ..case,
    required: Evidence(0.25) * rng.below(3),
    lead: Evidence(0.25) * (rng.below(8) - 2),
  }
}

// Makes several cases of each generated seed, since most of the rules need a rare combination.
fn cases(seed: u32) -> List<Case> {
  var rng = random.new(seed)
  plain = List.filled_by(10, _ => random_case(edit rng))
  without_leads = plain + plain.map(case => with_clues(edit rng, case))
  without_leads + without_leads.map(case => with_lead(edit rng, case))
}

test "the answers are those of the plain model" (seed: u32) {
  for case in cases(seed) { expect case.resolve() == case.expected() }
}

test "a supporter's strength is its relatedness to the winner" (seed: u32) {
  for case in cases(seed) {
    catalog = Catalog.new(case.entries)
    for resolution in case.resolve() {
      winner = resolution.id else resolution.rejected else continue
      for supporter in resolution.supporters {
        expect catalog.relatedness(winner, supporter.id) == supporter.strength
      }
    }
  }
}

test "with no expected kinds and no contexts, kinds and cues change no answer" (seed: u32) {
  for case in cases(seed) {
    mentions = case.mentions.map(mention => Mention { text: mention.text, pin: mention.pin })
    entries = case.entries.map(entry => Entry { ..entry, kinds: [], cues: [] })
    expect Case { ..case, mentions }.resolve() == Case { ..case, entries, mentions }.resolve()
  }
}

// Leaves out the positions of supporters and cues, which move with the mentions.
fn answers_by_mention(case: Case) -> Map<Mention, Resolution> {
  var by_mention = Map<Mention, Resolution>()
  for at, resolution in case.resolve() {
    supporters = resolution.supporters.map(each => meanings.Supporter { ..each, mention: 0 })
    cues = resolution.cues.map(each => meanings.FoundCue { ..each, mention: 0 })
    by_mention[case.mentions[at]] = Resolution { ..resolution, supporters, cues }
  }

  by_mention
}

test "shuffling the entries and mentions, or repeating mentions, changes no answer" (seed: u32) {
  var rng = random.new(seed)
  for case in cases(seed) {
    var changed = Case { ..case, mentions: case.mentions + case.mentions.first_items(2) }
    rng.shuffle(edit changed.entries)
    rng.shuffle(edit changed.mentions)
    expect answers_by_mention(changed) == answers_by_mention(case)
  }
}

fn Case.winners(self) -> List<Text?> {
  @resolve().map(resolution => resolution.id else resolution.rejected)
}

test "a required lead changes no winner or runner-up, and resolves nothing new" (seed: u32) {
  for case in cases(seed).filter(each => each.lead is not none) {
    before = Case { ..case, lead: none }.resolve()
    for at, after in case.resolve() {
      expect (after.id else after.rejected) == (before[at].id else before[at].rejected)
      expect after.runner_up?.id == before[at].runner_up?.id
      expect after.id is none or after.id == before[at].id
    }
  }
}

test "a required lead changes answers just if one lacks it, and that one is a close call" (
  seed: u32,
) {
  for case in cases(seed) {
    lead = case.lead else continue
    before = Case { ..case, lead: none }.resolve()
    after = case.resolve()
    earlier_leads = model.leads_at_removal(case.entries, case.mentions)
    lacking = List.filled_by(before.size, at => {
      before[at].id is not none
        and before[at].runner_up is some(rival)
        and earlier_leads[at] is some(earlier)
        and min(earlier, before[at].evidence - rival.evidence) < lead
    })

    expect (after != before) == lacking.has(true)
    for at, is_lacking in lacking { expect after[at].is_close_call or not is_lacking }
  }
}

// One name has two meanings, and the others have one each.
fn two_meanings(edit rng: random.Rng) -> Case {
  entries = List.filled_by(3 + rng.below(5), index => Entry {
    id: "e{index}",
    aliases: ["name {max(index, 1)}"],
    popularity: rng.below(2),
    links: List.filled_by(rng.below(3), _ => "topic {rng.below(4)}"),
    cues: [random_words(edit rng, 1)],
  })

  mentions = entries[1..].map(entry => Mention {
    text: entry.aliases[0],
    context: random_words(edit rng, 1),
  })

  Case { entries, mentions, required: Evidence(0.25) * rng.below(3), lead: 0.000001 }
}

test "with any lead required, ids never decide which of two meanings I get" (seed: u32) {
  var rng = random.new(seed)
  for _ in 0..20 {
    case = two_meanings(edit rng)
    var renamed = copy case
    renamed.entries[0].id = "last"
    expect renamed.resolve()[0].id == case.resolve()[0].id.map(id => id.replace("e0", "last"))
  }
}

test "mentioning an entry that's already named for certain changes no other winner" (seed: u32) {
  var rng = random.new(seed)
  for case in cases(seed) {
    at = rng.below(case.entries.size)
    var named = copy case
    named.entries[at].aliases.extend(["own name", "other own name"])
    entry = named.entries[at]
    named.mentions.push(Mention { text: "own name", kind: entry.kinds.first() })

    context = random_words(edit rng, 8)
    pins = entry.aliases.map(text => Mention { text, pin: entry.id, context })
    others = [Mention { text: "other own name", context }, Mention { text: "own name", context }]
    for again in pins + others {
      longer = Case { ..named, mentions: named.mentions + [again] }
      expect longer.winners() == named.winners() + [entry.id]
    }
  }
}

// In these, each entry has several names, so that mentions often put forward the same one.
test "the answers are the model's when entries go by many names" (seed: u32) {
  var rng = random.new(seed)
  for _ in 0..3 {
    entries = List.filled_by(6 + rng.below(6), index => Entry {
      id: "e{index}",
      aliases: List.filled_by(2 + rng.below(2), _ => "name {rng.below(10)}"),
      popularity: rng.below(2),
      links: List.filled_by(1 + rng.below(2), _ => "topic {rng.below(3)}"),
    })

    mentions = List.filled_by(10, name => Mention { text: "name {name}" })
    case = Case { entries, mentions, required: 0.25 }
    expect case.resolve() == case.expected()
    clued = with_clues(edit rng, case)
    expect clued.resolve() == clued.expected()
    led = with_lead(edit rng, clued)
    expect led.resolve() == led.expected()
  }
}

// Each of these lists the ways to write one part of a name.
const spellings: List<List<Text>> = [
  [" ", "  ", "\r\n", "\u{a0}", "\u{2009} ", "\u{3000}", " \u{200b} "],
  ["'", "\u{2018}", "\u{2019}", "\u{2bc}"],
  ["-", "\u{2010}", "\u{2011}", "\u{2013}"],
  ["é", "É", "e\u{301}", "E\u{ad}\u{301}"],
]

const direction_marks = "\u{61c}\u{200e}\u{200f}\u{202a}\u{202b}\u{202c}\u{202d}\u{202e}"
  + "\u{2066}\u{2067}\u{2068}\u{2069}"

const invisibles = ("\u{ad}\u{200b}\u{2060}\u{feff}" + direction_marks).char_list()

// Adds the same ending to any name, and writes the whole in one of the ways that match.
fn respell(edit rng: random.Rng, name: Str) -> Text { typeset(edit rng, "{name} d'é-x ") }

fn typeset(edit rng: random.Rng, text: Str) -> Text {
  var written = ""
  for character in text.chars {
    if rng.below(8) == 0 { written.push_char(invisibles[rng.below(invisibles.size)]) }
    part = "{character}"
    ways = spellings.first_where(ways => ways[0] == part) else [part]
    written.add(ways[rng.below(ways.size)])
  }

  if rng.below(2) == 0 { written.upper_ascii() } else { written }
}

test "writing the aliases and mentions another way changes no answer" (seed: u32) {
  var rng = random.new(seed)
  for case in cases(seed) {
    var changed = copy case
    for edit mention in changed.mentions { mention.text = respell(edit rng, mention.text) }
    for edit entry in changed.entries {
      for edit alias in entry.aliases { alias = respell(edit rng, alias) }
    }

    expect changed.resolve() == case.resolve()
  }
}

// Puts an accent in some of the words, and one of these between each two.
fn decorate(edit rng: random.Rng, text: Str) -> Text {
  text.replace("b", "é").replace(" ", [" ", "'", "-", ", "][rng.below(4)])
}

fn Case.rewrite_clues(edit self, rewrite: fn(Str) -> Text) {
  for edit mention in @mentions { mention.context = mention.context.map(text => rewrite(text)) }
  for edit entry in @entries { entry.cues = entry.cues.map(cue => rewrite(cue)) }
}

test "writing the cues and contexts another way changes no answer" (seed: u32) {
  var rng = random.new(seed)
  for case in cases(seed) {
    var plain = copy case, changed = copy case
    plain.rewrite_clues(text => text.replace("b", "é"))
    changed.rewrite_clues(text => {
      decorated = decorate(edit rng, text)
      typeset(edit rng, decorated)
    })

    expect changed.resolve() == plain.expected()
  }
}

test "any entries and mentions get an answer or a refusal" (case: Case) {
  resolutions = case.resolve() catch _ { return }
  expect resolutions.size == case.mentions.size
}

test "the answers are the model's at the limits of popularity, evidence and lead" (seed: u32) {
  var rng = random.new(seed)
  popularities: List<Size> = [0, 1, (1 << 56) - 1, 1 << 56]
  requirements = [Int.min_value(), -1, 1, Int.max_value()].map(units => Evidence.units(units))
  for case in cases(seed) {
    entries =
      case.entries.map(entry => Entry { ..entry, popularity: popularities[entry.popularity] })
    lead = case.lead.map(_ => requirements[rng.below(4)])
    extreme = Case { ..case, entries, required: requirements[rng.below(4)], lead }
    expect extreme.resolve() == extreme.expected()
  }
}
