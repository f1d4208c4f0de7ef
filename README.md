# meanings
This Stet package works out what a document's ambiguous names mean, all at once, against a catalog of your own. Mercury is a planet beside Venus and a metal beside Copper, and the words around it can count too. A name with too little evidence stays unknown, and so can a close call between two meanings.

## Getting started
Add it to your project with `stet add PATH_TO_THIS_FOLDER local/meanings`. Put this in src/main.stet, and run `stet run`.

```stet
import local/meanings { Catalog, Entry, Mention }

fn main() {
  catalog = Catalog.new([
    Entry { id: "planet", aliases: ["Mercury"], popularity: 90, links: ["planets"] },
    Entry { id: "element", aliases: ["Mercury", "Hg"], popularity: 40, links: ["metals"] },
    Entry { id: "copper", aliases: ["Copper"], links: ["metals"] },
    Entry { id: "band", aliases: ["Queen"], links: ["music"] },
  ])

  mentions = [Mention { text: "Mercury" }, Mention { text: "copper" }, Mention { text: "Queen" }]
  for resolution in meanings.resolve(catalog, mentions) {
    Console.print("{resolution.id else "unknown"} {resolution.evidence}")
  }
}
```
```text
element 0.500000
copper 0.500000
unknown 0.000000
```
Build a catalog once, and use it for any number of documents. To fix a meaning yourself, pin it, as in `Mention { text: "Mercury", pin: "planet" }`. A pin needs no evidence, and supports the other mentions like any choice. demo/main.stet shows pins, supporters and runners-up.

| Call | What it does |
|-|-|
| `Catalog.new(entries)` | It indexes the entries, and fails with `DuplicateId` if two have one id. |
| `resolve(catalog, mentions, required_evidence = 0.01, required_lead = none)` | It returns a resolution for each mention, in order. If a pin isn't an entry with the mention's alias, it fails with a `BadPin` that says which mention it was. |
| `catalog.relatedness(id, other_id)` | It says how related two entries are, which helps you to choose the required evidence. |

| A resolution's | Is |
|-|-|
| `id` | The entry that the mention means, or none if it's unknown. |
| `rejected` | The winner, if it had too little evidence or lead. |
| `evidence` | The winner's total from the other choices and from its found cues. |
| `supporters` | Those choices, the strongest first, each with its `id`, its `strength` and the position of the first `mention` that gave it. |
| `cues` | Those cues, the most valuable first, each with its `text`, its `worth` and the position of the first `mention` whose context has it. |
| `runner_up` | The last rival to be removed, if any, with its `id` and its `evidence` from its cues and the final choices, which may be more than the winner's. |
| `is_close_call` | Whether the winner had the required evidence, but was rejected for too little lead. |

Mentions with the same name, pin and kind are **repeats**, and share one `Frozen` resolution. Read its fields directly, or use `.value` for the whole. To give a name two meanings in one document, give its mentions different kinds or pins.

## Kinds, cues and close calls
These are all optional. An entry may list `kinds` and `cues`, a mention may give an expected `kind` and its `context`, and a call may require a lead.

```stet
import local/meanings { Catalog, Entry, Mention }

fn main() {
  catalog = Catalog.new([
    Entry { id: "planet", aliases: ["Mercury"], kinds: ["place"], cues: ["orbit", "Solar System"] },
    Entry { id: "freddie", aliases: ["Mercury"], kinds: ["person"], cues: ["singer"] },
  ])

  mentions = [
    Mention { text: "Mercury", kind: "place", context: "Mercury has the smallest orbit." },
    Mention { text: "Mercury", context: "The singer went into orbit." },
  ]

  for resolution in meanings.resolve(catalog, mentions, required_lead: 0.25) {
    Console.print(if resolution.is_close_call { "close call" } else { resolution.id else "unknown" })
  }
}
```
```text
planet
close call
```
**A kind** rules out the entries that list only other kinds, and isn't evidence. A pinned mention's kind is ignored.

**A cue** is a word or a phrase that often appears near its entry, and cues alone can resolve a mention. It's found if its words come one after another in one context of the mention or its repeats, unless they do in the name itself. Cues with the same words are one, and one with no words is ignored. A found cue counts once, and is worth 1 divided by the number of entries that list it.

**A close call** is a winner with the required evidence, but less than the required lead over its runner-up. It's unknown, with the winner as `rejected`, and still has its evidence, supporters, cues and runner-up. Once you've settled one, pin it and resolve the document again.

**The lead** is the smaller of two figures. One is the winner's support less the runner-up's, when that's removed, and the other is its evidence less the runner-up's, at the end. Found cues count in both, and popularity in neither. Exactly the required lead is enough, so 0 allows a tie, and a negative amount lets the winner trail. A pin needs no lead, and nor does a winner that had no rival. Unless you require a lead, even a tie resolves.

## How it chooses
1. **Candidates** are the entries with an alias that matches the mention, less those that its kind rules out.
2. **Relatedness** is the total worth of the links that two entries share. A link is worth 1 divided by the number of entries that have it, so "one of the 8 planets" counts for far more than "a person". A link is another entry's id, or any other text as a topic. Every entry has a link to itself, and a link between entries goes both ways.
3. **Support** for a candidate comes from the other mentions, each of which puts forward the most related candidate that it has left. It's the total of its relatedness to those entries, each counted once, and the worth of its found cues. Rival meanings of a name don't support each other. An entry can support itself, as the club does when "Manchester" is beside "Manchester United", but not against either mention's cues.
4. **The least supported candidate is removed,** and its support with it, until each mention has one left. Here popularity raises support by up to double, and settles ties.
5. **A winner below the required evidence becomes unknown,** and stops supporting the others, which may then become unknown too. Popularity isn't evidence, so a lone unpinned mention needs cues. With a required evidence of 0 and no required lead, every mention that has a candidate resolves.
6. **The winners left that lack the required lead become close calls,** all at once, and stop supporting the others. Steps 5 and 6 repeat until neither rejects a winner.

NOTES.md has the finer rules.

## Which spellings match
Ids, links and kinds are compared exactly. In aliases, mentions, cues and contexts, these make no difference:
- Case is ignored, by Unicode's default rules, and so is whether an accent was typed as part of its letter.
- Any run of Unicode white space, including a no-break space, is one space, or none at either end.
- U+2018, U+2019 and U+02BC count as the straight apostrophe, and U+2010, U+2011 and the en dash (U+2013) as the plain hyphen.
- The soft hyphen (U+00AD), the zero-width space (U+200B), the word joiner (U+2060), the byte order mark (U+FEFF) and the direction marks (U+061C, U+200E, U+200F, U+202A to U+202E and U+2066 to U+2069) are ignored, and don't separate words.

Cues and contexts are then read as words. A word is a run of letters and decimal digits in any script, with their combining marks. Anything else separates words, including apostrophes and hyphens.

## Limits and costs
**Spelling and words**
- Accents matter, and in names so does other punctuation, so "OBrien" isn't "O'Brien", and an em dash isn't a hyphen.
- "DİYARBAKIR" doesn't match "Diyarbakır", so Turkish capitals need an alias of their own.
- Only whole words match. "crater" isn't found in "craters", so list each form as a cue.
- Punctuation, subscripts and the zero-width non-joiner separate words, so the cues "C++" and "CO₂" are just "c" and "co".
- In Chinese, Japanese or Thai, a whole run of letters is one word, so "轨道" isn't found in "水星的轨道". Put spaces between the words first.

**Answers**
- A mention without a kind doesn't share the context of one with a kind.
- Other support can outweigh a context, as it may for "Manchester" if the document mentions other clubs.
- A densely linked catalog needs more than the default evidence, since unrelated names share links by chance.
- A lead is only over the runner-up. An earlier rival that ties with the winner, or ends up ahead of it, isn't flagged.
- A close call supports nobody, so a required lead can cost other answers, even those with no rival. A larger one can also resolve more, if a new close call supported a runner-up.
- A close call's figures are against the final choices, so it can show too little evidence, or enough lead. Go by `is_close_call`.
- Pinning an answer can change others, even if the pin only confirms it.

**Time and memory** grow with the candidates' links and related pairs, the contexts' length and the candidates' cues. So leave out links that nearly every entry has, which are worth almost nothing anyway.

| Input | Rough cost |
|-|-|
| Indexing a million entries | Under a second |
| 2,000 names with 10 candidates each | 0.1 s |
| One name with 5,000 candidates, and 20,000 contexts of 100 words | 0.1 s |
| One unpinned name with 5,000 candidates that fit each of 200 kinds | 0.4 s. Time and memory grow with the kinds times the candidates and their links. |
| 40 mentioned aliases of an entry with 300,000 links | 0.4 s, since the links are read for each alias |
| 4,000 mentioned aliases of one entry | 3 s, since every two are a related pair |
| 100,000 names that become close calls one after another | 1 s, since more rounds of close calls add no work |
| 5,000 candidates that share a link | 3 s, and 600 MB for 500 names or 2 GB for 5,000. Twice as many take four times that. |
| Two names with thousands of the same candidates that share a link | As much as if they were related pairs |
| 1,000 mentioned entries that all link to each other | 5 s, since a pair costs time for each link that it shares. Twice as many take eight or nine times that. |
| Thousands of names in a densely linked catalog | It can take a minute. |

## What's proved
These hold for every catalog and list of mentions, unless the call panics, and each call is proved to end. They take on trust which spellings match and how a text is read as words. The first five groups are the claims on `resolve` in meanings.stet, under the same headings.

**The answers**
- A mention resolves only to an entry that carries its alias and, unless it's pinned, fits its kind.
- A pinned mention resolves to its pin. The call fails exactly when some pin can't be kept.
- Repeats get the same answer.

**The winners**
- The required evidence and lead never change which candidate wins, or which is the runner-up.
- The runner-up is another of the mention's candidates, and there is one exactly when the winner had a rival.
- An unpinned winner below the required evidence is unknown, however few rivals it had.
- A mention with a candidate has either an `id` or a `rejected` candidate, which has too little evidence or is a close call. One with no candidate gets an empty resolution.
- If each of a group of winners is pinned, or gets the required evidence from its cues and the rest of the group, and none is a close call, they all resolve.

**The required lead**
- A mention that resolves had the required lead over any runner-up, both when that was removed and at the end.
- A close call is unknown and has a runner-up, and there are none unless a lead is required. Counting the final choices and perhaps some rejected winners, it had the required evidence and lacked the lead.

**Rivals**
- Two different entries never support each other if both carry either mention's name. Nor do two mentions of one name that are both unpinned, or have the same pin.
- A winner is its own supporter only if it's the one candidate that the two mentions have in common, and no other candidate's found cues total more at either.

**The evidence**
- It's the sum of the supporters' strengths and the cues' worths. Each supporter is the entry that another mention resolved to, at its relatedness to the winner. They're listed once each, the strongest first.
- The cues are just those of the winner's that are found, once each and in order. Each points to the first context that has it.
- No found cue, and no supporter that these rules allow, is left out of the winner's evidence or the runner-up's.

**The removals**
- Each candidate that's removed had the least support, after popularity, of all that still had a rival. The winner is the one that's left, and the runner-up is the last rival to go.
- Support is always as step 3 says, from the supporters that the rules on rivals allow, and ties go as NOTES.md says. The lead when a runner-up is removed is the winner's support less its own.
- Once a mention calls an entry by a name that only it has, a second mention that can only mean that entry adds no support to the candidates of any other name.

**The catalog**
- `Catalog.new` fails exactly when two entries have one id. It keeps just the aliases, popularities, kinds, cues and links that it was given, and the links that step 2 adds.
- Candidates and relatedness are as steps 1 and 2 say. A link or a cue is worth 1 divided by the number of entries that have it, rounded down to millionths.

## What's only tested
- **Which spellings match, and how a text is read as words,** are tested on every Unicode character, and by respelling random documents.
- **The order of steps 5 and 6** is tested on random documents, against a plain model of all the rules. So it's only tested that no winner is made a close call needlessly, that each answer that lacks the lead becomes one, and that a lead changes nothing if every answer already has it.
- **Random documents** also test that no answer changes with the order of the entries and mentions, with a copy of a mention, or with kinds and cues that no mention asks about. They test that mentioning an entry again changes no other winner, if it's already named for certain, and that with a lead above 0, ids never settle a tie between the two meanings of a document's one ambiguous name.
- **Some details** have only tests: a supporter's position, the order of supporters that tie, and what a `BadPin` or a `DuplicateId` holds.
- **How the work grows** is counted by test/growth.sh, on documents of many shapes at two sizes.
- **That calls don't panic** is tested, including on large inputs. The indexes and sums that aren't proved safe are checked at run time.
- **That an importer can prove the claims again** is tried by slow/importer.sh.

## Changing the package
DESIGN.md explains the code's terms, the order in which to read it, and how to run its checks.
