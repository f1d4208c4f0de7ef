# meanings
A Stet package that works out what a document's ambiguous names mean, all at once, against a catalog of your own. Mercury is a planet beside Venus and a metal beside Copper. A name with too little evidence stays unknown.

Add it to your project with `stet add PATH_TO_THIS_FOLDER local/meanings`, and then:

```stet
import local/meanings { Catalog, Entry, Mention }

fn main() {
  catalog = Catalog.new([
    Entry { id: "planet", aliases: ["Mercury"], popularity: 90, links: ["planets"] },
    Entry { id: "element", aliases: ["Mercury", "Hg"], popularity: 40, links: ["metals"] },
    Entry { id: "copper", aliases: ["Copper"], links: ["metals"] },
    Entry { id: "band", aliases: ["Queen"], links: ["music"] },
  ])

  mentions = [Mention { text: "Mercury" }, Mention { text: "copper" }, Mention { text: "Queen" }]
  for resolution in meanings.resolve(catalog, mentions) {
    Console.print("{resolution.id else "unknown"} {resolution.evidence}")
  }
}
```
```text
element 0.500000
copper 0.500000
unknown 0.000000
```
Build a catalog once, and use it for any number of documents. demo/main.stet also shows pins, supporters and runners-up.

## Calls
| Call | What it does |
|-|-|
| `Catalog.new(entries)` | Indexes the entries. It fails with `DuplicateId` if two have one id. |
| `resolve(catalog, mentions, required_evidence = 0.01)` | Returns a resolution for each mention, in order. It fails with `BadPin` if a pin isn't the id of an entry that carries the mention's alias. |
| `catalog.relatedness(id, other_id)` | Says how related two entries are, which helps you to choose the required evidence. |

To fix a meaning yourself, pin it: `Mention { text: "Mercury", pin: "planet" }`. A pin needs no evidence, and supports the other mentions like any choice.

| A resolution's | Is |
|-|-|
| `id` | The entry that the mention means, or none if it's unknown. |
| `rejected` | The winner, if it had too little evidence. |
| `evidence` | The winner's total support from the other choices. |
| `supporters` | Those choices, the strongest first, each with its `id`, its `strength` and the position of a `mention`. |
| `runner_up` | The last rival to be removed, with its `id` and `evidence`, if there was a rival. |

Resolutions are `Frozen`, so that the repeats of a name share one. Read the fields directly, or use `.value` for the whole `Resolution`.

## How it chooses
1. **Candidates** are the entries with an alias that matches the mention. The next section says which spellings match.
2. **Relatedness** is the total worth of the links that two entries share. A link is worth 1 divided by the number of entries that have it, so "one of the 8 planets" counts for far more than "a person". A link is another entry's id, or any other text as a topic. Every entry has a link to itself, and a link between entries goes both ways.
3. **Support** for a candidate comes from the other mentions, each of which puts forward the most related candidate that it has left. It's the total of its relatedness to those entries, and an entry counts once, however many names or pins put it forward. Two entries don't support each other if both carry either mention's name. Popularity raises support by up to double, and settles ties.
4. **The least supported candidate is removed,** and its support with it, until each mention has one left.
5. **A winner below the required evidence becomes unknown,** and stops supporting the others, which may then become unknown too. Popularity isn't evidence. With a required evidence of 0, every mention that has a candidate resolves.

NOTES.md has the finer rules.

Time and memory grow with the number of related pairs among a document's candidates, and with those candidates' links. Indexing a million entries takes under a second, and a document of 2,000 different names with 10 candidates each then takes about 0.1 s. If 5,000 candidates all share a link, it takes about 3 s. It needs 600 MB if they're for 500 names, and 2 GB if they're for 5,000, since each winner lists its supporters. Twice as many would take four times that. So leave out links that nearly every entry has, which are worth almost nothing anyway.

## Which spellings match
In aliases and mentions alike, these make no difference:
- **Case,** by Unicode's default rules. Those aren't the Turkish ones, so "DİYARBAKIR" doesn't match "Diyarbakır", and Turkish capitals need an alias of their own.
- **Space** at either end, and how much there is between words. Any Unicode white space counts, including a no-break space.
- **How an accent was typed,** whether as part of its letter or after it.
- **The kind of apostrophe.** The curly ones (U+2018 and U+2019) and U+02BC count as the straight one.
- **The kind of hyphen.** U+2010, the non-breaking hyphen (U+2011) and the en dash (U+2013) count as the plain one.
- **Four invisible characters:** the soft hyphen (U+00AD), the zero-width space (U+200B), the word joiner (U+2060) and the byte order mark (U+FEFF). They're ignored, and don't separate words.

Accents and other punctuation matter, so "OBrien" isn't "O'Brien", and an em dash isn't a hyphen. Spellings that match are one name for every rule, including those on repeats, pins and rivals. Ids and links are compared exactly.

## What's proved
These hold for every catalog and list of mentions, unless the call panics. The claims are on `resolve` in meanings.stet, and rules.stet defines their terms.

**The answers**
- A mention resolves only to an entry that carries its alias.
- A pinned mention resolves to its pin. The call fails exactly when some pin can't be kept.
- A mention with a candidate has either an `id` or a `rejected`, and never both. One with no candidate gets an empty resolution.
- An unpinned mention that resolves has at least the required evidence, and a rejected winner has less.
- No winner is rejected needlessly. If each of a group of winners is pinned, or gets the required evidence from the others in the group, they all resolve.
- `rejected` and `runner_up` carry the mention's alias. The runner-up differs from the winner, and there is one exactly when the winner had a rival.
- Mentions with the same name and pin get the same answer.

**The evidence**
- It's the sum of the supporters' strengths. Each supporter is the entry that another mention resolved to, and its strength is its relatedness to the winner. No entry is listed twice, and the strongest comes first.
- No supporter is a rival, which is a different entry that shares the name of either mention with the winner. Nor is it a repeat of the mention.
- No choice that may give support is left out of the winner's evidence or the runner-up's.

**The removals** (elimination.stet, field.stet, tally.stet and says.stet)
- Each candidate that's removed had the least support, after popularity, of all that still had a rival. Ties go as NOTES.md says. The winner is the one that's left, and the runner-up is the last rival to go.
- That support is, at every step, the total of the candidate's relatedness to the different entries that the other mentions put forward. Each puts forward the most related candidate that it has left and that may give support, with ties as NOTES.md says. An entry counts once, however many names or pins put it forward. Rivals, in the sense above, add nothing.
- If one mention calls an entry by a name that only it has, another that can only mean that entry adds nothing to the support of any other mention's candidates.

**The catalog** (catalog.stet and links.stet)
- `Catalog.new` fails exactly when two entries have one id. It keeps just the aliases, popularities and links that it was given, along with each entry's link to itself and the other end of each link between entries.
- Every entry with an unpinned mention's alias is a candidate, exactly once.
- `relatedness` is the total worth of the links that two entries share, and a link is worth 1 divided by the number of entries that have it, rounded down to millionths.

Each of the three calls is also proved to end.

## What's only tested
- **Which spellings count as the same name.** The proofs above compare names by the same function as the code, so they stop there. Every Unicode character is tested for whether it counts as space, an apostrophe, a hyphen or nothing, and for matching its folded and decomposed forms. Random documents are respelled, to test that this changes no answer.
- **That the order of entries and mentions changes no answer,** and nor does adding a repeat. Random documents are shuffled, and are compared with a plain model of the rules, in tests/.
- **That mentioning an entry again changes no other mention's winner,** if it already has a mention by a name that only it has, and the new one is a pin or another such name. The proof above is about one document's support, and comparing two documents' winners is tested on random ones.
- That a supporter's position is that of the first mention that gave its support, the order of supporters that tie, and the details in a `BadPin` or a `DuplicateId`.
- That work grows in proportion to the related pairs. test/growth.sh counts it, on documents of many shapes at two sizes.
- That calls don't panic, including on the large inputs in test/. The indexes and sums that aren't proved safe are checked at run time.
