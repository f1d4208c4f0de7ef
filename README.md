# meanings
A Stet package that works out what a document's ambiguous names mean, all at once, against a catalog of your own. Mercury is a planet beside Venus and a metal beside Copper, and the words around it can count too. A name with too little evidence stays unknown, and so can a close call between two meanings.

Add it to your project with `stet add PATH_TO_THIS_FOLDER local/meanings`, and then:

```stet
import local/meanings { Catalog, Entry, Mention }

fn main() {
  catalog = Catalog.new([
    Entry { id: "planet", aliases: ["Mercury"], popularity: 90, links: ["planets"] },
    Entry { id: "element", aliases: ["Mercury", "Hg"], popularity: 40, links: ["metals"] },
    Entry { id: "copper", aliases: ["Copper"], links: ["metals"] },
    Entry { id: "band", aliases: ["Queen"], links: ["music"] },
  ])

  mentions = [Mention { text: "Mercury" }, Mention { text: "copper" }, Mention { text: "Queen" }]
  for resolution in meanings.resolve(catalog, mentions) {
    Console.print("{resolution.id else "unknown"} {resolution.evidence}")
  }
}
```
```text
element 0.500000
copper 0.500000
unknown 0.000000
```
Build a catalog once, and use it for any number of documents. demo/main.stet also shows pins, supporters and runners-up.

## Calls
| Call | What it does |
|-|-|
| `Catalog.new(entries)` | Indexes the entries. It fails with `DuplicateId` if two have one id. |
| `resolve(catalog, mentions, required_evidence = 0.01, required_lead = none)` | Returns a resolution for each mention, in order. It fails with `BadPin`, which says which mention it was, if a pin isn't the id of an entry that carries the mention's alias. |
| `catalog.relatedness(id, other_id)` | Says how related two entries are, which helps you to choose the required evidence. |

To fix a meaning yourself, pin it: `Mention { text: "Mercury", pin: "planet" }`. A pin needs no evidence, and supports the other mentions like any choice.

| A resolution's | Is |
|-|-|
| `id` | The entry that the mention means, or none if it's unknown. |
| `rejected` | The winner, if it had too little evidence or lead. |
| `evidence` | The winner's total from the other choices and from its found cues. |
| `supporters` | Those choices, the strongest first, each with its `id`, its `strength` and the position of the first `mention` that gave it. |
| `cues` | Those cues, the most valuable first, each with its `text`, its `worth` and the position of the first `mention` whose context has it. |
| `runner_up` | The last rival to be removed, if there was a rival. It has an `id`, and its `evidence` against the final choices, which may be more than the winner's. |
| `is_close_call` | Whether the winner had the required evidence, but was rejected for too little lead. |

Resolutions are `Frozen`, so that the repeats of a name share one. Read the fields directly, or use `.value` for the whole `Resolution`.

## Kinds and cues
An entry may list `kinds` and `cues`, and a mention may give an expected `kind` and its `context`. All four are optional.

```stet
catalog = Catalog.new([
  Entry { id: "planet", aliases: ["Mercury"], kinds: ["place"], cues: ["orbit", "Solar System"] },
  Entry { id: "freddie", aliases: ["Mercury"], kinds: ["person"], cues: ["singer"] },
])

resolutions = meanings.resolve(catalog, [
  Mention { text: "Mercury", context: "Mercury has the smallest orbit." },  // planet
  Mention { text: "Mercury", kind: "person", context: "The singer was born in 1946." },  // freddie
])
```
**A kind** rules out the entries that list only other kinds, and isn't evidence. Kinds are compared exactly, and a pinned mention's is ignored. Mentions with the same name, pin and kind are repeats, which get one answer, so a name can have a meaning for each kind. A mention without a kind doesn't share the context of one with a kind.

**A cue** is a word or a phrase that often appears near its entry. It's found if its words come one after another in the context of the mention or of one of its repeats, unless they do in the mention's own name. It then counts once, and is worth 1 divided by the number of entries that list it. Cues alone can resolve a mention.

**A longer name or a pin doesn't overrule a context.** An entry can support itself from another mention, as the club does when "Manchester" is beside "Manchester United". But it doesn't, in either direction, if at either mention another candidate's found cues total more than its own. Other support can still outweigh a context, as it may if the document mentions other clubs.

Cues and contexts are read as words, after the spelling rules below. A word is a run of letters and decimal digits in any script, with their combining marks. Anything else separates words, including apostrophes and hyphens. **Only whole words match:**
- "crater" isn't found in "craters", so list each plural or other form as a cue of its own.
- Punctuation, subscripts and the zero-width non-joiner separate words, so the cues "C++" and "CO₂" are just "c" and "co".
- In a script without spaces, such as Chinese, Japanese or Thai, a whole run of letters is one word, so "轨道" isn't found in "水星的轨道". Put spaces between the words of such contexts and cues first.

## Close calls
A winner's **lead** over its runner-up is measured twice, and the smaller figure counts. At the step when the runner-up is removed, it's the winner's support less the runner-up's. At the end, it's the winner's evidence less the runner-up's. Found cues count in both, and popularity in neither. Unless you require a lead, even a tie resolves.

```stet
for at, resolution in meanings.resolve(catalog, mentions, required_lead: 0.25) {
  if resolution.is_close_call { Console.print("Look at {mentions[at].text} by hand") }
}
```
A winner with the required evidence, but less than the required lead, is a close call. Its mention is unknown, with the winner as `rejected`, and it still has its evidence, supporters, cues and runner-up. Exactly the required lead is enough, so 0 allows a tie but not a winner that trails, and a negative amount lets it trail by that much. A pin needs no lead, and nor does a winner that had no rival.

- **Only the runner-up is compared.** It's the last rival to be removed, which isn't always the one with the most evidence. So ties with earlier rivals can still go unflagged, as can an earlier rival that ends up ahead of the winner.
- **A close call supports nobody,** like any unknown. So other winners may be left with too little evidence, or become close calls too. Once you've settled one, pin it and resolve the document again.
- **Its figures are against the final choices,** and so may not be those that made it a close call. It can show less than the required evidence, if its supporters became unknown too, or a large enough lead, if its runner-up's supporters were removed or became unknown. Go by `is_close_call`.
- **A larger required lead can resolve more,** since a new close call may have been a runner-up's supporter. And pinning an answer can change others, even if the pin only confirms it.

## How it chooses
1. **Candidates** are the entries with an alias that matches the mention, less those that its kind rules out. The next section says which spellings match.
2. **Relatedness** is the total worth of the links that two entries share. A link is worth 1 divided by the number of entries that have it, so "one of the 8 planets" counts for far more than "a person". A link is another entry's id, or any other text as a topic. Every entry has a link to itself, and a link between entries goes both ways.
3. **Support** for a candidate comes from the other mentions, each of which puts forward the most related candidate that it has left. It's the total of its relatedness to those entries, and an entry counts once, however many names or pins put it forward. Two entries don't support each other if both carry either mention's name, and nor do two unpinned mentions of one name. An entry doesn't support itself against either mention's cues. The worth of the candidate's found cues is added. Popularity then raises support by up to double, and settles ties.
4. **The least supported candidate is removed,** and its support with it, until each mention has one left.
5. **A winner below the required evidence becomes unknown,** and stops supporting the others, which may then become unknown too. Popularity isn't evidence. With a required evidence of 0 and no required lead, every mention that has a candidate resolves.
6. **The winners left that lack the required lead become close calls,** all at once, and stop supporting the others. Steps 5 and 6 repeat until neither rejects a winner.

NOTES.md has the finer rules.

Time and memory grow with the number of related pairs among a document's candidates, and with those candidates' links. Indexing a million entries takes under a second, and a document of 2,000 different names with 10 candidates each then takes about 0.1 s. If 5,000 candidates all share a link, it takes about 3 s. It needs 600 MB if they're for 500 names, and 2 GB if they're for 5,000, since each winner lists its supporters. Twice as many would take four times that. So leave out links that nearly every entry has, which are worth almost nothing anyway.

A pair of different entries costs time for each link that they share. So 1,000 mentioned entries that all link to each other take about 5 s, and twice as many take eight or nine times as long. An entry's links are read once for each of its mentioned aliases, and 40 aliases of one with 300,000 links take about 0.4 s. Every two of those aliases are also a related pair, which only shows if a document has thousands: 4,000 add about 3 s.

A densely linked catalog needs more than the default evidence, since unrelated names share links by chance. Thousands of names in it can take a minute.

Cues add time in proportion to the contexts' length and the candidates' cues. A name with 5,000 candidates and 20,000 contexts of about 100 words takes about 0.1 s.

With one unpinned name, time and memory are about in proportion to its kinds times its candidates and their links. 5,000 candidates that fit each of 200 kinds take about 0.4 s. If two mentioned names have thousands of the same candidates, those that share a link still cost as much as related pairs.

A required lead also takes time in proportion to the related pairs, however many rounds of close calls there are. 100,000 names that become close calls one after another take about 1.5 s.

## Which spellings match
In aliases, mentions, cues and contexts alike, these make no difference:
- **Case,** by Unicode's default rules. Those aren't the Turkish ones, so "DİYARBAKIR" doesn't match "Diyarbakır", and Turkish capitals need an alias of their own.
- **Space** at either end, and how much there is between words. Any Unicode white space counts, including a no-break space.
- **How an accent was typed,** whether as part of its letter or after it.
- **The kind of apostrophe.** The curly ones (U+2018 and U+2019) and U+02BC count as the straight one.
- **The kind of hyphen.** U+2010, the non-breaking hyphen (U+2011) and the en dash (U+2013) count as the plain one.
- **Four invisible characters:** the soft hyphen (U+00AD), the zero-width space (U+200B), the word joiner (U+2060) and the byte order mark (U+FEFF). They're ignored, and don't separate words.
- **Direction marks,** which text copied from a web page may have: U+061C, U+200E, U+200F, U+202A to U+202E and U+2066 to U+2069. They're ignored in the same way.

Accents matter, and in names so does other punctuation, so "OBrien" isn't "O'Brien", and an em dash isn't a hyphen. Spellings that match are one name for every rule, including those on repeats, pins and rivals. Ids, links and kinds are compared exactly.

## What's proved
These hold for every catalog and list of mentions, unless the call panics. They take on trust which spellings match and how a text is read as words, since those are only tested. The claims are on `resolve` in meanings.stet, and rules.stet defines their terms.

**The answers**
- A mention resolves only to an entry that carries its alias.
- An unpinned mention never resolves to an entry whose kinds leave out the expected one.
- A pinned mention resolves to its pin. The call fails exactly when some pin can't be kept.
- A mention with a candidate has either an `id` or a `rejected`, and never both. One with no candidate gets an empty resolution.
- An unpinned mention that resolves has at least the required evidence, and a rejected winner has less, unless it's a close call.
- No winner is rejected needlessly for its evidence. If each of a group of winners is pinned, or gets the required evidence from its cues and the others in the group, and none is a close call, they all resolve.
- `rejected` and `runner_up` carry the mention's alias and fit its kind. The runner-up differs from the winner, and there is one exactly when the winner had a rival.
- Repeats get the same answer. They have the same name and pin, and the same kind unless they're pinned.

**The required lead**
- A mention that resolves had the required lead over any runner-up, both when that was removed and at the end.
- The required lead never changes which candidate wins, or which is the runner-up.
- A close call is unknown and has a runner-up, and there are none unless a lead is required.
- A close call's winner had the required evidence, counting the final choices and perhaps some rejected winners. It lacked the lead by that same count, or when its runner-up was removed. That the right ones are counted, so that no winner is made a close call needlessly, is only tested.

**The evidence**
- It's the sum of the supporters' strengths and the cues' worths. Each supporter is the entry that another mention resolved to, and its strength is its relatedness to the winner. No entry is listed twice, and the strongest comes first.
- Two different entries never support each other if both carry either mention's name. Nor do two mentions of one name that are both unpinned, or have the same pin, whatever their kinds.
- A winner can be its own supporter, as when "Copper" and "Cu" are both mentioned, but only if it's the one candidate that the two mentions have in common, and no other candidate's found cues total more than its own at either of them.
- The cues are just those of the winner's that are found, once each, the most valuable first and then by text. Each has its words one after another in the context that it points to, and not in the name. That context is the first to have it among the mention and its repeats.
- No found cue, and no supporter that these rules allow, is left out of the winner's evidence or the runner-up's.

**The removals** (elimination.stet, field.stet, tally.stet and says.stet)
- Each candidate that's removed had the least support, after popularity, of all that still had a rival. Ties go as NOTES.md says. The winner is the one that's left, and the runner-up is the last rival to go. The lead at that step is the winner's support less the runner-up's.
- That support is, at every step, the worth of the candidate's found cues, plus the total of its relatedness to the different entries that the other mentions put forward. An entry counts once, however many names or pins put it forward.
- Each mention puts forward the most related candidate that it has left, of those that the rules on evidence allow as supporters. Ties go as NOTES.md says.
- Once a mention calls an entry by a name that only it has, a second mention that can only mean that entry adds no support to the candidates of any other name.

**The catalog** (catalog.stet, links.stet and contests.stet)
- `Catalog.new` fails exactly when two entries have one id. It keeps just the aliases, popularities, kinds, cues and links that it was given, along with each entry's link to itself and the other end of each link between entries. An entry's cues with the same words are one cue, and one with no words is dropped.
- An unpinned mention's candidates are just the entries that have its alias and fit its kind, once each.
- `relatedness` is the total worth of the links that two entries share, and a link or a cue is worth 1 divided by the number of entries that have it, rounded down to millionths.

Each of the three calls is also proved to end.

## What's only tested
- **Which spellings count as the same name.** The proofs above compare names by the same function as the code, so they stop there. Every Unicode character is tested for whether it counts as space, an apostrophe, a hyphen or nothing, and for matching its folded and decomposed forms. Random documents are respelled, to test that this changes no answer.
- **How a cue or a context is read as words.** The proofs use the same functions as the code here too. Every Unicode character that's spelled as itself is tested for whether it separates words, and random cues and contexts are respelled.
- **That kinds and cues change no answer if no mention has a kind or a context,** which is tested on random documents.
- **That close calls are found in the order of steps 5 and 6.** So a required lead changes nothing if every answer already has it, and each answer that doesn't becomes a close call. Both are tested on random documents.
- **That ids never settle a tie if a lead above 0 is required,** where a document's one ambiguous name has two meanings. This is tested on random documents.
- **That the order of entries and mentions changes no answer,** and nor does adding a copy of a mention. Random documents are shuffled, and are compared with a plain model of the rules, in tests/.
- **That mentioning an entry again changes no other mention's winner,** if it already has a mention by a name that only it has, and the new one is a pin or another such name. The proof above is about one document's support, and comparing two documents' winners is tested on random ones.
- That a supporter's position is that of the first mention that gave its support, the order of supporters that tie, and the details in a `BadPin` or a `DuplicateId`.
- That work grows in proportion to the related pairs, the contexts and the cues, with or without a required lead, and to one name's kinds and candidates, and to a much-linked entry's aliases. test/growth.sh counts it, on documents of many shapes at two sizes.
- That a program which imports the package can prove its claims again, which slow/importer.sh tries.
- That calls don't panic, including on the large inputs in test/. The indexes and sums that aren't proved safe are checked at run time.
