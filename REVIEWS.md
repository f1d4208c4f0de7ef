# Reviews

## 2027-01-09, at 0533a30
No wrong answer or panic was found. There's one bug, in time, and some gaps for the owner to decide. Question 1 matters most.

### What was tried
All of it went through a built program that imports the package.
- 30,000 random documents, against a new model of the rules in Python. They had ties, pins, kinds, cues, leads, blank names, respellings in several scripts and extreme numbers. Every field of every answer matched.
- 200 documents built from a known answer, bad pins, a repeated id and empty input. All were right.
- A million repeats, 50,000 pins of one name, a context of 10 million words and a letter with a million marks. Each took under a second.
- README.md's examples, test/large_inputs.stet, slow/importer.sh, and an importer's `stet release` and `stet prove deps`. All passed.

### Bug: time grows faster than rule 7 allows when candidates share many links
**Input:** n entries, each with a name of its own and a link to every earlier one, as pages that share a navigation box have. The document mentions each name once.

**Right answer:** NOTES.md's rule 7 says that time is about in proportion to the candidates' links and related pairs. Doubling n makes four times as many of each, so it should take about four times as long.

**What it did:** it took eight times as long. The answers all resolved.

| n | 250 | 500 | 1,000 | 2,000 |
|-|-|-|-|-|
| `resolve` | 0.06 s | 0.46 s | 4.5 s | 34 s |

Two other inputs show it too:
- 1,000 mentioned entries have 1,000 topics each. If they all share just one, it takes 0.27 s. If they share all, it takes 4.2 s, with just as many links and related pairs.
- 300,000 entries link to one, such as a country, and the document mentions only that one, by several of its aliases. It takes 0.19 s for 5 aliases, 2.1 s for 20 and 9.1 s for 40. That last has only 780 pairs.

### For the owner to decide
These all follow the rules as they're written. Each was seen, and could hurt a user.

1. **Should an exact tie between two readings of a document be a close call?** It isn't one, and nothing warned of that. "Mercury" and "Venus" each have a planet, linked to "planets", and a god, linked to "gods". With both mentioned and a required lead of 0.5, they resolve to the gods, with 0.5 against a runner-up's 0. If the gods' ids sort after the planets', they resolve to the planets just as surely. A runner-up gets evidence only from the final choices, so the reading that lost shows none. This is the kind of tie that the ticket set out to catch.
2. **Should a larger required lead ever resolve more?** It can. a1 and c1 share a link, as do b1 and c2. Each entry's alias is its letter. The found cues are worth 0.5 to a2, 0.25 to b1 and 0.5 to c1, and a1, b2 and c2 have none. With a lead of 0.1, "C" is a close call. With 0.4 it resolves to c1, since "B" is then a close call too, and no longer supports c2.
3. **Should a close call support others?** This is open in NOTES.md. In the ticket's case 6 with a lead of 0.75, "Venus" is lost though it has no rival, and isn't flagged to be looked at.
4. **Should a close call keep the figures that made it one?** This is open in NOTES.md too. That "Mercury" shows 0 against 0, with no supporter, which gives nothing to settle it by. Another showed 0.666666 against 0, where the required lead was 0.25.
5. **Is comparing only the runner-up enough?** The ticket asks for it. Found cues give the planet 1.0 and the element 0.833333, both with a popularity of 100, and Freddie 1.5, with none. With a lead of 0.1, "Mercury" resolves to the planet, and the answer doesn't show Freddie.
6. **Should a pin outweigh another mention's own context?** In the ticket's catalog, pin one "Mercury" to planet. Another, with the context "a thermometer", is then planet too, with 1.5 against 1.0. README.md says to settle close calls by pinning, so this will come up.
7. **Should punctuation count in cues?** The cue "C++" is found in "Rust forms faster at 30 °C", and resolves "Rust" to the language with 1.0. "solar system" is found across a full stop.
8. **Should direction marks be ignored?** "Mercury" followed by an unseen U+200E, as text copied from a web page may have, gets no candidate, and pinning it fails the call.
9. **Is the cost of one common link acceptable?** README.md warns of it. 1,000 names with 10 candidates each, all linked to "person", took 6.7 s and 2.2 GB. A lone "John" with 40,000 such candidates took 20 s, though rivals can't support each other.
