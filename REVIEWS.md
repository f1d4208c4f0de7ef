# Reviews

## 2027-01-09, at 0533a30
No wrong answer or panic was found. There's one bug, in time, and some gaps for the owner to decide. Question 1 matters most.

### What was tried
All of it went through a built program that imports the package.
- 30,000 random documents, against a new model of the rules in Python. They had ties, pins, kinds, cues, leads, blank names, respellings in several scripts and extreme numbers. Every field of every answer matched.
- 200 documents built from a known answer, bad pins, a repeated id and empty input. All were right.
- A million repeats, 50,000 pins of one name, a context of 10 million words and a letter with a million marks. Each took under a second.
- README.md's examples, test/large_inputs.stet, slow/importer.sh, and an importer's `stet release` and `stet prove deps`. All passed.

### Bug: time grows faster than rule 7 allows when candidates share many links
**Input:** n entries, each with a name of its own and a link to every earlier one, as pages that share a navigation box have. The document mentions each name once.

**Right answer:** NOTES.md's rule 7 says that time is about in proportion to the candidates' links and related pairs. Doubling n makes four times as many of each, so it should take about four times as long.

**What it did:** it took eight times as long. The answers all resolved.

| n | 250 | 500 | 1,000 | 2,000 |
|-|-|-|-|-|
| `resolve` | 0.06 s | 0.46 s | 4.5 s | 34 s |

Two other inputs show it too:
- 1,000 mentioned entries have 1,000 topics each. If they all share just one, it takes 0.27 s. If they share all, it takes 4.2 s, with just as many links and related pairs.
- 300,000 entries link to one, such as a country, and the document mentions only that one, by several of its aliases. It takes 0.19 s for 5 aliases, 2.1 s for 20 and 9.1 s for 40. That last has only 780 pairs.

### For the owner to decide
These all follow the rules as they're written. Each was seen, and could hurt a user.

1. **Should an exact tie between two readings of a document be a close call?** It isn't one, and nothing warned of that. "Mercury" and "Venus" each have a planet, linked to "planets", and a god, linked to "gods". With both mentioned and a required lead of 0.5, they resolve to the gods, with 0.5 against a runner-up's 0. If the gods' ids sort after the planets', they resolve to the planets just as surely. A runner-up gets evidence only from the final choices, so the reading that lost shows none. This is the kind of tie that the ticket set out to catch.
2. **Should a larger required lead ever resolve more?** It can. a1 and c1 share a link, as do b1 and c2. Each entry's alias is its letter. The found cues are worth 0.5 to a2, 0.25 to b1 and 0.5 to c1, and a1, b2 and c2 have none. With a lead of 0.1, "C" is a close call. With 0.4 it resolves to c1, since "B" is then a close call too, and no longer supports c2.
3. **Should a close call support others?** This is open in NOTES.md. In the ticket's case 6 with a lead of 0.75, "Venus" is lost though it has no rival, and isn't flagged to be looked at.
4. **Should a close call keep the figures that made it one?** This is open in NOTES.md too. That "Mercury" shows 0 against 0, with no supporter, which gives nothing to settle it by. Another showed 0.666666 against 0, where the required lead was 0.25.
5. **Is comparing only the runner-up enough?** The ticket asks for it. Found cues give the planet 1.0 and the element 0.833333, both with a popularity of 100, and Freddie 1.5, with none. With a lead of 0.1, "Mercury" resolves to the planet, and the answer doesn't show Freddie.
6. **Should a pin outweigh another mention's own context?** In the ticket's catalog, pin one "Mercury" to planet. Another, with the context "a thermometer", is then planet too, with 1.5 against 1.0. README.md says to settle close calls by pinning, so this will come up.
7. **Should punctuation count in cues?** The cue "C++" is found in "Rust forms faster at 30 °C", and resolves "Rust" to the language with 1.0. "solar system" is found across a full stop.
8. **Should direction marks be ignored?** "Mercury" followed by an unseen U+200E, as text copied from a web page may have, gets no candidate, and pinning it fails the call.
9. **Is the cost of one common link acceptable?** README.md warns of it. 1,000 names with 10 candidates each, all linked to "person", took 6.7 s and 2.2 GB. A lone "John" with 40,000 such candidates took 20 s, though rivals can't support each other.

## 2027-01-09, second review, at 8cef3db
No answer that breaks a rule was found, and no panic. There's one small bug, in time, and more gaps for the owner. Questions 10 and 11 matter most. The code hasn't changed since the review above, so its bug is still open.

### What was tried
All of it went through built programs that import the package.
- 20,000 random documents, each changed in one way and compared with itself. No answer changed when a document was shuffled into an unrelated one, was given twice, or had its popularities scaled up to 2^56. Rule 9 held, and another found cue never cost a winner its place. Other changes led to questions 10, 12 and 17.
- 24,000 random documents in JavaScript, in Wasm, in a development build, and on several cores sharing one catalog. Every field matched the ordinary build's.
- Every character of Unicode 14 but the private ones, and 200,000 odd strings, as aliases, cues and contexts, against Python's Unicode tables. All matched.
- Long contexts in six scripts, names of a million awkward characters, and small documents against a million entries. Each took under a second.
- A catalog whose links are skewed as an encyclopedia's are, which is in questions 14 and 15.

### Bug: a few kinds for one name can take minutes, where README.md says it takes thousands
**Input:** 5,000 entries have the alias "John" and list no kinds. The document mentions only "John", once with each of k kinds. A tagger with 18 labels could do that over a long book, but it takes both a very common name and a catalog without kinds.

**Right answer:** README.md says that an entry's being a candidate for several kinds "only shows if a document gives one name thousands of different kinds, and 4,000 take about 1 s". Nothing here can support anything, since all the mentions are of one name. So each of these should take a few seconds at most.

**What it did:**

| The entries | k | `resolve` |
|-|-|-|
| All link to "person" | 1 | 0.24 s |
| | 4 | 5.6 s |
| | 18 | 168 s |
| Have no links | 1 | 0.001 s |
| | 100 | 1.3 s and 400 MB |
| | 400 | 24 s and 5.4 GB |

README.md's warning about a common link bears on the first three rows, but not on the others.

### For the owner to decide
These all follow the rules as they're written. Each was seen, and could hurt a user.

10. **Should "Mercury" between "Venus" and "Copper" be a close call?** It isn't. In the ticket's catalog, with those three mentions and a required lead of 0.5, it resolves to element, with 0.5 against planet's 0, and "Venus" is unknown. The two meanings fit exactly as well, and the ids chose. "Venus" is rejected because the planet lost, and so no longer counts for it. Unlike question 1, this needs only one ambiguous name. With a required evidence of 0 it's a close call, at 0.5 each, so asking for more evidence can turn a close call into an answer. Raising it by 0.3 resolved something new in 580 of 12,040 random documents that had a lead.
11. **Should a longer name outweigh a mention's own context?** An entry supports itself by the worth of all its links, so the entry with the most links tends to win, by a wide lead. A city has the alias "Manchester" and the cues "mayor" and "rain". A club has the aliases "Manchester" and "Manchester United", and three topics of its own. "Manchester", with both cues in its context, is the city. If "Manchester United" is mentioned too, it's the club, with 4.0 against 2.0, though the city is twice as popular. Likewise, beside "Bill Clinton" and "Hillary Clinton", "Clinton" is Bill if he has three topics and she has none, even with her cue in its context. This is question 6 without any pin.
12. **Should giving the right kind ever make an answer wrong?** It can, though README.md says that a kind isn't evidence. A city is a place, with the alias "Lincoln" and the cue "Nebraska". A president, who's a person, and a ship, with no kinds and two topics, both have the aliases "Lincoln" and "Abraham Lincoln". The mentions are "Lincoln", with the context "Lincoln, Nebraska", and "Abraham Lincoln". They're the city and unknown. Give the first the kind "place", and both resolve to the ship, with 3.0, even with a required lead of 0.5. The kind left the ship as their one common candidate.
13. **Should a mention with no kind learn from one that has a kind?** A tagger may label only some of a name's mentions. In the ticket's catalog, take "Mercury" with the context "a crater", a bare "Mercury", and "Copper". Both are planet. Give the first the kind "place", and the second resolves to element, even with a required lead of 0.5.
14. **Is the default required evidence enough for a densely linked catalog?** Take 300,000 entries, 10 for each name, each with 20 random links to other entries, where entry i is picked in proportion to 1 / (i + 10). In 20 documents of 50 names drawn at random, 888 of the 1,000 mentions resolved, on links shared by chance. With a required evidence of 0.1 it was 177, and with a required lead of 0.1 it was 88.
15. **Is the time on such a catalog acceptable?** On that one, documents of 500, 1,000 and 2,000 different names took 2.7 s, 14 s and 72 s, and the last used about 5 GB. README.md gives 0.1 s for 2,000 names with as many candidates. Its advice is to leave out links that nearly every entry has, but the most common here belongs to 18% of them. The cost is from 62 million related pairs, so it's roughly as rule 7 allows. Dropping the links to the 186 entries that over 1% have brought it to 7 s.
16. **Should these characters be read as they are in cues?** A subscript digit isn't part of a word, so the cue "CO₂" is found in "Carbon & Co.", and "H2O" isn't found in "H₂O". Persian's zero-width non-joiner splits a word, so "می" (wine) is found in "می‌خواهم" (I want). Thai text that marks its words with zero-width spaces is read as one word, so its cues aren't found.
17. **Should confirming an answer change the others?** Pinning a mention to the entry that it had already resolved to moved another mention from one entry to a different one in 615 of 17,820 random documents. A user who pins answers as they check them may not look again at the rest.
