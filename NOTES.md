# Notes

## Open questions about the spec
None.

## Rules that must always hold
1. A mention resolves only to an entry that carries its alias.
2. A choice that I pinned never changes.
3. Rival meanings of a name never support each other, even if the name comes up twice, and whatever their kinds. They may as the meanings of two other mentions, if they share neither of those names, as "George H. W. Bush" and "George W. Bush" do beside "Bush".
4. A winner with less evidence than I asked for is unknown, however few rivals it had. Winners that give each other enough evidence all resolve, if none of them is a close call.
5. The evidence is real: it adds up from the supporters and cues that I'm shown. Each supporter is a choice that was made for another mention, counted once, at its relatedness to the winner. Each cue is the winner's, is really in the context that it points to, and counts once.
6. The order of my entries and mentions doesn't change what anything means.
7. The time that a document takes is about in proportion to its candidates' links and related pairs, plus its contexts' length and its candidates' cues, whatever its order. A pair of different entries counts once for each link that they share, and an entry under two names counts as one pair. With one unpinned name, time and memory are about in proportion to the kinds times the candidates and their links. A name may have thousands of contexts. The entries that kinds rule out are read once for each name.
8. An entry has one say in which candidates are removed, however many names or pins mention it.
9. If my document already calls an entry by a name that only it has, mentioning it again, by a pin or another such name, changes no other mention's winner. A mention doesn't call an entry by name if its kind rules that entry out.
10. Swapping a spelling for one that matches it, in the catalog or the document, changes no answer.
11. An unpinned mention never resolves to an entry whose kinds leave out the one that I expected.
12. With no expected kinds and no contexts, the entries' kinds and cues change no answer.
13. A mention that resolves had the required lead over any runner-up, both when that was removed and at the end.
14. The required lead never changes which candidate wins, or which is the runner-up.
15. If I give no required lead, only the required evidence rejects a winner, and none is a close call.
16. An entry never supports itself against a mention's cues.

## Other rules
- Mentions with the same name, pin and kind are repeats, and get the same answer. Giving no kind differs from giving any, even a blank one. To give one name two meanings in a document, give them different kinds, or pin them.
- A mention with a kind has as candidates the entries with its alias that list that kind, or list none. Every rule about candidates means just these, including those on popularity and on an entry that supports itself.
- A pinned mention's kind is ignored, so mentions with the same name and pin are repeats whatever their kinds.
- A pin to an entry that doesn't carry the mention's alias fails the call, which says which mention it was.
- An entry supports itself from another mention only if it's the one candidate that the two have in common. That support is the worth of all its links, so "Copper" and "Cu" resolve with nothing else in the document. Two mentions of one name give each other nothing, unless just one of them is pinned.
- An entry doesn't support itself across two mentions, in either direction, if at either of them another candidate's found cues total more than its own. That candidate counts even once it's removed, and equal totals change nothing. A pin is its mention's only candidate, so its own context never counts against it.
- Two different entries don't support each other across two mentions if both carry the alias of either mention, even a pinned one.
- An entry that's chosen under several names counts once as evidence, and its supporter has the position of the first mention that gave support.
- Of the candidates that a mention has left and that may support another, it puts forward the most related, then the more popular, and then the one with the earlier id. It doesn't offer its second best when another mention puts forward the same entry.
- Support is worked out afresh at every step, so a removal can raise another candidate's support.
- A candidate's support, with the worth of its found cues, is multiplied by 1 plus its popularity divided by that of its mention's most popular candidate, rounded down to thousandths. If they all have none, it's doubled.
- Of candidates that then tie, the less popular is removed first, then the one with the later id, then the one with the later name, and then the one whose mention has the later kind. A mention without a kind goes last.
- Popularity isn't evidence, so a document with one unpinned mention resolves only by its cues, or if no evidence is required.
- A removal is never undone, so a runner-up never replaces a winner that has too little evidence or lead.
- The runner-up's evidence is measured against the final choices, and may be more than the winner's.
- The lead when a runner-up is removed counts all the support at that step, even from candidates that go on to lose or to be rejected.
- Leads are compared only once every winner with too little evidence is unknown, so none of those is a close call, or counts in a lead at the end.
- All the winners that then have too little lead, or had too little when their runners-up were removed, become close calls together. Those left with too little evidence become unknown next, and aren't close calls. Then leads are compared again, until none is too small.
- A close call supports nobody, so a required lead can also cost answers that had no rival.
- A close call stays one if its figures change, and shows those against the final choices.
- A link's worth is rounded down to millionths, so one that more than a million entries have is worth nothing. So is a cue's, and such a cue is still listed if it's found.
- Cues and contexts are read as words, after the spelling rules for names. A word is a run of letters and decimal digits, each with its combining marks. Anything else separates words, including a mark that follows no letter or digit.
- Cues with the same words are one cue, and one with no words is ignored. It's worth 1 divided by the number of entries in the whole catalog that list it.
- A cue is found if its words come one after another in one context, and don't in the mention's own name. Cues that overlap are all found, and so is one that has the name and more, such as "mercury poisoning".
- Repeats pool their found cues, and each counts once, at the first mention whose context has it. A context counts for no other mention.
- Found cues add to the evidence of a winner, a pin and a runner-up alike. A winner's are listed even if it's rejected, the most valuable first, and then by text in code point order.
- Invisible characters are dropped before case is folded, so "ᾳ", a soft hyphen and a combining acute match "ᾴ" and "άι", and not "αί".
- A blank alias matches a blank mention, even if either has ignored characters, and a blank link is a topic like any other.
- Ids, links and kinds are compared exactly. A link that isn't an entry's id is a topic, and not an error.
- An entry's id isn't one of its aliases unless it's listed as one.
