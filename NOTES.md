# Notes

## Open questions about the spec
- **Where does an accent go if an invisible character comes between it and a Greek iota subscript?** Here the character is ignored, so "ᾳ", a soft hyphen and a combining acute match "ᾴ" and "άι". They don't match "αι" with the same two after it, though Unicode's case rules alone would match those. Keeping both would make "άι" the same name as "αί", and accents matter.

## Rules that must always hold
1. A mention resolves only to an entry that carries its alias.
2. A choice that I pinned never changes.
3. Rival meanings of a name never support each other, even if the name comes up twice. They may as the meanings of two other mentions, if they share neither of those names, as "George H. W. Bush" and "George W. Bush" do beside "Bush".
4. A winner with less evidence than I asked for is unknown, however few rivals it had. Winners that give each other enough evidence all resolve.
5. The evidence is real: it adds up from the supporters that I'm shown, and each of those is a choice that was made for another mention, counted once, at its relatedness to the winner.
6. The order of my entries and mentions doesn't change what anything means.
7. The time that a document takes is about in proportion to its candidates' links and related pairs, whatever its order.
8. An entry has one say in which candidates are removed, however many names or pins mention it.
9. If my document already calls an entry by a name that only it has, mentioning it again, by a pin or another such name, changes no other mention's winner.
10. Swapping a spelling for one that matches it, in the catalog or the document, changes no answer.

## Other rules
- Mentions with the same name and the same pin get the same answer. To give one name two meanings in a document, pin them.
- A pin to an entry that doesn't carry the mention's alias fails the call, which says which mention it was.
- An entry supports itself from another mention only if it's the one candidate that the two have in common. That support is the worth of all its links, so "Copper" and "Cu" resolve with nothing else in the document. Repeating a name adds nothing, unless the two differ in their pins.
- Two different entries don't support each other across two mentions if both carry the alias of either mention, even a pinned one.
- An entry that's chosen under several names counts once as evidence, and its supporter has the position of the first mention that gave support.
- Of the candidates that a mention has left and that may support another, it puts forward the most related, then the more popular, and then the one with the earlier id. It doesn't offer its second best when another mention puts forward the same entry.
- Support is worked out afresh at every step, so a removal can raise another candidate's support.
- A candidate's support is multiplied by 1 plus its popularity divided by that of its mention's most popular candidate, rounded down to thousandths. If they all have none, it's doubled.
- Of candidates that then tie, the less popular is removed first, then the one with the later id, and then the one with the later name.
- Popularity isn't evidence, so a document with one unpinned mention resolves only if no evidence is required.
- A removal is never undone, so a runner-up never replaces a winner that has too little evidence.
- The runner-up's evidence is measured against the final choices, and may be more than the winner's.
- A link's worth is rounded down to millionths, so one that more than a million entries have is worth nothing.
- A blank alias matches a blank mention, even if either has ignored characters, and a blank link is a topic like any other.
- Ids and links are compared exactly. A link that isn't an entry's id is a topic, and not an error.
- An entry's id isn't one of its aliases unless it's listed as one.
