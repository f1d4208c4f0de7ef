# Notes

## Open questions about the spec
- **Is popularity evidence?** Here it isn't. It helps to choose among rivals, but only support from other choices counts toward the required evidence. A lone candidate has all of its name's popularity, so it would otherwise pass just for having no rivals. So a document with one unpinned mention resolves only if the required evidence is 0.
- **What if a pin names an entry that doesn't carry the mention's alias?** No answer could keep both rules 1 and 2, so the call fails, and says which mention it was.
- **May an entry support itself from another mention?** Here it may, if it's the only candidate that the two mentions have in common, as with "Freddie Mercury" and "Mercury". Repeating a name adds nothing.
- **May rivals for one mention support each other as the meanings of two others?** Here they may, if they share neither of those two names. So "George H. W. Bush" and "George W. Bush" support each other even if the document also says "Bush".

## Rules that must always hold
1. A mention resolves only to an entry that carries its alias.
2. A choice that I pinned never changes.
3. Rival meanings of a name never support each other, even if the name comes up twice.
4. A winner with less evidence than I asked for is unknown, however few rivals it had. Winners that give each other enough evidence all resolve.
5. The evidence is real: it adds up from the supporters that I'm shown, and each of those is a choice that was made for another mention, counted once, at its relatedness to the winner.
6. The order of my entries and mentions doesn't change what anything means.

## Other rules
- Mentions with the same name and the same pin get the same answer. To give one name two meanings in a document, pin them.
- Two different entries don't support each other across two mentions if both carry the alias of either mention, even a pinned one.
- An entry that's chosen under several names counts once as evidence, and its supporter has the position of the first mention that gave support. While candidates are being removed, each different name or pin has its own say.
- A candidate's support is multiplied by 1 plus its popularity divided by that of its mention's most popular candidate, rounded down to thousandths. If they all have none, it's doubled.
- Of candidates that then tie, the less popular is removed first, then the one with the later id, and then the one with the later name.
- A removal is never undone. So the runner-up's evidence, which is measured against the final choices, may be more than the winner's, and the runner-up doesn't replace a rejected winner.
- A link's worth is rounded down to millionths, so one that more than a million entries have is worth nothing.
- A zero-width space and a soft hyphen aren't Unicode white space, so a name that has one only matches an alias that has it too.
- Ids and links are compared exactly. A link that isn't an entry's id is a topic, and not an error.
- An entry's id isn't one of its aliases unless it's listed as one.
