# Notes

## Open questions about the spec
None.

## Rules that must always hold
1. A mention resolves only to an entry that carries its alias. Unless it's pinned, it never resolves to an entry whose kinds leave out the one that I expected.
2. A choice that I pinned never changes.
3. Rival meanings of a name never support each other, even if the name comes up twice, and whatever their kinds or pins. They may as the meanings of two other mentions, if they share neither of those names, as "George H. W. Bush" and "George W. Bush" do beside "Bush".
4. A winner with less evidence than I asked for is unknown, however few rivals it had. Winners that give each other enough evidence all resolve, if none of them is a close call.
5. The evidence is real: it adds up from the supporters and cues that I'm shown. Each supporter is a choice that was made for another mention, counted once, at its relatedness to the winner. Each cue is the winner's, is really in the context that it points to, and counts once.
6. The order of my entries and mentions doesn't change what anything means.
7. The time that a document takes is about in proportion to its candidates' links and related pairs, plus its contexts' length and its candidates' cues, whatever its order. A pair of different entries counts once for each link that they share, and an entry under two names counts as one pair. With one unpinned name, time and memory are about in proportion to the kinds times the candidates and their links. A name may have thousands of contexts. The entries that kinds rule out are read once for each name.
8. An entry has one say, in the removals and in the evidence, however many names or pins mention it. So if my document already calls an entry by a name that only it has, with a kind that fits it or none, mentioning it again by a pin or another such name changes no other mention's winner.
9. An entry supports itself across two mentions only if it's the one candidate that they have in common, and never against either mention's cues. That is, no other candidate's found cues may total more than its own at either, even if that candidate has been removed. A pin is its mention's only candidate, so its own context never counts against it. Two mentions of one name give each other nothing, unless just one of them is pinned.
10. A mention that resolves had the required lead over any runner-up, both when that was removed and at the end. The required lead never changes which candidate wins, or which is the runner-up, and without one there are no close calls.
11. Swapping a spelling for one that matches it, in the catalog or the document, changes no answer.
12. An entry's kinds and cues count only through the kinds and contexts that my mentions give.

## Other rules
- Giving no kind differs from giving any, even a blank one.
- An entry that a mention's kind rules out isn't its candidate for any rule, including those on popularity and on an entry that supports itself.
- An entry that supports itself gives the worth of all its links, so "Copper" and "Cu" resolve with nothing else in the document.
- Of equally related candidates, a mention puts forward the more popular, and then the one with the earlier id. It doesn't offer its second best when another mention puts forward the same entry. Support is worked out afresh at every step, so a removal can raise another candidate's.
- A candidate's support, with the worth of its found cues, is multiplied by 1 plus its popularity divided by that of its mention's most popular candidate, rounded down to thousandths. If they all have none, it's doubled.
- Of candidates that then tie, the less popular is removed first, then the one with the later id, then the one with the later name, and then the one whose mention has the later kind. A mention without a kind goes last.
- A removal is never undone, so a runner-up never replaces a winner that has too little evidence or lead.
- The lead when a runner-up is removed counts all the support at that step, even from candidates that go on to lose or to be rejected.
- A link or a cue that more than a million entries have is worth nothing, and such a cue is still listed if it's found.
- Cues that overlap are all found, and so is one that has the name and more, such as "mercury poisoning".
- Found cues add to the evidence of a winner, a pin and a runner-up alike. A winner's are listed even if it's rejected, and those of equal worth go by text, in code point order.
- A combining mark that follows no letter or digit separates words.
- Invisible characters are dropped before case is folded, so "ᾳ", a soft hyphen and a combining acute match "ᾴ" and "άι", and not "αί".
- A blank alias matches a blank mention, even if either has ignored characters, and a blank link is a topic like any other.
- An entry's id isn't one of its aliases unless it's listed as one.
