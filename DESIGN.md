# A guide to the code
Read "How it chooses" in README.md first, and NOTES.md for the finer rules.

## Terms
| Term | What it is |
|-|-|
| Contest | One choice to be made, which a mention shares with its repeats. |
| Candidate | An entry, as the possible meaning of one contest. **Twins** are candidates with the same entry. |
| Winner | The candidate that a contest has left after the removals. |
| Choice | A winner that hasn't been rejected. |
| Support | What a candidate has, during the removals, from its cues and the candidates that are left. |
| Evidence | What it has afterward, from its cues and the choices. |
| Lead | How far a winner is ahead of its runner-up. |

Support passes through four forms, each narrower than the one before.

| Form | From | What it is |
|-|-|-|
| Offer | A candidate | Its relatedness to another candidate that it may support. This never changes. |
| Backing | A contest | All its offers to one candidate, in order. It puts forward the best one that's left, whose giver is its **nominee**. |
| Say | An entry | What it adds to a candidate's total, which is the same however many contests put it forward. |
| Pledge | A final choice | Its offer to a winner, once for each entry. The user sees it as a `Supporter`. |

## The modules, in reading order
Most have their code first, and then the definitions and lemmas that their claims use. `stet doc FILE --code` prints just the code. A module that's marked "index" is there for speed, and can wait for a second reading.

| Stage | Module | Its job |
|-|-|-|
| The whole | meanings | It has the public names, and `resolve` with its claims. |
| | winners | It runs the stages from mentions to winners. |
| The catalog | spelling | It decides which spellings match, and reads words. |
| | catalog | It keeps the entries, and says what links and cues are worth. |
| | links | It numbers and counts the links. |
| The document | contests | It gathers each mention's candidates. |
| | kinds | It finds a name's entries of one kind (index). |
| | cues | It finds the candidates' cues in the contexts. |
| | phrases | It searches for many phrases at once (index). |
| Support | candidates | It lists the candidates, in the order that settles ties. |
| | support | It says who may support whom, and makes the offers. |
| | twins | It finds an entry's candidates (index). |
| | holders | It finds the entries that are related to one (index). |
| | overlaps | It finds the candidates that two contests have in common (index). |
| The removals | elimination | It removes candidates until each contest has one. |
| | field | It finds the weakest, after popularity. |
| | tally | It keeps the backings up to date. |
| | says | It adds up one candidate's says, for the tally and the scales. |
| The verdicts | verdicts | It applies the two requirements, and writes the resolutions. |
| | weak_winners | It rejects the winners with too little evidence. |
| | close_calls | It rejects those with too little lead. |
| | scales | It keeps the evidence up to date for both. |
| | pledges | It lists a winner's supporters. |
| Proof only | rules | It defines the terms of `resolve`'s claims, by mentions and ids. |
| | evidence | It defines evidence, by contests and candidates. |
| | bridge | It proves that those two ways of speaking agree. |
| | sums | It has lemmas about sums. |

## The checks
Stet looks for tests in tests/ and for scripts in test/, which is why there are both.

| Where | What's there | What runs it |
|-|-|-|
| NAME.tests | These test the module beside them, and share samples.tests. | `stet test` |
| tests/ | These see only the public calls, as a user would, and share tests/helpers.tests. | `stet test` |
| test/ | These scripts try large inputs and count how the work grows. They share test/catalogs.stet. | `stet test --scripts` |
| slow/importer.sh | This proves a program that imports the package, which doesn't get proofs/found/. Run it after changing a claim or a proof. | `sh slow/importer.sh` |

A change has to pass `stet prove --thorough`, and then `stet test --thorough --scripts`.

The spec functions, tests/model.tests and the tests' lists of characters repeat the code on purpose. Don't merge them with it, since one slip would then change both.
