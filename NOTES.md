# Notes

## Open questions
- **Is forgetting meant to rewrite the past?** Forgetting an item deletes everything that's stored about it. It can't bring back a memory that was discarded to make room for that item, hand the lead back to a leader that it overtook, or take the lead from one that followed it. That would take a record of all history, which the limit rules out.
- **Does "never lowers" cover the passing of time?** It's taken to compare two rankings of the same candidates for the same moment, whenever the pick is dated: the list that it was picked from, and the next one. An item can still sink later, as its picks fade. A list that was never asked for doesn't count: a pick can discard a challenger's memory, and so keep a leader above the item that would otherwise have lost its lead.
- **How exactly must a wrong clock be undone?** A pick that's dated ahead looks just like a later one, and a memory has a fixed size. So if a memory has picks in two or more half-lives that are still to come, it weighs the most that it ever has, and only fades again once just one of them is left. That errs toward keeping a habit.

## Rules that always hold
1. I get back exactly the candidates that I supplied.
2. Picking an item never moves it down the list for that query and context, even when the memory is full.
3. Once I forget an item, it's ranked like one that I never picked, and nothing else is forgotten.
4. There are never more memories than the limit.
5. The top result doesn't change until another has clearly overtaken it, and then it does.
6. What I keep picking rises, and what I stop picking fades.

## Other rules
- A lead doesn't fade. A leader whose picks have faded stays first for as long as it's within the margin of the best candidate.
- A leader that's missing from a list loses the lead to that list's first candidate. An empty list changes nothing.
- Candidates that tie keep the caller's order. Those that share an id all come back, and each gets that id's credit.
- Queries are compared without regard to case, outer whitespace or how an accent is encoded. An accent counts as a character of its own. Ids and contexts are compared exactly.
- A pick joins an existing memory only if it's from the same half-life as that memory's latest pick or one of the next 16, counting half-lives from 1970. Otherwise it starts another, so that a late report or a wrong clock doesn't spoil a habit.
- A memory that's dated in the future fades with its distance from now, after a grace of up to one half-life. A pick from the future takes nothing from what it weighs today.
- Of memories that weigh the same, as all do by a clock that's years ahead, the one that fades to nothing in the earliest half-life is discarded, and then the oldest.
- If the memory is full and every memory supports the item being picked, the new one takes over the picks of the weakest. Each still counts from when it was made.
- A memory, and an item's total support, stop growing at about a billion fresh picks.
