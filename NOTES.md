# Notes

## Open questions
- **Is forgetting meant to rewrite the past?** Forgetting an item deletes everything that's stored about it. It can't bring back a memory that was discarded to make room for that item, hand the lead back to a leader that it overtook, or take the lead from one that followed it. That would take a record of all history, which the limit rules out.
- **Does "never lowers" cover the passing of time?** It's taken to compare two rankings of the same candidates for the same moment, whenever the pick is dated: the list that it was picked from, and the next one. An item can still sink later, as its picks fade. When the memory is full, a list that was never asked for doesn't count: a pick can discard a challenger's memory, and so keep a leader above the item that would otherwise have lost its lead. The alternative is to end the lead whenever a rival's memory is discarded, which would change the top result when nothing had overtaken it.
- **How exactly must a wrong clock be undone?** A pick that's dated ahead looks just like a later one, and a memory has a fixed size. So if a memory has picks in two or more half-lives that are still to come, it weighs the most that it ever has, and only fades again once just one of them is left. So two picks that are dated months ahead can bring back a habit that faded years ago, until the date of the first. The alternative is a longer history in each memory, which would take more stray picks to upset, and change the saved format.
- **Is a pick that's dated before the memories late, or were they ahead?** They're taken to be ahead, and are weighed as of the pick. So when the memory is full, a pick that's reported several half-lives late, as in an import from another device, can discard today's habit and keep an old one-off. The alternative lets memories from a wrong clock hold their places until their date.
- **Should a new habit be able to push out a stronger one?** It can't. If every other memory weighs more than one pick, two new habits that are picked in turn discard each other until an old one has faded to a single pick. That takes a small limit or a very long half-life. The alternative is to keep some places for new memories, at the cost of stronger ones.

## Rules that always hold
1. I get back exactly the candidates that I supplied.
2. Picking an item never moves it down the list for that query and context, even when the memory is full.
3. Once I forget an item, it's ranked like one that I never picked, and nothing else is forgotten.
4. There are never more memories than the limit.
5. The top result doesn't change until another has clearly overtaken it, and then it does.
6. What I keep picking rises, as long as its memory isn't the weakest when a place is needed, and what I stop picking fades.
7. However much I type or paste, no memory or leader keeps more than 500 characters of it.

They all hold for long queries too, and after an earlier save is loaded.

## Other rules
- A lead doesn't fade. A leader whose picks have faded stays first for as long as it's within the margin of the best candidate.
- A leader that's missing from a list loses the lead to that list's first candidate. An empty list changes nothing.
- Candidates that tie keep the caller's order. Those that share an id all come back, and each gets that id's credit.
- Queries are compared without regard to case, outer whitespace or how an accent is encoded. An accent counts as a character of its own, in Unicode's order, so "viê" isn't a prefix of "việt". Case follows Unicode's default rules, which don't pair Turkish I with ı. Ids and contexts are compared exactly.
- A pick joins an existing memory only if it's from the same half-life as that memory's latest pick or one of the next 16, counting half-lives from 1970. Otherwise it starts another, so that a late report or a wrong clock doesn't spoil a habit.
- A memory that's dated in the future fades with its distance from now, after a grace of up to one half-life. A pick from the future takes nothing from what it weighs today.
- Of memories that weigh the same, as all do by a clock that's years ahead, the one that fades to nothing in the earliest half-life is discarded, then the one whose latest pick is from the earliest half-life, and then the one that was made first. Time is measured in 1024ths of a half-life, so picks that are closer than that can weigh the same.
- Picks that a new memory takes over count in full at its query and context, each from when it was made. A memory that would be taken over, but is dated in a later half-life than the pick, is spared unless they all are.
- A memory, and an item's total support, stop growing at about a billion fresh picks.
