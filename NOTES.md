# Notes

## Open questions
- Should a very long query be shown whole in the history? The ticket on spellings asks for each query as it was typed, but rule 7 lets a memory keep only 500 characters. Rule 7 wins, so such a spelling is cut, as "Other rules" says.
- Should forgetting an item end a wait that its picks began for another leader? SPEC.md says that all of its influence goes, but the ticket on leads keeps forgetting as it was, and rule 3 says that nothing else is forgotten. So the wait goes on, and that leader may give way sooner than if the item had never been picked.

## Rules that always hold
1. I get back exactly the candidates that I supplied.
2. Picking an item never moves it down the list for that query and context, even when the memory is full.
3. Once I forget an item, it's ranked like one that I never picked, and nothing else is forgotten.
4. There are never more memories than the limit.
5. The top result doesn't change until it's clearly overtaken, by more than the margin or for a half-life, and then it does. Forgetting, erasing and undoing can change it too.
6. What I keep picking rises, as long as its memory isn't the weakest when a place is needed, and what I stop picking fades. Rare picks level off.
7. However much I type or paste, no memory or leader keeps more than 500 characters of it. That goes for a memory's spelling too.
8. If I rerank, pick and undo, I get back the list that I picked from, for the same query, context, candidates and moment. That's so whatever was shown between the pick and the undo, even when the memory is full.
9. Erasing removes exactly the memories that the same selection lists.
10. Nothing that I erase or forget stays in the save, or comes back by undo. If I erase a memory by its query, no leader in its context keeps that query or any start of it.
11. The history shows a memory's query as I typed it when I last picked it, as far as rule 7 allows.
12. How I spelled a query never changes a ranking, a weight, or what's listed or erased by a selection.
13. No memory weighs more than its picks would fresh.

They all hold for long queries too, and after an earlier save is loaded, except that rule 13 leaves out that save's memories. "Limits" in README.md says where they stop.

## Other rules
- Only a list can start or end a leader's wait. So one that's behind after years with no list still gets its half-life, and forgetting the item that it was behind doesn't end its wait.
- A leader that's missing from a list loses the lead to that list's first candidate. An empty list changes nothing.
- Candidates that tie keep the caller's order. Those that share an id all come back, and each gets that id's credit. A leader is behind only if the best of those with its id is.
- Queries are compared without regard to case, outer whitespace or how an accent is encoded. An accent counts as a character of its own, in Unicode's order, so "viê" isn't a prefix of "việt". Case follows Unicode's default rules, which don't pair Turkish I with ı. Ids and contexts are compared exactly.
- A spelling is kept whole unless its query was cut, or it's over 500 code points with its outer whitespace. Then it loses that whitespace, and ends at the last whole code point that the kept query covers. So 300 É's are shown as 250, and 600 spaces before "FI" as "FI".
- Shares are rounded down to thousandths, so a query of 500 characters and the empty query share nothing.
- If a pick is near enough in time to join several memories, it joins the one that was made first.
- A memory that's dated in the future keeps its weight in the half-life before its own, counting from 1970, and halves for each one before that, though rule 13 may hold it lower. A pick from the future takes nothing from what it weighs today.
- Of memories that weigh the same, as all do by a clock that's years ahead, the one that fades to nothing in the earliest half-life is discarded, then the one whose latest pick is from the earliest half-life, and then the one that was made first. Time is measured in 1024ths of a half-life, so picks that are closer than that can weigh the same.
- Picks that a new memory takes over count in full at its query and context, each from when it was made. A memory that would be taken over, but is dated two or more half-lives later than the pick, counting from 1970, is spared unless they all are.
- A memory, and an item's total support, stop growing at about a billion fresh picks.
- Memories that have the same item, query and context are listed and counted one by one, and a selection matches all of them or none. Each has its own spelling, and if they weigh the same, the one that was made first is listed first.
- A selection's "related" goes by the text alone, so the empty query is related to one of 500 characters, though they share nothing.
- For undo, a lead is broken when another item comes first there, and also when it's dropped to make room. An empty list doesn't break it.
