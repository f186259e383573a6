# Notes

## Rules that always hold
1. I get back exactly the candidates that I supplied.
2. Picking an item never moves it down the list for that query and context, even when the memory is full.
3. Once I forget an item, it's ranked like one that I never picked, and nothing else is forgotten.
4. There are never more memories than the limit.
5. The top result doesn't change until it's clearly overtaken, by more than the margin or for a half-life, and then it does. Forgetting, erasing and undoing can change it too.
6. What I keep picking rises, as long as its memory isn't the weakest when a place is needed, and what I stop picking fades.
7. No memory weighs more than its picks would fresh.
8. However much I type or paste, no memory, spelling or leader keeps more than 500 characters of it.
9. The history shows a memory's query as I typed it when I last picked it, unless that's too long to keep. That spelling never changes a ranking, a weight, or what a selection matches.
10. If I rerank, pick and undo, I get back the list that I picked from, for the same query, context, candidates and moment. That's so whatever was shown between the pick and the undo, even when the memory is full.
11. Erasing removes exactly the memories that the same selection lists, and nothing that I erase or forget stays in the save, or comes back by undo. If I erase a memory by its query, no leader in its context keeps that query or any start of it.

They all hold for long queries too, and after an earlier save is loaded. "Limits" and "Upgrading" in README.md say where they stop.

## Other rules
- Candidates that tie keep the caller's order. Those that share an id all come back, and each gets that id's credit. A leader is behind only if the best of those with its id is.
- Ids and contexts are compared exactly. In a query, it doesn't matter how an accent is encoded. Accents are put in Unicode's order, so "viê" isn't a prefix of "việt". Case follows Unicode's default rules, which don't pair Turkish I with ı.
- A spelling that's cut ends at the last whole code point that the kept query covers, so 300 É's are shown as 250.
- Shares are rounded down to thousandths, so a query of 500 characters and the empty query share nothing. A selection goes by the text alone, and still finds them related.
- Memories that have the same item, query and context are counted one by one, each with its own spelling, and a selection matches all of them or none. A pick that's near enough to several joins the one that was made first, which is also listed first if they weigh the same.
- A memory that's dated in the future keeps its weight in the half-life before its own, counting from 1970, and halves for each one before that, though rule 7 may hold it lower. A pick from the future takes nothing from what it weighs today.
- Of memories that weigh the same, as all do by a clock that's years ahead, the one that fades to nothing in the earliest half-life is discarded, then the one whose latest pick is from the earliest half-life, and then the one that was made first. Time is measured in 1024ths of a half-life, so picks that are closer than that can weigh the same.
- Picks that are taken over count in full, each from when it was made. A memory that would be taken over, but is dated two or more half-lives later than the pick, counting from 1970, is spared unless they all are.
- A memory, and an item's total support, stop growing at about a billion fresh picks.
- For undo, a lead is broken when another item comes first there, and also when it's dropped to make room. An empty list doesn't break it.
