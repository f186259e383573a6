# Notes

## Open questions
- **Is forgetting meant to rewrite the past?** Forgetting an item deletes everything that's stored about it. It can't bring back a memory that was discarded to make room for that item, or hand the lead back to a leader that it overtook. That would take a record of all history, which the limit rules out.
- **Does "never lowers" cover the passing of time?** It's taken to compare two rankings of the same candidates for the same moment, which isn't before the pick. An item can still sink later, as its picks fade.

## Rules that always hold
1. I get back exactly the candidates that I supplied.
2. Picking an item never moves it down the list for that query and context, even when the memory is full.
3. Once I forget an item, it's ranked as if I had never picked it, and nothing else is forgotten.
4. There are never more memories than the limit.
5. The top result doesn't change until another has clearly overtaken it, and then it does.
6. What I keep picking rises, and what I stop picking fades.
