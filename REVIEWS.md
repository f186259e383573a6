# Reviews

## 7 January 2027, at 380e35e
One small bug, which needs a clock that's ahead. Examples use the default settings and the empty context unless they say otherwise, and days are counted from noon UTC on 7 January 2027.

### What I tried
All of it went through a separate program that imports the package.
- 90,000 odd queries, against Python's Unicode rules: case, accents, whitespace and cuts at the 500th character. Each kept query and spelling was right, and selected its own memory.
- 1,500 sessions of 300 calls, against a model of my own, with ties, repeated ids, a full memory, erasing, undoing and reloading. None differed.
- 600 saves from each of five earlier versions, with clocks that jump both ways. All loaded and ranked as before, and the previous version's could be undone. So could one inside a caller's own type, after `stet accept`.
- Pastes of a million characters, a million candidates, 50,000 memories, the extremes of the settings, and README.md's two examples. Nothing panicked, and no call took over a second.

### Bug: a pick that's dated ahead grows, to as much as two picks
**Input.** Pick b once at "fi", dated day 20. On day 0, list, and rerank a 75, b 50 at "fi".
- **Right answer.** b weighs at most 1000, and the order is a, b, as it is for a pick that's dated day 0. README.md says that a fresh pick adds 20 points. NOTES.md says that a future memory "fades with its distance from now, after a grace of up to one half-life", which is 14 days.
- **What it did.** b weighs 1963, and the order is b, a. Dated day 6, the pick weighs 1279, and dated day 13, 1463.

**A second input.** Pick b 64 times at "fi" on day 0, and once on day 14. On day 14 it weighs 33000. Report two more picks, dated days 28 and 42, and list again for day 14.
- **Right answer.** At most 64000, and certainly no more than 67000, since there were 67 picks. "Limits" in README.md allows only "the most weight that it ever had".
- **What it did.** b weighs 98250.

A test in fading.tests allows this ("a pick can weigh nearly two"), but nothing that a user or the owner reads does.

### For the owner to decide
Each of these follows README.md or NOTES.md, and could still hurt a user.
1. **Erasing a row of the history can leave its secret in the save.** Rerank a 90, b 80 at "hunter2", pick b, and erase by that row's item, query and context. The history is empty, but the save still holds "hunter2", as a's lead. Undoing the pick leaves it too. Erasing by the query alone removes it.
2. **`:related_to` misses some of what was typed on the way to a secret.** After lists at each step of "việt", it leaves "viê" in the save. For "하나" it leaves "한", and for "hunter2" a corrected "hunter3". None is listed.
3. **An erased or faded habit can stay first for good.** Pick b four times at "file", rerank a 90, b 82 at "fi", and erase the history's one row. Five years later, b still comes first at "fi".
4. **A selection's trailing space is dropped.** Erasing `:starting_with("git ")` takes the memories at "github" and "gitk" along with "git log", and that can't be undone.
5. **One query can have two rows.** Pick b at "FI" at midnight UTC on 14 January 2027, and then at "Fi", dated a second earlier. The history has "FI" 1000 and "Fi" 999, where the ticket's case 4, at noon on the 7th, has one row. Picking again after 240 days also adds a row.
6. **A spelling is cut with no sign of it,** and well short of 500 typed characters in some scripts: 167 of "한" are shown as 166. This is the open question in NOTES.md.
7. **Turkish capitals split a habit.** "ışık" and "IŞIK" make two memories that share nothing.
8. **Picks that are taken over escape an erase.** With a limit of 1, pick b nine times at "file" in "ed", and once at the empty query in "sh". Erasing the context "ed" returns 0, and b keeps 10000.

I also tried these, which the owner has already settled, and they do as "Limits" says: a late pick discards today's habit, two new habits discard each other, and forgetting doesn't bring back a discarded memory.
