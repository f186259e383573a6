# Reviews

## 7 January 2027, at 380e35e
One small bug, which needs a clock that's ahead. Examples use the default settings and the empty context unless they say otherwise, and days are counted from noon UTC on 7 January 2027.

### What I tried
All of it went through a separate program that imports the package.
- 90,000 odd queries, against Python's Unicode rules: case, accents, whitespace and cuts at the 500th character. Each kept query and spelling was right, and selected its own memory.
- 1,500 sessions of 300 calls, against a model of my own, with ties, repeated ids, a full memory, erasing, undoing and reloading. None differed.
- 600 saves from each of five earlier versions, with clocks that jump both ways. All loaded and ranked as before, and the previous version's could be undone. So could one inside a caller's own type, after `stet accept`.
- Pastes of a million characters, a million candidates, 50,000 memories, the extremes of the settings, and README.md's two examples. Nothing panicked, and no call took over a second.

### Bug: a pick that's dated ahead grows, to as much as two picks
**Input.** Pick b once at "fi", dated day 20. On day 0, list, and rerank a 75, b 50 at "fi".
- **Right answer.** b weighs at most 1000, and the order is a, b, as it is for a pick that's dated day 0. README.md says that a fresh pick adds 20 points. NOTES.md says that a future memory "fades with its distance from now, after a grace of up to one half-life", which is 14 days.
- **What it did.** b weighs 1963, and the order is b, a. Dated day 6, the pick weighs 1279, and dated day 13, 1463.

**A second input.** Pick b 64 times at "fi" on day 0, and once on day 14. On day 14 it weighs 33000. Report two more picks, dated days 28 and 42, and list again for day 14.
- **Right answer.** At most 64000, and certainly no more than 67000, since there were 67 picks. "Limits" in README.md allows only "the most weight that it ever had".
- **What it did.** b weighs 98250.

A test in fading.tests allows this ("a pick can weigh nearly two"), but nothing that a user or the owner reads does.

### For the owner to decide
Each of these follows README.md or NOTES.md, and could still hurt a user.
1. **Erasing a row of the history can leave its secret in the save.** Rerank a 90, b 80 at "hunter2", pick b, and erase by that row's item, query and context. The history is empty, but the save still holds "hunter2", as a's lead. Undoing the pick leaves it too. Erasing by the query alone removes it.
2. **`:related_to` misses some of what was typed on the way to a secret.** After lists at each step of "việt", it leaves "viê" in the save. For "하나" it leaves "한", and for "hunter2" a corrected "hunter3". None is listed.
3. **An erased or faded habit can stay first for good.** Pick b four times at "file", rerank a 90, b 82 at "fi", and erase the history's one row. Five years later, b still comes first at "fi".
4. **A selection's trailing space is dropped.** Erasing `:starting_with("git ")` takes the memories at "github" and "gitk" along with "git log", and that can't be undone.
5. **One query can have two rows.** Pick b at "FI" at midnight UTC on 14 January 2027, and then at "Fi", dated a second earlier. The history has "FI" 1000 and "Fi" 999, where the ticket's case 4, at noon on the 7th, has one row. Picking again after 240 days also adds a row.
6. **A spelling is cut with no sign of it,** and well short of 500 typed characters in some scripts: 167 of "한" are shown as 166. This is the open question in NOTES.md.
7. **Turkish capitals split a habit.** "ışık" and "IŞIK" make two memories that share nothing.
8. **Picks that are taken over escape an erase.** With a limit of 1, pick b nine times at "file" in "ed", and once at the empty query in "sh". Erasing the context "ed" returns 0, and b keeps 10000.

I also tried these, which the owner has already settled, and they do as "Limits" says: a late pick discards today's habit, two new habits discard each other, and forgetting doesn't bring back a discarded memory.

## 7 January 2027, a second review, at 3ff1ca4
No new bug. The one above is still open. Examples use the same defaults as above.

### What I tried
All of it went through a separate program that imports the package.
- 1,000 sessions with clocks that jump both ways, and extreme scores, settings and dates. A native build, a release, JavaScript and Wasm gave the same answers and the same bytes. The caller's `stet prove deps` and `stet release` passed.
- A save that was cut at each byte, zeroed from each byte, or doubled. All were refused. Each change of one byte was refused or loaded without a panic in later calls. The previous version refused this one's saves that had a pick in them.
- 40,000 sets of picks in any order, with takeovers. Once all were due, their weight was within 7% of a true exponential.
- 20,000 sessions that end by erasing a query, a context or an item. Nothing of it stayed in the bytes, and nothing could be undone.
- Every code point but my driver's five separators, alone and among accents. Each was listed as typed, and its kept query selected its memory.
- 300,000 accents on one letter, a full memory of long queries, undoing 30,000 leads, and 200,000 candidates that tie or are sorted. No call took over a second.

### For the owner to decide
Each of these follows README.md or NOTES.md, and could still hurt a user.
1. **Someone who always picks the third result may never see it first.** Rerank a 90, c 78, b 65 (the demo's scores) at "fi", pick b, and repeat 200 times. At one pick every 5 days, b comes first from the tenth list on. At one a week it never does, since a, which was never picked, stays within the margin. At one every 28 days it never leaves third place. A longer `half_life` is the caller's to choose, but README.md's opening and rule 6 in NOTES.md promise a rise without saying how often one has to pick.
2. **Importing a history newest first throws away its newest picks.** Report 20 picks of b at "fi" for now, and then 1,500 one-offs at other queries, each dated 6 hours before the last. b's memory is gone, and 943 of the 1,000 that stay weigh 0. Oldest first, b weighs 20000. This is the settled limit on late picks, but README.md doesn't tell a caller to report old picks in order.
3. **A selection can erase much more than was meant, with no undo.** `Selection { item: shown.first()?.id }` compiles, and clears the whole history when the list is empty. So does `:starting_with(" ")`. README.md's "Stop suggesting this here", used before anything is typed, erases the item at every query and in every context.
4. **Settings can't be changed once there's a save.** No call changes them, so a program that raises its `limit` or rescales its scores has to keep the old settings or drop the history. `bytes.try_decode<Picks>(saved) else Picks.new(Settings { limit: 200 })` still has the saved limit of 1000.
5. **A partial list can choose the leader for good.** Rerank b 82 alone, as a picker does when its results arrive in batches, and then a 90, b 82. b comes first, and still does five years later, though nothing was ever picked.
6. **Sparing a later memory can discard a strong habit.** With a limit of 2, pick z 100 times at "z" and b once at "fi", at midnight UTC on 14 January 2027. Then report b at "fi", dated a second earlier. z's 100 picks are discarded, and b has two memories of one pick each.
7. **A damaged save can load with no warning.** Pick b four times at "fi", end the chance to undo, and save. Of the 616 ways to flip one bit, 149 load, and in 26 of them the habit weighs 0. README.md says only that ranges are checked, so a caller who cares needs a checksum.
8. **Typing alone can unseat a leader.** Rerank b 90, a 89 at "fi". b 90, a 91 then gives b, a. After two pastes of 500 characters are backspaced away, with a list at each step, it gives a, b, since those lists fill the limit.
9. **Each leader has its own copy of an id.** A candidate whose id is 100 KB, such as a clipboard entry, makes the save 10 MB once it has come first at 100 queries, with nothing picked.
