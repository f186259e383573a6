# Remembered Picks
A Stet package that reranks a picker's candidates from what its user chose after typing similar queries. Someone who types "fi" in a command palette and keeps choosing the third result will see it rise to the top, and sink again if they stop. A leader stays first until it's beaten by more than a margin, or has been behind for a half-life. Rare picks level off, so they may never close a wide gap.

Add it to your program with `stet add DIR local/remembered_picks`, where DIR is this folder.

```stet
import local/remembered_picks { Candidate, Picks }

fn main() {
  var picks = Picks.new()
  matches = [Candidate { id: "file", score: 90 }, Candidate { id: "find", score: 85 }]

  picks.pick("fi", "find", context: "editor", at: Clock.now())
  ranked = picks.rerank("fi", matches, context: "editor", now: Clock.now())
  Console.print(ranked[0].id)  // find
}
```

demo/main.stet follows a palette as a habit forms and is replaced.

| Call | What it does |
|-|-|
| `Picks.new(settings)` | Starts with no memories. The settings can be left out. |
| `rerank(query, candidates, context, now)` | Returns your candidates, best first, with their scores unchanged. It remembers which came first, so call it for the lists that you show. |
| `pick(query, item, context, at)` | Records that the user chose the candidate with that id. The context is any tag, or `""`. |
| `forget(item)` | Deletes everything that's remembered about an item. |
| `list(selection, now)` | Returns the `item`, `query`, `context` and `weight` of each memory that matches, and its query as it was `typed`, heaviest first. |
| `erase(selection)` | Deletes the memories and the leaders that match, and returns how many memories went. With a query, it also deletes the leaders on the way to those memories (see "A secret"). |
| `undo()` | Takes back the pick that was reported last, and returns whether there was one to take back. |
| `memory_count()`, `limit()` | How many memories there are, and can be. |

To keep the picks between runs, `import bytes`, save `bytes.encode(picks)`, and load it with `bytes.try_decode<Picks>(saved)`. The bytes include the settings and the queries that were typed. The package reads no clock and no files.

Saves from earlier versions still load, though those versions can't read this one's. Their last pick can be undone if it could before, their leaders have no wait yet, their memories weigh as they did (see "Limits"), and a memory that has no spelling gives its kept query as `typed` until it's picked again. If your program has run `stet accept`, run it again, with the `:same` word that `stet check` prints for `Leaders`, since a save now has waits and counts each memory's picks. An earlier save's queries are cut to 500 characters as they load. Every memory stays, with its picks, and if several leaders then have the same query and context, the one that was shown last stays. If your program ran `stet accept` with a version that kept whole queries, `stet check` will ask you to confirm this. Give one `stet accept` the three `:same` words and the two `=` words that it prints, and not `:lost`.

## Seeing, erasing and undoing
```stet
import local/remembered_picks { Picks, Selection }

fn main() {
  var picks = Picks.new()
  picks.pick("Fi", "find", context: "editor", at: Clock.now())

  // A history page.
  for entry in picks.list(Selection {}, now: Clock.now()) {
    Console.print("{entry.item} {entry.typed} {entry.context} {entry.weight}")
  }

  // Undo.
  if not picks.undo() { Console.print("There's nothing to undo.") }

  // Stop suggesting this here.
  _ = picks.erase(Selection { item: "find", query: :related_to("fi") })

  // Erase the secret "hunter2", and what was shown on the way to it from "hun" on.
  _ = picks.erase(Selection { query: :starting_with("hun") })

  // Clear history.
  _ = picks.erase(Selection {})
}
```

**A selection** may give an `item`, a `context` and a `query`, and all that it gives has to match. What's left out matches anything, and `""` is a value like any other. The query is treated like a typed one. A listed `item`, `context` and `query` always select their memory, so pass back `query` and not `typed`.

| `query` | It matches a kept query that |
|-|-|
| `:exactly("fi")` | is "fi" |
| `:starting_with("fi")` | starts with it, as "fi" and "file" do |
| `:related_to("fi")` | starts with it or is a start of it, so "f" and "" too |

**A history page.** A weight is what a ranking at the memory's own query and context would count, in thousandths of a pick, rounded down. Memories that weigh 0 are listed too. Equal weights go by item, `query` and context, in code point order.

Show `typed`, which is the text that you reported with the pick, such as " Straße". `query` is the form that's kept for matching, such as "strasse". Spellings of one query share a memory, and it gives that of the last pick that was reported into it, whatever its date. Reranking changes no spelling. One that's too long to keep is cut (see "Long queries").

An item can have two or more rows for one query and context. Counting half-lives from 1970, a pick joins a memory if it's from the same one as that memory's latest pick, the one just before, or one of the next 16. Otherwise it starts another row. With the default settings, that takes a pick that's dated over 14 days before the latest or over 224 days after it, and it's sure to happen at 28 and 238 days. Rows are never merged, so any that an earlier save has will stay.

**Stop suggesting this here.** Picks at related queries and in other contexts count here too, so the example erases those as well. A narrower selection leaves their share. At the empty query, every query is related. Erasing by an item alone is the same as forgetting it.

**A secret.** Leaders hold the queries that were typed, even if nothing was picked, but they aren't listed or counted. So `erase` can return 0 and still have removed one. Save again afterward, and replace the old bytes.
- When a selection that gives a query erases a memory, the leaders in that memory's context go too, at its query and at every start of it down to the empty query, whichever item leads. So to erase a row, give its `item`, `query` and `context`. Forgetting, or a selection with no query, only takes the leaders that match.
- If a secret was typed but nothing was picked, its shorter prefixes stay unless they match, as "h" and "hu" would above. `:related_to("hunter2")` takes them all, along with every habit at those prefixes and at the empty query.
- Other things that were typed on the way can stay, such as a "hunter3" that was corrected, a "hunter22" that was backspaced, or the same text in another context.

**Undo.** Only the last pick can be undone, and only once. Any `forget` or `erase` ends the chance, even one that matches nothing. Reranking, listing, saving and loading don't.
- The memories become just what they were before the pick, with their spellings. A spelling that it replaced, or a memory that it discarded or took over, stays in the save until the chance ends, and isn't counted, listed or used in ranking meanwhile.
- At the pick's query and context, the leader is again what it was, or none. It has the wait that it had, and counts as just shown.
- Elsewhere, the item loses each lead that it hasn't held without a break since before the pick. Other leaders stay, with their waits, as the limit allows.

## Settings
Pass any of these, as in `Picks.new(Settings { limit: 200 })`. Scores are whole numbers, and higher is better. The defaults suit scores from 0 to about 100, so scale the last two to match yours.

| Setting | Default | What it is |
|-|-|-|
| `limit` | 1000 | The most memories to keep. Each counts the picks of one item, for one query and context. |
| `half_life` | 14 days | How long a pick takes to lose half its weight, and how long a leader can be behind, rounded down to whole milliseconds. |
| `pick_points` | 20 | What one fresh pick adds to a score. |
| `lead_margin` | 10 | A challenger that beats the leader by more than this takes the lead at once. |

## How it ranks
- **Frequency.** A candidate gains `pick_points` times the square root of its picks, so four picks are worth twice as much as one.
- **Recency.** Each pick counts half as much after every half-life, so a steady habit levels off. By the time of its next pick, a weekly one is worth about 31 points with the default settings, and one of every 28 days about 12.
- **Dates ahead.** Whatever their dates, a memory weighs at most 1000 for each pick that has gone into it, counting those that it took over.
- **Related queries.** If one query is a prefix of the other, a pick counts for (shorter length + 1) / (longer length + 1), halved. So a pick at "file" is worth 0.3 of one at "fi", and 0.1 at the empty query. Case doesn't matter.
- **Context.** A pick from another context counts for a quarter.
- **The leader.** What came first for a query and context stays first until it's beaten by more than `lead_margin`, or its wait is over. Leaders are kept apart from the memories, for the `limit` queries and contexts that were shown most recently.
- **The wait.** A leader is behind in a list if another candidate's score and credit come to more than its own. A tie isn't behind. Its wait starts at the first such list, moves back to any that's dated earlier, and ends at a list in which it isn't behind. If it's still behind in a list that's dated a half-life or more after the start, the best candidate comes first, with no wait of its own.
- **When it's full.** A new memory replaces the one that now weighs least. If that one counted for the same item at this query, the new one takes over its picks, but not its spelling.
- **Long queries.** Only the first 500 characters of a query count, and nothing after them is kept or saved. They're counted once case and outer whitespace are set aside, with an accent as a character of its own, and whitespace that the cut leaves at the end is dropped. Queries that are then equal are the same query. If a query is cut, or is over 500 code points as it's typed, its `typed` loses its outer whitespace and has just the start that counts. Ids and contexts are kept whole.

Picking, reranking, listing and erasing each scan all the memories, and erasing by a query sorts those that it erases. In bench/main.stet, with 1,000 memories, a pick takes about 0.01 ms, and reranking takes 0.06 ms for 100 candidates or 1.4 ms for 10,000.

## Limits
- **Forgetting.** It doesn't bring back a memory that was discarded to make room for the item. Nor does it hand the lead back to a leader that the item overtook, or take it from one that followed. Another leader's wait goes on, even if the item's picks began it, until a list in which that leader isn't behind.
- **Undoing.** It only hands the lead back at the pick's own query and context. A leader that was overtaken or dropped elsewhere doesn't return, and a wait that the pick began or ended elsewhere isn't put back.
- **"A pick never lowers its item."** That compares the list that was picked from with the next one, for the same moment. When the memory is full, a list that was never shown doesn't count: a pick can discard a challenger's memory, and the leader that it would have beaten then stays above the item.
- **A clock that's ahead.** The limit of 1000 for each pick is on the whole memory, and a habit that has faded is far below it. Until its date, one pick that's dated ahead can add up to 2000 to such a habit. Several can add much more: picks in two future half-lives can bring it all the way back, to 1000 for every pick that it has ever had. So 64 picks that had faded to 62 weigh 66000 with two more that are dated 14 and 28 days ahead.
- **Earlier saves.** They don't say how many picks a memory has had, so that limit never applies to their memories, or to one that takes them over. With picks that are dated ahead, those can still weigh more than their picks would fresh.
- **Late picks.** When one has to be discarded, memories are weighed as of the pick's date, even if it's reported late. So a pick that's several half-lives late can discard today's habit and keep an old one-off.
- **New habits.** No place is kept for them. If the memory is full and all the others weigh more than one pick, two new habits that are picked in turn discard each other until an old one has faded.

## What's proved
**Reranking**
- It returns exactly the candidates supplied.
- If you rerank twice in a row at the same query and context, the leader stays first if it's still a candidate and nothing beats it by more than the margin, or by anything once its wait is over. Otherwise the best candidate comes first.
- Each list starts, keeps, moves back or ends the wait as "The wait" says. So in a run of lists at one query and context, nothing stays first through a half-life in which it's behind.
- It keeps the leaders of other queries and contexts, with their waits, except that if those fill the limit, the one that was shown longest ago is dropped. An empty list changes no leader, and nor does a pick.
- A memory counts in full for its own query and context, at most half for any other, and not at all where neither query is a prefix of the other.

**Weights**
- Whatever their dates and order, the picks that go into a memory never weigh more than they would fresh. From `Picks.new`, after any picks and with any limit, nor do all of an item's memories together.
- A memory with no pick that's dated ahead loses half its weight in one half-life, to within rounding.

**Picking**
- If you rerank, pick an item, and rerank the same candidates with the same query, context and `now`, the item is no lower. That's so even if a memory was discarded, and whatever the pick's date.
- While there's room, the item is also no lower than it would have been without the pick, whether or not you reranked first. Once the memory is full, it can be (see "Limits").
- At its own time, query and context, a pick adds at least one whole pick to its item, until that has 500 million. It adds nothing to any other item.
- Enough picks put a candidate first. n × n picks at one moment are enough, if its score plus n × `pick_points` beats each other candidate's score and credit by more than the margin. That's for n up to 20,000.
- A pick adds or changes just one memory, which is of its own item, query and context. Only when the memory is full does it discard one.
- If such a memory's latest pick is near enough (see "A history page"), the pick adds no memory and discards none.
- The one that's discarded weighs least as of the pick's date, and is the oldest of any with the same picks. The picked item's memories from two or more half-lives later are left out of that comparison.

**The history and spellings**
- Listing returns just the memories that the selection matches, heaviest first. Each has the weight that a ranking at its own query and context counts for it, rounded down.
- After a pick, its memory gives the query just as it was typed, unless it's over 500 characters as typed or as counted (see "Long queries"). Reranking changes no spelling.
- The spellings that are stored change no candidate's credit, nor which memory a pick joins or discards.

**Erasing, forgetting and undoing**
- Erasing removes and counts exactly the memories that the same selection lists, and removes the leaders that match. If it gives a query, it also removes those at every start of an erased memory's query, in that memory's context. The other memories and leaders stay, in their order.
- After an item is forgotten, no memory or lead names it, and only your score for it counts. Every other item keeps its credit, its leads and their waits.
- Start from `Picks.new`, show at most `limit` lists, and pick at most once from each. If you then forget an item, the memories are just as if it had never been picked. The leaders may differ (see "Limits").
- If you pick, show any lists and undo, the memories are exactly as they were, with their spellings and in their order. So is the leader at the pick's query and context, with its wait, and the item is left with no lead that it didn't have before.
- If you rerank, pick, show any lists and undo, the same query, context, candidates and moment give the list that you picked from, even when the memory is full.
- After erasing, forgetting or undoing, nothing is kept for undo, and `undo` changes nothing until the next pick.

**Settings and sizes**
- Your settings are kept as you gave them, and are the ones that these rules use.
- There are never more memories than the limit, or more leaders.
- No kept query or spelling is over 500 code points, even after loading, and a pick's spelling holds nothing that was cut from its query.
- A query that you pass in isn't cut unless it counts as over 500 characters. For one that's loaded, that's only tested.
- Nothing overflows or is indexed out of range.

The laws that span several calls are in proved.stet. The proofs take "the same query" from the code, so it's only tested that "FI" and "fi" are one query. They assume that Stet's libraries do what they claim.

## What's only tested
- Which queries count as the same, which characters of a long one are kept, and the exact shares for a prefix or another context.
- How much of a long query's spelling is kept, and that spelling changes nothing else in a whole session, such as the list's order or what a selection matches.
- Fading within a half-life, and what a memory weighs when some of its picks are in the future, such as that one of them adds at most 2000.
- That the limit of 1000 for each pick lasts through saving and loading.
- Which memory is discarded when different picks weigh the same, or when some are the picked item's and are dated two or more half-lives later.
- That a pick into a full memory adds no more than itself and the picks that it takes over.
- The order of listed memories that weigh the same, and that a listed query selects its own memory.
- That undo keeps an unbroken lead and other items' leads, takes one that was lost and won back, and counts the old leader as just shown.
- That spellings and waits last and an undo works after saving and loading, and that what's erased is gone from the bytes.
- The default settings, and saving and loading. Of loading, one step is proved: it leaves one leader for each query and context, the one that was shown last.

tests/model.tests compares generated sessions with a plain model, with generated settings, a clock that moves forward and picks that may be reported late. Late picks that discard a memory are in tests/dates.tests instead. The model is run for short and long queries, spelled in several ways, with listing, erasing and undoing, and after loading a generated earlier save. Waits are compared with a clock that jumps both ways too. Otherwise, clocks that go back are tested against the rules there, and against upper and lower bounds in fading.tests.

The ranges of the settings, and the limits and ranges in bytes that are loaded, are checked at run time.
