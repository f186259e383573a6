# Remembered Picks
This Stet package reranks a picker's candidates from what its user chose after typing similar queries. Someone who types "fi" in a command palette and keeps choosing the third result will see it rise, and sink again if they stop. It keeps a bounded number of memories, and reads no clock and no files.

## Using it
Add it to your program with `stet add DIR local/remembered_picks`, where DIR is this folder.

```stet
import bytes
import local/remembered_picks { Candidate, Picks }

fn main() {
  var picks = Picks.new()
  matches = [Candidate { id: "file", score: 90 }, Candidate { id: "find", score: 85 }]

  // Rerank each list that you show.
  before = picks.rerank("fi", matches, context: "editor", now: Clock.now())
  Console.print(before[0].id)  // file

  // Report what the user chose.
  picks.pick("fi", "find", context: "editor", at: Clock.now())

  // Keep these bytes between runs, and load them at the next start.
  saved = bytes.encode(picks)
  picks = bytes.try_decode<Picks>(saved) else panic("the save can't be read")

  after = picks.rerank("fi", matches, context: "editor", now: Clock.now())
  Console.print(after[0].id)  // find
}
```

You supply the candidates, each with an id and a whole score, where higher is better. The context is any tag for where the user is, or `""`. Rerank only whole lists, since the package remembers what came first, and a partial list can choose that. A save holds the queries that were typed, so keep it private. demo/main.stet follows a palette as a habit forms and is replaced.

| Call | What it does |
|-|-|
| `Picks.new(settings)` | Starts with no memories. The settings can be left out. |
| `rerank(query, candidates, context, now)` | Returns your candidates, best first, with their scores unchanged. |
| `pick(query, item, context, at)` | Records that the user chose the candidate with that id. |
| `undo()` | Takes back the last pick, and returns whether there was one to take back. |
| `forget(item)` | Deletes everything that's remembered about an item. |
| `list(selection, now)` | Returns the memories that match, heaviest first. |
| `erase(selection)` | Deletes the memories that match, and returns how many went. |
| `memory_count()`, `limit()` | Return how many memories there are, and can be. |

## How it ranks
A *memory* counts the picks of one item, for one query and context. A candidate's memories earn it *credit*, which is added to your score. A query's case and outer whitespace don't matter.

- **More picks earn more.** The credit is `pick_points` times the square root of the picks, so four are worth twice as much as one.
- **Picks fade.** Each counts half as much after every half-life.
- **Related queries share picks.** If one query is a prefix of the other, a pick counts for (shorter length + 1) / (longer length + 1), halved. So a pick at "file" is worth 0.3 of one at "fi".
- **Other contexts count less.** A pick from one counts for a quarter.
- **The top result is steady.** What came first for a query and context is its *leader*. While it's a candidate, it stays first until it's beaten by more than `lead_margin`, or has been behind for a half-life.
- **The weakest memory makes room.** At the limit, a new memory replaces the one that weighs least. If that one counted for the same item at this query, the new one takes over its picks.

You can pass any of these settings, as in `Picks.new(Settings { limit: 200 })`. The defaults suit scores from 0 to about 100, so scale the last two to match yours. Settings can't be changed once there's a save, since it includes them.

| Setting | Default | What it is |
|-|-|-|
| `limit` | 1000 | The most memories to keep, and the most leaders. |
| `half_life` | 14 days | How long a pick takes to lose half its weight, and how long a leader can be behind, rounded down to whole milliseconds. |
| `pick_points` | 20 | What one fresh pick adds to a score. |
| `lead_margin` | 10 | How far behind a leader can be and still come first. |

## What's proved
These hold for every input. The proofs take "the same query" from the code, and assume that Stet's libraries do what they claim. proved.stet says where to find each law.

**Reranking**
- It returns exactly the candidates that you supplied.
- The leader stays first while it's a candidate and nothing beats it by more than the margin, or by anything once its wait is over (see "Leaders"). Otherwise the best candidate comes first. So in a run of lists at one query and context, nothing stays first through a half-life in which it's behind.
- A list changes no other leader, except to make room, and a pick changes none.
- A memory counts in full for its own query and context, at most half for any other, and not at all where neither query is a prefix of the other.

**Picking**
- If you rerank, pick an item, and rerank the same candidates with the same query, context and `now`, the item is no lower. While there's room, it's also no lower than it would have been without the pick.
- At its own time, query and context, a pick adds at least one whole pick to its item, until that has 500 million. It adds nothing to any other item.
- Enough picks put a candidate first. For n up to 20,000, n × n picks at one moment are enough if its score plus n × `pick_points` beats each rival's score and credit by more than the margin.
- A pick adds or changes just one memory, of its own item, query and context, and adds none if it's near enough to join one (see "Dates").
- A memory is only discarded at the limit. It weighs least as of the pick's date, and is the oldest of any with the same picks. The comparison leaves out the picked item's memories from two or more half-lives later.
- Whatever their dates, a memory's picks never weigh more than they would fresh, unless some came from an earlier save (see "Upgrading"). Starting from `Picks.new`, nor do all of an item's memories together.
- A memory with no pick that's dated ahead loses half its weight in a half-life, to within rounding.

**The history**
- Listing returns just the memories that match, heaviest first, each with the weight that a ranking at its own query and context counts for it, rounded down.
- After a pick, its memory gives the query just as it was typed, unless that's too long (see "Long queries"). Reranking changes no spelling, and the stored spellings change no credit, nor which memory a pick joins or discards.

**Erasing, forgetting and undoing**
- Erasing removes and counts exactly the memories that the same selection lists, and removes the leaders that "Erasing" names below. The others stay, in their order.
- After an item is forgotten, no memory or lead names it, and only your score for it counts. Every other item keeps its credit, its leads and their waits.
- Start from `Picks.new`, show at most `limit` lists, and pick at most once from each. Forgetting an item then leaves the memories just as if it had never been picked.
- If you pick, show any lists and undo, the memories are exactly as they were. So is the leader at the pick's query and context, with its wait, and the item has no lead that it didn't have before. The list that you picked from comes back too, for the same query, context, candidates and moment.
- After erasing, forgetting or undoing, nothing is kept for undo until the next pick.

**Sizes and settings**
- There are never more memories or leaders than the limit, and these rules use your settings as you gave them.
- No kept query or spelling is over 500 code points, even after loading. A query that you pass in is only cut if it counts as more, and its spelling holds nothing that was cut.
- The step of loading that merges leaders leaves one for each query and context, the one that was shown last.
- Nothing overflows or is indexed out of range.

## What's only tested
- Tests check which queries count as the same, how much of a long query or spelling is kept, the exact shares for a prefix or another context, and that spelling changes nothing else in a whole session.
- They check fading within a half-life, what a memory weighs when some of its picks are in the future, and that a pick into a full memory adds no more than itself and what it takes over.
- They check which memory is discarded when different picks weigh the same, or when the comparison above leaves some out.
- They check the order of rows that weigh the same, and that a listed query selects its own memory.
- They check that undo keeps an unbroken lead and other items' leads, takes one that was lost and won back, and counts the old leader as just shown.
- They check the default settings, that everything lasts through saving and loading, that earlier versions' saves load, and that what's erased is gone from the bytes.

Generated sessions are also compared with a plain model. There the clock mostly moves forward, and no late pick discards a memory, so other tests check those cases against the rules and against upper and lower bounds. The ranges of the settings, and the limits and ranges in loaded bytes, are checked at run time.

## The fine print

### Leaders
A leader is *behind* in a list if another candidate's score and credit come to more than its own, so a tie isn't behind. Its *wait* starts at the first such list, moves back to any that's dated earlier, and ends at a list in which it isn't behind. Time alone never starts or ends one. If the leader is still behind in a list that's dated a half-life or more after the start, the best candidate comes first, with no wait of its own.

A leader that's missing from a list loses the lead, but an empty list changes nothing. Leaders are kept apart from the memories, for the `limit` queries and contexts that were shown most recently.

### Listing
```stet
import local/remembered_picks { Picks, Selection }

fn main() {
  var picks = Picks.new()
  picks.pick("Fi", "find", context: "editor", at: Clock.now())

  // Show the whole history.
  for entry in picks.list(Selection {}, now: Clock.now()) {
    Console.print("{entry.item} {entry.typed} {entry.context}")  // find Fi editor
  }

  // Stop suggesting "find" at "fi". Related queries and other contexts count there, so they go too.
  count = picks.erase(Selection { item: "find", query: :related_to("fi") })
  Console.print("{count}")  // 1
}
```

A selection may give an `item`, a `context` and a `query`, and all that it gives has to match. What's left out matches anything, and `""` is a value like any other. Its query is treated like a typed one.

| `query` | It matches a kept query that |
|-|-|
| `:exactly("fi")` | is "fi" |
| `:starting_with("fi")` | starts with it, as "fi" and "file" do |
| `:related_to("fi")` | starts with it or is a start of it, so "f" and "" too |

Each row has an `item`, a `context`, a `weight` and two forms of its query. Show `typed`, which is the spelling of the last pick that was reported into the memory, whatever its date, such as " Straße". To select the row, pass back `query`, which is the form that's kept, such as "strasse".

The weight is in thousandths of a pick, and rows that weigh 0 are listed too. Equal weights go by item, `query` and context, in code point order.

### Erasing
Erasing can't be undone, so list the selection first. It can match more than you meant:
- An `item` that's none matches every item, and `Selection {}` clears the whole history.
- A query's outer whitespace is dropped. So `:starting_with("git ")` takes "github" too, and `:starting_with(" ")` takes every query.
- Every query is related to the empty one.

Leaders hold the queries that were typed, even if nothing was picked, but they aren't listed or counted. Erasing removes those that match, even when it returns 0. If the selection gives a query, it also removes the leaders at each erased memory's query and at every start of it, in that memory's context, whichever item leads. Erasing by an item alone is the same as forgetting it.

To erase a secret, give its query, save again and replace the old bytes. Some traces can stay:
- If nothing was picked, its shorter prefixes stay unless they match. `:related_to("hunter2")` takes them all, along with every habit at those prefixes and at the empty query.
- Other things that were typed on the way can stay, such as a "hunter3" that was corrected, a "hunter22" that was backspaced, or the same text in another context.
- Picks that were taken over belong to their new query and context, for erasing too.

### Undoing
Only the pick that was reported last can be undone, and only once. Any `forget` or `erase` ends the chance, even one that matches nothing. Reranking, listing, saving and loading don't. Until it ends, the save still holds any spelling or memory that the pick replaced, though that isn't counted, listed or used in ranking.

The leader that undo puts back counts as just shown. At other queries and contexts, the item loses each lead that it hasn't held without a break since before the pick. Other leaders stay, with their waits, as the limit allows.

### Dates
Half-lives are counted from 1970. A pick joins a memory if it's from the same half-life as that memory's latest pick, the one just before, or one of the next 16. Otherwise it starts another row for the same item, query and context, and rows are never merged. With the default settings, that takes a pick that's dated over 14 days before the latest or over 224 days after it, and it's sure to happen at 28 and 238 days.

### Long queries
Only the first 500 characters of a query count, and nothing after them is kept or saved. They're counted once case and outer whitespace are set aside, with an accent as a character of its own, and whitespace that the cut leaves at the end is dropped. Queries that are then equal are the same query. If a query is cut, or is over 500 code points as it's typed, its `typed` loses its outer whitespace and has just the start that counts. Ids and contexts are kept whole.

### Limits
- **Rare picks level off,** so they may never close a wide gap. With the default settings, a weekly habit is worth about 31 points by the time of its next pick, and one of every 28 days about 12.
- **No place is kept for new habits.** If the memory is full and all the others weigh more than one pick, two new habits that are picked in turn discard each other until an old one has faded.
- **A pick can lower its item against a list that was never shown.** In a full memory it can discard a challenger's memory, and the leader that the challenger would have beaten then stays above the item.
- **Forgetting doesn't turn back time.** A memory that was discarded to make room for the item doesn't return. The lead isn't handed back to a leader that the item overtook, or taken from one that followed. Another leader's wait goes on, even if the item's picks began it.
- **Undo only hands the lead back at the pick's own query and context.** A leader that was overtaken or dropped elsewhere doesn't return, and a wait that the pick began or ended elsewhere isn't put back.
- **A late pick can discard today's habit** and keep an old one-off, since memories are weighed as of the pick's date. So report an imported history oldest first.
- **Picks that are dated ahead can revive a faded habit.** Until its date, one can add up to 2000 to the habit's weight. Picks in two future half-lives can bring it all the way back, to 1000 for every pick that it has had or taken over. So 64 picks that had faded to 62 weigh 66000 with two more that are dated 14 and 28 days ahead.
- **A save has no checksum.** A damaged one may load with wrong contents, so add your own if that matters.

### Speed
Picking, reranking, listing and erasing each scan all the memories, and erasing by a query sorts those that it erases. In bench/main.stet, with 1,000 memories, a pick takes about 0.01 ms, and reranking takes 0.06 ms for 100 candidates or 1.4 ms for 10,000.

### Upgrading
Every earlier version's save loads, but a version with an earlier layout can't read today's. Every memory stays, with its picks, and the last pick can be undone if it could before. What an old save didn't record is filled in:
- Whole queries are cut to 500 characters, which can merge their leaders.
- A memory with no spelling gives its kept query as `typed` until it's picked again.
- A leader with no saved wait has none yet.
- A memory that doesn't say how many picks it has had, or one that takes it over, can weigh more than its picks would fresh if some are dated ahead.

If your program ran `stet accept` with an earlier layout, run it again with the words that `stet check` prints, and never with `:lost`. That's a `:same` for `Leaders`, or three `:same` words and two `=` words in one command if that version kept whole queries.
