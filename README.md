# Remembered Picks
A Stet package that reranks a picker's candidates from what its user chose after typing similar queries. Someone who types "fi" in a command palette and keeps choosing the third result will see it rise to the top, and sink again if they stop.

Add it to your program with `stet add DIR local/remembered_picks`, where DIR is this folder.

```stet
import local/remembered_picks { Candidate, Picks }

fn main() {
  var picks = Picks.new()
  matches = [Candidate { id: "file", score: 90 }, Candidate { id: "find", score: 85 }]

  picks.pick("fi", "find", context: "editor", at: Clock.now())
  ranked = picks.rerank("fi", matches, context: "editor", now: Clock.now())
  Console.print(ranked[0].id)  // find
}
```

demo/main.stet follows a palette as a habit forms and is replaced.

| Call | What it does |
|-|-|
| `Picks.new(settings)` | Starts with no memories. The settings can be left out. |
| `rerank(query, candidates, context, now)` | Returns your candidates, best first, with their scores unchanged. It remembers which came first, so call it for the lists that you show. |
| `pick(query, item, context, at)` | Records that the user chose the candidate with that id. The context is any tag, or `""`. |
| `forget(item)` | Deletes everything that's remembered about an item. |
| `memory_count()`, `limit()` | How many memories there are, and can be. |

To keep the picks between runs, `import bytes`, save `bytes.encode(picks)`, and load it with `bytes.try_decode<Picks>(saved)`. The bytes include the settings and the queries that were typed. The package reads no clock and no files.

## Settings
Pass any of these, as in `Picks.new(Settings { limit: 200 })`. Scores are whole numbers, and higher is better. The defaults suit scores from 0 to about 100, so scale the last two to match yours.

| Setting | Default | What it is |
|-|-|-|
| `limit` | 1000 | The most memories to keep. Each counts the picks of one item, for one query and context. |
| `half_life` | 14 days | How long a pick takes to lose half its weight. |
| `pick_points` | 20 | What one fresh pick adds to a score. |
| `lead_margin` | 10 | A challenger has to beat the leader by more than this. |

## How it ranks
- **Frequency.** A candidate gains `pick_points` times the square root of its picks, so four picks are worth twice as much as one.
- **Recency.** Each pick counts half as much after every half-life.
- **Related queries.** If one query is a prefix of the other, a pick counts for (shorter length + 1) / (longer length + 1), halved. So a pick at "file" is worth 0.3 of one at "fi", and 0.1 at the empty query. Case doesn't matter.
- **Context.** A pick from another context counts for a quarter.
- **The leader.** What came first for a query and context stays first until it's beaten by more than `lead_margin`. Leaders are kept apart from the memories, for the `limit` queries and contexts that were shown most recently.
- **When it's full.** A new memory replaces the one that now weighs least, sparing those that support the item being picked.

Each call scans all the memories. In bench/main.stet, with 1,000 memories, a pick takes about 0.01 ms, and reranking takes 0.06 ms for 100 candidates or 1.4 ms for 10,000.

## What's proved
- Reranking returns exactly the candidates supplied.
- If you rerank, pick an item, and rerank the same candidates with the same query, context and `now`, the item is no lower, even if a memory was discarded. That's for any `now`, and any date on the pick.
- After an item is forgotten, no memory or lead names it, and only your score for it counts. Every other item keeps its credit and its leads.
- There are never more memories than the limit, or more leaders.
- From one reranking to the next of the same query and context, the leader stays first if it's still a candidate and nothing beats it by more than the margin. Otherwise the best candidate comes first. A pick changes no leader.
- Nothing overflows or is indexed out of range.

The laws that span several calls are in proved.stet.

## What's only tested
How much a pick is worth is only tested: the fading, the shares, the matching of queries, and that repeated picks make an item rise. So are the choice of which memory or leader to discard, that a leader survives the reranking of other queries, and saving and loading. tests/model.tests compares generated sessions with a plain model. The ranges of the settings, and the limit in bytes that are loaded, are checked at run time.
