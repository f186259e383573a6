// Only the first 500 characters of a query count, or are kept.
import bytes
import remembered_picks { Candidate, Picks }

fn moment() -> Moment { Moment.from_seconds(1_800_000_000) }

fn xs(count: Int) -> Text { "x".repeat(count) }

fn Picks.shown(edit self, query: Str, pairs: [(Str, Int)], context: Str = "") -> Text {
  candidates = pairs.map(((id, score)) => Candidate { id, score })
  @rerank(query, candidates, context, moment()).map(candidate => candidate.id).join(" ")
}

test "a huge paste and 29 backspaces save no more than their first 500 characters do" {
  var pasted = Picks.new(), typed = Picks.new()
  for erased in 0..30 {
    _ = pasted.shown(xs(1_000_000 - erased), [("a", 90), ("b", 82)])
  }

  _ = typed.shown(xs(500), [("a", 90), ("b", 82)])
  expect bytes.encode(pasted).size < 1000
  expect bytes.encode(pasted) == bytes.encode(typed)
}
