// Short ways to write moments, lists and memories.
import bytes
import remembered_picks { Candidate, Picks, Selection }

pub fn day(n: Int) -> Moment { Moment.from_seconds(1_800_000_000) + 24h * n }

// Each memory is written as "item/query/context weight".
pub fn listed(picks: Picks, selection: Selection = Selection {}, on_day: Int = 0) -> Text {
  entries = picks.list(selection, day(on_day))
  entries.map(entry => "{entry.item}/{entry.query}/{entry.context} {entry.weight}").join(", ")
}

pub fn shown(edit picks: Picks, query: Str, pairs: [(Str, Int)], context: Str = "") -> Text {
  candidates = pairs.map(((id, score)) => Candidate { id, score })
  picks.rerank(query, candidates, context, day(0)).map(candidate => candidate.id).join(" ")
}

// Makes an item the leader, by showing it alone.
pub fn lead(edit picks: Picks, query: Str, item: Str, context: Str = "") {
  expect shown(edit picks, query, [(item, 50)], context) == item
}

pub fn is_saved(picks: Picks, text: Str) -> Bool { bytes.encode(picks).contains(text) }
