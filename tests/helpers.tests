// Short ways to write moments, lists and memories.
import bytes
import codec
import remembered_picks { Candidate, Picks, Selection }

pub fn day(n: Int) -> Moment { Moment.from_seconds(1_800_000_000) + 24h * n }

// Day 0 is 7 January 2027, and a half-life begins at midnight on day 7.
pub fn noon(on_day: Int = 0) -> Moment { Moment.from_seconds(1_799_323_200) + 24h * on_day }

// Each memory is written as "item/query/context weight".
pub fn listed(picks: Picks, selection: Selection = Selection {}, on_day: Int = 0) -> Text {
  entries = picks.list(selection, day(on_day))
  entries.map(entry => "{entry.item}/{entry.query}/{entry.context} {entry.weight}").join(", ")
}

pub fn shown(
  edit picks: Picks,
  query: Str,
  pairs: [(Str, Int)],
  context: Str = "",
  now: Moment = day(0),
) -> Text {
  candidates = pairs.map(((id, score)) => Candidate { id, score })
  picks.rerank(query, candidates, context, now).map(candidate => candidate.id).join(" ")
}

// Makes an item the leader, by showing it alone.
pub fn lead(edit picks: Picks, query: Str, item: Str, context: Str = "") {
  expect shown(edit picks, query, [(item, 50)], context) == item
}

pub fn is_saved(picks: Picks, text: Str) -> Bool { bytes.encode(picks).contains(text) }

pub fn load(saved: [u8]) -> Picks { bytes.try_decode<Picks>(saved) else panic("it should load") }

pub fn load_hex(hex: Str) -> Picks { load(codec.from_hex(hex) else panic("it's hex")) }
