// Short ways to write moments, queries, picks, lists and saves, which all the tests share.
import bytes
import codec
import remembered_picks { Candidate, Picks, Selection, Settings }

// Day 0 is noon UTC on 7 January 2027. A default half-life begins 12 hours before day 7.
pub fn day(n: Int) -> Moment { Moment.from_seconds(1_799_323_200) + 24h * n }

pub fn xs(count: Int) -> Text { "x".repeat(count) }

// Returns all of Unicode, in runs that are short enough to be kept whole.
pub fn runs_of_every_character() -> List<Text> {
  var runs = List<Text>()
  for first in 0..0x110000 by 128 {
    var run = ""
    for code in first..first + 128 {
      if Char.of(u32(code)) is some(char) { run.push_char(char) }
    }

    runs.push(run)
  }

  runs
}

pub fn pick_times(
  edit picks: Picks,
  times: Int,
  query: Str,
  item: Str,
  context: Str = "",
  at: Moment = day(0),
) {
  for _ in 0..times { picks.pick(query, item, context, at) }
}

// Returns new picks in which b has been picked once at each query.
pub fn picked_at(queries: [Text], limit: Int = 1000) -> Picks {
  var picks = Picks.new(Settings { limit })
  for query in queries { picks.pick(query, "b", "", day(0)) }
  picks
}

// Each memory is written as "item/query/typed/context weight".
pub fn listed(picks: Picks, selection: Selection = Selection {}, now: Moment = day(0)) -> Text {
  rows = picks.list(selection, now)
  rows.map(row => "{row.item}/{row.query}/{row.typed}/{row.context} {row.weight}").join(", ")
}

// What a command palette might match for "fi".
pub const commands: List<(Str, Int)> = [("file", 90), ("filter", 80), ("find", 65)]

pub fn scored(pairs: [(Str, Int)]) -> List<Candidate> {
  pairs.map(((id, score)) => Candidate { id, score })
}

// Reranks ids with these scores, and returns them in the order that they're shown.
pub fn shown(
  edit picks: Picks,
  query: Str,
  pairs: [(Str, Int)],
  context: Str = "",
  now: Moment = day(0),
) -> Text {
  picks.rerank(query, scored(pairs), context, now).map(candidate => candidate.id).join(" ")
}

// Makes an item the leader, by showing it alone.
pub fn lead(edit picks: Picks, query: Str, item: Str, context: Str = "") {
  expect shown(edit picks, query, [(item, 50)], context) == item
}

pub fn is_saved(picks: Picks, text: Str) -> Bool { bytes.encode(picks).contains(text) }

pub fn load(saved: [u8]) -> Picks { bytes.try_decode<Picks>(saved) else panic("it should load") }

pub fn load_hex(hex: Str) -> Picks { load(codec.from_hex(hex) else panic("it's hex")) }

pub fn reloaded(picks: Picks) -> Picks { load(bytes.encode(picks)) }
