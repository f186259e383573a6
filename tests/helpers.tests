// Short ways to write moments, lists and memories.
import remembered_picks { Picks, Selection }

pub fn day(n: Int) -> Moment { Moment.from_seconds(1_800_000_000) + 24h * n }

// Each memory is written as "item/query/context weight".
pub fn listed(picks: Picks, selection: Selection = Selection {}, on_day: Int = 0) -> Text {
  entries = picks.list(selection, day(on_day))
  entries.map(entry => "{entry.item}/{entry.query}/{entry.context} {entry.weight}").join(", ")
}
