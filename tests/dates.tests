// Picks that are reported late, or dated ahead.
import remembered_picks { Entry, Picks, Selection, Settings }
import ./helpers { noon, shown }

// A half-life begins at this moment, on 14 January 2027.
fn midnight() -> Moment { noon(7) - 12h }

fn Picks.repeat(edit self, times: Int, query: Str, item: Str, at: Moment) {
  for _ in 0..times { @pick(query, item, "", at) }
}

// Each memory is written as "item/typed weight".
fn Picks.rows(self, now: Moment) -> Text {
  @list(Selection {}, now).map(entry => "{entry.item}/{entry.typed} {entry.weight}").join(", ")
}

test "a pick that's a second late joins its memory or takes it over, and a habit stays" {
  query = each("Fi", "fil")
  var picks = Picks.new(Settings { limit: 2 })
  picks.repeat(100, "z", "z", midnight())
  picks.pick("FI", "b", "", midnight())
  picks.pick(query, "b", "", midnight() - 1s)
  expect picks.rows(midnight()) == "z/z 100000, b/{query} 1999"
  expect picks.undo()
  expect picks.rows(midnight()) == "z/z 100000, b/FI 1000"
}

test "a pick joins from the start of the half-life before, and no earlier" {
  var picks = Picks.new()
  picks.pick("fi", "b", "", midnight())
  picks.pick("fi", "b", "", midnight() - 24h * 14)
  expect picks.rows(midnight()) == "b/fi 1500"
  picks.pick("fi", "b", "", midnight() - 24h * 14 - 1ms)
  expect picks.rows(midnight()) == "b/fi 1500, b/fi 499"
}

// This is how far into a half-life a pick is.
type Minutes = Int where 0 <= it < 14 * 24 * 60
type Few = Int where 1 <= it <= 4

test "in a full memory, a pick from the half-life before leaves the rows that one on time would" (
  habits: [(Few, Minutes); 3],
  count: Few,
  latest: Minutes,
  late: Minutes,
) {
  var picks = Picks.new(Settings { limit: 4 })
  for n, (tens, minutes) in habits {
    picks.repeat(10 * tens, "z", "habit {n}", midnight() + 1m * minutes)
  }

  picks.repeat(count, "fi", "b", midnight() + 1m * latest)
  query = each("fi", "f", "file", "go")
  context = each("", "ed")
  var on_time = copy picks
  on_time.pick(query, "b", context, midnight() + 1m * latest)
  picks.pick(query, "b", context, midnight() - 24h * 14 + 1m * late)

  // Only b's weight differs, by what the late pick has lost to fading.
  rows = picks.list(Selection {}, noon(21))
  expected = on_time.list(Selection {}, noon(21))
  expect rows[..3] == expected[..3] and rows.size == 4
  expect Entry { ..rows[3], weight: expected[3].weight } == expected[3]
  expect 0 <= expected[3].weight - rows[3].weight < 750
}

test "a pick that's dated ahead weighs no more than a fresh one" {
  at = noon(each(1, 6, 13, 20))
  var picks = Picks.new()
  picks.pick("fi", "b", "", at)
  expect picks.rows(noon(0)) == "b/fi 1000" and picks.rows(at) == "b/fi 1000"
  expect shown(edit picks, "fi", [("a", 75), ("b", 50)], now: noon(0)) == "a b"
}

test "a habit with two picks that are dated ahead weighs no more than all its picks would fresh" {
  var picks = Picks.new()
  picks.repeat(64, "fi", "b", noon(0))
  for on_day in [14, 28, 42] { picks.pick("fi", "b", "", noon(on_day)) }
  expect 33000 <= picks.list(Selection {}, noon(14))[0].weight <= 67000
}
