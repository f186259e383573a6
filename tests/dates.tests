// Picks that are reported late, or dated ahead.
import remembered_picks { Entry, Picks, Selection, Settings }
import ./helpers { day, listed, pick_times, shown }

// A half-life begins at this moment, on 14 January 2027.
fn midnight() -> Moment { day(7) - 12h }

test "a pick that's a second late joins its memory or takes it over, and a habit stays" {
  query = each("Fi", "fil")
  var picks = Picks.new(Settings { limit: 2 })
  pick_times(edit picks, 100, "z", "z", at: midnight())
  picks.pick("FI", "b", "", midnight())
  picks.pick(query, "b", "", midnight() - 1s)
  expect listed(picks, now: midnight()) == "z/z/z/ 100000, b/{query.lower_ascii()}/{query}/ 1999"
  expect picks.undo()
  expect listed(picks, now: midnight()) == "z/z/z/ 100000, b/fi/FI/ 1000"
}

test "a pick joins from the start of the half-life before, and no earlier" {
  var picks = Picks.new()
  picks.pick("fi", "b", "", midnight())
  picks.pick("fi", "b", "", midnight() - 24h * 14)
  expect listed(picks, now: midnight()) == "b/fi/fi/ 1500"
  picks.pick("fi", "b", "", midnight() - 24h * 14 - 1ms)
  expect listed(picks, now: midnight()) == "b/fi/fi/ 1500, b/fi/fi/ 499"
}

test "a pick joins until the end of the sixteenth half-life after, and no later" {
  var picks = Picks.new()
  picks.pick("FI", "b", "", day(0))
  var later = copy picks
  picks.pick("Fi", "b", "", day(230))
  expect listed(picks, now: day(230)) == "b/fi/Fi/ 1000"
  later.pick("Fi", "b", "", day(231))
  expect listed(later, now: day(231)) == "b/fi/Fi/ 1000, b/fi/FI/ 0"
}

// This is how far into a half-life a pick is.
type Minutes = Int where 0 <= it < 14 * 24 * 60
type Few = Int where 1 <= it <= 4

test "in a full memory, a pick from the half-life before leaves the rows that one on time would" (
  habits: [(Few, Minutes); 3],
  count: Few,
  latest: Minutes,
  late: Minutes,
) {
  var picks = Picks.new(Settings { limit: 4 })
  for n, (tens, minutes) in habits {
    pick_times(edit picks, 10 * tens, "z", "habit {n}", at: midnight() + 1m * minutes)
  }

  pick_times(edit picks, count, "fi", "b", at: midnight() + 1m * latest)
  query = each("fi", "f", "file", "go")
  context = each("", "ed")
  var on_time = copy picks
  on_time.pick(query, "b", context, midnight() + 1m * latest)
  picks.pick(query, "b", context, midnight() - 24h * 14 + 1m * late)

  // Only b's weight differs, by what the late pick has lost to fading.
  rows = picks.list(Selection {}, day(21))
  expected = on_time.list(Selection {}, day(21))
  expect rows[..3] == expected[..3] and rows.size == 4
  expect Entry { ..rows[3], weight: expected[3].weight } == expected[3]
  expect 0 <= expected[3].weight - rows[3].weight < 750
}

test "a pick that's dated ahead weighs no more than a fresh one" {
  at = day(each(1, 6, 13, 20))
  var picks = Picks.new()
  picks.pick("fi", "b", "", at)
  expect listed(picks) == "b/fi/fi/ 1000" and listed(picks, now: at) == "b/fi/fi/ 1000"
  expect shown(edit picks, "fi", [("a", 75), ("b", 50)]) == "a b"
}

test "a habit with two picks that are dated ahead weighs no more than all its picks would fresh" {
  var picks = Picks.new()
  pick_times(edit picks, 64, "fi", "b")
  for on_day in [14, 28, 42] { picks.pick("fi", "b", "", day(on_day)) }
  expect 33000 <= picks.list(Selection {}, day(14))[0].weight <= 67000
}

// These three are under "Limits" in README.md.
fn with_faded_habit() -> Picks {
  var picks = Picks.new()
  pick_times(edit picks, 64, "fi", "b", at: day(-140))
  expect listed(picks) == "b/fi/fi/ 62"
  picks
}

test "one pick that's dated ahead can add nearly two to a habit that has faded" {
  var picks = with_faded_habit()
  picks.pick("fi", "b", "", day(20))
  expect listed(picks) == "b/fi/fi/ 2011"
}

test "picks in two future half-lives can bring back all of a habit that has faded" {
  var picks = with_faded_habit()
  for on_day in [14, 28] { picks.pick("fi", "b", "", day(on_day)) }
  expect listed(picks) == "b/fi/fi/ 66000"
}

type HoursAgo = Int where 0 <= it <= 2000
type HoursAhead = Int where 1 <= it <= 1000

test "whenever it's reported, one pick that's dated ahead adds at most two" (
  before: List<HoursAgo>,
  ahead: HoursAhead,
  after: List<HoursAgo>,
  minutes: Minutes,
) {
  now = midnight() + 1m * minutes
  settings = Settings { limit: each(1, 1000) }
  var picks = Picks.new(settings), without = Picks.new(settings)
  for hours in before { picks.pick("fi", "b", "", now - 1h * hours) }
  picks.pick("fi", "b", "", now + 1h * ahead)
  for hours in after { picks.pick("fi", "b", "", now - 1h * hours) }
  for hours in before + after { without.pick("fi", "b", "", now - 1h * hours) }

  // Each row is rounded down by itself.
  rows = without.list(Selection {}, now)
  most = rows.sum(row => row.weight) + rows.size + 2000
  expect picks.list(Selection {}, now).sum(row => row.weight) <= most
}
