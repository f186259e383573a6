// A leader that's behind keeps its place for a half-life.
import remembered_picks { Picks, Settings }
import ./helpers { day, reloaded, shown }

// Returns picks in which b leads at "fi".
fn led_by_b(settings: Settings = Settings {}) -> Picks {
  var picks = Picks.new(settings)
  expect shown(edit picks, "fi", [("b", 82)]) == "b"
  picks
}

// Shows a list in which b is behind, but within the margin.
fn Picks.close_list(edit self, now: Moment) -> Text {
  shown(edit self, "fi", [("a", 90), ("b", 82)], now: now)
}

test "a third result that's picked once a week comes first after five weeks" {
  var picks = Picks.new()
  for on_day in 0..=77 by 7 {
    expected = if on_day == 0 { "a c b" } else if on_day <= 28 { "a b c" } else { "b a c" }
    expect shown(edit picks, "fi", [("a", 90), ("c", 78), ("b", 65)], now: day(on_day)) == expected
    picks.pick("fi", "b", "", day(on_day))
  }
}

test "a leader gives way after a whole half-life behind, and the new one has no wait" {
  var picks = led_by_b()
  expect picks.close_list(day(1)) == "b a"
  picks = reloaded(picks)
  expect picks.close_list(day(15) - 1ms) == "b a"
  expect picks.close_list(day(15)) == "a b"
  expect shown(edit picks, "fi", [("a", 90), ("b", 95)], now: day(15)) == "a b"
}

test "a tie ends the wait, even one that's over" {
  tied_on = each(10, 15)
  var picks = led_by_b()
  expect picks.close_list(day(1)) == "b a"
  expect shown(edit picks, "fi", [("a", 82), ("b", 82)], now: day(tied_on)) == "b a"
  expect picks.close_list(day(15)) == "b a"
  expect picks.close_list(day(29)) == "a b"
}

test "an empty list, or one at another query or context, leaves the wait as it is" {
  var picks = led_by_b()
  expect picks.close_list(day(1)) == "b a"
  expect shown(edit picks, "fi", [], now: day(2)) == ""
  expect shown(edit picks, "f", [("b", 82)], now: day(2)) == "b"
  expect shown(edit picks, "fi", [("b", 82)], context: "ed", now: day(2)) == "b"
  expect picks.close_list(day(15)) == "a b"
}

test "a leader isn't behind another candidate with its own id" {
  var picks = led_by_b()
  expect shown(edit picks, "fi", [("b", 82), ("a", 90), ("b", 91)], now: day(1)) == "b a b"
  expect picks.close_list(day(15)) == "b a"
}

test "undo restores the wait with its leader, even after a save" {
  var picks = led_by_b()
  expect picks.close_list(day(1)) == "b a"
  picks.pick("fi", "b", "", day(2))
  expect picks.close_list(day(2)) == "b a"
  picks = reloaded(picks)
  expect picks.undo()
  expect picks.close_list(day(15)) == "a b"
}

test "a list that's dated before the start of the wait moves it back" {
  var picks = led_by_b()
  expect picks.close_list(day(1000)) == "b a"
  expect picks.close_list(day(1)) == "b a"
  expect picks.close_list(day(15)) == "a b"
}

test "the wait is the caller's half-life, rounded down to whole milliseconds" {
  var picks = led_by_b(Settings { half_life: 2999us })
  start = day(1) + 900us
  expect picks.close_list(start) == "b a"
  expect picks.close_list(start + 1999us) == "b a"
  expect picks.close_list(start + 2ms) == "a b"
}

// These two are under "Limits" in README.md.
test "forgetting an item doesn't end the wait that its pick began for another leader" {
  is_shown_again = each(false, true)
  pairs = [("a", 90), ("b", 75)]
  var picks = Picks.new()
  expect shown(edit picks, "fi", pairs) == "a b"
  picks.pick("fi", "b", "", day(0))
  expect shown(edit picks, "fi", pairs) == "a b"
  picks.forget("b")

  // Only a list in which a isn't behind ends it.
  if is_shown_again { expect shown(edit picks, "fi", pairs, now: day(1)) == "a b" }
  expected = if is_shown_again { "a c" } else { "c a" }
  expect shown(edit picks, "fi", [("a", 90), ("c", 95)], now: day(14)) == expected
}

test "undo doesn't end the wait that its pick began at another query" {
  pairs = [("a", 90), ("b", 82)]
  var picks = Picks.new()
  expect shown(edit picks, "f", pairs) == "a b"
  picks.pick("fi", "b", "", day(0))
  expect shown(edit picks, "f", pairs) == "a b"
  expect picks.undo()
  expect shown(edit picks, "f", [("a", 90), ("c", 95)], now: day(14)) == "c a"
}
