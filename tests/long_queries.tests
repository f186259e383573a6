// Only the first 500 characters of a query count, or are kept.
import bytes
import remembered_picks { Picks }
import ./helpers { day, pick_times, picked_at, shown, xs }

test "a huge paste and 29 backspaces save no more than their first 500 characters do" {
  var pasted = Picks.new(), typed = Picks.new()
  for erased in 0..30 {
    _ = shown(edit pasted, xs(1_000_000 - erased), [("a", 90), ("b", 82)])
  }

  _ = shown(edit typed, xs(500), [("a", 90), ("b", 82)])
  expect bytes.encode(pasted).size < 1000
  expect bytes.encode(pasted) == bytes.encode(typed)
}

test "picks tell queries apart by their 500th character, but not by their 501st" {
  var same = picked_at([xs(500) + "1", xs(500) + "2"])
  expect same.memory_count() == 1
  expect shown(edit same, xs(500) + "3", [("a", 90), ("b", 65)]) == "b a"

  var different = picked_at([xs(499) + "1", xs(499) + "2"])
  expect different.memory_count() == 2
  expect shown(edit different, xs(499) + "3", [("a", 90), ("b", 65)]) == "a b"
}

test "queries with the same first 500 characters have one leader" {
  var picks = Picks.new()
  expect shown(edit picks, xs(500) + "1", [("a", 50)]) == "a"
  expect shown(edit picks, xs(500) + "2", [("a", 50), ("b", 60)]) == "a b"
  expect shown(edit picks, xs(500) + "2", [("a", 50), ("b", 61)]) == "b a"
}

test "whitespace doesn't count before a query, or where the cut leaves it at the end" {
  expect picked_at([" ".repeat(600) + "FI", "fi"]).memory_count() == 1
  expect picked_at([xs(499) + " tail", xs(499)]).memory_count() == 1
}

test "the cut counts characters and not bytes, and an accent is one of its own" {
  expect picked_at(["É".repeat(250) + "1", "é".repeat(250) + "2"]).memory_count() == 1
  expect picked_at(["É".repeat(249) + "1", "é".repeat(249) + "2"]).memory_count() == 2
  expect picked_at(["я".repeat(499) + "1", "я".repeat(499) + "2"]).memory_count() == 2
}

test "a prefix's share goes by the length that was kept" {
  var picks = Picks.new()
  pick_times(edit picks, 40, xs(1_000_000), "b")
  expect shown(edit picks, xs(99), [("a", 39), ("b", 0), ("c", 41)]) == "c b a"
}

test "ids and contexts are kept whole" {
  var picks = Picks.new()
  for last in ["1", "2"] { picks.pick("q", xs(500) + last, "", day(0)) }
  for last in ["1", "2"] { picks.pick("q", "b", xs(500) + last, day(0)) }
  expect picks.memory_count() == 4
}
