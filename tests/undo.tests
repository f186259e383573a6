// Taking back the pick that was reported last.
import bytes
import remembered_picks { Picks, Selection, Settings }
import ./helpers { day, is_saved, lead, listed, picked_at, reloaded, shown }

test "undo takes back a pick and the leads that it won, even after a save" {
  pairs = [("a", 50), ("c", 55), ("b", 45)]
  var picks = Picks.new()
  lead(edit picks, "fi", "a")
  lead(edit picks, "go", "b")
  expect shown(edit picks, "fi", pairs) == "a c b"
  picks.pick("fi", "b", "", day(0))
  for query in ["fi", "f"] { expect shown(edit picks, query, pairs) == "b c a" }
  lead(edit picks, "x", "a")

  picks = reloaded(picks)
  expect picks.undo()
  expect picks.memory_count() == 0
  expect shown(edit picks, "fi", pairs) == "a c b"
  expect shown(edit picks, "f", pairs) == "c a b"
  expect shown(edit picks, "go", pairs) == "b c a"
  expect shown(edit picks, "x", pairs) == "a c b"

  saved = bytes.encode(picks)
  expect not picks.undo()
  expect bytes.encode(picks) == saved
}

test "undo brings back a memory and a leader that were dropped to make room" {
  pairs = [("a", 40), ("c", 55), ("b", 0)]
  var picks = Picks.new(Settings { limit: 1 })
  picks.pick("fi", "a", "", day(0))
  expect shown(edit picks, "fi", pairs) == "a c b"
  picks.pick("fi", "b", "", day(0))
  for query in ["fi", "go"] { expect shown(edit picks, query, pairs) == "c a b" }
  expect picks.undo()
  expect listed(picks) == "a/fi/fi/ 1000"
  expect shown(edit picks, "fi", pairs) == "a c b"
}

test "undo gives back the picks that were taken over" {
  var picks = picked_at(["file", "file", "fi"], limit: 1)
  expect listed(picks) == "b/fi/fi/ 3000"
  expect picks.undo()
  expect listed(picks) == "b/file/file/ 2000"
}

test "a memory that comes back has its old place in the order of discarding" {
  var picks = Picks.new(Settings { limit: 2 })
  for (query, item) in [("p", "a"), ("q", "b"), ("r", "c")] { picks.pick(query, item, "", day(0)) }
  expect picks.undo()
  picks.pick("s", "d", "", day(0))
  expect listed(picks) == "b/q/q/ 1000, d/s/s/ 1000"
}

test "the pick that was reported last is undone, whatever its date, and no other is" {
  var picks = Picks.new(Settings { limit: each(1, 2, 9) })
  picks.pick("go", "a", "", day(0))
  for on_day in [0, 20] { picks.pick("fi", "b", "", day(on_day)) }
  var before = copy picks
  before.forget("nothing")
  picks.pick(each("fi", "f"), each("a", "b"), "", day(each(-9000, 0, 20, 40, 9000)))
  expect picks.undo()
  expect not picks.undo()
  expect bytes.encode(picks) == bytes.encode(before)
}

fn with_discarded_secret() -> Picks {
  var picks = Picks.new(Settings { limit: 1 })
  picks.pick("secret", "a", "", day(0))
  picks.pick("go", "b", "", day(0))
  picks
}

test "a memory that's kept for undo isn't counted, listed or ranked" {
  var picks = with_discarded_secret()
  expect is_saved(picks, "secret")
  expect picks.memory_count() == 1 and listed(picks) == "b/go/go/ 1000"
  expect shown(edit picks, "secret", [("c", 50), ("a", 50)]) == "c a"
}

test "any forget ends the chance to undo, and what was kept for it leaves the save" {
  var picks = with_discarded_secret()
  picks.forget(each("a", "nothing"))
  expect not is_saved(picks, "secret")
  expect not picks.undo()
  expect listed(picks) == "b/go/go/ 1000"
}

test "any erase ends the chance to undo, and what was kept for it leaves the save" {
  var picks = with_discarded_secret()
  expect picks.erase(Selection { query: :exactly(each("secret", "nothing")) }) == 0
  expect not is_saved(picks, "secret")
  expect not picks.undo()
  expect listed(picks) == "b/go/go/ 1000"
}

test "what was kept for undo leaves the save at the next pick" {
  var picks = with_discarded_secret()
  picks.pick("go", each("b", "c"), "", day(0))
  expect not is_saved(picks, "secret")
}

test "an old lead survives undo if it was shown again, but not if it was lost and won back" {
  var picks = Picks.new()
  for query in ["held", "lost"] { lead(edit picks, query, "b") }
  picks.pick("fi", "b", "", day(0))
  expect shown(edit picks, "held", []) == ""
  lead(edit picks, "lost", "a")
  for query in ["held", "lost", "lost"] { lead(edit picks, query, "b") }
  expect picks.undo()
  expect shown(edit picks, "held", [("a", 55), ("b", 50)]) == "b a"
  expect shown(edit picks, "lost", [("a", 55), ("b", 50)]) == "a b"
}

test "a lead that was dropped to make room is broken" {
  var picks = Picks.new(Settings { limit: 1 })
  lead(edit picks, "go", "b")
  picks.pick("fi", "b", "", day(0))
  for query in ["x", "go"] { lead(edit picks, query, "b") }
  expect picks.undo()
  expect shown(edit picks, "go", [("a", 55), ("b", 50)]) == "a b"
}

test "the leads that undo takes make room for the old leader, which counts as just shown" {
  var picks = Picks.new(Settings { limit: 2 }), expected = Picks.new(Settings { limit: 2 })
  lead(edit picks, "fi", "a")
  picks.pick("fi", "b", "", day(0))
  lead(edit picks, "x", "c")
  if each(true, false) { lead(edit picks, "f", "b") }
  expect picks.undo()
  lead(edit expected, "x", "c")
  lead(edit expected, "fi", "a")
  expect picks == expected
}

test "a query that's shown after a pick leaves the save with its leader" {
  var picks = Picks.new(Settings { limit: 1 })
  picks.pick("fi", "b", "", day(0))
  for query in ["secret", "go"] { lead(edit picks, query, "b") }
  expect not is_saved(picks, "secret")
}
