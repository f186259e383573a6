// Ranking, leading and forgetting. The other calls are tested in tests/.
import ./tests/helpers { commands, day, pick_times, scored, shown }

test "with no picks, candidates go by score, and those that tie keep their order" {
  var picks = Picks.new()
  candidates = scored([("b", 1), ("c", 2), ("a", 1), ("d", -3)])
  expect picks.rerank("", candidates, "", day(0))
    == scored([("c", 2), ("b", 1), ("a", 1), ("d", -3)])
  expect picks.rerank("", [], "", day(0)).is_empty()
}

test "the third result rises as it's picked" {
  var picks = Picks.new()
  expect shown(edit picks, "fi", commands) == "file filter find"
  pick_times(edit picks, 1, "fi", "find")
  expect shown(edit picks, "fi", commands) == "file find filter"
  pick_times(edit picks, 3, "fi", "find")
  expect shown(edit picks, "fi", commands) == "find file filter"
  expect picks.memory_count() == 1
}

test "a habit carries over to shorter and longer queries, and to no others" {
  var picks = Picks.new()
  pick_times(edit picks, 9, "fi", "find")
  expect shown(edit picks, each("f", "FIN"), commands) == "find file filter"
  expect shown(edit picks, "", commands) == "file find filter"
  expect shown(edit picks, each("i", "fo"), commands) == "file filter find"
}

test "each context prefers its own habit, and a new one borrows from the others" {
  var picks = Picks.new()
  pick_times(edit picks, 9, "fi", "find", context: "editor")
  pick_times(edit picks, 4, "fi", "filter", context: "table")
  expect shown(edit picks, "fi", commands, context: "editor") == "find filter file"
  expect shown(edit picks, "fi", commands, context: "table") == "filter find file"
  expect shown(edit picks, "fi", commands, context: "chart") == "filter find file"
}

test "a new habit replaces an old one, and both fade in the end" {
  var picks = Picks.new()
  pick_times(edit picks, 40, "fi", "find")
  pick_times(edit picks, 3, "fi", "filter", at: day(56))
  expect shown(edit picks, "fi", commands, now: day(56)) == "filter find file"

  // With both habits gone, "file" is ahead by just the margin, so it takes one more point to lead.
  expect shown(edit picks, "fi", commands, now: day(400)) == "filter file find"
  expect picks.rerank("fi", scored([("filter", 80), ("file", 91)]), "", day(400))[0].id == "file"
}

test "a picked item that isn't a candidate doesn't appear" {
  var picks = Picks.new()
  pick_times(edit picks, 9, "fi", "finish")
  expect shown(edit picks, "fi", commands) == "file filter find"
}

test "ids are compared exactly, for credit, for the lead and for forgetting" {
  other = each("Café", " café", "cafe\u{301}", "caf", "")
  var picks = Picks.new()
  pick_times(edit picks, 1, "q", "café")
  expect picks.first_of("q", [("café", 50)]) == "café"
  expect picks.first_of("q", [(other, 50), ("a", 51)]) == "a"
  picks.forget(other)
  expect picks.memory_count() == 1
}

test "candidates that share an id all come back, and all rise" {
  var picks = Picks.new()
  pick_times(edit picks, 1, "", "a")
  expect picks.rerank("", scored([("a", 1), ("b", 9), ("a", 2), ("a", 1)]), "", day(0))
    == scored([("a", 2), ("a", 1), ("a", 1), ("b", 9)])
}

test "the greatest and least scores and points don't overflow" {
  most = Int.max_value()
  least = Int.min_value()
  var picks = Picks.new(Settings { pick_points: most })
  pick_times(edit picks, 9, "", "low")
  expect picks.rerank("", scored([("high", most), ("low", least)]), "", day(0))
    == scored([("low", least), ("high", most)])
}

fn Picks.first_of(edit self, query: Str, pairs: [(Str, Int)], context: Str = "") -> Text {
  @rerank(query, scored(pairs), context, day(0))[0].id
}

test "the leader holds until it's beaten by more than the margin, and then the new one holds" {
  var picks = Picks.new()
  expect picks.first_of("q", [("a", 50), ("b", 49)]) == "a"
  expect picks.first_of("q", [("a", 50), ("b", 60)]) == "a"
  expect picks.first_of("q", [("a", 50), ("b", 61)]) == "b"
  expect picks.first_of("q", [("a", 50), ("b", 49)]) == "b"
}

test "the default settings are those in the README" {
  expect Picks.new()
    == Picks.new(Settings { limit: 1000, half_life: 336h, pick_points: 20, lead_margin: 10 })
}

test "the leader holds by exactly the caller's margin" {
  lead_margin = each(0, 1, 9, 11, 1_000_000_000_000)
  var picks = Picks.new(Settings { lead_margin })
  expect picks.first_of("q", [("a", 0)]) == "a"
  expect picks.first_of("q", [("b", lead_margin), ("a", 0)]) == "a"
  expect picks.first_of("q", [("b", lead_margin + 1), ("a", 0)]) == "b"
}

// Whether the picks of "b" at "q" are worth exactly these points. Only a tie leaves it in between.
fn Picks.is_worth(edit self, points: Int, now: Moment) -> Bool {
  tied = scored([("top", Int.max_value()), ("a", points), ("b", 0), ("c", points)])
  @rerank("q", tied, "", now) == tied
}

test "picks are worth the caller's points times their square root" {
  pick_points = each(0, 1, 19, 21, 1_000_000_000_000)
  root = each(1, 2, 3, 100)
  var picks = Picks.new(Settings { pick_points })
  pick_times(edit picks, root * root, "q", "b")
  expect picks.is_worth(root * pick_points, day(0))
}

test "two new habits both grow when the memory is full of one-offs from a moment ago" {
  var picks = Picks.new(Settings { limit: 5 })
  for n in 0..5 { pick_times(edit picks, 1, "once", "one-off {n}") }
  for n in 1..=16 {
    picks.pick("q", "b", "", day(0) + 1s * n)
    picks.pick("z", "zoom", "", day(0) + 1s * n)
  }

  expect picks.is_worth(80, day(0) + 16s)
}

test "picks fade by the caller's half-life" {
  half_life = each(1ms, 1500ms, 1h, 24h * 3650)
  var picks = Picks.new(Settings { half_life })
  pick_times(edit picks, 4, "q", "b")
  expect picks.is_worth(20, day(0) + half_life * 2)
  expect picks.is_worth(10, day(0) + half_life * 4)
}

test "a half-life is rounded down to whole milliseconds" {
  var picks = Picks.new(Settings { half_life: 1999us })
  pick_times(edit picks, 4, "q", "b")
  expect picks.is_worth(20, day(0) + 2ms)
}

test "picks that are dated in the future fade with their distance from now" {
  var picks = Picks.new(Settings { half_life: 1h })
  pick_times(edit picks, 4, "q", "b")
  expect picks.is_worth(40, day(0) - 1h)
  expect picks.is_worth(20, day(0) - 3h)
  expect picks.is_worth(10, day(0) - 5h)
}

test "picks that are dated ahead don't lower their item today" {
  var picks = Picks.new()
  pick_times(edit picks, 20, "q", "b")
  expect picks.first_of("q", [("a", 100), ("b", 50)]) == "b"
  days_ahead = each(1..=300)
  for step in 1..=4 {
    pick_times(edit picks, 1, "q", "b", at: day(step * days_ahead))
    expect picks.first_of("q", [("a", 100), ("b", 50)]) == "b"
  }
}

// This is where a pick and a steady leader conflict. See "Limits" in README.md.
test "a pick that discards a challenger's memory keeps the old leader above its item" {
  var picks = Picks.new(Settings { limit: 1, pick_points: 4 })
  expect picks.first_of("q", [("leader", 50)]) == "leader"
  pick_times(edit picks, 1, "q", "challenger")
  var unpicked = copy picks
  pick_times(edit picks, 1, "q", "item")

  candidates = scored([("leader", 50), ("challenger", 58), ("item", 52)])
  expect unpicked.rerank("q", candidates, "", day(0))[1].id == "item"
  expect picks.rerank("q", candidates, "", day(0)) == candidates
}

test "picking two items in turn doesn't swap them back and forth" {
  var picks = Picks.new()
  pick_times(edit picks, 1, "q", "b")
  for item in ["a", "a", "b", "b", "a", "a", "b", "b"] {
    expect picks.first_of("q", [("a", 50), ("b", 50)]) == "b"
    pick_times(edit picks, 1, "q", item)
  }
}

test "a leader that's beaten goes where its score puts it" {
  var picks = Picks.new()
  expect picks.first_of("q", [("a", 50)]) == "a"
  expect picks.rerank("q", scored([("a", 50), ("b", 51), ("c", 70)]), "", day(0))
    == scored([("c", 70), ("b", 51), ("a", 50)])
}

test "each query and context has its own leader" {
  var picks = Picks.new()
  expect picks.first_of("q", [("a", 50)]) == "a"
  expect picks.first_of("qu", [("a", 50), ("b", 51)]) == "b"
  expect picks.first_of("q", [("a", 50), ("b", 51)], context: "elsewhere") == "b"
  expect picks.first_of("Q", [("a", 50), ("b", 51)]) == "a"
}

test "a leader keeps its place through an empty list, but not through one that it's missing from" {
  var picks = Picks.new()
  expect picks.first_of("q", [("a", 50)]) == "a"
  expect picks.rerank("q", [], "", day(0)).is_empty()
  expect picks.first_of("q", [("a", 50), ("b", 51)]) == "a"
  expect picks.first_of("q", [("b", 51)]) == "b"
  expect picks.first_of("q", [("a", 52), ("b", 51)]) == "b"
}

test "past the limit, the leader that was shown longest ago is dropped" {
  var picks = Picks.new(Settings { limit: 2 })
  for query in ["x", "y", "x", "z"] { expect picks.first_of(query, [("a", 50)]) == "a" }
  expect picks.first_of("x", [("a", 50), ("b", 51)]) == "a"
  expect picks.first_of("y", [("a", 50), ("b", 51)]) == "b"
}

test "a forgotten item loses its credit everywhere, and the others keep theirs" {
  var picks = Picks.new()
  pick_times(edit picks, 9, "fi", "find")
  pick_times(edit picks, 9, "f", "find", context: "editor")
  pick_times(edit picks, 4, "fi", "filter")
  picks.forget("find")
  expect picks.memory_count() == 1
  expect shown(edit picks, "fi", commands) == "filter file find"
  expect shown(edit picks, "f", commands, context: "editor") == "filter file find"
}

test "a forgotten item loses its lead, and other leaders keep theirs" {
  var picks = Picks.new()
  pick_times(edit picks, 1, "q", "b")
  expect picks.first_of("q", [("a", 51), ("b", 50)]) == "b"
  expect picks.first_of("z", [("c", 50)]) == "c"
  picks.forget("b")
  expect picks.first_of("q", [("a", 51), ("b", 50)]) == "a"
  expect picks.first_of("z", [("a", 51), ("c", 50)]) == "c"
}

// These two are where forgetting differs from never picking. See "Limits" in README.md.
test "forgetting doesn't hand the lead back to the leader that was overtaken" {
  var picks = Picks.new()
  expect picks.first_of("q", [("a", 50), ("b", 45)]) == "a"
  pick_times(edit picks, 1, "q", "b")
  expect picks.first_of("q", [("a", 50), ("b", 45)]) == "b"
  picks.forget("b")
  expect picks.first_of("q", [("a", 50), ("b", 45), ("c", 51)]) == "c"
}

test "forgetting doesn't take the lead from the item's successor" {
  var picks = Picks.new()
  expect picks.first_of("q", [("a", 50), ("b", 45)]) == "a"
  pick_times(edit picks, 1, "q", "b")
  expect picks.first_of("q", [("a", 50), ("b", 45)]) == "b"
  expect picks.first_of("q", [("a", 50), ("c", 51)]) == "c"
  picks.forget("b")
  expect picks.first_of("q", [("a", 52), ("c", 51)]) == "c"
}

test "forgetting the only item leaves no trace of it" {
  var picks = Picks.new()
  pick_times(edit picks, 9, "fi", "find")
  expect shown(edit picks, "fi", commands) == "find file filter"
  picks.forget("find")
  expect picks == Picks.new()
}
