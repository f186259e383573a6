import ./fading { one_pick }

// The half-life here is a day, so each day starts a period.
fn start_of(day: Int) -> Time { Time.of(Moment.epoch() + 24h * day, 24h) }

fn Memories.pick(edit self, query: Str, item: Str, on_day: Int, times: Int = 1) {
  for _ in 0..times {
    _ = @record(item, Prompt.of(query, ""), none, start_of(on_day))
  }
}

fn Memories.weight(self, query: Str, item: Str, on_day: Int) -> Int {
  @support(Prompt.of(query, ""), start_of(on_day)).get(item) else 0
}

fn Memories.items(self) -> List<Text> { @all.map(memory => memory.item).sorted() }

test "repeating a pick strengthens one memory" {
  var memories = Memories.new(9)
  memories.pick("fi", "find", on_day: 0, times: 4)
  memories.pick("fi", "find", on_day: 1)
  expect memories.all.size == 1 and memories.weight("fi", "find", on_day: 1) == 3 * one_pick
}

test "an item's support adds up its shares from related queries" {
  var memories = Memories.new(9)
  for query in ["f", "fil", "fin", "zoom"] { memories.pick(query, "find", on_day: 0) }
  expect memories.weight("fil", "find", on_day: 0) == one_pick + one_pick / 4
  expect memories.weight("fil", "file", on_day: 0) == 0
}

test "when it's full, a one-off goes before an older habit" {
  var memories = Memories.new(2)
  memories.pick("a", "habit", on_day: 0, times: 8)
  memories.pick("b", "one-off", on_day: 1)
  memories.pick("c", "new", on_day: 2)
  expect memories.items() == ["habit", "new"]
}

test "when it's full, a habit that has faded goes before a recent one-off" {
  var memories = Memories.new(2)
  memories.pick("b", "one-off", on_day: 5)
  memories.pick("a", "habit", on_day: 0, times: 8)
  memories.pick("c", "new", on_day: 5)
  expect memories.items() == ["new", "one-off"]
}

test "of memories that have faded to nothing, the oldest goes" {
  var memories = Memories.new(2)
  memories.pick("a", "old", on_day: 100)
  memories.pick("b", "older", on_day: 0)
  memories.pick("c", "new", on_day: 200)
  expect memories.items() == ["new", "old"]
}

test "a habit isn't discarded to keep a weaker memory of the item that's being picked" {
  var memories = Memories.new(2)
  memories.pick("f", "find", on_day: each(0, 380, 399, 400))
  memories.pick("z", "zoom", on_day: 400, times: 100)
  memories.pick("fi", "find", on_day: 400)
  expect memories.weight("z", "zoom", on_day: 400) == 100 * one_pick
}

test "if the weakest memory supports a pick, the new one takes over its picks" {
  var memories = Memories.new(2)
  memories.pick("fil", "find", on_day: 0, times: 8)
  memories.pick("z", "zoom", on_day: 0, times: 9)
  memories.pick("fi", "find", on_day: 0)
  expect memories.weight("fi", "find", on_day: 0) == 9 * one_pick
  expect memories.weight("z", "zoom", on_day: 0) == 9 * one_pick
}

test "a pick doesn't take over its item's picks from an unrelated query" {
  var memories = Memories.new(1)
  memories.pick("z", "find", on_day: 0, times: 8)
  memories.pick("fi", "find", on_day: 0)
  expect memories.weight("fi", "find", on_day: 0) == one_pick
}

// Taking it over would keep all 20 of those picks at full weight from today until their date.
test "a pick spares a memory that supports it and is dated later" {
  var memories = Memories.new(2)
  for day_ahead in [9000, 9001] { memories.pick("fi", "find", on_day: day_ahead, times: 10) }
  memories.pick("z", "zoom", on_day: 0)
  memories.pick("fi", "find", on_day: 0)
  expect memories.weight("fi", "find", on_day: 2) == one_pick / 4
}

test "a pick doesn't spare its item's later memory from an unrelated query" {
  var memories = Memories.new(2)
  memories.pick("q", "find", on_day: 9000)
  memories.pick("z", "zoom", on_day: 0)
  memories.pick("fi", "find", on_day: 0)
  expect memories.items() == ["find", "zoom"]
}

test "if every memory supports a pick, the new one takes over the weakest" {
  var memories = Memories.new(1)
  memories.pick("fil", "find", on_day: 0, times: 8)
  memories.pick("fi", "find", on_day: 0)
  expect memories.all.size == 1 and memories.weight("fi", "find", on_day: 0) == 9 * one_pick
}

test "a pick that's reported late counts from when it was made" {
  var memories = Memories.new(each(1, 9))
  memories.pick("fi", "find", on_day: 2)
  memories.pick("fi", "find", on_day: 0)
  expect memories.weight("fi", "find", on_day: 2) == one_pick + one_pick / 4
}

test "a pick that's dated years ahead doesn't spoil a habit, and is the first to go" {
  var memories = Memories.new(2)
  memories.pick("fi", "find", on_day: 0, times: 8)
  memories.pick("fi", "find", on_day: 9000, times: 20)
  memories.pick("z", "zoom", on_day: 1)
  expect memories.weight("fi", "find", on_day: 1) == 4 * one_pick
  expect memories.all.all(memory => memory.picks.period <= 1)
}

test "picks count today even if the only memory is dated years ahead" {
  var memories = Memories.new(1)
  memories.pick("fi", "find", on_day: 0, times: 4)
  memories.pick("fi", "find", on_day: 9000)
  memories.pick("fi", "find", on_day: 1, times: 6)
  expect memories.weight("fi", "find", on_day: 1) == 8 * one_pick
  expect memories.weight("fi", "find", on_day: 3) == 2 * one_pick
  expect memories.weight("fi", "find", on_day: 9000) == one_pick
}

test "however far ahead a pick is dated, it pushes out a one-off and not a habit" {
  var memories = Memories.new(2)
  memories.pick("a", "habit", on_day: 0, times: 8)
  memories.pick("b", "one-off", on_day: each(0, 1))
  memories.pick("c", "new", on_day: each(2, 15, 22, 24, 60, 9000))
  expect memories.items() == ["habit", "new"]
}

test "of memories that weigh the same, the oldest goes" {
  var memories = Memories.new(2)
  memories.pick("a", "old", on_day: 1)
  memories.pick("b", "older", on_day: 0, times: 2)
  memories.pick("c", "new", on_day: each(1, 200))
  expect memories.items() == ["new", "old"]
}

test "a habit isn't discarded for having a pick that's dated ahead" {
  var memories = Memories.new(2)
  memories.pick("a", "habit", on_day: 0, times: 8)
  memories.pick("a", "habit", on_day: each(1..=20))
  memories.pick("b", "one-off", on_day: 0)
  memories.pick("c", "new", on_day: 0)
  expect memories.items() == ["habit", "new"]
  expect memories.weight("a", "habit", on_day: 0) == 8 * one_pick
}

// These three are under "Limits" in README.md.
test "two picks that are dated ahead bring back a habit that had faded" {
  var memories = Memories.new(9)
  memories.pick("fi", "find", on_day: 0, times: 64)
  memories.pick("fi", "find", on_day: 16)
  memories.pick("fi", "find", on_day: 25)
  expect memories.weight("fi", "find", on_day: 17) == (one_pick + one_pick / 1024) / 2
  memories.pick("fi", "find", on_day: 30)
  expect memories.weight("fi", "find", on_day: 17) == 64 * one_pick
}

test "a pick that's reported half-lives late discards what weighed least by its own date" {
  var memories = Memories.new(2)
  memories.pick("a", "one-off", on_day: 0)
  memories.pick("b", "habit", on_day: 5, times: 8)
  memories.pick("c", "late", on_day: 0)
  expect memories.items() == ["late", "one-off"]
}

test "new habits push each other out until an old one weighs no more than a pick" {
  var memories = Memories.new(2)
  memories.pick("a", "old", on_day: 0, times: 4)
  for on_day in 0..=2 {
    for _ in 0..9 {
      memories.pick("b", "first", on_day)
      memories.pick("c", "second", on_day)
    }

    expect memories.items() == if on_day < 2 { ["old", "second"] } else { ["first", "second"] }
  }
}
