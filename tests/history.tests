// Listing and erasing what's remembered.
import bytes
import remembered_picks { Entry, Picks, QueryMatch, Selection, Settings }
import ./helpers {
  day, is_saved, lead, listed, pick_times, picked_at, runs_of_every_character, shown, xs,
}

fn with_five_memories() -> Picks {
  var picks = Picks.new()
  pick_times(edit picks, 3, " FI", "b")
  pick_times(edit picks, 2, "file", "b", context: "ed")
  picks.pick("go", "b", "", day(0))
  picks.pick("fi", "a", "", day(0))
  picks.pick("", "b", "", day(0))
  picks
}

test "the heaviest is listed first, and those that have faded to nothing are listed too" {
  expect listed(with_five_memories())
    == "b/fi/ FI/ 3000, b/file/file/ed 2000, a/fi/fi/ 1000, b/// 1000, b/go/go/ 1000"
  expect listed(with_five_memories(), now: day(14))
    == "b/fi/ FI/ 1500, b/file/file/ed 1000, a/fi/fi/ 500, b/// 500, b/go/go/ 500"
  expect listed(with_five_memories(), now: day(280))
    == "a/fi/fi/ 0, b/// 0, b/fi/ FI/ 0, b/file/file/ed 0, b/go/go/ 0"
}

test "all that a selection gives has to match" {
  picks = with_five_memories()
  expect listed(picks, Selection { query: :exactly("Fi") }) == "b/fi/ FI/ 3000, a/fi/fi/ 1000"
  expect listed(picks, Selection { query: :starting_with("fi") })
    == "b/fi/ FI/ 3000, b/file/file/ed 2000, a/fi/fi/ 1000"
  expect listed(picks, Selection { item: "b", query: :related_to("fi") })
    == "b/fi/ FI/ 3000, b/file/file/ed 2000, b/// 1000"
  expect listed(picks, Selection { item: "B" }) == ""
  expect listed(picks, Selection { context: each("ED", "e", " ed") }) == ""
}

test "the empty query, context and item are values like any other" {
  expect listed(with_five_memories(), Selection { query: :exactly("") }) == "b/// 1000"
  expect listed(with_five_memories(), Selection { context: "" })
    == "b/fi/ FI/ 3000, a/fi/fi/ 1000, b/// 1000, b/go/go/ 1000"
  expect listed(with_five_memories(), Selection { item: "" }) == ""
}

test "equal weights go by item, query and context, in code point order" {
  texts = ["", "1", "10", "9", "z", "я", "\u{fffd}", "😀"]
  entries = texts.flat_map(item => texts.flat_map(query => {
    texts.map(context => Entry { item, query, typed: query, context, weight: 1000 })
  }))

  var picks = Picks.new()
  for entry in reverse entries { picks.pick(entry.query, entry.item, entry.context, day(0)) }
  expect picks.list(Selection {}, day(0)) == entries
}

test "memories of one item, query and context are listed one by one, even from the future" {
  var picks = Picks.new()
  for on_day in [42, 0, -56] { picks.pick("fi", "b", "", day(on_day)) }
  expect listed(picks) == "b/fi/fi/ 1000, b/fi/fi/ 383, b/fi/fi/ 62"
}

test "a selection's query is cut like a typed one, and related ones needn't share any credit" {
  long = xs(500)
  var picks = Picks.new()
  picks.pick(long + "1", "b", "", day(0))
  query: QueryMatch = each(:exactly(long + "2"), :starting_with(long + "2"), :related_to(" "))
  expect listed(picks, Selection { query }) == "b/{long}/{long}/ 1000"
}

// A listed query is folded a second time when it's given back, and that mustn't change it.
fn expect_to_select_itself(typed: Str, item: Str, context: Str) {
  var picks = Picks.new()
  picks.pick(typed, item, context, day(0))
  entry = picks.list(Selection {}, day(0))[0]
  kept = entry.query
  for query in [QueryMatch.exactly(kept), :starting_with(kept), :related_to(kept)] {
    selection = Selection { item: entry.item, context: entry.context, query }
    expect picks.list(selection, day(0)) == [entry]
  }
}

type StemLength = Int where 495 <= it <= 500

test "what's listed selects its own memory" (
  typed: Text,
  item: Text,
  context: Text,
  stem: StemLength,
) {
  expect_to_select_itself(typed, item, context)
  for tail in [typed[..], "ẞİ ᾷ\u{323}", " \u{301}ệ\u{2000}한"] {
    expect_to_select_itself(xs(stem) + tail, item, context)
  }
}

test "what's listed selects its own memory, for every character" {
  for typed in runs_of_every_character() { expect_to_select_itself(typed, "b", "") }
}

test "erasing at related queries stops a suggestion here, and leaves it elsewhere" {
  var picks = with_five_memories()
  pairs = [("c", 60), ("b", 55)]
  expect shown(edit picks, "fi", pairs) == "b c"
  expect picks.erase(Selection { item: "b", query: :exactly("fi") }) == 1
  expect shown(edit picks, "fi", pairs) == "b c"
  expect picks.erase(Selection { item: "b", query: :related_to("fi") }) == 2
  expect shown(edit picks, "fi", pairs) == "c b"
  expect shown(edit picks, "go", pairs) == "b c"
  expect picks.erase(Selection {}) == 2
  expect bytes.encode(picks) == bytes.encode(Picks.new())
}

test "a selection's outer whitespace is dropped" {
  var picks = picked_at(["git log", "github", "go"])
  expect picks.erase(Selection { query: :starting_with("git ") }) == 2
  expect listed(picks) == "b/go/go/ 1000"
  expect picks.erase(Selection { query: :starting_with(" ") }) == 1
}

test "a secret that was only typed is erased, and its shorter prefixes stay" {
  var picks = Picks.new(), without = Picks.new()
  for query in ["se", "sec", "secret"] { lead(edit picks, query, "a") }
  lead(edit without, "se", "a")
  expect listed(picks) == "" and is_saved(picks, "secret")
  expect picks.erase(Selection { query: :starting_with("sec") }) == 0
  expect bytes.encode(picks) == bytes.encode(without)
  expect shown(edit picks, "secret", [("a", 50), ("b", 55)]) == "b a"
  expect shown(edit picks, "se", [("a", 50), ("b", 55)]) == "a b"
}

test "a leader is erased only if its item, query and context all match" {
  var picks = Picks.new()
  lead(edit picks, "fil", "b", "ed")
  lead(edit picks, "go", "a", "ed")
  lead(edit picks, "fi", "a")
  others = copy picks
  lead(edit picks, "fi", "a", "ed")
  expect picks.erase(Selection { item: "a", context: "ed", query: :starting_with("f") }) == 0
  expect picks == others
}

// b was picked at "hunter2", where a leads, as it does at the other queries.
fn with_picked_secret() -> Picks {
  var picks = Picks.new()
  for (query, context) in [("h", ""), ("hunter", ""), ("hunter2", ""), ("go", ""), ("h", "ed")] {
    expect shown(edit picks, query, [("a", 90), ("b", 80)], context) == "a b"
  }

  picks.pick("hunter2", "b", "", day(0))
  picks
}

// b is ahead by less than the margin, so a only comes first where it's the leader.
fn Picks.is_led_by_a(edit self, query: Str, context: Str = "") -> Bool {
  shown(edit self, query, [("a", 50), ("b", 55)], context) == "a b"
}

test "erasing a row takes the leaders at its query and each start of it, in its context" {
  var picks = with_picked_secret()
  lead(edit picks, "", "a")
  expect picks.erase(Selection { item: "b", query: :exactly("hunter2"), context: "" }) == 1
  expect not is_saved(picks, "hunter")
  expect not picks.is_led_by_a("h") and not picks.is_led_by_a("")
  expect picks.is_led_by_a("go") and picks.is_led_by_a("h", context: "ed")
}

test "erasing rows in several contexts takes the leaders on the way to each, in its own" {
  var picks = Picks.new()
  places = [("f", ""), ("f", "ed"), ("f", "sh"), ("fil", "ed"), ("fo", "")]
  for (query, context) in places { lead(edit picks, query, "a", context) }
  picks.pick("file", "c", "", day(0))
  picks.pick("fig", "c", "ed", day(0))
  expect picks.erase(Selection { item: "c", query: :starting_with("fi") }) == 2
  expect not picks.is_led_by_a("f") and not picks.is_led_by_a("f", "ed")
  expect picks.is_led_by_a("f", "sh") and picks.is_led_by_a("fil", "ed") and picks.is_led_by_a("fo")
}

test "forgetting, or erasing with no query, leaves other items' leaders" {
  var picks = with_picked_secret()
  if each(true, false) {
    picks.forget("b")
  } else {
    expect picks.erase(Selection { item: "b", context: "" }) == 1
  }

  expect picks.is_led_by_a("h") and picks.is_led_by_a("go") and picks.is_led_by_a("h", "ed")
}

test "other things that were typed on the way to an erased row stay" {
  var picks = with_picked_secret()
  for query in ["hunter3", "hunter22"] { lead(edit picks, query, "a") }
  expect picks.erase(Selection { item: "b", query: :exactly("hunter2") }) == 1
  expect picks.is_led_by_a("hunter3") and picks.is_led_by_a("hunter22")
}

test "whatever led as its query was typed, erasing the only row leaves nothing in the save" (
  typed: Text,
  item: Text,
  context: Text,
  leaders: [Text; 3],
) {
  var picks = Picks.new()
  picks.pick(typed, item, context, day(0))
  row = picks.list(Selection {}, day(0))[0]
  for length in 0..=row.query.char_count() {
    lead(edit picks, row.query.first_chars(length), leaders[length % 3], context)
  }

  query: QueryMatch = each(:exactly(typed), :starting_with(typed), :related_to(typed))
  expect picks.erase(Selection { item, query, context }) == 1
  expect bytes.encode(picks) == bytes.encode(Picks.new())
}

test "erasing a habit takes the lead that it won at a shorter query" {
  pairs = [("a", 90), ("b", 82)]
  var picks = Picks.new()
  pick_times(edit picks, 4, "file", "b")
  expect shown(edit picks, "fi", pairs) == "b a"
  expect picks.erase(Selection { item: "b", query: :exactly("file") }) == 1
  expect shown(edit picks, "fi", pairs) == "a b"
}

test "picks that a memory took over are its own" {
  var picks = picked_at(["file", "file", "fi"], limit: 1)
  expect picks.erase(Selection { query: :exactly("file") }) == 0
  expect listed(picks) == "b/fi/fi/ 3000" and not is_saved(picks, "file")
  expect picks.erase(Selection { query: :exactly("fi") }) == 1
  expect listed(picks) == ""
}

test "picks that were taken over aren't erased with the context that they came from" {
  var picks = Picks.new(Settings { limit: 1 })
  pick_times(edit picks, 9, "file", "b", context: "ed")
  picks.pick("", "b", "sh", day(0))
  expect picks.erase(Selection { context: "ed" }) == 0
  expect listed(picks) == "b///sh 10000"
}

test "erasing everything keeps the settings" {
  settings = Settings { limit: 7, half_life: 1h, pick_points: 30, lead_margin: 2 }
  var picks = Picks.new(settings)
  picks.pick("fi", "b", "", day(0))
  lead(edit picks, "go", "a")
  expect picks.erase(Selection {}) == 1
  expect bytes.encode(picks) == bytes.encode(Picks.new(settings))
}
