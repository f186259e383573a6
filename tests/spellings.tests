// Each memory gives its query as it was typed for its last pick.
import bytes
import remembered_picks { Picks, Selection }
import unicode
import ./helpers { day, is_saved, listed, picked_at, reloaded, runs_of_every_character, shown }

test "a query is listed with its capitals and its outer spaces" {
  var picks = picked_at([" README "])
  picks.pick("Straße", "c", "", day(0))
  picks.pick("  ", "d", "", day(0))
  expect listed(picks) == "b/readme/ README / 1000, c/strasse/Straße/ 1000, d//  / 1000"
}

test "spellings share a memory, which has the last one that was picked and not shown" {
  var picks = picked_at(["FI", "Fi"])
  picks.pick("fI", "a", "", day(0))
  expect listed(picks) == "b/fi/Fi/ 2000, a/fi/fI/ 1000"
  expect shown(edit picks, "FI ", [("a", 50), ("b", 50)]) == "b a"
  expect listed(picks) == "b/fi/Fi/ 2000, a/fi/fI/ 1000"
}

test "a query is listed with its own encoding of accents" {
  expect listed(picked_at(["Caf\u{e9}"])) == "b/cafe\u{301}/Caf\u{e9}/ 1000"
  expect listed(picked_at(["Caf\u{e9}", "CAFE\u{301}"])) == "b/cafe\u{301}/CAFE\u{301}/ 2000"
}

test "the pick that was reported last gives the spelling, even if it's dated earlier" {
  var picks = picked_at(["FI"])
  picks.pick("Fi", "b", "", day(0) - 1s)
  expect picks.list(Selection {}, day(0)).map(entry => entry.typed) == ["Fi"]
}

test "a pick that starts a second memory of its query leaves the first one's spelling" {
  var picks = picked_at(["FI"])
  picks.pick("Fi", "b", "", day(0) - 24h * 28)
  expect listed(picks) == "b/fi/FI/ 1000, b/fi/Fi/ 250"
}

test "undo brings back the spelling from before the pick, even after a save" {
  first = each("FI", "Fi", "fi")
  second = each("FI", "Fi", "fi")
  var picks = reloaded(picked_at([first, second]))
  expect listed(picks) == "b/fi/{second}/ 2000"
  expect picks.undo()
  expect listed(picks) == "b/fi/{first}/ 1000"
}

test "a memory that takes over another's picks has its own spelling, until it's undone" {
  var picks = picked_at(["File", "File", "FI"], limit: 1)
  expect listed(picks) == "b/fi/FI/ 3000"
  expect picks.undo()
  expect listed(picks) == "b/file/File/ 2000"
}

test "the order and selections go by the kept query" {
  var picks = picked_at(["Zoo", "apple"])
  expect listed(picks) == "b/apple/apple/ 1000, b/zoo/Zoo/ 1000"
  expect picks.erase(Selection { query: :exactly("ZOO") }) == 1
  expect listed(picks) == "b/apple/apple/ 1000"
}

test "memories that differ only in spelling are listed in the order that they were made" {
  first = each("FI", "fi")
  var picks = Picks.new()
  picks.pick(first, "b", "", day(0) - 24h * 9000)
  picks.pick("Fi", "b", "", day(0) - 24h * 8000)
  expect listed(picks) == "b/fi/{first}/ 0, b/fi/Fi/ 0"
}

test "no spelling of what's erased or forgotten stays in the save" {
  var picks = picked_at(["SECRET", "Secret"])
  expect is_saved(picks, "SECRET") and is_saved(picks, "Secret")
  if each(true, false) {
    picks.forget("b")
  } else {
    expect picks.erase(Selection { query: :exactly("secret") }) == 1
  }

  expect bytes.encode(picks) == bytes.encode(Picks.new())
}

test "a huge paste that's picked saves no more than its first 500 characters do" {
  start = "X".repeat(500)
  huge = each(start + "Y".repeat(1_000_000), " ".repeat(1_000_000) + start, start + " ".repeat(999))
  picks = picked_at([huge, huge])
  expect listed(picks) == "b/{start.lower_ascii()}/{start}/ 2000"
  expect bytes.encode(picks) == bytes.encode(picked_at([start, start]))
}

type StemLength = Int where 490 <= it <= 500

test "whatever is typed, a spelling is a start of it, with no more than the kept query has" (
  tail: Text,
  stem: StemLength?,
) {
  typed = "X".repeat(stem else 0) + tail
  entry = picked_at([typed]).list(Selection {}, day(0))[0]
  expect entry.typed.char_count() <= 500
  expect entry.typed == typed or unicode.trim(typed).starts_with(entry.typed)
  expect entry.query.starts_with(picked_at([entry.typed]).list(Selection {}, day(0))[0].query)
  if typed.char_count() <= 100 { expect entry.typed == typed }
}

test "every character is listed as it was typed" {
  for typed in runs_of_every_character() {
    expect picked_at([typed]).list(Selection {}, day(0))[0].typed == typed
  }
}
