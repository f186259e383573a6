import ./tests/helpers { xs }

fn share(a: Str, b: Str) -> Int { Prompt.of(a, "").share_with(Prompt.of(b, "")) }

test share {
  "fi", "fi"    => 1000
  "", ""        => 1000
  "fi", "fil"   => 375
  "fi", "file"  => 300
  "file", "fi"  => 300
  "", "file"    => 100
  "fil", "fin"  => 0
  "ile", "file" => 0
}

test "case, outer spaces and the encoding of accents don't matter" {
  expect share(" Git ", "git") == full_share
  expect share("CAFÉ", "cafe\u{301}") == full_share
  expect share("\u{a0}straße\u{3000}", "STRASSE") == full_share
  expect share("ΟΣ", "οσα") == share("fi", "fil")
}

test "inner spaces, punctuation and the 500th character all matter" {
  expect share("git log", each("gitlog", "git-log", "git  log")) == 0
  long = xs(499)
  expect share(long + "a", long + "b") == 0
  expect share(xs(99), long) == 100
  expect share("", long) == 1
  expect share("", long + "x") == 0
}

test "contexts are compared exactly" {
  other = each("Café", " café", "cafe\u{301}", "caf", "")
  expect Prompt.of("fi", "café").share_with(Prompt.of("fi", other)) == 250
}

test "lengths are counted in characters, and an accent is one of its own" {
  expect share("ок", "окно") == share("fi", "file")
  expect share("фа", "файл") == share("fi", "files")
}

test "a character that's still being composed is a prefix of the finished one" {
  expect share("하", "한") == 375
  expect share("cafe", "café") == 416
}

test "a mark that's stored before an earlier one, or a dotless i, makes another query" {
  expect share("viê", "việt") == 0
  expect share("I", "ı") == 0
}

test "a pick counts a quarter as much in another context" {
  expect Prompt.of("fi", "editor").share_with(Prompt.of("fi", "terminal")) == 250
  expect Prompt.of("fi", "editor").share_with(Prompt.of("file", "terminal")) == 75
}

test "sharing is the same both ways, and a longer query gets less" (query: Text, more: Text) {
  longer = query + more
  expect share(query, longer) == share(longer, query)
  expect share(query, longer) == full_share or share(query, longer) <= full_share / 2
}

// What's typed, and what it counts as. Case and accents can each make it longer.
table Piece  | typed: Str | counted: Str {
  letter     | "X"        | "x"
  cyrillic   | "Я"        | "я"
  emoji      | "😀"       | "😀"
  accented   | "É"        | "e\u{301}"
  sharp_s    | "ß"        | "ss"
  syllable   | "한"       | "\u{1112}\u{1161}\u{11ab}"
  space      | " "        | " "
  wide_space | "\u{3000}" | "\u{3000}"
}

type RunLength = Int where 0 <= it <= 600

test "whatever is typed, just its first 500 characters are kept, with no whitespace at the ends" (
  runs: [(Piece, RunLength); 5],
) {
  typed = runs.map(((piece, length)) => piece.typed.repeat(length)).join("")
  var kept = List<Char>()
  for (piece, length) in runs {
    for char in piece.counted.repeat(length).chars {
      if kept.size < 500 and not (kept.is_empty() and char.is_space()) { kept.push(char) }
    }
  }

  while kept.last() is some(char) and char.is_space() { _ = kept.pop() }
  expect Prompt.of(typed, "").query.char_list() == kept
}

fn spelling_of(typed: Str) -> Text { Prompt.of(typed, "").spelling(typed) }

fn capitals(count: Int) -> Text { "X".repeat(count) }

test "a spelling that fits is kept just as it was typed" {
  typed = each(
    "",
    "  ",
    " Straße\u{3000}",
    "CAFE\u{301}",
    capitals(500),
    " {capitals(498)} ",
    "😀".repeat(500),
  )
  expect spelling_of(typed) == typed
}

test "a spelling ends where its kept query does" {
  expect spelling_of(capitals(501)) == capitals(500)
  expect spelling_of("É".repeat(250) + " ") == "É".repeat(250) + " "
  expect spelling_of("É".repeat(250) + "1") == "É".repeat(250)
  expect spelling_of("ß".repeat(300)) == "ß".repeat(250)
  expect spelling_of(capitals(499) + " tail") == capitals(499)
  expect spelling_of("A" + " ".repeat(600) + "tail") == "A"
}

test "a spelling that's too long loses its outer whitespace first" {
  expect spelling_of(" ".repeat(600) + "FI") == "FI"
  expect spelling_of("FI" + "\u{3000}".repeat(600)) == "FI"
  expect spelling_of(" " + capitals(500)) == capitals(500)
  expect spelling_of(" ".repeat(501)) == ""
}

test "a spelling has no accent that its kept query lost" {
  expect spelling_of(capitals(499) + "É") == capitals(499)
  expect spelling_of(capitals(498) + "E\u{323}\u{302}") == capitals(498) + "E\u{323}"
  expect spelling_of(capitals(498) + "E\u{302}\u{323}") == capitals(498) + "E"
  expect spelling_of("\u{302}" + "\u{323}".repeat(500)) == ""
}

test "whatever is typed, its spelling has each piece that counts in full, and no more" (
  runs: [(Piece, RunLength); 5],
) {
  pieces = runs.flat_map(((piece, length)) => List.filled(length, piece))
  typed = pieces.map(piece => piece.typed).join("")
  var kept = List<Piece>(), counted = 0, is_whole = pieces.size <= 500
  for piece in pieces {
    if kept.is_empty() and piece.is_space() { continue }
    counted += piece.counted.char_count()
    if counted <= 500 { kept.push(piece) } else if not piece.is_space() { is_whole = false }
  }

  while kept.last() is some(piece) and piece.is_space() { _ = kept.pop() }
  start = kept.map(piece => piece.typed).join("")
  expect spelling_of(typed) == if is_whole { typed } else { start }
}

fn Piece.is_space(self) -> Bool { self is :space | :wide_space }
