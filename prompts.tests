// What's typed, and what it counts as. Case and accents can each make it longer.
table Piece  | typed: Str | counted: Str {
  letter     | "X"        | "x"
  cyrillic   | "Я"        | "я"
  emoji      | "😀"       | "😀"
  accented   | "É"        | "e\u{301}"
  sharp_s    | "ß"        | "ss"
  syllable   | "한"       | "\u{1112}\u{1161}\u{11ab}"
  space      | " "        | " "
  wide_space | "\u{3000}" | "\u{3000}"
}

type RunLength = Int where 0 <= it <= 600

test "whatever is typed, just its first 500 characters are kept, with no whitespace at the ends" (
  runs: [(Piece, RunLength); 5],
) {
  typed = runs.map(((piece, length)) => piece.typed.repeat(length)).join("")
  var kept = List<Char>()
  for (piece, length) in runs {
    for char in piece.counted.repeat(length).chars {
      if kept.size < 500 and not (kept.is_empty() and char.is_space()) { kept.push(char) }
    }
  }

  while kept.last() is some(char) and char.is_space() { _ = kept.pop() }
  expect Prompt.of(typed, "").query.char_list() == kept
}

fn spelling_of(typed: Str) -> Text { Prompt.of(typed, "").spelling_to_show(typed) }

fn capitals(count: Int) -> Text { "X".repeat(count) }

test "a spelling that fits is kept just as it was typed" {
  typed = each(
    "",
    "  ",
    " Straße\u{3000}",
    "CAFE\u{301}",
    capitals(500),
    " {capitals(498)} ",
    "😀".repeat(500),
  )
  expect spelling_of(typed) == typed
}

test "a spelling ends where its kept query does" {
  expect spelling_of(capitals(501)) == capitals(500)
  expect spelling_of("É".repeat(250) + " ") == "É".repeat(250) + " "
  expect spelling_of("É".repeat(250) + "1") == "É".repeat(250)
  expect spelling_of("ß".repeat(300)) == "ß".repeat(250)
  expect spelling_of(capitals(499) + " tail") == capitals(499)
  expect spelling_of("A" + " ".repeat(600) + "tail") == "A"
}

test "a spelling that's too long loses its outer whitespace first" {
  expect spelling_of(" ".repeat(600) + "FI") == "FI"
  expect spelling_of("FI" + "\u{3000}".repeat(600)) == "FI"
  expect spelling_of(" " + capitals(500)) == capitals(500)
  expect spelling_of(" ".repeat(501)) == ""
}

test "a spelling has no accent that its kept query lost" {
  expect spelling_of(capitals(499) + "É") == capitals(499)
  expect spelling_of(capitals(498) + "E\u{323}\u{302}") == capitals(498) + "E\u{323}"
  expect spelling_of(capitals(498) + "E\u{302}\u{323}") == capitals(498) + "E"
  expect spelling_of("\u{302}" + "\u{323}".repeat(500)) == ""
}

test "whatever is typed, its spelling has each piece that counts in full, and no more" (
  runs: [(Piece, RunLength); 5],
) {
  pieces = runs.flat_map(((piece, length)) => List.filled(length, piece))
  typed = pieces.map(piece => piece.typed).join("")
  var kept = List<Piece>(), counted = 0, is_whole = pieces.size <= 500
  for piece in pieces {
    if kept.is_empty() and piece.is_space() { continue }
    counted += piece.counted.char_count()
    if counted <= 500 { kept.push(piece) } else if not piece.is_space() { is_whole = false }
  }

  while kept.last() is some(piece) and piece.is_space() { _ = kept.pop() }
  start = kept.map(piece => piece.typed).join("")
  expect spelling_of(typed) == if is_whole { typed } else { start }
}

fn Piece.is_space(self) -> Bool { self is :space | :wide_space }
