// Works out how much of a query can be shown as it was typed.
part of prompts

// A query as it was typed, which is only for showing.
pub type Spelling = Text where it.char_count() <= max_query_length

// Returns all that was typed for this prompt, or if that's too long, the part that its query keeps.
fn Prompt.spelling_to_show(self, typed: Str) -> Spelling {
  claim if fits_whole(typed) and @query == folded(typed) { result == typed }

  // It holds nothing that was cut from the query.
  claim result == "" or @query.starts_with(folded(result))

  if typed.char_count() <= max_query_length and folded(typed) == @query { return typed }

  // Accents are sorted before a query is cut, so it may have lost one that was typed earlier.
  text = unicode.trim(typed).first_chars(max_query_length)
  for length in reverse 1..=length_before_cut(text) {
    start = unicode.trim(text.first_chars(length))

    // allow(slow-guard): it counts at most 500 characters, once.
    if @query.starts_with(folded(start)) { return start }
  }

  ""
}

// Whether a query is within the limit, both as it's typed and as it's counted.
pub spec fn fits_whole(typed: Str) -> Bool {
  typed.char_count() <= 500 and unicode.nfd(unicode.name_key(typed)).char_count() <= 500
}

// Returns what a memory stores. That's none if the kept query is already spelled that way, so that
// it isn't stored twice.
pub fn Prompt.spelling_to_store(self, typed: Str) -> Spelling? {
  claim (result else @query) == @spelling_to_show(typed)

  spelling = @spelling_to_show(typed)
  if spelling == @query { none } else { spelling }
}

// Folding can make several characters of one, so the cut may come before the 500th that was typed.
fn length_before_cut(text: Str) -> Size {
  var counted = 0
  for length, char in text.char_list() {
    counted += folded_length(char)
    if counted > max_query_length { return length }
  }

  text.char_count()
}

fn folded_length(char: Char) -> Size {
  // Folding is slow, and an ASCII character always stays one character.
  if Int(char) < 128 { return 1 }

  // Whitespace counts inside a query, but by itself it would be trimmed away.
  if char.is_space() { return 1 }
  folded("{char}").char_count()
}
