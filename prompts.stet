// Turns what was typed into the query that's kept, by folding it and cutting it.
import unicode

// Only this many characters of a query count, so that a huge paste isn't kept or saved.
const max_query_length = 500

// What was typed, and where.
pub type Prompt { pub readonly query: Text, pub readonly context: Text }
  claim @query.char_count() <= 500

// Earlier saves have whole queries, which are cut as they're read. A new `version` wouldn't do,
// since its `upgrade` isn't run when a caller saves the picks inside an unmarked type of their own.
pub data SavedPrompt { query: Text, context: Text }

pub Prompt is StandIn {
  fn stand_in(self) -> SavedPrompt { SavedPrompt { query: @query, context: @context } }

  fn from_stand_in(take saved: SavedPrompt) -> Prompt? {
    Prompt { query: start_of(saved.query), context: saved.context }
  }
}

pub fn Prompt.of(typed: Str, context: Str) -> Prompt {
  claim result.context == context

  // A query that isn't over the limit loses nothing.
  spec whole = unicode.nfd(unicode.name_key(typed))
  claim if whole.char_count() <= 500 { result.query == whole }

  Prompt { query: start_of(folded(typed)), context }
}

// The query is stored decomposed, so that a character which is still being composed, such as a
// Korean syllable or a letter that will get an accent, is a prefix of the finished one.
fn folded(typed: Str) -> Text { unicode.nfd(unicode.name_key(typed)) }

// Cuts a query that's already folded, trimmed and decomposed, since those change its length.
fn start_of(query: Str) -> Str {
  if query.char_count() <= max_query_length { return query }
  unicode.trim(query.first_chars(max_query_length))
}

// A query as it was typed, which is only for showing.
pub type Spelling = Text where it.char_count() <= max_query_length

// Returns all that was typed for this prompt, or if that's too long, the part that its query keeps.
pub fn Prompt.spelling(self, typed: Str) -> Spelling {
  claim if fits_whole(typed) and @query == folded(typed) { result == typed }

  // It holds nothing that was cut from the query.
  claim result == "" or @query.starts_with(folded(result))

  if typed.char_count() <= max_query_length and folded(typed) == @query { return typed }

  // Accents are sorted before a query is cut, so it may have lost one that was typed earlier.
  text = unicode.trim(typed).first_chars(max_query_length)
  for length in reverse 1..=length_before_cut(text) {
    start = unicode.trim(text.first_chars(length))

    // allow(slow-guard): it counts at most 500 characters, once.
    if @query.starts_with(folded(start)) { return start }
  }

  ""
}

// Whether a query is within the limit, both as it's typed and as it's counted.
pub spec fn fits_whole(typed: Str) -> Bool {
  typed.char_count() <= 500 and unicode.nfd(unicode.name_key(typed)).char_count() <= 500
}

// Returns none if the kept query is already spelled that way, so that it isn't stored twice.
pub fn Prompt.other_spelling(self, typed: Str) -> Spelling? {
  claim (result else @query) == @spelling(typed)

  spelling = @spelling(typed)
  if spelling == @query { none } else { spelling }
}

// Folding can make several characters of one, so the cut may come before the 500th that was typed.
fn length_before_cut(text: Str) -> Size {
  var counted = 0
  for length, char in text.char_list() {
    counted += if Int(char) < 128 or char.is_space() { 1 } else { folded("{char}").char_count() }
    if counted > max_query_length { return length }
  }

  text.char_count()
}
