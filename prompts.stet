// Turns what was typed into the query that's kept, by folding it and cutting it.
part spellings

import unicode

// Only this many characters of a query count, so that a huge paste isn't kept or saved.
const max_query_length = 500

// What was typed, and where.
pub type Prompt { pub readonly query: Text, pub readonly context: Text }
  claim @query.char_count() <= 500

// Earlier saves have whole queries, which are cut as they're read. A new `version` wouldn't do,
// since its `upgrade` isn't run when a caller saves the picks inside an unmarked type of their own.
pub data SavedPrompt { query: Text, context: Text }

pub Prompt is StandIn {
  fn stand_in(self) -> SavedPrompt { SavedPrompt { query: @query, context: @context } }

  fn from_stand_in(take saved: SavedPrompt) -> Prompt? {
    Prompt { query: start_of(saved.query), context: saved.context }
  }
}

pub fn Prompt.of(typed: Str, context: Str) -> Prompt {
  claim result.context == context

  // A query that isn't over the limit loses nothing.
  spec whole = unicode.nfd(unicode.name_key(typed))
  claim if whole.char_count() <= 500 { result.query == whole }

  Prompt { query: start_of(folded(typed)), context }
}

// The query is stored decomposed, so that a character which is still being composed, such as a
// Korean syllable or a letter that will get an accent, is a prefix of the finished one.
fn folded(typed: Str) -> Text { unicode.nfd(unicode.name_key(typed)) }

// Cuts a query that's already folded, trimmed and decomposed, since those change its length.
fn start_of(query: Str) -> Str {
  if query.char_count() <= max_query_length { return query }
  unicode.trim(query.first_chars(max_query_length))
}
