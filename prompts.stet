// Decides how much a pick that was made at one prompt counts at another.
import unicode

// Shares are in thousandths of a pick.
pub const full_share = 1000

pub type Share = Int where 0 <= it <= full_share

// Only this many characters of a query count, so that a huge paste isn't kept or saved.
const max_query_length = 500

pub type Query = Text where it.char_count() <= max_query_length

// What was typed, and where.
pub data Prompt { query: Query, context: Text }

// The query is stored decomposed, so that a character which is still being composed, such as a
// Korean syllable or a letter that will get an accent, is a prefix of the finished one.
pub fn Prompt.of(typed: Str, context: Str) -> Prompt {
  claim result.context == context

  Prompt { query: unicode.nfd(unicode.name_key(typed)), context }
}

pub fn Prompt.share_with(self, other: Prompt) -> Share {
  // A pick counts in full at its own prompt, at most half at another, and not at an unrelated one.
  claim if self == other { result == full_share } else { result <= full_share / 2 }
  claim @query.starts_with(other.query) or other.query.starts_with(@query) or result == 0

  share = query_share(@query, other.query)
  if @context == other.context { share } else { share / 4 }
}

fn query_share(a: Str, b: Str) -> Share {
  if a == b { return full_share }
  if a.starts_with(b) { return prefix_share(b, a) }
  if b.starts_with(a) { return prefix_share(a, b) }
  0
}

// Adding one to each length lets the empty query share with every other. The halving keeps what
// was picked for this very query well ahead of what was picked for its neighbors.
fn prefix_share(prefix: Str, whole: Str) -> Share {
  require whole.starts_with(prefix)

  Int(i128(full_share / 2) * (prefix.char_count() + 1) / (whole.char_count() + 1))
}
