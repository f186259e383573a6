// Decides how much a pick that was made at one prompt counts at another.
import ./prompts { Prompt }

// Shares are in thousandths of a pick.
pub const full_share = 1000

pub type Share = Int where 0 <= it <= full_share

pub fn between(a: Prompt, b: Prompt) -> Share {
  // A pick counts in full at its own prompt, at most half at another, and not at an unrelated one.
  claim if a == b { result == full_share } else { result <= full_share / 2 }
  claim a.query.starts_with(b.query) or b.query.starts_with(a.query) or result == 0

  share = query_share(a.query, b.query)
  if a.context == b.context { share } else { share / 4 }
}

fn query_share(a: Str, b: Str) -> Share {
  if a == b { return full_share }
  if a.starts_with(b) { return prefix_share(b, a) }
  if b.starts_with(a) { return prefix_share(a, b) }
  0
}

// Adding one to each length lets the empty query share with every b. The halving keeps what
// was picked for this very query well ahead of what was picked for its neighbors.
fn prefix_share(prefix: Str, whole: Str) -> Share {
  require whole.starts_with(prefix)

  Int(i128(full_share / 2) * (prefix.char_count() + 1) / (whole.char_count() + 1))
}
