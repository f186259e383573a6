// The values that generated sessions are made of.

// There are few of each, so that steps often overlap.
pub table Query | text: Str {
  empty         | ""
  f             | "f"
  fi            | "fi"
  fil           | "fil"
  fo            | "fo"
}

pub type Context = editor | shell
pub type Item = a | b | c | d
pub type Score = Int where 0 <= it <= 40
pub type SmallLimit = Int where 1 <= it <= 6
pub type SmallPoints = Int where 0 <= it <= 40
pub type HalfLifeMs = Int where 1 <= it <= 10_000_000_000
pub type StartMs = Int where -2_000_000_000_000 <= it <= 2_000_000_000_000

pub data Place { query: Query, context: Context }

// How a query is spelled.
pub type Style = plain | capitals | indented | padded

pub fn Style.spell(self, query: Str) -> Text {
  match self {
    :plain => query
    :capitals => query.upper_ascii()
    :indented => " " + query
    :padded => " {query.replace("f", "F")}  "
  }
}

// What to list or erase.
pub type Way = exactly | starting_with | related_to
pub data Choice { item: Item?, context: Context?, query: (Way, Query, Style)? }
