// Says which memories and leaders a caller means.
import ./prompts { Prompt }

// All that's given has to match, and what's left out matches anything.
pub data Selection { item: Text? = none, context: Text? = none, query: QueryMatch? = none }

// Two queries are related if either starts with the other. Every query starts with itself.
pub type QueryMatch = exactly(Text) | starting_with(Text) | related_to(Text)

// A selection whose query has been folded and cut, like one that's typed.
pub type Matcher { item: Text?, context: Text?, query: QueryMatch? }

pub fn Matcher.of(selection: Selection) -> Matcher {
  claim every item: Text, prompt: Prompt {
    result.matches(item, prompt) == selection.covers(item, prompt)
  }

  Matcher {
    item: selection.item,
    context: selection.context,
    query: selection.query.map(query => query.as_kept()),
  }
}

pub fn Matcher.matches(self, item: Str, prompt: Prompt) -> Bool {
  (@item is not some(wanted) or wanted == item)
    and (@context is not some(context) or context == prompt.context)
    and (@query is not some(query) or query.matches(prompt.query))
}

fn QueryMatch.as_kept(self) -> QueryMatch {
  match self {
    :exactly(typed) => :exactly(Prompt.of(typed, "").query)
    :starting_with(typed) => :starting_with(Prompt.of(typed, "").query)
    :related_to(typed) => :related_to(Prompt.of(typed, "").query)
  }
}

fn QueryMatch.matches(self, kept: Str) -> Bool {
  match self {
    :exactly(query) => kept == query
    :starting_with(query) => kept.starts_with(query)
    :related_to(query) => kept.starts_with(query) or query.starts_with(kept)
  }
}

// What a selection means, in terms of the query that the caller gave.
spec fn Selection.covers(self, item: Str, prompt: Prompt) -> Bool {
  if @item is some(wanted) and wanted != item { return false }
  if @context is some(context) and context != prompt.context { return false }
  query = @query else return true
  match query {
    :exactly(typed) => prompt.query == Prompt.of(typed, "").query
    :starting_with(typed) => prompt.query.starts_with(Prompt.of(typed, "").query)
    :related_to(typed) => {
      given = Prompt.of(typed, "").query
      prompt.query.starts_with(given) or given.starts_with(prompt.query)
    }
  }
}
