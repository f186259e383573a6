// Searches sorted prompts for one that starts with another, so that erasing can find the leaders
// that were shown on the way to its memories.
import ./prompts { Prompt }

// Whether `start` has the other's query or a start of it, in the same context.
pub fn is_start_of(start: Prompt, whole: Prompt) -> Bool {
  start.context == whole.context and whole.query.starts_with(start.query)
}

pub fn goes_before(a: Prompt, b: Prompt) -> Bool {
  if a.context == b.context { a.query < b.query } else { a.context < b.context }
}

// Whether a prompt is a start of any of the others. They're sorted so that it needn't try them all.
pub fn is_start_of_any(start: Prompt, sorted: [Prompt]) -> Bool {
  proved require every later in 0..sorted.size {
    every earlier in 0..later { not goes_before(sorted[later], sorted[earlier]) }
  }

  claim result == sorted.any(whole => is_start_of(start, whole))

  // Those that start with it come straight after where it would go.
  at = sorted.partition_point(other => goes_before(other, start))
  sorted.get(at) is some(next) and is_start_of(start, next)
}
