// Shows that in sorted prompts, those that start with one come straight after it.
part of prompts

pub proof fn longer_ones_come_next(start: Prompt, next: Prompt, whole: Prompt) {
  require start.is_start_of(whole)
  claim not whole.goes_before(start)
  claim if not next.goes_before(start) and not whole.goes_before(next) { start.is_start_of(next) }

  between_starts_alike(start.query.bytes, next.query.bytes, whole.query.bytes)
}

proof fn between_starts_alike(start: [u8], next: [u8], whole: [u8]) {
  require whole.starts_with(start)
  claim not whole.less(start)
  claim if not next.less(start) and not whole.less(next) { next.starts_with(start) }

  less_past(whole, start, start.size)
  spec shared = min(start.size, next.size)
  if next[..shared] == start[..shared] {
    less_past(next, start, shared)
  } else {
    less_before(next, start, shared)
    less_before(whole, next, shared)
  }
}
