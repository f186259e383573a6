// A pick is listed as it was typed, and its spelling changes nothing else.
part of proved

// Returns the whole history after a pick.
pub fn list_after_pick(edit picks: Picks, pick: Pick, now: Moment) -> List<Entry> {
  claim if prompts.fits_whole(pick.query) {
    any entry in result {
      entry.item == pick.item and entry.context == pick.context and entry.typed == pick.query
    }
  }

  picks.pick(pick.query, pick.item, pick.context, pick.at)
  picks.list(Selection {}, now)
}

// Records one pick, spelled two ways, in two sets of memories that differ only in spelling.
pub fn record_spelled_two_ways(
  edit one: Memories,
  edit other: Memories,
  item: Str,
  prompt: Prompt,
  spelling: Spelling?,
  other_spelling: Spelling?,
  at: Time,
) {
  proved require one.limit == other.limit and memories.differ_only_in_spelling(one.all, other.all)
  claim memories.differ_only_in_spelling(one.all, other.all)

  proof memories.pick_ignores_spellings(one, other, item, prompt, at)
  _ = one.record(item, prompt, spelling, at)
  _ = other.record(item, prompt, other_spelling, at)
}

// Memories that differ only in spelling give each candidate the same standing.
pub proof fn spelling_changes_no_standing(
  one: Picks,
  other: Picks,
  candidate: Candidate,
  prompt: Prompt,
  now: Moment,
) {
  require one.settings() == other.settings()
  require memories.differ_only_in_spelling(one.remembered(), other.remembered())
  claim one.standing(candidate, prompt, now) == other.standing(candidate, prompt, now)
}
