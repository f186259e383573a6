// Shows that one item's memories don't depend on another's, or on how queries were spelled.
part of memories

// While there's room, it doesn't matter whether an item is forgotten before another's pick or
// after.
pub proof fn pick_ignores_other_items(
  all: [Memory],
  item: Text,
  prompt: Prompt,
  spelling: Spelling?,
  at: Time,
  forgotten: Str,
) {
  spec kept = all.filter(memory => memory.item != forgotten)
  claim after_pick(all, item, prompt, spelling, at).filter(memory => memory.item != forgotten)
    == if item == forgotten { kept } else { after_pick(kept, item, prompt, spelling, at) }

  if all.find_where(memory => memory.can_take_pick(item, prompt, at)) is some(index) {
    spec left = all[..index].filter(memory => memory.item != forgotten)
    spec right = all[index + 1..].filter(memory => memory.item != forgotten)
    prove all == all[..index] + [all[index]] + all[index + 1..]
    if item != forgotten {
      prove kept == left + [all[index]] + right
      prove kept.find_where(memory => memory.can_take_pick(item, prompt, at)) == left.size
    }
  }
}

pub spec fn differ_only_in_spelling(one: [Memory], other: [Memory]) -> Bool {
  one.size == other.size and every index, memory in one {
    same = other[index]
    memory.item == same.item and memory.prompt == same.prompt and memory.picks == same.picks
  }
}

// Spellings don't decide which memory a pick joins, or which it discards.
pub proof fn pick_ignores_spellings(
  one: Memories,
  other: Memories,
  item: Str,
  prompt: Prompt,
  at: Time,
) {
  require differ_only_in_spelling(one.all, other.all)
  claim one.all.find_where(memory => memory.can_take_pick(item, prompt, at))
    == other.all.find_where(memory => memory.can_take_pick(item, prompt, at))
  claim if not one.all.is_empty() {
    most_expendable(one.all, item, prompt, at) == most_expendable(other.all, item, prompt, at)
  }
}
