// Keeps a bounded number of memories, each of which counts the picks of one item at one prompt.
part proofs/memories

import bytes { Bytes }
import ./fading { Count, Time, Weight, max_weight, one_pick }
import ./prompts { Prompt, Spelling }
import ./selections { Matcher }
import ./shares { full_share }

pub type Limit = Int where it >= 1

// The spelling is that of the last pick. It's none if that's the kept query, as in an earlier save.
pub data Memory { item: Text, prompt: Prompt, picks: Count, spelling: Spelling? = none }

// A memory as it's listed. The weight is in thousandths of a pick, rounded down.
pub data Entry { item: Text, query: Text, typed: Text, context: Text, weight: Size }

// The newest is last, which settles ties between picks that are too close in time to weigh apart.
pub type Memories { pub readonly limit: Limit, pub readonly all: List<Memory> }
  claim @all.size <= @limit

pub Memories is Bytes

// What a pick did. If it joined or replaced a memory, this has that one's index and what was there.
// `respelled` is a join that changed the spelling too. `joined` can't hold that, since earlier
// saves have it with two values.
pub type Change =
  | added
  | joined(Size, Count)
  | respelled(Size, Count, Spelling?)
  | replaced(Size, Memory)

pub fn Memories.new(limit: Limit) -> Memories { Memories { limit, all: [] } }

pub fn Memories.record(
  edit self,
  item: Str,
  prompt: Prompt,
  spelling: Spelling?,
  at: Time,
) -> Change {
  // Whichever memory is discarded, the item loses no support at this prompt, and no other gains
  // any.
  claim every now: Time, id: Text {
    before = support_of(old @all, id, prompt, now)
    after = support_of(@all, id, prompt, now)
    if id == item { after >= before } else { after <= before }
  }

  // At its own time it adds a whole pick, up to a ceiling. While there's room, it adds no more.
  spec had = support_of(old @all, item, prompt, at)
  claim support_of(@all, item, prompt, at) >= min(had + one_pick, max_weight / 2)
  claim if (old @all).size < @limit { support_of(@all, item, prompt, at) <= had + one_pick }

  // While there's room, no other item loses any.
  claim if (old @all).size < @limit {
    every now: Time, id: Text {
      id == item or support_of(@all, id, prompt, now) == support_of(old @all, id, prompt, now)
    }
  }

  // It raises the most that its own item could weigh by one pick, and no other's at all.
  claim every id: Text {
    ceiling_of(@all, id) <= ceiling_of(old @all, id) + (if id == item { one_pick } else { 0 })
  }

  claim every now: Time {
    if at.is_by(now) and are_due(old @all, now) { are_due(@all, now) }
  }

  // A pick that's near its own memory in time neither adds a memory nor discards one.
  claim if (old @all).any(
    own => own.is_of(item, prompt) and -1 <= at.period - own.picks.period <= 16
  ) {
    is_joined(old @all, @all, item, prompt, spelling)
  }

  claim keeps_others(old @all, @all, @limit, item, prompt, spelling, at)
  claim if (old @all).size < @limit { @all == after_pick(old @all, item, prompt, spelling, at) }
  claim @can_revert(result) and @reverted(result) == old @all

  if @all.find_where(memory => memory.can_take_pick(item, prompt, at)) is some(index) {
    proof fading.pick_always_adds_weight(@all[index].picks, at)
    proof fading.due_picks_stay_due(@all[index].picks, at)
    earlier = @all[index].picks
    @all[index].picks = earlier.with_pick(at)
    if @all[index].spelling == spelling { return :joined(index, earlier) }
    return :respelled(index, earlier, replace(edit @all[index].spelling, spelling))
  }

  if @all.size < @limit {
    @all.push(Memory { item, prompt, picks: Count.of_one_pick(at), spelling })
    return :added
  }

  weakest = most_expendable(@all, item, prompt, at)
  lost = @all.remove(weakest)

  // Dropping a memory that supports this item could cost it more than the pick adds. So the new
  // memory takes over the old one's picks.
  picks = if lost.supports(item, prompt) {
    proof fading.pick_always_adds_weight(lost.picks, at)
    proof fading.due_picks_stay_due(lost.picks, at)
    lost.picks.with_pick(at)
  } else {
    Count.of_one_pick(at)
  }

  @all.push(Memory { item, prompt, picks, spelling })
  :replaced(weakest, lost)
}

// Takes back the latest change.
pub fn Memories.revert(edit self, change: Change) {
  require @can_revert(change)
  claim @all == (old self).reverted(change) and @limit == old @limit

  match change {
    :added => _ = @all.pop()
    :joined(index, picks) => @all[index].picks = picks
    :respelled(index, picks, spelling) => {
      @all[index].picks = picks
      @all[index].spelling = spelling
    }
    :replaced(index, memory) => {
      _ = @all.pop()
      @all.insert(index, memory)
    }
  }
}

pub fn Memories.can_revert(self, change: Change) -> Bool {
  match change {
    :added => not @all.is_empty()
    :joined(index, _) | :respelled(index, _, _) | :replaced(index, _) => index < @all.size
  }
}

pub spec fn Memories.reverted(self, change: Change) -> [Memory] {
  if not @can_revert(change) { return @all }
  match change {
    :added => @all[..@all.size - 1]
    :joined(index, picks) => @all[..index] + [Memory { ..@all[index], picks }] + @all[index + 1..]
    :respelled(index, picks, spelling) => {
      @all[..index] + [Memory { ..@all[index], picks, spelling }] + @all[index + 1..]
    }
    :replaced(index, memory) => @all[..index] + [memory] + @all[index..@all.size - 1]
  }
}

// Returns how many memories went.
pub fn Memories.erase(edit self, matcher: Matcher) -> Size {
  claim @all == (old @all).filter(memory => not matcher.matches(memory.item, memory.prompt))
  claim result == (old @all).count(memory => matcher.matches(memory.item, memory.prompt))
  claim result == (old @all).size - @all.size

  before = @all.size
  @all.retain(memory => not matcher.matches(memory.item, memory.prompt))
  before - @all.size
}

pub fn Memories.prompts(self, matcher: Matcher) -> List<Prompt> {
  @all.filter(memory => matcher.matches(memory.item, memory.prompt)).map(memory => memory.prompt)
}

pub fn Memories.list(self, matcher: Matcher, now: Time) -> List<Entry> {
  matching = @all.filter(memory => matcher.matches(memory.item, memory.prompt))
  var entries = matching.map(memory => memory.entry(now))
  entries.sort_by(entry => (-entry.weight, entry.item[..], entry.query[..], entry.context[..]))
  entries
}

pub fn Memory.entry(self, now: Time) -> Entry {
  claim result.item == @item and result.query == @prompt.query and result.context == @prompt.context
  claim result.typed == (@spelling else @prompt.query) and result.typed.char_count() <= 500

  // It's what a ranking at the memory's own prompt would count, rounded down.
  claim 0 <= 1000 * @weight_for(@prompt, now) - result.weight * one_pick < one_pick

  weight = @picks.weight_at(now) * 1000 / one_pick
  typed = @spelling else @prompt.query
  Entry { item: @item, query: @prompt.query, typed, context: @prompt.context, weight }
}

// Returns the weight of picks behind each item at this prompt. One that's left out has none.
pub fn Memories.support(self, prompt: Prompt, now: Time) -> Map<Text, Weight> {
  claim every item: Text {
    (result.get(item) else 0) == support_of(@all, item, prompt, now)
  }

  var support = Map<Text, Weight>()
  for memory in @all {
    lent = memory.weight_for(prompt, now)
    if lent > 0 {
      support[memory.item] = min((support.get(memory.item) else 0) + lent, max_weight)
    }
  }

  support
}

pub spec fn support_of(all: [Memory], item: Str, prompt: Prompt, now: Time) -> Int {
  claim 0 <= result <= max_weight

  min(
    all.sum(memory => if memory.item == item { memory.weight_for(prompt, now) } else { 0 }),
    max_weight,
  )
}

pub spec fn ceiling_of(all: [Memory], item: Str) -> Int {
  all.sum(memory => if memory.item == item { memory.picks.ceiling } else { 0 })
}

pub spec fn are_due(all: [Memory], now: Time) -> Bool {
  every memory in all { memory.picks.is_due(now) }
}

// Whether a pick has only changed or added a memory of its own item and prompt, which now has its
// spelling. If there was no room to add one, it may have discarded one other. The rest keep their
// order.
pub spec fn keeps_others(
  before: [Memory],
  after: [Memory],
  limit: Int,
  item: Str,
  prompt: Prompt,
  spelling: Spelling?,
  at: Time,
) -> Bool {
  if is_joined(before, after, item, prompt, spelling) { return true }
  if after.last() is not some(newest) or not newest.is_of(item, prompt) { return false }
  if newest.spelling != spelling { return false }

  others = after[..after.size - 1]
  others == before
    or (before.size == limit and any lost in 0..before.size {
      others == before[..lost] + before[lost + 1..] and may_discard(before, lost, item, at)
    })
}

spec fn is_joined(
  before: [Memory],
  after: [Memory],
  item: Str,
  prompt: Prompt,
  spelling: Spelling?,
) -> Bool {
  after.size == before.size and any own in 0..after.size {
    before[own].is_of(item, prompt)
      and after[own].is_of(item, prompt)
      and after[own].spelling == spelling
      and every index, memory in before { index == own or after[index] == memory }
  }
}

// Whether no memory that stays is lighter than the lost one, or is older and has the same picks.
// That leaves out those of the picked item that are dated two or more periods after the pick.
spec fn may_discard(all: [Memory], lost: Int, item: Str, at: Time) -> Bool {
  0 <= lost < all.size and every index, memory in all {
    (memory.item == item and memory.picks.period >= at.period + 2)
      or (all[lost].picks.weight_at(at) <= memory.picks.weight_at(at)
        and (lost <= index or all[lost].picks != memory.picks))
  }
}

spec fn Memory.is_of(self, item: Str, prompt: Prompt) -> Bool {
  @item == item and @prompt == prompt
}

// What a pick does while there's room.
pub spec fn after_pick(
  all: [Memory],
  item: Text,
  prompt: Prompt,
  spelling: Spelling?,
  at: Time,
) -> [Memory] {
  index = all.find_where(memory => memory.can_take_pick(item, prompt, at))
    else return all + [Memory { item, prompt, picks: Count.of_one_pick(at), spelling }]

  picks = all[index].picks.with_pick(at)
  all[..index] + [Memory { item, prompt, picks, spelling }] + all[index + 1..]
}

// Finds the memory that weighs least, or the first of several. It spares one that the pick would
// have to take over far out of order, since a count only has a summary of its past.
fn most_expendable(all: [Memory], item: Str, prompt: Prompt, at: Time) -> Int {
  require not all.is_empty()
  claim never panics

  all.find_min_by(memory => {
    is_spared = memory.picks.is_far_ahead_of(at) and memory.supports(item, prompt)
    (is_spared, memory.strength(at))
  }) else panic("there's at least one memory")
}

// By a clock that's years ahead every memory weighs nothing, so a tie goes by which lasts longer.
fn Memory.strength(self, at: Time) -> (Weight, Int, Int) {
  (@picks.weight_at(at), @picks.end_period(), @picks.period)
}

fn Memory.can_take_pick(self, item: Str, prompt: Prompt, at: Time) -> Bool {
  @item == item and @prompt == prompt and @picks.can_take_pick(at)
}

fn Memory.supports(self, item: Str, prompt: Prompt) -> Bool {
  @item == item and shares.between(@prompt, prompt) > 0
}

fn Memory.weight_for(self, prompt: Prompt, now: Time) -> Weight {
  // It counts in full at its own prompt, at most half at another, and not at an unrelated one.
  spec weight = @picks.weight_at(now)
  claim if @prompt == prompt { result == weight } else { result <= weight / 2 }
  claim @prompt.query.starts_with(prompt.query)
    or prompt.query.starts_with(@prompt.query)
    or result == 0

  share = shares.between(@prompt, prompt)
  if share == 0 { 0 } else { @picks.weight_at(now) * share / full_share }
}
