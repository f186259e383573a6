// Remembers which item was shown first at each of the prompts that were shown most recently, and
// how long it has been behind.
import bytes { Bytes }
import ./fading { HalfLife }
import ./memories { Limit }
import ./ordering { Points }
import ./prompts { Prompt }
import ./selections { Matcher }
import ./starts { goes_before, is_start_of, is_start_of_any }

// `behind_since` is the start of its wait. It's none unless it was behind in the last list.
pub data Leader { prompt: Prompt, item: Text, behind_since: Moment? = none }

// Returns how far behind a leader can be and still come first. Once it has waited for a half-life,
// that's not at all.
pub fn margin_for(
  leader: Leader?,
  now: Moment,
  half_life: HalfLife,
  lead_margin: Points,
) -> Points {
  is_wait_over = leader?.behind_since is some(start) and (now - start).ms() >= half_life.ms()
  if is_wait_over { 0 } else { lead_margin }
}

// Returns the start of the wait after a list, given whether its first item was behind. Only the
// old leader can be, since a new one is the best candidate, so a wait is never inherited.
pub fn next_wait(leader: Leader?, is_first_behind: Bool, now: Moment) -> Moment? {
  if is_first_behind { min(leader?.behind_since else now, now) } else { none }
}

// The most recently shown is last.
pub type Leaders { pub readonly limit: Limit, pub readonly all: List<Leader> }
  claim @all.size <= @limit

// An earlier save's queries are cut as they're read, which can leave several leaders at one prompt.
pub data SavedLeaders { limit: Limit, all: List<Leader> } where all.size <= limit

pub SavedLeaders is Bytes

pub Leaders is StandIn {
  fn stand_in(self) -> SavedLeaders { SavedLeaders { limit: @limit, all: @all } }

  fn from_stand_in(take saved: SavedLeaders) -> Leaders? {
    claim result is some(loaded) and loaded.are_distinct()

    Leaders { limit: saved.limit, all: last_at_each_prompt(saved.all) }
  }
}

fn last_at_each_prompt(all: [Leader]) -> List<Leader> {
  claim every index, leader in all {
    if all[index + 1..].all(later => later.prompt != leader.prompt) { result.has(leader) }
  }

  claim every later in 0..result.size {
    every earlier in 0..later { result[earlier].prompt != result[later].prompt }
  }

  var seen = Set<Prompt>(), kept = List<Leader>()
  for done, leader in reverse all {
    invariant every prompt: Prompt {
      if seen.has(prompt) {
        any index in done..all.size { all[index].prompt == prompt }
      }
    }

    invariant every other in kept { seen.has(other.prompt) }
    invariant every later in 0..kept.size {
      every earlier in 0..later { kept[earlier].prompt != kept[later].prompt }
    }

    if seen.add(leader.prompt) { kept.push(leader) }
  }

  kept.reverse()
  kept
}

pub fn Leaders.new(limit: Limit) -> Leaders { Leaders { limit, all: [] } }

pub fn Leaders.get(self, prompt: Prompt) -> Leader? {
  @all.first_where(leader => leader.prompt == prompt)
}

// Returns the prompt whose leader was dropped to make room, if one was.
pub fn Leaders.set(edit self, shown: Leader) -> Prompt? {
  claim @get(shown.prompt) == shown
  claim @keeps_others_of(old self, shown.prompt)
  claim every leader in @all {
    if leader.prompt == shown.prompt { leader == shown } else { (old @all).has(leader) }
  }

  claim if (old self).are_distinct() {
    @are_distinct() and every leader in @all { leader.prompt != result }
  }

  @all.retain(leader => leader.prompt != shown.prompt)
  dropped: Prompt? = if @all.size == @limit { @all.remove(0).prompt } else { none }
  @all.push(shown)
  dropped
}

pub fn Leaders.remove_at(edit self, prompts: Set<Prompt>) {
  @all.retain(leader => not prompts.has(leader.prompt))
}

pub fn Leaders.erase(edit self, matcher: Matcher) {
  @all.retain(leader => not matcher.matches(leader.item, leader.prompt))
}

// Removes the leaders at these prompts, and at every start of them.
pub fn Leaders.remove_at_starts_of(edit self, take prompts: List<Prompt>) {
  claim @all == (old @all).filter(
    leader => not (old prompts).any(whole => is_start_of(leader.prompt, whole))
  )
  claim if (old self).are_distinct() { @are_distinct() }

  prompts.sort_with(goes_before)

  // Searching the sorted prompts finds just what trying them all would.
  prove every leader in @all {
    is_start_of_any(leader.prompt, prompts)
      == (old prompts).any(whole => is_start_of(leader.prompt, whole))
  }

  @all.retain(leader => not is_start_of_any(leader.prompt, prompts))
}

// Whether `shown` is now the most recent, and the other prompts keep their leaders and their order.
// If they filled the list, the one that was shown longest ago has gone.
pub spec fn Leaders.keeps_others_of(self, before: Leaders, shown: Prompt) -> Bool {
  others = before.all.filter(leader => leader.prompt != shown)
  is_full = others.size == before.limit
  @all.last()?.prompt == shown
    and @all[..@all.size - 1] == (if is_full { others[1..] } else { others })
    and every other: Prompt {
      other == shown or (is_full and other == others[0].prompt) or @get(other) == before.get(other)
    }
}

pub spec fn Leaders.has_lead(self, prompt: Prompt, item: Str) -> Bool {
  any leader in @all { leader.prompt == prompt and leader.item == item }
}

// Whether no prompt has two leaders. That's always so, but as a claim on the type it would count
// as a change to what's saved, which every caller would have to vouch for.
pub spec fn Leaders.are_distinct(self) -> Bool {
  every later in 0..@all.size {
    every earlier in 0..later { @all[earlier].prompt != @all[later].prompt }
  }
}
