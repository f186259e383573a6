// Reranks a picker's candidates from what its user chose after typing similar queries.
//
// Call `rerank` whenever the list is about to be shown, and `pick` when the user chooses from it.

pub module

must only panic explicitly

import bytes { Bytes }
import ./fading { Time }
import ./last_pick { LastPick }
import ./leaders { Leader, Leaders }
import ./memories { Memories }
import ./ordering
import ./prompts { Prompt }
import ./selections { Matcher }

pub type Points = ordering.Points
pub type HalfLife = fading.HalfLife
pub type Limit = memories.Limit

// An item's id and the caller's score for it, as in `Candidate { id: "Open", score: 90 }`.
pub type Candidate = ordering.Candidate

// What to list or erase, as in `Selection { item: "Open", context: "", query: :exactly("op") }`.
// All that's given has to match, and what's left out matches anything.
pub type Selection = selections.Selection

// One of `:exactly(query)`, `:starting_with(query)` and `:related_to(query)`, where either starts
// with the other. The query is treated like one that's typed.
pub type QueryMatch = selections.QueryMatch

// A memory as it's listed: its `item`, its `query` as it's kept, that query as it was `typed` for
// its last pick, its `context`, and its `weight` in thousandths of a pick.
pub type Entry = memories.Entry

// Points are in the units of the caller's scores. The defaults suit scores from 0 to about 100.
pub data Settings {
  // The most memories to keep. Each counts the picks of one item, for one query and context. It's
  // also the most leaders to keep.
  limit: Limit = 1000,
  // How long a pick takes to lose half its weight, and how long a leader can be behind.
  half_life: HalfLife = 24h * 14,
  // What one fresh pick adds to an item's score. Four add twice as much, and nine three times.
  pick_points: Points = 20,
  // A challenger has to beat the leader by more than this to take its place at once.
  lead_margin: Points = 10,
}

// What one user has picked.
pub type Picks {
  half_life: HalfLife,
  internal readonly pick_points: Points,
  internal readonly lead_margin: Points,
  memories: Memories,
  leaders: Leaders,
  // This is none when there's nothing to undo.
  last_pick: LastPick? = none,
}
  claim @last_pick is not some(last) or @memories.can_revert(last.change)
  claim every pub method {
    @settings() == (old self).settings() and @leaders.limit == old @leaders.limit
  }
  claim every pub method {
    if (old @leaders).are_distinct() { @leaders.are_distinct() }
  }

// Save it with `bytes.encode`, and load it with `bytes.try_decode`. Its settings are saved with it.
pub Picks is Bytes

pub fn Picks.new(settings: Settings = Settings {}) -> Picks {
  claim result.limit() == settings.limit and result.memory_count() == 0
  claim result.leaders.limit == settings.limit and result.leaders.all.is_empty()
  claim result.settings() == settings

  Picks {
    half_life: settings.half_life,
    pick_points: settings.pick_points,
    lead_margin: settings.lead_margin,
    memories: Memories.new(settings.limit),
    leaders: Leaders.new(settings.limit),
  }
}

pub fn Picks.memory_count(self) -> Size {
  claim result == @memories.all.size and result <= @limit()

  @memories.all.size
}

pub fn Picks.limit(self) -> Limit { @memories.limit }

// Records that the user chose an item after typing a query. The context is any tag for where they
// were, such as the kind of file that was open, or "" if there's none.
pub fn Picks.pick(edit self, query: Str, item: Str, context: Str, at: Moment) {
  claim any memory in @memories.all {
    memory.item == item
      and memory.prompt == Prompt.of(query, context)
      and (not prompts.fits_whole(query) or (memory.spelling else memory.prompt.query) == query)
  }

  claim identical(self, Picks { ..old self, memories: @memories, last_pick: @last_pick })
  claim memories.keeps_others(
    old @memories.all,
    @memories.all,
    @limit(),
    item,
    Prompt.of(query, context),
    Prompt.of(query, context).spelling_to_store(query),
    Time.of(at, @half_life),
  )

  prompt = Prompt.of(query, context)
  change = @memories.record(item, prompt, prompt.spelling_to_store(query), Time.of(at, @half_life))
  @last_pick = LastPick.new(item, prompt, change, @leaders)
}

// Returns the same candidates with the same scores, best first. The one that comes first is
// remembered as the leader for this query and context, and stays first until it's beaten by more
// than the margin, or has been behind for a half-life.
pub fn Picks.rerank(
  edit self,
  query: Str,
  candidates: [Candidate],
  context: Str,
  now: Moment,
) -> List<Candidate> {
  claim is_permutation(result, candidates)
  claim identical(self, Picks { ..old self, leaders: @leaders, last_pick: @last_pick })
  claim if candidates.is_empty() {
    identical(self, old self)
  } else {
    (old self).ranking(Prompt.of(query, context), candidates, now, result).is_of(candidates)
      and @leader(Prompt.of(query, context)) == result[0].id
      and @leaders.keeps_others_of(old @leaders, Prompt.of(query, context))
  }

  // A leader that's behind keeps the start of its wait, unless this list is earlier. Any other has
  // no wait.
  claim if not candidates.is_empty() {
    @behind_since(Prompt.of(query, context))
      == if (old self).is_behind(Prompt.of(query, context), candidates, now, result[0].id) {
        min((old self).behind_since(Prompt.of(query, context)) else now, now)
      } else {
        none
      }
  }

  // Each lead that the last picked item gains here is noted, for undo to take away.
  claim every lead in @leaders.all {
    if (old @leaders).are_distinct()
        and lead.item == @last_pick?.item
        and not @is_new_lead(lead.prompt) {
      (old @leaders).has_lead(lead.prompt, lead.item) and not (old self).is_new_lead(lead.prompt)
    }
  }

  if candidates.is_empty() { return [] }

  prompt = Prompt.of(query, context)
  leader = @leaders.get(prompt)
  totals = @totals(prompt, candidates, now)
  margin = leaders.margin_for(leader, now, @half_life, @lead_margin)
  ranked = ordering.ranked(candidates, totals, leader?.item, margin)

  first = ranked[0].id
  behind_since = leaders.next_wait(leader, ordering.is_behind(candidates, totals, first), now)
  @set_leader(Leader { prompt, item: first, behind_since }, leader)
  ranked
}

// Returns the memories that match, heaviest first, and then by item, query and context.
pub fn Picks.list(self, selection: Selection, now: Moment) -> List<Entry> {
  spec wanted = Matcher.of(selection)
  claim is_permutation(
    result,
    @selected(wanted).map(memory => memory.entry(Time.of(now, @half_life))),
  )
  claim every later in 1..result.size { result[later - 1].weight >= result[later].weight }

  @memories.list(Matcher.of(selection), Time.of(now, @half_life))
}

// Deletes the memories and the leaders that match, and returns how many memories went. If the
// selection gives a query, the leaders at each erased memory's query and at every start of it go
// too, in that memory's context. Even if none match, the last pick can no longer be undone.
pub fn Picks.erase(edit self, selection: Selection) -> Size {
  spec wanted = Matcher.of(selection)
  claim result == (old self).selected(wanted).size and @last_pick is none
  claim @memories.all
    == (old @memories.all).filter(memory => not wanted.matches(memory.item, memory.prompt))

  spec unmatched =
    (old @leaders.all).filter(leader => not wanted.matches(leader.item, leader.prompt))
  spec erased = (old self).selected(wanted).map(memory => memory.prompt)
  claim @leaders.all
    == if selection.query is none {
      unmatched
    } else {
      unmatched.filter(leader => not erased.any(whole => {
        leader.prompt.context == whole.context and whole.query.starts_with(leader.prompt.query)
      }))
    }

  matcher = Matcher.of(selection)
  @last_pick = none
  @leaders.erase(matcher)
  if selection.query is not none {
    prove @leaders.all == unmatched
    prove @memories.prompts(matcher) == erased
    @leaders.remove_at_starts_of(@memories.prompts(matcher))
  }

  @memories.erase(matcher)
}

// Deletes all that's remembered about an item, for every query and context, and any lead it holds.
// The last pick can no longer be undone.
pub fn Picks.forget(edit self, item: Str) {
  claim identical(@memories.all, (old @memories.all).filter(memory => memory.item != item))
  claim identical(@leaders.all, (old @leaders.all).filter(leader => leader.item != item))
  claim @last_pick is none

  _ = @erase(Selection { item })
}

// Takes back the pick that was reported last, and the leads that its item has gained since. Returns
// false if there's none, if it's already undone, or if `erase` or `forget` has been called since.
pub fn Picks.undo(edit self) -> Bool {
  claim result == (old @last_pick is not none) and @last_pick is none
  claim result or identical(self, old self)

  last = @last_pick.take() else return false
  @memories.revert(last.change)
  last.restore_leaders(edit @leaders)
  true
}

// Sets the leader that follows `previous`, and tells undo which leads that changes.
fn Picks.set_leader(edit self, shown: Leader, previous: Leader?) {
  dropped = @leaders.set(shown)
  if edit @last_pick is some(last) {
    if dropped is some(prompt) { last.note_dropped_leader(prompt) }
    if previous?.item != shown.item { last.note_new_leader(shown.prompt, shown.item) }
  }
}

fn Picks.totals(
  self,
  prompt: Prompt,
  candidates: [Candidate],
  now: Moment,
) -> List<ordering.Total> {
  claim result == @standings(prompt, candidates, now)

  support = @memories.support(prompt, Time.of(now, @half_life))
  candidates.map(candidate => {
    ordering.total(candidate.score, support.get(candidate.id) else 0, @pick_points)
  })
}

// The claims here and in proved.stet are written in terms of these definitions.

internal spec fn Picks.settings(self) -> Settings {
  Settings {
    limit: @memories.limit,
    half_life: @half_life,
    pick_points: @pick_points,
    lead_margin: @lead_margin,
  }
}

internal spec fn Picks.support(self, item: Str, prompt: Prompt, now: Moment) -> Int {
  memories.support_of(@memories.all, item, prompt, Time.of(now, @half_life))
}

internal spec fn Picks.remembered(self) -> [memories.Memory] { @memories.all }

internal spec fn Picks.selected(self, matcher: Matcher) -> [memories.Memory] {
  @memories.all.filter(memory => matcher.matches(memory.item, memory.prompt))
}

internal spec fn Picks.standing(
  self,
  candidate: Candidate,
  prompt: Prompt,
  now: Moment,
) -> ordering.Total {
  ordering.total(candidate.score, @support(candidate.id, prompt, now), @pick_points)
}

internal spec fn Picks.standings(
  self,
  prompt: Prompt,
  candidates: [Candidate],
  now: Moment,
) -> [ordering.Total] {
  candidates.map(candidate => @standing(candidate, prompt, now))
}

internal spec fn Picks.leader(self, prompt: Prompt) -> Text? { @leaders.get(prompt)?.item }

internal spec fn Picks.behind_since(self, prompt: Prompt) -> Moment? {
  @leaders.get(prompt)?.behind_since
}

internal spec fn Picks.is_half_life_on(self, earlier: Moment, later: Moment) -> Bool {
  later.micros() - earlier.micros() >= 1000 * @half_life.ms()
}

// How far behind the leader can be and still come first. That's not at all once its wait is over.
internal spec fn Picks.margin(self, prompt: Prompt, now: Moment) -> Points {
  is_over = @behind_since(prompt) is some(start) and @is_half_life_on(start, now)
  if is_over { 0 } else { @lead_margin }
}

internal spec fn Picks.is_behind(
  self,
  prompt: Prompt,
  candidates: [Candidate],
  now: Moment,
  item: Text,
) -> Bool {
  not ordering.can_hold_lead(candidates, @standings(prompt, candidates, now), item, 0)
}

internal spec fn Picks.leads(self) -> Leaders { @leaders }

internal spec fn Picks.is_new_lead(self, prompt: Prompt) -> Bool {
  @last_pick is some(last) and last.new_leads.has(prompt)
}

internal spec fn Picks.ranking(
  self,
  prompt: Prompt,
  candidates: [Candidate],
  now: Moment,
  shown: [Candidate],
) -> ordering.Ranking {
  ordering.Ranking {
    totals: @standings(prompt, candidates, now),
    leader: @leader(prompt),
    margin: @margin(prompt, now),
    shown,
  }
}

internal spec fn Picks.differs_only_in_leads(self, other: Picks) -> Bool {
  @settings() == other.settings()
    and @memories.all == other.memories.all
    and @last_pick is some(last)
    and other.last_pick is some(same)
    and last.item == same.item
    and last.prompt == same.prompt
    and last.change == same.change
    and last.leader == same.leader
    and last.behind_since == same.behind_since
}
