// The package's rules, each as a function that makes the real calls. Users can't import this file.
import ./fading { Count, Time, one_pick }
import ./memories { Memories }
import ./ordering
import ./prompts { Prompt, Spelling }
import ./remembered_picks { Candidate, Entry, Picks, Selection, Settings }

// A standing is in 1024ths of a point. The laws don't take that from ordering.stet, so that a slip
// there can't change what they say.
const point = 1024

// The arguments of a call to `pick`.
pub data Pick { query: Text, item: Text, context: Text, at: Moment }

// The arguments of a call to `rerank`.
pub data Showing { query: Text, context: Text, candidates: List<Candidate>, at: Moment }

// Returns the list as it's shown before and after a pick.
pub fn rerank_around_pick(
  edit picks: Picks,
  pick: Pick,
  candidates: [Candidate],
  now: Moment,
) -> (List<Candidate>, List<Candidate>) {
  claim is_permutation(result.0, candidates) and is_permutation(result.1, candidates)
  claim is_no_lower(pick.item, result.0, result.1)

  spec start = picks
  before = picks.rerank(pick.query, candidates, pick.context, now)
  picks.pick(pick.query, pick.item, pick.context, pick.at)
  spec picked = picks
  after = picks.rerank(pick.query, candidates, pick.context, now)

  spec prompt = Prompt.of(pick.query, pick.context)
  proof support_never_lowers(pick.item, start, picked, prompt, candidates, now, before, after)
  (before, after)
}

// Returns the list as it would be shown without a pick and with it, while there's room. README.md
// says how it can differ once the memory is full.
pub fn rerank_without_and_with_pick(
  picks: Picks,
  pick: Pick,
  candidates: [Candidate],
  now: Moment,
) -> (List<Candidate>, List<Candidate>) {
  require picks.memory_count() < picks.limit()
  claim is_no_lower(pick.item, result.0, result.1)

  var unchanged = copy picks, changed = copy picks
  changed.pick(pick.query, pick.item, pick.context, pick.at)
  spec picked = changed
  before = unchanged.rerank(pick.query, candidates, pick.context, now)
  after = changed.rerank(pick.query, candidates, pick.context, now)

  spec prompt = Prompt.of(pick.query, pick.context)
  proof support_never_lowers(pick.item, picks, picked, prompt, candidates, now, before, after)
  (before, after)
}

// Wherever the item was, it's now there or higher.
spec fn is_no_lower(item: Str, before: [Candidate], after: [Candidate]) -> Bool {
  every place, candidate in before {
    if candidate.id == item {
      after.size == before.size and any higher in 0..=place { after[higher].id == item }
    }
  }
}

// Support that has only moved toward an item has raised only its standing, which can't move it
// down.
proof fn support_never_lowers(
  item: Str,
  start: Picks,
  picked: Picks,
  prompt: Prompt,
  candidates: [Candidate],
  now: Moment,
  before: [Candidate],
  after: [Candidate],
) {
  spec from = start.ranking(prompt, candidates, now, before)
  spec to = picked.ranking(prompt, candidates, now, after)

  require picked.pick_points == start.pick_points
  require every id: Text {
    gain = picked.support(id, prompt, now) - start.support(id, prompt, now)
    if id == item { gain >= 0 } else { gain <= 0 }
  }

  require before.size == 0 or (from.is_of(candidates) and to.is_of(candidates))
  require before.size == 0 or to.follows(from) or to.differs_only_for(item, from, candidates)

  claim is_no_lower(item, before, after)

  prove every candidate in candidates {
    if candidate.id == item {
      picked.standing(candidate, prompt, now) >= start.standing(candidate, prompt, now)
    } else {
      picked.standing(candidate, prompt, now) <= start.standing(candidate, prompt, now)
    }
  }

  prove ordering.favors(item, candidates, from.totals, to.totals)
  prove every place, candidate in before {
    if candidate.id == item {
      after.size == before.size and any higher in 0..=place { after[higher].id == item }
    }
  } by {
    ordering.favored_item_never_sinks(item, candidates, from, to, place)
  }
}

// Returns the list as it's shown after an item has been picked `root` times `root` times at once.
pub fn rerank_after_habit(
  edit picks: Picks,
  query: Str,
  favorite: Candidate,
  context: Str,
  candidates: [Candidate],
  root: Int,
  now: Moment,
) -> List<Candidate> {
  require candidates.has(favorite), 0 <= root <= 20_000

  spec prompt = Prompt.of(query, context)
  spec start = old picks
  spec earned = favorite.score + root * start.pick_points

  // Whatever was remembered, it's first once those picks alone take it clear of the others.
  claim if (every rival in candidates {
    rival.id == favorite.id
      or start.standing(rival, prompt, now) < point * (earned - start.lead_margin)
  }) {
    result[0].id == favorite.id
  }

  pick_repeatedly(edit picks, query, favorite.id, context, root * root, now)
  spec picked = picks
  shown = picks.rerank(query, candidates, context, now)

  proof ordering.picks_earn_points(
    favorite.score,
    picked.support(favorite.id, prompt, now),
    root,
    start.pick_points,
  )
  prove picked.standing(favorite, prompt, now) >= point * earned
  prove every rival in candidates {
    rival.id == favorite.id
      or picked.standing(rival, prompt, now) <= start.standing(rival, prompt, now)
  } by {
    ordering.support_raises_total(
      rival.score,
      picked.support(rival.id, prompt, now),
      start.support(rival.id, prompt, now),
      start.pick_points,
    )
  }

  prove candidates.has(shown[0])
  prove is_within(picked, prompt, now, shown[0], candidates, start.lead_margin)
  shown
}

fn pick_repeatedly(
  edit picks: Picks,
  query: Str,
  item: Str,
  context: Str,
  times: Size,
  now: Moment,
) {
  spec prompt = Prompt.of(query, context)
  claim has_gained(old picks, picks, item, prompt, now, times)

  for done in 0..times {
    invariant has_gained(old picks, picks, item, prompt, now, done)

    picks.pick(query, item, context, now)
  }
}

// Whether an item has gained this many fresh picks, or has 500 million, and no other has gained
// any.
spec fn has_gained(
  before: Picks,
  after: Picks,
  item: Str,
  prompt: Prompt,
  now: Moment,
  count: Int,
) -> Bool {
  after.settings() == before.settings()
    and after.support(item, prompt, now)
      >= min(before.support(item, prompt, now) + count * one_pick, 500_000_000 * one_pick)
    and every other: Text {
      other == item or after.support(other, prompt, now) <= before.support(other, prompt, now)
    }
}

// A memory that isn't dated in the future loses half its weight in a half-life, to within rounding.
pub proof fn memories_halve(picks: Picks, now: Moment, later: Moment) {
  require later.ms() == now.ms() + picks.settings().half_life.ms()

  spec from = Time.of(now, picks.settings().half_life)
  spec to = Time.of(later, picks.settings().half_life)
  claim every memory in picks.remembered() {
    if memory.picks.is_due(from) {
      0 <= memory.picks.weight_at(from) / 2 - memory.picks.weight_at(to) <= 1
    }
  }

  fading.every_count_halves(from, to)
}

// Counts some picks as a memory does, whether they join it or it takes them over.
pub fn count_picks(first: Time, rest: [Time]) -> Count {
  // Whatever their dates and order, they never weigh more than they would fresh.
  claim every now: Time { result.weight_at(now) <= (1 + rest.size) * one_pick }

  var count = Count.of_one_pick(first)
  for done, at in rest {
    invariant count.ceiling <= (1 + done) * one_pick

    count = count.with_pick(at)
  }

  count
}

// Returns the picks after some have been reported, with any dates and any limit.
pub fn pick_afresh(settings: Settings, reports: [Pick], item: Str, now: Moment) -> Picks {
  // All of an item's memories together weigh no more than its picks would fresh.
  spec time = Time.of(now, settings.half_life)
  claim result.remembered()
      .sum(memory => if memory.item == item { memory.picks.weight_at(time) } else { 0 })
    <= one_pick * reports.count(report => report.item == item)

  // If none is dated ahead, they all fade as `memories_halve` says.
  claim if reports.all(report => report.at <= now) { memories.are_due(result.remembered(), time) }

  var picks = Picks.new(settings)
  for done, report in reports {
    invariant memories.ceiling_of(picks.remembered(), item)
      <= one_pick * reports[..done].count(earlier => earlier.item == item)
    invariant if reports.all(other => other.at <= now) {
      memories.are_due(picks.remembered(), time)
    }

    picks.pick(report.query, report.item, report.context, report.at)
  }

  picks
}

// Returns the list as it's shown first, and then with other candidates at another time.
pub fn rerank_twice(
  edit picks: Picks,
  query: Str,
  context: Str,
  first: [Candidate],
  then: Moment,
  second: [Candidate],
  now: Moment,
) -> (List<Candidate>, List<Candidate>) {
  require not first.is_empty(), not second.is_empty()

  spec prompt = Prompt.of(query, context)

  // The leader's wait is over if it was behind in the first list, and that list, or the start of a
  // wait that it already had, is a half-life ago.
  spec since = min((old picks).behind_since(prompt) else then, then)
  spec is_wait_over = not is_within(old picks, prompt, then, result.0[0], first, 0)
    and (old picks).is_half_life_on(since, now)
  spec margin = if is_wait_over { 0 } else { (old picks).lead_margin }

  // The leader stays first if nothing beats it by more than the margin, or by anything once its
  // wait is over.
  claim every leader in second {
    if leader.id == result.0[0].id and is_within(picks, prompt, now, leader, second, margin) {
      result.1[0].id == leader.id
    }
  }

  // Whatever is first is within that margin of the best, and is the best if it has taken the lead.
  claim is_within(
    picks,
    prompt,
    now,
    result.1[0],
    second,
    if result.1[0].id == result.0[0].id { margin } else { 0 },
  )

  before = picks.rerank(query, first, context, then)
  after = picks.rerank(query, second, context, now)
  (before, after)
}

// Shows one list after another at a query and context, and returns what came first in each.
pub fn rerank_repeatedly(
  edit picks: Picks,
  query: Str,
  context: Str,
  lists: [Showing],
) -> List<Candidate> {
  require every list in lists {
    list.query == query and list.context == context and not list.candidates.is_empty()
  }

  spec prompt = Prompt.of(query, context)
  spec start = old picks
  claim result.size == lists.size

  // Nothing stays first through a half-life of lists in which it's behind.
  claim if are_all_behind(start, prompt, lists, result) {
    every later in 0..lists.size {
      every earlier in 0..later {
        not start.is_half_life_on(lists[earlier].at, lists[later].at)
      }
    }
  }

  // This shows the prover that the query can be folded, even if there are no lists.
  _ = Prompt.of(query, context)

  var firsts = List<Candidate>()
  for done, list in lists {
    invariant firsts.size == done
    invariant if are_all_behind(start, prompt, lists, firsts) {
      every later in 0..done {
        picks.behind_since(prompt) is some(since)
          and since <= lists[later].at
          and every earlier in 0..later {
            not start.is_half_life_on(lists[earlier].at, lists[later].at)
          }
      }
    }

    firsts.push(picks.rerank(query, list.candidates, context, list.at)[0])
  }

  firsts
}

spec fn are_all_behind(
  picks: Picks,
  prompt: Prompt,
  lists: [Showing],
  firsts: [Candidate],
) -> Bool {
  firsts.size <= lists.size and every index, first in firsts {
    not is_within(picks, prompt, lists[index].at, first, lists[index].candidates, 0)
  }
}

// Whether no rival stands more than this many points above the candidate.
spec fn is_within(
  picks: Picks,
  prompt: Prompt,
  now: Moment,
  candidate: Candidate,
  rivals: [Candidate],
  points: Int,
) -> Bool {
  every rival in rivals {
    picks.standing(rival, prompt, now) <= picks.standing(candidate, prompt, now) + point * points
  }
}

// A forgotten item stands on the caller's score alone and leads nowhere. Nothing else changes.
pub fn forget(edit picks: Picks, item: Str) {
  claim every candidate: Candidate, prompt: Prompt, now: Moment {
    picks.standing(candidate, prompt, now)
      == if candidate.id == item {
        point * candidate.score
      } else {
        (old picks).standing(candidate, prompt, now)
      }
  }

  claim every prompt: Prompt {
    picks.leader(prompt) != item
      and ((old picks).leader(prompt) == item
        or picks.leads().get(prompt) == (old picks).leads().get(prompt))
  }

  picks.forget(item)
}

// Returns the picks after some visits and then forgetting an item, and those after the same visits
// without its picks. Their leaders may differ, since they showed different lists.
// In each visit a list is shown, and then an item may be picked.
pub fn forget_or_never_pick(
  settings: Settings,
  visits: [(Showing, Text?)],
  forgotten: Str,
) -> (Picks, Picks) {
  require visits.size <= settings.limit
  claim result.0.remembered() == result.1.remembered()

  var picks = Picks.new(settings), without = Picks.new(settings)
  for done, (list, choice) in visits {
    invariant picks.remembered().size <= done
    invariant picks.remembered().filter(memory => memory.item != forgotten) == without.remembered()

    _ = picks.rerank(list.query, list.candidates, list.context, list.at)
    _ = without.rerank(list.query, list.candidates, list.context, list.at)
    item = choice else continue
    spec before = picks.remembered()
    picks.pick(list.query, item, list.context, list.at)
    spec prompt = Prompt.of(list.query, list.context)
    proof memories.pick_ignores_other_items(
      before,
      item,
      prompt,
      prompt.other_spelling(list.query),
      Time.of(list.at, settings.half_life),
      forgotten,
    )
    if item != forgotten { without.pick(list.query, item, list.context, list.at) }
  }

  picks.forget(forgotten)
  (picks, without)
}

// Returns what a selection lists before it's erased, the number erased, and what it lists after.
pub fn list_around_erase(
  edit picks: Picks,
  selection: Selection,
  now: Moment,
) -> (List<Entry>, Size, List<Entry>) {
  claim result.1 == result.0.size and result.2.is_empty()
  claim picks.memory_count() == (old picks).memory_count() - result.0.size

  // If it gave a query, no leader in an erased row's context holds any start of that row's query.
  claim if selection.query is not none {
    every entry in result.0 {
      every lead in picks.leads().all {
        lead.prompt.context != entry.context or not entry.query.starts_with(lead.prompt.query)
      }
    }
  }

  before = picks.list(selection, now)
  count = picks.erase(selection)
  (before, count, picks.list(selection, now))
}

// Returns the whole history after a pick.
pub fn list_after_pick(edit picks: Picks, pick: Pick, now: Moment) -> List<Entry> {
  claim if prompts.fits_whole(pick.query) {
    any entry in result {
      entry.item == pick.item and entry.context == pick.context and entry.typed == pick.query
    }
  }

  picks.pick(pick.query, pick.item, pick.context, pick.at)
  picks.list(Selection {}, now)
}

// Picks an item, shows any lists, and then undoes the pick.
pub fn pick_and_undo(edit picks: Picks, pick: Pick, between: [Showing]) -> Bool {
  spec prompt = Prompt.of(pick.query, pick.context)
  claim result and picks.remembered() == (old picks).remembered()
  claim picks.settings() == (old picks).settings()
  claim picks.leads().get(prompt) == (old picks).leads().get(prompt)

  // The item is left with no lead that it didn't have.
  spec had = (old picks).leads()
  claim if had.are_distinct() {
    every lead in picks.leads().all {
      lead.item != pick.item or had.has_lead(lead.prompt, pick.item)
    }
  }

  picks.pick(pick.query, pick.item, pick.context, pick.at)
  spec picked = picks
  for showing in between {
    invariant picks.differs_only_in_leads(picked)
    invariant if had.are_distinct() {
      picks.leads().are_distinct() and every lead in picks.leads().all {
        lead.item != pick.item
          or picks.is_new_lead(lead.prompt)
          or had.has_lead(lead.prompt, pick.item)
      }
    }

    _ = picks.rerank(showing.query, showing.candidates, showing.context, showing.at)
  }

  picks.undo()
}

// Returns the list that an item was picked from, and the same list after the pick is undone.
pub fn rerank_around_undo(
  edit picks: Picks,
  pick: Pick,
  candidates: [Candidate],
  between: [Showing],
  now: Moment,
) -> (List<Candidate>, List<Candidate>) {
  claim result.0 == result.1

  spec prompt = Prompt.of(pick.query, pick.context)
  spec start = picks
  before = picks.rerank(pick.query, candidates, pick.context, now)
  _ = pick_and_undo(edit picks, pick, between)
  spec undone = picks
  after = picks.rerank(pick.query, candidates, pick.context, now)

  // The totals are as they were, and the first list's first candidate is the leader again.
  prove if not candidates.is_empty() { before == after } by {
    ordering.ranking_is_steady(
      candidates,
      start.ranking(prompt, candidates, now, before),
      undone.ranking(prompt, candidates, now, after),
    )
  }

  (before, after)
}

// Records one pick, spelled two ways, in two sets of memories that differ only in spelling.
pub fn record_spelled_two_ways(
  edit one: Memories,
  edit other: Memories,
  item: Str,
  prompt: Prompt,
  spelling: Spelling?,
  other_spelling: Spelling?,
  at: Time,
) {
  proved require one.limit == other.limit and memories.differ_only_in_spelling(one.all, other.all)
  claim memories.differ_only_in_spelling(one.all, other.all)

  proof memories.pick_ignores_spellings(one, other, item, prompt, at)
  _ = one.record(item, prompt, spelling, at)
  _ = other.record(item, prompt, other_spelling, at)
}

// Memories that differ only in spelling give each candidate the same standing.
pub proof fn spelling_changes_no_standing(
  one: Picks,
  other: Picks,
  candidate: Candidate,
  prompt: Prompt,
  now: Moment,
) {
  require one.settings() == other.settings()
  require memories.differ_only_in_spelling(one.remembered(), other.remembered())
  claim one.standing(candidate, prompt, now) == other.standing(candidate, prompt, now)
}
