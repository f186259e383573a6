// A pick never lowers its item, and enough picks put it first.
part of proved

// Returns the list as it's shown before and after a pick.
pub fn rerank_around_pick(
  edit picks: Picks,
  pick: Pick,
  candidates: [Candidate],
  now: Moment,
) -> (List<Candidate>, List<Candidate>) {
  claim is_permutation(result.0, candidates) and is_permutation(result.1, candidates)
  claim is_no_lower(pick.item, result.0, result.1)

  spec start = picks
  before = picks.rerank(pick.query, candidates, pick.context, now)
  picks.pick(pick.query, pick.item, pick.context, pick.at)
  spec picked = picks
  after = picks.rerank(pick.query, candidates, pick.context, now)

  spec prompt = Prompt.of(pick.query, pick.context)
  proof support_never_lowers(pick.item, start, picked, prompt, candidates, now, before, after)
  (before, after)
}

// Returns the list as it would be shown without a pick and with it, while there's room. README.md
// says how it can differ once the memory is full.
pub fn rerank_without_and_with_pick(
  picks: Picks,
  pick: Pick,
  candidates: [Candidate],
  now: Moment,
) -> (List<Candidate>, List<Candidate>) {
  require picks.memory_count() < picks.limit()
  claim is_no_lower(pick.item, result.0, result.1)

  var unchanged = copy picks, changed = copy picks
  changed.pick(pick.query, pick.item, pick.context, pick.at)
  spec picked = changed
  before = unchanged.rerank(pick.query, candidates, pick.context, now)
  after = changed.rerank(pick.query, candidates, pick.context, now)

  spec prompt = Prompt.of(pick.query, pick.context)
  proof support_never_lowers(pick.item, picks, picked, prompt, candidates, now, before, after)
  (before, after)
}

// Wherever the item was, it's now there or higher.
spec fn is_no_lower(item: Str, before: [Candidate], after: [Candidate]) -> Bool {
  every place, candidate in before {
    if candidate.id == item {
      after.size == before.size and any higher in 0..=place { after[higher].id == item }
    }
  }
}

// Support that has only moved toward an item has raised only its standing, which can't move it
// down.
proof fn support_never_lowers(
  item: Str,
  start: Picks,
  picked: Picks,
  prompt: Prompt,
  candidates: [Candidate],
  now: Moment,
  before: [Candidate],
  after: [Candidate],
) {
  spec from = start.ranking(prompt, candidates, now, before)
  spec to = picked.ranking(prompt, candidates, now, after)

  require picked.pick_points == start.pick_points
  require every id: Text {
    gain = picked.support(id, prompt, now) - start.support(id, prompt, now)
    if id == item { gain >= 0 } else { gain <= 0 }
  }

  require before.size == 0 or (from.is_of(candidates) and to.is_of(candidates))
  require before.size == 0 or to.follows(from) or to.differs_only_for(item, from, candidates)

  claim is_no_lower(item, before, after)

  prove every candidate in candidates {
    if candidate.id == item {
      picked.standing(candidate, prompt, now) >= start.standing(candidate, prompt, now)
    } else {
      picked.standing(candidate, prompt, now) <= start.standing(candidate, prompt, now)
    }
  }

  // So the second ranking favors the item.
  prove ordering.favors(item, candidates, from.totals, to.totals)
  prove every place, candidate in before {
    if candidate.id == item {
      after.size == before.size and any higher in 0..=place { after[higher].id == item }
    }
  } by {
    ordering.favored_item_never_sinks(item, candidates, from, to, place)
  }
}

// Returns the list as it's shown after an item has been picked `root` times `root` times at once.
pub fn rerank_after_habit(
  edit picks: Picks,
  query: Str,
  favorite: Candidate,
  context: Str,
  candidates: [Candidate],
  root: Int,
  now: Moment,
) -> List<Candidate> {
  require candidates.has(favorite), 0 <= root <= 20_000

  spec prompt = Prompt.of(query, context)
  spec start = old picks
  spec earned = favorite.score + root * start.pick_points

  // Whatever was remembered, it's first once those picks alone take it clear of the others.
  claim if (every rival in candidates {
    rival.id == favorite.id
      or start.standing(rival, prompt, now) < point * (earned - start.lead_margin)
  }) {
    result[0].id == favorite.id
  }

  pick_repeatedly(edit picks, query, favorite.id, context, root * root, now)
  spec picked = picks
  shown = picks.rerank(query, candidates, context, now)

  proof ordering.picks_earn_points(
    favorite.score,
    picked.support(favorite.id, prompt, now),
    root,
    start.pick_points,
  )
  prove picked.standing(favorite, prompt, now) >= point * earned
  prove every rival in candidates {
    rival.id == favorite.id
      or picked.standing(rival, prompt, now) <= start.standing(rival, prompt, now)
  } by {
    ordering.support_raises_total(
      rival.score,
      picked.support(rival.id, prompt, now),
      start.support(rival.id, prompt, now),
      start.pick_points,
    )
  }

  prove candidates.has(shown[0])
  prove is_within(picked, prompt, now, shown[0], candidates, start.lead_margin)
  shown
}

fn pick_repeatedly(
  edit picks: Picks,
  query: Str,
  item: Str,
  context: Str,
  times: Size,
  now: Moment,
) {
  spec prompt = Prompt.of(query, context)
  claim has_gained(old picks, picks, item, prompt, now, times)

  for done in 0..times {
    invariant has_gained(old picks, picks, item, prompt, now, done)

    picks.pick(query, item, context, now)
  }
}

// Whether an item has gained this many fresh picks, or has 500 million, and no other has gained
// any.
spec fn has_gained(
  before: Picks,
  after: Picks,
  item: Str,
  prompt: Prompt,
  now: Moment,
  count: Int,
) -> Bool {
  after.settings() == before.settings()
    and after.support(item, prompt, now)
      >= min(before.support(item, prompt, now) + count * one_pick, 500_000_000 * one_pick)
    and every other: Text {
      other == item or after.support(other, prompt, now) <= before.support(other, prompt, now)
    }
}
