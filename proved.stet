// The package's rules, each as a function that makes the real calls. Users can't import this file.
import ./ordering
import ./prompts { Prompt }
import ./remembered_picks { Candidate, Picks }

// Returns the list as it's shown before and after a pick.
pub fn rerank_around_pick(
  edit picks: Picks,
  query: Str,
  item: Str,
  context: Str,
  candidates: [Candidate],
  at: Moment,
  now: Moment,
) -> (List<Candidate>, List<Candidate>) {
  require at <= now

  // Wherever the item was, it's now there or higher.
  claim every place, candidate in result.0 {
    if candidate.id == item {
      result.1.size == result.0.size and any higher in 0..=place { result.1[higher].id == item }
    }
  }

  spec prompt = Prompt.of(query, context)
  spec start = picks
  before = picks.rerank(query, candidates, context, now)
  picks.pick(query, item, context, at)
  spec picked = picks
  after = picks.rerank(query, candidates, context, now)

  spec from = start.standings(prompt, candidates, now)
  spec to = picked.standings(prompt, candidates, now)
  prove every candidate in candidates {
    if candidate.id == item {
      picked.support(candidate.id, prompt, now) >= start.support(candidate.id, prompt, now)
    } else {
      picked.support(candidate.id, prompt, now) <= start.support(candidate.id, prompt, now)
    }
  }

  prove every candidate in candidates {
    if candidate.id == item {
      picked.standing(candidate, prompt, now) >= start.standing(candidate, prompt, now)
    } else {
      picked.standing(candidate, prompt, now) <= start.standing(candidate, prompt, now)
    }
  } by {
    spec was = start.support(candidate.id, prompt, now)
    spec new = picked.support(candidate.id, prompt, now)
    ordering.support_raises_total(candidate.score, was, new, start.pick_points)
    ordering.support_raises_total(candidate.score, new, was, start.pick_points)
  }

  prove ordering.favors(item, candidates, from, to)
  prove every place, candidate in before {
    if candidate.id == item {
      after.size == before.size and any higher in 0..=place { after[higher].id == item }
    }
  } by {
    ordering.favored_item_never_sinks(
      item,
      candidates,
      from,
      to,
      start.leader(prompt),
      start.lead_margin,
      before,
      after,
      place,
    )
  }

  (before, after)
}
