// Undo gives back the memories, and the list that was picked from.
part of proved

// Picks an item, shows any lists, and then undoes the pick.
pub fn pick_and_undo(edit picks: Picks, pick: Pick, between: [Showing]) -> Bool {
  spec prompt = Prompt.of(pick.query, pick.context)
  claim result and picks.remembered() == (old picks).remembered()
  claim picks.settings() == (old picks).settings()
  claim picks.leads().get(prompt) == (old picks).leads().get(prompt)

  // The item is left with no lead that it didn't have.
  spec had = (old picks).leads()
  claim if had.are_distinct() {
    every lead in picks.leads().all {
      lead.item != pick.item or had.has_lead(lead.prompt, pick.item)
    }
  }

  picks.pick(pick.query, pick.item, pick.context, pick.at)
  spec picked = picks
  for showing in between {
    invariant picks.differs_only_in_leads(picked)
    invariant if had.are_distinct() {
      picks.leads().are_distinct() and every lead in picks.leads().all {
        lead.item != pick.item
          or picks.is_new_lead(lead.prompt)
          or had.has_lead(lead.prompt, pick.item)
      }
    }

    _ = picks.rerank(showing.query, showing.candidates, showing.context, showing.at)
  }

  picks.undo()
}

// Returns the list that an item was picked from, and the same list after the pick is undone.
pub fn rerank_around_undo(
  edit picks: Picks,
  pick: Pick,
  candidates: [Candidate],
  between: [Showing],
  now: Moment,
) -> (List<Candidate>, List<Candidate>) {
  claim result.0 == result.1

  spec prompt = Prompt.of(pick.query, pick.context)
  spec start = picks
  before = picks.rerank(pick.query, candidates, pick.context, now)
  _ = pick_and_undo(edit picks, pick, between)
  spec undone = picks
  after = picks.rerank(pick.query, candidates, pick.context, now)

  // The totals are as they were, and the first list's first candidate is the leader again.
  prove if not candidates.is_empty() { before == after } by {
    ordering.ranking_is_steady(
      candidates,
      start.ranking(prompt, candidates, now, before),
      undone.ranking(prompt, candidates, now, after),
    )
  }

  (before, after)
}
