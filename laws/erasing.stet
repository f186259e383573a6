// Forgetting leaves no influence, and erasing takes just what's listed.
part of proved

// A forgotten item stands on the caller's score alone and leads nowhere. Nothing else changes.
pub fn forget(edit picks: Picks, item: Str) {
  claim every candidate: Candidate, prompt: Prompt, now: Moment {
    picks.standing(candidate, prompt, now)
      == if candidate.id == item {
        point * candidate.score
      } else {
        (old picks).standing(candidate, prompt, now)
      }
  }

  claim every prompt: Prompt {
    picks.leader(prompt) != item
      and ((old picks).leader(prompt) == item
        or picks.leads().get(prompt) == (old picks).leads().get(prompt))
  }

  picks.forget(item)
}

// Returns the picks after some visits and then forgetting an item, and those after the same visits
// without its picks. Their leaders may differ, since they showed different lists. In each visit a
// list is shown, and then an item may be picked.
pub fn forget_or_never_pick(
  settings: Settings,
  visits: [(Showing, Text?)],
  forgotten: Str,
) -> (Picks, Picks) {
  require visits.size <= settings.limit
  claim result.0.remembered() == result.1.remembered()

  var picks = Picks.new(settings), without = Picks.new(settings)
  for done, (list, choice) in visits {
    invariant picks.remembered().size <= done
    invariant picks.remembered().filter(memory => memory.item != forgotten) == without.remembered()

    _ = picks.rerank(list.query, list.candidates, list.context, list.at)
    _ = without.rerank(list.query, list.candidates, list.context, list.at)
    item = choice else continue
    spec before = picks.remembered()
    picks.pick(list.query, item, list.context, list.at)
    spec prompt = Prompt.of(list.query, list.context)
    proof memories.pick_ignores_other_items(
      before,
      item,
      prompt,
      prompt.spelling_to_store(list.query),
      Time.of(list.at, settings.half_life),
      forgotten,
    )
    if item != forgotten { without.pick(list.query, item, list.context, list.at) }
  }

  picks.forget(forgotten)
  (picks, without)
}

// Returns what a selection lists before it's erased, the number erased, and what it lists after.
pub fn list_around_erase(
  edit picks: Picks,
  selection: Selection,
  now: Moment,
) -> (List<Entry>, Size, List<Entry>) {
  claim result.1 == result.0.size and result.2.is_empty()
  claim picks.memory_count() == (old picks).memory_count() - result.0.size

  // If it gave a query, no leader in an erased row's context holds any start of that row's query.
  claim if selection.query is not none {
    every entry in result.0 {
      every lead in picks.leads().all {
        lead.prompt.context != entry.context or not entry.query.starts_with(lead.prompt.query)
      }
    }
  }

  before = picks.list(selection, now)
  count = picks.erase(selection)
  (before, count, picks.list(selection, now))
}
