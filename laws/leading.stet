// A leader stays first until it's clearly overtaken, and no longer.
part of proved

// Returns the list as it's shown first, and then with other candidates at another time.
pub fn rerank_twice(
  edit picks: Picks,
  query: Str,
  context: Str,
  first: [Candidate],
  then: Moment,
  second: [Candidate],
  now: Moment,
) -> (List<Candidate>, List<Candidate>) {
  require not first.is_empty(), not second.is_empty()

  spec prompt = Prompt.of(query, context)

  // The leader's wait is over if it was behind in the first list, and that list, or the start of a
  // wait that it already had, is a half-life ago.
  spec since = min((old picks).behind_since(prompt) else then, then)
  spec is_wait_over = not is_within(old picks, prompt, then, result.0[0], first, 0)
    and (old picks).is_half_life_on(since, now)
  spec margin = if is_wait_over { 0 } else { (old picks).lead_margin }

  // The leader stays first if nothing beats it by more than the margin, or by anything once its
  // wait is over.
  claim every leader in second {
    if leader.id == result.0[0].id and is_within(picks, prompt, now, leader, second, margin) {
      result.1[0].id == leader.id
    }
  }

  // Whatever is first is within that margin of the best, and is the best if it has taken the lead.
  claim is_within(
    picks,
    prompt,
    now,
    result.1[0],
    second,
    if result.1[0].id == result.0[0].id { margin } else { 0 },
  )

  before = picks.rerank(query, first, context, then)
  after = picks.rerank(query, second, context, now)
  (before, after)
}

// Shows one list after another at a query and context, and returns what came first in each.
pub fn rerank_repeatedly(
  edit picks: Picks,
  query: Str,
  context: Str,
  lists: [Showing],
) -> List<Candidate> {
  require every list in lists {
    list.query == query and list.context == context and not list.candidates.is_empty()
  }

  spec prompt = Prompt.of(query, context)
  spec start = old picks
  claim result.size == lists.size

  // Nothing stays first through a half-life of lists in which it's behind.
  claim if are_all_behind(start, prompt, lists, result) {
    every later in 0..lists.size {
      every earlier in 0..later {
        not start.is_half_life_on(lists[earlier].at, lists[later].at)
      }
    }
  }

  // This shows the prover that the query can be folded, even if there are no lists.
  _ = Prompt.of(query, context)

  var firsts = List<Candidate>()
  for done, list in lists {
    invariant firsts.size == done
    invariant if are_all_behind(start, prompt, lists, firsts) {
      every later in 0..done {
        picks.behind_since(prompt) is some(since)
          and since <= lists[later].at
          and every earlier in 0..later {
            not start.is_half_life_on(lists[earlier].at, lists[later].at)
          }
      }
    }

    firsts.push(picks.rerank(query, list.candidates, context, list.at)[0])
  }

  firsts
}

spec fn are_all_behind(
  picks: Picks,
  prompt: Prompt,
  lists: [Showing],
  firsts: [Candidate],
) -> Bool {
  firsts.size <= lists.size and every index, first in firsts {
    not is_within(picks, prompt, lists[index].at, first, lists[index].candidates, 0)
  }
}
