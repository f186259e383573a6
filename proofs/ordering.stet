// Shows that an item can't be moved down by raising its total and lowering the others.
part of ordering

// Whether the change from `before` to `after` favors an item. Entries that share an id move
// together.
pub spec fn favors(item: Str, candidates: [Candidate], before: [Total], after: [Total]) -> Bool {
  candidates.size == before.size == after.size
    and (every at in 0..before.size {
      if candidates[at].id == item { after[at] >= before[at] } else { after[at] <= before[at] }
    })
    and every a in 0..before.size {
      every b in 0..before.size {
        if candidates[a].id == candidates[b].id { after[a] - before[a] == after[b] - before[b] }
      }
    }
}

// Whether the second of two rankings has the first one's front as its leader, and no less of a
// margin. Or it may have the same leader and margin, if the other items' totals are the same too.
spec fn follows(
  item: Str,
  candidates: [Candidate],
  before: [Total],
  after: [Total],
  leader: Text?,
  front_id: Text,
  next_leader: Text?,
  margin: Int,
  next_margin: Int,
) -> Bool {
  (next_leader == front_id and next_margin >= margin)
    or (next_leader == leader and next_margin == margin and every at, candidate in candidates {
      candidate.id == item or after.get(at) == before.get(at)
    })
}

// Nothing goes before a favored entry that didn't already.
proof fn nothing_overtakes(
  item: Str,
  candidates: [Candidate],
  before: [Total],
  after: [Total],
  leader: Text?,
  next_leader: Text?,
  margin: Points,
  next_margin: Points,
  first: Int,
  next_first: Int,
  at: Int,
) {
  require favors(item, candidates, before, after)
  require is_front(candidates, before, leader, margin, first)
  require is_front(candidates, after, next_leader, next_margin, next_first)
  require follows(
    item,
    candidates,
    before,
    after,
    leader,
    candidates[first].id,
    next_leader,
    margin,
    next_margin,
  )
  require 0 <= at < candidates.size, candidates[at].id == item
  claim every other in 0..candidates.size {
    if precedes(after, next_first, other, at) { precedes(before, first, other, at) }
  }

  // A favored leader keeps its lead, since it was within the margin and has only gained.
  prove if candidates[first].id == item and next_leader == item {
    can_hold_lead(candidates, after, next_leader, next_margin)
  }
}

// An entry's place in the order is the number of entries that go before it.
proof fn place_is_count(totals: [Total], first: Int, sorted: [Int], place: Int) {
  require 0 <= place < sorted.size, is_permutation(sorted, range_list(0, totals.size))
  require every later in 0..sorted.size {
    every earlier in 0..later { precedes(totals, first, sorted[earlier], sorted[later]) }
  }

  claim place == place_of(totals, first, sorted[place])

  spec entry = sorted[place]
  prove sorted[place..].count(other => precedes(totals, first, other, entry)) == 0
}

// Compares two rankings, where the second follows the first.
pub proof fn favored_item_never_sinks(
  item: Str,
  candidates: [Candidate],
  before: [Total],
  after: [Total],
  leader: Text?,
  next_leader: Text?,
  margin: Points,
  next_margin: Points,
  shown: [Candidate],
  next_shown: [Candidate],
  place: Int,
) {
  require favors(item, candidates, before, after), 0 <= place < shown.size, shown[place].id == item
  require is_ranking(candidates, before, leader, margin, shown)
  require is_ranking(candidates, after, next_leader, next_margin, next_shown)
  require follows(
    item,
    candidates,
    before,
    after,
    leader,
    shown[0].id,
    next_leader,
    margin,
    next_margin,
  )
  claim next_shown.size == shown.size
    and any next_place in 0..=place { next_shown[next_place].id == item }

  spec indexes = range_list(0, candidates.size)
  spec first = indexes.find_where(
    at => is_front(candidates, before, leader, margin, at)
      and is_arranged(candidates, before, at, shown)
  ) else 0
  prove is_front(candidates, before, leader, margin, first)
    and is_arranged(candidates, before, first, shown)
  spec next_first = indexes.find_where(
    at => is_front(candidates, after, next_leader, next_margin, at)
      and is_arranged(candidates, after, at, next_shown)
  ) else 0
  prove is_front(candidates, after, next_leader, next_margin, next_first)
    and is_arranged(candidates, after, next_first, next_shown)
  spec entry = indexes.find_where(at => place_of(before, first, at) == place) else 0
  prove 0 <= entry < candidates.size and place_of(before, first, entry) == place
  nothing_overtakes(
    item, candidates, before, after, leader, next_leader, margin, next_margin, first, next_first,
    entry,
  )
  spec next_place = place_of(after, next_first, entry)
  prove next_place <= place
}

pub proof fn support_raises_total(score: Int, a: Weight, b: Weight, pick_points: Points) {
  claim if a <= b { total(score, a, pick_points) <= total(score, b, pick_points) }
}

// A square number of fresh picks earns its root times the points for one, and more picks no less.
pub proof fn picks_earn_points(score: Int, support: Weight, root: Size, pick_points: Points) {
  spec earned = 1024 * (score + root * pick_points)
  claim if support == root * root * fading.one_pick { total(score, support, pick_points) == earned }
  claim if support >= root * root * fading.one_pick { total(score, support, pick_points) >= earned }
}

// A list that's shown again with the same totals, and with its first as the leader, is the same.
pub proof fn ranking_is_steady(
  candidates: [Candidate],
  totals: [Total],
  leader: Text?,
  next_leader: Text?,
  margin: Int,
  next_margin: Int,
  before: [Candidate],
  after: [Candidate],
) {
  require 0 <= margin <= next_margin, is_ranking(candidates, totals, leader, margin, before)
  require before.size > 0, next_leader == before[0].id
  require is_ranking(candidates, totals, next_leader, next_margin, after)
  claim before == after
}
