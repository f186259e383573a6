// Shows how support changes a total, where each candidate is placed, and how two rankings of the
// same candidates compare: an item that's favored never sinks, and a list that's repeated is
// steady.
part of ordering

pub proof fn support_raises_total(score: Int, a: Weight, b: Weight, pick_points: Points) {
  claim if a <= b { total(score, a, pick_points) <= total(score, b, pick_points) }
}

// A square number of fresh picks earns its root times the points for one, and more picks no less.
pub proof fn picks_earn_points(score: Int, support: Weight, root: Size, pick_points: Points) {
  spec earned = point * (score + root * pick_points)
  claim if support == root * root * fading.one_pick { total(score, support, pick_points) == earned }
  claim if support >= root * root * fading.one_pick { total(score, support, pick_points) >= earned }
}

// An entry's place in the order is the number of entries that go before it.
proof fn place_is_count(totals: [Total], first: Int, sorted: [Int], place: Int) {
  require 0 <= place < sorted.size, is_permutation(sorted, range_list(0, totals.size))
  require every later in 0..sorted.size {
    every earlier in 0..later { precedes(totals, first, sorted[earlier], sorted[later]) }
  }

  claim place == place_of(totals, first, sorted[place])

  spec entry = sorted[place]
  prove sorted[place..].count(other => precedes(totals, first, other, entry)) == 0
}

// Whether the candidate at this index is the right one to go first, and the rest are behind it.
spec fn Ranking.starts_at(self, candidates: [Candidate], first: Int) -> Bool {
  is_front(candidates, @totals, @leader, @margin, first)
    and is_arranged(candidates, @totals, first, @shown)
}

// Whether this has the earlier ranking's first item as its leader, and no less of a margin.
pub spec fn Ranking.follows(self, earlier: Ranking) -> Bool {
  earlier.shown.size > 0 and @leader == earlier.shown[0].id and @margin >= earlier.margin
}

// Whether this has the same leader, margin and totals as the other, apart from one item's totals.
pub spec fn Ranking.differs_only_for(
  self,
  item: Str,
  other: Ranking,
  candidates: [Candidate],
) -> Bool {
  @leader == other.leader and @margin == other.margin and every at, candidate in candidates {
    candidate.id == item or @totals.get(at) == other.totals.get(at)
  }
}

// Whether the change from `before` to `after` favors an item. Entries that share an id move
// together.
pub spec fn favors(item: Str, candidates: [Candidate], before: [Total], after: [Total]) -> Bool {
  candidates.size == before.size == after.size
    and (every at in 0..before.size {
      if candidates[at].id == item { after[at] >= before[at] } else { after[at] <= before[at] }
    })
    and every a in 0..before.size {
      every b in 0..before.size {
        if candidates[a].id == candidates[b].id { after[a] - before[a] == after[b] - before[b] }
      }
    }
}

// Nothing goes before a favored entry that didn't already.
proof fn nothing_overtakes(
  item: Str,
  candidates: [Candidate],
  before: Ranking,
  after: Ranking,
  first: Int,
  next_first: Int,
  at: Int,
) {
  require favors(item, candidates, before.totals, after.totals)
  require before.starts_at(candidates, first), after.starts_at(candidates, next_first)
  require after.follows(before) or after.differs_only_for(item, before, candidates)
  require 0 <= at < candidates.size, candidates[at].id == item
  claim every other in 0..candidates.size {
    if precedes(after.totals, next_first, other, at) { precedes(before.totals, first, other, at) }
  }

  // A favored leader keeps its lead, since it was within the margin and has only gained.
  prove if candidates[first].id == item and after.leader == item {
    can_hold_lead(candidates, after.totals, after.leader, after.margin)
  }
}

// A favored item that was shown at this place is now there or higher.
pub proof fn favored_item_never_sinks(
  item: Str,
  candidates: [Candidate],
  before: Ranking,
  after: Ranking,
  place: Int,
) {
  require favors(item, candidates, before.totals, after.totals)
  require before.is_of(candidates), after.is_of(candidates)
  require after.follows(before) or after.differs_only_for(item, before, candidates)
  require 0 <= place < before.shown.size, before.shown[place].id == item
  claim after.shown.size == before.shown.size
    and any next_place in 0..=place { after.shown[next_place].id == item }

  spec indexes = range_list(0, candidates.size)
  spec first = indexes.find_where(at => before.starts_at(candidates, at)) else 0
  prove before.starts_at(candidates, first)
  spec next_first = indexes.find_where(at => after.starts_at(candidates, at)) else 0
  prove after.starts_at(candidates, next_first)
  spec entry = indexes.find_where(at => place_of(before.totals, first, at) == place) else 0
  prove 0 <= entry < candidates.size and place_of(before.totals, first, entry) == place
  nothing_overtakes(item, candidates, before, after, first, next_first, entry)
  spec next_place = place_of(after.totals, next_first, entry)
  prove next_place <= place
}

// A list that's shown again with the same totals, and with its first as the leader, is the same.
pub proof fn ranking_is_steady(candidates: [Candidate], before: Ranking, after: Ranking) {
  require before.is_of(candidates), after.is_of(candidates)
  require after.follows(before), after.totals == before.totals
  claim before.shown == after.shown
}
