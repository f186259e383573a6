// Puts candidates in order, by the caller's scores and the picks that support them.
part proofs/ordering

import ./fading { Weight }

// Totals are in 1024ths of a point, so that a faint memory can still break a tie. This is also the
// square root of one pick's weight.
const point = 1024

pub type Points = Int where it >= 0

// Its range covers any score, with any number of points for any support.
pub type Total = i128 where -(1 << 100) <= it <= 1 << 100

// A higher score is better.
pub data Candidate { id: Text, score: Int }

// The square root makes four picks worth twice as much as one. It keeps rising, so enough picks
// can close a wide gap, and a strong habit can still be told from a stronger one.
pub fn total(score: Int, support: Weight, pick_points: Points) -> Total {
  i128(score) * point + i128(pick_points) * support.isqrt()
}

// Returns the candidates in the order to show them. There's a total for each.
pub fn ranked(
  candidates: [Candidate],
  totals: [Total],
  leader: Text?,
  margin: Points,
) -> List<Candidate> {
  require 0 < candidates.size == totals.size
  claim is_permutation(result, candidates)
  claim is_ranking(candidates, totals, leader, margin, result)

  first = front(candidates, totals, leader, margin)
  sorted = order(totals, first)
  prove every place in 0..sorted.size { place_of(totals, first, sorted[place]) == place } by {
    place_is_count(totals, first, sorted, place)
  }

  prove sorted.has(first)
  prove sorted[0] == first
  shown = sorted.map(index => candidates[index])
  prove is_arranged(candidates, totals, first, shown)
  shown
}

// Whether another item's total is more than this one's. A tie isn't behind.
pub fn is_behind(candidates: [Candidate], totals: [Total], item: Str) -> Bool {
  require candidates.size == totals.size
  claim result == not can_hold_lead(candidates, totals, item, 0)

  best = totals.max()
  for index, total in totals {
    if total == best and candidates[index].id == item { return false }
  }

  true
}

// Returns the index of the candidate that goes first. That's the leader, unless it's missing or
// has been beaten by more than the margin.
fn front(candidates: [Candidate], totals: [Total], leader: Text?, margin: Points) -> Int {
  require 0 < candidates.size == totals.size
  claim is_front(candidates, totals, leader, margin, result)

  var best = 0
  var held: Int? = none
  for index, candidate in candidates {
    invariant 0 <= best < totals.size
      and best <= index
      and every other in 0..index { not beats(totals, other, best) }
    invariant if held is some(at) { 0 <= at < index and candidates[at].id == leader }
    invariant every other in 0..index {
      if candidates[other].id == leader { held is some(at) and not beats(totals, other, at) }
    }

    if totals[index] > totals[best] { best = index }
    if candidate.id == leader and (held is not some(other) or totals[index] > totals[other]) {
      held = index
    }
  }

  if held is some(index) and totals[best] <= totals[index] + i128(margin) * point { return index }
  best
}

// Returns the indexes of the totals, with `first` and then the rest from highest to lowest. Those
// that tie keep their order.
fn order(totals: [Total], first: Int) -> List<Int> {
  claim is_permutation(result, range_list(0, totals.size))
  claim result.size == totals.size and every index in result { 0 <= index < totals.size }
  claim every index in 0..totals.size { result.has(index) }
  claim every later in 0..result.size {
    every earlier in 0..later { precedes(totals, first, result[earlier], result[later]) }
  }

  var indexes = List.filled_by(totals.size, index => index)
  indexes.sort_with((a, b) => goes_before(totals, first, a, b))
  indexes
}

fn goes_before(totals: [Total], first: Int, a: Int, b: Int) -> Bool {
  require 0 <= a < totals.size, 0 <= b < totals.size

  b != first and (a == first or totals[a] > totals[b] or (totals[a] == totals[b] and a < b))
}

// What went into one ranking of some candidates, and the list that came out.
pub spec data Ranking { totals: List<Total>, leader: Text?, margin: Points, shown: List<Candidate> }

pub spec fn Ranking.is_of(self, candidates: [Candidate]) -> Bool {
  is_ranking(candidates, @totals, @leader, @margin, @shown)
}

// Whether `shown` has the right candidate in front, and then the rest from best to worst.
pub spec fn is_ranking(
  candidates: [Candidate],
  totals: [Total],
  leader: Text?,
  margin: Int,
  shown: [Candidate],
) -> Bool {
  any first in 0..candidates.size {
    is_front(candidates, totals, leader, margin, first)
      and is_arranged(candidates, totals, first, shown)
  }
}

// Whether each candidate is shown in its place, and every place is filled.
spec fn is_arranged(
  candidates: [Candidate],
  totals: [Total],
  first: Int,
  shown: [Candidate],
) -> Bool {
  shown.size == candidates.size
    and 0 <= first < shown.size
    and shown[0] == candidates[first]
    and (every at in 0..shown.size { shown.get(place_of(totals, first, at)) == candidates[at] })
    and every place in 0..shown.size {
      any at in 0..shown.size { place_of(totals, first, at) == place }
    }
}

spec fn place_of(totals: [Total], first: Int, at: Int) -> Int {
  range_list(0, totals.size).count(other => precedes(totals, first, other, at))
}

// Whether one of the leader's entries is within the margin of every candidate.
pub spec fn can_hold_lead(
  candidates: [Candidate],
  totals: [Total],
  leader: Text?,
  margin: Int,
) -> Bool {
  candidates.size == totals.size and any at in 0..totals.size {
    candidates[at].id == leader
      and every other in 0..totals.size { totals[other] <= totals[at] + margin * point }
  }
}

spec fn is_front(
  candidates: [Candidate],
  totals: [Total],
  leader: Text?,
  margin: Int,
  at: Int,
) -> Bool {
  if not (0 <= at < candidates.size == totals.size) { return false }
  if can_hold_lead(candidates, totals, leader, margin) {
    candidates[at].id == leader and every other in 0..totals.size {
      candidates[other].id != leader or not beats(totals, other, at)
    }
  } else {
    every other in 0..totals.size { not beats(totals, other, at) }
  }
}

spec fn precedes(totals: [Total], first: Int, a: Int, b: Int) -> Bool {
  b != first and (a == first or beats(totals, a, b))
}

spec fn beats(totals: [Total], a: Int, b: Int) -> Bool {
  0 <= a < totals.size
    and 0 <= b < totals.size
    and (totals[a] > totals[b] or (totals[a] == totals[b] and a < b))
}
