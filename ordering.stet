// Puts candidates in order, by the caller's scores and the picks that support them.
import ./fading { Weight }

// Totals are in 1024ths of a point, so that a faint memory can still break a tie. This is also the
// square root of one pick's weight.
const point = 1024

pub type Points = Int where it >= 0

// Its range covers any score, with any number of points for any support.
pub type Total = i128 where -(1 << 100) <= it <= 1 << 100

// A higher score is better.
pub data Candidate { id: Text, score: Int }

// The square root makes four picks worth twice as much as one. It has no ceiling, so enough picks
// can close a wide gap, and a strong habit can still be told from a stronger one.
pub fn total(score: Int, support: Weight, pick_points: Points) -> Total {
  i128(score) * point + i128(pick_points) * support.isqrt()
}

// Returns the index of the candidate that goes first. That's the leader, unless it's missing or
// has been beaten by more than the margin. There's a total for each candidate.
pub fn front(candidates: [Candidate], totals: [Total], leader: Text?, margin: Points) -> Int {
  require 0 < candidates.size == totals.size

  var best = 0
  var held: Int? = none
  for index, candidate in candidates {
    if totals[index] > totals[best] { best = index }
    if candidate.id == leader and (held is not some(other) or totals[index] > totals[other]) {
      held = index
    }
  }

  if held is some(index) and totals[best] <= totals[index] + i128(margin) * point { return index }
  best
}

// Returns the indexes of the totals, with `first` and then the rest from highest to lowest. Those
// that tie keep their order.
pub fn order(totals: [Total], first: Int) -> List<Int> {
  claim is_permutation(result, range_list(0, totals.size))

  var indexes = List.filled_by(totals.size, index => index)
  indexes.sort_with((a, b) => goes_before(totals, first, a, b))
  indexes
}

fn goes_before(totals: [Total], first: Int, a: Int, b: Int) -> Bool {
  require 0 <= a < totals.size, 0 <= b < totals.size

  b != first and (a == first or totals[a] > totals[b] or (totals[a] == totals[b] and a < b))
}
