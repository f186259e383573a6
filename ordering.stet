// Puts candidates in order, by the caller's scores and the picks that support them.
import ./fading { Weight }

// Totals are in 1024ths of a point, so that a faint memory can still break a tie. This is also the
// square root of one pick's weight.
const point = 1024

pub type Points = Int where it >= 0

// A higher score is better.
pub data Candidate { id: Text, score: Int }

// The square root makes four picks worth twice as much as one. It has no ceiling, so enough picks
// can close a wide gap, and a strong habit can still be told from a stronger one.
pub fn total(score: Int, support: Weight, pick_points: Points) -> i128 {
  i128(score) * point + i128(pick_points) * support.isqrt()
}

// Returns the indexes of the totals, highest first. Those that tie keep their order.
pub fn order(totals: [i128]) -> List<Int> {
  var indexes = List.filled_by(totals.size, index => index)
  indexes.sort_with((a, b) => totals[a] > totals[b])
  indexes
}
