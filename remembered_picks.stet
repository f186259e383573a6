// Reranks a picker's candidates from what its user chose after typing similar queries.
//
// Call `rerank` whenever the list is about to be shown, and `pick` when the user chooses from it.

pub module

import ./fading { Time }
import ./memories { Memories }
import ./ordering
import ./prompts { Prompt }

pub type Points = ordering.Points

pub type HalfLife = fading.HalfLife

pub type Limit = memories.Limit

pub type Candidate = ordering.Candidate

// Points are in the units of the caller's scores. The defaults suit scores from 0 to about 100.
pub data Settings {
  // The most memories to keep. Each counts the picks of one item, for one query and context.
  limit: Limit = 1000,
  // How long a pick takes to lose half its weight.
  half_life: HalfLife = 24h * 14,
  // What one fresh pick adds to an item's score. Four add twice as much, and nine three times.
  pick_points: Points = 20,
}

// What one user has picked.
pub type Picks { half_life: HalfLife, pick_points: Points, memories: Memories }

pub fn Picks.new(settings: Settings = Settings {}) -> Picks {
  Picks {
    half_life: settings.half_life,
    pick_points: settings.pick_points,
    memories: Memories.new(settings.limit),
  }
}

pub fn Picks.memory_count(self) -> Size { @memories.all.size }

// Records that the user chose an item after typing a query. The context is any tag for where they
// were, such as the kind of file that was open, or "" if there's none.
pub fn Picks.pick(edit self, query: Str, item: Str, context: Str, at: Moment) {
  @memories.record(item, Prompt.of(query, context), Time.of(at, @half_life))
}

// Returns the same candidates with the same scores, best first.
pub fn Picks.rerank(
  self,
  query: Str,
  candidates: [Candidate],
  context: Str,
  now: Moment,
) -> List<Candidate> {
  support = @memories.support(Prompt.of(query, context), Time.of(now, @half_life))
  totals = candidates.map(candidate => {
    ordering.total(candidate.score, support.get(candidate.id) else 0, @pick_points)
  })

  ordering.order(totals).map(index => candidates[index])
}
