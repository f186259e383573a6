// Times a pick and a reranking when the memory is full.
import random
import remembered_picks { Candidate, Picks, Settings }

const rounds = 200

fn query(edit rng: random.Rng) -> Text {
  var text = ""
  for _ in 0..rng.below(5) { text.push(u8('a' + rng.below(26))) }
  text
}

fn measure(limit: Int, candidate_count: Int) {
  var rng = random.new(1), picks = Picks.new(Settings { limit }), now = Moment.epoch()
  candidates =
    List.filled_by(candidate_count, n => Candidate { id: "command {n}", score: rng.below(100) })
  while picks.memory_count() < limit {
    now += 1m
    picks.pick(query(edit rng), candidates[rng.below(candidate_count)].id, "editor", now)
  }

  start = Clock.monotonic()
  for _ in 0..rounds {
    picks.pick(query(edit rng), candidates[rng.below(candidate_count)].id, "editor", now)
  }

  picked = Clock.monotonic()
  for _ in 0..rounds { _ = picks.rerank(query(edit rng), candidates, "editor", now) }
  ranked = Clock.monotonic()
  Console.print(
    "{limit} memories, {candidate_count} candidates: pick {(picked - start) / rounds}, rerank {(ranked - picked) / rounds}"
  )
}

fn main() {
  measure(1000, 100)
  measure(1000, 10_000)
  measure(20_000, 100_000)
}
