// A command palette in which someone types "fi" and keeps choosing the third result. Later their
// habit changes.
import bytes
import remembered_picks { Candidate, Picks }

// A real palette would get these from its fuzzy matcher.
const matches: List<Candidate> = [
  Candidate { id: "File: Open", score: 90 },
  Candidate { id: "Filter Lines", score: 78 },
  Candidate { id: "Find in Files", score: 65 },
]

fn show(edit picks: Picks, caption: Str, query: Str, now: Moment) {
  ranked = picks.rerank(query, matches, context: "editor", now: now)
  names = ranked.map(candidate => candidate.id).join(", ")
  Console.print("{caption.pad_end(28)}{query.pad_end(4)}{names}")
}

fn main() {
  var picks = Picks.new(), now = Clock.now()
  show(edit picks, "At first", "fi", now)
  for count in 1..=5 {
    picks.pick("fi", "Find in Files", context: "editor", at: now)
    show(edit picks, "Find picked {count.with_noun("time", "times")}", "fi", now)
  }

  show(edit picks, "A shorter query", "f", now)

  // A real palette would keep these bytes in a file between runs.
  saved = bytes.encode(picks)
  picks = bytes.try_decode<Picks>(saved) else panic("what was just saved can be loaded")
  now += 24h * 21
  show(edit picks, "Three weeks later", "fi", now)
  for count in 1..=2 {
    picks.pick("fi", "Filter Lines", context: "editor", at: now)
    show(edit picks, "Filter picked {count.with_noun("time", "times")}", "fi", now)
  }

  picks.forget("Filter Lines")
  show(edit picks, "Filter forgotten", "fi", now)
}
