// Checks the package's rules on generated sessions. These use no model, so the clock can do
// anything.
import bytes
import remembered_picks { Candidate, Picks, Selection, Settings }
import ./helpers { reloaded }
import ./inputs { HalfLifeMs, Item, Place, Score, SmallLimit, SmallPoints, StartMs }
import ./layout { Save }

// The gaps between picks are of every size, from none at all to hundreds of half-lives.
type GapBits = Int where 0 <= it <= 40

test "of items that are each picked once, the latest are the ones that are remembered" (
  limit: SmallLimit,
  half_life: HalfLifeMs,
  start: StartMs,
  gaps: List<GapBits>,
) {
  var picks = Picks.new(Settings { limit, half_life: Duration.from_ms(half_life) })
  var now = Moment.from_ms(start)
  for n, bits in gaps {
    now += Duration.from_ms((1 << bits) - 1)
    picks.pick("q", "item {n}", "", now)
  }

  for n in 0..gaps.size {
    count = picks.memory_count()
    picks.forget("item {n}")
    was_remembered = picks.memory_count() < count
    expect was_remembered == (n >= gaps.size - limit)
  }
}

// Hours come in any order, and lie near each other or many half-lives apart.
type Hour = Int where -2000 <= it <= 2000
data Visit { place: Place, item: Item, hour: Hour }

fn Picks.visit(edit self, visit: Visit) {
  @pick(visit.place.query.text, visit.item.name, visit.place.context.name, at_hour(visit.hour))
}

fn Picks.ids(edit self, place: Place, scores: [Score; 4], hour: Int) -> List<Text> {
  all = Item.all.map(item => Candidate { id: item.name, score: scores[Int(item)] })
  @rerank(place.query.text, all, place.context.name, at_hour(hour)).map(candidate => candidate.id)
}

fn at_hour(hour: Int) -> Moment { Moment.epoch() + 1h * hour }

test "whatever the clock does, a pick never lowers its item or passes the limit" (
  limit: SmallLimit,
  visits: List<(Visit, [Score; 4], Hour)>,
) {
  var picks = Picks.new(Settings { limit, half_life: 100h })
  for (visit, scores, delay) in visits {
    before = picks.ids(visit.place, scores, visit.hour + delay)
    picks.visit(visit)
    after = picks.ids(visit.place, scores, visit.hour + delay)
    expect after.find(visit.item.name) is some(new)
      and before.find(visit.item.name) is some(was)
      and new <= was
    expect after.sorted() == ["a", "b", "c", "d"]
    expect picks.memory_count() <= limit
  }
}

test "whatever the clock does, an item's rows weigh no more than its picks would fresh" (
  limit: SmallLimit,
  visits: List<(Visit, Bool)>,
  now: Hour,
) {
  var picks = Picks.new(Settings { limit, half_life: 1000h }), counts = [0; 4]
  for (visit, should_undo) in visits {
    picks.visit(visit)
    if should_undo { expect picks.undo() } else { counts[Int(visit.item)] += 1 }
    picks = reloaded(picks)
    for item in Item.all {
      rows = picks.list(Selection { item: item.name }, at_hour(now))
      expect rows.sum(row => row.weight) <= 1000 * counts[Int(item)]
    }
  }
}

test "whatever the clock does and whatever is shown, undo gives back the list that was picked from" (
  limit: SmallLimit,
  visits: List<(Visit, [Score; 4], Hour)>,
  between: List<(Place, [Score; 4], Hour)>,
) {
  var picks = Picks.new(Settings { limit, half_life: 100h })
  for (visit, scores, hour) in visits {
    before = picks.ids(visit.place, scores, hour)
    picks.visit(visit)
    var undone = copy picks
    for (place, other_scores, other_hour) in between {
      _ = undone.ids(place, other_scores, other_hour)
    }

    expect undone.undo()
    expect undone.ids(visit.place, scores, hour) == before
  }
}

test "while there's room, forgetting an item is the same as never picking it" (
  visits: List<Visit>,
  forgotten: Item,
) {
  settings = Settings { limit: visits.size + 1, half_life: 100h }
  var picks = Picks.new(settings), without = Picks.new(settings)
  for visit in visits {
    picks.visit(visit)
    if visit.item != forgotten { without.visit(visit) }
  }

  picks.forget(forgotten.name)
  without.forget("nothing")  // Now neither has a pick to undo.
  expect bytes.encode(picks) == bytes.encode(without)
}

test "with lists shown between picks, forgetting leaves just the other picks and the other leads" (
  lead_margin: SmallPoints,
  visits: List<(Visit, [Score; 4])>,
  forgotten: Item,
  next_scores: [Score; 4],
) {
  settings = Settings { limit: visits.size + 1, half_life: 100h, lead_margin }
  var picks = Picks.new(settings), without = Picks.new(settings), leaders = List<(Place, Text)>()
  for (visit, scores) in visits {
    _ = picks.ids(visit.place, scores, visit.hour)
    picks.visit(visit)
    if visit.item != forgotten { without.visit(visit) }
    leaders.retain(leader => leader.0 != visit.place)
    leaders.push((visit.place, picks.ids(visit.place, scores, visit.hour)[0]))
  }

  // `without` has never heard of the item. It's only told which of the others were last on top.
  for (place, id) in leaders.filter(leader => leader.1 != forgotten.name) {
    alone = [Candidate { id, score: 0 }]
    _ = without.rerank(place.query.text, alone, place.context.name, at_hour(0))
  }

  // They keep their waits, which `without` wasn't shown.
  var expected = Save.without_undo(without)
  had = Save.without_undo(picks).leaders.all
  for edit leader in expected.leaders.all {
    leader.behind_since = had.first_where(lead => lead.prompt == leader.prompt)?.behind_since
  }

  picks.forget(forgotten.name)
  expect Save.of(picks) == expected

  // It now only comes first where the caller scores nothing higher.
  for (place, _) in leaders {
    expect picks.ids(place, next_scores, 0)[0] != forgotten.name
      or next_scores.max() == next_scores[Int(forgotten)]
  }
}
