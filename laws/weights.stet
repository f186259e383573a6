// Picks fade, and never weigh more than they would fresh.
part of proved

// A memory that isn't dated in the future loses half its weight in a half-life, to within rounding.
pub proof fn memories_halve(picks: Picks, now: Moment, later: Moment) {
  require later.ms() == now.ms() + picks.settings().half_life.ms()

  spec from = Time.of(now, picks.settings().half_life)
  spec to = Time.of(later, picks.settings().half_life)
  claim every memory in picks.remembered() {
    if memory.picks.is_due(from) {
      0 <= memory.picks.weight_at(from) / 2 - memory.picks.weight_at(to) <= 1
    }
  }

  fading.every_count_halves(from, to)
}

// Counts some picks as a memory does, whether they join it or it takes them over.
pub fn count_picks(first: Time, rest: [Time]) -> Count {
  // Whatever their dates and order, they never weigh more than they would fresh.
  claim every now: Time { result.weight_at(now) <= (1 + rest.size) * one_pick }

  var count = Count.of_one_pick(first)
  for done, at in rest {
    invariant count.ceiling <= (1 + done) * one_pick

    count = count.with_pick(at)
  }

  count
}

// Returns the picks after some have been reported, with any dates and any limit.
pub fn pick_afresh(settings: Settings, reports: [Pick], item: Str, now: Moment) -> Picks {
  // All of an item's memories together weigh no more than its picks would fresh.
  spec time = Time.of(now, settings.half_life)
  claim result.remembered()
      .sum(memory => if memory.item == item { memory.picks.weight_at(time) } else { 0 })
    <= one_pick * reports.count(report => report.item == item)

  // If none is dated ahead, they all fade as `memories_halve` says.
  claim if reports.all(report => report.at <= now) { memories.are_due(result.remembered(), time) }

  var picks = Picks.new(settings)
  for done, report in reports {
    invariant memories.ceiling_of(picks.remembered(), item)
      <= one_pick * reports[..done].count(earlier => earlier.item == item)
    invariant if reports.all(other => other.at <= now) {
      memories.are_due(picks.remembered(), time)
    }

    picks.pick(report.query, report.item, report.context, report.at)
  }

  picks
}
