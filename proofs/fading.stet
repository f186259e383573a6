// Shows how a count's weight changes with a pick, and with time.
part of fading

// At any time, even before a pick, a count weighs at least as much with it as it would without.
pub proof fn pick_always_adds_weight(count: Count, at: Time) {
  claim every now: Time { count.with_pick(at).weight_at(now) >= count.weight_at(now) } by {
    pick_adds_weight(count, at, now)
  }

  // At the pick's own time, the difference is a whole pick.
  claim count.with_pick(at).weight_at(at) >= min(count.weight_at(at) + one_pick, max_weight / 2)
  claim if not count.is_far_ahead_of(at) {
    count.with_pick(at).weight_at(at) <= count.weight_at(at) + one_pick
  }

  pick_is_whole(count.estimate_at(Time { period: at.period, tick: 0 }), at)
}

proof fn pick_is_whole(weight: Weight, at: Time) {
  spec expected = faded(weight, at.period, at) + one_pick
  claim min(expected, max_weight / 2)
    <= faded(plus_pick(weight, at.period, at), at.period, at)
    <= expected
}

proof fn pick_adds_weight(count: Count, at: Time, now: Time) {
  claim count.with_pick(at).estimate_at(now) >= count.estimate_at(now)

  if at.period < count.period {
    late_pick_adds_weight(count, at, now)
  } else {
    newest_pick_adds_weight(count, at, now)
  }
}

proof fn newest_pick_adds_weight(count: Count, at: Time, now: Time) {
  require at.period >= count.period
  claim count.with_pick(at).estimate_at(now) >= count.estimate_at(now)

  spec next = count.with_pick(at)
  if at.period <= now.period {
    halvings_add_up(count.weight, at.period - count.period, now.period - at.period)
  }

  fading_keeps_order(count.weight, next.weight, count.period, now)
  if next.past is some(past) {
    peak_covers(past, count.weight, count.period, now)
    if count.past is some(earlier) { past_covers(past, earlier, now) }
  }
}

proof fn late_pick_adds_weight(count: Count, at: Time, now: Time) {
  require at.period < count.period
  claim count.with_pick(at).estimate_at(now) >= count.estimate_at(now)

  spec next = count.with_pick(at)
  fading_keeps_order(count.weight, next.weight, count.period, now)
  if next.past is some(past) and count.past is some(earlier) {
    past_covers(past, earlier, now)
    if past.period <= now.period {
      spec gap = past.period - earlier.period
      halvings_add_up(earlier.weight, gap, now.period - past.period)
      fading_keeps_order(halved(earlier.weight, gap), past.weight, past.period, now)
    }
  }
}

proof fn past_covers(past: Past, earlier: Past, now: Time) {
  require earlier.peak <= past.peak, past.first_period <= earlier.first_period
  claim if now.period < past.period { earlier.weight_at(now) <= past.weight_at(now) }

  peak_covers(past, earlier.peak, earlier.first_period, now)
}

proof fn fading_keeps_order(light: Weight, heavy: Weight, period: Period, now: Time) {
  claim if light <= heavy { faded(light, period, now) <= faded(heavy, period, now) }
}

proof fn peak_covers(past: Past, weight: Weight, period: Period, now: Time) {
  claim if weight <= past.peak and past.first_period <= period and now.period < past.period {
    faded(weight, period, now) <= past.weight_at(now)
  }
}

proof fn halvings_add_up(weight: Weight, first: Size, second: Size) {
  require first + second <= 1 << 55
  claim halved(halved(weight, first), second) == halved(weight, first + second)
}

pub spec fn Time.is_by(self, now: Time) -> Bool {
  @period < now.period or (@period == now.period and @tick <= now.tick)
}

// This holds of any count with no pick that's dated after `now`. Its ceiling then takes nothing
// off.
pub spec fn Count.is_due(self, now: Time) -> Bool {
  ticks = if @period == now.period { now.tick } else { ticks_per_period }
  @period <= now.period and @weight * ticks_per_period <= @ceiling * (ticks_per_period + ticks)
}

pub proof fn due_picks_stay_due(count: Count, at: Time) {
  claim every now: Time {
    if at.is_by(now) and count.is_due(now) { count.with_pick(at).is_due(now) }
  }
}

// A count that isn't dated in the future weighs half as much one period later.
pub proof fn every_count_halves(now: Time, later: Time) {
  require later.period == now.period + 1, later.tick == now.tick
  claim every count: Count {
    if count.is_due(now) {
      count.weight_at(later) <= count.weight_at(now) / 2 <= count.weight_at(later) + 1
    }
  } by {
    if count.is_due(now) { weight_halves(count.weight, count.period, now, later) }
  }
}

proof fn weight_halves(weight: Weight, period: Period, now: Time, later: Time) {
  require period <= now.period, later.period == now.period + 1, later.tick == now.tick
  claim faded(weight, period, later)
    <= faded(weight, period, now) / 2
    <= faded(weight, period, later) + 1

  halvings_add_up(weight, now.period - period, 1)
}
