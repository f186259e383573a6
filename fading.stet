// Counts picks so that each loses half its weight in every half-life.
//
// Time is cut into periods of one half-life, and a count is kept as of the start of a period. A
// pick that's made later in the period adds more, since it has less of the period to fade in.
// Moving a count on to another period is then a shift. So it's all done in integers, and adding a
// pick can never make a count smaller through rounding. Within a period, the curve is within 7% of
// a true exponential.
part proofs/fading

const ticks_per_period = 1024

// The weight of a pick that has only just been made.
pub const one_pick = 1 << 20

// A count stops growing at about a billion fresh picks.
pub const max_weight = 1 << 50

// A pick can join a count this many periods after its latest. One that's later still may come from
// a wrong clock, and moving the count on that far would halve its weight away.
const max_periods_between_picks = 16

pub type Weight = Int where 0 <= it <= max_weight
pub type HalfLife = Duration where it >= 1ms

// The number of half-lives since 1970. Its range covers every Moment.
type Period = Int where -(1 << 53) <= it <= 1 << 53
type Tick = Int where 0 <= it < ticks_per_period

// A moment, measured in half-lives.
pub data Time { period: Period, tick: Tick }

pub fn Time.of(moment: Moment, half_life: HalfLife) -> Time {
  length = half_life.ms()
  Time {
    period: moment.ms().floor_div(length),
    tick: moment.ms().floor_mod(length) * ticks_per_period / length,
  }
}

// Some picks, and what they weighed at the start of the latest one's period.
//
// A count doesn't keep each pick's date, so it overestimates those that aren't due yet. The ceiling
// is what they'd all weigh fresh.
//
// A ceiling of `max_weight` means no ceiling: no weight is over it, and another pick leaves it as
// it is. An earlier save's counts get that, since it doesn't say how many picks they had. The
// default has no name of its own because rewording a saved type makes every caller run
// `stet accept`.
pub data Count { weight: Weight, period: Period, past: Past? = none, ceiling: Weight = max_weight }
  where past is not some(earlier) or earlier.period < period

// What a count weighed before its latest period. A pick from a clock that's ahead looks just like
// one that was made later, so a count has to be ready for the time to go back.
//
// The weight in the previous period that had a pick is exact. To keep the size fixed, all that's
// known of earlier ones is which was first, and the most that the count weighed in any of them.
pub data Past { weight: Weight, period: Period, peak: Weight, first_period: Period }
  where weight <= peak and first_period <= period

pub fn Count.of_one_pick(at: Time) -> Count {
  claim result.weight_at(at) == one_pick

  Count { weight: pick_weight(at), period: at.period, ceiling: one_pick }
}

// Returns the count with one more pick. A count never moves back to an earlier period, so a pick
// from one goes in its past too.
pub fn Count.with_pick(self, at: Time) -> Count {
  period = max(@period, at.period)
  past = if at.period > @period {
    @past_up_to(@weight, @period)
  } else if at.period < @period {
    @past_with_pick(at)
  } else {
    @past
  }

  weight = plus_pick(halved(@weight, period - @period), period, at)
  Count { weight, period, past, ceiling: min(@ceiling + one_pick, max_weight) }
}

// Returns the count's past with a pick from before its latest period. With that past, the count
// weighs no less at any time, and a whole pick more at the pick's own. `pick_always_adds_weight`
// proves both.
fn Count.past_with_pick(self, at: Time) -> Past {
  require at.period < @period

  // This is the weight at the start of the pick's period, with the pick.
  weight = plus_pick(@estimate_at(Time { period: at.period, tick: 0 }), at.period, at)

  // The pick is from before the past's own period, where only a summary is kept. So it raises the
  // peak, and what's left of it by that period goes on the exact weight.
  if @past is some(past) and past.period > at.period {
    return Past {
      weight: plus_pick(past.weight, past.period, at),
      period: past.period,
      peak: max(plus_pick(past.peak, at.period, at), weight),
      first_period: min(past.first_period, at.period),
    }
  }

  // Otherwise the pick's period becomes the past's own. What the count weighed there may have come
  // from the future, and that doesn't fade during a period, so the pick has to go on top of it.
  on_top = plus_pick(unfaded(@estimate_at(at), at), at.period, at)
  @past_up_to(max(weight, on_top), at.period)
}

// Returns the count's past, extended to a period that it began with this weight.
fn Count.past_up_to(self, weight: Weight, period: Period) -> Past {
  past = @past else return Past { weight, period, peak: weight, first_period: period }
  Past {
    weight,
    period,
    peak: max(past.peak, weight),
    first_period: min(past.first_period, period),
  }
}

// Whether a pick is close enough to be added. One from any other time is better off in a count of
// its own, since a count only has a summary of its past.
pub fn Count.can_take_pick(self, at: Time) -> Bool {
  not @is_far_ahead_of(at) and at.period - @period <= max_periods_between_picks
}

// A pick from the period just before the latest is only slightly late.
pub fn Count.is_far_ahead_of(self, at: Time) -> Bool { @period > at.period + 1 }

// Returns what the picks weigh, for ranking, listing and discarding.
pub fn Count.weight_at(self, now: Time) -> Weight { min(@estimate_at(now), @ceiling) }

// Returns the weight before the ceiling is applied. That only differs from `weight_at` if some pick
// is dated after `now`, when it can be more than all the picks would weigh fresh.
fn Count.estimate_at(self, now: Time) -> Weight {
  weight = faded(@weight, @period, now)
  if now.period < @period and @past is some(past) {
    max(weight, past.weight_at(now))
  } else {
    weight
  }
}

// Returns the period in which the count will have faded to nothing.
pub fn Count.end_period(self) -> Int { @period + @weight.bit_width() }

fn Past.weight_at(self, now: Time) -> Weight {
  if now.period >= @period { return faded(@weight, @period, now) }
  if now.period >= @first_period { @peak } else { faded(@peak, @first_period, now) }
}

// A weight that's dated after the next period comes from a wrong clock. It fades with its distance
// from now too, or it would be there for good.
fn faded(weight: Weight, period: Period, now: Time) -> Weight {
  if period > now.period { return halved(weight, period - now.period - 1) }
  halved(weight, now.period - period) * ticks_per_period / (ticks_per_period + now.tick)
}

// Returns what a weight must have been at the start of the period, to be this much now.
fn unfaded(weight: Weight, now: Time) -> Weight {
  claim faded(result, now.period, now) >= min(weight, max_weight / 2)

  min((weight * (ticks_per_period + now.tick)).ceil_div(ticks_per_period), max_weight)
}

// Adds a pick to a weight that's as of the start of the pick's period, or of a later one.
fn plus_pick(weight: Weight, period: Period, at: Time) -> Weight {
  require at.period <= period

  min(weight + halved(pick_weight(at), period - at.period), max_weight)
}

fn pick_weight(at: Time) -> Weight { one_pick / ticks_per_period * (ticks_per_period + at.tick) }

fn halved(weight: Weight, times: Size) -> Weight {
  if times > 50 { 0 } else { weight >> times }
}
