// Counts picks so that each loses half its weight in every half-life.
//
// Time is cut into periods of one half-life, and a count is kept as of the start of a period. A
// pick that's made later in the period adds more, since it has less of the period to fade in.
// Moving a count on to another period is then a shift. So it's all done in integers, and adding a
// pick can never make a count smaller through rounding. Within a period, the curve is within 7% of
// a true exponential.

const ticks_per_period = 1024

// The weight of a pick that has only just been made.
pub const one_pick = 1 << 20

// A count stops growing at about a billion fresh picks.
pub const max_weight = 1 << 50

pub type Weight = Int where 0 <= it <= max_weight
pub type HalfLife = Duration where it >= 1ms

// The number of half-lives since 1970. Its range covers every Moment.
type Period = Int where -(1 << 53) <= it <= 1 << 53
type Tick = Int where 0 <= it < ticks_per_period

// A moment, measured in half-lives.
pub data Time { period: Period, tick: Tick }

pub fn Time.of(moment: Moment, half_life: HalfLife) -> Time {
  length = half_life.ms()
  Time {
    period: moment.ms().floor_div(length),
    tick: moment.ms().floor_mod(length) * ticks_per_period / length,
  }
}

// Some picks, and what they weighed at the start of the latest one's period.
pub data Count { weight: Weight, period: Period }

pub fn Count.of_one_pick(at: Time) -> Count { Count { weight: pick_weight(at), period: at.period } }

// Returns the count with one more pick. A count never moves back to an earlier period.
pub fn Count.with_pick(self, at: Time) -> Count {
  carried = halved(@weight, max(at.period - @period, 0))
  Count { weight: min(carried + pick_weight(at), max_weight), period: max(@period, at.period) }
}

// Whether a pick is close enough to be added. If a wrong clock could add one from any time, it
// would wipe out a count, or leave it stranded in the future.
pub fn Count.can_take_pick(self, at: Time) -> Bool { 0 <= at.period - @period <= 16 }

// A count that's dated after the next period comes from a wrong clock. It fades with its distance
// from now too, or it would be there for good.
pub fn Count.weight_at(self, now: Time) -> Weight {
  if @period > now.period { return halved(@weight, @period - now.period - 1) }
  halved(@weight, now.period - @period) * ticks_per_period / (ticks_per_period + now.tick)
}

// From the time of a pick on, a count weighs at least as much with it as it would have without.
pub proof fn pick_always_adds_weight(count: Count, at: Time) {
  claim every now: Time {
    if at.period <= now.period { count.with_pick(at).weight_at(now) >= count.weight_at(now) }
  } by {
    if at.period <= now.period { pick_adds_weight(count, at, now) }
  }
}

proof fn pick_adds_weight(count: Count, at: Time, now: Time) {
  require at.period <= now.period
  claim count.with_pick(at).weight_at(now) >= count.weight_at(now)

  spec gap = max(at.period - count.period, 0)
  spec next = count.with_pick(at)
  if next.period <= now.period { halvings_add_up(count.weight, gap, now.period - next.period) }
}

proof fn halvings_add_up(weight: Weight, first: Size, second: Size) {
  require first + second <= 1 << 55
  claim halved(halved(weight, first), second) == halved(weight, first + second)
}

fn pick_weight(at: Time) -> Weight { one_pick / ticks_per_period * (ticks_per_period + at.tick) }

fn halved(weight: Weight, times: Size) -> Weight {
  if times > 50 { 0 } else { weight >> times }
}
