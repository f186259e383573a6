fn hour(n: Int) -> Time { Time.of(Moment.epoch() + 1h * n, 100h) }

test "a pick loses half its weight in each half-life, whenever it was made" {
  start = each(-250, -1, 0, 37, 99)
  count = Count.of_one_pick(hour(start))
  expect count.weight_at(hour(start)) == one_pick
  expect count.weight_at(hour(start + 100)) == one_pick / 2
  expect count.weight_at(hour(start + 300)) == one_pick / 8
  expect count.weight_at(hour(start + 10_000)) == 0
}

test "a pick fades steadily, and within 7% of an exponential" {
  for start in 0..100 {
    count = Count.of_one_pick(hour(start))
    for age in 1..250 {
      weight = count.weight_at(hour(start + age))
      expect weight < count.weight_at(hour(start + age - 1))
      expect 0.93 < F64(weight) / F64(one_pick) / 0.5.pow(F64(age) / 100.0) < 1.07
    }
  }
}

test "picks add up, each faded by its own age" {
  count = Count.of_one_pick(hour(30)).with_pick(hour(130)).with_pick(hour(230))
  expect count.weight_at(hour(230)) == one_pick / 4 + one_pick / 2 + one_pick
}

test "a pick from far in the future weighs nothing now" {
  expect Count.of_one_pick(hour(10_000)).weight_at(hour(0)) == 0
}

test "a pick from the future has a period's grace, and then halves for each period away" {
  count = Count.of_one_pick(hour(3050))
  within = each(0, 37, 99)
  var expected = one_pick * 3 / 2
  for period in reverse -5..30 {
    expect count.weight_at(hour(100 * period + within)) == min(expected, one_pick)
    expected /= 2
  }
}

test "the greatest weight takes 51 halvings to vanish, in either direction" {
  count = Count { weight: max_weight, period: 0 }
  expect count.weight_at(hour(5000)) == 1 and count.weight_at(hour(5100)) == 0
  expect count.weight_at(hour(-5100)) == 1 and count.weight_at(hour(-5200)) == 0
}

test "a pick still counts if the clock is set back a little" {
  expect Count.of_one_pick(hour(100)).weight_at(hour(99)) == one_pick
}

test "a pick that's dated ahead leaves a habit to fade as it would have" {
  habit = Count { weight: 64 * one_pick, period: 0 }
  period = each(2..=16)
  count = habit.with_pick(hour(100 * period))
  for now in 0..100 * period by 25 {
    alone = habit.weight_at(hour(now))
    stray = Count.of_one_pick(hour(100 * period)).weight_at(hour(now))
    expect alone <= count.weight_at(hour(now)) <= alone + stray
  }
}

test "before its last two periods, a count weighs its peak, and that fades before its first" {
  count = Count { weight: 64 * one_pick, period: 0 }.with_pick(hour(300)).with_pick(hour(900))
  expect count.weight_at(hour(400)) == 9 * one_pick / 2
  expect count.weight_at(hour(300)) == 9 * one_pick
  expect count.weight_at(hour(each(299, 50, 0, -100))) == 64 * one_pick
  expect count.weight_at(hour(-300)) == 16 * one_pick
  expect count.weight_at(hour(-10_000)) == 0
}

test "a count only takes picks from its own period, the one before and the next sixteen" {
  count = Count.of_one_pick(hour(50))
  expect count.can_take_pick(hour(-100)) and count.can_take_pick(hour(1699))
  expect not count.can_take_pick(hour(-101)) and not count.can_take_pick(hour(1700))
}

test "a count at its greatest weight stays there" {
  expect Count { weight: max_weight, period: 0 }.with_pick(hour(0)).weight == max_weight
}

test "a fresh pick weighs the same at any moment" (moment: Moment, half_life: HalfLife) {
  now = Time.of(moment, half_life)
  expect Count.of_one_pick(now).weight_at(now) == one_pick
}

test "a pick from before a count's first period is carried into each later one" {
  count = Count.of_one_pick(hour(0)).with_pick(hour(900)).with_pick(hour(-100))
  expect count.weight_at(hour(0)) == one_pick + one_pick / 2
  expect count.weight_at(hour(900)) == one_pick + one_pick / 512 + one_pick / 1024
}

test "a pick from before a count's last two periods adds to its peak" {
  count = Count { weight: 64 * one_pick, period: 0 }.with_pick(hour(300)).with_pick(hour(900))
  expect count.with_pick(hour(each(-200, 0, 200))).weight_at(hour(0)) == 65 * one_pick
}

test "a pick late in a period adds a whole pick to a count from the future" {
  count = Count { weight: 100 * one_pick, period: 3 }
  expect count.weight_at(hour(99)) == 25 * one_pick
  expect count.with_pick(hour(99)).weight_at(hour(99)) == 26 * one_pick
}

type Hour = Int where -3000 <= it <= 3000

test "in any order, a count lies between the picks that are due and all of them fresh" (
  first: Hour,
  rest: List<Hour>,
  now: Hour,
) {
  var count = Count.of_one_pick(hour(first))
  for at in rest { count = count.with_pick(hour(at)) }

  all = [first] + rest
  due = all.filter(at => hour(at).period <= hour(now).period)
  apart = due.sum(at => Count.of_one_pick(hour(at)).estimate_at(hour(now)))
  weight = count.weight_at(hour(now))
  fresh = one_pick * all.size
  expect min(apart, fresh) <= weight <= fresh

  // With no pick in a later period, they only differ in that each pick apart was rounded down
  // twice.
  if due == all { expect weight <= apart + 2 * all.size }
}
