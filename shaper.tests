import math { tau }
import ./estimate { Decay, Period }

fn has_shares(shaper: Shaper, expected: [(Int, F64)]) -> Bool {
  shaper.impulses.size == expected.size and expected.size.all_below(i => {
    (delay, share) = expected[i]
    impulse = shaper.impulses[i]
    impulse.delay == delay and (F64(impulse.weight) / F64(whole) - share).abs() < 1.0e-8
  })
}

test "an undamped swing gets the textbook shapers" {
  swing = Estimate { period: 20.0, decay: 0.0 }
  expect Shaper(:unshaped, swing) == Shaper.unshaped()
  expect has_shares(Shaper(:zv, swing), [(0, 0.5), (10, 0.5)])
  expect has_shares(Shaper(:zvd, swing), [(0, 0.25), (10, 0.5), (20, 0.25)])
  expect has_shares(Shaper(:zvdd, swing), [(0, 0.125), (10, 0.375), (20, 0.375), (30, 0.125)])
}

test "a swing that halves each half period gets echoes that do too" {
  swing = Estimate { period: 20.0, decay: 4.0.ln() }
  expect has_shares(Shaper(:zv, swing), [(0, 2.0 / 3.0), (10, 1.0 / 3.0)])
  expect has_shares(Shaper(:zvd, swing), [(0, 4.0 / 9.0), (10, 4.0 / 9.0), (20, 1.0 / 9.0)])
}

test "an echo that falls between two ticks is split between them" {
  third = 1.0 / 3.0
  shaper = Shaper(:zv, Estimate { period: 3.0, decay: 0.0 })
  expect has_shares(shaper, [(0, third), (1, third), (2, third)])
  expect shaper.length == 2
}

test "a shaper cancels the swing that it's made for" (period: Period, decay: Decay) {
  swing = Estimate { period, decay }
  expect Shaper(each(Kind.zv, Kind.zvd, Kind.zvdd), swing).residual(swing) < 1.0e-7
}

test "a shaper cancels its swing at the ends of the ranges" {
  period = each(2.0.nextafter(3.0), 2.000001, 2.5, 4.0.nextafter(3.0), 1.0e14 - 1.0, 1.0e14)
  swing = Estimate { period, decay: each(0.0, 0.1, 50.0, F64.max_value()) }
  expect Shaper(each(Kind.zv, Kind.zvd, Kind.zvdd), swing).residual(swing) < 1.0e-7
}

// Shaper.new would cut a weight short if this were false.
test "a stage's shares are never negative, and add up to 1" (swing: Estimate) {
  period = each(swing.period, 2.0.nextafter(3.0), 4.0.nextafter(3.0), 4.0, 4.0.nextafter(5.0))
  stage = cancelling_stage(Estimate { ..swing, period })
  expect stage.all(part => part.share >= 0.0) and stage[0].share >= 0.24
  expect (stage[0].share + stage[1].share + stage[2].share - 1.0).abs() < 1.0e-15
}

test "the wrong shaper never adds ringing" (kind: Kind, assumed: Estimate, actual: Estimate) {
  expect Shaper(kind, assumed).residual(actual) <= 1.0 + 1.0e-12
}

test "each longer kind forgives more of an error in frequency" {
  assumed = Estimate { period: 110.0, decay: 0.0 }
  actual = Estimate { period: 100.0, decay: 0.0 }
  kind = each(Kind.all)

  // A stage that's 10% off leaves sin(9°) of the ringing.
  expected = 9.0.to_radians().sin().powi(kind.stages)
  expect (Shaper(kind, assumed).residual(actual) - expected).abs() < 1.0e-7
}

// A mass on a spring, followed in small steps by Newton's law, as its support makes a step of 1 in
// these parts. Returns how far it's swinging after `ticks`. This shares nothing with `residual`.
fn simulated_sway(impulses: [Impulse], ticks: Size, swing: Estimate) -> F64 {
  (turn, fade) = (tau / swing.period, swing.decay / swing.period)
  step = 1.0 / 500.0
  var offset = 0.0, speed = 0.0
  for tick in 0..=ticks {
    offset -= F64(impulses.sum(part => if part.delay == tick { part.weight } else { 0 }))
    if tick == ticks { break }
    for _ in 0..500 {
      speed -= ((turn * turn + fade * fade) * offset + 2.0 * fade * speed) * step
      offset += speed * step
    }
  }

  offset.hypot((speed + fade * offset) / turn)
}

// The other tests and the choice of shaper all go by `residual`, so a slip in it would fool them.
test "the predicted ringing is what a simulated load is left with" {
  shaper = Shaper(each(Kind.all), Estimate { period: 10.6, decay: each(0.0, 0.7) })
  actual = Estimate { period: each(7.0, 10.6, 13.0), decay: each(0.0, 0.7, 2.0) }
  share = simulated_sway(shaper.impulses, shaper.length, actual)
    / simulated_sway([Impulse { delay: 0, weight: whole }], 0, actual)
  expect (shaper.residual(actual) - share).abs() < 0.002
}

// These are the bands in README.md. Each is the most whole percent that holds on both sides.
test "each kind forgives the error in frequency that it's said to" {
  (kind, band) = each((Kind.zv, 0.03), (Kind.zvd, 0.14), (Kind.zvdd, 0.24))
  shaper = Shaper(kind, Estimate { period: 100.0, decay: 0.0 })
  side = each(-1.0, 1.0)
  expect shaper.residual(Estimate { period: 100.0 / (1.0 + side * band), decay: 0.0 }) <= 0.05
  beyond = band + 0.01
  expect shaper.residual(Estimate { period: 100.0 / (1.0 + side * beyond), decay: 0.0 }) > 0.05
}

test "copies of two shapers that fall on one tick are added up" {
  slow = Shaper(:zv, Estimate { period: 40.0, decay: 0.0 })
  both = combine(slow, Shaper(:zvd, Estimate { period: 20.0, decay: 0.0 }))
  expect has_shares(both, [(0, 0.125), (10, 0.25), (20, 0.25), (30, 0.25), (40, 0.125)])
  expect (both.kind, both.fast_kind, both.length) == (:zv, :zvd, 40)
}

test "an unshaped swing adds nothing to the other's shaper" (kind: Kind, swing: Estimate) {
  alone = Shaper(kind, swing)
  expect combine(alone, Shaper.unshaped()) == alone
  expect combine(Shaper.unshaped(), alone) == Shaper { ..alone, kind: :unshaped, fast_kind: kind }
}

// Of up to a hundred delayed weights, each is rounded down by less than one part.
test "each weight of two shapers together is the product of theirs" (
  slow: (Kind, Estimate),
  fast: (Kind, Estimate),
) {
  (first, second) = (Shaper(slow.0, slow.1), Shaper(fast.0, fast.1))
  var exact = Map<Int, Int>()
  for a in first.impulses {
    for b in second.impulses {
      exact.get_or_insert(a.delay + b.delay, 0) += a.weight * b.weight
    }
  }

  both = combine(first, second)
  expect both.impulses.all(impulse => exact.has(impulse.delay))
  for delay, product in exact {
    weight = both.impulses.sum(impulse => if impulse.delay == delay { impulse.weight } else { 0 })
    expect (weight - product / whole).abs() <= if delay == 0 { 100 } else { 1 }
  }
}

test "two shapers together leave no more of each swing than its own does, even if that's off" (
  slow: Estimate,
  fast: Estimate,
  error: i8,
) {
  (first, second) = (Shaper(each(Kind.all), slow), Shaper(each(Kind.all), fast))
  both = combine(first, second)
  for (own, tuned) in [(first, slow), (second, fast)] {
    period = Period.of(tuned.period * (1.0 + F64(error) / 256.0)) else continue
    actual = Estimate { ..tuned, period }
    if own.kind != :unshaped {
      expect both.residual(actual) <= own.residual(actual) + 1.0e-6
    }
  }
}

test "two shapers together cancel both swings when one is trillions of times as slow" {
  slow = Estimate { period: each(3622423363315.0, 1.0e14), decay: 0.0 }
  fast = Estimate { period: each(2.0.nextafter(3.0), 5.3), decay: 0.0 }
  both = combine(Shaper(:zvdd, slow), Shaper(each(Kind.zv, Kind.zvdd), fast))
  expect both.residual(slow) < 1.0e-6 and both.residual(fast) < 1.0e-6
}

test "the predicted ringing of two shapers together is what a simulated load is left with" {
  slow = Shaper(:zvd, Estimate { period: 23.0, decay: 0.1 })
  both = combine(slow, Shaper(:zv, Estimate { period: 10.6, decay: 0.3 }))
  actual = Estimate { period: each(7.0, 10.6, 15.0, 23.0, 60.0), decay: each(0.0, 0.3) }
  share = simulated_sway(both.impulses, both.length, actual)
    / simulated_sway([Impulse { delay: 0, weight: whole }], 0, actual)
  expect (both.residual(actual) - share).abs() < 0.002
}
