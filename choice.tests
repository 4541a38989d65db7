import ./estimate { Period }

fn undamped(periods: [Period]) -> List<Estimate> {
  periods.map(period => Estimate { period, decay: 0.0 })
}

test "with no estimates, commands aren't shaped" { expect choose([], 0.05) == Shaper.unshaped() }

test "estimates that agree get the shortest shaper" (estimate: Estimate, tolerance: Tolerance) {
  expect choose(List.filled(each(1, 3), estimate), tolerance) == Shaper(:zv, estimate)
}

// The textbook's 5% bands are ±3.2% of the frequency for ZV, and ±14.4% for ZVD.
test "the further apart the estimates are, the longer the shaper" {
  (spread, kind) = each((0.031, Kind.zv), (0.033, Kind.zvd), (0.14, Kind.zvd), (0.15, Kind.zvdd))
  estimates = undamped([100.0 / (1.0 + spread), 100.0 / (1.0 - spread)])
  shaper = choose(estimates, 0.05)
  expect shaper.kind == kind
  expect estimates.all(estimate => shaper.residual(estimate) <= 0.05)
}

test "estimates can disagree about the decay alone" {
  estimates = [Estimate { period: 100.0, decay: 0.0 }, Estimate { period: 100.0, decay: 0.8 }]
  expect choose(estimates, 0.05).kind == :zvd
}

test "a tighter tolerance asks for a longer shaper" {
  estimates = undamped([98.0, 102.0])
  expect [0.05, 0.01, 0.0005].map(tolerance => choose(estimates, tolerance).kind)
    == [:zv, :zvd, :zvdd]
}

test "when no shaper serves them all, the newest win" {
  shaper = choose(undamped([40.0, 40.0, 40.0, 100.0, 150.0]), 0.05)
  expect shaper == Shaper(:zvdd, Estimate { period: 120.0, decay: 0.0 })
  expect choose(undamped([100.0, 100.0, 40.0]), 0.05) == Shaper(:zvdd, undamped([40.0])[0])
}

test "the newest estimate is always served, and all are by a shaper that isn't the longest" (
  estimates: List<Estimate>,
  tolerance: Tolerance,
) {
  newest = estimates.last() else return
  shaper = choose(estimates, tolerance)
  expect shaper.residual(newest) <= tolerance
  expect shaper.kind == :zvdd or estimates.all(estimate => shaper.residual(estimate) <= tolerance)
}

test "estimates within a fifth of one frequency are all served, in any order" (offsets: List<i8>) {
  estimates = undamped(offsets.map(offset => 50.0 / (1.0 + F64(offset) / 640.0)))
  shaper = choose(estimates, 0.05)
  expect estimates.all(estimate => shaper.residual(estimate) <= 0.05)
  expect choose(estimates.reversed(), 0.05) == shaper
}

test "a shorter kind is used if any tuning of it serves, even when the middle one doesn't" {
  estimates = [(114.1, 0.24), (119.7, 0.22), (119.2, 0.05), (121.2, 0.27)].map(
    ((period, decay)) => Estimate { period, decay }
  )

  expect not serves_all(Shaper(:zv, tuning.middle_of(estimates)), estimates, 0.05)
  shaper = choose(estimates, 0.05)
  expect shaper.kind == :zv and shaper.length == 59
  expect estimates.all(estimate => shaper.residual(estimate) <= 0.046)
}

// Estimates of one load, with periods of 20 to 440 ticks that are up to 60% apart, and decays of up
// to 1. `spread` scales how far apart they are.
data Load { period: u8, spread: u8, offsets: [(u8, u8); 4] }

fn Load.estimates(self) -> List<Estimate> {
  spread = (F64(@spread) + 1.0) / 256.0 / 255.0
  @offsets.map(((slower, damper)) => Estimate {
    period: (20.0 + F64(@period)) * (1.0 + 0.6 * spread * F64(slower)),
    decay: spread * F64(damper),
  })
}

fn most_left(shaper: Shaper, estimates: [Estimate]) -> F64 {
  var most = 0.0
  for estimate in estimates { most = max(most, shaper.residual(estimate)) }
  most
}

// The least that a kind can leave, by trying real shapers on a grid between the extremes.
fn least_left(kind: Kind, estimates: [Estimate]) -> F64 {
  periods = estimates.map(estimate => estimate.period).sorted()
  decays = estimates.map(estimate => estimate.decay).sorted()
  var least = 1.0
  for across in 0..=12 {
    for up in 0..=12 {
      period = periods[0] + (periods[periods.size - 1] - periods[0]) * F64(across) / 12.0
      decay = decays[0] + (decays[decays.size - 1] - decays[0]) * F64(up) / 12.0
      least = min(least, most_left(Shaper(kind, Estimate { period, decay }), estimates))
    }
  }

  least
}

// The tolerance is set just above what the grid reaches, where a poor tuning would miss it.
test "no tuning on a grid serves all the estimates with a shorter kind" (load: Load) {
  estimates = load.estimates()
  kind = each(Kind.zv, Kind.zvd, Kind.zvdd)

  // A real stage waits for a whole tick, and the search doesn't count what dies away meanwhile.
  fades = estimates.map(estimate => estimate.decay / estimate.period).sorted()
  margin = 1.01 * (fades[fades.size - 1] * F64(kind.stages)).exp()

  tolerance = (least_left(kind, estimates) * margin).clamp(1.0e-6, 1.0)
  shaper = choose(estimates, tolerance)
  expect shaper.kind.stages <= kind.stages
  expect most_left(shaper, estimates) <= tolerance
}

test "after the load changes, all the estimates since then are served" {
  (before, since) = (each(1..6), each(1..6))
  newer = undamped(List.filled_by(since, at => 80.0 + 10.0 * F64(at)))
  shaper = choose(undamped(List.filled(before, 25.0)) + newer, 0.05)
  expect shaper == Shaper(:zvdd, tuning.middle_of(newer))
}
