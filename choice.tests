fn undamped(periods: [Period]) -> List<Estimate> {
  periods.map(period => Estimate { period, decay: 0.0 })
}

test "with no estimates, commands aren't shaped" { expect choose([], 0.05) == Shaper.unshaped() }

test "estimates that agree get the shortest shaper" (estimate: Estimate, tolerance: Tolerance) {
  expect choose(List.filled(each(1, 3), estimate), tolerance) == Shaper(:zv, estimate)
}

// The textbook's 5% bands are ±3.2% of the frequency for ZV, and ±14.4% for ZVD.
test "the further apart the estimates are, the longer the shaper" {
  (spread, kind) = each((0.031, Kind.zv), (0.033, Kind.zvd), (0.14, Kind.zvd), (0.15, Kind.zvdd))
  estimates = undamped([100.0 / (1.0 + spread), 100.0 / (1.0 - spread)])
  shaper = choose(estimates, 0.05)
  expect shaper.kind == kind
  expect estimates.all(estimate => shaper.residual(estimate) <= 0.05)
}

test "estimates can disagree about the decay alone" {
  estimates = [Estimate { period: 100.0, decay: 0.0 }, Estimate { period: 100.0, decay: 0.8 }]
  expect choose(estimates, 0.05).kind == :zvd
}

test "a tighter tolerance asks for a longer shaper" {
  estimates = undamped([98.0, 102.0])
  expect [0.05, 0.01, 0.0005].map(tolerance => choose(estimates, tolerance).kind)
    == [:zv, :zvd, :zvdd]
}

test "when no shaper serves them all, the newest win" {
  shaper = choose(undamped([40.0, 40.0, 40.0, 100.0, 150.0]), 0.05)
  expect shaper == Shaper(:zvdd, Estimate { period: 120.0, decay: 0.0 })
  expect choose(undamped([100.0, 100.0, 40.0]), 0.05) == Shaper(:zvdd, undamped([40.0])[0])
}

test "the newest estimate is always served, and all are by a shaper that isn't the longest" (
  estimates: List<Estimate>,
  tolerance: Tolerance,
) {
  newest = estimates.last() else return
  shaper = choose(estimates, tolerance)
  expect shaper.residual(newest) <= tolerance
  expect shaper.kind == :zvdd or estimates.all(estimate => shaper.residual(estimate) <= tolerance)
}

test "estimates within a fifth of one frequency are all served, in any order" (offsets: List<i8>) {
  estimates = undamped(offsets.map(offset => 50.0 / (1.0 + F64(offset) / 640.0)))
  shaper = choose(estimates, 0.05)
  expect estimates.all(estimate => shaper.residual(estimate) <= 0.05)
  expect choose(estimates.reversed(), 0.05) == shaper
}
