test "the search finds the bottom of a curve, even at one end" {
  bottom = each(3.0, 3.1, 4.0, 4.236, 4.9, 5.0)
  point = lowest(3.0, 5.0, at => (at - bottom).abs())
  expect point.height == (point.at - bottom).abs() and point.height < 0.001
}

test "one estimate is its own tuning" (estimate: Estimate) {
  expect middle_of([estimate]) == estimate and best_for([estimate]) == estimate
}

test "a tuning is between the estimates' extremes" (first: Estimate, others: List<Estimate>) {
  estimates = [first] + others
  swing = each(middle_of(estimates), best_for(estimates))
  expect estimates.any(other => other.period <= swing.period)
    and estimates.any(other => other.period >= swing.period)
  expect estimates.any(other => other.decay <= swing.decay)
    and estimates.any(other => other.decay >= swing.decay)
}
