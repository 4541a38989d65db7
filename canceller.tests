import math { tau }
import ./signals { ring }

// This cancels a period of 40 readings.
fn example() -> Canceller {
  sensor = Sensor { noise: 0.0, ticks_per_reading: 2.5 }
  Canceller.of(Estimate { period: 100.0, decay: 0.1 }, sensor) else panic("40 readings are enough")
}

test "a swing whose period is given in ticks is cancelled in the readings" {
  rest = example().applied_to(ring(40.0, 0.1, 1.0, size: 200))
  expect rest.size == 180 and rest.all(reading => reading.abs() < 1.0e-7)
}

test "a slower wave comes out with the lead and the gain that are predicted" {
  Effect { lead, gain } =
    example().effect_on(Wave { half_period: 50.0, fade: 0.003 }) else panic("it's a plain wave")

  for at, reading in example().applied_to(ring(100.0, 0.3, 1.0, size: 200)) {
    time = F64(at) + lead
    expect (reading - gain * (-0.003 * time).exp() * (tau * time / 100.0).cos()).abs() < 1.0e-9
  }
}
