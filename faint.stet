// What noise and faint ringing can amount to, which is what a swing has to stand clear of.

// For the claims. It has its own copy of the limit, so that a slip in the one below is caught.
pub spec fn is_faint(readings: [F64], noise: F64) -> Bool {
  every a in readings {
    every b in readings { a - b <= 4.0 * noise }
  }
}

// Noise alone spans up to twice `noise`, and ringing that's no larger than the noise adds as much.
pub const faint_span = 4.0
