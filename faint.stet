// What noise and faint ringing can amount to, which is what a swing has to stand clear of.

// For the claims. It has its own copy of the limit, so that a slip in the one below is caught.
pub spec fn is_faint(readings: [F64], noise: F64) -> Bool {
  every a in readings {
    every b in readings { a - b <= 4.0 * noise }
  }
}

// Noise alone spans up to twice `noise`, and ringing that's no larger than the noise adds as much.
pub const faint_span = 4.0

// A wave that's higher than this can't be faint ringing. Noise that keeps time with ringing as
// large as itself makes a wave of up to 1 + 4/π times `noise`, and this leaves a tenth to spare.
pub fn clear_height(noise: F64) -> F64 { 2.5 * noise }

// The misfit that noise alone can leave, which is the mean square of a hum as high as `noise`.
pub fn noise_misfit(noise: F64) -> F64 { noise * noise / 2.0 }
