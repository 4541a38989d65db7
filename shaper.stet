// Designs input shapers: a few delayed and scaled copies of a command that cancel each other's
// ringing.
import ./estimate { Estimate }

// Weights are whole numbers of these parts, so that they add up exactly, as floats wouldn't.
pub const whole = 1 << 30

pub type Weight = Int where 0 <= it <= whole

// One copy of the command, `delay` ticks late and scaled by `weight / whole`.
pub data Impulse { delay: Size, weight: Weight }

// The zero-vibration shapers. Each stage takes half a period more, and forgives a larger error.
pub table Kind | stages: Int {
  unshaped     | 0
  zv           | 1
  zvd          | 2
  zvdd         | 3
}

// `length` is the number of ticks that the shaper adds to a move. With two swings, `kind` is the
// slow one's, and `impulses` and `length` are those of both together.
pub type Shaper {
  pub readonly kind: Kind,
  pub readonly fast_kind: Kind = :unshaped,
  pub readonly impulses: List<Impulse>,
  pub readonly length: Size,
}
  claim @impulses.sum(impulse => impulse.weight) == whole
  claim every impulse in @impulses { impulse.delay <= @length }

// Passes commands through as they are.
pub fn Shaper.unshaped() -> Shaper {
  Shaper { kind: :unshaped, impulses: [Impulse { delay: 0, weight: whole }], length: 0 }
}

pub fn Shaper.new(kind: Kind, swing: Estimate) -> Shaper {
  claim result.kind == kind and result.fast_kind == :unshaped
  claim never panics
  claim terminates
  tested claim kind == :unshaped or result.residual(swing) < 1.0e-7

  stage = cancelling_stage(swing)
  stage_length = stage[2].delay
  var parts: List<Part> = [Part { delay: 0, share: 1.0 }]
  for done in 0..kind.stages {
    invariant every part in parts { part.delay <= done * stage_length }

    parts = convolve(parts, stage)
  }

  // This doesn't depend on the weights. In a swing that dies very fast they round to 0, and it's
  // the wait that ends the ringing.
  length: Size = kind.stages * stage_length

  Shaper { kind, impulses: rounded(parts, length), length }
}

// Makes one shaper of two. Each copy that one makes is delayed and scaled by each of the other's,
// so the share of any ringing that's left is the product of theirs.
pub fn combine(slow: Shaper, fast: Shaper) -> Shaper {
  proved require slow.length <= 1 << 48 and fast.length <= 1 << 48

  claim result.kind == slow.kind and result.fast_kind == fast.kind
  claim result.length == slow.length + fast.length

  length: Size = slow.length + fast.length
  impulses = rounded(convolve(slow.parts(), fast.parts()), length)
  Shaper { kind: slow.kind, fast_kind: fast.kind, impulses, length }
}

// The ringing that a shaped step leaves in a load that swings like this, as a share of what the
// same step leaves unshaped.
pub fn Shaper.residual(self, swing: Estimate) -> F64 {
  (cosine, sine) = ringing_left(self, swing)
  cosine.hypot(sine)
}

// The same ringing as a point, whose angle is how far it's ahead of an unshaped step's.
pub fn ringing_left(shaper: Shaper, swing: Estimate) -> (F64, F64) {
  var cosine = 0.0, sine = 0.0
  for impulse in shaper.impulses {
    age = F64(shaper.length - impulse.delay)
    height = F64(impulse.weight) / F64(whole) * swing.left_after(age)

    // A slow swing's delays can be trillions of a fast one's periods, which would leave the phase
    // few correct digits. One swing's shaper doesn't need this, and it would change its last
    // digits.
    ticks = if shaper.fast_kind == :unshaped { age } else { age % swing.period }
    cosine += height * (swing.frequency() * ticks).cos()
    sine += height * (swing.frequency() * ticks).sin()
  }

  (cosine, sine)
}

// An impulse before its weight is rounded.
type Part { delay: Size, share: F64 }

fn Shaper.parts(self) -> List<Part> {
  @impulses.map(impulse => Part { delay: impulse.delay, share: F64(impulse.weight) / F64(whole) })
}

fn rounded(parts: [Part], length: Size) -> List<Impulse> {
  proved require every part in parts { part.delay <= length }

  claim result.sum(impulse => impulse.weight) == whole
  claim every impulse in result { impulse.delay <= length }

  // The delayed parts are rounded down, and the one that isn't delayed gets the rest.
  var impulses = List<Impulse>(), rest: Weight = whole
  for part in parts {
    // Whatever the floats did, no weight is lost.
    invariant impulses.sum(impulse => impulse.weight) + rest == whole

    // And none comes too late.
    invariant every impulse in impulses { impulse.delay <= length }

    if part.delay == 0 { continue }

    // The shares add up to 1, so nothing is cut off here. That rests on sines, so it's only tested,
    // and a shaper that cancelled badly would do less harm than a panic during a move.
    weight = (part.share * F64(whole)).to_int_clamped(0, rest)
    if weight == 0 { continue }
    impulses.push(Impulse { delay: part.delay, weight })
    rest -= weight
  }

  impulses.insert(0, Impulse { delay: 0, weight: rest })
  impulses
}

// A command, and an echo of it half a period later that cancels its ringing. Half a period seldom
// ends on a tick, so the echo is split between the ticks on either side, in the shares that ring
// exactly as it would have.
fn cancelling_stage(swing: Estimate) -> [Part; 3] {
  claim every part in result { part.delay <= result[2].delay }
  claim result[2].delay <= 1 << 46

  half_period = swing.period / 2.0
  tick = half_period.to_int(1, (1 << 46) - 1) else panic("half of a Period is within these limits")
  fraction = half_period - F64(tick)
  next_tick = if fraction > 0.0 { tick + 1 } else { tick }

  now = sine_after(swing, 1.0)
  early = sine_after(swing, 1.0 - fraction) * swing.left_after(F64(tick))
  late = sine_after(swing, fraction) * swing.left_after(F64(next_tick))
  total = now + early + late

  [
    Part { delay: 0, share: now / total },
    Part { delay: tick, share: early / total },
    Part { delay: next_tick, share: late / total },
  ]
}

// The sine of the swing's phase, up to half a period in. It's measured from the nearer end of that
// half, since the sine of an angle close to π has few correct digits.
fn sine_after(swing: Estimate, ticks: F64) -> F64 {
  (swing.frequency() * min(ticks, swing.period / 2.0 - ticks)).sin()
}

// The parts that result from applying one shaper after another, in order of delay.
fn convolve(first: [Part], second: [Part]) -> List<Part> {
  proved require first.all(a => a.delay <= 1 << 48) and second.all(b => b.delay <= 1 << 48)

  claim every part in result {
    first.any(a => second.any(b => part.delay == a.delay + b.delay))
  }

  var shares = Map<Size, F64>()
  for a in first {
    for b in second {
      shares.get_or_insert(a.delay + b.delay, 0.0) += a.share * b.share
    }
  }

  shares.map((delay, share) => Part { delay, share }).sorted_by(part => part.delay)
}
