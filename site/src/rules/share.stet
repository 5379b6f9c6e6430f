// Fractions are kept in millionths, so that scores compare exactly and can be reasoned about.
pub const whole = 1_000_000

pub type Share = Int where 0 <= it <= whole

pub fn from_fraction(fraction: F64) -> Share {
  (fraction * F64(whole)).round().to_int_clamped(0, whole)
}

// A share that hasn't been rounded, which is `millionths / divisor`, and how much it counts.
pub data Part { millionths: Size, divisor: Size, weight: Size }
  where divisor > 0 and millionths <= whole * divisor

// The parts are put over one divisor, so that the mean is rounded down just once. A part with no
// weight is left out, and the mean of no parts is whole.
pub fn weighted_mean(a: Part, b: Part, c: Part) -> Share {
  weight = a.weight + b.weight + c.weight
  if weight == 0 { return whole }

  sum = i128(a.weight) * a.millionths * b.divisor * c.divisor
    + i128(b.weight) * b.millionths * a.divisor * c.divisor
    + i128(c.weight) * c.millionths * a.divisor * b.divisor
  Int(sum / (i128(weight) * a.divisor * b.divisor * c.divisor))
}
