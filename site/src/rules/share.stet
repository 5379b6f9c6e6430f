// Fractions are kept in millionths, so that scores compare exactly and can be reasoned about.
pub const whole = 1_000_000

pub type Share = Int where 0 <= it <= whole

pub fn from_fraction(fraction: F64) -> Share {
  (fraction * F64(whole)).round().to_int_clamped(0, whole)
}

// Rounds down, so the share is whole only if nothing is missing. Nothing is missing from nothing.
pub fn of(part: Int, total: Int) -> Share {
  require 0 <= part <= total
  claim (result == whole) == (part == total)

  if total == 0 { whole } else { part * whole / total }
}
