// Fractions are kept in millionths, so that scores compare exactly and can be reasoned about.
pub const whole = 1_000_000

pub type Share = Int where 0 <= it <= whole

pub fn from_fraction(fraction: F64) -> Share {
  (fraction * F64(whole)).round().to_int_clamped(0, whole)
}

// Rounds down, so the share is whole only if nothing is missing. Nothing is missing from nothing.
pub fn of(part: Int, total: Int) -> Share {
  require 0 <= part <= total
  claim (result == whole) == (part == total)
  claim total == 0 or result * total <= part * whole < (result + 1) * total

  if total == 0 { whole } else { part * whole / total }
}

pub data Part { share: Share, weight: Size }

// A part with no weight is left out, and the mean of no parts is whole.
pub fn weighted_mean(parts: [Part]) -> Share {
  spec all_weight = parts.sum(part => part.weight)
  claim if all_weight > 0 {
    result == parts.sum(part => part.share * part.weight) / all_weight
  }

  claim (result == whole) == every part in parts { part.weight == 0 or part.share == whole }

  var sum = 0, weight = 0
  for part in parts {
    sum += part.share * part.weight
    weight += part.weight
  }

  if weight == 0 { whole } else { sum / weight }
}
