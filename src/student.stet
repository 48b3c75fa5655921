// Student's t distribution.
import math { pi }

// Returns the t that's exceeded, in one direction or the other, with probability `risk`.
pub fn critical_value(degrees: Int, risk: F64) -> F64 {
  require degrees >= 1

  // Searching by angle keeps the bounds finite, however heavy the tails are.
  var low = 0.0, high = pi / 2
  for _ in 0..60 {
    middle = (low + high) / 2
    if probability_within(degrees, middle) < 1 - risk { low = middle } else { high = middle }
  }

  F64(degrees).sqrt() * high.tan()
}

// The probability that |t| is below sqrt(degrees) * tan(angle). For a whole number of degrees it's
// a finite series (Abramowitz and Stegun, 26.7.3 and 26.7.4).
fn probability_within(degrees: Int, angle: F64) -> F64 {
  cosine = angle.cos()
  is_odd = degrees % 2 == 1
  var term = if is_odd { cosine } else { 1.0 }, series = 0.0
  for power in degrees % 2..degrees - 1 by 2 {
    series += term
    term *= cosine * cosine * F64(power + 1) / F64(power + 2)
  }

  if is_odd { (angle + angle.sin() * series) * 2 / pi } else { angle.sin() * series }
}
