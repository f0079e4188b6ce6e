// Rounding a fraction to a whole multiple of a unit.

part of ratio

// Up is toward the greater figure and down is toward the lesser, also below 0, which isn't so for
// the standard Round. To the nearest, a half goes away from 0.
pub type Direction = nearest | up | down

internal fn Ratio.rounded_to(self, unit: Ratio, direction: Direction) -> Ratio {
  proved require unit.top() > 0

  rounding: Round = match direction {
    :nearest => :half_up
    :up => :ceiling
    :down => :floor
  }

  // The quotient isn't put in lowest terms first, since that's slow for a long centroid.
  (top, bottom) = (@numerator.mul(unit.denominator), @denominator.mul(unit.numerator))
  count = top.div_rounded(bottom, rounding) else panic("a unit isn't 0")
  Ratio.from_integer(count).mul(unit)
}
