// Rounding a fraction to a whole multiple of a unit, or to one that's quicker to work with.

part of ratio

// Up is toward the greater figure and down is toward the lesser, also below 0, which isn't so for
// the standard Round. To the nearest, a half goes away from 0.
pub type Direction = nearest | up | down

internal fn Ratio.rounded_to(self, unit: Ratio, direction: Direction) -> Ratio {
  proved require unit.top() > 0
  claim is_multiple(result, unit) and is_rounding(result, self, unit, direction)

  rounding: Round = match direction {
    :nearest => :half_up
    :up => :ceiling
    :down => :floor
  }

  // The quotient isn't put in lowest terms first, since that's slow for a long centroid.
  (top, bottom) = (@numerator.mul(unit.denominator), @denominator.mul(unit.numerator))
  count = top.div_rounded(bottom, rounding) else panic("a unit isn't 0")
  spec units = count.value()
  multiple = Ratio.from_integer(count).mul(unit)
  proof whole_counts_give_multiples(multiple, units, unit)
  proof rounding_in_units(multiple, units, self, unit, direction)
  multiple
}

// Putting a fraction in lowest terms is slow once both its parts have more bits than this.
const long_bits = 256

// How many of a long fraction's leading bits a rough one keeps.
const rough_bits = 128

internal fn Ratio.is_long(self) -> Bool {
  min(@numerator.magnitude.bit_length(), @denominator.magnitude.bit_length()) > long_bits
}

// Rounds a long fraction to a nearby short one with the same sign. Any other is left as it is.
internal fn Ratio.rough(self, direction: Direction) -> Ratio {
  claim result.top().sign() == @top().sign()
  claim if direction is :up { at_most(self, result) }
  claim if direction is :down { at_most(result, self) }

  if not @is_long() { return self }
  exponent = @numerator.magnitude.bit_length() - @denominator.magnitude.bit_length() - rough_bits
  one = Integer.from_int(1)
  unit = Ratio { numerator: one.shl(max(exponent, 0)), denominator: one.shl(max(-exponent, 0)) }
  rounded = @rounded_to(unit, direction)
  if rounded.sign() != @sign() { panic("the unit is far smaller than the number") }
  rounded
}

// The terms that claims use.

spec fn Ratio.is_times(self, count: Int, unit: Ratio) -> Bool {
  @is_fraction(count * unit.top(), unit.bottom())
}

pub spec fn is_multiple(a: Ratio, unit: Ratio) -> Bool {
  opaque
  a.is_times(units_in(a, unit), unit)
}

// How many whole units fit in the number.
spec fn units_in(a: Ratio, unit: Ratio) -> Int {
  opaque
  if unit.top() > 0 { (a.top() * unit.bottom()) / (a.bottom() * unit.top()) } else { 0 }
}

pub spec fn is_within_unit(a: Ratio, b: Ratio, unit: Ratio) -> Bool {
  opaque
  not value_of(unit).is_at_most(value_of(a).distance_to(value_of(b)))
}

// Whether a multiple of the unit is the one that the figure should round to.
pub spec fn is_rounding(multiple: Ratio, figure: Ratio, unit: Ratio, direction: Direction) -> Bool {
  is_within_unit(multiple, figure, unit) and match direction {
    :up => at_most(figure, multiple)
    :down => at_most(multiple, figure)
    :nearest => is_nearest(multiple, figure, unit)
  }
}

// The multiple is less than half a unit away, or just half a unit away and further from 0.
pub spec fn is_nearest(multiple: Ratio, figure: Ratio, unit: Ratio) -> Bool {
  opaque
  distance = value_of(multiple).distance_to(value_of(figure))
  half = value_of(unit).times(one_over(2))
  is_outward = if figure.top() < 0 { below(multiple, figure) } else { below(figure, multiple) }
  if is_outward { distance.is_at_most(half) } else { not half.is_at_most(distance) }
}
