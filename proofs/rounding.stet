// What rounding a quotient of whole numbers means for the fractions that it came from.

part of ratio

// How far `count` units are above the figure, where one unit is `figure.bottom() * unit.top()`.
spec fn rounding_error(count: Int, figure: Ratio, unit: Ratio) -> Int {
  count * (figure.bottom() * unit.top()) - figure.top() * unit.bottom()
}

proof fn whole_counts_give_multiples(a: Ratio, count: Int, unit: Ratio) {
  require unit.top() > 0, a.is_times(count, unit)
  claim is_multiple(a, unit)

  prove a.top() * unit.bottom() == count * (a.bottom() * unit.top())
}

proof fn rounding_in_units(
  multiple: Ratio,
  count: Int,
  figure: Ratio,
  unit: Ratio,
  direction: Direction,
) {
  require unit.top() > 0, multiple.is_times(count, unit)

  spec error = rounding_error(count, figure, unit)
  spec whole = figure.bottom() * unit.top()
  spec outward = if figure.top() < 0 { -error } else { error }

  claim at_most(figure, multiple) == (error >= 0) and at_most(multiple, figure) == (error <= 0)
  claim is_within_unit(multiple, figure, unit) == (-whole < error < whole)
  claim is_nearest(multiple, figure, unit) == (-whole < 2 * outward <= whole)

  // Over this denominator, the distance and the unit are both whole numbers.
  bottom = figure.bottom() * unit.bottom()
  (rounded, exact, size) = (value_of(multiple), value_of(figure), value_of(unit))
  prove size.is_fraction(whole, bottom)
  rational.distance_of_fractions(
    rounded,
    count * whole,
    exact,
    figure.top() * unit.bottom(),
    bottom,
  )
  distance = rounded.distance_to(exact)
  half = size.times(one_over(2))
  rational.order_of_fractions(distance, error.abs() * 2, half, whole, bottom * 2)
}

pub proof fn rounding_is_unique(
  a: Ratio,
  b: Ratio,
  figure: Ratio,
  unit: Ratio,
  direction: Direction,
) {
  about is_rounding(a, figure, unit, direction), is_rounding(b, figure, unit, direction)

  spec are_roundings = unit.top() > 0
    and is_multiple(a, unit)
    and is_multiple(b, unit)
    and is_rounding(a, figure, unit, direction)
    and is_rounding(b, figure, unit, direction)

  claim if are_roundings { equal(a, b) }

  if are_roundings {
    rounding_in_units(a, units_in(a, unit), figure, unit, direction)
    rounding_in_units(b, units_in(b, unit), figure, unit, direction)
    prove units_in(a, unit) == units_in(b, unit)
  }
}

pub proof fn near_multiples_are_equal(a: Ratio, b: Ratio, unit: Ratio) {
  about is_within_unit(a, b, unit)

  spec are_near =
    unit.top() > 0 and is_multiple(a, unit) and is_multiple(b, unit) and is_within_unit(a, b, unit)

  claim if are_near { equal(a, b) }

  if are_near {
    rounding_in_units(a, units_in(a, unit), b, unit, :nearest)
    prove rounding_error(units_in(b, unit), b, unit) == 0
    prove units_in(a, unit) == units_in(b, unit)
  }
}
