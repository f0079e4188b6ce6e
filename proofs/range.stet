// Why the ends of two ranges settle all of their outcomes.

part of range

proof fn ends_span_sums(range: Range, a: Range, b: Range) {
  require is_sum(range.low, a.low, b.low), is_sum(range.high, a.high, b.high)
  claim spans_outcomes(range, :add, a, b)

  prove every x: Ratio, y: Ratio, sum: Ratio {
    if a.holds(x) and b.holds(y) and is_sum(sum, x, y) { range.holds(sum) }
  } by {
    ratio.sum_keeps_order(range.low, a.low, b.low, sum, x, y)
    ratio.sum_keeps_order(sum, x, y, range.high, a.high, b.high)
  }
}

proof fn ends_span_differences(range: Range, a: Range, b: Range) {
  require is_difference(range.low, a.low, b.high), is_difference(range.high, a.high, b.low)
  claim spans_outcomes(range, :subtract, a, b)

  prove every x: Ratio, y: Ratio, difference: Ratio {
    if a.holds(x) and b.holds(y) and is_difference(difference, x, y) { range.holds(difference) }
  } by {
    ratio.difference_keeps_order(range.low, a.low, b.high, difference, x, y)
    ratio.difference_keeps_order(difference, x, y, range.high, a.high, b.low)
  }
}

proof fn products_span_quotients(range: Range, a: Range, inverse: Range, b: Range) {
  require spans_outcomes(range, :multiply, a, inverse), not b.holds_zero()
  require is_reciprocal(inverse.low, b.high), is_reciprocal(inverse.high, b.low)
  claim spans_outcomes(range, :divide, a, b)

  prove every x: Ratio, y: Ratio, quotient: Ratio {
    if a.holds(x) and b.holds(y) and is_quotient(quotient, x, y) { range.holds(quotient) }
  } by {
    if y.reciprocal() is some(over_y) {
      ratio.reciprocal_reverses_order(inverse.high, b.low, over_y, y)
      ratio.reciprocal_reverses_order(over_y, y, inverse.low, b.high)
      prove is_outcome(quotient, :multiply, x, over_y)
    }
  }
}

proof fn corners_span_products(
  range: Range,
  a: Range,
  b: Range,
  low_low: Ratio,
  low_high: Ratio,
  high_low: Ratio,
  high_high: Ratio,
) {
  require is_product(low_low, a.low, b.low), is_product(low_high, a.low, b.high)
  require is_product(high_low, a.high, b.low), is_product(high_high, a.high, b.high)
  require range.holds(low_low), range.holds(low_high), range.holds(high_low), range.holds(high_high)
  require is_corner(range.low, :multiply, a, b), is_corner(range.high, :multiply, a, b)
  claim spans_outcomes(range, :multiply, a, b)

  prove every x: Ratio, y: Ratio, product: Ratio {
    if a.holds(x) and b.holds(y) and is_product(product, x, y) { range.holds(product) }
  } by {
    corners_bound_product(product, x, y, a, b, range.low)
    corners_bound_product(product, x, y, a, b, range.high)
  }
}

proof fn two_corners_span_products(
  range: Range,
  a: Range,
  b: Range,
  low_low: Ratio,
  high_high: Ratio,
) {
  require is_product(low_low, a.low, b.low), is_product(high_high, a.high, b.high)
  require a.low == a.high or b.low == b.high or (a.low.top() >= 0 and b.low.top() >= 0)
  require range.holds(low_low), range.holds(high_high)
  require is_corner(range.low, :multiply, a, b), is_corner(range.high, :multiply, a, b)
  claim spans_outcomes(range, :multiply, a, b)

  // If no end is negative, the other two corners lie between these.
  if a.low.top() >= 0 and b.low.top() >= 0 {
    ratio.product_keeps_order(a.low, a.high, b.low, range.low)
    ratio.product_keeps_order(b.low, b.high, a.low, range.low)
    ratio.product_keeps_order(a.low, a.high, b.high, range.high)
    ratio.product_keeps_order(b.low, b.high, a.high, range.high)
  }

  prove every x: Ratio, y: Ratio, product: Ratio {
    if a.holds(x) and b.holds(y) and is_product(product, x, y) { range.holds(product) }
  } by {
    corners_bound_product(product, x, y, a, b, range.low)
    corners_bound_product(product, x, y, a, b, range.high)
  }
}

proof fn corners_bound_product(
  product: Ratio,
  x: Ratio,
  y: Ratio,
  a: Range,
  b: Range,
  bound: Ratio,
) {
  require a.holds(x), b.holds(y), is_product(product, x, y)

  spec low_low = ratio.excess(a.low, b.low, bound)
  spec low_high = ratio.excess(a.low, b.high, bound)
  spec high_low = ratio.excess(a.high, b.low, bound)
  spec high_high = ratio.excess(a.high, b.high, bound)

  claim if min(min(low_low, low_high), min(high_low, high_high)) >= 0 { at_most(bound, product) }
  claim if max(max(low_low, low_high), max(high_low, high_high)) <= 0 { at_most(product, bound) }

  ratio.product_lies_between(a.low, x, a.high, b.low, bound)
  ratio.product_lies_between(a.low, x, a.high, b.high, bound)
  ratio.product_lies_between(b.low, y, b.high, x, bound)
}

pub proof fn narrower_ranges_give_narrower_outcomes(
  operation: Operation,
  inner: Range,
  a: Range,
  b: Range,
  outer: Range,
  wider_a: Range,
  wider_b: Range,
) {
  require spans_outcomes(inner, operation, a, b), spans_outcomes(outer, operation, wider_a, wider_b)
  require inside(a, wider_a), inside(b, wider_b)
  claim inside(inner, outer)
}

pub proof fn blend_lies_between(blend: Range, outer: Range, inner: Range, fraction: Ratio) {
  require is_range_blend(blend, outer, inner, fraction), inside(inner, outer), is_unit(fraction)
  claim inside(inner, blend) and inside(blend, outer)
  claim if fraction.is_whole(0) { inside(outer, blend) }
  claim if fraction.is_whole(1) { inside(blend, inner) }

  ratio.blend_leaves_start(blend.low, outer.low, inner.low, fraction)
  ratio.blend_reaches_end(blend.low, outer.low, inner.low, fraction)
  ratio.blend_leaves_start(blend.high, outer.high, inner.high, fraction)
  ratio.blend_reaches_end(blend.high, outer.high, inner.high, fraction)
}

pub spec fn whole_outcome(operation: Operation, m: Int, n: Int) -> Int {
  if operation is :add { m + n } else if operation is :subtract { m - n } else { m * n }
}

pub proof fn whole_ranges_stay_whole(
  range: Range,
  operation: Operation,
  a: Range,
  m: Int,
  b: Range,
  n: Int,
) {
  require spans_outcomes(range, operation, a, b)
  require a.low.is_whole(m), a.high.is_whole(m), b.low.is_whole(n), b.high.is_whole(n)
  require operation is not :divide
  claim range.low.is_whole(whole_outcome(operation, m, n))
    and range.high.is_whole(whole_outcome(operation, m, n))

  prove ends_at_outcomes(range, operation, a, b)
}

// Each argument is a lower range, an upper one and their blend.
pub proof fn blends_span_outcomes(
  operation: Operation,
  range: (Range, Range, Range),
  a: (Range, Range, Range),
  b: (Range, Range, Range),
  fraction: Ratio,
) {
  require operation is :add | :subtract
  require spans_outcomes(range.0, operation, a.0, b.0), spans_outcomes(range.1, operation, a.1, b.1)
  require is_range_blend(range.2, range.0, range.1, fraction)
  require is_range_blend(a.2, a.0, a.1, fraction), is_range_blend(b.2, b.0, b.1, fraction)
  claim spans_outcomes(range.2, operation, a.2, b.2)

  if operation is :add {
    ratio.blends_add_up(lows(range), lows(a), lows(b), fraction)
    ratio.blends_add_up(highs(range), highs(a), highs(b), fraction)
    ends_span_sums(range.2, a.2, b.2)
  } else {
    ratio.blends_add_up(lows(a), lows(range), highs(b), fraction)
    ratio.blends_add_up(highs(a), highs(range), lows(b), fraction)
    ends_span_differences(range.2, a.2, b.2)
  }
}

spec fn lows(ranges: (Range, Range, Range)) -> (Ratio, Ratio, Ratio) {
  (ranges.0.low, ranges.1.low, ranges.2.low)
}

spec fn highs(ranges: (Range, Range, Range)) -> (Ratio, Ratio, Ratio) {
  (ranges.0.high, ranges.1.high, ranges.2.high)
}
