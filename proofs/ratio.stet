// Fractions are ordered, and arithmetic keeps their order. The other modules' proofs use these
// facts, and never look at a numerator.

part of ratio

pub proof fn order_is_total(a: Ratio, b: Ratio) {
  about at_most(a, b)
  claim at_most(a, b) or at_most(b, a)
}

pub proof fn order_is_transitive(a: Ratio, b: Ratio, c: Ratio) {
  about at_most(a, b), at_most(b, c)
  claim if at_most(a, b) and at_most(b, c) { at_most(a, c) }
}

pub proof fn order_follows_signs(a: Ratio, b: Ratio) {
  about at_most(a, b)
  claim if at_most(a, b) { a.top().sign() <= b.top().sign() }
  claim if a.top() <= 0 <= b.top() { at_most(a, b) }
}

pub proof fn order_around_one(a: Ratio, b: Ratio) {
  about at_most(a, b)
  claim if at_most(a, b) {
    (a.top() - a.bottom()).sign() <= (b.top() - b.bottom()).sign()
  }

  claim if a.top() <= a.bottom() and b.top() >= b.bottom() { at_most(a, b) }
}

pub proof fn negation_reverses_order(minus_a: Ratio, a: Ratio, minus_b: Ratio, b: Ratio) {
  about is_negation(minus_a, a), is_negation(minus_b, b)
  claim if is_negation(minus_a, a) and is_negation(minus_b, b) {
    at_most(a, b) == at_most(minus_b, minus_a)
  }
}

// Two numbers are in the same order as any two fractions that equal them, in lowest terms or not.
pub proof fn order_of_fractions(
  a: Ratio,
  a_top: Int,
  a_bottom: Int,
  b: Ratio,
  b_top: Int,
  b_bottom: Int,
) {
  require a_bottom > 0, a.top() * a_bottom == a_top * a.bottom()
  require b_bottom > 0, b.top() * b_bottom == b_top * b.bottom()
  claim at_most(a, b) == (a_top * b_bottom <= b_top * a_bottom)
}

pub proof fn equal_numbers_are_the_same_fraction(a: Ratio, top: Int, bottom: Int, b: Ratio) {
  about a.is_fraction(top, bottom), at_most(a, b)
  claim if a.is_fraction(top, bottom) and bottom > 0 { equal(a, b) == b.is_fraction(top, bottom) }
}

pub proof fn sum_keeps_order(small: Ratio, a: Ratio, b: Ratio, large: Ratio, c: Ratio, d: Ratio) {
  require is_sum(small, a, b), is_sum(large, c, d), at_most(a, c), at_most(b, d)
  claim at_most(small, large)

  small_top = a.top() * b.bottom() + b.top() * a.bottom()
  large_top = c.top() * d.bottom() + d.top() * c.bottom()
  order_of_fractions(
    small,
    small_top,
    a.bottom() * b.bottom(),
    large,
    large_top,
    c.bottom() * d.bottom(),
  )
  mul_monotonic(a.top() * c.bottom(), c.top() * a.bottom(), b.bottom() * d.bottom())
  mul_monotonic(b.top() * d.bottom(), d.top() * b.bottom(), a.bottom() * c.bottom())
}

pub proof fn adding_negation_subtracts(outcome: Ratio, a: Ratio, minus_b: Ratio, b: Ratio) {
  about is_sum(outcome, a, minus_b), is_negation(minus_b, b)
  claim if is_negation(minus_b, b) { is_sum(outcome, a, minus_b) == is_difference(outcome, a, b) }
}

pub proof fn difference_keeps_order(
  small: Ratio,
  a: Ratio,
  b: Ratio,
  large: Ratio,
  c: Ratio,
  d: Ratio,
) {
  require is_difference(small, a, b), is_difference(large, c, d), at_most(a, c), at_most(d, b)
  claim at_most(small, large)

  (minus_b, minus_d) = (b.neg(), d.neg())
  sum_keeps_order(small, a, minus_b, large, c, minus_d)
}

pub proof fn complement_adds_to_one(a: Ratio, complement: Ratio, b: Ratio) {
  require complement.top() == b.bottom() - b.top(), complement.bottom() == b.bottom()
  claim (sum_over_one(a, complement) < 0) == below(a, b)
  claim (sum_over_one(a, complement) > 0) == below(b, a)
}

pub proof fn sum_commutes(sum: Ratio, a: Ratio, b: Ratio) {
  claim is_sum(sum, a, b) == is_sum(sum, b, a)
}

pub proof fn sum_follows_sign(sum: Ratio, a: Ratio, b: Ratio) {
  about is_sum(sum, a, b)
  claim if is_sum(sum, a, b) {
    at_most(a, sum) == (b.top() >= 0) and at_most(sum, a) == (b.top() <= 0)
  }
}

// Has the sign of a * b - bound, so a proof can speak of a product that the code never works out.
pub spec fn excess(a: Ratio, b: Ratio, bound: Ratio) -> Int {
  opaque
  a.top() * b.top() * bound.bottom() - bound.top() * (a.bottom() * b.bottom())
}

pub proof fn excess_orders_product(product: Ratio, a: Ratio, b: Ratio, bound: Ratio) {
  about is_product(product, a, b), excess(a, b, bound)
  claim if is_product(product, a, b) { at_most(bound, product) == (excess(a, b, bound) >= 0) }
  claim if is_product(product, a, b) { at_most(product, bound) == (excess(a, b, bound) <= 0) }

  top = a.top() * b.top()
  bottom = a.bottom() * b.bottom()
  if is_product(product, a, b) {
    order_of_fractions(bound, bound.top(), bound.bottom(), product, top, bottom)
    order_of_fractions(product, top, bottom, bound, bound.top(), bound.bottom())
  }
}

pub proof fn factors_commute(a: Ratio, b: Ratio, bound: Ratio) {
  about excess(a, b, bound)
  claim excess(a, b, bound) == excess(b, a, bound)
}

pub proof fn product_keeps_order(a: Ratio, b: Ratio, factor: Ratio, bound: Ratio) {
  require if factor.top() >= 0 { at_most(a, b) } else { at_most(b, a) }
  claim if excess(a, factor, bound) >= 0 { excess(b, factor, bound) >= 0 }
  claim if excess(b, factor, bound) <= 0 { excess(a, factor, bound) <= 0 }

  prove excess(a, factor, bound) * b.bottom() <= excess(b, factor, bound) * a.bottom() by {
    scaling_keeps_order(
      a.top() * b.bottom(),
      b.top() * a.bottom(),
      factor.top().abs() * bound.bottom(),
    )
  }
}

pub proof fn product_lies_between(low: Ratio, a: Ratio, high: Ratio, factor: Ratio, bound: Ratio) {
  require at_most(low, a), at_most(a, high)
  claim if excess(low, factor, bound) >= 0 and excess(high, factor, bound) >= 0 {
    excess(a, factor, bound) >= 0
  }

  claim if excess(low, factor, bound) <= 0 and excess(high, factor, bound) <= 0 {
    excess(a, factor, bound) <= 0
  }

  if factor.top() >= 0 {
    product_keeps_order(low, a, factor, bound)
    product_keeps_order(a, high, factor, bound)
  } else {
    product_keeps_order(high, a, factor, bound)
    product_keeps_order(a, low, factor, bound)
  }
}

pub proof fn reciprocal_reverses_order(over_a: Ratio, a: Ratio, over_b: Ratio, b: Ratio) {
  require is_reciprocal(over_a, a), is_reciprocal(over_b, b), at_most(a, b)
  require a.top() > 0 or b.top() < 0
  claim at_most(over_b, over_a)
}

pub proof fn multiplying_by_reciprocal_divides(outcome: Ratio, a: Ratio, over_b: Ratio, b: Ratio) {
  about is_product(outcome, a, over_b), is_reciprocal(over_b, b)
  claim if is_reciprocal(over_b, b) { is_product(outcome, a, over_b) == is_quotient(outcome, a, b) }

  if is_reciprocal(over_b, b) {
    prove b.top() != 0
    multiply_both_sides(
      over_b.top() * b.top(),
      over_b.bottom() * b.bottom(),
      a.top() * outcome.bottom(),
    )
  }
}

// Has the sign of b - a.
spec fn gap(a: Ratio, b: Ratio) -> Int { b.top() * a.bottom() - a.top() * b.bottom() }

proof fn signs_multiply(a: Int, scale: Int, b: Int, c: Int, other_scale: Int) {
  require scale > 0, other_scale > 0, a * scale == b * c * other_scale
  claim (a == 0) == (b == 0 or c == 0)
  claim (a > 0) == (b > 0 and c > 0 or b < 0 and c < 0)
}

// A larger fraction goes further toward the end.
pub proof fn blends_follow_fractions(
  a: Ratio,
  s: Ratio,
  b: Ratio,
  t: Ratio,
  start: Ratio,
  end: Ratio,
) {
  require is_blend(a, start, end, s), is_blend(b, start, end, t)
  claim equal(a, b) == (equal(start, end) or equal(s, t))
  claim below(a, b) == (below(start, end) and below(s, t) or below(end, start) and below(t, s))

  ends = start.bottom() * end.bottom()
  multiply_both_sides(
    a.top() * (ends * s.bottom()),
    blend_top(start, end, s) * a.bottom(),
    b.bottom() * t.bottom(),
  )
  multiply_both_sides(
    b.top() * (ends * t.bottom()),
    blend_top(start, end, t) * b.bottom(),
    a.bottom() * s.bottom(),
  )
  signs_multiply(
    gap(a, b),
    ends * s.bottom() * t.bottom(),
    gap(start, end),
    gap(s, t),
    a.bottom() * b.bottom(),
  )
}

// A blend leaves the start as its fraction leaves 0.
pub proof fn blend_leaves_start(blend: Ratio, start: Ratio, end: Ratio, fraction: Ratio) {
  require is_blend(blend, start, end, fraction)
  claim equal(start, blend) == (equal(start, end) or fraction.top() == 0)
  claim below(start, blend)
    == (below(start, end) and fraction.top() > 0 or below(end, start) and fraction.top() < 0)

  signs_multiply(
    gap(start, blend),
    end.bottom() * fraction.bottom(),
    gap(start, end),
    fraction.top(),
    blend.bottom(),
  )
}

// A blend reaches the end as its fraction reaches 1.
pub proof fn blend_reaches_end(blend: Ratio, start: Ratio, end: Ratio, fraction: Ratio) {
  require is_blend(blend, start, end, fraction)

  spec rest = fraction.bottom() - fraction.top()

  claim equal(blend, end) == (equal(start, end) or rest == 0)
  claim below(blend, end) == (below(start, end) and rest > 0 or below(end, start) and rest < 0)

  signs_multiply(
    gap(blend, end),
    start.bottom() * fraction.bottom(),
    gap(start, end),
    rest,
    blend.bottom(),
  )
}

pub proof fn wholes_are_ordered(a: Ratio, whole: Int, b: Ratio) {
  about a.is_whole(whole), at_most(a, b)
  claim if a.is_whole(whole) { equal(a, b) == b.is_whole(whole) }
}

pub proof fn wholes_add(sum: Ratio, a: Ratio, m: Int, b: Ratio, n: Int) {
  about is_sum(sum, a, b), a.is_whole(m), b.is_whole(n)
  claim if is_sum(sum, a, b) and a.is_whole(m) and b.is_whole(n) { sum.is_whole(m + n) }

  // Without this step, the search is a long one.
  if a.is_whole(m) and b.is_whole(n) { sum_of_fractions(sum, a, m, b, n, 1) }
}

pub proof fn wholes_subtract(difference: Ratio, a: Ratio, m: Int, b: Ratio, n: Int) {
  about is_sum(a, difference, b), a.is_whole(m), b.is_whole(n)
  claim if is_difference(difference, a, b) and a.is_whole(m) and b.is_whole(n) {
    difference.is_whole(m - n)
  }

  minus_b = b.neg()
  adding_negation_subtracts(difference, a, minus_b, b)
  wholes_add(difference, a, m, minus_b, -n)
}

pub proof fn wholes_multiply(product: Ratio, a: Ratio, m: Int, b: Ratio, n: Int) {
  about is_product(product, a, b), a.is_whole(m), b.is_whole(n)
  claim if is_product(product, a, b) and a.is_whole(m) and b.is_whole(n) { product.is_whole(m * n) }
}

// Raising both ends raises a blend of them.
pub proof fn blends_follow_ends(
  small: Ratio,
  a: Ratio,
  b: Ratio,
  large: Ratio,
  c: Ratio,
  d: Ratio,
  fraction: Ratio,
) {
  require is_blend(small, a, b, fraction), is_blend(large, c, d, fraction)
  require at_most(a, c), at_most(b, d), is_unit(fraction)
  claim at_most(small, large)

  small_bottom = a.bottom() * b.bottom() * fraction.bottom()
  large_bottom = c.bottom() * d.bottom() * fraction.bottom()
  order_of_fractions(
    small,
    blend_top(a, b, fraction),
    small_bottom,
    large,
    blend_top(c, d, fraction),
    large_bottom,
  )
  mul_nonnegative(
    gap(a, c),
    b.bottom() * d.bottom() * fraction.bottom() * (fraction.bottom() - fraction.top()),
  )
  mul_nonnegative(gap(b, d), a.bottom() * c.bottom() * fraction.bottom() * fraction.top())
}
