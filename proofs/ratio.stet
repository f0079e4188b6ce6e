// Fractions are ordered, and arithmetic keeps their order. The other modules' proofs use these
// facts, and never look at a numerator.

part of ratio

pub proof fn order_is_total(a: Ratio, b: Ratio) {
  about at_most(a, b)
  claim at_most(a, b) or at_most(b, a)
}

pub proof fn order_is_transitive(a: Ratio, b: Ratio, c: Ratio) {
  about at_most(a, b), at_most(b, c)
  claim if at_most(a, b) and at_most(b, c) { at_most(a, c) }
}

pub proof fn order_follows_signs(a: Ratio, b: Ratio) {
  about at_most(a, b)
  claim if at_most(a, b) { a.top().sign() <= b.top().sign() }
  claim if a.top() <= 0 <= b.top() { at_most(a, b) }
}

pub proof fn negation_reverses_order(minus_a: Ratio, a: Ratio, minus_b: Ratio, b: Ratio) {
  about is_negation(minus_a, a), is_negation(minus_b, b)
  claim if is_negation(minus_a, a) and is_negation(minus_b, b) {
    at_most(a, b) == at_most(minus_b, minus_a)
  }
}

// Two numbers are in the same order as any two fractions that equal them, in lowest terms or not.
proof fn order_of_fractions(
  a: Ratio,
  a_top: Int,
  a_bottom: Int,
  b: Ratio,
  b_top: Int,
  b_bottom: Int,
) {
  require a_bottom > 0, a.top() * a_bottom == a_top * a.bottom()
  require b_bottom > 0, b.top() * b_bottom == b_top * b.bottom()
  claim at_most(a, b) == (a_top * b_bottom <= b_top * a_bottom)

  scaling_keeps_order(a.top() * b.bottom(), b.top() * a.bottom(), a_bottom * b_bottom)
  scaling_keeps_order(a_top * b_bottom, b_top * a_bottom, a.bottom() * b.bottom())
  multiply_both_sides(a.top() * a_bottom, a_top * a.bottom(), b.bottom() * b_bottom)
  multiply_both_sides(b.top() * b_bottom, b_top * b.bottom(), a.bottom() * a_bottom)
}

pub proof fn sum_keeps_order(small: Ratio, a: Ratio, b: Ratio, large: Ratio, c: Ratio, d: Ratio) {
  require is_sum(small, a, b), is_sum(large, c, d), at_most(a, c), at_most(b, d)
  claim at_most(small, large)

  small_top = a.top() * b.bottom() + b.top() * a.bottom()
  large_top = c.top() * d.bottom() + d.top() * c.bottom()
  order_of_fractions(
    small,
    small_top,
    a.bottom() * b.bottom(),
    large,
    large_top,
    c.bottom() * d.bottom(),
  )
  mul_monotonic(a.top() * c.bottom(), c.top() * a.bottom(), b.bottom() * d.bottom())
  mul_monotonic(b.top() * d.bottom(), d.top() * b.bottom(), a.bottom() * c.bottom())
}

// Has the sign of a * b - bound, so a proof can speak of a product that the code never works out.
pub spec fn excess(a: Ratio, b: Ratio, bound: Ratio) -> Int {
  opaque
  a.top() * b.top() * bound.bottom() - bound.top() * (a.bottom() * b.bottom())
}

pub proof fn excess_orders_product(product: Ratio, a: Ratio, b: Ratio, bound: Ratio) {
  about is_product(product, a, b), excess(a, b, bound)
  claim if is_product(product, a, b) { at_most(bound, product) == (excess(a, b, bound) >= 0) }
  claim if is_product(product, a, b) { at_most(product, bound) == (excess(a, b, bound) <= 0) }

  top = a.top() * b.top()
  bottom = a.bottom() * b.bottom()
  if is_product(product, a, b) {
    order_of_fractions(bound, bound.top(), bound.bottom(), product, top, bottom)
    order_of_fractions(product, top, bottom, bound, bound.top(), bound.bottom())
  }
}

pub proof fn factors_commute(a: Ratio, b: Ratio, bound: Ratio) {
  about excess(a, b, bound)
  claim excess(a, b, bound) == excess(b, a, bound)
}

proof fn product_keeps_order(a: Ratio, b: Ratio, factor: Ratio, bound: Ratio) {
  require if factor.top() >= 0 { at_most(a, b) } else { at_most(b, a) }
  claim if excess(a, factor, bound) >= 0 { excess(b, factor, bound) >= 0 }
  claim if excess(b, factor, bound) <= 0 { excess(a, factor, bound) <= 0 }

  prove excess(a, factor, bound) * b.bottom() <= excess(b, factor, bound) * a.bottom() by {
    scaling_keeps_order(
      a.top() * b.bottom(),
      b.top() * a.bottom(),
      factor.top().abs() * bound.bottom(),
    )
  }
}

pub proof fn product_lies_between(low: Ratio, a: Ratio, high: Ratio, factor: Ratio, bound: Ratio) {
  require at_most(low, a), at_most(a, high)
  claim if excess(low, factor, bound) >= 0 and excess(high, factor, bound) >= 0 {
    excess(a, factor, bound) >= 0
  }

  claim if excess(low, factor, bound) <= 0 and excess(high, factor, bound) <= 0 {
    excess(a, factor, bound) <= 0
  }

  if factor.top() >= 0 {
    product_keeps_order(low, a, factor, bound)
    product_keeps_order(a, high, factor, bound)
  } else {
    product_keeps_order(high, a, factor, bound)
    product_keeps_order(a, low, factor, bound)
  }
}

pub proof fn reciprocal_reverses_order(over_a: Ratio, a: Ratio, over_b: Ratio, b: Ratio) {
  require is_reciprocal(over_a, a), is_reciprocal(over_b, b), at_most(a, b)
  require a.top() > 0 or b.top() < 0
  claim at_most(over_b, over_a)
}
