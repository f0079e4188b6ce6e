// Fractions are ordered, and arithmetic keeps their order. The other modules' proofs use these
// facts, and never look at a numerator.

part of ratio

pub proof fn order_is_total(a: Ratio, b: Ratio) {
  about at_most(a, b)
  claim at_most(a, b) or at_most(b, a)
}

pub proof fn order_is_transitive(a: Ratio, b: Ratio, c: Ratio) {
  about at_most(a, b), at_most(b, c)
  claim if at_most(a, b) and at_most(b, c) { at_most(a, c) }
}

pub proof fn order_follows_signs(a: Ratio, b: Ratio) {
  about at_most(a, b)
  claim if at_most(a, b) { a.top().sign() <= b.top().sign() }
  claim if a.top() <= 0 <= b.top() { at_most(a, b) }
}

pub proof fn negation_reverses_order(minus_a: Ratio, a: Ratio, minus_b: Ratio, b: Ratio) {
  about is_negation(minus_a, a), is_negation(minus_b, b)
  claim if is_negation(minus_a, a) and is_negation(minus_b, b) {
    at_most(a, b) == at_most(minus_b, minus_a)
  }
}

// Two numbers are in the same order as any two fractions that equal them, in lowest terms or not.
proof fn order_of_fractions(
  a: Ratio,
  a_top: Int,
  a_bottom: Int,
  b: Ratio,
  b_top: Int,
  b_bottom: Int,
) {
  require a_bottom > 0, a.top() * a_bottom == a_top * a.bottom()
  require b_bottom > 0, b.top() * b_bottom == b_top * b.bottom()
  claim at_most(a, b) == (a_top * b_bottom <= b_top * a_bottom)

  scaling_keeps_order(a.top() * b.bottom(), b.top() * a.bottom(), a_bottom * b_bottom)
  scaling_keeps_order(a_top * b_bottom, b_top * a_bottom, a.bottom() * b.bottom())
  multiply_both_sides(a.top() * a_bottom, a_top * a.bottom(), b.bottom() * b_bottom)
  multiply_both_sides(b.top() * b_bottom, b_top * b.bottom(), a.bottom() * a_bottom)
}

pub proof fn sum_keeps_order(small: Ratio, a: Ratio, b: Ratio, large: Ratio, c: Ratio, d: Ratio) {
  require is_sum(small, a, b), is_sum(large, c, d), at_most(a, c), at_most(b, d)
  claim at_most(small, large)

  small_top = a.top() * b.bottom() + b.top() * a.bottom()
  large_top = c.top() * d.bottom() + d.top() * c.bottom()
  order_of_fractions(
    small,
    small_top,
    a.bottom() * b.bottom(),
    large,
    large_top,
    c.bottom() * d.bottom(),
  )
  mul_monotonic(a.top() * c.bottom(), c.top() * a.bottom(), b.bottom() * d.bottom())
  mul_monotonic(b.top() * d.bottom(), d.top() * b.bottom(), a.bottom() * c.bottom())
}

pub proof fn product_keeps_order(p: Ratio, a: Ratio, q: Ratio, b: Ratio, c: Ratio) {
  require is_product(p, a, c), is_product(q, b, c), at_most(a, b)
  claim if c.top() >= 0 { at_most(p, q) }
  claim if c.top() <= 0 { at_most(q, p) }

  p_bottom = a.bottom() * c.bottom()
  q_bottom = b.bottom() * c.bottom()
  order_of_fractions(p, a.top() * c.top(), p_bottom, q, b.top() * c.top(), q_bottom)
  order_of_fractions(q, b.top() * c.top(), q_bottom, p, a.top() * c.top(), p_bottom)
  mul_monotonic(a.top() * b.bottom(), b.top() * a.bottom(), c.top().abs() * c.bottom())
}

pub proof fn reciprocal_reverses_order(over_a: Ratio, a: Ratio, over_b: Ratio, b: Ratio) {
  require is_reciprocal(over_a, a), is_reciprocal(over_b, b), at_most(a, b)
  require a.top() > 0 or b.top() < 0
  claim at_most(over_b, over_a)
}
