// The package's rules, stated on the calls that a user makes. This file is only here for its
// proofs, and users can't import it.

import big { Integer }
import ./fuzzynum { Fuzzy, Ratio }
import ./ratio { at_most, is_unit }

// A more plausible range always lies inside every less plausible one.
pub fn ranges_are_nested(estimate: Fuzzy, lower: Ratio, higher: Ratio) -> Bool {
  claim if is_unit(lower) and is_unit(higher) and at_most(lower, higher) { succeeds and result }

  outer = estimate.range_at(lower)
  inner = estimate.range_at(higher)
  proof if at_most(lower, higher) {
    estimate.higher_levels_have_inner_ranges(lower, outer, higher, inner)
  }

  inner.is_inside(outer)
}

// Whole numbers with no vagueness add and multiply exactly as usual.
pub fn sum_of_wholes(m: Integer, n: Integer) -> Ratio? {
  claim succeeds and result is some(sum) and sum.is_whole(m.value() + n.value())

  (a, b) = (Fuzzy.exactly(m), Fuzzy.exactly(n))
  sum = a.add(b)
  proof sum.wholes_stay_exact(:add, a, m.value(), b, n.value())
  sum.exact_value()
}

pub fn product_of_wholes(m: Integer, n: Integer) -> Ratio? {
  claim succeeds and result is some(product) and product.is_whole(m.value() * n.value())

  (a, b) = (Fuzzy.exactly(m), Fuzzy.exactly(n))
  product = a.mul(b)
  proof product.wholes_stay_exact(:multiply, a, m.value(), b, n.value())
  product.exact_value()
}
