// The package's rules, stated on the calls that a user makes. This file is only here for its
// proofs, and users can't import it.

import big { Integer }
import ./fuzzynum { Fuzzy, Ratio }
import ./range { same_range }
import ./ratio { at_most, is_unit }

// A more plausible range always lies inside every less plausible one.
pub fn ranges_are_nested(estimate: Fuzzy, lower: Ratio, higher: Ratio) -> Bool {
  claim if is_unit(lower) and is_unit(higher) and at_most(lower, higher) { succeeds and result }

  outer = estimate.range_at(lower)
  inner = estimate.range_at(higher)
  proof if at_most(lower, higher) {
    estimate.higher_levels_have_inner_ranges(lower, outer, higher, inner)
  }

  inner.is_inside(outer)
}

// Two estimates that are called the same have the same range at every level.
pub fn same_estimates_have_same_ranges(a: Fuzzy, b: Fuzzy, level: Ratio) -> Bool {
  claim if is_unit(level) { succeeds and result }

  if not a.is_same_as(b) { return true }
  (of_a, of_b) = (a.range_at(level), b.range_at(level))

  // The proof goes by way of the aligned estimates' ranges.
  (first, second) = a.aligned_with(b)
  (of_first, of_second) = (first.range_at(level), second.range_at(level))
  prove same_range(of_a, of_first)
    and same_range(of_first, of_second)
    and same_range(of_second, of_b)
  of_a.is_inside(of_b) and of_b.is_inside(of_a)
}

// Whole numbers with no vagueness add and multiply exactly as usual.
pub fn sum_of_wholes(m: Integer, n: Integer) -> Ratio? {
  claim succeeds and result is some(sum) and sum.is_whole(m.value() + n.value())

  (a, b) = (Fuzzy.exactly(m), Fuzzy.exactly(n))
  sum = a.add(b)
  proof sum.wholes_stay_exact(:add, a, m.value(), b, n.value())
  sum.exact_value()
}

pub fn product_of_wholes(m: Integer, n: Integer) -> Ratio? {
  claim succeeds and result is some(product) and product.is_whole(m.value() * n.value())

  (a, b) = (Fuzzy.exactly(m), Fuzzy.exactly(n))
  product = a.mul(b)
  proof product.wholes_stay_exact(:multiply, a, m.value(), b, n.value())
  product.exact_value()
}
