// The package's rules, stated on the calls that a user makes. This file is only here for its
// proofs, and users can't import it.

import big { Integer }
import ./curve { Section, ends_are_near }
import ./fuzzynum { Direction, Fuzzy, Range, Ratio, Reduction, Steps }
import ./range { Operation, same_range, spans_outcomes }
import ./ratio { at_most, below, equal, is_multiple, is_rounding, is_unit, is_within_unit }
import ./rational { Rational, one_over, value_of }

// A more plausible range always lies inside every less plausible one.
pub fn ranges_are_nested(estimate: Fuzzy, lower: Ratio, higher: Ratio) -> Bool {
  claim if is_unit(lower) and is_unit(higher) and at_most(lower, higher) { succeeds and result }

  outer = estimate.range_at(lower)
  inner = estimate.range_at(higher)
  proof if at_most(lower, higher) {
    estimate.higher_levels_have_inner_ranges(lower, outer, higher, inner)
  }

  inner.is_inside(outer)
}

// The support is the range at level 0, and the core is the one at level 1.
pub fn support_and_core_are_the_end_ranges(estimate: Fuzzy) -> ProofOnly<Bool> {
  claim succeeds and result

  (zero, one) = (Ratio(0), Ratio(1))
  (widest, narrowest) = (estimate.range_at(zero), estimate.range_at(one))
  proof estimate.end_levels_have_end_ranges(zero, widest)

  // The same goes for level 1.
  proof estimate.end_levels_have_end_ranges(one, narrowest)

  (support, core) = (estimate.support(), estimate.core())
  proof_only(same_range(support, widest) and same_range(core, narrowest))
}

// Arithmetic leaves out no outcome at a level that the result lists: whatever two figures are
// plausible there, its range has what they come to.
pub fn no_outcome_is_left_out(
  a: Fuzzy,
  operation: Operation,
  b: Fuzzy,
  steps: Steps,
  index: Size,
  x: Ratio,
  y: Ratio,
) -> Bool {
  claim if operation is :divide and b.support().holds_zero() { fails } else { succeeds and result }

  combined = match operation {
    :add => a.add(b)
    :subtract => a.sub(b)
    :multiply => a.mul(b, steps)
    :divide => a.div(b, steps)
  }

  cuts = combined.cuts()
  cut = cuts.get(index) else return true
  (of_a, of_b) = (a.range_at(cut.level), b.range_at(cut.level))
  if not (of_a.has(x) and of_b.has(y)) { return true }

  proof combined.cut_spans_outcomes(index, cut, operation, a, of_a, b, of_b)
  outcome = match operation {
    :add => x.add(y)
    :subtract => x.sub(y)
    :multiply => x.mul(y)
    :divide => x.div(y) else return false
  }

  prove range.is_outcome(outcome, operation, x, y)
  not outcome.is_below(cut.low) and not cut.high.is_below(outcome)
}

// At any level, each end of a product is within 1% of the largest size in its widest range.
pub fn product_is_close_to_its_curve(
  a: Fuzzy,
  b: Fuzzy,
  steps: Steps,
  level: Ratio,
) -> ProofOnly<Bool> {
  claim if a.is_vague() and b.is_vague() and is_unit(level) { succeeds and result }

  product = a.mul(b, steps)
  (found, widest) = (product.range_at(level), product.support())
  truth = Section(:multiply, a.range_at(level), b.range_at(level))
  proof if a.is_vague() and b.is_vague() {
    product.level_is_within_allowance(:multiply, a, b, level, found, truth)
  }

  proof_only(ends_are_near(found, truth.outcomes.range, largest_size(widest).times(one_over(100))))
}

// For a quotient, it's 1% of the largest size in the dividend's widest range, divided by the
// smallest size in the divisor's range at that level.
pub fn quotient_is_close_to_its_curve(
  a: Fuzzy,
  b: Fuzzy,
  steps: Steps,
  level: Ratio,
) -> ProofOnly<Bool> {
  claim if b.is_vague() and not b.support().holds_zero() and is_unit(level) { succeeds and result }

  quotient = a.div(b, steps)
  (found, widest) = (quotient.range_at(level), a.support())
  divisor = b.range_at(level)
  proof b.support_has_all_ranges(level, divisor)
  truth = Section(:divide, a.range_at(level), divisor)
  proof if b.is_vague() {
    quotient.level_is_within_allowance(:divide, a, b, level, found, truth)
  }

  proof_only(
    ends_are_near(
      found,
      truth.outcomes.range,
      largest_size(widest).times(one_over(100)).over(smallest_size(truth.b)),
    )
  )
}

spec fn largest_size(range: Range) -> Rational {
  value_of(range.low).size().or_larger(value_of(range.high).size())
}

// This is for a range that doesn't have 0.
spec fn smallest_size(range: Range) -> Rational {
  value_of(range.low).size().or_smaller(value_of(range.high).size())
}

// Two estimates that are called the same have the same range at every level.
pub fn same_estimates_have_same_ranges(a: Fuzzy, b: Fuzzy, level: Ratio) -> Bool {
  claim if is_unit(level) { succeeds and result }

  if not a.is_same_as(b) { return true }
  (of_a, of_b) = (a.range_at(level), b.range_at(level))

  // The proof goes by way of the aligned estimates' ranges.
  (first, second) = a.aligned_with(b)
  (of_first, of_second) = (first.range_at(level), second.range_at(level))
  prove same_range(of_a, of_first)
    and same_range(of_first, of_second)
    and same_range(of_second, of_b)
  of_a.is_inside(of_b) and of_b.is_inside(of_a)
}

// The possibility is the level up to which the two ranges let the statement be true, and the
// certainty is 1 minus the level up to which they let it be false. That leaves one value for each.
pub fn degrees_follow_ranges(a: Fuzzy, b: Fuzzy, level: Ratio) -> ProofOnly<Bool> {
  claim if is_unit(level) { succeeds and result }

  (exceeds, at_least) = (a.exceeds(b), a.at_least(b))
  (of_a, of_b) = (a.range_at(level), b.range_at(level))

  // The proof goes by way of the difference's range.
  difference = a.sub(b).range_at(level)
  prove spans_outcomes(difference, :subtract, of_a, of_b)
  prove range.ends_at_outcomes(difference, :subtract, of_a, of_b)
  proof ratio.sum_commutes(of_a.low, difference.low, of_b.high)
  proof ratio.sum_commutes(of_a.high, difference.high, of_b.low)
  proof_only(
    exceeds.agree_with(level, below(of_b.low, of_a.high), at_most(of_a.low, of_b.high))
      and at_least.agree_with(level, at_most(of_b.low, of_a.high), below(of_a.low, of_b.high))
  )
}

// A figure's plausibility is the level up to which the ranges have it.
pub fn plausibility_follows_ranges(estimate: Fuzzy, figure: Ratio, level: Ratio) -> Bool {
  claim if is_unit(level) { succeeds and result }

  plausibility = estimate.plausibility_of(figure)
  is_in_range = estimate.range_at(level).has(figure)
  if is_in_range { not plausibility.is_below(level) } else { not level.is_below(plausibility) }
}

// A rounded figure is a whole multiple of the unit, is less than one unit from the unrounded one,
// and isn't ruled out.
pub fn rounded_figure_is_near(
  estimate: Fuzzy,
  reduction: Reduction,
  unit: Ratio,
  direction: Direction,
) -> ProofOnly<Bool> {
  claim if unit.top() <= 0 { fails }
  claim if succeeds { result }

  (figure, quote) = (unrounded(estimate, reduction), estimate.rounded(reduction, unit, direction))
  widest = estimate.support()
  proof_only(
    is_multiple(quote, unit) and is_within_unit(quote, figure, unit) and widest.holds(quote)
  )
}

// Rounding gives the multiple that its direction calls for, and is refused only if that's ruled
// out.
pub fn rounding_gives_its_multiple(
  estimate: Fuzzy,
  reduction: Reduction,
  unit: Ratio,
  direction: Direction,
  multiple: Ratio,
) -> Bool {
  claim if unit.top() > 0
      and is_multiple(multiple, unit)
      and is_rounding(multiple, unrounded(estimate, reduction), unit, direction) {
    if estimate.support().holds(multiple) { succeeds and result } else { fails }
  }

  estimate.rounded(reduction, unit, direction).compare(multiple) == 0
}

// A figure that's already a whole multiple of the unit comes back unchanged, and is never refused.
pub fn multiples_stay_unchanged(
  estimate: Fuzzy,
  reduction: Reduction,
  unit: Ratio,
  direction: Direction,
) -> Bool {
  claim if unit.top() > 0 and is_multiple(unrounded(estimate, reduction), unit) {
    succeeds and result
  }

  estimate.rounded(reduction, unit, direction).compare(unrounded(estimate, reduction)) == 0
}

fn unrounded(estimate: Fuzzy, reduction: Reduction) -> Ratio {
  match reduction {
    :most_plausible => estimate.most_plausible()
    :average => estimate.average()
    :centroid => estimate.centroid()
  }
}

// Whole numbers with no vagueness add and multiply exactly as usual.
pub fn sum_of_wholes(m: Integer, n: Integer) -> Ratio? {
  claim succeeds and result is some(sum) and sum.is_whole(m.value() + n.value())

  (a, b) = (Fuzzy.exactly(m), Fuzzy.exactly(n))
  sum = a.add(b)
  proof sum.wholes_stay_exact(:add, a, m.value(), b, n.value())
  sum.exact_value()
}

pub fn product_of_wholes(m: Integer, n: Integer) -> Ratio? {
  claim succeeds and result is some(product) and product.is_whole(m.value() * n.value())

  (a, b) = (Fuzzy.exactly(m), Fuzzy.exactly(n))
  product = a.mul(b)
  proof product.wholes_stay_exact(:multiply, a, m.value(), b, n.value())
  product.exact_value()
}

// That's so however the two estimates were made, whatever levels they keep, and for any steps.
pub fn whole_estimates_stay_exact(
  a: Fuzzy,
  m: Integer,
  b: Fuzzy,
  n: Integer,
  steps: Steps,
) -> Bool {
  claim if is_exactly(a, m) and is_exactly(b, n) { result }

  (sum, difference, product) = (a.add(b), a.sub(b), a.mul(b, steps))
  proof if a.is_whole(m.value()) and b.is_whole(n.value()) {
    sum.wholes_stay_exact(:add, a, m.value(), b, n.value())
    difference.wholes_stay_exact(:subtract, a, m.value(), b, n.value())
    product.wholes_stay_exact(:multiply, a, m.value(), b, n.value())
  }

  is_exactly(sum, m.add(n)) and is_exactly(difference, m.sub(n)) and is_exactly(product, m.mul(n))
}

pub type Sign = plus | minus | times(Steps)

// So a calculation of any length on Ints gives the answer that big integers do.
pub fn calculations_stay_exact(start: Int, terms: [(Sign, Int)]) -> Bool {
  claim succeeds and result

  var estimate = Fuzzy.exactly(start), expected = Integer.from_int(start)
  for (sign, n) in terms {
    // Each answer so far is exact.
    invariant estimate.is_whole(expected.value())

    other = Fuzzy.exactly(n)
    (next, whole) = match sign {
      :plus => (estimate.add(other), expected.add_int(n))
      :minus => (estimate.sub(other), expected.sub_int(n))
      :times(steps) => (estimate.mul(other, steps), expected.mul_int(n))
    }

    proof next.wholes_stay_exact(
      match sign {
        :plus => :add
        :minus => :subtract
        :times(_) => :multiply
      },
      estimate,
      expected.value(),
      other,
      n,
    )
    estimate = next
    expected = whole
  }

  is_exactly(estimate, expected)
}

fn is_exactly(estimate: Fuzzy, whole: Integer) -> Bool {
  claim result == estimate.is_whole(whole.value())

  estimate.exact_value() is some(value) and value.compare(Ratio.from_integer(whole)) == 0
}
