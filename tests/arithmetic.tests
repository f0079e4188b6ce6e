import big { Integer }
import fuzzynum { Cut, Fuzzy, Ratio }
import ./figures { over }
import ./model { Sign, in_order, levels_of, outcomes_at }
import ./samples { FewSteps, Sample, away_from_zero }

test "triangles add and subtract corner by corner" {
  (a, b) = (Fuzzy.triangle(6, 10, 15), Fuzzy.triangle(2, 3, 5))
  expect "{a.add(b)}" == "8 to 20 at 0, 13 to 13 at 1"
  expect "{a.sub(b)}" == "1 to 13 at 0, 7 to 7 at 1"
  expect "{a.sub(a)}" == "-9 to 9 at 0, 0 to 0 at 1"
  expect "{a.neg()}" == "-15 to -6 at 0, -10 to -10 at 1"
}

test "a product and a quotient follow their curves" {
  (a, b) = (Fuzzy.triangle(6, 10, 15), Fuzzy.triangle(2, 3, 5))
  expect "{a.mul(b, steps: 2)}" == "12 to 75 at 0, 20 to 50 at 0.5, 30 to 30 at 1"
  expect "{a.div(b, steps: 2)}"
    == "1.2 to 7.5 at 0, 14/9 to 55/9 at 0.25, 2 to 5 at 0.5, 18/7 to 45/11 at 0.75, 10/3 to 10/3 at 1"
  expect a.mul(b).cuts().size == 11 and a.div(b).cuts().size == 11
  expect "{Fuzzy.exactly(1).div(b).range_at(0.5)}" == "0.25 to 0.4"
}

test "an exact factor or divisor adds no levels" {
  (a, two) = (Fuzzy.triangle(6, 10, 15), Fuzzy.exactly(-2))
  expect "{each(a.mul(two), two.mul(a))}" == "-30 to -12 at 0, -20 to -20 at 1"
  expect "{a.div(two)}" == "-7.5 to -3 at 0, -5 to -5 at 1"
}

test "the curves are drawn whatever the signs" {
  signs = [Fuzzy.triangle(2, 3, 5), Fuzzy.triangle(-5, -3, -2), Fuzzy.triangle(-1, 1, 2)]
  tenths = List.filled_by(11, k => over(k, 10))
  expect levels_of(signs[each(0..3)].mul(signs[each(0..3)])) == tenths
  expect levels_of(signs[each(0..3)].div(signs[each(0..2)])) == tenths
}

// curves.tests checks the other levels that a curve gains.
test "a result keeps both sides' levels, and only a curve gains its steps and any others" (
  first: Sample,
  second: Sample,
  steps: FewSteps,
) {
  (a, b) = (first.fuzzy(), second.fuzzy())
  divisor = away_from_zero(b)
  straight = in_order(levels_of(a) + levels_of(b))
  curved = in_order(straight + List.filled_by(steps + 1, k => over(k, steps)))
  (is_a_vague, is_b_vague) = (a.support().width().sign() > 0, b.support().width().sign() > 0)

  expect levels_of(a.add(b)) == straight and levels_of(a.sub(b)) == straight
  (product, quotient) = (levels_of(a.mul(b, steps)), levels_of(a.div(divisor, steps)))
  expect product == if is_a_vague and is_b_vague { in_order(curved + product) } else { straight }
  expect quotient == if is_b_vague { in_order(curved + quotient) } else { straight }
}

test "scaling by an exact figure is exact between the levels too" (sample: Sample) {
  (a, factor) = (sample.fuzzy(), each(over(-7, 2), over(1, 3)))
  inverse = Fuzzy.exactly(Ratio(1).div(factor) else panic("the factor isn't 0"))
  results = [a.mul(Fuzzy.exactly(factor)), Fuzzy.exactly(factor).mul(a), a.div(inverse)]
  for n in 0..=7 {
    plain = a.range_at(over(n, 7))
    ends = in_order([plain.low.mul(factor), plain.high.mul(factor)])
    for scaled in results {
      found = scaled.range_at(over(n, 7))
      expect found.low == ends.first() and found.high == ends.last()
    }
  }
}

test "a divisor that might be 0 is refused" {
  divisor = each(
    Fuzzy.exactly(0),
    Fuzzy.triangle(0, 1, 2),
    Fuzzy.triangle(-2, -1, 0),
    Fuzzy.triangle(-1, 5, 6),
  )
  expect Fuzzy.exactly(1).div(divisor) fails :divisor_may_be_zero
}

test "whole numbers add and multiply as usual" (m: Int, n: Int) {
  (a, b) = (Fuzzy.exactly(m), Fuzzy.exactly(n))
  expect "{a.add(b)} {a.sub(b)} {a.mul(b)}" == "{i128(m) + n} {i128(m) - n} {i128(m) * n}"
}

test "a whole number stays exact however it was entered" (m: i32, n: i32, steps: FewSteps) {
  (a, b) = (ways_to_enter(m)[each(0..8)], ways_to_enter(n).reversed()[each(0, 3, 6)])
  expect "{a.add(b)} {a.sub(b)} {a.mul(b, steps)}" == "{Int(m) + n} {Int(m) - n} {Int(m) * n}"
}

fn ways_to_enter(whole: Int) -> List<Fuzzy> {
  [
    Fuzzy.exactly(F64(whole)),
    Fuzzy.exactly(over(3 * whole, 3)),
    Fuzzy.between(whole, Integer.from_int(whole)),
    Fuzzy.around(whole, 0),
    Fuzzy.triangle(whole, whole, whole).roughly(),
    Fuzzy.exactly(-whole).neg().very(3),
    Fuzzy.nested([Cut(0.3, whole, whole), Cut(1, whole, whole)]),
    Fuzzy.exactly(7 * whole).div(Fuzzy.exactly(7)),
  ]
}

test "whole numbers of any size stay exact" {
  var product = Fuzzy.exactly(1)
  for n in 1..=30 { product = product.mul(Fuzzy.exactly(n)) }
  expect "{product.add(Fuzzy.exactly(1))}" == "265252859812191058636308480000001"
}

test "each level runs from the lowest outcome of two ends to the highest" (
  first: Sample,
  second: Sample,
  sign: Sign,
) {
  (a, b) = (first.fuzzy(), second.fuzzy())
  if sign is :divided and b.support().has(Ratio(0)) {
    expect a.div(b) fails :divisor_may_be_zero
    return
  }

  combined = match sign {
    :plus => a.add(b)
    :minus => a.sub(b)
    :times => a.mul(b)
    :divided => a.div(b)
  }

  levels = combined.cuts().map(cut => cut.level)
  expect (a.cuts() + b.cuts()).all(cut => levels.has(cut.level))
  for cut in combined.cuts() {
    exact = outcomes_at(cut.level, a, sign, b)
    expect cut.low == exact.low and cut.high == exact.high
  }
}

// So no figure's plausibility is further than one step from what the true curve gives it.
test "between its levels, a product or a quotient is within a step of its curve" (
  first: Sample,
  second: Sample,
  steps: FewSteps,
  is_quotient: Bool,
) {
  sign: Sign = if is_quotient { :divided } else { :times }
  a = first.fuzzy()
  b = if is_quotient { away_from_zero(second.fuzzy()) } else { second.fuzzy() }
  drawn = if is_quotient { a.div(b, steps) } else { a.mul(b, steps) }
  for n in 0..=13 {
    level = over(n, 13)
    a_step_lower = over(max(n * steps - 13, 0), 13 * steps)
    expect outcomes_at(level, a, sign, b).is_inside(drawn.range_at(a_step_lower))
    expect drawn.range_at(level).is_inside(outcomes_at(a_step_lower, a, sign, b))
  }
}

test "a sum and a difference are exact between their levels too" (first: Sample, second: Sample) {
  (a, b) = (first.fuzzy(), second.fuzzy())
  (sums, differences) = (a.add(b), a.sub(b))
  for n in 0..=7 {
    level = over(n, 7)
    (of_a, of_b) = (a.range_at(level), b.range_at(level))
    (sum, difference) = (sums.range_at(level), differences.range_at(level))
    expect sum.low == of_a.low.add(of_b.low) and sum.high == of_a.high.add(of_b.high)
    expect difference.low == of_a.low.sub(of_b.high) and difference.high == of_a.high.sub(of_b.low)
  }
}
