import big { Integer }
import fuzzynum { Cut, Fuzzy, Problem, Ratio }
import ./figures { over }

test "a triangle narrows to its peak" {
  ten = Fuzzy.triangle(6, 10, 15)
  expect "{ten.support()}, {ten.core()}" == "6 to 15, 10 to 10"
  expect ten.range_at(0) == ten.support() and ten.range_at(1) == ten.core()
  expect "{ten.range_at(0.5)}" == "8 to 12.5"
  expect "{ten.range_at(over(1, 3))}" == "22/3 to 40/3"
  expect ten.exact_value() is none
}

test "a trapezoid narrows to its core" {
  expect "{Fuzzy.trapezoid(-1, 0.5, 2, 6).range_at(0.75)}" == "0.125 to 3"
  expect "{Fuzzy.trapezoid(-1, 0.5, 2, 6).core()}" == "0.5 to 2"
}

test "a plain range is the same at every level" {
  expect "{Fuzzy.between(2, 3).range_at(each(0.0, 0.3, 1.0))}" == "2 to 3"
}

test "any kind of figure can be exact" {
  expect Fuzzy.exactly(7).exact_value() == Ratio(7)
  expect Fuzzy.exactly(Integer.from_int(7)).exact_value() == Ratio(7)
  expect Fuzzy.exactly(0.1).exact_value() == Ratio.fraction(1, 10)
  expect Fuzzy.triangle(7, 7, 7).exact_value() == Ratio(7)
}

test "corners are accepted only in order" {
  (a, b, c, d) = (each(0..3), each(0..3), each(0..3), each(0..3))
  if a <= b <= c <= d {
    expect Fuzzy.trapezoid(a, b, c, d) succeeds
  } else {
    expect Fuzzy.trapezoid(a, b, c, d) fails :out_of_order
  }
}

test "a triangle's corners are accepted only in order, and aren't moved" {
  (low, peak, high) = (each(0..3), each(0..3), each(0..3))
  if low <= peak <= high {
    expect Fuzzy.triangle(low, peak, high).cuts() == [Cut(0, low, high), Cut(1, peak, peak)]
  } else {
    expect Fuzzy.triangle(low, peak, high) fails :out_of_order
  }
}

test "a plain range's ends are accepted only in order" {
  (low, high) = (each(0..3), each(-0.5, 1.0, 1.5))
  if F64(low) <= high {
    expect Fuzzy.between(low, high).cuts() == [Cut(0, low, high), Cut(1, low, high)]
  } else {
    expect Fuzzy.between(low, high) fails :out_of_order
  }
}

test "a float has to be a number" {
  bad = each(F64.infinity(), -F64.infinity(), 0.0 / 0.0)
  expect Fuzzy.exactly(bad) fails :not_finite
  expect Fuzzy.between(bad, 1) fails :not_finite
  expect Fuzzy.around(1, bad) fails :not_finite
  expect Fuzzy.triangle(1, 2, bad) fails :not_finite
  expect Fuzzy.trapezoid(1, bad, 2, 3) fails :not_finite
  expect Cut(1, bad, 2) fails :not_finite
  expect Fuzzy.exactly(1).range_at(bad) fails :not_finite
  expect Fuzzy.exactly(1).plausibility_of(bad) fails :not_finite
}

test "a level has to be from 0 to 1" {
  level = each(-1, 2)
  expect Fuzzy.exactly(1).range_at(level) fails :not_a_level(_)
}

test "a spread reaches equally far each way" {
  expect Fuzzy.around(10, 2.5).is_same_as(Fuzzy.triangle(7.5, 10, 12.5))
  expect Fuzzy.around(10, 0).exact_value() == Ratio(10)
  expect Fuzzy.around(10, -1) fails :negative_spread
}

test "each refusal says what's wrong" {
  problems: List<Problem> = [:not_finite, :out_of_order, :negative_spread, :divisor_may_be_zero]
  expect problems.map(problem => "{problem}") == [
    "a figure can't be NaN or infinite",
    "the figures have to go from the lowest to the highest",
    "a spread can't be negative",
    "the divisor's widest range includes 0",
  ]
}

test "any finite float is accepted, and comes back as it was" (drawn: F64) {
  float = each(drawn, F64.max_value(), -F64.max_value(), F64.from_bits(1))
  if float.is_finite() {
    expect Fuzzy.exactly(float).exact_value()?.to_float() == float
  } else {
    expect Fuzzy.exactly(float) fails :not_finite
  }
}

test "a whole float past 2^53 means what it prints as, like any other" {
  expect "{Fuzzy.exactly(F64(1 << 53))}" == "9007199254740992"
  expect "{Fuzzy.exactly(F64(1 << 60))}" == "1152921504606847000"
  expect "{Fuzzy.exactly(1e23)}" == "100000000000000000000000"
}
