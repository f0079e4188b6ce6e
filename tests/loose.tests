// How far a result that isn't tight may stray between its levels.

import fuzzynum { Formula, Fuzzy, Ratio }

fn is_between(low: F64, figure: Ratio, high: F64) -> Bool {
  Fuzzy.between(low, high).support().has(figure)
}

// x * (10 - x) / m, where m comes near 0.
fn steep_quotient() -> Formula {
  x = Formula.input("x", Fuzzy.triangle(4, 5, 6))
  x.mul(Formula.exactly(10).sub(x)).div(Formula.input("m", Fuzzy.triangle(0.001, 10, 20)))
}

test "a steep quotient that isn't tight is about as good as on plain estimates" {
  estimate = steep_quotient().work_out().estimate
  expect is_between(12.0, estimate.average(), 20.0)
  expect is_between(49.9, estimate.range_at(0.05).high, 431.0)
  raised = steep_quotient().add(Formula.exactly(100)).work_out().estimate
  expect is_between(112.0, raised.average(), 120.0)
}
