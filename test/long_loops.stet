// Times formulas that run over many months, whose exact fractions grow to thousands of digits.

import fuzzynum { Formula, Fuzzy }

fn present_value(rent: Fuzzy, rate: Fuzzy, months: Int) -> Formula {
  growth = Formula.exactly(1).add(Formula.input("rate", rate))
  var discount = Formula.exactly(1), total = Formula.exactly(0)
  for _ in 0..months {
    discount = discount.mul(growth)
    total = total.add(Formula.input("rent", rent).div(copy discount))
  }

  total
}

fn is_thirty_years_quick() -> Bool {
  formula = present_value(Fuzzy.triangle(80, 100, 130), Fuzzy.triangle(0.003, 0.004, 0.007), 360)
  start = Clock.monotonic()
  answer = formula.work_out()
  taken = Clock.monotonic() - start
  (widest, core) = (answer.estimate.support(), answer.estimate.core())
  figures = [widest.low, core.low, core.high, widest.high].map(figure => figure.to_fixed(2))
  Console.print("30 years of rent took {taken}, and came to {figures.join(", ")}.")
  answer.is_tight and figures == ["10500.92", "19059.77", "19059.77", "28593.72"] and taken < 10s
}

fn main() -> u8 {
  if is_thirty_years_quick() { 0 } else { 1 }
}
