// Balances that become balance + balance × return each year.

import fuzzynum { Formula, Fuzzy, Ratio }
import ./samples { over }

fn compounded(start: Int, factor: Ratio, years: Int) -> Ratio {
  var balance = Ratio(start)
  for _ in 0..years { balance = balance.mul(factor) }
  balance
}

test "30 years of savings, with a return that may be negative" {
  has_own_returns = each(false, true)
  var balance = Formula.exactly(1000)
  for year in 0..30 {
    name = if has_own_returns { "return {year}" } else { "return" }
    balance = balance.add(balance.mul(Formula.input(name, Fuzzy.triangle(-0.05, 0.05, 0.12))))
  }

  answer = balance.work_out()
  (widest, halfway) = (answer.estimate.support(), answer.estimate.range_at(0.5))
  expect widest.low == compounded(1000, over(95, 100), 30) and widest.low.to_fixed(2) == "214.64"
  expect widest.high == compounded(1000, over(112, 100), 30)
    and widest.high.to_fixed(2) == "29959.92"
  expect halfway.low == Ratio(1000) and halfway.high.to_fixed(2) == "11558.25"
  expect answer.estimate.core().width() == Ratio(0)
    and answer.estimate.core().low.to_fixed(2) == "4321.94"
  expect answer.is_tight
}
