// Swings of formulas that turn within an input's range.

import fuzzynum { Formula, Fuzzy, Ratio }
import ./samples { over }

fn triangle(name: Str, low: Int, peak: Int, high: Int) -> Formula {
  Formula.input(name, Fuzzy.triangle(low, peak, high))
}

// Whether the width is from the true one to 1% more.
fn is_close(width: Ratio, truth: Ratio) -> Bool {
  not width.is_below(truth) and not truth.mul(over(101, 100)).is_below(width)
}

test "a price that sets its own demand matters less than the market" {
  (price, market) = (triangle("price", 8, 10, 12), triangle("market", 195, 200, 205))
  swings = price.mul(market.sub(Formula.exactly(10).mul(price))).swings()
  expect swings.map(swing => swing.name) == ["market", "price"]
  expect swings[0].width == Ratio(100) and is_close(swings[1].width, Ratio(40))
}

test "a tight formula can turn once its other inputs are fixed" {
  (x, y, z) = (triangle("x", 4, 5, 6), triangle("y", 8, 10, 12), triangle("z", 0, 5, 10))
  formula = x.mul(y.sub(x)).sub(z)
  (answer, swings) = (formula.work_out(), formula.swings())
  expect answer.is_tight and "{answer.estimate.support()}" == "2 to 36"
  expect swings.map(swing => swing.name) == ["y", "z", "x"]
  expect swings[0].width == Ratio(20) and swings[1].width == Ratio(10)
  expect is_close(swings[2].width, Ratio(1))
}
