// Swings and their order, and then those of formulas that turn within an input's range.

import fuzzynum { Formula, Fuzzy, Ratio }
import ./figures { decimal, is_between, over }
import ./inputs { exact, margin, profit, q, triangle }
import ./model { in_order }
import ./samples { Place }

fn swings_of(formula: Formula) -> Text {
  formula.swings().map(swing => "{swing.name} {swing.width}").join(", ")
}

test "the swings of a profit and a margin" {
  expect swings_of(profit()) == "c 500, p 300, q 100"
  expect swings_of(margin()) == "c 5/12, p 15/77, q 0"
  expect exact(100).div(profit()).swings() fails :divisor_may_be_zero
}

test "swings that tie go in order of name, and an exact input has none" {
  var sum = Formula.input("fee", Fuzzy.exactly(5))
  expect swings_of(sum) == ""
  for name in ["q2", "a", "q10", "Z"] { sum = sum.add(triangle(name, 1.0, 2.0, 4.0)) }
  expect swings_of(sum) == "Z 3, a 3, q10 3, q2 3"
}

test "an input with a wide core is fixed at its middle" {
  rate = Formula.input("rate", Fuzzy.trapezoid(0, 1, 3, 10))
  expect swings_of(q().mul(rate)) == "rate 1000, q 100"
}

// The divisor is at least 1, which the search can show when y may be 10, but not when it's 6.
test "a formula that's accepted has swings, even if it would be refused with an input fixed" {
  x = triangle("x", 1.0, 2.0, 5.0)
  divisor = x.mul(x).add(exact(26))
  expect exact(1).div(divisor.sub(x.mul(exact(6)))).work_out() fails :divisor_may_be_zero
  swings = exact(1).div(divisor.sub(x.mul(triangle("y", 2.0, 6.0, 10.0)))).swings()
  expect swings.map(swing => swing.name) == ["y", "x"] and swings[0].width == over(4, 65)
  truth = over(1, 17).sub(over(1, 21))
  expect swings[1].is_tight and is_between(swings[1].width, truth, truth.mul(over(101, 100)))
}

test "a price that sets its own demand matters less than the market" {
  (price, market) = (triangle("price", 8.0, 10.0, 12.0), triangle("market", 195.0, 200.0, 205.0))
  swings = price.mul(market.sub(Formula.exactly(10).mul(price))).swings()
  expect swings.map(swing => swing.name) == ["market", "price"]
  expect swings[0].width == Ratio(100) and is_between(swings[1].width, Ratio(40), decimal(40.4))
  expect swings.all(swing => swing.is_tight)
}

test "a tight formula can turn once its other inputs are fixed" {
  (x, y, z) =
    (triangle("x", 4.0, 5.0, 6.0), triangle("y", 8.0, 10.0, 12.0), triangle("z", 0.0, 5.0, 10.0))
  formula = x.mul(y.sub(x)).sub(z)
  (answer, swings) = (formula.work_out(), formula.swings())
  expect answer.is_tight and "{answer.estimate.support()}" == "2 to 36"
  expect swings.map(swing => swing.name) == ["y", "z", "x"]
  expect swings[0].width == Ratio(20) and swings[1].width == Ratio(10)
  expect is_between(swings[2].width, Ratio(1), decimal(1.01))
    and swings.all(swing => swing.is_tight)
}

fn power_of(x: Formula, exponent: Int) -> Formula {
  var power = Formula.exactly(1)
  for _ in 0..exponent { power = power.mul(x) }
  power
}

// It's always 0, but no piece of x's range is short enough to show that.
fn cancelling(degree: Int) -> Formula {
  x = triangle("x", 1.0, 2.0, 3.0)
  power_of(x, degree).sub(x.mul(x).mul(power_of(x, degree - 2)))
}

test "an input whose uses all cancel has no swing, up to its 32nd power" {
  [swing] = cancelling(each(4, 32)).swings() else panic("there's one input")
  expect swing.is_tight and swing.width == Ratio(0)
}

test "a swing that can't be shown to be within 1% says so" {
  [swing] = cancelling(33).swings() else panic("there's one input")
  expect not swing.is_tight and swing.width.sign() > 0
}

test "a swing is found between ends that have the same outcome" {
  x = triangle("x", 0.0, 1.0, 2.0)
  [swing] = power_of(x.mul(Formula.exactly(2).sub(x)), each(1, 16, 40)).swings()
    else panic("there's one input")
  expect swing.is_tight and is_between(swing.width, Ratio(1), decimal(1.01))
}

test "a quotient that hardly moves has an exact swing" {
  cube = power_of(triangle("x", 100.0, 150.0, 200.0), 3)
  [swing] = cube.div(cube.add(Formula.exactly(1))).swings() else panic("there's one input")
  expect swing.is_tight and swing.width == over(1, 1_000_001).sub(over(1, 8_000_001))
}

// A polynomial's factors for x, x * x and so on. It has none for 1.
type Factors = List<Ratio>

// The polynomial whose slope is the product of x minus each of these, so it turns nowhere else.
fn turning_at(turns: [Ratio]) -> Factors {
  var slope: List<Ratio> = [Ratio(1)]
  for turn in turns {
    (raised, level) = ([Ratio(0)] + slope, slope + [Ratio(0)])
    slope = List.filled_by(raised.size, k => raised[k].sub(level[k].mul(turn)))
  }

  List.filled_by(slope.size, k => slope[k].mul(over(1, k + 1)))
}

fn polynomial(factors: Factors, x: Formula) -> Formula {
  var sum = Formula.exactly(0), power = Formula.exactly(1)
  for factor in factors {
    power = power.mul(x)
    sum = sum.add(power.mul(Formula.exactly(factor)))
  }

  sum
}

fn value_at(factors: Factors, x: Ratio) -> Ratio {
  var value = Ratio(0)
  for factor in factors.reversed() { value = value.add(factor).mul(x) }
  value
}

test "three turns close together are too much for the search, and the swing says so" {
  factors = turning_at([over(4, 3), over(5, 3), Ratio(2)])
  [swing] = polynomial(factors, Formula.input("x", Fuzzy.between(1.25, 2))).swings()
    else panic("there's one input")
  expect not swing.is_tight
    and over(1, 324).is_below(swing.width)
    and swing.width.is_below(over(1, 162))
}

type Turns = List<Place> where it.size <= 4
type Span = Int where 1 <= it <= 16

// A swing is from the lowest outcome to the highest, and each is at a turn or an end.
test "a swing that says so is within 1% of the true one, wherever its formula turns" (
  places: Turns,
  start: Place,
  span: Span,
  is_divisor: Bool,
) {
  turns = places.map(place => over(place, 3))
  estimate = Fuzzy.between(over(start, 4), over(start + span, 4))
  (factors, ends) = (turning_at(turns), estimate.support())
  figures = [ends.low, ends.high] + turns.filter(turn => ends.has(turn))

  // This is large enough to keep the divisor clear of 0, even with separate uses.
  fee = Ratio(20_000)
  total = polynomial(factors, Formula.input("x", estimate)).add(Formula.exactly(fee))
  totals = figures.map(figure => value_at(factors, figure).add(fee))
  formula = if is_divisor { Formula.exactly(1).div(total) } else { total }
  outcomes =
    in_order(if is_divisor { totals.filter_map(each => each.reciprocal()) } else { totals })
  [swing] = formula.swings() else panic("there's one input")
  truth = outcomes[outcomes.size - 1].sub(outcomes[0])
  expect not swing.width.is_below(truth)
  if swing.is_tight {
    expect is_between(swing.width, truth, truth.mul(over(101, 100)))
  }

  // With more turns close together, the terms can cancel too nearly for the search to finish.
  if turns.size <= 2 { expect swing.is_tight }
}
