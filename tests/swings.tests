// Swings of formulas that turn within an input's range.

import fuzzynum { Formula, Fuzzy, Ratio }
import ./figures { decimal, is_between, over }
import ./model { in_order }
import ./samples { Place }

fn triangle(name: Str, low: Int, peak: Int, high: Int) -> Formula {
  Formula.input(name, Fuzzy.triangle(low, peak, high))
}

test "a price that sets its own demand matters less than the market" {
  (price, market) = (triangle("price", 8, 10, 12), triangle("market", 195, 200, 205))
  swings = price.mul(market.sub(Formula.exactly(10).mul(price))).swings()
  expect swings.map(swing => swing.name) == ["market", "price"]
  expect swings[0].width == Ratio(100) and is_between(swings[1].width, Ratio(40), decimal(40.4))
  expect swings.all(swing => swing.is_tight)
}

test "a tight formula can turn once its other inputs are fixed" {
  (x, y, z) = (triangle("x", 4, 5, 6), triangle("y", 8, 10, 12), triangle("z", 0, 5, 10))
  formula = x.mul(y.sub(x)).sub(z)
  (answer, swings) = (formula.work_out(), formula.swings())
  expect answer.is_tight and "{answer.estimate.support()}" == "2 to 36"
  expect swings.map(swing => swing.name) == ["y", "z", "x"]
  expect swings[0].width == Ratio(20) and swings[1].width == Ratio(10)
  expect is_between(swings[2].width, Ratio(1), decimal(1.01))
    and swings.all(swing => swing.is_tight)
}

fn power_of(x: Formula, exponent: Int) -> Formula {
  var power = Formula.exactly(1)
  for _ in 0..exponent { power = power.mul(x) }
  power
}

// It's always 0, but no piece of x's range is short enough to show that.
fn cancelling(degree: Int) -> Formula {
  x = triangle("x", 1, 2, 3)
  power_of(x, degree).sub(x.mul(x).mul(power_of(x, degree - 2)))
}

test "an input whose uses all cancel has no swing, up to its 32nd power" {
  [swing] = cancelling(each(4, 32)).swings() else panic("there's one input")
  expect swing.is_tight and swing.width == Ratio(0)
}

test "a swing that can't be shown to be within 1% says so" {
  [swing] = cancelling(33).swings() else panic("there's one input")
  expect not swing.is_tight and swing.width.sign() > 0
}

test "a swing is found between ends that have the same outcome" {
  x = triangle("x", 0, 1, 2)
  [swing] = power_of(x.mul(Formula.exactly(2).sub(x)), each(1, 16, 40)).swings()
    else panic("there's one input")
  expect swing.is_tight and is_between(swing.width, Ratio(1), decimal(1.01))
}

test "a quotient that hardly moves has an exact swing" {
  cube = power_of(triangle("x", 100, 150, 200), 3)
  [swing] = cube.div(cube.add(Formula.exactly(1))).swings() else panic("there's one input")
  expect swing.is_tight and swing.width == over(1, 1_000_001).sub(over(1, 8_000_001))
}

// A polynomial's factors for x, x * x and so on. It has none for 1.
type Factors = List<Ratio>

// The polynomial whose slope is the product of x minus each of these, so it turns nowhere else.
fn turning_at(turns: [Ratio]) -> Factors {
  var slope: List<Ratio> = [Ratio(1)]
  for turn in turns {
    (raised, level) = ([Ratio(0)] + slope, slope + [Ratio(0)])
    slope = List.filled_by(raised.size, k => raised[k].sub(level[k].mul(turn)))
  }

  List.filled_by(slope.size, k => slope[k].mul(over(1, k + 1)))
}

fn polynomial(factors: Factors, x: Formula) -> Formula {
  var sum = Formula.exactly(0), power = Formula.exactly(1)
  for factor in factors {
    power = power.mul(x)
    sum = sum.add(power.mul(Formula.exactly(factor)))
  }

  sum
}

fn value_at(factors: Factors, x: Ratio) -> Ratio {
  var value = Ratio(0)
  for factor in factors.reversed() { value = value.add(factor).mul(x) }
  value
}

test "three turns close together are too much for the search, and the swing says so" {
  factors = turning_at([over(4, 3), over(5, 3), Ratio(2)])
  [swing] = polynomial(factors, Formula.input("x", Fuzzy.between(1.25, 2))).swings()
    else panic("there's one input")
  expect not swing.is_tight
    and over(1, 324).is_below(swing.width)
    and swing.width.is_below(over(1, 162))
}

type Turns = List<Place> where it.size <= 4
type Span = Int where 1 <= it <= 16

// A swing is from the lowest outcome to the highest, and each is at a turn or an end.
test "a swing that says so is within 1% of the true one, wherever its formula turns" (
  places: Turns,
  start: Place,
  span: Span,
  is_divisor: Bool,
) {
  turns = places.map(place => over(place, 3))
  estimate = Fuzzy.between(over(start, 4), over(start + span, 4))
  (factors, ends) = (turning_at(turns), estimate.support())
  figures = [ends.low, ends.high] + turns.filter(turn => ends.has(turn))

  // This is large enough to keep the divisor clear of 0, even with separate uses.
  fee = Ratio(20_000)
  total = polynomial(factors, Formula.input("x", estimate)).add(Formula.exactly(fee))
  totals = figures.map(figure => value_at(factors, figure).add(fee))
  formula = if is_divisor { Formula.exactly(1).div(total) } else { total }
  outcomes =
    in_order(if is_divisor { totals.filter_map(each => each.reciprocal()) } else { totals })
  [swing] = formula.swings() else panic("there's one input")
  truth = outcomes[outcomes.size - 1].sub(outcomes[0])
  expect not swing.width.is_below(truth)
  if swing.is_tight {
    expect is_between(swing.width, truth, truth.mul(over(101, 100)))
  }

  // With more turns close together, the terms can cancel too nearly for the search to finish.
  if turns.size <= 2 { expect swing.is_tight }
}
