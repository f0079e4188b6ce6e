// Examples of working out and comparing formulas. Bills, savings and swings have their own files.

import fuzzynum { Cut, Formula, Fuzzy, Problem, Ratio }
import json
import ./figures { is_near, over, ten_to_the }
import ./inputs { exact, margin, p, profit, q, triangle }
import ./model { levels_of }
import ./samples { FewSteps, Sample, away_from_zero }

fn sure_profit() -> Formula { exact(12).mul(q()).sub(exact(10).mul(q())) }

test "a quantity that's sold and bought is one quantity" {
  expect "{sure_profit().work_out().estimate}" == "160 to 260 at 0, 200 to 200 at 1"
  expect "{q().sub(q()).work_out().estimate}" == "0"
}

test "a profit at a vague price and cost" {
  estimate = profit().work_out().estimate
  expect "{estimate.support()}" == "-260 to 780" and "{estimate.core()}" == "200 to 200"
  expect "{estimate.range_at(0.5)}" == "0 to 460"
  (found, room) = (estimate.range_at(0.25), over(78, 10))
  expect is_near(found.low, over(-1225, 10), room) and is_near(found.high, over(6125, 10), room)
}

test "a margin" {
  estimate = margin().work_out().estimate
  expect "{estimate.support()}" == "-2/11 to 3/7" and "{estimate.core()}" == "1/6 to 1/6"
  expect "{estimate.range_at(0.5)}" == "0 to 4/13"
  expect "{q().div(q()).work_out().estimate}" == "1"
}

test "the revenue to break even" {
  (price, unit_cost) = (triangle("price", 13.0, 15.0, 18.0), triangle("unit cost", 8.0, 10.0, 12.0))
  revenue = triangle("fixed cost", 900.0, 1000.0, 1300.0).div(price.sub(unit_cost)).mul(price)
  (answer, swings) = (revenue.work_out(), revenue.swings())
  expect answer.is_tight and "{answer.estimate.support()}" == "1620 to 16900"
  expect "{answer.estimate.range_at(0.5)}" == "2090 to 16100/3"
  expect "{answer.estimate.core()}" == "3000 to 3000"
  expect swings.map(swing => "{swing.name} {swing.width}")
    == ["unit cost 20000/7", "price 6250/3", "fixed cost 1200"]
  expect swings.all(swing => swing.is_tight)
}

test "a result can be saved as JSON, and be an input to another formula" {
  saved = json.encode(profit().work_out().estimate.cuts())
  before_tax = Formula.input("profit", Fuzzy.nested(json.decode<List<Cut>>(saved)))
  after_tax = before_tax.sub(before_tax.mul(Formula.exactly(0.25)))
  answer = after_tax.work_out()
  expect answer.is_tight and "{answer.estimate.support()}" == "-195 to 585"
  expect "{answer.estimate.range_at(0.5)}" == "0 to 345"
  expect "{answer.estimate.core()}" == "150 to 150"
  [swing] = after_tax.swings() else panic("there's one input")
  expect swing.is_tight and swing.width == Ratio(780)
}

test "a simple formula with up to 8 shared inputs is tight" {
  formula =
    each(sure_profit(), q().div(q()), profit(), margin(), exact(100).div(sure_profit()), ring(8))
  expect formula.work_out().is_tight
}

test "a margin is still tight as a percentage, or less a target" {
  answer = margin().mul(exact(100)).sub(exact(10)).neg().work_out()
  expect answer.is_tight and "{answer.estimate.support()}" == "-230/7 to 310/11"
}

test "a formula with more shared inputs of unknown sign is wider, and says so" {
  answer = ring(9).work_out()
  expect not answer.is_tight and "{answer.estimate.support()}" == "-18 to 36"
}

test "a square of a figure that can have either sign isn't tight" {
  x = triangle("x", -1.0, 1.0, 1.0)
  expect not x.mul(x).work_out(steps: 1).is_tight
}

test "a formula isn't tight if any one of its ranges is too wide" {
  nearly_positive = triangle("x", -0.001, 1.0, 1.0)
  expect not nearly_positive.mul(nearly_positive).work_out().is_tight

  // This only turns within x's range when y is from 2 to 10, which is near level 1.
  x = Formula.input("x", Fuzzy.between(1, 5))
  turning = x.mul(x.sub(triangle("y", -6.0, 6.0, 14.0)))
  expect not turning.add(exact(each(0, 10_000))).work_out(steps: 1).is_tight
}

test "a formula that turns holds its peak, however the product is disguised" {
  x = triangle("x", 2.0, 4.0, 9.0)
  (one, rest) = (exact(1), exact(10).sub(x))
  expect x.div(one.div(rest)).work_out().estimate.support().has(Ratio(25))
  expect one.div(x).div(rest).work_out().estimate.support().has(over(1, 25))
  expect x.add(exact(16).div(x)).work_out().estimate.support().has(Ratio(8))
}

// The high end falls from 11 to 10 by level 0.01, so one line is off by 0.99 where 0.9 is allowed.
test "a step is halved if its line is just over 1% off" {
  product = triangle("x", -100.0, -99.0, 1.0).mul(Formula.input("y", Fuzzy.between(0, 1)))
  answer = product.add(exact(10)).work_out(steps: 1)
  expect answer.is_tight and is_near(answer.estimate.range_at(0.01).high, Ratio(10), over(9, 10))
}

// The line is off by 2.5 halfway along, but by over 3 at the kink, where 3 is allowed.
test "a step is halved for a kink that's away from its middle" {
  product = triangle("x", -100.0, -9.0, 5.0).mul(Formula.input("y", Fuzzy.between(2, 3)))
  answer = product.add(exact(0)).work_out(steps: 1)
  expect answer.is_tight and is_near(answer.estimate.range_at(over(5, 14)).high, Ratio(0), Ratio(3))
}

// At level t, the high end is (1 - t)^3 - 1.5 * t^2.
test "a step is halved for a curve that crosses its line halfway along" {
  [a, b, x] = ["a", "b", "x"].map(name => triangle(name, 0.0, 0.0, 1.0)) else panic("there are 3")
  square = triangle("y", 0.0, 1.0, 1.0).mul(triangle("z", 0.0, 1.5, 1.5))
  answer = a.mul(b).mul(x).sub(square).work_out(steps: 1)
  expect answer.is_tight
  expect is_near(answer.estimate.range_at(0.2).high, over(452, 1000), over(15, 1000))
}

test "a divisor that comes very near 0 is still tight" {
  gap = each(ten_to_the(-3), ten_to_the(-50))
  answer = exact(1).div(sure_profit().sub(exact(160)).add(Formula.exactly(gap))).work_out()
  (level, room) = (gap.mul(over(1, 30)), answer.estimate.support().high.mul(over(1, 100)))
  expect answer.is_tight and answer.estimate.cuts().size < 500
  expect is_near(answer.estimate.range_at(level).high, room.mul(over(300, 7)), room)
}

test "a divisor is judged by its true range" {
  expect "{exact(100).div(sure_profit()).work_out().estimate.support()}" == "5/13 to 0.625"
  expect exact(100).div(profit()).work_out() fails :divisor_may_be_zero
  expect exact(100).div(profit().add(exact(260))).work_out() fails :divisor_may_be_zero
  expect "{exact(1).div(profit().add(exact(261))).work_out().estimate.support()}" == "1/1041 to 1"
}

test "a divisor that's never 0 is refused if that can't be shown" {
  x = triangle("x", -1.0, 0.0, 2.0)
  formula = exact(1).div(x.mul(x).add(exact(1)))
  expect formula.work_out() fails :divisor_may_be_zero
  expect formula.exceeds(exact(0)) fails :divisor_may_be_zero
  expect formula.at_least(exact(0)) fails :divisor_may_be_zero
  expect formula.swings() fails :divisor_may_be_zero
}

test "a part that's found to be exact as a divisor is exact in its earlier uses too" {
  one = q().sub(q()).add(exact(1))
  divisor = one.mul(p()).add(p().mul(exact(0))).add(exact(1).div(one))
  expect "{exact(1).div(divisor).work_out().estimate.support()}" == "1/15 to 1/12"
}

// Each input is multiplied by the next, all the way round. Every one of them can have either sign.
fn ring(size: Int) -> Formula {
  inputs = List.filled_by(size, k => triangle("x{k}", -1.0, 0.0, 2.0))
  var sum = exact(0)
  for k, input in inputs { sum = sum.add(input.mul(inputs[(k + 1) % size])) }
  sum
}

test "8 shared inputs whose signs aren't known" {
  expect "{ring(8).work_out().estimate.support()}" == "-16 to 32"
  expect "{ring(7).work_out().estimate.support()}" == "-11 to 28"
  expect "{exact(1).div(ring(7).add(exact(12))).work_out().estimate.support()}" == "0.025 to 1"
}

test "a formula that isn't simple holds its outcomes, and is no wider than with separate uses" {
  x = triangle("x", 2.0, 4.0, 9.0)
  answer = x.mul(exact(10).sub(x)).work_out()
  (level, truth, separately) = each(
    (0.0, Fuzzy.between(9, 25), Fuzzy.between(2, 72)),
    (0.5, Fuzzy.between(21, 25), Fuzzy.between(10.5, 45.5)),
  )
  found = answer.estimate.range_at(level)
  expect truth.support().is_inside(found) and found.is_inside(separately.support())
  expect found == truth.support() or not answer.is_tight
}

test "different names vary independently" {
  difference = q().sub(triangle("r", 80.0, 100.0, 130.0))
  expect "{difference.work_out().estimate}" == "-50 to 50 at 0, 0 to 0 at 1"
  expect "{difference.add(p()).neg().work_out().estimate}" == "-64 to 39 at 0, -12 to -12 at 1"
}

test "a name that's given to two different estimates is refused" {
  other = each(
    Fuzzy.triangle(80, 100, 131),
    Fuzzy.exactly(100),
    Fuzzy.nested([Cut(0, 80, 130), Cut(0.5, 90, 114), Cut(1, 100, 100)]),
  )
  expect q().add(Formula.input("q", other)) fails :conflicting_name("q")
  expect Formula.input("q", other).div(p().mul(q())) fails :conflicting_name("q")
  expect "{Problem.conflicting_name("q")}" == "the name q is given to two different estimates"
}

test "a name can be given to the same ranges at other levels, and all those levels are kept" {
  finer = Formula.input("q", Fuzzy.nested([Cut(0, 80, 130), Cut(0.5, 90, 115), Cut(1, 100, 100)]))
  sum = each(q().add(finer), finer.add(q()))
  expect "{sum.work_out().estimate}" == "160 to 260 at 0, 180 to 230 at 0.5, 200 to 200 at 1"
}

test "an input or a figure is a formula by itself" {
  expect "{q().work_out().estimate}" == "80 to 130 at 0, 100 to 100 at 1"
  expect "{Formula.exactly(0.1).work_out().estimate}" == "0.1"
  expect Formula.exactly(F64.infinity()) fails :not_finite
}

test "only a product of vague parts, or a quotient by one, keeps its steps" {
  dozen = Formula.input("dozen", Fuzzy.exactly(12))
  expect q().mul(dozen).div(exact(5)).add(p()).work_out().estimate.cuts().size == 2
  curved = each(q().mul(p()).neg(), dozen.div(q().add(p())), q().sub(q()).mul(p()))
  expect levels_of(curved.work_out().estimate) == List.filled_by(11, k => over(k, 10))
  expect levels_of(curved.work_out(steps: 7).estimate).has(over(3, 7))
}

test "a divisor that may be 0 is refused" {
  divisor = each(exact(0), q().sub(exact(80)), q().sub(q()), p().sub(exact(13)))
  expect exact(1).div(divisor).work_out() fails :divisor_may_be_zero
  expect exact(0).mul(p().div(divisor)).work_out() fails :divisor_may_be_zero
}

test "one operation on two different inputs is that operation on their estimates" (
  first: Sample,
  second: Sample,
  steps: FewSteps,
) {
  (a, b) = (first.fuzzy(), away_from_zero(second.fuzzy()))
  (x, y) = (Formula.input("x", a), Formula.input("y", b))
  expect x.add(y).work_out(steps).estimate.cuts() == a.add(b).cuts()
  expect x.sub(y).work_out(steps).estimate.cuts() == a.sub(b).cuts()
  expect x.mul(y).work_out(steps).estimate.cuts() == a.mul(b, steps).cuts()
  expect x.div(y).work_out(steps).estimate.cuts() == a.div(b, steps).cuts()
  expect x.mul(y).work_out(steps).is_tight and x.div(y).work_out(steps).is_tight
  expect x.neg().work_out(steps).estimate.cuts() == a.neg().cuts()
}

// Its slope is exactly 0 where x is highest, and rounding would hide that.
test "a formula that only just rises is tight, however long its fractions are" {
  var top = over(1000, 1001)
  for _ in 0..each(0, 6) { top = top.mul(top) }
  x = Formula.input("x", Fuzzy.between(0, top))
  answer = x.mul(Formula.exactly(top.add(top)).sub(x)).work_out()
  expect answer.is_tight and answer.estimate.support().high == top.mul(top)
}

fn cost(rate: Int, fee: Int) -> Formula {
  exact(rate).mul(triangle("d", 6.0, 10.0, 15.0)).add(exact(fee))
}

test "two options are compared on the same days" {
  option = cost(500, 200)
  expect "{option.exceeds(cost(450, 450))}" == "certainty 1, possibility 1"
  expect "{option.exceeds(cost(450, 600))}" == "certainty 0.5, possibility 1"
  expect "{option.exceeds(option)}" == "certainty 0, possibility 0"
  expect "{option.at_least(option)}" == "certainty 1, possibility 1"
}

test "a profit or a margin is half certain to be above 0" {
  expect "{each(profit(), margin()).exceeds(exact(0))}" == "certainty 0.5, possibility 1"
}

test "a comparison is refused if the difference is" {
  expect q().exceeds(triangle("q", 80.0, 100.0, 131.0)) fails :conflicting_name("q")
  expect q().at_least(exact(100).div(profit())) fails :divisor_may_be_zero
}
