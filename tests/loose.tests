// Results that aren't tight, and how far they may stray between their levels.

import fuzzynum { Formula, Fuzzy, Ratio }
import ./expressions { Expression, Question, Recipe }
import ./figures { decimal, is_between, over, part_way, to_cents }
import ./inputs { exact, triangle }
import ./model { Sign, levels_of, room_in }
import ./samples { FewSteps }

// x * (10 - x) / m, where m comes near 0.
fn steep_quotient() -> Formula {
  x = Formula.input("x", Fuzzy.triangle(4, 5, 6))
  x.mul(Formula.exactly(10).sub(x)).div(Formula.input("m", Fuzzy.triangle(0.001, 10, 20)))
}

test "a steep quotient that isn't tight is about as good as on plain estimates" {
  estimate = steep_quotient().work_out().estimate
  expect is_between(estimate.average(), Ratio(12), Ratio(20))
  expect is_between(estimate.range_at(0.05).high, decimal(49.9), Ratio(431))
  raised = steep_quotient().add(Formula.exactly(100)).work_out().estimate
  expect is_between(raised.average(), Ratio(112), Ratio(120))
}

// Its true widest range is about 909.29 to 1199.10.
test "a loan's payment is far too wide and says so, but its swing is tight" {
  set_time_limit(120s)
  rate = triangle("i", 0.003, 0.004, 0.005)
  var growth = exact(1)
  for _ in 0..360 { growth = growth.mul(exact(1).add(rate)) }
  payment = exact(200_000).mul(rate).mul(growth).div(growth.sub(exact(1)))
  answer = payment.work_out()
  expect not answer.is_tight and to_cents(answer.estimate.support()) == "351.20 to 3104.54"
  expect to_cents(answer.estimate.core()) == "1049.33 to 1049.33"
  expect answer.estimate.centroid().to_fixed(0) == "1393"
  [swing] = payment.swings() else panic("there's one input")
  expect swing.is_tight and swing.width.to_fixed(2) == "289.81"
}

// At level 1/3, x runs from 0, so separate uses give a low end of 0. The room is 1% of 9.
test "a square in one step stays within the room where its input passes 0" {
  x = triangle("x", -1.0, 2.0, 3.0)
  answer = x.mul(x).work_out(steps: 1)
  expect not answer.is_tight and "{answer.estimate.support()}" == "-3 to 9"
  low = answer.estimate.range_at(over(1, 3)).low
  expect not low.is_below(decimal(-0.09))
  expect low == over(-85, 1536)
}

// Whether each end is outside the range with separate uses by no more than the room, at a few
// levels in each step. A formula that's refused has no ends.
fn Question.keeps_near_separate_uses(self, steps: FewSteps) -> Bool {
  estimate = @formula().work_out(steps).estimate catch :divisor_may_be_zero { return true }
  (levels, room) = (levels_of(estimate), room_in(estimate))
  for step in 1..levels.size {
    for hundredths in [0, 3, 30, 50, 70, 97] {
      level = part_way(levels[step - 1], levels[step], over(hundredths, 100))
      separately = @separately(level) else continue
      found = estimate.range_at(level)
      if found.low.add(room).is_below(separately.low) { return false }
      if separately.high.add(room).is_below(found.high) { return false }
    }
  }

  true
}

// x3 * (1 - x3), which is seldom tight, and so keeps a formula from being.
fn turning() -> Expression {
  :joined(:input(3), :times, :joined(:figure(Ratio(1)), :minus, :input(3)))
}

test "no result strays far outside the range with separate uses" (
  recipe: Recipe,
  sign: Sign,
  steps: FewSteps,
) {
  question = recipe.question()
  expect question.keeps_near_separate_uses(steps)
  expression = Expression.joined(turning(), sign, question.expression)
  expect Question { ..question, expression }.keeps_near_separate_uses(each(1, steps))
}

// With separate uses, the divisor x0 + x0 - x0 - 2 has 0 at the lower levels.
test "nor does one whose divisor only clears 0 partway up, with separate uses" {
  (x, turn) = (Fuzzy.triangle(each(2.001, 3.0, 4.0), 5, 7.5), Fuzzy.triangle(0.25, 0.5, 0.75))
  doubled = Expression.joined(:input(0), :plus, :input(0))
  divisor = Expression.joined(:joined(doubled, :minus, :input(0)), :minus, :figure(Ratio(2)))
  question = Question { inputs: [x, x, x, turn], expression: :joined(turning(), :divided, divisor) }
  expect not question.formula().work_out().is_tight
  expect question.keeps_near_separate_uses(each(1, 10))
}
