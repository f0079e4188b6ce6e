// How close a product or a quotient is to its curve.

import fuzzynum { Cut, Fuzzy, Range, Ratio }
import ./model { Sign, levels_of, outcomes_at }
import ./samples { FewSteps, Sample, away_from_zero, over, ten_to_the }

fn decimal(figure: F64) -> Ratio { Ratio.from_float(figure) else panic("it's finite") }

fn size(figure: Ratio) -> Ratio {
  if figure.sign() < 0 { figure.neg() } else { figure }
}

fn is_near(found: Ratio, right: F64, room: F64) -> Bool {
  not decimal(room).is_below(size(found.sub(decimal(right))))
}

fn is_from(found: Ratio, low: F64, high: F64) -> Bool {
  not found.is_below(decimal(low)) and not decimal(high).is_below(found)
}

test "1 over a divisor that comes near 0" {
  quotient = Fuzzy.exactly(1).div(Fuzzy.triangle(0.001, 1, 2))
  found = quotient.range_at(0.05)
  expect is_near(found.low, 0.5128, 0.197) and is_near(found.high, 19.627, 0.197)
  expect is_from(quotient.average(), 3.73, 3.88)
  expect "{quotient.support()}" == "0.5 to 1000" and quotient.cuts().size <= 200
}

test "1 over a divisor that comes very near 0" {
  quotient = Fuzzy.exactly(1).div(Fuzzy.triangle(0.000000000001, 1, 2))
  expect is_from(quotient.average(), 13.88, 14.44)
  expect quotient.cuts().size <= 1000
}

test "a cost over a thin margin" {
  quotient = Fuzzy.triangle(90, 100, 120).div(Fuzzy.triangle(0.1, 10, 20))
  expect is_near(quotient.range_at(0.05).high, 200.0, 2.02)
  expect quotient.exceeds(Fuzzy.exactly(600)).possibility.to_fixed(3) == "0.010"
  expect "{quotient.range_at(0.5)}" == "19/3 to 2200/101"
}

test "a dividend of either sign over a negative divisor" {
  found = Fuzzy.triangle(-20, 10, 50).div(Fuzzy.triangle(-20, -10, -0.1)).range_at(0.05)
  expect is_near(found.low, -80.672, 0.841) and is_near(found.high, 31.092, 0.841)
}

test "a product of two rare, long tails" {
  side = Fuzzy.nested([Cut(0, 1, 100), Cut(0.1, 1, 2), Cut(1, 1, 1)])
  expect is_near(side.mul(side).range_at(0.05).high, 2601.0, 100.0)
}

test "a product in one step" {
  side = Fuzzy.triangle(0, 10, 20)
  found = side.mul(side, steps: 1).range_at(0.5)
  expect is_near(found.low, 25.0, 4.0) and is_near(found.high, 225.0, 4.0)
}

test "ordinary work stays as it is" {
  product = Fuzzy.triangle(6, 10, 15).mul(Fuzzy.triangle(2, 3, 5))
  expect product.cuts().size == 11 and "{product.range_at(0.05)}" == "12.72 to 72.3"
  expect Fuzzy.triangle(50, 100, 200).div(Fuzzy.triangle(5, 10, 20)).cuts().size == 11
}

type Digits = Int where 0 <= it <= 4

// A side of a product or a quotient. Its ends can reach out 10^n times further in a rare tail.
data Side { sample: Sample, left_tail: Digits?, right_tail: Digits? }

fn Side.fuzzy(self) -> Fuzzy {
  var cuts = @sample.fuzzy().cuts()
  width = cuts[0].high.sub(cuts[0].low)
  if @left_tail is some(n) { cuts[0].low = cuts[0].low.sub(width.mul(ten_to_the(n))) }
  if @right_tail is some(n) { cuts[0].high = cuts[0].high.add(width.mul(ten_to_the(n))) }
  Fuzzy.nested(cuts)
}

// A divisor that's `near` stops short of 0 by its width over 10^n.
type Kind = product | quotient | near(Digits)

data Recipe { first: Side, kind: Kind, second: Side, steps: FewSteps }

data Question { a: Fuzzy, sign: Sign, b: Fuzzy, steps: Int }

fn Recipe.question(self) -> Question {
  b = @second.fuzzy()
  Question {
    a: @first.fuzzy(),
    sign: if @kind is :product { :times } else { :divided },
    b: match @kind {
      :product => b
      :quotient => away_from_zero(b)
      :near(n) => near_zero(b, n)
    },
    steps: @steps,
  }
}

fn near_zero(estimate: Fuzzy, digits: Digits) -> Fuzzy {
  support = estimate.support()
  gap = support.width().mul(ten_to_the(-digits))
  is_negative = support.middle().sign() < 0
  shift = if is_negative { support.high.add(gap) } else { support.low.sub(gap) }
  away_from_zero(estimate.sub(Fuzzy.exactly(shift)))
}

fn Question.answer(self) -> Fuzzy {
  if @sign is :times { @a.mul(@b, @steps) } else { @a.div(@b, @steps) }
}

fn Question.true_range(self, level: Ratio) -> Range { outcomes_at(level, @a, @sign, @b) }

// This is in the ticket's words.
fn Question.allowance(self, level: Ratio) -> Ratio {
  if @sign is :times { return sizes(@true_range(Ratio(0)))[1].mul(over(1, 100)) }
  (largest, smallest) = (sizes(@a.support())[1], sizes(@b.range_at(level))[0])
  largest.mul(over(1, 100)).div(smallest) else panic("the divisor isn't 0")
}

// The sizes of the two ends, with the smaller first.
fn sizes(range: Range) -> [Ratio; 2] {
  (low, high) = (size(range.low), size(range.high))
  if low.is_below(high) { [low, high] } else { [high, low] }
}

// Whether each end is within this share of its allowance of the true end.
fn Question.accepts(self, level: Ratio, low: Ratio, high: Ratio, share: Ratio = Ratio(1)) -> Bool {
  (right, room) = (@true_range(level), @allowance(level).mul(share))
  not room.is_below(size(low.sub(right.low))) and not room.is_below(size(high.sub(right.high)))
}

fn part_way(from: Ratio, to: Ratio, fraction: Ratio) -> Ratio {
  from.add(to.sub(from).mul(fraction))
}

type Hundredths = Int where 1 <= it <= 99

test "each end is the true one at a level that's kept, and within its allowance between them" (
  recipe: Recipe,
  hundredths: Hundredths,
) {
  question = recipe.question()
  answer = question.answer()
  levels = levels_of(answer)
  for level in levels { expect answer.range_at(level) == question.true_range(level) }
  for step in 1..levels.size {
    for fraction in [over(1, 2), over(hundredths, 100)] {
      level = part_way(levels[step - 1], levels[step], fraction)
      found = answer.range_at(level)
      expect question.accepts(level, found.low, found.high)
    }
  }
}
