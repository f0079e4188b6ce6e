// How close a product or a quotient is to its curve.

import fuzzynum { Cut, Fuzzy, Range, Ratio }
import ./figures { decimal, is_between, is_near, over, part_way, size, ten_to_the }
import ./model { Sign, in_order, levels_of, outcomes_at }
import ./samples { FewSteps, Sample, away_from_zero }

test "1 over a divisor that comes near 0" {
  quotient = Fuzzy.exactly(1).div(Fuzzy.triangle(0.001, 1, 2))
  found = quotient.range_at(0.05)
  expect is_near(found.low, decimal(0.5128), decimal(0.197))
    and is_near(found.high, decimal(19.627), decimal(0.197))
  expect is_between(quotient.average(), decimal(3.73), decimal(3.88))
  expect "{quotient.support()}" == "0.5 to 1000" and quotient.cuts().size <= 200
}

test "1 over a divisor that comes very near 0" {
  quotient = Fuzzy.exactly(1).div(Fuzzy.triangle(0.000000000001, 1, 2))
  expect is_between(quotient.average(), decimal(13.88), decimal(14.44))
  expect quotient.cuts().size <= 1000
}

test "a cost over a thin margin" {
  quotient = Fuzzy.triangle(90, 100, 120).div(Fuzzy.triangle(0.1, 10, 20))
  expect is_near(quotient.range_at(0.05).high, Ratio(200), decimal(2.02))
  expect quotient.exceeds(Fuzzy.exactly(600)).possibility.to_fixed(3) == "0.010"
  expect "{quotient.range_at(0.5)}" == "19/3 to 2200/101"
}

test "a dividend of either sign over a negative divisor" {
  found = Fuzzy.triangle(-20, 10, 50).div(Fuzzy.triangle(-20, -10, -0.1)).range_at(0.05)
  expect is_near(found.low, decimal(-80.672), decimal(0.841))
    and is_near(found.high, decimal(31.092), decimal(0.841))
}

test "a product of two rare, long tails" {
  side = Fuzzy.nested([Cut(0, 1, 100), Cut(0.1, 1, 2), Cut(1, 1, 1)])
  expect is_near(side.mul(side).range_at(0.05).high, Ratio(2601), Ratio(100))
}

test "a product in one step" {
  side = Fuzzy.triangle(0, 10, 20)
  found = side.mul(side, steps: 1).range_at(0.5)
  expect is_near(found.low, Ratio(25), Ratio(4)) and is_near(found.high, Ratio(225), Ratio(4))
}

test "ordinary work stays as it is" {
  product = Fuzzy.triangle(6, 10, 15).mul(Fuzzy.triangle(2, 3, 5))
  expect product.cuts().size == 11 and "{product.range_at(0.05)}" == "12.72 to 72.3"
  expect Fuzzy.triangle(50, 100, 200).div(Fuzzy.triangle(5, 10, 20)).cuts().size == 11
}

test "300 quotients add up, and share most of their levels" {
  var sum = Fuzzy.exactly(0), peak = Ratio(0)
  for k in 1..=300 {
    divisor = Fuzzy.triangle(over(k, 300), over(1000 + k, 100), 20)
    sum = sum.add(Fuzzy.triangle(80, 100, 140).div(divisor))
    peak = peak.add(over(10_000, 1000 + k))
  }

  expect sum.core().low == peak and sum.core().high == peak
  expect sum.cuts().size <= 100 and peak.is_below(sum.centroid())
}

type Digits = Int where 0 <= it <= 4

// A side of a product or a quotient. Its ends can reach out 10^n times further in a rare tail.
data Side { sample: Sample, left_tail: Digits?, right_tail: Digits? }

fn Side.fuzzy(self) -> Fuzzy {
  var cuts = @sample.fuzzy().cuts()
  width = cuts[0].high.sub(cuts[0].low)
  if @left_tail is some(n) { cuts[0].low = cuts[0].low.sub(width.mul(ten_to_the(n))) }
  if @right_tail is some(n) { cuts[0].high = cuts[0].high.add(width.mul(ten_to_the(n))) }
  Fuzzy.nested(cuts)
}

// A divisor that's `near` stops short of 0 by its width over 10^n.
type Kind = product | quotient | near(Digits)

data CalculationRecipe { first: Side, kind: Kind, second: Side, steps: FewSteps }

// A product or a quotient of two estimates.
data Calculation { a: Fuzzy, sign: Sign, b: Fuzzy, steps: Int }

fn CalculationRecipe.calculation(self) -> Calculation {
  b = @second.fuzzy()
  Calculation {
    a: @first.fuzzy(),
    sign: if @kind is :product { :times } else { :divided },
    b: match @kind {
      :product => b
      :quotient => away_from_zero(b)
      :near(n) => near_zero(b, n)
    },
    steps: @steps,
  }
}

fn near_zero(estimate: Fuzzy, digits: Digits) -> Fuzzy {
  support = estimate.support()
  gap = support.width().mul(ten_to_the(-digits))
  is_negative = support.middle().sign() < 0
  shift = if is_negative { support.high.add(gap) } else { support.low.sub(gap) }
  away_from_zero(estimate.sub(Fuzzy.exactly(shift)))
}

fn Calculation.answer(self) -> Fuzzy {
  if @sign is :times { @a.mul(@b, @steps) } else { @a.div(@b, @steps) }
}

fn Calculation.true_range(self, level: Ratio) -> Range { outcomes_at(level, @a, @sign, @b) }

// This is in README.md's words.
fn Calculation.allowance(self, level: Ratio) -> Ratio {
  if @sign is :times { return sizes(@true_range(Ratio(0)))[1].mul(over(1, 100)) }
  (largest, smallest) = (sizes(@a.support())[1], sizes(@b.range_at(level))[0])
  largest.mul(over(1, 100)).div(smallest) else panic("the divisor isn't 0")
}

// The sizes of the two ends, with the smaller first.
fn sizes(range: Range) -> [Ratio; 2] {
  (low, high) = (size(range.low), size(range.high))
  if low.is_below(high) { [low, high] } else { [high, low] }
}

// Whether each end is within this share of its allowance of the true end.
fn Calculation.accepts(
  self,
  level: Ratio,
  low: Ratio,
  high: Ratio,
  share: Ratio = Ratio(1),
) -> Bool {
  (right, room) = (@true_range(level), @allowance(level).mul(share))
  is_near(low, right.low, room) and is_near(high, right.high, room)
}

type Hundredths = Int where 1 <= it <= 99

test "each end is the true one at a level that's kept, and within its allowance between them" (
  recipe: CalculationRecipe,
  hundredths: Hundredths,
) {
  calculation = recipe.calculation()
  answer = calculation.answer()
  levels = levels_of(answer)
  for level in levels {
    expect answer.range_at(level) == calculation.true_range(level)
  }

  for step in 1..levels.size {
    for fraction in [over(1, 2), over(hundredths, 100)] {
      level = part_way(levels[step - 1], levels[step], fraction)
      found = answer.range_at(level)
      expect calculation.accepts(level, found.low, found.high)
    }
  }
}

test "a step is only halved if its straight line is too far from the curve" (
  recipe: CalculationRecipe,
) {
  calculation = recipe.calculation()
  levels = levels_of(calculation.answer())
  equal_steps = List.filled_by(calculation.steps + 1, k => over(k, calculation.steps))
  plain = in_order(levels_of(calculation.a) + levels_of(calculation.b) + equal_steps)
  var steps = List.filled_by(plain.size - 1, i => (plain[i], plain[i + 1]))
  while steps.pop() is some((from, to)) {
    next = levels[levels.partition_point(level => not from.is_below(level))]
    if not next.is_below(to) { continue }
    middle = part_way(from, to, over(1, 2))
    expect calculation.strays_between(from, to) and levels.has(middle)
    steps.extend([(from, middle), (middle, to)])
  }
}

// Whether a straight line uses over 99% of the allowance at any of 1,023 levels, widest apart
// first.
fn Calculation.strays_between(self, from: Ratio, to: Ratio) -> Bool {
  (lower, upper) = (@true_range(from), @true_range(to))
  for halvings in 1..=10 {
    for n in 1..1 << halvings by 2 {
      fraction = over(n, 1 << halvings)
      low = part_way(lower.low, upper.low, fraction)
      high = part_way(lower.high, upper.high, fraction)
      if not @accepts(part_way(from, to, fraction), low, high, over(99, 100)) { return true }
    }
  }

  false
}

test "a straight side gains no level, however far the other ends move" {
  product = Fuzzy.triangle(1, 1, 100).mul(Fuzzy.triangle(1, 100, 100), steps: 1)
  expect "{product}" == "1 to 10000 at 0, 100 to 100 at 1"
}

test "a line that's off by just its allowance gains no level" {
  side = Fuzzy.triangle(0, 0, 10)
  expect side.mul(side, steps: 5).cuts().size == 6 and side.mul(side, steps: 4).cuts().size == 9
}

// The high end goes from one corner to another at level 1/3, where a line is off by just 3.
test "a kink that's off by just its allowance doesn't stall the search" {
  (a, b) = (Fuzzy.triangle(-100, -9, 4.5), Fuzzy.between(2, 3))
  calculation = Calculation { a, sign: :times, b, steps: 1 }
  found = calculation.answer().range_at(over(1, 3))
  expect calculation.accepts(over(1, 3), found.low, found.high)
}

test "a kink that's just within its allowance gains no level" {
  product = Fuzzy.triangle(-100, -9, 4.49).mul(Fuzzy.between(2, 3), steps: 1)
  expect "{product}" == "-300 to 13.47 at 0, -27 to -18 at 1"
}

test "the order of a product's sides makes no difference" (a: Side, b: Side, steps: FewSteps) {
  expect a.fuzzy().mul(b.fuzzy(), steps).cuts() == b.fuzzy().mul(a.fuzzy(), steps).cuts()
}

type Percent = Int where 0 <= it <= 100

// A triangle whose ends are from half to twice its peak.
data Ordinary { peak: i16, toward_half: Percent, toward_twice: Percent }

fn Ordinary.fuzzy(self) -> Fuzzy {
  shape = Fuzzy.triangle(over(200 - @toward_half, 200), 1, over(100 + @toward_twice, 100))
  shape.mul(Fuzzy.exactly(Int(@peak)))
}

test "ordinary triangles gain no level" (first: Ordinary, second: Ordinary) {
  (a, b) = (first.fuzzy(), second.fuzzy())
  expect a.mul(b).cuts().size <= 11
  if second.peak != 0 { expect a.div(b).cuts().size <= 11 }
}
