import big { Integer }
import fuzzynum { Direction, Fuzzy, Problem, Ratio, Reduction }
import ./figures { over, ten_to_the }
import ./inputs { profit }
import ./samples { Sample }

fn days() -> Fuzzy { Fuzzy.triangle(6, 10, 15) }

fn quotes(estimate: Fuzzy, unit: Ratio, direction: Direction = :nearest) -> Text {
  "{Reduction.all.map(reduction => estimate.rounded(reduction, unit, direction))}"
}

fn refusal(call: fn() -> Ratio fails Problem) -> Problem? {
  _ = call() catch problem { return problem }
  none
}

test "days round to whole days, half days and thirds" {
  expect quotes(days(), Ratio(1)) == "[10, 10, 10]"
  expect quotes(days(), Ratio(1), :up) == "[10, 11, 11]"
  expect quotes(days(), Ratio(1), :down) == "[10, 10, 10]"
  expect quotes(days(), over(1, 2)) == "[10, 10.5, 10.5]"
  expect quotes(days(), over(1, 3), :down) == "[10, 10, 31/3]"
}

test "below 0, a half goes away from 0, and up is toward the greater figure" {
  loss = Fuzzy.triangle(-15, -10, -6)
  expect quotes(loss, over(1, 2)) == "[-10, -10.5, -10.5]"
  expect quotes(loss, Ratio(1), :up) == "[-10, -10, -10]"
  expect quotes(loss, Ratio(1), :down) == "[-10, -11, -11]"
}

test "a price rounds to the nearest 100 or 250" {
  price = Fuzzy.trapezoid(3000, 4000, 4250, 6100)
  expect "{price.most_plausible()} {price.average()} {price.centroid()}" == "4125 4337.5 294650/67"
  expect quotes(price, Ratio(100)) == "[4100, 4300, 4400]"
  expect quotes(price, Ratio(250)) == "[4250, 4250, 4500]"
}

test "what a formula came to can be rounded" {
  estimate = profit().work_out().estimate
  expect quotes(estimate, Ratio(25)) == "[200, 225, 250]"
  expect quotes(estimate, Ratio(50), :down) == "[200, 200, 200]"
}

test "floats and huge figures round exactly" {
  small = Fuzzy.triangle(0.1, 0.35, 0.9)
  expect Reduction.all.map(reduction => small.rounded(reduction, 0.1))
    == [over(4, 10), over(4, 10), over(5, 10)]

  base = ten_to_the(30)
  huge = Fuzzy.triangle(base, base.add(Ratio(1250)), base.add(Ratio(5000)))
  expect Reduction.all.map(reduction => huge.rounded(reduction, 100).sub(base))
    == [Ratio(1300), Ratio(1900), Ratio(2100)]

  expect huge.rounded(:average, Integer.from_int(10).pow(30), :down) == base
}

expect quotes(Fuzzy.exactly(1200), Ratio(100), each(Direction.all)) == "[1200, 1200, 1200]"

test "a unit has to be finite and above 0" {
  (reduction, direction) = (each(Reduction.all), each(Direction.all))
  for unit in [0, -5] {
    expect refusal(() => days().rounded(reduction, unit, direction))
      == Problem.not_a_unit(Ratio(unit))
  }

  expect refusal(() => days().rounded(reduction, -0.0, direction)) == Problem.not_a_unit(Ratio(0))
  for unit in [0.0 / 0.0, F64.infinity(), -F64.infinity()] {
    expect days().rounded(reduction, unit, direction) fails :not_finite
  }
}

test "a multiple that the estimate rules out is refused" {
  reduction = each(Reduction.all)
  expect refusal(() => Fuzzy.exactly(1234).rounded(reduction, 100))
    == Problem.ruled_out(Ratio(1200))
  expect refusal(() => days().rounded(reduction, 20, :up)) == Problem.ruled_out(Ratio(20))
  expect refusal(() => days().rounded(reduction, 100)) == Problem.ruled_out(Ratio(0))
}

test "the multiple on the other side isn't given instead" {
  hours = Fuzzy.triangle(10.2, 10.3, 12)
  expect refusal(() => hours.rounded(:most_plausible, 1)) == Problem.ruled_out(Ratio(10))
  expect refusal(() => hours.rounded(:most_plausible, 1, :down)) == Problem.ruled_out(Ratio(10))
  expect hours.rounded(:most_plausible, 1, :up) == Ratio(11)
}

test "an estimate that lies between two multiples is refused in every direction" {
  price = Fuzzy.triangle(1210, 1230, 1260)
  (direction, multiple) =
    each((Direction.nearest, 1200), (Direction.down, 1200), (Direction.up, 1300))
  expect refusal(() => price.rounded(:centroid, 100, direction))
    == Problem.ruled_out(Ratio(multiple))
}

test "a caller can take the multiple from a refusal" {
  task = Fuzzy.triangle(2.2, 2.5, 2.9)
  expect task.rounded(:centroid, 1, :up) fails :ruled_out(_)
  quote = task.rounded(:centroid, 1, :up) catch :ruled_out(multiple) { multiple }
  expect quote == Ratio(3) and task.rounded(:centroid, 0.25, :up) == over(11, 4)
}

test "the ends of the widest range aren't ruled out" {
  expect Fuzzy.triangle(6, 6.2, 15).rounded(:most_plausible, 1) == Ratio(6)
  expect quotes(days(), Ratio(5), :up) == "[10, 15, 15]"
  expect quotes(days(), Ratio(6), :down) == "[6, 6, 6]"
}

test "a refusal says what's wrong" {
  problems: List<Problem> = [:not_a_unit(Ratio(-5)), :ruled_out(Ratio(1200))]
  expect problems.map(problem => "{problem}") == [
    "a unit has to be above 0, and -5 isn't",
    "the figure rounds to 1200, which the estimate rules out",
  ]
}

fn unrounded(estimate: Fuzzy, reduction: Reduction) -> Ratio {
  match reduction {
    :most_plausible => estimate.most_plausible()
    :average => estimate.average()
    :centroid => estimate.centroid()
  }
}

// Picks one of the multiples on each side of the figure, as someone would by hand.
fn by_hand(figure: Ratio, unit: Ratio, direction: Direction) -> Ratio {
  units = figure.div(unit) else panic("a unit isn't 0")
  division = units.numerator.div_rem_floor(units.denominator) else panic("not over 0")
  lesser = Ratio.from_integer(division.quotient).mul(unit)
  greater = if lesser == figure { lesser } else { lesser.add(unit) }
  lean = figure.sub(lesser).compare(greater.sub(figure))
  match direction {
    :up => greater
    :down => lesser
    :nearest => if lean > 0 or (lean == 0 and figure.sign() > 0) { greater } else { lesser }
  }
}

type Count = Int where 1 <= it <= 8

// The unit is on the scale of the estimate, so that ties and refusals are both common.
test "a figure rounds as it would by hand" (sample: Sample, top: Count, bottom: Count) {
  estimate = sample.fuzzy()
  unit = sample.entry.unit.figure(top).sub(sample.entry.unit.figure(0)).mul(over(1, bottom))
  for reduction in Reduction.all {
    figure = unrounded(estimate, reduction)
    for direction in Direction.all {
      multiple = by_hand(figure, unit, direction)
      expect figure.sub(unit).is_below(multiple) and multiple.is_below(figure.add(unit))
      if estimate.support().has(multiple) {
        expect estimate.rounded(reduction, unit, direction) == multiple
      } else {
        expect refusal(() => estimate.rounded(reduction, unit, direction))
          == Problem.ruled_out(multiple)
      }
    }
  }
}

test "a whole multiple comes back unchanged" (sample: Sample, reduction: Reduction, count: Count) {
  estimate = sample.fuzzy()
  figure = unrounded(estimate, reduction)
  unit = if figure.sign() == 0 { Ratio(count) } else { figure.mul(over(figure.sign(), count)) }
  for direction in Direction.all {
    expect estimate.rounded(reduction, unit, direction) == figure
  }
}
