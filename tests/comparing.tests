import fuzzynum { Cut, Fuzzy, Ratio }
import ./figures { ten_to_the }
import ./samples { Sample, figures_to_try }

test "overlapping triangles" {
  (ten, eight) = (Fuzzy.triangle(6, 10, 15), Fuzzy.triangle(5, 8, 9))
  expect "{ten.exceeds(eight)}" == "certainty 0.4, possibility 1"
  expect "{eight.exceeds(ten)}" == "certainty 0, possibility 0.6"
}

test "exact figures compare as usual" {
  (m, n) = (each(0..3), each(0..3))
  exceeds = Fuzzy.exactly(m).exceeds(Fuzzy.exactly(n))
  at_least = Fuzzy.exactly(m).at_least(Fuzzy.exactly(n))
  expect exceeds.certainty == Ratio(Int(m > n)) and exceeds.possibility == Ratio(Int(m > n))
  expect at_least.certainty == Ratio(Int(m >= n)) and at_least.possibility == Ratio(Int(m >= n))
}

test "ranges that only touch can tie" {
  (upper, lower) = (Fuzzy.between(5, 9), Fuzzy.between(1, 5))
  expect "{upper.exceeds(lower)}" == "certainty 0, possibility 1"
  expect "{upper.at_least(lower)}" == "certainty 1, possibility 1"
  expect "{lower.exceeds(upper)}" == "certainty 0, possibility 0"
  expect "{lower.at_least(upper)}" == "certainty 0, possibility 1"
}

test "at a sheer side, a tie makes a difference" {
  ledge = Fuzzy.nested([Cut(0, 0, 9), Cut(0.25, 0, 5), Cut(0.75, 0, 5), Cut(1, 0, 1)])
  expect "{ledge.exceeds(Fuzzy.exactly(5)).possibility}" == "0.25"
  expect "{ledge.at_least(Fuzzy.exactly(5)).possibility}" == "0.75"
  expect "{ledge.plausibility_of(5)}" == "0.75"
}

test "a triangle's plausibility rises to its peak and falls again" {
  ten = Fuzzy.triangle(6, 10, 15)
  expect "{[5, 6, 7, 10, 14, 15, 16].map(n => ten.plausibility_of(n))}"
    == "[0, 0, 0.25, 1, 0.2, 0, 0]"
}

// Checks that something holds at the levels just below `degree`, and not at those just above it.
fn expect_holds_up_to(degree: Ratio, holds_at: fn(Ratio) -> Bool fails fuzzynum.Problem) {
  expect degree.is_proportion()
  (under, above) = (degree.sub(ten_to_the(-90)), degree.add(ten_to_the(-90)))
  if under.is_proportion() { expect holds_at(under) }
  if above.is_proportion() { expect not holds_at(above) }
}

test "the degrees are the levels where the ranges stop allowing each answer" (
  first: Sample,
  second: Sample,
) {
  (a, b) = (first.fuzzy(), second.fuzzy())
  degrees = a.exceeds(b)
  expect_holds_up_to(
    degrees.possibility,
    level => b.range_at(level).low.is_below(a.range_at(level).high),
  )
  expect_holds_up_to(
    Ratio(1).sub(degrees.certainty),
    level => not b.range_at(level).high.is_below(a.range_at(level).low),
  )
  expect not degrees.possibility.is_below(degrees.certainty)

  opposite = b.at_least(a)
  expect opposite.certainty.add(degrees.possibility) == Ratio(1)
  expect opposite.possibility.add(degrees.certainty) == Ratio(1)
}

test "a figure's plausibility is the level where the ranges stop having it" (sample: Sample) {
  estimate = sample.fuzzy()
  for figure in figures_to_try(estimate) {
    expect_holds_up_to(
      estimate.plausibility_of(figure),
      level => estimate.range_at(level).has(figure),
    )
  }
}
