import fuzzynum { Fuzzy, Ratio }
import ./figures { over }
import ./samples { Sample, corners }

fn figures(estimate: Fuzzy) -> List<Ratio> {
  [estimate.most_plausible(), estimate.average(), estimate.centroid()]
}

expect "{figures(Fuzzy.triangle(6, 10, 15))}" == "[10, 10.25, 31/3]"
expect "{figures(Fuzzy.trapezoid(0, 0, 3, 6))}" == "[1.5, 2.25, 7/3]"
expect "{figures(Fuzzy.between(2, 5))}" == "[3.5, 3.5, 3.5]"
expect "{figures(Fuzzy.exactly(-7))}" == "[-7, -7, -7]"

test "no figure is one that the estimate rules out" (sample: Sample) {
  estimate = sample.fuzzy()
  for figure in figures(estimate) { expect estimate.plausibility_of(figure).sign() > 0 }
}

test "extra levels change no figure" (a: Sample, b: Sample) {
  expect figures(a.fuzzy().aligned_with(b.fuzzy()).0) == figures(a.fuzzy())
}

test "averages add up" (a: Sample, b: Sample) {
  expect a.fuzzy().add(b.fuzzy()).average() == a.fuzzy().average().add(b.fuzzy().average())
}

// The package adds up level by level, and this goes along the figures instead. The curve is
// straight between two corners, so three points inside each piece give its exact area and moment.
test "the centroid balances the area under the curve" (sample: Sample) {
  estimate = sample.fuzzy()
  at = corners(estimate)
  var area = Ratio(0), moment = Ratio(0)
  for i in 1..at.size {
    width = at[i].sub(at[i - 1])
    for (quarter, weight) in [(1, 2), (2, -1), (3, 2)] {
      figure = at[i - 1].add(width.mul(over(quarter, 4)))
      share = estimate.plausibility_of(figure).mul(width).mul(over(weight, 3))
      area = area.add(share)
      moment = moment.add(share.mul(figure))
    }
  }

  expect estimate.centroid() == (moment.div(area) else at[0])
}
