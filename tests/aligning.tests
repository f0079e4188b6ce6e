import fuzzynum { Cut, Fuzzy }
import ./figures { over }
import ./samples { Sample }

test "each estimate gains the other's levels" {
  a = Fuzzy.nested([Cut(0, 0, 8), Cut(0.5, 2, 4), Cut(1, 3, 3)])
  b = Fuzzy.nested([Cut(0, 10, 20), Cut(0.25, 12, 18), Cut(1, 15, 15)])
  (first, second) = a.aligned_with(b)
  expect "{first}" == "0 to 8 at 0, 1 to 6 at 0.25, 2 to 4 at 0.5, 3 to 3 at 1"
  expect "{second}" == "10 to 20 at 0, 12 to 18 at 0.25, 13 to 17 at 0.5, 15 to 15 at 1"
}

test "aligning changes no range at any level" (a: Sample, b: Sample) {
  (before_first, before_second) = (a.fuzzy(), b.fuzzy())
  (first, second) = before_first.aligned_with(before_second)
  for n in 0..=24 {
    expect first.range_at(over(n, 24)) == before_first.range_at(over(n, 24))
    expect second.range_at(over(n, 24)) == before_second.range_at(over(n, 24))
  }
}

test "estimates are the same if their ranges are, whichever levels they keep" {
  ten = Fuzzy.triangle(6, 10, 15)
  expect ten.is_same_as(Fuzzy.nested([Cut(0, 6, 15), Cut(0.5, 8, 12.5), Cut(1, 10, 10)]))
  expect not ten.is_same_as(Fuzzy.nested([Cut(0, 6, 15), Cut(0.5, 8, 12), Cut(1, 10, 10)]))
}

test "moving any one end at any level makes a different estimate" {
  cuts: List<Cut> = [Cut(0, 0, 20), Cut(0.5, 4, 16), Cut(1, 8, 12)]
  var moved = copy cuts
  edit cut = moved[each(0..3)]
  nudge = each(over(-1, 1000), over(1, 1000))
  if each(true, false) { cut.low = cut.low.add(nudge) } else { cut.high = cut.high.add(nudge) }
  (a, b) = (Fuzzy.nested(cuts), Fuzzy.nested(moved))
  expect not a.is_same_as(b) and not b.is_same_as(a)
}

test "the same ranges at other levels make a different estimate" {
  a = Fuzzy.nested([Cut(0, 0, 20), Cut(0.5, 4, 16), Cut(1, 8, 12)])
  expect not a.is_same_as(Fuzzy.nested([Cut(0, 0, 20), Cut(0.6, 4, 16), Cut(1, 8, 12)]))
}
