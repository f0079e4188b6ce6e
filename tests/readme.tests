import fuzzynum { Cut, Fuzzy }

test "the README's example" {
  delay = Fuzzy.nested([Cut(0, 0, 5), Cut(0.5, 1, 2), Cut(1, 1, 1)])
  total = Fuzzy.triangle(6, 10, 15).add(delay)
  expect "{total}" == "6 to 20 at 0, 9 to 14.5 at 0.5, 11 to 11 at 1"
  expect "{total.very().range_at(0.25)}" == "9 to 14.5"
  expect "{total.exceeds(Fuzzy.exactly(10))}" == "certainty 0.25, possibility 1"
  expect total.centroid().to_fixed(1) == "12.3"
}
