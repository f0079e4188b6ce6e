import fuzzynum { Cut, Formula, Fuzzy }

test "the README's example" {
  delay = Fuzzy.nested([Cut(0, 0, 5), Cut(0.5, 1, 2), Cut(1, 1, 1)])
  total = Fuzzy.triangle(6, 10, 15).add(delay)
  expect "{total}" == "6 to 20 at 0, 9 to 14.5 at 0.5, 11 to 11 at 1"
  expect "{total.very().range_at(0.25)}" == "9 to 14.5"
  expect "{total.exceeds(Fuzzy.exactly(10))}" == "certainty 0.25, possibility 1"
  expect total.centroid().to_fixed(1) == "12.3"
}

test "the README's quote" {
  (days, price) = (Fuzzy.triangle(6, 10, 15), Fuzzy.trapezoid(3000, 4000, 4250, 6100))
  expect "{days.centroid()} {price.centroid().to_fixed(2)}" == "31/3 4397.76"
  expect "{days.rounded(:centroid, 1, :up)} days for {price.rounded(:centroid, 100)}"
    == "11 days for 4400"
}

test "the README's bid" {
  quantity = Formula.input("quantity", Fuzzy.triangle(80, 100, 130))
  price = Formula.input("price", Fuzzy.triangle(11, 12, 14))
  unit_cost = Formula.input("unit cost", Fuzzy.triangle(8, 10, 13))
  revenue = quantity.mul(price)
  profit = revenue.sub(quantity.mul(unit_cost))
  margin = profit.div(revenue)

  answer = profit.work_out()
  expect "{answer.estimate.support()}, tight: {answer.is_tight}" == "-260 to 780, tight: true"
  expect "{margin.work_out().estimate.support()}" == "-2/11 to 3/7"
  expect "{profit.exceeds(Formula.exactly(0))}" == "certainty 0.5, possibility 1"
  swings = profit.swings().map(swing => "{swing.name} {swing.width}")
  expect swings.join(", ") == "unit cost 500, price 300, quantity 100"
}

test "a product can leave out an outcome between its levels" {
  side = Fuzzy.triangle(0, 10, 20)
  expect "{side.range_at(0.05)}" == "0.5 to 19.5"
  expect "{side.mul(side).range_at(0.05)}" == "0.5 to 380.5"
  expect "{side.mul(side, steps: 20).range_at(0.05)}" == "0.25 to 380.25"
}

test "a divisor that comes near 0 needs no more steps" {
  (one, divisor) = (Fuzzy.exactly(1), Fuzzy.triangle(0.01, 1, 2))
  quotient = one.div(divisor, steps: each(10, 1000))
  expect "{quotient.average().to_fixed(1)} {quotient.centroid().to_fixed(1)}" == "2.7 12.6"
}

test "each power of ten nearer to 0 adds about 17 levels" {
  (low, levels) = each((0.001, 51), (1e-12, 201), (1e-50, 832))
  expect Fuzzy.exactly(1).div(Fuzzy.triangle(low, 1, 2)).cuts().size == levels
}
