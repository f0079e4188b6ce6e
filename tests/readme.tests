import fuzzynum { Cut, Formula, Fuzzy }
import ./figures { to_cents }
import ./inputs { c, exact, p, triangle }

test "the README's example" {
  delay = Fuzzy.nested([Cut(0, 0, 5), Cut(0.5, 1, 2), Cut(1, 1, 1)])
  total = Fuzzy.triangle(6, 10, 15).add(delay)
  expect "{total}" == "6 to 20 at 0, 9 to 14.5 at 0.5, 11 to 11 at 1"
  expect "{total.very().range_at(0.25)}" == "9 to 14.5"
  expect "{total.exceeds(Fuzzy.exactly(10))}" == "certainty 0.25, possibility 1"
  expect total.centroid().to_fixed(1) == "12.3"
}

test "the README's quote" {
  (days, price) = (Fuzzy.triangle(6, 10, 15), Fuzzy.trapezoid(3000, 4000, 4250, 6100))
  expect "{days.centroid()} {price.centroid().to_fixed(2)}" == "31/3 4397.76"
  expect "{days.rounded(:centroid, 1, :up)} days for {price.rounded(:centroid, 100)}"
    == "11 days for 4400"
}

test "the README's bid" {
  quantity = Formula.input("quantity", Fuzzy.triangle(80, 100, 130))
  price = Formula.input("price", Fuzzy.triangle(11, 12, 14))
  unit_cost = Formula.input("unit cost", Fuzzy.triangle(8, 10, 13))
  revenue = quantity.mul(price)
  profit = revenue.sub(quantity.mul(unit_cost))
  margin = profit.div(revenue)

  answer = profit.work_out()
  expect "{answer.estimate.support()}, tight: {answer.is_tight}" == "-260 to 780, tight: true"
  expect "{margin.work_out().estimate.support()}" == "-2/11 to 3/7"
  expect "{profit.exceeds(Formula.exactly(0))}" == "certainty 0.5, possibility 1"
  swings = profit.swings().map(swing => "{swing.name} {swing.width}")
  expect swings.join(", ") == "unit cost 500, price 300, quantity 100"
}

test "a product can leave out an outcome between its levels" {
  side = Fuzzy.triangle(0, 10, 20)
  expect "{side.range_at(0.05)}" == "0.5 to 19.5"
  expect "{side.mul(side).range_at(0.05)}" == "0.5 to 380.5"
  expect "{side.mul(side, steps: 20).range_at(0.05)}" == "0.25 to 380.25"
}

test "a divisor that comes near 0 needs no more steps" {
  (one, divisor) = (Fuzzy.exactly(1), Fuzzy.triangle(0.01, 1, 2))
  quotient = one.div(divisor, steps: each(10, 1000))
  expect "{quotient.average().to_fixed(1)} {quotient.centroid().to_fixed(1)}" == "2.7 12.6"
}

test "each power of ten nearer to 0 adds about 17 levels" {
  (low, levels) = each((0.001, 51), (1e-12, 201), (1e-50, 832))
  expect Fuzzy.exactly(1).div(Fuzzy.triangle(low, 1, 2)).cuts().size == levels
}

test "a long chain drifts, unless it has more steps" {
  (steps, reach) = each((10, "3155"), (20, "3023"))
  factor = Fuzzy.triangle(0.5, 1, 2)
  var product = Fuzzy.exactly(1)
  for _ in 0..12 { product = product.mul(factor, steps) }
  expect product.range_at(0.05).high.to_fixed(0) == reach
}

test "savings come out as a debt if the division is last" {
  percent = triangle("percent", -5.0, 5.0, 12.0)
  var divided_last = exact(1000), divided_first = exact(1000)
  for _ in 0..30 {
    divided_last = divided_last.add(divided_last.mul(percent).div(exact(100)))
    divided_first = divided_first.add(divided_first.mul(percent.div(exact(100))))
  }

  (loose, tight) = (divided_last.work_out(), divided_first.work_out())
  expect not loose.is_tight and to_cents(loose.estimate.support()) == "-11066.63 to 29959.92"
  expect tight.is_tight and to_cents(tight.estimate.support()) == "214.64 to 29959.92"
}

test "a loan's payment is tight as the loan over a present value" {
  set_time_limit(120s)
  growth = exact(1).add(triangle("i", 0.003, 0.004, 0.005))
  var discount = exact(1), present_value = exact(0)
  for _ in 0..360 {
    discount = discount.mul(growth)
    present_value = present_value.add(exact(1).div(discount))
  }

  answer = exact(200_000).div(present_value).work_out()
  expect answer.is_tight and to_cents(answer.estimate.support()) == "909.29 to 1199.10"
}

test "a square that's an input of its own can be in a divisor" {
  formula = exact(1).div(triangle("square", 0.0, 0.0, 4.0).add(exact(1)))
  expect "{formula.work_out().estimate.support()}" == "0.2 to 1"
}

test "two margins compare loosely, and their dividends exactly" {
  (gain, less) = (p().sub(c()), p().sub(c()).sub(Formula.exactly(0.1)))
  expect gain.div(p()).exceeds(less.div(p())).certainty.to_fixed(3) == "0.028"
  expect not gain.div(p()).sub(less.div(p())).work_out().is_tight
  expect "{gain.exceeds(less)}" == "certainty 1, possibility 1"
}
