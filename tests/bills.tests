// Bills whose lines each have their own quantity and price, and share one wage.

import fuzzynum { Formula, Fuzzy, Problem, Range, Ratio }
import ./figures { over }
import ./model { in_order, is_tight_to }
import ./samples { Entry, Twelfths, Width, above_zero }

data Line { quantity: Fuzzy, price: Fuzzy, hours: Ratio }

data Bill { lines: List<Line>, wage: Fuzzy }

// The ways to write a profit: as revenue minus cost, as the sum of each line's revenue minus its
// cost, as the sum of each quantity times its profit on one unit, or with the wage used just once.
type Wording = by_totals | by_lines | by_units | by_hours

fn Bill.profit(self, wording: Wording = :by_totals) -> Formula {
  wage = Formula.input("c", @wage)
  match wording {
    :by_totals => @revenue().sub(@sum((quantity, _, hours) => quantity.mul(hours).mul(wage)))
    :by_lines =>
      @sum((quantity, price, hours) => price.mul(quantity).sub(wage.mul(quantity).mul(hours)))
    :by_units => @sum((quantity, price, hours) => quantity.mul(price.sub(hours.mul(wage))))
    :by_hours => @revenue().sub(wage.mul(@sum((quantity, _, hours) => quantity.mul(hours))))
  }
}

fn Bill.revenue(self) -> Formula { @sum((quantity, price, _) => quantity.mul(price)) }

fn Bill.margin(self, wording: Wording = :by_totals) -> Formula { @profit(wording).div(@revenue()) }

// Adds up what each line's quantity, price and hours come to.
fn Bill.sum(self, of_line: fn(Formula, Formula, Formula) -> Formula fails Problem) -> Formula {
  var total = Formula.exactly(0)
  for k, line in @lines {
    quantity = Formula.input("q{k + 1}", line.quantity)
    price = Formula.input("p{k + 1}", line.price)
    total = total.add(of_line(quantity, price, Formula.exactly(line.hours)))
  }

  total
}

// Once the wage is known, the lines have nothing in common, and each uses its quantity once.
fn Bill.true_range(self, level: Ratio) -> Range {
  wages = @wage.range_at(level)
  (dear, cheap) = (@profit_at(level, wages.high), @profit_at(level, wages.low))
  Range.between(dear.low, cheap.high) else panic("a higher wage gives less")
}

fn Bill.profit_at(self, level: Ratio, wage: Ratio) -> Range {
  var total = Fuzzy.exactly(0)
  for line in @lines {
    (quantity, price) = (line.quantity.range_at(level), line.price.range_at(level))
    each_unit = Fuzzy.between(price.low, price.high).sub(Fuzzy.exactly(line.hours.mul(wage)))
    total = total.add(Fuzzy.between(quantity.low, quantity.high).mul(each_unit, steps: 1))
  }

  total.support()
}

fn Bill.true_margin(self, level: Ratio) -> Range {
  Range.between(@extreme_margin(level, is_best: false), @extreme_margin(level, is_best: true))
    else panic("the worst is no better than the best")
}

// The best margin has the lowest wage and the highest prices. It sells all that it can of some
// lines, and as little as it can of those with a lower margin, so this tries each place to divide
// them. The worst is the opposite.
fn Bill.extreme_margin(self, level: Ratio, is_best: Bool) -> Ratio {
  wage = if is_best { @wage.range_at(level).low } else { @wage.range_at(level).high }
  var sales = @lines.map(line => Sale {
    quantity: line.quantity.range_at(level),
    price: if is_best { line.price.range_at(level).high } else { line.price.range_at(level).low },
    cost: line.hours.mul(wage),
  })

  sales.sort_with((a, b) => a.cost.mul(b.price).is_below(b.cost.mul(a.price)))
  if not is_best { sales.reverse() }
  margins = in_order(List.filled_by(sales.size + 1, favored => margin_on(sales, favored)))
  if is_best { margins[margins.size - 1] } else { margins[0] }
}

// A line at one level, with its price and its cost for each unit known.
data Sale { quantity: Range, price: Ratio, cost: Ratio }

// The first few sales have their highest quantity, and the rest their lowest.
fn margin_on(sales: [Sale], favored: Int) -> Ratio {
  var revenue = Ratio(0), cost = Ratio(0)
  for k, sale in sales {
    quantity = if k < favored { sale.quantity.high } else { sale.quantity.low }
    revenue = revenue.add(quantity.mul(sale.price))
    cost = cost.add(quantity.mul(sale.cost))
  }

  revenue.sub(cost).div(revenue) else panic("revenue is above 0")
}

// Its lines differ only in their hours.
fn bill_of(hours: [Ratio]) -> Bill {
  (quantity, price) = (Fuzzy.triangle(80, 100, 130), Fuzzy.triangle(11, 12, 14))
  Bill {
    lines: hours.map(each => Line { quantity, price, hours: each }),
    wage: Fuzzy.triangle(8, 10, 13),
  }
}

fn long_bill() -> Bill { bill_of(List.filled_by(200, k => over(k + 1, 200))) }

test "the profit on a bill of 200 lines" {
  answer = long_bill().profit().work_out()
  expect answer.is_tight and "{answer.estimate.support()}" == "69891.25 to 259480"
  expect "{answer.estimate.range_at(0.5)}" == "102982.5 to 194982.5"
  expect "{answer.estimate.core()}" == "139500 to 139500"
}

test "the wage is the first of that bill's swings" {
  swings = long_bill().profit().swings()
  expect swings.size == 401 and swings[0].name == "c" and swings[0].width == Ratio(50_250)
}

test "a profit less a tax on revenue is tight, though each price is used twice" {
  bill = bill_of(List.filled(5, Ratio(1)))
  answer = bill.profit(:by_units).sub(bill.revenue().mul(Formula.exactly(0.75))).work_out()
  expect answer.is_tight and "{answer.estimate.support()}" == "-6662.5 to -1800"
}

fn ranges_of(estimate: Fuzzy) -> Text {
  "{estimate.support()}, {estimate.range_at(0.5)}, {estimate.core()}"
}

test "a fifth line that's like the others leaves the margin as it was" {
  answer = bill_of(List.filled(each(4, 5), Ratio(1))).margin().work_out()
  expect ranges_of(answer.estimate) == "-2/11 to 3/7, 0 to 4/13, 1/6 to 1/6"
  expect answer.is_tight
}

test "that margin is still tight as a percentage, turned round, or against a target" {
  bill = bill_of(List.filled(5, Ratio(1)))
  (margin, hundred) = (bill.margin(), Formula.exactly(100))
  (formula, widest) = each(
    (hundred.mul(margin), "-200/11 to 300/7"),
    (hundred.sub(hundred.mul(margin)), "400/7 to 1300/11"),
    (bill.profit().div(bill.revenue().neg()), "-3/7 to 2/11"),
  )
  answer = formula.work_out()
  expect answer.is_tight and "{answer.estimate.support()}" == widest
  expect "{margin.exceeds(Formula.exactly(0))}" == "certainty 0.5, possibility 1"
}

test "the margin on 200 lines, of which half take half as long" {
  answer = bill_of(List.filled_by(200, k => over(1, 1 + k / 100))).margin().work_out()
  expect ranges_of(answer.estimate) == "10/231 to 89/147, 9/41 to 535/1066, 0.375 to 0.375"
  expect answer.is_tight
}

data LineRecipe { quantity: Entry, price: Entry, hours: Twelfths }

type LineRecipes = List<LineRecipe> where it.size <= 4

fn bill_from(recipes: [LineRecipe], copies: Width, wage: Entry) -> Bill {
  lines = recipes.flat_map(recipe => List.filled_by(copies + 1, k => Line {
    quantity: above_zero(recipe.quantity),
    price: above_zero(recipe.price),
    hours: over(recipe.hours + k, 6),
  }))

  Bill { lines, wage: above_zero(wage) }
}

test "any bill is tight" (recipes: LineRecipes, copies: Width, wage: Entry, wording: Wording) {
  bill = bill_from(recipes, copies, wage)
  answer = bill.profit(wording).work_out(steps: 2)
  expect answer.is_tight and bill.profit(wording).swings().all(swing => swing.is_tight)
  for cut in answer.estimate.cuts() {
    expect answer.estimate.range_at(cut.level) == bill.true_range(cut.level)
  }
}

fn Bill.has_tight_margin(self, wording: Wording) -> Bool {
  answer = @margin(wording).work_out(steps: 2)
  not Ratio(1).is_below(answer.estimate.support().high)
    and answer.is_tight
    and @margin(wording).swings().all(swing => swing.is_tight)
    and is_tight_to(answer.estimate, level => @true_margin(level))
}

// A huge entry runs from a half to 10^25 or more, which takes hundreds of levels.
type ModestLine = LineRecipe where it.quantity.unit is not :huge and it.price.unit is not :huge

test "any bill's margin is tight" (
  recipes: [ModestLine; 2],
  copies: Width,
  wage: Entry,
  wording: Wording,
) {
  expect bill_from([recipes[0], recipes[1]], copies, wage).has_tight_margin(wording)
}

test "and so is one on huge quantities or prices" {
  (huge, modest) = (Fuzzy.triangle(0.5, 1e25, 3e25), Fuzzy.triangle(11, 12, 14))
  (quantity, price) = each((huge, modest), (modest, huge), (huge, huge))
  lines = List.filled_by(5, k => Line { quantity, price, hours: over(k, 2) })
  expect Bill { lines, wage: modest }.has_tight_margin(each(Wording.by_totals, Wording.by_units))
}
