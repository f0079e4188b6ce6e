// Bills whose lines each have their own quantity and price, and share one wage.

import fuzzynum { Formula, Fuzzy, Range, Ratio }
import ./samples { Entry, Twelfths, Width, above_zero, over }

data Line { quantity: Fuzzy, price: Fuzzy, hours: Ratio }

data Bill { lines: List<Line>, wage: Fuzzy }

// Revenue minus cost.
fn Bill.profit(self) -> Formula {
  (revenue, cost) = @totals()
  revenue.sub(cost)
}

fn Bill.margin(self) -> Formula { @profit().div(@totals().0) }

// The revenue and the cost.
fn Bill.totals(self) -> (Formula, Formula) {
  wage = Formula.input("c", @wage)
  var revenue = Formula.exactly(0), cost = Formula.exactly(0)
  for k, line in @lines {
    quantity = Formula.input("q{k + 1}", line.quantity)
    revenue = revenue.add(quantity.mul(Formula.input("p{k + 1}", line.price)))
    cost = cost.add(quantity.mul(Formula.exactly(line.hours)).mul(wage))
  }

  (revenue, cost)
}

// Once the wage is known, the lines have nothing in common, and each uses its quantity once.
fn Bill.true_range(self, level: Ratio) -> Range {
  wages = @wage.range_at(level)
  (dear, cheap) = (@profit_at(level, wages.high), @profit_at(level, wages.low))
  Range.between(dear.low, cheap.high) else panic("a higher wage gives less")
}

fn Bill.profit_at(self, level: Ratio, wage: Ratio) -> Range {
  var total = Fuzzy.exactly(0)
  for line in @lines {
    (quantity, price) = (line.quantity.range_at(level), line.price.range_at(level))
    each_unit = Fuzzy.between(price.low, price.high).sub(Fuzzy.exactly(line.hours.mul(wage)))
    total = total.add(Fuzzy.between(quantity.low, quantity.high).mul(each_unit, steps: 1))
  }

  total.support()
}

// Its lines differ only in their hours.
fn bill_of(hours: [Ratio]) -> Bill {
  (quantity, price) = (Fuzzy.triangle(80, 100, 130), Fuzzy.triangle(11, 12, 14))
  Bill {
    lines: hours.map(each => Line { quantity, price, hours: each }),
    wage: Fuzzy.triangle(8, 10, 13),
  }
}

fn ticket_bill() -> Bill { bill_of(List.filled_by(200, k => over(k + 1, 200))) }

test "the profit on a bill of 200 lines" {
  answer = ticket_bill().profit().work_out()
  expect answer.is_tight and "{answer.estimate.support()}" == "69891.25 to 259480"
  expect "{answer.estimate.range_at(0.5)}" == "102982.5 to 194982.5"
  expect "{answer.estimate.core()}" == "139500 to 139500"
}

test "the wage is the first of that bill's swings" {
  swings = ticket_bill().profit().swings()
  expect swings.size == 401 and swings[0].name == "c" and swings[0].width == Ratio(50_250)
}

fn ranges_of(estimate: Fuzzy) -> Text {
  "{estimate.support()}, {estimate.range_at(0.5)}, {estimate.core()}"
}

test "a fifth line that's like the others leaves the margin as it was" {
  answer = bill_of(List.filled(each(4, 5), Ratio(1))).margin().work_out()
  expect ranges_of(answer.estimate) == "-2/11 to 3/7, 0 to 4/13, 1/6 to 1/6"
  expect answer.is_tight
}

test "the margin on 200 lines, of which half take half as long" {
  answer = bill_of(List.filled_by(200, k => over(1, 1 + k / 100))).margin().work_out()
  expect ranges_of(answer.estimate) == "10/231 to 89/147, 9/41 to 535/1066, 0.375 to 0.375"
  expect answer.is_tight
}

data LineRecipe { quantity: Entry, price: Entry, hours: Twelfths }

type LineRecipes = List<LineRecipe> where it.size <= 4

test "any bill is tight" (recipes: LineRecipes, copies: Width, wage: Entry) {
  lines = recipes.flat_map(recipe => List.filled_by(copies + 1, k => Line {
    quantity: above_zero(recipe.quantity),
    price: above_zero(recipe.price),
    hours: over(recipe.hours + k, 6),
  }))

  bill = Bill { lines, wage: above_zero(wage) }
  answer = bill.profit().work_out(steps: 2)
  expect answer.is_tight
  for cut in answer.estimate.cuts() {
    expect answer.estimate.range_at(cut.level) == bill.true_range(cut.level)
  }
}
