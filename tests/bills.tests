// Bills whose lines each have their own quantity and price, and share one wage.

import fuzzynum { Formula, Fuzzy, Range, Ratio }
import ./samples { Entry, Twelfths, Width, above_zero, over }

data Line { quantity: Fuzzy, price: Fuzzy, hours: Ratio }

data Bill { lines: List<Line>, wage: Fuzzy }

// Revenue minus cost.
fn Bill.profit(self) -> Formula {
  wage = Formula.input("c", @wage)
  var revenue = Formula.exactly(0), cost = Formula.exactly(0)
  for k, line in @lines {
    quantity = Formula.input("q{k + 1}", line.quantity)
    revenue = revenue.add(quantity.mul(Formula.input("p{k + 1}", line.price)))
    cost = cost.add(quantity.mul(Formula.exactly(line.hours)).mul(wage))
  }

  revenue.sub(cost)
}

// Once the wage is known, the lines have nothing in common, and each uses its quantity once.
fn Bill.true_range(self, level: Ratio) -> Range {
  wages = @wage.range_at(level)
  (dear, cheap) = (@profit_at(level, wages.high), @profit_at(level, wages.low))
  Range.between(dear.low, cheap.high) else panic("a higher wage gives less")
}

fn Bill.profit_at(self, level: Ratio, wage: Ratio) -> Range {
  var total = Fuzzy.exactly(0)
  for line in @lines {
    (quantity, price) = (line.quantity.range_at(level), line.price.range_at(level))
    each_unit = Fuzzy.between(price.low, price.high).sub(Fuzzy.exactly(line.hours.mul(wage)))
    total = total.add(Fuzzy.between(quantity.low, quantity.high).mul(each_unit, steps: 1))
  }

  total.support()
}

fn ticket_bill() -> Bill {
  (quantity, price) = (Fuzzy.triangle(80, 100, 130), Fuzzy.triangle(11, 12, 14))
  Bill {
    lines: List.filled_by(200, k => Line { quantity, price, hours: over(k + 1, 200) }),
    wage: Fuzzy.triangle(8, 10, 13),
  }
}

test "the profit on a bill of 200 lines" {
  answer = ticket_bill().profit().work_out()
  expect answer.is_tight and "{answer.estimate.support()}" == "69891.25 to 259480"
  expect "{answer.estimate.range_at(0.5)}" == "102982.5 to 194982.5"
  expect "{answer.estimate.core()}" == "139500 to 139500"
}

test "the wage is the first of that bill's swings" {
  swings = ticket_bill().profit().swings()
  expect swings.size == 401 and swings[0].name == "c" and swings[0].width == Ratio(50_250)
}

data LineRecipe { quantity: Entry, price: Entry, hours: Twelfths }

type LineRecipes = List<LineRecipe> where it.size <= 4

test "any bill is tight" (recipes: LineRecipes, copies: Width, wage: Entry) {
  lines = recipes.flat_map(recipe => List.filled_by(copies + 1, k => Line {
    quantity: above_zero(recipe.quantity),
    price: above_zero(recipe.price),
    hours: over(recipe.hours + k, 6),
  }))

  bill = Bill { lines, wage: above_zero(wage) }
  answer = bill.profit().work_out(steps: 2)
  expect answer.is_tight
  for cut in answer.estimate.cuts() {
    expect answer.estimate.range_at(cut.level) == bill.true_range(cut.level)
  }
}
