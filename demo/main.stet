// Prices a kitchen refit from vague figures, and asks whether it will go over the budget.

import fuzzynum { Cut, Fuzzy, Ratio }

// Draws the ranges at five levels, with the most plausible on top. A column stands for 250.
fn draw(cost: Fuzzy) {
  for level in [1.0, 0.75, 0.5, 0.25, 0.0] {
    range = cost.range_at(level)
    var bar = ""
    for column in 20..=60 {
      bar.add(if range.has(Ratio(column * 250)) { "#" } else { "." })
    }

    Console.print("  {level.to_fixed(2)} {bar} {range.low.to_fixed(0)} to {range.high.to_fixed(0)}")
  }
}

fn report(title: Str, cost: Fuzzy, budget: Fuzzy) {
  Console.print(title)
  draw(cost)
  over = cost.exceeds(budget)
  Console.print("  As one figure: {cost.centroid().to_fixed(0)}")
  Console.print(
    "  Over budget: possibility {over.possibility.to_fixed(2)}, certainty {over.certainty.to_fixed(2)}"
  )
}

fn main() {
  days = Fuzzy.triangle(6, 10, 15)
  day_rate = Fuzzy.trapezoid(400, 450, 500, 600)
  materials = Fuzzy.nested([Cut(0, 3000, 6000), Cut(0.6, 3800, 4500), Cut(1, 4000, 4200)])
  budget = Fuzzy.around(11_000, 500)

  cost = days.mul(day_rate).add(materials)
  report("The cost, as estimated", cost, budget)
  report("Very close to that", cost.very(), budget)
  report("Roughly that", cost.roughly(), budget)
}
