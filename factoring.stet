// Rewriting b + b * r as b * (1 + r).
//
// If r can be negative, the two uses of b pull against each other. Over many years that widens b's
// range until it passes 0, and then no slope's sign is known. With one use, there's nothing to
// widen.

part of sheet

// Returns cells that come to the same answer, and whose separate uses never give a wider range.
// They start with a new cell for 1, so each of the others is one place later.
pub fn factored(original: [Cell]) -> List<Cell> {
  var cells: List<Cell> = [:given(Range.only(Ratio(1)))]
  var use_counts = List.filled(original.size + 1, 0)
  later: List<Size> = List.filled_by(original.size, place => place + 1)
  for cell in original {
    match cell {
      :given(_) => cells.push(cell)
      :derived(rule) => {
        moved = rule.moved(later)
        for used in [moved.left, moved.right] { use_counts[used] += 1 }
        cells.push(:derived(moved))
      }
    }
  }

  one = 0
  for place in 0..cells.size {
    :derived(sum) = cells[place] else continue
    if sum.operation is not :add | :subtract { continue }
    for (base, product) in [(sum.left, sum.right), (sum.right, sum.left)] {
      // The product's cell becomes 1 + r, so nothing else may need it.
      if use_counts[product] > 1 { continue }
      rate = cells[product].multiplier_of(base) else continue
      (left, right) = if base == sum.left { (one, rate) } else { (rate, one) }
      cells[product] = :derived(Rule { operation: sum.operation, left, right })
      cells[place] =
        :derived(Rule { operation: :multiply, left: base, right: product, is_factored: true })
      break
    }
  }

  cells
}

// If this cell is a product that has the base on one side, returns the place of the other.
fn Cell.multiplier_of(self, base: Size) -> Size? {
  :derived(Rule { operation: :multiply, left, right, .. }) = self else return none
  if left == base { right } else if right == base { left } else { none }
}
