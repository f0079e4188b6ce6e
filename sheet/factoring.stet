// Rewriting b + b * r as b * (1 + r).
//
// If r can be negative, the two uses of b pull against each other. Over many years that widens b's
// range until it passes 0, and then no slope's sign is known. With one use, there's nothing to
// widen.

part of sheet

// A cell's rule, and a range that's already known to hold its outcomes.
data Draft { rule: Rule?, known: Range? }

// Returns a sheet with the same outcomes, whose ranges are no wider at any level. It starts with a
// new cell for 1, so each of the others is one place later.
pub fn Sheet.factored(self) -> Sheet {
  later: List<Size> = List.filled_by(@rules.size, place => place + 1)
  var drafts: List<Draft> = [Draft { rule: none, known: Range.only(Ratio(1)) }]
  for place, each in @rules {
    drafts.push(Draft { rule: each.map(rule => rule.moved(later)), known: @ranges[place] })
  }

  factor(edit drafts)
  var sheet = Sheet { rules: [], ranges: [], has_cleared_divisor: @has_cleared_divisor }
  for draft in drafts {
    if draft.rule is some(rule) {
      if sheet.divides_by_zero(rule) { panic("each divisor keeps its known range") }
      sheet.push(rule, rule.apply(sheet.ranges))
      if draft.known is some(known) { sheet.narrow(sheet.ranges.size - 1, known) }
    } else {
      sheet.push(none, draft.known else panic("a given cell keeps its range"))
    }
  }

  sheet
}

// The first draft is the cell for 1.
fn factor(edit drafts: List<Draft>) {
  var use_counts = List.filled(drafts.size, 0)
  for draft in drafts {
    rule = draft.rule else continue
    for used in [rule.left, rule.right] { use_counts[used] += 1 }
  }

  for place in 0..drafts.size {
    sum = drafts[place].rule else continue
    if sum.operation is not :add | :subtract { continue }
    for (base, product) in [(sum.left, sum.right), (sum.right, sum.left)] {
      // The product's cell becomes 1 + r, so nothing else may need it.
      if use_counts[product] > 1 { continue }
      rate = drafts[product].rule?.multiplier_of(base) else continue
      (left, right) = if base == sum.left { (0, rate) } else { (rate, 0) }
      drafts[product] = Draft { rule: Rule { operation: sum.operation, left, right }, known: none }
      drafts[place].rule = Rule {
        operation: :multiply,
        left: base,
        right: product,
        is_factored: true,
      }

      break
    }
  }
}

// If this is a product that has the base on one side, returns the place of the other.
fn Rule.multiplier_of(self, base: Size) -> Size? {
  if @operation is not :multiply { return none }
  if @left == base { @right } else if @right == base { @left } else { none }
}
