// A short sheet that shows what one input does, when every other is fixed.

part of sheet

// A cell of the long sheet is a fixed amount more than the one at `base`, which is at `place` in
// the short sheet.
data Shifted { base: Size, place: Size }

// Each cell of this sheet has to be one figure. Returns a sheet in which one given cell has this
// range instead, and whose answer is as wide as this one's would then be. This fails if a divisor
// in that can't be shown to stay clear of 0.
//
// Cells that don't come from it are taken as they stand, and a run of sums with those is added up
// at once. So one line of a long bill gives just a few cells.
pub fn Sheet.isolated(self, first: Size, take range: Range) -> Sheet fails Problem {
  var short = Sheet()
  var shifted = List<Shifted?>.filled(@rules.size, none)
  shifted[first] = Shifted { base: first, place: short.add_given(range) }
  for place in first + 1..@rules.size {
    rule = @rules[place] else continue
    shifted[place] = match (shifted[rule.left], rule.operation, shifted[rule.right]) {
      (none, _, none) => none
      (some(side), :add | :subtract, none) | (none, :add, some(side)) => side
      else => {
        left = @add_side(edit short, edit shifted, rule.left)
        right = @add_side(edit short, edit shifted, rule.right)
        Shifted { base: place, place: short.add_derived(Rule { ..rule, left, right }) }
      }
    }
  }

  short
}

// Returns the place in the short sheet of a cell that's equal to this one, and adds that if need
// be.
fn Sheet.add_side(self, edit short: Sheet, edit shifted: List<Shifted?>, side: Size) -> Size {
  known = shifted[side] else return short.add_given(@ranges[side])
  if known.base == side { return known.place }
  amount = short.add_given(@ranges[side].apply(:subtract, @ranges[known.base]))
  place = short.add_derived(Rule { operation: :add, left: known.place, right: amount })
  shifted[side] = Shifted { base: side, place }
  place
}
