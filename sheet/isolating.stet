// A short sheet that shows what one input does, when every other is fixed.

part of sheet

// A cell of the long sheet is a fixed amount more than the one at `base`, which is at `place` in
// the short sheet.
data Shifted { base: Size, place: Size }

// Each cell of this sheet has to be one figure. Returns the cells of a sheet in which one given
// cell has this range instead, and whose answer is as wide as this one's would then be.
//
// Cells that don't come from it are taken as they stand, and a run of sums with those is added up
// at once. So one line of a long bill gives just a few cells.
pub fn Sheet.cells_from(self, first: Size, take range: Range) -> List<Cell> {
  var cells: List<Cell> = [:given(range)]
  var shifted = List<Shifted?>.filled(@rules.size, none)
  shifted[first] = Shifted { base: first, place: 0 }
  for place in first + 1..@rules.size {
    rule = @rules[place] else continue
    shifted[place] = match (shifted[rule.left], rule.operation, shifted[rule.right]) {
      (none, _, none) => none
      (some(side), :add | :subtract, none) | (none, :add, some(side)) => side
      else => {
        left = @add_side(edit cells, edit shifted, rule.left)
        right = @add_side(edit cells, edit shifted, rule.right)
        Shifted { base: place, place: add_cell(edit cells, :derived(Rule { ..rule, left, right })) }
      }
    }
  }

  cells
}

// Returns the place in the short sheet of a cell that's equal to this one, and adds that if need
// be.
fn Sheet.add_side(self, edit cells: List<Cell>, edit shifted: List<Shifted?>, side: Size) -> Size {
  known = shifted[side] else return add_cell(edit cells, :given(@ranges[side]))
  if known.base == side { return known.place }
  amount = add_cell(edit cells, :given(@ranges[side].apply(:subtract, @ranges[known.base])))
  place = add_cell(edit cells, :derived(Rule { operation: :add, left: known.place, right: amount }))
  shifted[side] = Shifted { base: side, place }
  place
}

// Returns the cell's place.
fn add_cell(edit cells: List<Cell>, take cell: Cell) -> Size {
  cells.push(cell)
  cells.size - 1
}
