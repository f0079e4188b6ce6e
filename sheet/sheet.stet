// A formula at one level, laid out like a column of a spreadsheet. Each cell is either given or
// derived from two earlier ones, and the last is the answer.

import ../problem { Problem }
import ../range { Operation, Range }
import ../ratio { Ratio }

part factoring, isolating, curvature
part search/search, search/settling, search/pinning, search/slopes
part search/quotients, search/trials, search/powers, search/halving

// Every sheet starts with a cell for 1, so that factoring can use it and move no other. Nothing
// else uses that cell.
const place_of_one: Size = 0

// How a cell is derived from the cells at two earlier places.
pub data Rule { operation: Operation, left: Size, right: Size }

// A given cell has no rule. The range holds all that the cell can come to when each given cell
// takes one figure from its own.
data Cell { rule: Rule?, range: Range }

// A rough sheet rounds long fractions outward as it goes, so it's quick, but never exact.
pub type Sheet { cells: List<Cell>, is_rough: Bool }
  claim are_sound(@cells)

pub fn Sheet.new() -> Sheet {
  Sheet { cells: [Cell { rule: none, range: Range.only(Ratio(1)) }], is_rough: false }
}

// Returns the new cell's place.
pub fn Sheet.add_given(edit self, take range: Range) -> Size { @push(Cell { rule: none, range }) }

// Returns the new cell's place. If its divisor's range has 0, that may only be because each use of
// a cell was left to vary separately, so the divisor is searched and narrowed. This fails if that
// doesn't clear it of 0.
pub fn Sheet.add_derived(edit self, rule: Rule) -> Size fails Problem {
  if @divides_by_zero(rule) {
    span = @part_for(rule.right).span(:thorough)
    self = @narrowed([(rule.right, span.range)])
  }

  @add_plainly(rule) else fail :divisor_may_be_zero
}

// The same, with no search. Returns none if the divisor's range has 0.
fn Sheet.add_plainly(edit self, rule: Rule) -> Size? {
  if @divides_by_zero(rule) { return none }
  @push(Cell { rule, range: @range_by(rule) })
}

fn Sheet.push(edit self, take cell: Cell) -> Size {
  require if cell.rule is some(rule) { rule.is_before(@cells.size) }
  proved require if cell.rule is some(rule) { rule.is_safe_in(@cells) }

  @cells.push(cell)
  @cells.size - 1
}

pub fn Sheet.divides_by_zero(self, rule: Rule) -> Bool {
  rule.operation is :divide and @cells[rule.right].range.has(Ratio(0))
}

// Returns the sheet with each use of a cell varying separately, or none if that puts 0 in a
// divisor. It's the same sheet, unless a divisor had to be cleared of 0.
pub fn Sheet.separately(self) -> Sheet? {
  var sheet = Sheet { cells: [], is_rough: @is_rough }
  for cell in @cells {
    _ = if cell.rule is some(rule) { try sheet.add_plainly(rule) } else { sheet.push(cell) }
  }

  sheet
}

// Returns a sheet whose answer is this cell, with just the cells that it comes from.
fn Sheet.part_for(self, last: Size) -> Sheet {
  var is_used = List.filled(last + 1, false)
  is_used[place_of_one] = true
  is_used[last] = true
  for place in reverse 0..last + 1 {
    invariant every k in place..=last {
      if is_used[k] and @cells[k].rule is some(rule) { is_used[rule.right] }
    }

    if is_used[place] and @cells[place].rule is some(rule) {
      is_used[rule.left] = true
      is_used[rule.right] = true
    }
  }

  var part = Sheet { cells: [], is_rough: @is_rough }, places = List<Size>()
  for place in 0..=last {
    invariant places.size == place
    invariant every k in 0..place {
      if is_used[k] {
        places[k] < part.cells.size and part.cells[places[k]].range == @cells[k].range
      }
    }

    places.push(part.cells.size)
    if is_used[place] {
      cell = @cells[place]
      _ = part.push(Cell { rule: cell.rule.map(rule => rule.moved(places)), range: cell.range })
    }
  }

  part
}

fn Rule.is_before(self, place: Int) -> Bool { @left < place and @right < place }

// Returns the rule for when each cell has moved to the place that's listed at its old one.
pub fn Rule.moved(self, places: [Size]) -> Rule {
  Rule { ..self, left: places[@left], right: places[@right] }
}

// Returns what the rule's two sides come to, if they vary separately.
fn Sheet.range_by(self, rule: Rule) -> Range {
  proved require rule.is_safe_in(@cells)

  @cells[rule.left].range.apply(rule.operation, @cells[rule.right].range)
}

pub fn Sheet.answer(self) -> Range { @cells[@cells.size - 1].range }

// Returns the sheet with some cells narrowed to these ranges, and the later ones worked out again.
// No cell gets any wider, so a divisor that's clear of 0 stays so.
pub fn Sheet.narrowed(take self, changes: [(Size, Range)]) -> Sheet {
  var first = @cells.size
  for (place, narrower) in changes {
    @narrow(place, narrower)
    first = min(first, place)
  }

  @work_out_from(first)
  self
}

fn Sheet.work_out_from(edit self, first: Size) {
  for place in first..@cells.size {
    if @live_rule(place) is some(rule) { @narrow(place, @kept(@range_by(rule))) }
  }
}

fn Sheet.fixed(self, place: Size, figure: Ratio) -> Sheet {
  (copy self).narrowed([(place, Range.only(figure))])
}

fn Sheet.narrow(edit self, place: Size, narrower: Range) {
  @cells[place].range =
    @cells[place].range.overlap(narrower) else panic("both hold the cell's outcomes")
}

fn Sheet.rough(self) -> Sheet {
  cells = List.filled_by(@cells.size, place => {
    Cell { rule: @live_rule(place), range: @cells[place].range.rough() }
  })

  Sheet { cells, is_rough: true }
}

// Returns a range that has been worked out, as this sheet would keep it.
fn Sheet.kept(self, take range: Range) -> Range {
  if @is_rough { range.rough() } else { range }
}

// Returns none for a given cell, and for one that can only be one figure, whatever it comes from.
fn Sheet.live_rule(self, place: Size) -> Rule? {
  if @varies(place) { @cells[place].rule } else { none }
}

fn Sheet.varies(self, place: Size) -> Bool { not @cells[place].range.is_single() }

// Returns the given cells that can be more than one figure.
fn Sheet.varying_places(self) -> List<Size> {
  var places = List<Size>()
  for place, cell in @cells {
    if cell.rule is none and @varies(place) { places.push(place) }
  }

  places
}

// The terms that claims use.

// Each rule uses earlier cells, and is safe.
spec fn are_sound(cells: [Cell]) -> Bool {
  every place, cell in cells {
    if cell.rule is some(rule) { rule.is_before(place) and rule.is_safe_in(cells) }
  }
}

// It doesn't divide by a range that has 0.
spec fn Rule.is_safe_in(self, cells: [Cell]) -> Bool {
  @operation is not :divide or (@right < cells.size and not cells[@right].range.holds_zero())
}
