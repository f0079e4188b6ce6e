// What the powers of one given cell say about how the answer can move with it.

part of sheet

// Up to this power of the cell, a sheet whose uses of it all cancel is found to be constant.
const max_flat_degree = 32

// Whether each cell is a quotient of polynomials in this given cell x, with no higher power than
// this. With just the first, it's (a * x + b) / (c * x + d). Since no divisor is 0, the answer then
// never turns as x rises, though other cells may decide which way it goes.
fn Sheet.has_degree_within(self, given: Size, highest: Int) -> Bool {
  // The highest powers of x above and below each cell's fraction line.
  var degrees = List.filled(@rules.size, (0, 0))
  degrees[given] = (1, 0)
  for place in given + 1..@rules.size {
    rule = @live_rule(place) else continue
    (left_top, left_bottom) = degrees[rule.left]
    (right_top, right_bottom) = degrees[rule.right]
    (top, bottom) = match rule.operation {
      :add | :subtract =>
        (max(left_top + right_bottom, right_top + left_bottom), left_bottom + right_bottom)
      :multiply => (left_top + right_top, left_bottom + right_bottom)
      :divide => (left_top + right_bottom, left_bottom + right_top)
    }

    if top > highest or bottom > highest { return false }
    degrees[place] = (top, bottom)
  }

  true
}

// A quotient of polynomials that has one outcome at more figures than its degree has it everywhere.
fn Sheet.is_flat_in(self, given: Size) -> Bool {
  if not @has_degree_within(given, max_flat_degree) { return false }
  range = @ranges[given]
  outcome = @fixed(given, range.low).answer()
  var figure = range.high
  for _ in 0..max_flat_degree {
    if @fixed(given, figure).answer() != outcome { return false }
    figure = range.low.halfway_to(figure)
  }

  true
}
