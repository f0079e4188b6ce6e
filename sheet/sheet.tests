// These sheets are small and their figures plain, so many more of them are tried than formulas are.

import ../tests/figures { over, part_way }

type Figure = Int where -6 <= it <= 6
type Reach = Int where 0 <= it <= 4
type Pick = Int where 0 <= it <= 7

// A given cell narrows to its peak, from this far out on each side.
data Given { peak: Figure, left: Reach, right: Reach }

// Each side is picked by counting back from the last cell.
data Move { operation: Operation, left: Pick, right: Pick }

type Moves = List<Move> where 1 <= it.size <= 6

fn Given.range(self, unit: Ratio) -> Range {
  (low, high) =
    (Ratio(@peak).sub(unit.mul(Ratio(@left))), Ratio(@peak).add(unit.mul(Ratio(@right))))
  Range.between(low, high) else panic("they're in order")
}

// The given cells come right after the one for 1.
const first_given: Size = place_of_one + 1

// Returns none if it's refused.
fn sheet_of(ranges: [Range], moves: [Move]) -> Sheet? {
  var sheet = Sheet()
  var places = ranges.map(range => sheet.add_given(range))
  for move in moves {
    left = places[places.size - 1 - move.left % places.size]
    right = places[places.size - 1 - move.right % places.size]
    rule = Rule { operation: move.operation, left, right }
    places.push(sheet.add_derived(rule) catch :divisor_may_be_zero { return none })
  }

  sheet
}

fn outcome_of(figures: [Ratio], moves: [Move]) -> Ratio {
  sheet = sheet_of(figures.map(figure => Range.only(figure)), moves) else panic("a divisor is 0")
  sheet.answer().low
}

// Each way to choose a figure from each range, when it's divided into equal parts.
fn choices(ranges: [Range], parts: Int) -> List<List<Ratio>> {
  var found: List<List<Ratio>> = [[]]
  for range in ranges {
    figures = List.filled_by(parts + 1, n => part_way(range.low, range.high, over(n, parts)))
    found = found.flat_map(chosen => figures.map(figure => chosen + [figure]))
  }

  found
}

test "no outcome is beyond a limit, and an exact limit is an outcome" (
  given: [Given; 2],
  moves: Moves,
) {
  ranges = given.map(each => each.range(Ratio(1)))
  for size in 1..=moves.size {
    sheet = sheet_of(ranges, moves[..size]) else return
    outcomes = choices(ranges, 5).map(figures => outcome_of(figures, moves[..size]))
    span = sheet.span(:thorough)
    expect outcomes.all(outcome => span.range.has(outcome))
    (low, high) = sheet.limits(:thorough)
    if low.is_exact or span.is_exact { expect outcomes.has(span.range.low) }
    if high.is_exact or span.is_exact { expect outcomes.has(span.range.high) }
  }
}

// A span only turns to this with three shared cells, which those sheets don't have. A swing's width
// turns to it with one.
test "a quotient's limit is its furthest outcome" (
  given: [Given; 3],
  moves: Moves,
  sides: (Pick, Pick),
  last: Move?,
) {
  ranges = given.map(each => each.range(Ratio(1)))
  var all_moves = moves + [Move { operation: :divide, left: sides.0, right: sides.1 }]
  if last is some(move) { all_moves.push(move) }
  sheet = sheet_of(ranges, all_moves) else return
  end = each(End.low, End.high)
  limit = sheet.limit_of_quotient(end, :thorough) else return
  outcomes = choices(ranges, 2).map(figures => outcome_of(figures, all_moves))
  outward = if end is :high { 1 } else { -1 }
  expect outcomes.has(limit.figure)
    and not outcomes.any(outcome => outcome.compare(limit.figure) == outward)
}

// It's a hair under 1, and has hundreds of digits.
fn long_unit() -> Ratio {
  var unit = over(1000, 1001)
  for _ in 0..5 { unit = unit.mul(unit) }
  unit
}

test "a rough sheet holds the exact one's ranges and slopes" (given: [Given; 2], moves: Moves) {
  sheet = sheet_of(given.map(each => each.range(long_unit())), moves) else return
  pin = (first_given, Range.only(sheet.ranges[first_given].low))
  (rough, exact) = (sheet.rough().narrowed([pin]), sheet.narrowed([pin]))
  expect exact.answer().is_inside(rough.answer())
  expect exact.range_of(exact.slopes()[first_given + 1])
    .is_inside(rough.range_of(rough.slopes()[first_given + 1]))
}

// Somewhere between two figures, the slope is that of the straight line through their outcomes.
test "a slope holds the rise between any two figures" (given: [Given; 2], moves: Moves) {
  unit = each(Ratio(1), over(1, 1000))
  ranges = given.map(each => each.range(unit))
  sheet = sheet_of(ranges, moves) else return
  slope = sheet.range_of(sheet.slopes()[first_given])
  for figures in choices(ranges, 2) {
    rise = outcome_of(figures, moves).sub(outcome_of([ranges[0].low, figures[1]], moves))
    if rise.div(figures[0].sub(ranges[0].low)) is some(found) { expect slope.has(found) }
  }
}

// Whether the limit on curvature is at least the second derivative of each path from a corner to
// the peaks. Somewhere on a path, that's 4 times the second difference over its two halves.
fn curvature_is_enough(given: [Given], moves: [Move], unit: Ratio) -> Bool {
  (ranges, peaks) = (given.map(each => each.range(unit)), given.map(each => Ratio(each.peak)))
  outer = sheet_of(ranges, moves) else return true
  inner = sheet_of(peaks.map(peak => Range.only(peak)), moves) else panic("a divisor is 0")
  limit = outer.curvature_toward(inner)
  choices(ranges, 1).all(corner => {
    halfway = List.filled_by(corner.size, k => corner[k].halfway_to(peaks[k]))
    ends = outcome_of(corner, moves).add(outcome_of(peaks, moves))
    found = ends.sub(outcome_of(halfway, moves).mul(Ratio(2))).mul(Ratio(4))
    not limit.is_below(found) and not limit.is_below(found.neg())
  })
}

// With narrow ranges the limit has next to nothing to spare.
test "no path curves more than its limit" (given: [Given; 3], moves: Moves) {
  unit = each(Ratio(1), over(1, 1000), long_unit().mul(over(1, 1000)))
  for size in 1..=moves.size { expect curvature_is_enough(given, moves[..size], unit) }
}

test "that's so for any operation on the results of any two others" {
  operations: [Operation; 4] = [:add, :subtract, :multiply, :divide]
  given = [2, 3, 5, 1].map(peak => Given { peak, left: 1, right: 1 })
  moves = [
    Move { operation: each(operations), left: 0, right: 1 },
    Move { operation: each(operations), left: 3, right: 4 },
    Move { operation: each(operations), left: 0, right: 1 },
  ]
  expect curvature_is_enough(given, moves, over(1, 1000))
}

// In 1 / (1 + x * y), nearly all of the curvature is the divisor's own.
test "and for a divisor that curves while it hardly moves" {
  near_zero = Given { peak: 0, left: 1, right: 1 }
  moves = [
    Move { operation: :multiply, left: 0, right: 1 },
    Move { operation: :add, left: 0, right: 3 },
    Move { operation: :divide, left: 4, right: 0 },
  ]
  expect curvature_is_enough(
    [Given { peak: 1, left: 0, right: 0 }, near_zero, near_zero],
    moves,
    over(1, 1000),
  )
}
