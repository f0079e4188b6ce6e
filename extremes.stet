// Finding the lowest and the highest that a sheet's answer can be.
//
// Arithmetic on ranges lets each use of a cell vary separately, so it's only exact if no two uses
// of one cell pull against each other. The search gets there by pinning given cells to ends of
// their ranges.

part of sheet

// Trying both ends of a cell doubles the work, so it's only done if no more than this many are
// left.
const max_tried = 8

// A range that holds every outcome. If it's exact, each of its ends is an outcome too.
pub data Span { range: Range, is_exact: Bool }

type End = low | high

// No outcome is beyond this figure. If it's exact, it's an outcome itself.
data Limit { figure: Ratio, is_exact: Bool }

// Which ways the answer may move as a cell rises, if each of its uses varies separately.
data Pull { up: Bool, down: Bool }

pub fn Sheet.span(self) -> Span {
  if @is_settled() { return Span { range: @answer(), is_exact: true } }
  (low, high) = (@limit(:low), @limit(:high))
  Span {
    range: Range.between(low.figure, high.figure) else panic("each outcome is between them"),
    is_exact: low.is_exact and high.is_exact,
  }
}

// allow(may-not-terminate): Each trial pins a shared cell, and there are at most `max_tried`.
fn Sheet.limit(self, end: End) -> Limit {
  // Pinning one cell can settle another's slope, as the wage and a price do for a line's quantity.
  var pinned = self
  while not pinned.is_settled() {
    pins = pinned.pins_toward(end)
    if pins.is_empty() { return pinned.limit_by_trial(end) }
    pinned = pinned.narrowed(pins)
  }

  Limit { figure: end.of(pinned.answer()), is_exact: true }
}

// Tries both ends of a shared cell whose slope isn't known, if the answer can't turn between them.
fn Sheet.limit_by_trial(self, end: End) -> Limit {
  loose = Limit { figure: end.of(@answer()), is_exact: false }
  shared_places = @shared_places()
  if shared_places.size > max_tried { return loose }
  place = shared_places.first_where(each => @is_first_degree_in(each)) else return loose
  first = @narrowed([(place, Range.only(@ranges[place].low))]).limit(end)
  second = @narrowed([(place, Range.only(@ranges[place].high))]).limit(end)
  if first.figure.is_below(second.figure) == (end is :high) { second } else { first }
}

// Whether each cell is of the form (a * x + b) / (c * x + d) in this given cell x. Since no divisor
// is 0, the answer then never turns as x rises, though other cells may decide which way it goes.
fn Sheet.is_first_degree_in(self, given: Size) -> Bool {
  // The highest powers of x above and below each cell's fraction line.
  var degrees = List.filled(@rules.size, (0, 0))
  degrees[given] = (1, 0)
  for place in given + 1..@rules.size {
    rule = @live_rule(place) else continue
    (left_top, left_bottom) = degrees[rule.left]
    (right_top, right_bottom) = degrees[rule.right]
    (top, bottom) = match rule.operation {
      :add | :subtract =>
        (max(left_top + right_bottom, right_top + left_bottom), left_bottom + right_bottom)
      :multiply => (left_top + right_top, left_bottom + right_bottom)
      :divide => (left_top + right_bottom, left_bottom + right_top)
    }

    if top > 1 or bottom > 1 { return false }
    degrees[place] = (top, bottom)
  }

  true
}

fn End.of(self, range: Range) -> Ratio {
  if self is :low { range.low } else { range.high }
}

// Whether all the uses of each shared cell pull the answer the same way. They then go to the same
// end when they vary separately, so the answer's range is exact as it stands.
fn Sheet.is_settled(self) -> Bool {
  var pulls = List.filled(@rules.size, Pull { up: false, down: false })
  pulls[pulls.size - 1].up = true
  for place in reverse 0..@rules.size {
    rule = @live_rule(place) else continue
    (pull, left, right) = (pulls[place], @ranges[rule.left], @ranges[rule.right])
    (by_left, by_right) = match rule.operation {
      :add => (pull, pull)
      :subtract => (pull, pull.reversed())
      :multiply => (pull.times(right), pull.times(left))
      :divide => (pull.times(right), pull.times(left).reversed())
    }

    pulls[rule.left] = pulls[rule.left].joined(by_left)
    pulls[rule.right] = pulls[rule.right].joined(by_right)
  }

  not @shared_places().any(place => pulls[place].up and pulls[place].down)
}

fn Pull.reversed(self) -> Pull { Pull { up: @down, down: @up } }

fn Pull.joined(self, other: Pull) -> Pull {
  Pull { up: @up or other.up, down: @down or other.down }
}

fn Pull.times(self, factor: Range) -> Pull {
  (can_keep, can_reverse) = (factor.high.sign() > 0, factor.low.sign() < 0)
  Pull {
    up: (@up and can_keep) or (@down and can_reverse),
    down: (@down and can_keep) or (@up and can_reverse),
  }
}

// Returns the given cells that vary, and that the answer uses more than once.
fn Sheet.shared_places(self) -> List<Size> {
  // A count stops at 2, since it can double at each cell.
  var counts = List.filled(@rules.size, 0)
  counts[counts.size - 1] = 1
  for place in reverse 0..@rules.size {
    rule = @live_rule(place) else continue
    for used in [rule.left, rule.right] { counts[used] = min(counts[used] + counts[place], 2) }
  }

  @varying_places().filter(place => counts[place] > 1)
}

// Returns the given cells that can be more than one figure.
fn Sheet.varying_places(self) -> List<Size> {
  var places = List<Size>()
  for place, rule in @rules {
    if rule is none and @varies(place) { places.push(place) }
  }

  places
}

// If the answer only rises or only falls with a given cell, whatever the others are, then one end
// of that cell's range takes it furthest. Returns each such cell, with that end as its range.
fn Sheet.pins_toward(self, end: End) -> List<(Size, Range)> {
  // Only a slope's sign matters, so the exact ones are just needed where rounding may hide that.
  if @ranges.any(range => range.is_long()) {
    pins = @pins_by(@rough(), end)
    if not pins.is_empty() { return pins }
  }

  @pins_by(self, end)
}

// The guide is this sheet or a rough one of it, and gives the slopes.
fn Sheet.pins_by(self, guide: Sheet, end: End) -> List<(Size, Range)> {
  slopes = guide.slopes()
  @varying_places().filter_map(place => {
    (slope, range) = (guide.range_of(slopes[place]), @ranges[place])
    if slope.low.sign() < 0 and slope.high.sign() > 0 { return none }
    is_rising = slope.low.sign() >= 0
    (place, Range.only(if is_rising == (end is :high) { range.high } else { range.low }))
  })
}
