// Finding the lowest and the highest that a sheet's answer can be.
//
// Arithmetic on ranges lets each use of a cell vary separately, so it's only exact if no two uses
// of one cell pull against each other. The search gets there by pinning given cells to ends of
// their ranges.

part of sheet

// Trying both ends of a cell doubles the work, so it's only done if no more than this many are
// left.
const max_tried = 8

// A range that holds every outcome. If it's exact, each of its ends is an outcome too.
pub data Span { range: Range, is_exact: Bool }

type End = low | high

// No outcome is beyond this figure. If it's exact, it's an outcome itself.
data Limit { figure: Ratio, is_exact: Bool }

// Which ways the answer may move as a cell rises, if each of its uses varies separately.
data Pull { up: Bool, down: Bool }

pub fn Sheet.span(self) -> Span {
  if @is_settled() { return Span { range: @answer(), is_exact: true } }
  trends = @trends()
  (low, high) = (@limit(:low, trends), @limit(:high, trends))
  Span {
    range: Range.between(low.figure, high.figure) else panic("each outcome is between them"),
    is_exact: low.is_exact and high.is_exact,
  }
}

// The trends are this sheet's own, which serve for both ends.
fn Sheet.limit(self, end: End, trends: [Trend]) -> Limit {
  if trends.is_empty() { return @limit_without_trends(end) }
  @pinned_by(trends, end).pinned_toward(end).limit_without_trends(end)
}

fn Sheet.limit_without_trends(self, end: End) -> Limit {
  // Trials are quicker for a cell or two, but double with each one after that.
  if @is_settled() or @shared_places().size <= 2 { return @limit_by_trial(end) }
  @limit_of_quotient(end) else @limit_by_trial(end)
}

// Pinning one cell can settle another's slope, as the wage and a price do for a line's quantity.
fn Sheet.pinned_toward(take self, end: End) -> Sheet {
  while not @is_settled() {
    trends = @trends()
    if trends.is_empty() { break }
    self = @pinned_by(trends, end)
  }

  self
}

// Pins each of these cells to the end of its range that takes the answer furthest.
fn Sheet.pinned_by(take self, trends: [Trend], end: End) -> Sheet {
  pins = trends.map(trend => {
    side = if trend.is_rising { end } else { end.opposite() }
    (trend.place, Range.only(side.of(@ranges[trend.place])))
  })

  @narrowed(pins)
}

// Tries both ends of a shared cell whose slope isn't known, if the answer can't turn between them.
// allow(may-not-terminate): Each trial pins a shared cell, and there are at most `max_tried`.
fn Sheet.limit_by_trial(self, end: End) -> Limit {
  as_it_stands = Limit { figure: end.of(@answer()), is_exact: @is_settled() }
  shared_places = @shared_places()
  if as_it_stands.is_exact or shared_places.size > max_tried { return as_it_stands }
  place = shared_places.first_where(each => @has_degree_within(each, 1)) else return as_it_stands
  first = @fixed(place, @ranges[place].low).pinned_toward(end).limit_by_trial(end)
  second = @fixed(place, @ranges[place].high).pinned_toward(end).limit_by_trial(end)
  if first.figure.is_below(second.figure) == (end is :high) { second } else { first }
}

// Whether each cell is a quotient of polynomials in this given cell x, with no higher power than
// this. With just the first, it's (a * x + b) / (c * x + d). Since no divisor is 0, the answer then
// never turns as x rises, though other cells may decide which way it goes.
fn Sheet.has_degree_within(self, given: Size, highest: Int) -> Bool {
  // The highest powers of x above and below each cell's fraction line.
  var degrees = List.filled(@rules.size, (0, 0))
  degrees[given] = (1, 0)
  for place in given + 1..@rules.size {
    rule = @live_rule(place) else continue
    (left_top, left_bottom) = degrees[rule.left]
    (right_top, right_bottom) = degrees[rule.right]
    (top, bottom) = match rule.operation {
      :add | :subtract =>
        (max(left_top + right_bottom, right_top + left_bottom), left_bottom + right_bottom)
      :multiply => (left_top + right_top, left_bottom + right_bottom)
      :divide => (left_top + right_bottom, left_bottom + right_top)
    }

    if top > highest or bottom > highest { return false }
    degrees[place] = (top, bottom)
  }

  true
}

fn End.of(self, range: Range) -> Ratio {
  if self is :low { range.low } else { range.high }
}

fn End.opposite(self) -> End {
  if self is :low { :high } else { :low }
}

// Whether all the uses of each shared cell pull the answer the same way. They then go to the same
// end when they vary separately, so the answer's range is exact as it stands.
fn Sheet.is_settled(self) -> Bool {
  pulls = @pulls()
  not @shared_places().any(place => pulls[place].up and pulls[place].down)
}

fn Sheet.pulls(self) -> List<Pull> {
  var pulls = List.filled(@rules.size, Pull { up: false, down: false })
  pulls[pulls.size - 1].up = true
  for place in reverse 0..@rules.size {
    rule = @live_rule(place) else continue
    (pull, left, right) = (pulls[place], @ranges[rule.left], @ranges[rule.right])
    (by_left, by_right) = match rule.operation {
      :add => (pull, pull)
      :subtract => (pull, pull.reversed())
      :multiply => (pull.times(right), pull.times(left))
      :divide => (pull.times(right), pull.times(left).reversed())
    }

    pulls[rule.left] = pulls[rule.left].joined(by_left)
    pulls[rule.right] = pulls[rule.right].joined(by_right)
  }

  pulls
}

fn Pull.reversed(self) -> Pull { Pull { up: @down, down: @up } }

fn Pull.joined(self, other: Pull) -> Pull {
  Pull { up: @up or other.up, down: @down or other.down }
}

fn Pull.times(self, factor: Range) -> Pull {
  (can_keep, can_reverse) = (factor.high.sign() > 0, factor.low.sign() < 0)
  Pull {
    up: (@up and can_keep) or (@down and can_reverse),
    down: (@down and can_keep) or (@up and can_reverse),
  }
}

// Returns the given cells that vary, and that the answer uses more than once.
fn Sheet.shared_places(self) -> List<Size> {
  // A count stops at 2, since it can double at each cell.
  var counts = List.filled(@rules.size, 0)
  counts[counts.size - 1] = 1
  for place in reverse 0..@rules.size {
    rule = @live_rule(place) else continue
    for used in [rule.left, rule.right] { counts[used] = min(counts[used] + counts[place], 2) }

    // Only shared cells get a trial, and factoring mustn't cost a cell that.
    if rule.is_factored and counts[place] > 0 { counts[rule.left] = 2 }
  }

  @varying_places().filter(place => counts[place] > 1)
}

// Returns the given cells that can be more than one figure.
fn Sheet.varying_places(self) -> List<Size> {
  var places = List<Size>()
  for place, rule in @rules {
    if rule is none and @varies(place) { places.push(place) }
  }

  places
}
