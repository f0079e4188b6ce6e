// Whether one straight step is close enough to the curve of a product or a quotient.
//
// Both sides' ends are straight on a step, so each corner of their outcomes follows a smooth arc,
// and each true end follows whichever corner is furthest out.

import ./amount { Amount, distance, larger, size_of, smaller }
import ./range { Operation, Outcomes, Range, inside }
import ./ratio { Ratio }
import ./rational { Path, Rational, one_over, value_of }

part proofs/bends, proofs/curve

const quarter = Amount.fraction(1, 4)

// A product or a quotient. Its allowance at any level is worked out from `share`.
pub type Curve { pub readonly operation: Operation, share: Amount }

// The two sides' ranges at one level, and what they truly come to.
pub data Section { a: Range, b: Range, outcomes: Outcomes }

// A section within a step, and the range that the step's straight lines give there.
data Probe { section: Section, drawn: Range }

pub fn Section.new(operation: Operation, take a: Range, take b: Range) -> Section {
  proved require is_product_or_quotient(operation, b)
  claim result.a == old a and result.b == old b and result.is_of(operation)

  outcomes = if operation is :divide { a.div_with_corners(b) } else { a.mul_with_corners(b) }
  Section { a, b, outcomes }
}

// The range is the product's widest one, or the dividend's.
pub fn Curve.new(operation: Operation, widest: Range) -> Curve {
  claim result.operation == operation and result.is_measured_by(widest)

  largest = larger(size_of(widest.low), size_of(widest.high))
  Curve { operation, share: largest.mul(Amount.fraction(1, 100)) }
}

// A divisor only moves away from 0 as the level rises, so this is within the allowance at every
// lower level too.
fn Curve.allowance_at(self, section: Section) -> Amount {
  claim result.value() == @allowance(section.b)

  if @operation is not :divide { return @share }
  over_smaller_size(@share, section.b.low, section.b.high)
}

// Whether straight lines from one section's range to the other's stay within the allowance. It's
// only false if they use more than 99.9% of it somewhere.
pub fn Curve.is_nearly_straight(self, lower: Section, upper: Section) -> Bool {
  proved require is_step(@operation, lower, upper)
  claim if result { @is_close_on_step(lower, upper) }

  bend = @bend(lower, upper)
  if bend.is_at_most(@allowance_at(upper)) {
    proof @cleared_step_is_close(lower, upper, bend.value())
    return true
  }

  // `bend` can be far too high, but less so on a shorter piece. So the step is searched in halves,
  // until each piece is cleared or a level is found that's too far off.
  proof step_is_nested(@operation, lower, upper)
  var pieces: List<(Probe, Probe)> = [(Probe.at_end(lower), Probe.at_end(upper))]
  while pieces.pop() is some((from, to)) {
    invariant every piece in pieces { @is_piece(piece.0, piece.1) }
    invariant @is_close_on_step(lower, upper)
      or any piece in pieces { not @is_close(piece.0, piece.1) }

    (error, piece_bend) = (larger(from.error(), to.error()), @bend(from.section, to.section))
    if error.add(piece_bend).is_at_most(@allowance_at(to.section)) {
      proof @cleared_piece_is_close(from, to, error.value(), piece_bend.value())
      continue
    }

    // Without a margin, a line that just touches its allowance could be searched forever.
    middle = @halfway(from, to)
    limit = @allowance_at(middle.section).mul(Amount.fraction(999, 1000))
    if not middle.error().is_at_most(limit) { return false }
    pieces.push((middle, to))
    pieces.push((from, middle))
  }

  true
}

fn Probe.at_end(section: Section) -> Probe { Probe { section, drawn: section.outcomes.range } }

fn Probe.error(self) -> Amount {
  claim @is_off_by_at_most(result.value())

  shift(@drawn, @section.outcomes.range)
}

fn Curve.halfway(self, from: Probe, to: Probe) -> Probe {
  proved require @is_piece(from, to)
  claim @is_piece(from, result) and @is_piece(result, to)
  claim if @is_close(from, result) and @is_close(result, to) { @is_close(from, to) }

  a = halfway_between(from.section.a, to.section.a)
  b = halfway_between(from.section.b, to.section.b)
  middle = Probe {
    section: Section(@operation, a, b),
    drawn: halfway_between(from.drawn, to.drawn),
  }

  proof @close_halves_make_a_close_piece(from, middle, to)
  middle
}

fn halfway_between(outer: Range, inner: Range) -> Range {
  proved require inside(inner, outer)
  claim inside(inner, result)
    and inside(result, outer)
    and is_along(result, outer, inner, one_over(2))

  half = Ratio.fraction(1, 2) else panic("2 isn't 0")
  middle = outer.toward(inner, half)
  proof {
    range.blend_lies_between(middle, outer, inner, half)
    rational.values_keep_middles(middle.low, outer.low, inner.low, half)
    rational.values_keep_middles(middle.high, outer.high, inner.high, half)
  }

  middle
}

// Returns a limit on how far either true end strays from a straight line between the two sections.
fn Curve.bend(self, lower: Section, upper: Section) -> Amount {
  proved require is_step(@operation, lower, upper)
  claim bends_within(@operation, lower, upper, result.value())

  (outer, inner) = (lower.outcomes, upper.outcomes)

  // An end that changes corners has a kink, but it still stays between where it starts and stops.
  if not follows_same_corners(outer, inner) {
    limit = shift(outer.range, inner.range)
    proof kinks_are_limited(@operation, lower, upper, limit.value())
    return limit
  }

  // At a fraction t of the way, x * y is t * (1 - t) * dx * dy from its line, where dx is how far x
  // moves in all. For z = x / y, that's t * (1 - t) * dz * dy / y. And t * (1 - t) is at most 1/4.
  (first_move, second_move) = if @operation is :divide {
    (corner_shift(outer, inner), relative_shift(lower.b, upper.b))
  } else {
    (shift(lower.a, upper.a), shift(lower.b, upper.b))
  }

  proof arcs_are_limited(@operation, lower, upper, first_move.value(), second_move.value())
  first_move.mul(second_move).mul(quarter)
}

// Whether each end comes from the same corner in both.
fn follows_same_corners(outer: Outcomes, inner: Outcomes) -> Bool {
  claim result == keeps_corners(outer, inner)

  shares_corner(outer, outer.range.low, inner, inner.range.low)
    and shares_corner(outer, outer.range.high, inner, inner.range.high)
}

fn shares_corner(outer: Outcomes, start: Ratio, inner: Outcomes, end: Ratio) -> Bool {
  claim result == any k in 0..4 { outer.corners[k] == start and inner.corners[k] == end }

  for k in 0..4 {
    if outer.corners[k] == start and inner.corners[k] == end { return true }
  }

  false
}

// Returns the furthest that either end moves.
fn shift(from: Range, to: Range) -> Amount {
  claim ends_are_near(from, to, result.value())

  larger(distance(from.low, to.low), distance(from.high, to.high))
}

// Returns the furthest that any corner moves.
fn corner_shift(from: Outcomes, to: Outcomes) -> Amount {
  claim corners_are_near(from, to, result.value())

  var furthest = distance(from.corners[0], to.corners[0])
  for k in 1..4 {
    furthest = larger(furthest, distance(from.corners[k], to.corners[k]))
  }

  furthest
}

// Returns the furthest that either end of a divisor moves, for its size.
fn relative_shift(from: Range, to: Range) -> Amount {
  claim ends_move_by_share(from, to, result.value())

  low_move = over_smaller_size(distance(from.low, to.low), from.low, to.low)
  high_move = over_smaller_size(distance(from.high, to.high), from.high, to.high)
  larger(low_move, high_move)
}

fn over_smaller_size(amount: Amount, x: Ratio, y: Ratio) -> Amount {
  claim result.value() == amount.value().over(smaller_size(x, y))

  amount.div(smaller(size_of(x), size_of(y))) else panic("no end of a divisor is 0")
}

// The terms that claims use.

// How far an end may be from the true one, where the second side has this range. `widest` is the
// product's widest range, or the dividend's.
pub spec fn allowance(operation: Operation, widest: Range, b: Range) -> Rational {
  one_percent =
    value_of(widest.low).size().or_larger(value_of(widest.high).size()).times(one_over(100))
  if operation is :divide { one_percent.over(smaller_size(b.low, b.high)) } else { one_percent }
}

// It's a product, or a quotient by a range that doesn't have 0.
pub spec fn is_product_or_quotient(operation: Operation, b: Range) -> Bool {
  operation is :multiply or (operation is :divide and not b.holds_zero())
}

pub spec fn Section.is_of(self, operation: Operation) -> Bool {
  is_product_or_quotient(operation, @b) and @outcomes.are_of(operation, @a, @b)
}

pub spec fn is_step(operation: Operation, lower: Section, upper: Section) -> Bool {
  lower.is_of(operation)
    and upper.is_of(operation)
    and inside(upper.a, lower.a)
    and inside(upper.b, lower.b)
}

spec fn Curve.is_piece(self, from: Probe, to: Probe) -> Bool {
  is_step(@operation, from.section, to.section) and inside(to.drawn, from.drawn)
}

spec fn smaller_size(x: Ratio, y: Ratio) -> Rational {
  value_of(x).size().or_smaller(value_of(y).size())
}

pub spec fn ends_are_near(a: Range, b: Range, room: Rational) -> Bool {
  value_of(a.low).is_near(value_of(b.low), room)
    and value_of(a.high).is_near(value_of(b.high), room)
}
