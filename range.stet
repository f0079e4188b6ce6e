// Closed ranges of numbers, and the arithmetic that an estimate does at each of its levels.

import ./ratio {
  Ratio, at_most, below, is_blend, is_difference, is_negation, is_product, is_quotient,
  is_reciprocal, is_sum, is_unit,
}

part proofs/range

// All the numbers from `low` to `high`, including both.
pub type Range { pub readonly low: Ratio, pub readonly high: Ratio }
  claim at_most(@low, @high)

Range is Equal

pub Range is Shown {
  fn text(self) -> Text { "{@low} to {@high}" }
}

pub type Operation = add | subtract | multiply | divide

// A product or a quotient of two ranges. Its corners are what their ends come to: the two low ends,
// low and high, high and low, and the two high ends.
pub data Outcomes { range: Range, corners: [Ratio; 4] }

// Returns none if the ends are the wrong way around.
pub fn Range.between(take low: Ratio, take high: Ratio) -> Range? {
  claim (result is none) == below(old high, old low)
  claim if result is some(range) { range.low == old low and range.high == old high }

  if high.is_below(low) { none } else { Range { low, high } }
}

pub fn Range.only(number: Ratio) -> Range { Range { low: number, high: number } }

pub fn Range.has(self, number: Ratio) -> Bool {
  claim result == @holds(number)

  not number.is_below(@low) and not @high.is_below(number)
}

pub fn Range.is_inside(self, outer: Range) -> Bool {
  claim result == inside(self, outer)

  outer.has(@low) and outer.has(@high)
}

pub fn Range.width(self) -> Ratio {
  claim is_difference(result, @high, @low) and result.top() >= 0

  @high.sub(@low)
}

pub fn Range.middle(self) -> Ratio {
  claim @holds(result)

  @low.halfway_to(@high)
}

// Whether it has just one number.
internal fn Range.is_single(self) -> Bool { @low == @high }

// A number's size is its distance from 0.
internal fn Range.largest_size(self) -> Ratio { spanning(@low.neg(), @high).high }

// Returns the furthest that either end moves.
internal fn Range.shift_to(self, other: Range) -> Ratio {
  spanning(other.low.sub(@low), other.high.sub(@high)).largest_size()
}

// Returns the numbers that are in both, or none if there aren't any.
internal fn Range.overlap(self, other: Range) -> Range? {
  claim if result is some(both) { inside(both, self) and inside(both, other) }

  Range.between(
    if @low.is_below(other.low) { other.low } else { @low },
    if other.high.is_below(@high) { other.high } else { @high },
  )
}

internal fn Range.is_long(self) -> Bool { @low.is_long() or @high.is_long() }

// Moves any end that's a long fraction outward, by a hair, to a short one.
internal fn Range.rough(self) -> Range {
  claim inside(self, result) and result.holds_zero() == @holds_zero()

  Range { low: @low.rough(:down), high: @high.rough(:up) }
}

// Returns the range whose ends have moved this fraction of the way to those of `inner`.
internal fn Range.toward(self, inner: Range, fraction: Ratio) -> Range {
  proved require inside(inner, self), is_unit(fraction)
  claim is_range_blend(result, self, inner, fraction)

  low = @low.toward(inner.low, fraction)
  high = @high.toward(inner.high, fraction)
  proof {
    ratio.blend_reaches_end(low, @low, inner.low, fraction)
    ratio.blend_reaches_end(high, @high, inner.high, fraction)
  }

  Range { low, high }
}

internal fn Range.apply(self, operation: Operation, other: Range) -> Range {
  proved require not (operation is :divide and other.holds_zero())
  claim spans_outcomes(result, operation, self, other)

  match operation {
    :add => @add(other)
    :subtract => @sub(other)
    :multiply => @mul(other)
    :divide => @div(other)
  }
}

fn Range.add(self, other: Range) -> Range {
  claim spans_outcomes(result, :add, self, other)

  low = @low.add(other.low)
  high = if @is_single() and other.is_single() { low } else { @high.add(other.high) }
  proof ratio.sum_keeps_order(low, @low, other.low, high, @high, other.high)
  range = Range { low, high }
  proof ends_span_sums(range, self, other)
  range
}

fn Range.sub(self, other: Range) -> Range {
  claim spans_outcomes(result, :subtract, self, other)

  range = @add(other.neg())
  proof ends_span_differences(range, self, other)
  range
}

// It skips corners that can't be ends, since each is slow to put in lowest terms.
fn Range.mul(self, other: Range) -> Range {
  claim spans_outcomes(result, :multiply, self, other)

  if not (@is_single() or other.is_single() or (@low.sign() >= 0 and other.low.sign() >= 0)) {
    return @mul_with_corners(other).range
  }

  low_low = @low.mul(other.low)
  high_high = if @is_single() and other.is_single() { copy low_low } else { @high.mul(other.high) }
  range = spanning(low_low, high_high)
  proof two_corners_span_products(range, self, other, low_low, high_high)
  range
}

fn Range.div(self, divisor: Range) -> Range {
  proved require not divisor.holds_zero()
  claim spans_outcomes(result, :divide, self, divisor)

  inverse = divisor.reciprocal()
  range = @mul(inverse)
  proof products_span_quotients(range, self, inverse, divisor)
  range
}

// Returns the range that `mul` does, and all four corners too, which a curve needs. Either range
// may have negative numbers, so any corner could be the lowest or the highest.
internal fn Range.mul_with_corners(self, other: Range) -> Outcomes {
  claim result.are_of(:multiply, self, other)

  low_low = @low.mul(other.low)
  low_high = @low.mul(other.high)
  high_low = @high.mul(other.low)
  high_high = @high.mul(other.high)
  range = spanning(low_low, low_high).joined(spanning(high_low, high_high))
  proof corners_span_products(range, self, other, low_low, low_high, high_low, high_high)
  Outcomes { range, corners: [low_low, low_high, high_low, high_high] }
}

// The same, for `div`.
internal fn Range.div_with_corners(self, divisor: Range) -> Outcomes {
  proved require not divisor.holds_zero()
  claim result.are_of(:divide, self, divisor)

  inverse = divisor.reciprocal()
  var outcomes = @mul_with_corners(inverse)
  proof products_span_quotients(outcomes.range, self, inverse, divisor)

  // The reciprocal's low end comes from the divisor's high one.
  outcomes.corners.swap(0, 1)
  outcomes.corners.swap(2, 3)
  outcomes
}

fn spanning(a: Ratio, b: Ratio) -> Range {
  claim result.holds(a) and result.holds(b)
  claim (result.low == a or result.low == b) and (result.high == a or result.high == b)

  if b.is_below(a) { Range { low: b, high: a } } else { Range { low: a, high: b } }
}

internal fn Range.joined(self, other: Range) -> Range {
  claim inside(self, result) and inside(other, result)
  claim result.low == @low or result.low == other.low
  claim result.high == @high or result.high == other.high

  Range {
    low: if other.low.is_below(@low) { other.low } else { @low },
    high: if @high.is_below(other.high) { other.high } else { @high },
  }
}

internal fn Range.neg(self) -> Range {
  claim is_negation(result.low, @high) and is_negation(result.high, @low)

  Range { low: @high.neg(), high: @low.neg() }
}

fn Range.reciprocal(self) -> Range {
  proved require not @holds_zero()
  claim is_reciprocal(result.low, @high) and is_reciprocal(result.high, @low)

  low = @high.reciprocal() else panic("the range doesn't have 0")
  high = @low.reciprocal() else panic("the range doesn't have 0")
  proof ratio.reciprocal_reverses_order(high, @low, low, @high)
  Range { low, high }
}

// The terms that claims use.

pub inline spec fn Range.holds(self, number: Ratio) -> Bool {
  at_most(@low, number) and at_most(number, @high)
}

pub spec fn Range.holds_zero(self) -> Bool { @low.top() <= 0 <= @high.top() }

pub inline spec fn inside(inner: Range, outer: Range) -> Bool {
  at_most(outer.low, inner.low) and at_most(inner.high, outer.high)
}

pub inline spec fn same_range(a: Range, b: Range) -> Bool { inside(a, b) and inside(b, a) }

pub inline spec fn is_range_blend(blend: Range, start: Range, end: Range, fraction: Ratio) -> Bool {
  is_blend(blend.low, start.low, end.low, fraction)
    and is_blend(blend.high, start.high, end.high, fraction)
}

pub spec fn is_outcome(outcome: Ratio, operation: Operation, x: Ratio, y: Ratio) -> Bool {
  match operation {
    :add => is_sum(outcome, x, y)
    :subtract => is_difference(outcome, x, y)
    :multiply => is_product(outcome, x, y)
    :divide => is_quotient(outcome, x, y)
  }
}

// The range holds all that a number from `a` and a number from `b` can come to, and is no wider
// than that takes.
pub spec fn spans_outcomes(range: Range, operation: Operation, a: Range, b: Range) -> Bool {
  opaque
  ends_at_outcomes(range, operation, a, b) and every x: Ratio, y: Ratio, outcome: Ratio {
    if a.holds(x) and b.holds(y) and is_outcome(outcome, operation, x, y) { range.holds(outcome) }
  }
}

pub spec fn Outcomes.are_of(self, operation: Operation, a: Range, b: Range) -> Bool {
  spans_outcomes(@range, operation, a, b)
    and is_outcome(@corners[0], operation, a.low, b.low)
    and is_outcome(@corners[1], operation, a.low, b.high)
    and is_outcome(@corners[2], operation, a.high, b.low)
    and is_outcome(@corners[3], operation, a.high, b.high)
    and @span_corners()
}

pub spec fn Outcomes.span_corners(self) -> Bool {
  (every corner in @corners { @range.holds(corner) })
    and (any corner in @corners { corner == @range.low })
    and any corner in @corners { corner == @range.high }
}

// Each end of the range is what an end of `a` and an end of `b` come to.
pub spec fn ends_at_outcomes(range: Range, operation: Operation, a: Range, b: Range) -> Bool {
  match operation {
    :add => is_sum(range.low, a.low, b.low) and is_sum(range.high, a.high, b.high)
    :subtract =>
      is_difference(range.low, a.low, b.high) and is_difference(range.high, a.high, b.low)
    :multiply | :divide =>
      is_corner(range.low, operation, a, b) and is_corner(range.high, operation, a, b)
  }
}

pub spec fn is_corner(outcome: Ratio, operation: Operation, a: Range, b: Range) -> Bool {
  is_outcome(outcome, operation, a.low, b.low)
    or is_outcome(outcome, operation, a.low, b.high)
    or is_outcome(outcome, operation, a.high, b.low)
    or is_outcome(outcome, operation, a.high, b.high)
}
