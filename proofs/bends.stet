// Why no true end strays from a straight line by more than `Curve.bend` says.

part of curve

spec fn path(start: Ratio, end: Ratio, at: Ratio) -> Path {
  Path { start: value_of(start), end: value_of(end), at: value_of(at) }
}

// The range is this fraction of the way from one range to another.
pub spec fn is_along(range: Range, from: Range, to: Range, t: Rational) -> Bool {
  path(from.low, to.low, range.low).is_straight(t)
    and path(from.high, to.high, range.high).is_straight(t)
}

pub spec fn Section.is_along(
  self,
  operation: Operation,
  lower: Section,
  upper: Section,
  t: Rational,
) -> Bool {
  t.is_unit()
    and @is_of(operation)
    and is_along(@a, lower.a, upper.a, t)
    and is_along(@b, lower.b, upper.b, t)
}

spec fn is_near_line(range: Range, from: Range, to: Range, t: Rational, room: Rational) -> Bool {
  path(from.low, to.low, range.low).is_nearly_straight(t, room)
    and path(from.high, to.high, range.high).is_nearly_straight(t, room)
}

spec fn bends_within(operation: Operation, lower: Section, upper: Section, room: Rational) -> Bool {
  opaque
  every section: Section, t: Rational {
    if section.is_along(operation, lower, upper, t) {
      is_near_line(section.outcomes.range, lower.outcomes.range, upper.outcomes.range, t, room)
    }
  }
}

spec fn keeps_corners(outer: Outcomes, inner: Outcomes) -> Bool {
  (any k in 0..4 {
    outer.corners[k] == outer.range.low and inner.corners[k] == inner.range.low
  })
    and any k in 0..4 {
      outer.corners[k] == outer.range.high and inner.corners[k] == inner.range.high
    }
}

spec fn corners_are_near(from: Outcomes, to: Outcomes, room: Rational) -> Bool {
  every k in 0..4 {
    value_of(from.corners[k]).is_near(value_of(to.corners[k]), room)
  }
}

spec fn moves_by_share(from: Ratio, to: Ratio, share: Rational) -> Bool {
  value_of(from).distance_to(value_of(to)).over(smaller_size(from, to)).is_at_most(share)
}

spec fn ends_move_by_share(from: Range, to: Range, share: Rational) -> Bool {
  moves_by_share(from.low, to.low, share) and moves_by_share(from.high, to.high, share)
}

proof fn range_along_is_between(range: Range, outer: Range, inner: Range, t: Rational) {
  require is_along(range, outer, inner, t), inside(inner, outer), t.is_unit()
  claim inside(inner, range) and inside(range, outer)

  rational.line_lies_between_its_ends(value_of(outer.low), value_of(inner.low), t)
  rational.line_lies_between_its_ends(value_of(outer.high), value_of(inner.high), t)
  prove value_of(outer.low).is_at_most(value_of(inner.low))
    and value_of(inner.high).is_at_most(value_of(outer.high))
  prove value_of(outer.low).is_at_most(value_of(range.low))
    and value_of(range.low).is_at_most(value_of(inner.low))
  prove value_of(inner.high).is_at_most(value_of(range.high))
    and value_of(range.high).is_at_most(value_of(outer.high))
}

proof fn kinks_are_limited(operation: Operation, lower: Section, upper: Section, room: Rational) {
  require is_step(operation, lower, upper),
    ends_are_near(lower.outcomes.range, upper.outcomes.range, room)
  claim bends_within(operation, lower, upper, room)

  (outer, inner) = (lower.outcomes.range, upper.outcomes.range)
  prove every section: Section, t: Rational {
    if section.is_along(operation, lower, upper, t) {
      is_near_line(section.outcomes.range, outer, inner, t, room)
    }
  } by {
    range_along_is_between(section.a, lower.a, upper.a, t)

    // The same goes for the other side.
    range_along_is_between(section.b, lower.b, upper.b, t)
    step_is_nested(operation, lower, section)
    step_is_nested(operation, section, upper)
    rational.one_way_path_is_nearly_straight(
      path(outer.low, inner.low, section.outcomes.range.low),
      room,
      t,
    )
    rational.one_way_path_is_nearly_straight(
      path(outer.high, inner.high, section.outcomes.range.high),
      room,
      t,
    )
  }
}

// The two moves that `Curve.bend` multiplies.
spec fn moves_within(
  operation: Operation,
  lower: Section,
  upper: Section,
  first: Rational,
  second: Rational,
) -> Bool {
  if operation is :divide {
    corners_are_near(lower.outcomes, upper.outcomes, first)
      and ends_move_by_share(lower.b, upper.b, second)
  } else {
    ends_are_near(lower.a, upper.a, first) and ends_are_near(lower.b, upper.b, second)
  }
}

proof fn arcs_are_limited(
  operation: Operation,
  lower: Section,
  upper: Section,
  first: Rational,
  second: Rational,
) {
  require is_step(operation, lower, upper), keeps_corners(lower.outcomes, upper.outcomes)
  require moves_within(operation, lower, upper, first, second)

  spec room = first.times(second).times(one_over(4))

  claim bends_within(operation, lower, upper, room)

  prove every section: Section, t: Rational {
    if section.is_along(operation, lower, upper, t) {
      is_near_line(section.outcomes.range, lower.outcomes.range, upper.outcomes.range, t, room)
    }
  } by {
    prove every k in 0..4 {
      corner_path(lower.outcomes, upper.outcomes, section.outcomes, k).is_nearly_straight(t, room)
    } by {
      corner_is_nearly_straight(operation, lower, upper, section, k, first, second, t)
    }

    ends_follow_corners(lower.outcomes, upper.outcomes, section.outcomes, t, room)
  }
}

spec fn corner_path(outer: Outcomes, inner: Outcomes, at: Outcomes, k: Int) -> Path {
  require 0 <= k < 4

  path(outer.corners[k], inner.corners[k], at.corners[k])
}

spec fn end_of(range: Range, is_high: Bool) -> Ratio {
  if is_high { range.high } else { range.low }
}

proof fn corner_is_a_product(operation: Operation, section: Section, k: Int) {
  require section.is_of(operation), 0 <= k < 4

  spec x = value_of(end_of(section.a, k >= 2))
  spec y = value_of(end_of(section.b, k % 2 == 1))
  spec z = value_of(section.outcomes.corners[k])

  claim if operation is :divide { x.equals(z.times(y)) } else { z.equals(x.times(y)) }

  (of_a, of_b, corner) =
    (end_of(section.a, k >= 2), end_of(section.b, k % 2 == 1), section.outcomes.corners[k])
  prove range.is_outcome(corner, operation, of_a, of_b)
  if operation is :divide {
    // A quotient times its divisor is the dividend.
    rational.values_keep_products(of_a, corner, of_b)
  } else {
    rational.values_keep_products(corner, of_a, of_b)
  }
}

proof fn corner_is_nearly_straight(
  operation: Operation,
  lower: Section,
  upper: Section,
  section: Section,
  k: Int,
  first: Rational,
  second: Rational,
  t: Rational,
) {
  require is_step(operation, lower, upper), section.is_along(operation, lower, upper, t)
  require 0 <= k < 4, moves_within(operation, lower, upper, first, second)

  spec z = corner_path(lower.outcomes, upper.outcomes, section.outcomes, k)

  claim z.is_nearly_straight(t, first.times(second).times(one_over(4)))

  x = path(end_of(lower.a, k >= 2), end_of(upper.a, k >= 2), end_of(section.a, k >= 2))
  y = path(end_of(lower.b, k % 2 == 1), end_of(upper.b, k % 2 == 1), end_of(section.b, k % 2 == 1))
  corner_is_a_product(operation, lower, k)
  corner_is_a_product(operation, upper, k)
  corner_is_a_product(operation, section, k)
  if operation is :divide {
    divisor_keeps_its_sign(lower.b, upper.b)
    rational.quotient_is_nearly_straight(z, first, x, y, second, t)
  } else {
    rational.product_is_nearly_straight(z, x, first, y, second, t)
  }
}

proof fn divisor_keeps_its_sign(outer: Range, inner: Range) {
  require inside(inner, outer), not outer.holds_zero()

  spec sign = outer.low.top().sign()

  claim sign != 0 and outer.high.top().sign() == sign
  claim inner.low.top().sign() == sign and inner.high.top().sign() == sign
}

proof fn corner_is_between_ends(outer: Outcomes, inner: Outcomes, at: Outcomes, k: Int) {
  require outer.span_corners(), inner.span_corners(), at.span_corners(), 0 <= k < 4
  claim path(outer.range.low, inner.range.low, at.range.low)
    .is_under(corner_path(outer, inner, at, k))
  claim corner_path(outer, inner, at, k)
    .is_under(path(outer.range.high, inner.range.high, at.range.high))

  prove outer.range.holds(outer.corners[k])
    and inner.range.holds(inner.corners[k])
    and at.range.holds(at.corners[k])
}

// A true end is at some corner, which is near a line that's inside the end's own line. That line is
// near another corner, which is inside the true end.
proof fn ends_follow_corners(
  outer: Outcomes,
  inner: Outcomes,
  at: Outcomes,
  t: Rational,
  room: Rational,
) {
  require outer.span_corners(), inner.span_corners(), at.span_corners(), keeps_corners(outer, inner)
  require t.is_unit(),
    every k in 0..4 { corner_path(outer, inner, at, k).is_nearly_straight(t, room) }
  claim is_near_line(at.range, outer.range, inner.range, t, room)

  low = path(outer.range.low, inner.range.low, at.range.low)
  prove every j in 0..4, k in 0..4 {
    if at.corners[j] == at.range.low
        and outer.corners[k] == outer.range.low
        and inner.corners[k] == inner.range.low {
      low.is_nearly_straight(t, room)
    }
  } by {
    corner_is_between_ends(outer, inner, at, j)
    corner_is_between_ends(outer, inner, at, k)

    // The low end is under every corner, as the high end is over them.
    rational.outermost_path_is_nearly_straight(
      low,
      corner_path(outer, inner, at, j),
      corner_path(outer, inner, at, k),
      room,
      t,
    )
  }

  high = path(outer.range.high, inner.range.high, at.range.high)
  prove every j in 0..4, k in 0..4 {
    if at.corners[j] == at.range.high
        and outer.corners[k] == outer.range.high
        and inner.corners[k] == inner.range.high {
      high.is_nearly_straight(t, room)
    }
  } by {
    corner_is_between_ends(outer, inner, at, j)
    corner_is_between_ends(outer, inner, at, k)
    rational.outermost_path_is_nearly_straight(
      high,
      corner_path(outer, inner, at, j),
      corner_path(outer, inner, at, k),
      room,
      t,
    )
  }
}
