// Why a step that's cleared is within its allowance all the way along.

part of curve

spec fn Curve.allowance(self, b: Range) -> Rational {
  if @operation is :divide {
    @share.value().over(smaller_size(b.low, b.high))
  } else {
    @share.value()
  }
}

pub spec fn Curve.is_measured_by(self, widest: Range) -> Bool {
  every b: Range { @allowance(b) == allowance(@operation, widest, b) }
}

spec fn Probe.is_off_by_at_most(self, room: Rational) -> Bool {
  ends_are_near(@drawn, @section.outcomes.range, room)
}

spec fn Probe.is_along(self, operation: Operation, from: Probe, to: Probe, t: Rational) -> Bool {
  @section.is_along(operation, from.section, to.section, t)
    and is_along(@drawn, from.drawn, to.drawn, t)
}

spec fn Curve.is_close(self, from: Probe, to: Probe) -> Bool {
  opaque
  every probe: Probe, t: Rational {
    if probe.is_along(@operation, from, to, t) {
      probe.is_off_by_at_most(@allowance(probe.section.b))
    }
  }
}

pub spec fn Curve.is_close_on_step(self, lower: Section, upper: Section) -> Bool {
  @is_close(Probe.at_end(lower), Probe.at_end(upper))
}

proof fn step_is_nested(operation: Operation, lower: Section, upper: Section) {
  require is_step(operation, lower, upper)
  claim inside(upper.outcomes.range, lower.outcomes.range)

  range.narrower_ranges_give_narrower_outcomes(
    operation, upper.outcomes.range, upper.a, upper.b, lower.outcomes.range, lower.a, lower.b,
  )
}

proof fn Curve.allowance_shrinks(self, outer: Range, inner: Range) {
  require inside(inner, outer), is_product_or_quotient(@operation, outer)
  claim @allowance(inner).is_at_most(@allowance(outer))

  if @operation is :divide {
    rational.sizes_follow_order(value_of(outer.low), value_of(inner.low))

    // Both inner ends are at least as far from 0 as the outer end that's nearer to it.
    rational.sizes_follow_order(value_of(outer.low), value_of(inner.high))
    rational.sizes_follow_order(value_of(inner.low), value_of(outer.high))
    rational.sizes_follow_order(value_of(inner.high), value_of(outer.high))
    rational.larger_divisor_gives_less(
      @share.value(),
      smaller_size(outer.low, outer.high),
      smaller_size(inner.low, inner.high),
    )
  }
}

// The drawn line is within `error` of the piece's own line, which is within `bend` of the curve.
proof fn Curve.cleared_piece_is_close(
  self,
  from: Probe,
  to: Probe,
  error: Rational,
  bend: Rational,
) {
  require is_step(@operation, from.section, to.section),
    bends_within(@operation, from.section, to.section, bend)
  require from.is_off_by_at_most(error), to.is_off_by_at_most(error)
  require error.plus(bend).is_at_most(@allowance(to.section.b))
  claim @is_close(from, to)

  (outer, inner) = (from.section.outcomes.range, to.section.outcomes.range)
  prove every probe: Probe, t: Rational {
    if probe.is_along(@operation, from, to, t) {
      probe.is_off_by_at_most(@allowance(probe.section.b))
    }
  } by {
    truth = probe.section.outcomes.range
    rational.line_is_near_path(
      path(from.drawn.low, to.drawn.low, probe.drawn.low),
      path(outer.low, inner.low, truth.low),
      error,
      bend,
      t,
    )
    rational.line_is_near_path(
      path(from.drawn.high, to.drawn.high, probe.drawn.high),
      path(outer.high, inner.high, truth.high),
      error,
      bend,
      t,
    )
    range_along_is_between(probe.section.b, from.section.b, to.section.b, t)
    @allowance_shrinks(probe.section.b, to.section.b)
  }
}

proof fn Curve.cleared_step_is_close(self, lower: Section, upper: Section, bend: Rational) {
  require is_step(@operation, lower, upper), bends_within(@operation, lower, upper, bend)
  require bend.is_at_most(@allowance(upper.b))
  claim @is_close_on_step(lower, upper)

  zero = Rational { top: 0, bottom: 1 }
  prove zero.plus(bend) == bend
  @cleared_piece_is_close(Probe.at_end(lower), Probe.at_end(upper), zero, bend)
}

proof fn half_of_a_step_is_straight(
  range: Range,
  from: Range,
  middle: Range,
  to: Range,
  t: Rational,
) {
  require is_along(range, from, to, t), is_along(middle, from, to, one_over(2))
  claim if t.is_in_first_half() {
    is_along(range, from, middle, t.of_its_half())
  } else {
    is_along(range, middle, to, t.of_its_half())
  }

  rational.half_of_a_line_is_straight(value_of(from.low), value_of(middle.low), value_of(to.low), t)
  rational.half_of_a_line_is_straight(
    value_of(from.high),
    value_of(middle.high),
    value_of(to.high),
    t,
  )
}

proof fn Curve.close_halves_make_a_close_piece(self, from: Probe, middle: Probe, to: Probe) {
  require middle.is_along(@operation, from, to, one_over(2))
  claim if @is_close(from, middle) and @is_close(middle, to) { @is_close(from, to) }

  prove every probe: Probe, t: Rational {
    if probe.is_along(@operation, from, to, t) {
      probe.is_along(@operation, from, middle, t.of_its_half())
        or probe.is_along(@operation, middle, to, t.of_its_half())
    }
  } by {
    half_of_a_step_is_straight(probe.section.a, from.section.a, middle.section.a, to.section.a, t)

    // The same goes for the other side.
    half_of_a_step_is_straight(probe.section.b, from.section.b, middle.section.b, to.section.b, t)

    // And for the drawn range.
    half_of_a_step_is_straight(probe.drawn, from.drawn, middle.drawn, to.drawn, t)
  }
}

// This is `is_close_on_step`, for the blends that an estimate's ranges are.
pub proof fn Curve.blend_is_close(
  self,
  widest: Range,
  lower: Section,
  upper: Section,
  section: Section,
  found: Range,
  fraction: Ratio,
) {
  require @is_measured_by(widest),
    @is_close_on_step(lower, upper),
    section.is_of(@operation),
    ratio.is_unit(fraction)
  require range.is_range_blend(section.a, lower.a, upper.a, fraction),
    range.is_range_blend(section.b, lower.b, upper.b, fraction)
  require range.is_range_blend(found, lower.outcomes.range, upper.outcomes.range, fraction)
  claim ends_are_near(found, section.outcomes.range, allowance(@operation, widest, section.b))

  blend_is_along(section.a, lower.a, upper.a, fraction)

  // The same goes for the other side.
  blend_is_along(section.b, lower.b, upper.b, fraction)

  // And for the drawn range.
  blend_is_along(found, lower.outcomes.range, upper.outcomes.range, fraction)
  prove Probe { section, drawn: found }.is_along(
    @operation,
    Probe.at_end(lower),
    Probe.at_end(upper),
    value_of(fraction),
  )
}

proof fn blend_is_along(blend: Range, from: Range, to: Range, fraction: Ratio) {
  require range.is_range_blend(blend, from, to, fraction)
  claim is_along(blend, from, to, value_of(fraction))

  rational.values_keep_blends(blend.low, from.low, to.low, fraction)
  rational.values_keep_blends(blend.high, from.high, to.high, fraction)
}
