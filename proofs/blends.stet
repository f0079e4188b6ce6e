// A blend is a point on a straight line, and any part of a straight line is straight too.

part of ratio

// Has the sign of `number` minus a blend, so a proof can speak of a blend that the code never works
// out.
pub spec fn overshoot(number: Ratio, start: Ratio, end: Ratio, fraction: Ratio) -> Int {
  opaque
  number.top() * (start.bottom() * end.bottom() * fraction.bottom())
    - blend_top(start, end, fraction) * number.bottom()
}

pub proof fn blends_have_no_overshoot(number: Ratio, start: Ratio, end: Ratio, fraction: Ratio) {
  about overshoot(number, start, end, fraction)
  claim is_blend(number, start, end, fraction) == (overshoot(number, start, end, fraction) == 0)
}

pub proof fn overshoot_orders_blend(
  number: Ratio,
  blend: Ratio,
  start: Ratio,
  end: Ratio,
  fraction: Ratio,
) {
  require is_blend(blend, start, end, fraction)
  claim at_most(number, blend) == (overshoot(number, start, end, fraction) <= 0)
  claim at_most(blend, number) == (overshoot(number, start, end, fraction) >= 0)

  top = blend_top(start, end, fraction)
  bottom = start.bottom() * end.bottom() * fraction.bottom()
  order_of_fractions(number, number.top(), number.bottom(), blend, top, bottom)
  order_of_fractions(blend, top, bottom, number, number.top(), number.bottom())
}

// A blend of a and b is under the blend of higher ends, and over that of lower ones.
pub proof fn overshoot_follows_ends(
  blend: Ratio,
  a: Ratio,
  b: Ratio,
  c: Ratio,
  d: Ratio,
  fraction: Ratio,
) {
  require is_blend(blend, a, b, fraction), is_unit(fraction)
  claim if at_most(a, c) and at_most(b, d) { overshoot(blend, c, d, fraction) <= 0 }
  claim if at_most(c, a) and at_most(d, b) { overshoot(blend, c, d, fraction) >= 0 }

  (ours, theirs) = (a.bottom() * b.bottom(), c.bottom() * d.bottom())
  start_weight = b.bottom() * d.bottom() * blend.bottom() * (fraction.bottom() - fraction.top())
  end_weight = a.bottom() * c.bottom() * blend.bottom() * fraction.top()
  multiply_both_sides(
    blend.top() * (ours * fraction.bottom()),
    blend_top(a, b, fraction) * blend.bottom(),
    theirs,
  )
  prove overshoot(blend, c, d, fraction) * ours
    == -gap(a, c) * start_weight - gap(b, d) * end_weight
  scaling_keeps_order(0, gap(a, c), start_weight)
  scaling_keeps_order(0, gap(b, d), end_weight)
  scaling_keeps_order(0, overshoot(blend, c, d, fraction), ours)
}

pub proof fn negation_keeps_blends(
  minus: (Ratio, Ratio, Ratio),
  plus: (Ratio, Ratio, Ratio),
  fraction: Ratio,
) {
  require is_negation(minus.0, plus.0), is_negation(minus.1, plus.1), is_negation(minus.2, plus.2)
  require is_blend(plus.2, plus.0, plus.1, fraction)
  claim is_blend(minus.2, minus.0, minus.1, fraction)
}

pub proof fn end_is_a_blend(number: Ratio, start: Ratio, end: Ratio, one: Ratio) {
  require equal(number, end), one.is_whole(1)
  claim is_blend(number, start, end, one)

  multiply_both_sides(
    number.top() * end.bottom(),
    end.top() * number.bottom(),
    start.bottom() * one.bottom(),
  )
}

// If a, b and c are p, q and r of the way along one line, c stands to a and b as r does to p and q.
pub proof fn blends_keep_proportions(
  a: Ratio,
  p: Ratio,
  b: Ratio,
  q: Ratio,
  c: Ratio,
  r: Ratio,
  start: Ratio,
  end: Ratio,
  fraction: Ratio,
) {
  require is_blend(a, start, end, p), is_blend(b, start, end, q), is_blend(c, start, end, r)

  spec beyond = overshoot(c, a, b, fraction)
  spec further = overshoot(r, p, q, fraction)

  claim (beyond == 0) == (equal(start, end) or further == 0)
  claim (beyond > 0) == (below(start, end) and further > 0 or below(end, start) and further < 0)

  // Over common denominators, the numerators are on a straight line too.
  parts = p.bottom() * q.bottom() * r.bottom()
  p_top = p.top() * q.bottom() * r.bottom()
  q_top = q.top() * p.bottom() * r.bottom()
  r_top = r.top() * p.bottom() * q.bottom()
  overshoot_of_fractions(r, r_top, p, p_top, q, q_top, parts, fraction)

  (base, slope) = (start.top() * end.bottom() * parts, gap(start, end))
  bottom = start.bottom() * end.bottom() * parts
  blend_as_fraction(a, start, end, p, p_top, parts)
  blend_as_fraction(b, start, end, q, q_top, parts)
  blend_as_fraction(c, start, end, r, r_top, parts)
  overshoot_of_fractions(
    c,
    base + slope * r_top,
    a,
    base + slope * p_top,
    b,
    base + slope * q_top,
    bottom,
    fraction,
  )
  lines_keep_proportions(base, slope, r_top, p_top, q_top, fraction)
}

// As `overshoot`, for whole numbers.
spec fn whole_overshoot(number: Int, start: Int, end: Int, fraction: Ratio) -> Int {
  opaque
  number * fraction.bottom() - whole_blend(start, end, fraction)
}

proof fn lines_keep_proportions(base: Int, slope: Int, r: Int, p: Int, q: Int, fraction: Ratio) {
  spec beyond = whole_overshoot(base + slope * r, base + slope * p, base + slope * q, fraction)
  spec further = whole_overshoot(r, p, q, fraction)

  claim (beyond == 0) == (slope == 0 or further == 0)
  claim (beyond > 0) == (slope > 0 and further > 0 or slope < 0 and further < 0)

  signs_multiply(beyond, 1, slope, further, 1)
}

proof fn overshoot_of_fractions(
  number: Ratio,
  top: Int,
  start: Ratio,
  start_top: Int,
  end: Ratio,
  end_top: Int,
  bottom: Int,
  fraction: Ratio,
) {
  require bottom > 0, number.is_fraction(top, bottom)
  require start.is_fraction(start_top, bottom), end.is_fraction(end_top, bottom)

  spec beyond = overshoot(number, start, end, fraction)
  spec whole = whole_overshoot(top, start_top, end_top, fraction)

  claim (beyond == 0) == (whole == 0) and (beyond > 0) == (whole > 0)

  rest = fraction.bottom() - fraction.top()

  // Each fraction's equation is multiplied by the other denominators.
  multiply_both_sides(
    number.top() * bottom,
    top * number.bottom(),
    start.bottom() * end.bottom() * fraction.bottom(),
  )
  multiply_both_sides(
    start.top() * bottom,
    start_top * start.bottom(),
    number.bottom() * end.bottom() * rest,
  )
  multiply_both_sides(
    end.top() * bottom,
    end_top * end.bottom(),
    number.bottom() * start.bottom() * fraction.top(),
  )
  signs_multiply(beyond, bottom, whole, 1, number.bottom() * start.bottom() * end.bottom())
}

proof fn blend_as_fraction(
  blend: Ratio,
  start: Ratio,
  end: Ratio,
  fraction: Ratio,
  top: Int,
  parts: Int,
) {
  require is_blend(blend, start, end, fraction), fraction.is_fraction(top, parts)
  claim blend.is_fraction(
    start.top() * end.bottom() * parts + gap(start, end) * top,
    start.bottom() * end.bottom() * parts,
  )

  ends = start.bottom() * end.bottom()
  multiply_both_sides(
    blend.top() * (ends * fraction.bottom()),
    blend_top(start, end, fraction) * blend.bottom(),
    parts,
  )
  scaling_keeps_order(
    blend.top() * (ends * parts),
    (start.top() * end.bottom() * parts + gap(start, end) * top) * blend.bottom(),
    fraction.bottom(),
  )
}

// A blend of two sums is the sum of the blends. Each argument is a start, an end and their blend.
pub proof fn blends_add_up(
  sum: (Ratio, Ratio, Ratio),
  a: (Ratio, Ratio, Ratio),
  b: (Ratio, Ratio, Ratio),
  fraction: Ratio,
) {
  require is_sum(sum.0, a.0, b.0), is_sum(sum.1, a.1, b.1), is_blend(sum.2, sum.0, sum.1, fraction)
  require is_blend(a.2, a.0, a.1, fraction), is_blend(b.2, b.0, b.1, fraction)
  claim is_sum(sum.2, a.2, b.2)

  (a_bottoms, b_bottoms) = (a.0.bottom() * a.1.bottom(), b.0.bottom() * b.1.bottom())
  bottom = a_bottoms * b_bottoms
  (a_start, a_end) = (a.0.top() * a.1.bottom() * b_bottoms, a.1.top() * a.0.bottom() * b_bottoms)
  (b_start, b_end) = (b.0.top() * b.1.bottom() * a_bottoms, b.1.top() * b.0.bottom() * a_bottoms)
  sum_of_fractions(sum.0, a.0, a_start, b.0, b_start, bottom)
  sum_of_fractions(sum.1, a.1, a_end, b.1, b_end, bottom)
  blend_of_fractions(a.2, a.0, a_start, a.1, a_end, bottom, fraction)
  blend_of_fractions(b.2, b.0, b_start, b.1, b_end, bottom, fraction)
  blend_of_fractions(sum.2, sum.0, a_start + b_start, sum.1, a_end + b_end, bottom, fraction)
  sum_of_fractions(
    sum.2,
    a.2,
    whole_blend(a_start, a_end, fraction),
    b.2,
    whole_blend(b_start, b_end, fraction),
    bottom * fraction.bottom(),
  )
}

// A blend of two whole numbers, times the fraction's denominator.
spec fn whole_blend(start: Int, end: Int, fraction: Ratio) -> Int {
  start * (fraction.bottom() - fraction.top()) + end * fraction.top()
}

proof fn sum_of_fractions(sum: Ratio, a: Ratio, a_top: Int, b: Ratio, b_top: Int, bottom: Int) {
  require bottom > 0, a.is_fraction(a_top, bottom), b.is_fraction(b_top, bottom)
  claim is_sum(sum, a, b) == sum.is_fraction(a_top + b_top, bottom)
}

proof fn blend_of_fractions(
  blend: Ratio,
  start: Ratio,
  start_top: Int,
  end: Ratio,
  end_top: Int,
  bottom: Int,
  fraction: Ratio,
) {
  require is_blend(blend, start, end, fraction)
  require start.is_fraction(start_top, bottom), end.is_fraction(end_top, bottom)
  claim blend.is_fraction(whole_blend(start_top, end_top, fraction), bottom * fraction.bottom())

  ends = start.bottom() * end.bottom()
  rest = fraction.bottom() - fraction.top()
  multiply_both_sides(
    blend.top() * (ends * fraction.bottom()),
    blend_top(start, end, fraction) * blend.bottom(),
    bottom,
  )
  multiply_both_sides(
    start.top() * bottom,
    start_top * start.bottom(),
    end.bottom() * rest * blend.bottom(),
  )
  multiply_both_sides(
    end.top() * bottom,
    end_top * end.bottom(),
    start.bottom() * fraction.top() * blend.bottom(),
  )
  scaling_keeps_order(
    blend.top() * (bottom * fraction.bottom()),
    whole_blend(start_top, end_top, fraction) * blend.bottom(),
    ends,
  )
}
