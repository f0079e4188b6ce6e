// How far apart two straight lines are, and how far a product or a quotient of two is from
// straight.

part of rational

pub proof fn lines_keep_order(a: Rational, b: Rational, c: Rational, d: Rational, t: Rational) {
  require a.is_at_most(c), b.is_at_most(d), t.is_unit()
  claim a.toward(b, t).is_at_most(c.toward(d, t))

  n = common(a, b, c, d, d)
  order_of_fractions(a, n.a, c, n.c, n.bottom)
  blend_of_fractions(a, n.a, b, n.b, n.bottom, t)
  blend_of_fractions(c, n.c, d, n.d, n.bottom, t)
}

pub proof fn line_lies_between_its_ends(a: Rational, b: Rational, t: Rational) {
  require t.is_unit()
  claim if a.is_at_most(b) {
    a.is_at_most(a.toward(b, t)) and a.toward(b, t).is_at_most(b)
  }

  claim if b.is_at_most(a) {
    b.is_at_most(a.toward(b, t)) and a.toward(b, t).is_at_most(a)
  }

  prove a.toward(a, t).equals(a) and b.toward(b, t).equals(b)

  if a.is_at_most(b) { lines_keep_order(a, a, a, b, t) }
}

pub proof fn lines_stay_near(
  a: Rational,
  b: Rational,
  c: Rational,
  d: Rational,
  room: Rational,
  t: Rational,
) {
  require a.is_near(c, room), b.is_near(d, room), t.is_unit()
  claim a.toward(b, t).is_near(c.toward(d, t), room)

  n = common(a, b, c, d, room)
  nearness_of_fractions(a, n.a, c, n.c, room, n.e, n.bottom)
  nearness_of_fractions(b, n.b, d, n.d, room, n.e, n.bottom)
  blend_of_fractions(a, n.a, b, n.b, n.bottom, t)
  blend_of_fractions(c, n.c, d, n.d, n.bottom, t)
  mul_monotonic(n.a - n.c, n.e, t.bottom - t.top)
  mul_monotonic(n.c - n.a, n.e, t.bottom - t.top)
  mul_monotonic(n.b - n.d, n.e, t.top)
  mul_monotonic(n.d - n.b, n.e, t.top)
  nearness_of_fractions(
    a.toward(b, t),
    whole_blend(n.a, n.b, t),
    c.toward(d, t),
    whole_blend(n.c, n.d, t),
    room,
    n.e * t.bottom,
    n.bottom * t.bottom,
  )
}

pub spec fn Rational.is_in_first_half(self) -> Bool { 2 * @top <= @bottom }

// The same place as a fraction of the half that it's in.
pub spec fn Rational.of_its_half(self) -> Rational {
  Rational { top: if @is_in_first_half() { 2 * @top } else { 2 * @top - @bottom }, bottom: @bottom }
}

pub proof fn half_of_a_line_is_straight(a: Rational, middle: Rational, b: Rational, t: Rational) {
  require middle.equals(a.toward(b, one_over(2)))
  claim if t.is_in_first_half() { a.toward(b, t).equals(a.toward(middle, t.of_its_half())) }
  claim if not t.is_in_first_half() { a.toward(b, t).equals(middle.toward(b, t.of_its_half())) }

  n = common(a, b, b, b, b)
  (u, bottom) = (t.of_its_half(), n.bottom * 2)
  blend_of_fractions(a, n.a, b, n.b, n.bottom, one_over(2))
  equal_fractions(middle, a.toward(b, one_over(2)), n.a + n.b, bottom)
  top = whole_blend(n.a * 2, n.b * 2, t)
  blend_of_fractions(a, n.a * 2, b, n.b * 2, bottom, t)
  if t.is_in_first_half() {
    blend_of_fractions(a, n.a * 2, middle, n.a + n.b, bottom, u)
    order_of_fractions(a.toward(b, t), top, a.toward(middle, u), top, bottom * t.bottom)
  } else {
    blend_of_fractions(middle, n.a + n.b, b, n.b * 2, bottom, u)
    order_of_fractions(a.toward(b, t), top, middle.toward(b, u), top, bottom * t.bottom)
  }
}

// A number at the start of a step, at its end, and some fraction of the way along.
pub spec data Path { start: Rational, end: Rational, at: Rational }

pub spec fn Path.is_straight(self, t: Rational) -> Bool { @at.equals(@start.toward(@end, t)) }

pub spec fn Path.is_nearly_straight(self, t: Rational, room: Rational) -> Bool {
  @at.is_near(@start.toward(@end, t), room)
}

pub spec fn Path.is_product(self, x: Path, y: Path) -> Bool {
  @start.equals(x.start.times(y.start))
    and @end.equals(x.end.times(y.end))
    and @at.equals(x.at.times(y.at))
}

pub proof fn product_is_nearly_straight(
  z: Path,
  x: Path,
  dx: Rational,
  y: Path,
  dy: Rational,
  t: Rational,
) {
  require z.is_product(x, y), x.is_straight(t), y.is_straight(t), t.is_unit()
  require x.start.is_near(x.end, dx), y.start.is_near(y.end, dy)
  claim z.is_nearly_straight(t, dx.times(dy).times(one_over(4)))

  m = common(x.start, x.end, dx, dx, dx)
  n = common(y.start, y.end, dy, dy, dy)
  nearness_of_fractions(x.start, m.a, x.end, m.b, dx, m.c, m.bottom)
  nearness_of_fractions(y.start, n.a, y.end, n.b, dy, n.c, n.bottom)
  under = m.bottom * n.bottom
  bottom = under * t.bottom * (t.bottom * 4)

  (x_at, y_at) = (whole_blend(m.a, m.b, t), whole_blend(n.a, n.b, t))
  prove z.at.is_fraction(x_at * y_at * 4, bottom) by {
    blend_of_fractions(x.start, m.a, x.end, m.b, m.bottom, t)
    equal_fractions(x.at, x.start.toward(x.end, t), x_at, m.bottom * t.bottom)
    blend_of_fractions(y.start, n.a, y.end, n.b, n.bottom, t)
    equal_product(z.at, x.at, x_at, m.bottom * t.bottom, y.at, y_at, n.bottom * t.bottom)
  }

  line = z.start.toward(z.end, t)
  line_at = whole_blend(m.a * n.a, m.b * n.b, t)
  prove line.is_fraction(line_at * (t.bottom * 4), bottom) by {
    equal_product(z.start, x.start, m.a, m.bottom, y.start, n.a, n.bottom)
    equal_product(z.end, x.end, m.b, m.bottom, y.end, n.b, n.bottom)
    blend_of_fractions(z.start, m.a * n.a, z.end, m.b * n.b, under, t)
    wider_fraction(line, line_at, under * t.bottom, t.bottom * 4)
  }

  room = dx.times(dy).times(one_over(4))
  prove room.is_fraction(m.c * n.c * (t.bottom * t.bottom), bottom) by {
    product_of_fractions(dx, m.c, m.bottom, dy, n.c, n.bottom)
    product_of_fractions(dx.times(dy), m.c * n.c, under, one_over(4), 1, 4)
    wider_fraction(room, m.c * n.c, under * 4, t.bottom * t.bottom)
  }

  whole_product_is_nearly_straight(m.a, m.b, m.c, n.a, n.b, n.c, t)
  nearness_of_fractions(
    z.at,
    x_at * y_at * 4,
    line,
    line_at * (t.bottom * 4),
    room,
    m.c * n.c * (t.bottom * t.bottom),
    bottom,
  )
}

proof fn equal_product(
  z: Rational,
  a: Rational,
  x: Int,
  under_x: Int,
  b: Rational,
  y: Int,
  under_y: Int,
) {
  require z.equals(a.times(b)), a.is_fraction(x, under_x), b.is_fraction(y, under_y)
  claim z.is_fraction(x * y, under_x * under_y)
}

proof fn whole_product_is_nearly_straight(
  x0: Int,
  x1: Int,
  dx: Int,
  y0: Int,
  y1: Int,
  dy: Int,
  t: Rational,
) {
  require (x0 - x1).abs() <= dx, (y0 - y1).abs() <= dy, t.is_unit()

  spec off = whole_blend(x0, x1, t) * whole_blend(y0, y1, t) * 4
    - whole_blend(x0 * y0, x1 * y1, t) * (t.bottom * 4)

  claim off.abs() <= dx * dy * (t.bottom * t.bottom)

  spread = 4 * t.top * (t.bottom - t.top)

  // The error is the product of the two moves and t * (1 - t).
  prove off == (x0 - x1) * (y1 - y0) * spread

  // And t * (1 - t) is short of 1/4 by a square.
  prove t.bottom * t.bottom - spread == (t.bottom - 2 * t.top) * (t.bottom - 2 * t.top)
  sizes_multiply((x0 - x1) * (y1 - y0), dx * dy, spread, t.bottom * t.bottom)
}

proof fn sizes_multiply(a: Int, a_limit: Int, b: Int, b_limit: Int) {
  require a.abs() <= a_limit, b.abs() <= b_limit
  claim (a * b).abs() <= a_limit * b_limit
}

// Here z = x / y, and y moves by at most `share` of its smaller size. The line of z times y is a
// product, whose own line is x.
pub proof fn quotient_is_nearly_straight(
  z: Path,
  dz: Rational,
  x: Path,
  y: Path,
  share: Rational,
  t: Rational,
) {
  require x.is_product(z, y), x.is_straight(t), y.is_straight(t), t.is_unit()
  require y.start.top.sign() == y.end.top.sign(), y.start.top != 0
  require z.start.is_near(z.end, dz)
  require y.start.distance_to(y.end).over(y.start.size().or_smaller(y.end.size())).is_at_most(share)
  claim z.is_nearly_straight(t, dz.times(share).times(one_over(4)))

  least = y.start.size().or_smaller(y.end.size())
  prove least.top > 0 and least.is_at_most(y.at.size()) by {
    line_lies_between_its_ends(y.start, y.end, t)
    if y.start.is_at_most(y.at) { sizes_follow_order(y.start, y.at) }
    if y.end.is_at_most(y.at) { sizes_follow_order(y.end, y.at) }
    if y.at.is_at_most(y.start) { sizes_follow_order(y.at, y.start) }

    // The last two cases are for a negative divisor.
    if y.at.is_at_most(y.end) { sizes_follow_order(y.at, y.end) }
  }

  dy = share.times(y.at.size())
  prove y.start.is_near(y.end, dy) by {
    larger_divisor_gives_less(y.start.distance_to(y.end), least, y.at.size())
    dividend_is_limited(y.start.distance_to(y.end), y.at.size(), share)
  }

  line = z.start.toward(z.end, t)
  product_is_nearly_straight(
    Path { ..x, at: line.times(y.at) },
    Path { ..z, at: line },
    dz,
    y,
    dy,
    t,
  )
  room = dz.times(share).times(one_over(4))
  prove dz.times(dy).times(one_over(4)) == room.times(y.at.size())
  equal_numbers_are_as_near(
    x.start.toward(x.end, t),
    z.at.times(y.at),
    line.times(y.at),
    room.times(y.at.size()),
  )
  factor_cancels(z.at, line, room, y.at)
}

proof fn dividend_is_limited(dividend: Rational, divisor: Rational, limit: Rational) {
  require divisor.top > 0, dividend.over(divisor).is_at_most(limit)
  claim dividend.is_at_most(limit.times(divisor))
}

proof fn factor_cancels(a: Rational, b: Rational, room: Rational, factor: Rational) {
  require factor.top != 0, a.times(factor).is_near(b.times(factor), room.times(factor.size()))
  claim a.is_near(b, room)

  n = common(a, b, room, room, room)
  product_of_fractions(a, n.a, n.bottom, factor, factor.top, factor.bottom)
  product_of_fractions(b, n.b, n.bottom, factor, factor.top, factor.bottom)
  product_of_fractions(room, n.c, n.bottom, factor.size(), factor.top.abs(), factor.bottom)
  nearness_of_fractions(
    a.times(factor),
    n.a * factor.top,
    b.times(factor),
    n.b * factor.top,
    room.times(factor.size()),
    n.c * factor.top.abs(),
    n.bottom * factor.bottom,
  )
  nearness_of_fractions(a, n.a, b, n.b, room, n.c, n.bottom)
}

pub spec fn Path.is_under(self, other: Path) -> Bool {
  @start.is_at_most(other.start) and @end.is_at_most(other.end) and @at.is_at_most(other.at)
}

pub proof fn one_way_path_is_nearly_straight(path: Path, room: Rational, t: Rational) {
  require t.is_unit(), path.start.is_near(path.end, room)
  require (path.start.is_at_most(path.at) and path.at.is_at_most(path.end))
    or (path.end.is_at_most(path.at) and path.at.is_at_most(path.start))
  claim path.is_nearly_straight(t, room)

  line_lies_between_its_ends(path.start, path.end, t)
  line = path.start.toward(path.end, t)
  if path.start.is_at_most(path.end) {
    inner_numbers_are_nearer(path.at, line, path.start, path.end, room)
  } else {
    // The same goes for a path that falls.
    inner_numbers_are_nearer(path.at, line, path.end, path.start, room)
  }
}

// The path is on the same side of two others. It meets one of them at t, and the other at its ends.
pub proof fn outermost_path_is_nearly_straight(
  path: Path,
  at_t: Path,
  at_ends: Path,
  room: Rational,
  t: Rational,
) {
  require t.is_unit(), at_t.is_nearly_straight(t, room), at_ends.is_nearly_straight(t, room)
  require path.at == at_t.at, path.start == at_ends.start, path.end == at_ends.end
  require (path.is_under(at_t) and path.is_under(at_ends))
    or (at_t.is_under(path) and at_ends.is_under(path))
  claim path.is_nearly_straight(t, room)

  if path.is_under(at_t) {
    lines_keep_order(path.start, path.end, at_t.start, at_t.end, t)
  }

  // The same goes for a path that's over the others.
  if at_t.is_under(path) {
    lines_keep_order(at_t.start, at_t.end, path.start, path.end, t)
  }

  outermost_numbers_are_near(
    path.at,
    path.start.toward(path.end, t),
    at_t.start.toward(at_t.end, t),
    at_ends.at,
    room,
  )
}

pub proof fn line_is_near_path(
  line: Path,
  path: Path,
  error: Rational,
  bend: Rational,
  t: Rational,
) {
  require t.is_unit(), line.is_straight(t), path.is_nearly_straight(t, bend)
  require line.start.is_near(path.start, error), line.end.is_near(path.end, error)
  claim line.at.is_near(path.at, error.plus(bend))

  chord = path.start.toward(path.end, t)
  lines_stay_near(line.start, line.end, path.start, path.end, error, t)
  equal_numbers_are_as_near(line.at, line.start.toward(line.end, t), chord, error)
  distances_add_up(line.at, chord, path.at, error, bend)
}
