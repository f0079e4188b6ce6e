// Rationals are ordered as Ratios are, and their arithmetic keeps that order.

part of rational

pub proof fn order_is_total(a: Rational, b: Rational) {
  about a.is_at_most(b)
  claim a.is_at_most(b) or b.is_at_most(a)
}

pub proof fn order_is_transitive(a: Rational, b: Rational, c: Rational) {
  about a.is_at_most(b), b.is_at_most(c)
  claim if a.is_at_most(b) and b.is_at_most(c) { a.is_at_most(c) }
}

pub proof fn order_follows_signs(a: Rational, b: Rational) {
  about a.is_at_most(b)
  claim if a.is_at_most(b) { a.top.sign() <= b.top.sign() }
  claim if a.top <= 0 <= b.top { a.is_at_most(b) }
}

pub proof fn values_keep_order(a: Ratio, b: Ratio) {
  about value_of(a).is_at_most(value_of(b))
  claim value_of(a).is_at_most(value_of(b)) == at_most(a, b)
}

pub proof fn values_keep_products(product: Ratio, a: Ratio, b: Ratio) {
  require is_product(product, a, b)
  claim value_of(product).equals(value_of(a).times(value_of(b)))
}

pub proof fn values_keep_blends(blend: Ratio, start: Ratio, end: Ratio, fraction: Ratio) {
  require is_blend(blend, start, end, fraction)
  claim value_of(blend).equals(value_of(start).toward(value_of(end), value_of(fraction)))
}

pub proof fn values_keep_middles(middle: Ratio, start: Ratio, end: Ratio, half: Ratio) {
  require is_blend(middle, start, end, half), half.is_fraction(1, 2)
  claim value_of(middle).equals(value_of(start).toward(value_of(end), one_over(2)))

  values_keep_blends(middle, start, end, half)
  prove value_of(start)
    .toward(value_of(end), value_of(half))
    .equals(value_of(start).toward(value_of(end), one_over(2)))
}

// The proofs below put their numbers over one denominator, and then work with whole numbers.
pub spec fn Rational.is_fraction(self, top: Int, bottom: Int) -> Bool {
  opaque
  bottom > 0 and @top * bottom == top * @bottom
}

pub proof fn order_of_fractions(a: Rational, x: Int, b: Rational, y: Int, bottom: Int) {
  require a.is_fraction(x, bottom), b.is_fraction(y, bottom)
  claim a.is_at_most(b) == (x <= y)
}

proof fn equal_fractions(a: Rational, b: Rational, top: Int, bottom: Int) {
  require a.equals(b), b.is_fraction(top, bottom)
  claim a.is_fraction(top, bottom)
}

pub proof fn distance_of_fractions(a: Rational, x: Int, b: Rational, y: Int, bottom: Int) {
  require a.is_fraction(x, bottom), b.is_fraction(y, bottom)
  claim a.distance_to(b).is_fraction((x - y).abs(), bottom)
}

proof fn product_of_fractions(
  a: Rational,
  x: Int,
  under_x: Int,
  b: Rational,
  y: Int,
  under_y: Int,
) {
  require a.is_fraction(x, under_x), b.is_fraction(y, under_y)
  claim a.times(b).is_fraction(x * y, under_x * under_y)
}

proof fn blend_of_fractions(a: Rational, x: Int, b: Rational, y: Int, bottom: Int, t: Rational) {
  require a.is_fraction(x, bottom), b.is_fraction(y, bottom)
  claim a.toward(b, t).is_fraction(whole_blend(x, y, t), bottom * t.bottom)
}

// A blend of two whole numbers, times the fraction's denominator.
spec fn whole_blend(start: Int, end: Int, t: Rational) -> Int {
  start * (t.bottom - t.top) + end * t.top
}

proof fn wider_fraction(a: Rational, top: Int, bottom: Int, factor: Int) {
  require a.is_fraction(top, bottom), factor > 0
  claim a.is_fraction(top * factor, bottom * factor)
}

// Five numbers over one denominator. A proof that has fewer repeats one.
spec data Common { a: Int, b: Int, c: Int, d: Int, e: Int, bottom: Int }

spec fn common(a: Rational, b: Rational, c: Rational, d: Rational, e: Rational) -> Common {
  opaque

  claim a.is_fraction(result.a, result.bottom) and b.is_fraction(result.b, result.bottom)
  claim c.is_fraction(result.c, result.bottom) and d.is_fraction(result.d, result.bottom)
  claim e.is_fraction(result.e, result.bottom) and result.bottom > 0

  Common {
    a: a.top * b.bottom * c.bottom * d.bottom * e.bottom,
    b: a.bottom * b.top * c.bottom * d.bottom * e.bottom,
    c: a.bottom * b.bottom * c.top * d.bottom * e.bottom,
    d: a.bottom * b.bottom * c.bottom * d.top * e.bottom,
    e: a.bottom * b.bottom * c.bottom * d.bottom * e.top,
    bottom: a.bottom * b.bottom * c.bottom * d.bottom * e.bottom,
  }
}

pub proof fn products_keep_order(a: Rational, b: Rational, c: Rational, d: Rational) {
  require a.top >= 0, b.top >= 0, a.is_at_most(c), b.is_at_most(d)
  claim a.times(b).is_at_most(c.times(d)) and a.times(b).top >= 0
}

pub proof fn larger_divisor_gives_less(a: Rational, small: Rational, large: Rational) {
  require a.top >= 0, small.top > 0, small.is_at_most(large)
  claim a.over(large).is_at_most(a.over(small))
}

pub proof fn sizes_follow_order(a: Rational, b: Rational) {
  require a.is_at_most(b)
  claim if a.top >= 0 { a.size().is_at_most(b.size()) }
  claim if b.top <= 0 { b.size().is_at_most(a.size()) }
}

proof fn nearness_of_fractions(
  a: Rational,
  x: Int,
  b: Rational,
  y: Int,
  room: Rational,
  z: Int,
  bottom: Int,
) {
  require a.is_fraction(x, bottom), b.is_fraction(y, bottom), room.is_fraction(z, bottom)
  claim a.is_near(b, room) == ((x - y).abs() <= z)

  distance_of_fractions(a, x, b, y, bottom)
}

pub proof fn distances_commute(a: Rational, b: Rational) {
  about a.distance_to(b)
  claim a.distance_to(b) == b.distance_to(a) and a.distance_to(b).top >= 0
}

pub proof fn distances_add_up(
  a: Rational,
  b: Rational,
  c: Rational,
  first: Rational,
  second: Rational,
) {
  require a.is_near(b, first), b.is_near(c, second)
  claim a.is_near(c, first.plus(second))

  n = common(a, b, c, first, second)
  nearness_of_fractions(a, n.a, b, n.b, first, n.d, n.bottom)
  nearness_of_fractions(b, n.b, c, n.c, second, n.e, n.bottom)
  nearness_of_fractions(a, n.a, c, n.c, first.plus(second), n.d + n.e, n.bottom)
}

// Two numbers that lie between two others are at least as near as those.
pub proof fn inner_numbers_are_nearer(
  a: Rational,
  b: Rational,
  low: Rational,
  high: Rational,
  room: Rational,
) {
  require low.is_at_most(a), a.is_at_most(high), low.is_at_most(b), b.is_at_most(high)
  require low.is_near(high, room)
  claim a.is_near(b, room)

  n = common(a, b, low, high, room)
  order_of_fractions(low, n.c, a, n.a, n.bottom)
  nearness_of_fractions(low, n.c, high, n.d, room, n.e, n.bottom)
  nearness_of_fractions(a, n.a, b, n.b, room, n.e, n.bottom)
}

// Two numbers are near if each is near a number that the other is at least as far out as.
pub proof fn outermost_numbers_are_near(
  a: Rational,
  b: Rational,
  near_a: Rational,
  near_b: Rational,
  room: Rational,
) {
  require a.is_near(near_a, room), b.is_near(near_b, room)
  require (near_a.is_at_most(b) and near_b.is_at_most(a))
    or (b.is_at_most(near_a) and a.is_at_most(near_b))
  claim a.is_near(b, room)

  n = common(a, b, near_a, near_b, room)
  order_of_fractions(near_a, n.c, b, n.b, n.bottom)
  nearness_of_fractions(a, n.a, near_a, n.c, room, n.e, n.bottom)
  nearness_of_fractions(b, n.b, near_b, n.d, room, n.e, n.bottom)
  nearness_of_fractions(a, n.a, b, n.b, room, n.e, n.bottom)
}

pub proof fn equal_numbers_are_as_near(a: Rational, again: Rational, b: Rational, room: Rational) {
  require a.equals(again)
  claim a.is_near(b, room) == again.is_near(b, room)

  n = common(again, b, room, room, room)
  nearness_of_fractions(a, n.a, b, n.b, room, n.c, n.bottom)
}
