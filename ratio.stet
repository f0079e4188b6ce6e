// Exact fractions of any size. Every figure and level in the package is one, so nothing overflows,
// and no rounding can push one range outside another.

import big { Integer }
import decimal
import ./rational { one_over, value_of }

part ratio_text, ratio_rounding, proofs/ratio, proofs/blends, proofs/moments, proofs/rounding

// A Ratio is kept in lowest terms, so `==` compares values.
pub type Ratio { pub readonly numerator: Integer, pub readonly denominator: Integer }
  claim @denominator.value() > 0

Ratio is Equal

pub fn Ratio.new(whole: Int) -> Ratio {
  claim result.is_whole(whole)

  Ratio.from_integer(Integer.from_int(whole))
}

pub fn Ratio.from_integer(take whole: Integer) -> Ratio {
  claim result.is_whole((old whole).value())

  Ratio { numerator: whole, denominator: Integer.from_int(1) }
}

// Returns none if the denominator is 0.
pub fn Ratio.fraction(numerator: Int, denominator: Int) -> Ratio? {
  claim (result is none) == (denominator == 0)
  claim if result is some(ratio) { ratio.top() * denominator == numerator * ratio.bottom() }

  if denominator == 0 { return none }
  in_lowest_terms(Integer.from_int(numerator), Integer.from_int(denominator))
}

fn in_lowest_terms(top: Integer, bottom: Integer) -> Ratio {
  proved require bottom.value() != 0
  claim result.top() * bottom.value() == top.value() * result.bottom()

  common = Integer.from_sign_and_magnitude(bottom.negative, top.magnitude.gcd(bottom.magnitude))
  Ratio { numerator: exact_quotient(top, common), denominator: exact_quotient(bottom, common) }
}

// The library's gcd isn't proved, so this checks that it really is a divisor.
fn exact_quotient(dividend: Integer, divisor: Integer) -> Integer {
  claim result.value() * divisor.value() == dividend.value()
  claim divisor.value() != 0

  if divisor.to_int() == 1 { return dividend }
  division = dividend.div_rem_truncated(divisor) else panic("a common divisor isn't 0")
  if not division.remainder.is_zero() { panic("a common divisor leaves no remainder") }
  division.quotient
}

// Returns -1, 0 or 1, as this number is negative, zero or positive.
pub fn Ratio.sign(self) -> Int {
  claim result == @top().sign()

  @numerator.sign()
}

// Returns -1, 0 or 1, as this number is less than, equal to or greater than the other.
pub fn Ratio.compare(self, other: Ratio) -> Int {
  claim (result <= 0) == at_most(self, other)
  claim (result >= 0) == at_most(other, self)

  @numerator.mul(other.denominator).compare(other.numerator.mul(@denominator))
}

pub fn Ratio.is_below(self, other: Ratio) -> Bool {
  claim result == below(self, other)

  @compare(other) < 0
}

pub fn Ratio.neg(self) -> Ratio {
  claim is_negation(result, self)

  Ratio { numerator: @numerator.neg(), denominator: @denominator }
}

pub fn Ratio.add(self, other: Ratio) -> Ratio {
  claim is_sum(result, self, other)

  // Only a factor that the denominators share can cancel. Looking for no other is much quicker when
  // a long total gains a short term, as in the average of a quotient that has many levels.
  common =
    Integer.from_sign_and_magnitude(false, @denominator.magnitude.gcd(other.denominator.magnitude))
  (ours, theirs) = (exact_quotient(@denominator, common), exact_quotient(other.denominator, common))
  reduced = in_lowest_terms(@numerator.mul(theirs).add(other.numerator.mul(ours)), common)
  Ratio { numerator: reduced.numerator, denominator: reduced.denominator.mul(ours).mul(theirs) }
}

pub fn Ratio.sub(self, other: Ratio) -> Ratio {
  claim is_difference(result, self, other)
  claim (result.top() >= 0) == at_most(other, self)

  difference = @add(other.neg())
  proof sum_commutes(self, difference, other)
  difference
}

pub fn Ratio.mul(self, other: Ratio) -> Ratio {
  claim is_product(result, self, other)
  claim if @top() >= 0 and other.top() >= 0 { result.top() >= 0 }

  in_lowest_terms(@numerator.mul(other.numerator), @denominator.mul(other.denominator))
}

// Returns 1 divided by this number, or none if it's 0.
pub fn Ratio.reciprocal(self) -> Ratio? {
  claim (result is none) == (@top() == 0)
  claim if result is some(inverse) { is_reciprocal(inverse, self) }

  if @numerator.is_zero() { return none }
  numerator = if @numerator.negative { @denominator.neg() } else { @denominator }
  Ratio { numerator, denominator: @numerator.abs() }
}

// Returns none if the divisor is 0.
pub fn Ratio.div(self, divisor: Ratio) -> Ratio? {
  claim (result is none) == (divisor.top() == 0)
  claim if result is some(quotient) { is_quotient(quotient, self, divisor) }

  @mul(try divisor.reciprocal())
}

// Whether the number is from 0 to 1, as a level or a degree has to be.
pub fn Ratio.is_proportion(self) -> Bool {
  claim result == is_unit(self)

  @sign() >= 0 and @numerator.compare(@denominator) <= 0
}

// Returns 1 minus this number.
internal fn Ratio.complement(self) -> Ratio {
  claim result.top() == @bottom() - @top() and result.bottom() == @bottom()

  Ratio { numerator: @denominator.sub(@numerator), denominator: @denominator }
}

// Returns the number that's this fraction of the way from here to `end`.
internal fn Ratio.toward(self, end: Ratio, fraction: Ratio) -> Ratio {
  claim is_blend(result, self, end, fraction)

  if fraction.sign() == 0 { return self }
  rest = fraction.denominator.sub(fraction.numerator)
  start_part = @numerator.mul(end.denominator).mul(rest)
  end_part = end.numerator.mul(@denominator).mul(fraction.numerator)
  bottom = @denominator.mul(end.denominator).mul(fraction.denominator)
  in_lowest_terms(start_part.add(end_part), bottom)
}

internal fn Ratio.halfway_to(self, end: Ratio) -> Ratio {
  claim if below(self, end) { below(self, result) and below(result, end) }
  claim if at_most(self, end) { at_most(self, result) and at_most(result, end) }

  half = Ratio.fraction(1, 2) else panic("2 isn't 0")
  middle = @toward(end, half)
  proof {
    blend_leaves_start(middle, self, end, half)
    blend_reaches_end(middle, self, end, half)
  }

  middle
}

// Returns how far this number is along the way from `start` to `end`, which undoes `toward`.
internal fn Ratio.progress(self, start: Ratio, end: Ratio) -> Ratio {
  proved require not equal(start, end)
  claim is_blend(self, start, end, result)

  traveled = @numerator.mul(start.denominator).sub(start.numerator.mul(@denominator))
  distance = end.numerator.mul(start.denominator).sub(start.numerator.mul(end.denominator))
  in_lowest_terms(traveled.mul(end.denominator), distance.mul(@denominator))
}

// The terms that claims use. Those that are opaque are known by the lemmas in proofs/ratio.stet.

pub spec fn Ratio.top(self) -> Int { @numerator.value() }
pub spec fn Ratio.bottom(self) -> Int { @denominator.value() }
pub spec fn Ratio.is_whole(self, whole: Int) -> Bool { @top() == whole * @bottom() }

pub spec fn Ratio.is_fraction(self, top: Int, bottom: Int) -> Bool {
  @top() * bottom == top * @bottom()
}

pub spec fn is_unit(a: Ratio) -> Bool { 0 <= a.top() <= a.bottom() }

pub spec fn at_most(a: Ratio, b: Ratio) -> Bool {
  opaque
  a.top() * b.bottom() <= b.top() * a.bottom()
}

pub inline spec fn below(a: Ratio, b: Ratio) -> Bool { not at_most(b, a) }
pub inline spec fn equal(a: Ratio, b: Ratio) -> Bool { at_most(a, b) and at_most(b, a) }

pub spec fn is_negation(negation: Ratio, a: Ratio) -> Bool {
  opaque
  negation.top() == -a.top() and negation.bottom() == a.bottom()
}

pub spec fn is_sum(sum: Ratio, a: Ratio, b: Ratio) -> Bool {
  opaque
  sum.top() * (a.bottom() * b.bottom())
    == (a.top() * b.bottom() + b.top() * a.bottom()) * sum.bottom()
}

// Has the sign of a + b - 1.
pub spec fn sum_over_one(a: Ratio, b: Ratio) -> Int {
  opaque
  a.top() * b.bottom() + b.top() * a.bottom() - a.bottom() * b.bottom()
}

pub inline spec fn is_difference(difference: Ratio, a: Ratio, b: Ratio) -> Bool {
  is_sum(a, difference, b)
}

pub spec fn is_product(product: Ratio, a: Ratio, b: Ratio) -> Bool {
  opaque
  product.top() * (a.bottom() * b.bottom()) == (a.top() * b.top()) * product.bottom()
}

pub inline spec fn is_quotient(quotient: Ratio, a: Ratio, b: Ratio) -> Bool {
  b.top() != 0 and is_product(a, quotient, b)
}

pub spec fn is_reciprocal(inverse: Ratio, a: Ratio) -> Bool {
  opaque
  inverse.top() * a.top() == inverse.bottom() * a.bottom()
}

// blend = start * (1 - fraction) + end * fraction
pub spec fn is_blend(blend: Ratio, start: Ratio, end: Ratio, fraction: Ratio) -> Bool {
  opaque
  blend.top() * (start.bottom() * end.bottom() * fraction.bottom())
    == blend_top(start, end, fraction) * blend.bottom()
}

pub spec fn blend_top(start: Ratio, end: Ratio, fraction: Ratio) -> Int {
  start.top() * end.bottom() * (fraction.bottom() - fraction.top())
    + end.top() * start.bottom() * fraction.top()
}
