// Fractions that only claims use. A claim can do sums with them that the code never does, such as
// the distance between two ranges' ends at a level that no estimate keeps.

import ./ratio { Ratio, at_most, is_blend, is_product }

part proofs/rational, proofs/lines

pub spec data Rational { top: Int, bottom: Int } where bottom > 0

pub spec fn value_of(ratio: Ratio) -> Rational {
  Rational { top: ratio.top(), bottom: ratio.bottom() }
}

pub spec fn one_over(bottom: Int) -> Rational {
  require bottom > 0

  Rational { top: 1, bottom }
}

pub spec fn Rational.plus(self, other: Rational) -> Rational {
  opaque
  Rational { top: @top * other.bottom + other.top * @bottom, bottom: @bottom * other.bottom }
}

pub spec fn Rational.minus(self, other: Rational) -> Rational {
  opaque
  Rational { top: @top * other.bottom - other.top * @bottom, bottom: @bottom * other.bottom }
}

pub spec fn Rational.times(self, other: Rational) -> Rational {
  opaque
  Rational { top: @top * other.top, bottom: @bottom * other.bottom }
}

// This is 0 unless the divisor is positive, so a bound that divides by 0 isn't an easy one.
pub spec fn Rational.over(self, divisor: Rational) -> Rational {
  opaque
  if divisor.top <= 0 { return Rational { top: 0, bottom: 1 } }
  Rational { top: @top * divisor.bottom, bottom: @bottom * divisor.top }
}

pub spec fn Rational.size(self) -> Rational { Rational { top: @top.abs(), bottom: @bottom } }

pub spec fn Rational.distance_to(self, other: Rational) -> Rational {
  opaque
  @minus(other).size()
}

pub spec fn Rational.is_at_most(self, other: Rational) -> Bool {
  opaque
  @top * other.bottom <= other.top * @bottom
}

pub inline spec fn Rational.equals(self, other: Rational) -> Bool {
  @is_at_most(other) and other.is_at_most(self)
}

pub spec fn Rational.or_larger(self, other: Rational) -> Rational {
  if @is_at_most(other) { other } else { self }
}

pub spec fn Rational.or_smaller(self, other: Rational) -> Rational {
  if @is_at_most(other) { self } else { other }
}

pub inline spec fn Rational.is_near(self, other: Rational, room: Rational) -> Bool {
  @distance_to(other).is_at_most(room)
}

pub spec fn Rational.is_unit(self) -> Bool { 0 <= @top <= @bottom }

// The number that's this fraction of the way from here to `end`.
pub spec fn Rational.toward(self, end: Rational, fraction: Rational) -> Rational {
  opaque
  Rational {
    top: @top * end.bottom * (fraction.bottom - fraction.top) + end.top * @bottom * fraction.top,
    bottom: @bottom * end.bottom * fraction.bottom,
  }
}
