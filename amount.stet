// Exact amounts that aren't negative, such as distances and allowances. An amount is only worked
// out to be compared, so it isn't put in lowest terms, which is most of what a Ratio's sums cost.

import big { Integer }
import ./ratio { Ratio }
import ./rational { Rational, value_of }

pub type Amount { top: Integer, bottom: Integer }
  claim @top.value() >= 0 and @bottom.value() > 0

pub fn Amount.fraction(top: Size, bottom: Size) -> Amount {
  proved require bottom > 0
  claim result.value() == Rational { top, bottom }

  Amount { top: Integer.from_int(top), bottom: Integer.from_int(bottom) }
}

// A figure's size is its distance from 0.
pub fn size_of(figure: Ratio) -> Amount {
  claim result.value() == value_of(figure).size()

  Amount { top: figure.numerator.abs(), bottom: figure.denominator }
}

pub fn distance(a: Ratio, b: Ratio) -> Amount {
  claim result.value() == value_of(a).distance_to(value_of(b))

  top = a.numerator.mul(b.denominator).sub(b.numerator.mul(a.denominator))
  Amount { top: top.abs(), bottom: a.denominator.mul(b.denominator) }
}

pub fn Amount.add(self, other: Amount) -> Amount {
  claim result.value() == @value().plus(other.value())

  top = @top.mul(other.bottom).add(other.top.mul(@bottom))
  Amount { top, bottom: @bottom.mul(other.bottom) }
}

pub fn Amount.mul(self, other: Amount) -> Amount {
  claim result.value() == @value().times(other.value())

  Amount { top: @top.mul(other.top), bottom: @bottom.mul(other.bottom) }
}

// Returns none if the divisor is 0.
pub fn Amount.div(self, divisor: Amount) -> Amount? {
  claim (result is none) == (divisor.value().top == 0)
  claim if result is some(quotient) { quotient.value() == @value().over(divisor.value()) }

  if divisor.top.is_zero() { return none }
  Amount { top: @top.mul(divisor.bottom), bottom: @bottom.mul(divisor.top) }
}

pub fn Amount.is_at_most(self, other: Amount) -> Bool {
  claim result == @value().is_at_most(other.value())

  @top.mul(other.bottom).compare(other.top.mul(@bottom)) <= 0
}

pub fn larger(take a: Amount, take b: Amount) -> Amount {
  claim result.value() == (old a).value().or_larger((old b).value())

  if a.is_at_most(b) { b } else { a }
}

pub fn smaller(take a: Amount, take b: Amount) -> Amount {
  claim result.value() == (old a).value().or_smaller((old b).value())

  if a.is_at_most(b) { a } else { b }
}

pub spec fn Amount.value(self) -> Rational {
  claim result.top >= 0

  Rational { top: @top.value(), bottom: @bottom.value() }
}
