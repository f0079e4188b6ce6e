// Exact amounts that aren't negative, such as distances and allowances. An amount is only worked
// out to be compared, so it isn't put in lowest terms, which is most of what a Ratio's sums cost.

import big { Integer }
import ./ratio { Ratio }

pub type Amount { top: Integer, bottom: Integer }
  claim @top.value() >= 0 and @bottom.value() > 0

pub fn Amount.fraction(top: Size, bottom: Size) -> Amount {
  proved require bottom > 0

  Amount { top: Integer.from_int(top), bottom: Integer.from_int(bottom) }
}

// A figure's size is its distance from 0.
pub fn size_of(figure: Ratio) -> Amount {
  Amount { top: figure.numerator.abs(), bottom: figure.denominator }
}

pub fn distance(a: Ratio, b: Ratio) -> Amount {
  top = a.numerator.mul(b.denominator).sub(b.numerator.mul(a.denominator))
  Amount { top: top.abs(), bottom: a.denominator.mul(b.denominator) }
}

pub fn Amount.add(self, other: Amount) -> Amount {
  top = @top.mul(other.bottom).add(other.top.mul(@bottom))
  Amount { top, bottom: @bottom.mul(other.bottom) }
}

pub fn Amount.mul(self, other: Amount) -> Amount {
  Amount { top: @top.mul(other.top), bottom: @bottom.mul(other.bottom) }
}

// Returns none if the divisor is 0.
pub fn Amount.div(self, divisor: Amount) -> Amount? {
  if divisor.top.is_zero() { return none }
  Amount { top: @top.mul(divisor.bottom), bottom: @bottom.mul(divisor.top) }
}

pub fn Amount.is_at_most(self, other: Amount) -> Bool {
  @top.mul(other.bottom).compare(other.top.mul(@bottom)) <= 0
}

pub fn larger(take a: Amount, take b: Amount) -> Amount {
  if a.is_at_most(b) { b } else { a }
}

pub fn smaller(take a: Amount, take b: Amount) -> Amount {
  if a.is_at_most(b) { a } else { b }
}
