// Plain sums on figures, for tests to check answers with. The package has some of its own, but a
// slip in one of those would then be in the check too.

import big { Integer }
import fuzzynum { Range, Ratio }

pub fn over(top: Int, bottom: Int) -> Ratio { Ratio.fraction(top, bottom) else panic("not over 0") }

pub fn decimal(figure: F64) -> Ratio { Ratio.from_float(figure) else panic("it's finite") }

pub fn ten_to_the(exponent: Int) -> Ratio {
  power = Ratio.from_integer(Integer.from_int(10).pow(exponent.abs()))
  if exponent >= 0 { power } else { power.reciprocal() else panic("not over 0") }
}

// A figure's distance from 0.
pub fn size(figure: Ratio) -> Ratio {
  if figure.sign() < 0 { figure.neg() } else { figure }
}

pub fn part_way(from: Ratio, to: Ratio, fraction: Ratio) -> Ratio {
  from.add(to.sub(from).mul(fraction))
}

// Either end counts.
pub fn is_between(found: Ratio, low: Ratio, high: Ratio) -> Bool {
  not found.is_below(low) and not high.is_below(found)
}

// The same, for ends that are this far to each side of the right figure.
pub fn is_near(found: Ratio, right: Ratio, room: Ratio) -> Bool {
  is_between(found, right.sub(room), right.add(room))
}

pub fn to_cents(range: Range) -> Text { "{range.low.to_fixed(2)} to {range.high.to_fixed(2)}" }
