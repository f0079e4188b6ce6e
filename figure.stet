// The kinds of number that a caller can enter.

import big { Integer }
import ./problem { Problem }
import ./ratio { Ratio }

pub trait Figure {
  // Only a float can fail, by being NaN or infinite.
  to_ratio(self) -> Ratio fails Problem uses nothing
}

Int is Figure {
  fn to_ratio(self) -> Ratio { Ratio(self) }
}

Integer is Figure {
  fn to_ratio(self) -> Ratio { Ratio.from_integer(self) }
}

Ratio is Figure {
  fn to_ratio(self) -> Ratio { self }
}

F64 is Figure {
  fn to_ratio(self) -> Ratio { Ratio.from_float(self) else fail :not_finite }
}
