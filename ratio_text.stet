// Reading and writing fractions, and converting them to and from other kinds of number.

part of ratio

// No float is written with an exponent further from 0 than that of the smallest, 5e-324.
const max_exponent = 324

pub Ratio is Shown, FromText {
  is_number = true
  misfit = "must be a number such as 2.5 or 1/3, with no exponent under -324 or over 324"

  // The text is exact: a decimal such as 2.5 if there is one, and otherwise a fraction such as 1/3.
  fn text(self) -> Text {
    // A denominator that divides any power of ten divides this one.
    places = @denominator.magnitude.bit_length()
    if not @mul(power_of_ten(places)).is_integer() { return "{@numerator}/{@denominator}" }
    @to_fixed(places).without_trailing_zeros()
  }

  // Reads a decimal or a fraction. An exponent beyond any float's is refused, since a text as short
  // as 1e99999999999 would fill the memory.
  fn read(text: Str) -> Ratio? {
    (top, bottom) = text.cut('/')
    if bottom is some(divisor) {
      return (try read_integer(top)).div(try read_integer(divisor))
    }

    written = try decimal.split(text)
    if written.exponent.abs() > max_exponent { return none }
    from_written(written)
  }
}

fn read_integer(text: Str) -> Ratio? {
  Ratio.from_integer(try Integer.parse_decimal(text, max_digits: text.size))
}

fn from_written(written: decimal.Written) -> Ratio {
  digits = read_integer(written.digits()) else panic("a written number has digits")
  magnitude = digits.mul(power_of_ten(written.scale()))
  if written.is_negative { magnitude.neg() } else { magnitude }
}

fn power_of_ten(exponent: Int) -> Ratio {
  power = Ratio.from_integer(Integer.from_int(10).pow(exponent.abs()))
  if exponent >= 0 { power } else { power.reciprocal() else panic("a power of ten isn't 0") }
}

fn Ratio.is_integer(self) -> Bool { @denominator.to_int() == 1 }

// Returns the number that the float prints as, so 0.1 is exactly a tenth. Returns none for NaN or
// an infinity.
pub fn Ratio.from_float(float: F64) -> Ratio? {
  text = "{float}"
  from_written(try decimal.split(text))
}

// Returns the nearest float, or none if the number is too large for one.
pub fn Ratio.to_float(self) -> F64? { @numerator.divide_to_float(@denominator) }

// Returns none if the number isn't whole, or is too large for an Int.
pub fn Ratio.to_int(self) -> Int? {
  if @is_integer() { @numerator.to_int() } else { none }
}

// Writes the number with exactly this many decimal places.
pub fn Ratio.to_fixed(self, places: Size, rounding: Round = :half_up) -> Text {
  scaled = @mul(power_of_ten(places))
  units =
    scaled.numerator.div_rounded(scaled.denominator, rounding) else panic("a denominator isn't 0")
  sign = if units.negative { "-" } else { "" }
  digits = units.magnitude.decimal().pad_start(places + 1, '0')
  point = digits.size - places
  if places == 0 { "{sign}{digits}" } else { "{sign}{digits[..point]}.{digits[point..]}" }
}
