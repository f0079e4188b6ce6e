import ./tests/figures { over }

type Divisor = i32 where it != 0

expect over(2, 4) == over(1, 2) and over(1, -2) == over(-1, 2) and over(0, -7) == Ratio(0)
expect Ratio.fraction(1, 0) is none
expect over(1, 10).add(over(2, 10)) == over(3, 10)
expect Ratio(1).div(Ratio(0)) is none

test "arithmetic follows the schoolbook rules" (a: i16, b: Divisor, c: i16, d: Divisor) {
  x = over(a, b)
  y = over(c, d)
  expect x.add(y) == over(Int(a) * d + Int(c) * b, Int(b) * d)
  expect x.sub(y) == over(Int(a) * d - Int(c) * b, Int(b) * d)
  expect x.mul(y) == over(Int(a) * c, Int(b) * d)
  expect x.div(y) == Ratio.fraction(Int(a) * d, Int(b) * c)
  expect x.compare(y) == x.sub(y).sign()
}

test "a sum is in lowest terms when its denominators share a factor" (a: i8, b: i8, c: i8, d: i8) {
  (first, second) = (12 * (Int(b).abs() + 1), 18 * (Int(d).abs() + 1))
  expect over(a, first).add(over(c, second)) == over(a * second + c * first, first * second)
  expect over(a, first).sub(over(a, first)) == Ratio(0)
}

test "a whole number can outgrow an Int" {
  largest = Ratio(Int.max_value())
  expect "{largest.mul(largest).numerator}" == "85070591730234615847396907784232501249"
  expect largest.mul(largest).div(largest) == largest
}

expect "{over(5, 2)} {over(-1, 3)} {Ratio(100)} {Ratio(0)} {over(-1, 80)}"
  == "2.5 -1/3 100 0 -0.0125"

expect Ratio.read("-12.50") == over(-25, 2) and Ratio.read("4/6") == over(2, 3)

test "text that isn't a plain number is refused" {
  expect Ratio.read(each("", ".", "-", "1/0", "1/", "/2", "1/2/3", " 1", "ten", "1e99999999999"))
    is none
}

test "an exponent can be as large as a float's, and no larger" {
  expect Ratio.read("1.5E3") == Ratio(1500) and Ratio.read("-25e-1") == over(-5, 2)
  expect Ratio.read("1e324") == Ratio.read("1" + "0".repeat(324))
  expect Ratio.read("1e-324") == Ratio.read("1/1" + "0".repeat(324))
  expect Ratio.read(each("1e325", "1e-325", "1e-99999999999999999999", "1e2/3", "1e")) is none
}

test "a fraction reads back as it was written" (top: Int, bottom: Divisor) {
  expect Ratio.read("{over(top, bottom)}") == over(top, bottom)
}

type Piece = Int where 0 <= it <= 10

test "any text is refused, or read as a number that reads back" (pieces: List<Piece>, rest: Text) {
  text = pieces.map(at => ["0", "1", "7", "324", "-", "+", ".", "/", "e", "E", rest][at]).join("")
  if Ratio.read(text) is some(number) { expect Ratio.read("{number}") == number }
}

test "a number with thousands of digits reads back" {
  long = Ratio.from_integer(Integer.from_int(7).pow(9000)).mul(each(over(1, 3), over(1, 8)))
  expect Ratio.read("{long}") == long
}

expect Ratio.from_float(0.1) == over(1, 10) and Ratio.from_float(-0.0) == Ratio(0)
expect Ratio.from_float(F64.infinity()) is none and Ratio.from_float(0.0 / 0.0) is none

test "a float comes back as it was" (float: F64) {
  expect Ratio.from_float(float)?.to_float() == if float.is_finite() { some(float) } else { none }
}

test "the largest and smallest floats come back too" {
  float = each(F64.max_value(), -F64.max_value(), F64.from_bits(1))
  expect Ratio.from_float(float)?.to_float() == float
}

// Both numbers fit in a float, so dividing those rounds only once.
test "a fraction becomes the nearest float" (top: i32, bottom: Divisor) {
  expect over(top, bottom).to_float() == F64(top) / F64(bottom)
}

expect over(6, 2).to_int() == 3 and over(7, 2).to_int() is none
expect Ratio(Int.max_value()).add(Ratio(1)).to_int() is none

expect over(2, 3).to_fixed(2) == "0.67" and over(2, 3).to_fixed(2, :floor) == "0.66"
expect over(-5, 2).to_fixed(0) == "-3" and over(-1, 1000).to_fixed(2) == "0.00"

test "fixed places round as an Int's division does" (top: i16, drawn: Divisor, rounding: Round) {
  // Over 2000, an odd number is a tie at three places.
  (bottom, places) = (each(Int(drawn), 2, 2000), each(0..=3))
  units = Int(top).mul_div(10.pow(places), bottom, rounding) else panic("it fits")
  written = over(top, bottom).to_fixed(places, rounding)
  expect Ratio.read(written) == over(units, 10.pow(places))
  expect (written.cut('.').1 else "").size == places
}

test "a fraction rounds to the nearest multiple of a unit, or up or down" {
  (figure, nearest, up, down) = each(
    (124, 100, 150, 100),
    (125, 150, 150, 100),
    (150, 150, 150, 150),
    (0, 0, 0, 0),
    (-1, 0, 0, -50),
    (-124, -100, -100, -150),
    (-125, -150, -100, -150),
  )

  bottom = each(1, 7, 1000)
  expect Direction.all.map(way => over(figure, bottom).rounded_to(over(50, bottom), way))
    == [over(nearest, bottom), over(up, bottom), over(down, bottom)]
}

expect Ratio(6).toward(Ratio(10), over(1, 4)) == Ratio(7)
expect Ratio(1).is_proportion() and Ratio(0).is_proportion()
expect not over(-1, 9).is_proportion() and not over(10, 9).is_proportion()

test "progress undoes toward" (start: i16, length: Divisor, top: i8, bottom: Divisor) {
  end = Ratio(start).add(over(length, 7))
  fraction = over(top, bottom)
  expect Ratio(start).toward(end, fraction).progress(Ratio(start), end) == fraction
}

type Power = Int where 0 <= it <= 900

test "a rough fraction is short, and only a hair to its side of the exact one" (
  factor: i8,
  threes: Power,
  sevens: Power,
) {
  exact = in_lowest_terms(
    Integer.from_int(3).pow(threes).mul_int(factor),
    Integer.from_int(7).pow(sevens),
  )
  (low, high) = (exact.rough(:down), exact.rough(:up))
  expect not low.is_long() and not high.is_long()
  expect not exact.is_below(low) and not high.is_below(exact)
  expect not exact.mul(Ratio(exact.sign())).is_below(high.sub(low).mul(power_of_ten(37)))
  expect (low == high) == not exact.is_long()
}
