type Divisor = i32 where it != 0

fn over(top: Int, bottom: Int) -> Ratio { Ratio.fraction(top, bottom) else panic("not over 0") }

expect over(2, 4) == over(1, 2) and over(1, -2) == over(-1, 2) and over(0, -7) == Ratio(0)
expect Ratio.fraction(1, 0) is none
expect over(1, 10).add(over(2, 10)) == over(3, 10)
expect Ratio(1).div(Ratio(0)) is none

test "arithmetic follows the schoolbook rules" (a: i16, b: Divisor, c: i16, d: Divisor) {
  x = over(a, b)
  y = over(c, d)
  expect x.add(y) == over(Int(a) * d + Int(c) * b, Int(b) * d)
  expect x.sub(y) == over(Int(a) * d - Int(c) * b, Int(b) * d)
  expect x.mul(y) == over(Int(a) * c, Int(b) * d)
  expect x.div(y) == Ratio.fraction(Int(a) * d, Int(b) * c)
  expect x.compare(y) == x.sub(y).sign()
}

test "a whole number can outgrow an Int" {
  largest = Ratio(Int.max_value())
  expect "{largest.mul(largest).numerator}" == "85070591730234615847396907784232501249"
  expect largest.mul(largest).div(largest) == largest
}
