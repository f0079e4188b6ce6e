type End = Int where -6 <= it <= 6

fn range_of(a: Int, b: Int) -> Range { spanning(Ratio(a), Ratio(b)) }

expect Range.between(Ratio(2), Ratio(1)) is none
expect Range.between(Ratio(1), Ratio(1)) == range_of(1, 1)
expect "{range_of(-2, 3).neg()}" == "-3 to 2"

expect "{range_of(2, 4).reciprocal()}, {range_of(-4, -2).reciprocal()}"
  == "0.25 to 0.5, -0.5 to -0.25"

expect range_of(1, 3).has(Ratio(3)) and not range_of(1, 3).has(Ratio(4))
expect range_of(1, 2).is_inside(range_of(1, 3)) and not range_of(0, 2).is_inside(range_of(1, 3))

test "a result runs from the lowest outcome to the highest" (
  a: End,
  b: End,
  c: End,
  d: End,
  operation: Operation,
) {
  if operation is :divide and min(c, d) <= 0 <= max(c, d) { return }

  // Every outcome is a whole number of sixtieths.
  var outcomes = List<Int>()
  for x in min(a, b)..=max(a, b) {
    for y in min(c, d)..=max(c, d) {
      outcomes.push(match operation {
        :add => 60 * (x + y)
        :subtract => 60 * (x - y)
        :multiply => 60 * x * y
        :divide => 60 * x / y
      })
    }
  }

  range = range_of(a, b).apply(operation, range_of(c, d))
  expect range.low.mul(Ratio(60)).to_int() == outcomes.min()
  expect range.high.mul(Ratio(60)).to_int() == outcomes.max()
}

test "a product and a quotient say what each two ends come to" {
  (a, b) = (range_of(-2, 3), range_of(4, 5))
  expect "{a.mul_with_corners(b).corners}" == "[-8, -10, 12, 15]"
  expect "{a.div_with_corners(b).corners}" == "[-0.5, -0.4, 0.75, 0.6]"
}

test "both ends move toward an inner range" {
  half = Ratio.fraction(1, 2) else panic("not over 0")
  expect "{range_of(6, 15).toward(range_of(10, 10), half)}" == "8 to 12.5"
}
