import ./tests/figures { over }

type Bottom = i16 where it > 0

fn Amount.reduced(self) -> Ratio {
  Ratio.from_integer(@top).div(Ratio.from_integer(@bottom)) else panic("not over 0")
}

test "amounts come to what Ratios do" (a: i16, b: Bottom, c: i16, d: Bottom) {
  (x, y) = (over(Int(a).abs(), b), over(Int(c).abs(), d))
  (first, second) = (size_of(over(a, b)), Amount.fraction(Int(c).abs(), Int(d)))
  expect first.reduced() == x and second.reduced() == y
  expect distance(over(a, b), over(c, d)).reduced()
    == over((Int(a) * d - Int(c) * b).abs(), Int(b) * d)

  expect first.add(second).reduced() == x.add(y) and first.mul(second).reduced() == x.mul(y)
  expect first.div(second)?.reduced() == x.div(y)
  expect first.is_at_most(second) == not y.is_below(x) and first.is_at_most(first)
  expect (smaller(first, second).reduced(), larger(first, second).reduced())
    == if y.is_below(x) { (y, x) } else { (x, y) }
}
