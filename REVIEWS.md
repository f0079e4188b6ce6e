# Reviews

## 2027-01-07, at 2dec275

One bug, which is a slow call. No answer was found that breaks a rule in NOTES.md. Three figures in brackets are a triangle.

### What was tried
- About 49,000 random formulas of up to 4 inputs and 10 operations, through a built caller, against exact fractions in Python. The inputs had any signs, ties, their own levels, and ends from thousandths to 10^21. That covered refusals, outcomes left out, tightness at and between levels, swings, the three figures, JSON there and back, and rounding in each direction, with halves and exact multiples.
- Odd numbers as text, as floats and in JSON, such as -0, 5., 1/-2, 1/0, 5e-324, an exponent past any Int, and 5,000 digits.
- Times for sums of 1,000 quotients, 1,000 estimates with their own levels, bills with 8 shared inputs, compound interest and present values.
- Each gap that README.md and NOTES.md name.

### Bug: the present value of a 30-year rent takes 10 minutes
```stet
rate = Formula.input("rate", Fuzzy.triangle(0.03 / 12.0, 0.05 / 12.0, 0.08 / 12.0))
rent = Formula.input("rent", Fuzzy.triangle(80, 100, 130))
growth = Formula.exactly(1).add(rate)
var discount = Formula.exactly(1), worth = Formula.exactly(0)
for _ in 0..360 {
  discount = discount.mul(growth)
  worth = worth.add(rent.div(discount))
}

answer = worth.work_out()
```

**Right:** about 10902.68 to 30834.62 at level 0, in seconds. It has just two inputs, and a yearly rate over 12 is the usual way to enter a monthly one. The same loop on plain estimates gives that range in 15 s, and Python's fractions give the exact ends at 21 levels in 6 s. README.md gives 16 s for compounding a rate over 360 months, and nothing there leads a user to expect minutes.

**What it did:** `work_out` gave that answer, tight and with 13 levels, after 619 s. These times are from `stet build`:

| Rate | Months | Formula | Plain estimates |
|-|-|-|-|
| As above | 120 | 26 s | |
| As above | 240 | 165 s | |
| As above | 360 | 619 s | 15 s |
| (0.003, 0.004, 0.007) | 360 | 61 s | 1.5 s |

README.md's own case, a balance that becomes balance + balance × rate 360 times, takes 115 s with the rate above.

### For the owner to decide
README.md, NOTES.md or a ticket allows each of these, but each could hurt a user.

1. **A formula that isn't tight can be far worse than plain arithmetic.** With x = (4, 5, 6) and m = (0.001, 10, 20), x × (10 - x) / m has a true average of 12.4. Plain estimates give 16.8, and the formula gives 905. Its high end at level 0.05 is 18017, where the true one is 49.9. With m = (0.1, 10, 20), the three averages are 6.7, 8.6 and 14.2. It's the kind of error that "Keep a product or a quotient close to its curve" was about, and only `is_tight` warns of it. Should such a result stay close to its curve too?
2. **A swing can be much too wide, even if the formula is tight.** With x = (4, 5, 6), y = (8, 10, 12) and z = (0, 5, 10), x × (y - x) - z is tight, and its swings are x 20, y 20 and z 10. But x's true swing is 1, so the input that matters least is listed first. Should a swing say whether it's tight?
3. **A comparison of formulas doesn't say when it's loose.** With p = (11, 12, 14) and c = (8, 10, 13), the margin (p - c) / p always exceeds (p - c - 0.1) / p, but `exceeds` gives a certainty of 0.028. A user only finds out by working out the difference as well.
4. **Some ordinary quotes can't be rounded at all.** The centroid of (1210, 1230, 1260) is refused with a unit of 100, in all three directions, and so is an exact 1234 to the nearest 100. The ticket says that rounding works on any estimate, and rule 6 forbids those answers. This is the first open question in NOTES.md.
5. **A quote can have a plausibility of 0.** The centroid of the days (0, 0.25, 0.75), to the nearest day, is a quote of 0 days. This is the second open question.
6. **Between levels, a product can overstate a certainty, and a chain drifts past 1%.** That (0, 10, 20) times itself exceeds 0.25 has a certainty of 0.975, where the true one is 0.95. Twelve factors of (0.5, 1, 2) reach 3155 at level 0.05, where the true end is 3023, which is off by 3% of the largest size.

## 2027-01-07, a second review, at 210e9a1

Three bugs, all slow calls. No answer was found that breaks a rule in NOTES.md. The code hasn't changed since the review above, so its bug and its questions still stand. Times are from `stet build`, with up to four runs sharing four cores.

### What was tried
All of it went through a built caller that took the package by `stet add`, and answers were checked against exact fractions in Python.
- About 700 random simple formulas over 5 to 8 reused inputs, with any signs and their own levels, and half with a last divisor that touches or nearly touches 0. That covered refusals, tightness at and between levels, and swings.
- 10,000 pairs of estimates after up to three hedges at mixed steps, with many ties: their ranges, all four degrees and `plausibility_of`.
- `to_float` on 20,000 fractions at or beside a half, also near the smallest and largest floats. JSON that's cut short, or has a missing, repeated or mistyped field.
- Times and tightness for everyday models: a loan, a mortgage payment, savings with a rate for each month, growth that levels off, margins, and a profit per unit. Times for 100 hedges in a row, and for the figures and JSON of estimates with thousands of levels.

### Bug 1: 14 months of growth that levels off take 6 minutes
```stet
rate = Formula.input("rate", Fuzzy.triangle(0.2, 0.3, 0.4))
var users = Formula.exactly(100)
for _ in 0..14 {
  room = Formula.exactly(1).sub((copy users).div(Formula.exactly(10_000)))
  users = (copy users).add(rate.mul(users).mul(room))
}

answer = users.work_out()
```

**Right:** an answer in seconds, since it has one input and 70 operations. The same loop on plain estimates takes 6 s, and Python's fractions give the outcomes for both ends of the rate, at 21 levels, in 3 s.

**What it did:** `work_out` took 370 s, and gave 830.58 to 9571.47 at level 0, not tight, which is what plain estimates give. For 12 months it was tight and took 57 s, against 0.5 s on plain estimates. This may be the same fault as the present value above, but it needs no long loop and no long figure.

### Bug 2: the swings of a bill of 10,000 lines take 5 minutes
```stet
wage = Formula.input("wage", Fuzzy.triangle(8, 10, 13))
var profit = Formula.exactly(0)
for k in 0..10_000 {
  quantity = Formula.input("q{k}", Fuzzy.triangle(80, 100, 130))
  price = Formula.input("p{k}", Fuzzy.triangle(11, 12, 14))
  profit = profit.add(quantity.mul(price).sub(quantity.mul(Formula.exactly(0.5)).mul(wage)))
}

swings = profit.swings()
```

**Right:** the wage with 2,500,000, each quantity with 350 and each price with 300, in seconds. README.md gives this size of bill, and `work_out` takes 11 s on it. A quantity or a price has the same swing in its own line, and asking all 10,000 lines for their swings takes 0.7 s.

**What it did:** it listed 20,001 swings, with the wage first at 2,500,000, after 322 s. README.md only times the swings up to 2,000 lines, at 18 s.

### Bug 3: the profit per unit of 8 products takes 3 minutes
```stet
var profit = Formula.exactly(0), units = Formula.exactly(0)
for product in 1..=8 {
  volume = Formula.input("volume {product}", Fuzzy.triangle(10, 100, 300))
  units = units.add(volume)
  for line in 0..100 {
    price = Formula.input("price {product} {line}", Fuzzy.triangle(11, 12, 14))
    cost = Formula.input("cost {product} {line}", Fuzzy.triangle(8, 10, 13))
    profit = profit.add(volume.mul(price)).sub(volume.mul(cost))
  }
}

answer = profit.div(units).work_out()
```

**Right:** -200 to 600 at level 0, in seconds. It's a simple formula with 8 shared inputs, and the slowest of those in README.md takes 6 s. With each product's prices and costs added up beforehand, as one input of (-200, 200, 600), it gives that range in 1.3 s.

**What it did:** it gave that range, tight and with 76 levels, after 201 s. With 25 lines for each product, which is 200 in all, it took 40 s, where README.md's bill of 200 lines takes 0.25 s.

### For the owner to decide
The numbers go on from the list above. In 7 to 9, `is_tight` is false, as the rules require.

7. **Savings can come out as a debt.** Start with 1000, take a yearly return of (-0.05, 0.05, 0.12), and let the balance become balance + balance × return 30 times. The true widest range is 215 to 29960, and the formula gives -11067 to 29960. It stops being tight at 15 years. Written as balance × (1 + return), it's tight. README.md names "a balance with compound interest" as tight, without saying that this can fail if the rate may be below 0. Should it be tight, or should README.md say how to write it?
8. **A margin falls apart at a bill's fifth line.** Give each line its own quantity (80, 100, 130) and price (11, 12, 14), with one cost of (8, 10, 13) for each unit. With 4 lines, (revenue - cost) / revenue is the true -18% to 43%. With 5, it's -92% to 134%, though no margin can pass 100%. Written as 1 - cost / revenue, it's still tight at 5 lines and at 8. README.md warns of the gap, but not of its size or the way round it.
9. **A mortgage payment is 9 times too wide.** With i = (0.003, 0.004, 0.005) and g = (1 + i)^360, the payment 200000 × i × g / (g - 1) is truly from 909 to 1199. The formula gives 351 to 3105 after 28 s, and its centroid of 1394 is a payment that can't happen. `rounded` takes only the estimate, so nothing stops that from becoming a quote.
10. **A divisor that's never 0 can be refused as if it were.** With x = (-1, 0, 2), 1 / (x × x + 1) fails with "the divisor's widest range includes 0", though that divisor is at least 1. Rule 12 allows the refusal. Should its words tell a user that the package just couldn't show it?
11. **A formula in a record's field is slow to extend.** In a method, `@profit = @profit.add(line)` takes 127 s to build the bill of bug 2, against 0.1 s with a local variable. The compiler warns of the copy and says to edit in place, but a formula has no call that does. Should it have one?
