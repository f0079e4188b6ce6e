# Reviews

## 2027-01-07, at 2dec275

One bug, which is a slow call. No answer was found that breaks a rule in NOTES.md. Three figures in brackets are a triangle.

### What was tried
- About 49,000 random formulas of up to 4 inputs and 10 operations, through a built caller, against exact fractions in Python. The inputs had any signs, ties, their own levels, and ends from thousandths to 10^21. That covered refusals, outcomes left out, tightness at and between levels, swings, the three figures, JSON there and back, and rounding in each direction, with halves and exact multiples.
- Odd numbers as text, as floats and in JSON, such as -0, 5., 1/-2, 1/0, 5e-324, an exponent past any Int, and 5,000 digits.
- Times for sums of 1,000 quotients, 1,000 estimates with their own levels, bills with 8 shared inputs, compound interest and present values.
- Each gap that README.md and NOTES.md name.

### Bug: the present value of a 30-year rent takes 10 minutes
```stet
rate = Formula.input("rate", Fuzzy.triangle(0.03 / 12.0, 0.05 / 12.0, 0.08 / 12.0))
rent = Formula.input("rent", Fuzzy.triangle(80, 100, 130))
growth = Formula.exactly(1).add(rate)
var discount = Formula.exactly(1), worth = Formula.exactly(0)
for _ in 0..360 {
  discount = discount.mul(growth)
  worth = worth.add(rent.div(discount))
}

answer = worth.work_out()
```

**Right:** about 10902.68 to 30834.62 at level 0, in seconds. It has just two inputs, and a yearly rate over 12 is the usual way to enter a monthly one. The same loop on plain estimates gives that range in 15 s, and Python's fractions give the exact ends at 21 levels in 6 s. README.md gives 16 s for compounding a rate over 360 months, and nothing there leads a user to expect minutes.

**What it did:** `work_out` gave that answer, tight and with 13 levels, after 619 s. These times are from `stet build`:

| Rate | Months | Formula | Plain estimates |
|-|-|-|-|
| As above | 120 | 26 s | |
| As above | 240 | 165 s | |
| As above | 360 | 619 s | 15 s |
| (0.003, 0.004, 0.007) | 360 | 61 s | 1.5 s |

README.md's own case, a balance that becomes balance + balance × rate 360 times, takes 115 s with the rate above.

### For the owner to decide
README.md, NOTES.md or a ticket allows each of these, but each could hurt a user.

1. **A formula that isn't tight can be far worse than plain arithmetic.** With x = (4, 5, 6) and m = (0.001, 10, 20), x × (10 - x) / m has a true average of 12.4. Plain estimates give 16.8, and the formula gives 905. Its high end at level 0.05 is 18017, where the true one is 49.9. With m = (0.1, 10, 20), the three averages are 6.7, 8.6 and 14.2. It's the kind of error that "Keep a product or a quotient close to its curve" was about, and only `is_tight` warns of it. Should such a result stay close to its curve too?
2. **A swing can be much too wide, even if the formula is tight.** With x = (4, 5, 6), y = (8, 10, 12) and z = (0, 5, 10), x × (y - x) - z is tight, and its swings are x 20, y 20 and z 10. But x's true swing is 1, so the input that matters least is listed first. Should a swing say whether it's tight?
3. **A comparison of formulas doesn't say when it's loose.** With p = (11, 12, 14) and c = (8, 10, 13), the margin (p - c) / p always exceeds (p - c - 0.1) / p, but `exceeds` gives a certainty of 0.028. A user only finds out by working out the difference as well.
4. **Some ordinary quotes can't be rounded at all.** The centroid of (1210, 1230, 1260) is refused with a unit of 100, in all three directions, and so is an exact 1234 to the nearest 100. The ticket says that rounding works on any estimate, and rule 6 forbids those answers. This is the first open question in NOTES.md.
5. **A quote can have a plausibility of 0.** The centroid of the days (0, 0.25, 0.75), to the nearest day, is a quote of 0 days. This is the second open question.
6. **Between levels, a product can overstate a certainty, and a chain drifts past 1%.** That (0, 10, 20) times itself exceeds 0.25 has a certainty of 0.975, where the true one is 0.95. Twelve factors of (0.5, 1, 2) reach 3155 at level 0.05, where the true end is 3023, which is off by 3% of the largest size.
