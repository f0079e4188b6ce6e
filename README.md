# fuzzynum

A Stet package for vague quantities such as "roughly ten". An estimate has a range for each level of plausibility: the one at level 0 has every figure that isn't ruled out, and the one at level 1 has those that are fully plausible. You can do arithmetic on estimates, hedge them, compare them and reduce them to one figure, or write formulas that use one quantity many times. Every number is an exact fraction of any size, so nothing overflows, and nothing rounds unless you ask.

Add it to your project with `stet add DIR local/fuzzynum`, where DIR is this folder.

```stet
import local/fuzzynum { Cut, Fuzzy }

fn main() {
  days = Fuzzy.triangle(6, 10, 15)  // Surely from 6 to 15, and most plausibly 10.
  delay = Fuzzy.nested([Cut(0, 0, 5), Cut(0.5, 1, 2), Cut(1, 1, 1)])
  total = days.add(delay)

  Console.print("{total}")  // 6 to 20 at 0, 9 to 14.5 at 0.5, 11 to 11 at 1
  Console.print("{total.very().range_at(0.25)}")  // 9 to 14.5
  Console.print("{total.exceeds(Fuzzy.exactly(10))}")  // certainty 0.25, possibility 1
  Console.print(total.centroid().to_fixed(1))  // 12.3
}
```

demo/main.stet is a longer program, which prices a job and draws its ranges.

## Calls

| To | Call |
|-|-|
| Enter an estimate | `Fuzzy.exactly(x)`, `between(low, high)`, `around(peak, spread)`, `triangle(low, peak, high)`, `trapezoid(low, core_low, core_high, high)`, `nested(cuts)` |
| Read it | `range_at(level)`, `plausibility_of(x)`, `support()`, `core()`, `exact_value()`, `cuts()` |
| Do arithmetic | `add`, `sub`, `mul`, `div`, `neg` |
| Give two the same levels | `aligned_with`. Arithmetic and comparison do this for themselves |
| Sharpen or loosen it | `very()` squares each plausibility, and `roughly()` takes its square root |
| Compare two | `exceeds` and `at_least` give a `certainty` and a `possibility`, each from 0 to 1. `is_same_as` says whether all their ranges match |
| Reduce it to one figure | `most_plausible()`, `average()`, `centroid()` |
| Round that figure | `rounded(reduction, unit)`, or `rounded(reduction, unit, direction)` |
| Save it | `cuts()` can be written as JSON, and `Fuzzy.nested` takes them back |

- **Figures and levels** go in as an Int, an F64, a `big.Integer` or a `Ratio`. A float means what it prints as, so 0.1 is a tenth. Give a whole number past 2^53 as an Int or a `big.Integer`, since a float that large may print as another. Figures and levels come out as a `Ratio`, which prints exactly, as 2.5 or 1/3, and has `to_fixed(places)`, `to_float()` and `to_int()`. `Ratio.read` takes such a text.
- **Bad input fails** with a `Problem` that says what's wrong, such as ranges that aren't nested, or a divisor whose widest range includes 0.
- **Between two levels,** a range's ends move in straight lines. Products, quotients and hedges really have curved sides, so `mul`, `div`, `very` and `roughly` draw them in 10 steps, or in as many as you ask for with `steps:`. `mul` and `div` then halve any step that's too far from the curve. At 10 steps, one `very` is within 0.0025 of the true square, and one `roughly` within 0.025 of the true root.
- **A product or a quotient is within an allowance of its curve,** however few `steps` you ask for, since it gains more levels wherever it needs them. At the levels in its `cuts()` it's exact. Between them, each end of a range can be off either way, so a range can leave out an outcome: `triangle(0, 10, 20)` has 0.5 at level 0.05, but its product with itself starts at 0.5 there, and not at 0.25. A figure's size is its distance from 0.
  - For a product, the allowance is 1% of the largest size in its widest range, at every level.
  - For a quotient, it's 1% of the largest size in the dividend's widest range, divided by the smallest size in the divisor's range at that level.
- **A long chain of operations can drift further.** The allowance is for one operation, with each side taken as it was drawn, so later calls build on its error. Ask for more `steps` to keep that small.
- **A divisor very near 0 costs levels and time.** Each power of ten nearer adds about 17 levels, and later calls work on all of them. Dividing stays quick, but `average` and `centroid` don't, since they add up a fraction for each level. For 1 divided by `triangle(x, 1, 2)`:

  | x | Levels | `div` | `average` | `centroid` |
  |-|-|-|-|-|
  | 0.001 | 51 | 1 ms | under 1 ms | under 1 ms |
  | 1e-12 | 201 | 3 ms | 2 ms | 8 ms |
  | 1e-50 | 832 | 25 ms | 0.2 s | 0.8 s |
  | 1e-100 | 1,663 | 80 ms | 2 s | 12 s |

  At 1e-300, dividing takes a second or two, but `average` and `centroid` take over 8 minutes together.

- **The two sides of a sum or a comparison vary independently,** so `x.sub(x)` is only 0 if x is exact. Use a formula where they're the same quantity.
- **Exact fractions grow.** Adding up 100,000 triangles, multiplying 360 whose corners have 4 digits, or adding two estimates of 100,000 levels each takes under a second. Multiplying 360 whose corners are floats of 17 digits takes 4 s. The centroid of a quotient takes 0.02 s at 1,000 steps, and 0.2 s at 4,000.

## Rounding for a quote

`rounded` takes `:most_plausible`, `:average` or `:centroid`, and rounds that figure to a whole multiple of your unit. It gives a `Ratio`, so you can go on calculating with it.

```stet
import local/fuzzynum { Fuzzy }

fn main() {
  days = Fuzzy.triangle(6, 10, 15)  // Its centroid is 31/3.
  price = Fuzzy.trapezoid(3000, 4000, 4250, 6100)  // Its centroid is about 4397.76.

  quoted_days = days.rounded(:centroid, 1, :up)
  quoted_price = price.rounded(:centroid, 100)
  Console.print("{quoted_days} days for {quoted_price}")  // 11 days for 4400
}
```

- **The unit** is any figure above 0, such as 1, 0.25, 100 or a `Ratio` of 1/3. One that's 0 or negative fails with `not_a_unit`, and NaN or an infinity with `not_finite`.
- **The direction** is `:nearest` by default, and then a half goes away from 0. `:up` is toward the greater figure and `:down` is toward the lesser, also below 0. `to_fixed` calls those two `:ceiling` and `:floor`.
- **A quote is never a figure that the estimate rules out.** If the multiple is outside the widest range, the call fails with `ruled_out`, which has that multiple. So the days above can't be rounded up to a unit of 20, nor an exact 1234 to the nearest 100. A finer unit or another direction may fit.

## Formulas

In a formula, one name is one quantity however often it's used, and different names vary independently. So this bid's profit is from -260 to 780, where arithmetic on the estimates gives -810 to 1180.

```stet
import local/fuzzynum { Formula, Fuzzy }

fn main() {
  quantity = Formula.input("quantity", Fuzzy.triangle(80, 100, 130))
  price = Formula.input("price", Fuzzy.triangle(11, 12, 14))
  unit_cost = Formula.input("unit cost", Fuzzy.triangle(8, 10, 13))
  revenue = quantity.mul(price)
  profit = revenue.sub(quantity.mul(unit_cost))
  margin = profit.div(revenue)

  answer = profit.work_out()
  Console.print("{answer.estimate.support()}, tight: {answer.is_tight}")  // -260 to 780, tight: true
  Console.print("{margin.work_out().estimate.support()}")  // -2/11 to 3/7
  Console.print("{profit.exceeds(Formula.exactly(0))}")  // certainty 0.5, possibility 1
  swings = profit.swings().map(swing => "{swing.name} {swing.width}")
  Console.print(swings.join(", "))  // unit cost 500, price 300, quantity 100
}
```

| To | Call |
|-|-|
| Start a formula | `Formula.input(name, estimate)`, `Formula.exactly(x)` |
| Build on it | `add`, `sub`, `mul`, `div`, `neg` |
| Work it out | `work_out()` gives an ordinary `estimate`, and `is_tight` |
| Compare two | `exceeds` and `at_least` give the degrees of their difference against 0 |
| See what to pin down first | `swings()` gives each vague input's `name`, `width` and `is_tight`, with the largest first. The width is that of the formula's widest range, with every other input at its `most_plausible()` |

A formula's true range at a level spans its outcomes when each input takes one figure from its range there. At each level that a result keeps, its range holds the true one, and is never wider than with each use varying separately.

A result is **tight** if each range that it keeps is exactly the true one, and between those levels each end is within 1% of the largest size in its widest range. A vague input that's used more than once is *shared*. These are always tight, and say so:

- **A simple formula with up to 8 shared inputs,** whatever the signs. A formula is simple if no shared input is on both sides of a product, or in a divisor. If its last operation is a division, as in a margin, that divisor may have shared inputs, but no divisor inside it may.
- **The profit on a bill of any length, and its margin,** which is (revenue - cost) / revenue. Each line has its own quantity and price and takes an exact number of hours for each unit, all lines share one wage, and every input is above 0.
- **A balance over any number of years,** that becomes balance + balance × return each year, with one return for all years or one for each. It has to start above 0, and every return has to be above -1. Work out the return first, as in balance × (percent / 100), and use that product nowhere else.
- **The present value of a rent over any number of months,** at one rate that's above -1. Each month the discount is multiplied by 1 + rate, and rent / discount is added.

Many others are tight too, such as a margin as a percentage. But any other may come out wider, and then `is_tight` is false. That's so for x × (10 - x) where x can be either side of 5, and for a mortgage payment, which can be many times too wide. Between the levels that such a result keeps, it may leave out an outcome. But at any level, neither end is outside the range with each use varying separately by more than 1% of the largest size in its widest range, unless varying separately puts 0 in a divisor there.

A swing is never less than the true one, and is **tight** if it's at most 1% more. Each swing of the four kinds above is exactly the true one. Where a formula turns within an input's range, as price × (market - 10 × price) does, the swing is found by halving that range. The limit is 200 halvings, falling to 30 for a formula that has over a thousand operations on that input. That's enough for most, but not where terms nearly cancel, as with several turns close together. Such a swing has `is_tight` false, and may be listed too early.

- **Levels.** A result keeps every level of its inputs. A formula that multiplies two vague parts, or divides by one, also keeps 10 equal steps, or as many as you give `work_out`, `exceeds` or `at_least` with `steps:`, and may gain more levels. One operation on two different inputs gives the same ranges as it does on their estimates.
- **Refusals.** Joining two formulas fails with `conflicting_name`, which has the name, if they give it to estimates whose ranges differ at any level. Working out, comparing and listing swings fail if a divisor's true widest range includes 0. A formula of none of the kinds above may also be refused where varying each use separately puts 0 in a divisor's widest range.
- **A comparison is only as tight as the difference,** which `a.sub(b).work_out()` shows. The difference of two margins, for one, isn't simple. If it's wider, the certainty can be too low and the possibility too high.
- **Time.** The profit on a bill of 200 lines takes 0.15 s, and its 401 swings 0.01 s. 10,000 lines take 9 s, and their swings 6 s. A margin takes about four times as long as its profit, or forty times if the quantities and prices run over powers of ten, since it then needs some 150 levels. Compounding a vague rate takes 0.06 s for 120 months, and 1 s for 360. A present value over 360 months takes about as long as on plain estimates, which is 2.5 s at a rate such as 0.004, and 15 s at a float such as 0.05 / 12. With 8 shared inputs of unknown sign, the sum of all their products in pairs takes 0.3 s, and a quotient of two such sums takes a few seconds.

## What's proved

These rules are about calls on estimates, and hold however an estimate was made. The levels that an estimate *keeps* are those in its `cuts()`.

**Working out a formula is only tested,** including that it leaves out no outcome, and that it's tight when it says so. Just two of its rules are proved: a result's ranges are nested, and a comparison's certainty is never greater than its possibility.

- **Nesting.** A more plausible range lies inside every less plausible one, for any two levels. `support()` is the range at level 0, and `core()` is the one at level 1.
- **Whole numbers** with no vagueness add, subtract and multiply exactly as usual, whatever their size, their levels or the `steps`, and in a calculation of any length.
- **Arithmetic.** At each level that a sum, a difference, a product or a quotient keeps, its range runs exactly from the least to the greatest outcome of its two sides' ranges there. For sums and differences, that's so between those levels too. Division fails exactly when the divisor's widest range includes 0.
- **The allowance.** At every level from 0 to 1, each end of a product of two vague estimates, or of a quotient by a vague one, is within its allowance of the true end, for any `steps`. This rule and the one before are about one operation, so they don't limit the error that builds up in a chain. For multiplying or dividing by an exact figure, the ranges between the kept levels are only tested.
- **Levels.** A sum, a difference, a product or a quotient keeps every level of both its sides. A product of two vague estimates, or a quotient by a vague one, also keeps each of its `steps`. The others gain no levels.
- **Aligning** gives both estimates every level of either, and changes no range at any level. `is_same_as` is true exactly when the ranges match at every level.
- **Degrees.** For `exceeds` and `at_least`, the possibility is the level up to which some figures from the two ranges make the statement true. The certainty is 1 minus the level up to which some make it false. Both are from 0 to 1, and the certainty is never greater than the possibility. `plausibility_of` is the level up to which the ranges have the figure.
- **Hedges.** At every level, `very` never widens a range, and `roughly` never narrows one. At each of its equal steps, `very` moves the range to the square of that level, as from 0.5 to 0.25, and `roughly` moves the range at that square back.
- **One figure.** `average` and `centroid` are in the widest range, and `most_plausible` is in the core. That each is the right figure is only tested.
- **Rounding.** A rounded figure is the whole multiple of the unit that the direction calls for, with a half going away from 0. It's less than one unit from the unrounded figure, and one that's already a multiple comes back unchanged. That it's in the widest range is checked on every call. With a finite unit, a call is refused exactly when that check fails or the unit isn't above 0.
- **Entering an estimate.** The shapes accept finite figures exactly when they're in order, or for `around`, when the spread isn't negative, and they move no corner. `Fuzzy.nested` accepts your ranges exactly when they're nested, none is reversed, and their levels are all different, are from 0 to 1 and include 1. It keeps each range unchanged at its level, and adds none but a copy of the widest at level 0. `Cut(…)` holds the figures that it's given.

The proofs are about calls that return, so they don't rule out a panic, running out of memory, or `mul`, `div` or `work_out` going on forever. They start from the fraction that a figure was converted to, and take the claims of the `big` and standard libraries as given. They rely on two more checks at run time. Whenever a fraction is put in lowest terms, the common divisor is checked to leave no remainder. And each of a formula's ranges is cut down to fit inside the one before, which checks that the two overlap.

## What's only tested

The generated estimates have whole, fractional, tiny and huge ends, and may have been through arithmetic or a hedge.

- That a formula leaves out no outcome, that it's no wider than with each use varying separately, that a result that says it's tight is tight, and that the four kinds above say so. Generated formulas of up to 4 inputs and 7 operations are compared with their outcomes on a grid of figures, and generated bills, margins and balances with their true ranges. Present values, and formulas with 7 to 9 shared inputs, are tested in a few examples.
- That a result that isn't tight stays near the range with separate uses, at a few levels in each step.
- That no swing is less than the true one, and that one that says it's tight is. Generated polynomials are compared with their true swings.
- Which formulas are refused, which levels a result keeps, that `work_out` finishes, and a formula's degrees and the order of its swings.
- That scaling by an exact figure is exact between its levels, and that there are 10 steps by default.
- That `mul` and `div` finish, that they only halve a step whose curve calls for it, that triangles whose ends are from half to twice their peak gain no level at the default steps, and that the order of a product's sides makes no difference.
- That a figure's plausibility in a product or a quotient is within a step of what its curve gives it.
- How close a quotient's `average` and `centroid` are to the true ones, in a few examples. The allowance is about the ends of ranges, and says nothing direct about those.
- How close the hedges are to their curves between steps, and that each undoes the other.
- Which figure each of the three reductions gives, and that its plausibility is above 0, so it's never at the very end of a sloping side. A rounded one can be.
- That rounding is to the nearest by default, and takes its unit as any kind of figure. The proofs give it a `Ratio`.
- Which `Problem` a refusal gives, and that NaN and the infinities are refused.
- Reading and printing numbers, JSON, converting floats, and that `==` on two Ratios compares their values.
