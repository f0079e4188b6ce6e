# fuzzynum

This Stet package is for estimating with vague quantities such as "roughly ten". You may know only that a job will surely take from 6 to 15 days, and most plausibly 10. The package lets you calculate with figures like that, ask how certain it is that one exceeds another, and reduce the result to one figure for a quote.

An *estimate* has a range for each *level* of plausibility from 0 to 1. The range at level 0 has every figure that isn't ruled out, and the one at level 1 has those that are fully plausible. Every number is an exact fraction of any size, so nothing overflows, and nothing rounds unless you ask.

## Using it

Add the package to your project with `stet add DIR local/fuzzynum`, where DIR is this folder. This program adds a delay to a job, and asks whether the total will be over 10 days.

```stet
import local/fuzzynum { Cut, Fuzzy }

fn main() {
  days = Fuzzy.triangle(6, 10, 15)  // Surely from 6 to 15, and most plausibly 10.
  delay = Fuzzy.nested([Cut(0, 0, 5), Cut(0.5, 1, 2), Cut(1, 1, 1)])
  total = days.add(delay)

  Console.print("{total}")  // 6 to 20 at 0, 9 to 14.5 at 0.5, 11 to 11 at 1
  Console.print("{total.very().range_at(0.25)}")  // 9 to 14.5
  Console.print("{total.exceeds(Fuzzy.exactly(10))}")  // certainty 0.25, possibility 1
  Console.print(total.centroid().to_fixed(1))  // 12.3
}
```

The *possibility* of 1 says that going over 10 days is fully plausible. The *certainty* of 0.25 says that it's far from sure. The *centroid* is one figure that stands for the whole estimate. demo/main.stet is a longer program, which prices a job and draws its ranges.

### Rounding for a quote

`rounded` reduces an estimate to one figure, and rounds that to a whole multiple of your unit.

```stet
import local/fuzzynum { Fuzzy }

fn main() {
  days = Fuzzy.triangle(6, 10, 15)  // Its centroid is 31/3.
  price = Fuzzy.trapezoid(3000, 4000, 4250, 6100)  // Its centroid is about 4397.76.

  quoted_days = days.rounded(:centroid, 1, :up)
  quoted_price = price.rounded(:centroid, 100)
  Console.print("{quoted_days} days for {quoted_price}")  // 11 days for 4400
}
```

A quote is never a figure that the estimate rules out, so the call fails with `ruled_out` if the multiple is outside the widest range. Short tasks often meet that. You can use a finer unit, or take the multiple from the refusal if you want it anyway.

```stet
import local/fuzzynum { Fuzzy }

fn main() {
  days = Fuzzy.triangle(2.2, 2.5, 2.9)  // It rules out 3 days.

  whole_days = days.rounded(:centroid, 1, :up) catch :ruled_out(multiple) { multiple }
  Console.print("{whole_days}")  // 3
  Console.print("{days.rounded(:centroid, 0.25, :up)}")  // 2.75
}
```

### Using one quantity more than once

Arithmetic on estimates lets its two sides vary independently. If a calculation uses one quantity twice, write it as a *formula*, in which one name is one quantity however often it's used. This bid's profit is from -260 to 780, where arithmetic on the estimates gives -810 to 1180.

```stet
import local/fuzzynum { Formula, Fuzzy }

fn main() {
  quantity = Formula.input("quantity", Fuzzy.triangle(80, 100, 130))
  price = Formula.input("price", Fuzzy.triangle(11, 12, 14))
  unit_cost = Formula.input("unit cost", Fuzzy.triangle(8, 10, 13))
  revenue = quantity.mul(price)
  profit = revenue.sub(quantity.mul(unit_cost))
  margin = profit.div(revenue)

  answer = profit.work_out()
  Console.print("{answer.estimate.support()}, tight: {answer.is_tight}")  // -260 to 780, tight: true
  Console.print("{margin.work_out().estimate.support()}")  // -2/11 to 3/7
  Console.print("{profit.exceeds(Formula.exactly(0))}")  // certainty 0.5, possibility 1
  swings = profit.swings().map(swing => "{swing.name} {swing.width}")
  Console.print(swings.join(", "))  // unit cost 500, price 300, quantity 100
}
```

A result is *tight* if its ranges are the true ones. Always look at `is_tight`, since a result that isn't can be far too wide, as [Limits](#limits) shows. An input's *swing* is how much the result can move because of that input alone, so the first in the list is the one to pin down first.

## What's proved

The compiler proves the rules below for calls on estimates, however an estimate was made. An estimate *keeps* the levels that are in its `cuts()`, and between those its ends move in straight lines. Curved sides are drawn in equal `steps`.

**Working out a formula is only tested,** including that it leaves out no outcome, and that it's tight when it says so. Just two of its rules are proved: a result's ranges are nested, and a comparison's certainty is never greater than its possibility.

- **Nesting.** A more plausible range lies inside every less plausible one, for any two levels. `support()` is the range at level 0, and `core()` is the one at level 1.
- **Whole numbers** with no vagueness add, subtract and multiply exactly as usual, whatever their size, their levels or the `steps`, and in a calculation of any length.
- **Arithmetic.** At each level that a sum, a difference, a product or a quotient keeps, its range runs exactly from the least to the greatest outcome of its two sides' ranges there. For sums and differences, that's so between those levels too. Division fails exactly when the divisor's widest range includes 0.
- **The allowance.** At every level from 0 to 1, each end of a product of two vague estimates, or of a quotient by a vague one, is within an allowance of the true end, for any `steps`. [Curved sides](#curved-sides) gives that allowance, which is about 1%. This rule and the one before are about one operation, so they don't limit the error that builds up in a chain. For multiplying or dividing by an exact figure, the ranges between the kept levels are only tested.
- **Levels.** A sum, a difference, a product or a quotient keeps every level of both its sides. A product of two vague estimates, or a quotient by a vague one, also keeps each of its `steps`. The others gain no levels.
- **Aligning** gives both estimates every level of either, and changes no range at any level. `is_same_as` is true exactly when the ranges match at every level.
- **Degrees.** For `exceeds` and `at_least`, the possibility is the level up to which some figures from the two ranges make the statement true. The certainty is 1 minus the level up to which some make it false. Both are from 0 to 1, and the certainty is never greater than the possibility. `plausibility_of` is the level up to which the ranges have the figure.
- **Hedges.** At every level, `very` never widens a range, and `roughly` never narrows one. At each of its equal steps, `very` moves the range to the square of that level, as from 0.5 to 0.25, and `roughly` moves the range at that square back.
- **One figure.** `average` and `centroid` are in the widest range, and `most_plausible` is in the core. That each is the right figure is only tested.
- **Rounding.** A rounded figure is the whole multiple of the unit that the direction calls for, with a half going away from 0. It's less than one unit from the unrounded figure, and one that's already a multiple comes back unchanged. That it's in the widest range is checked on every call. With a finite unit, a call is refused exactly when that check fails or the unit isn't above 0.
- **Entering an estimate.** The shapes accept finite figures exactly when they're in order, or for `around`, when the spread isn't negative, and they move no corner. `Fuzzy.nested` accepts your ranges exactly when they're nested, none is reversed, and their levels are all different, are from 0 to 1 and include 1. It keeps each range unchanged at its level, and adds none but a copy of the widest at level 0. `Cut(…)` holds the figures that it's given.

The proofs are about calls that return, so they don't rule out a panic, running out of memory, or `mul`, `div` or `work_out` going on forever. They start from the fraction that a figure was converted to, and take the claims of the `big` and standard libraries as given. They rely on two more checks at run time. Whenever a fraction is put in lowest terms, the common divisor is checked to leave no remainder. And each of a formula's ranges is cut down to fit inside the one before, which checks that the two overlap.

## What's only tested

The tests use examples and generated estimates. Those have whole, fractional, tiny and huge ends, and may have been through arithmetic or a hedge.

- **Formulas.** The tests check that a formula leaves out no outcome, that it's no wider than with each use varying separately, that a result that says it's tight is tight, and that the four kinds under [Tight results](#tight-results) say so. Generated formulas of up to 4 inputs and 7 operations are compared with their outcomes on a grid of figures, and generated bills, margins and balances with their true ranges. Present values, and formulas with 7 to 9 shared inputs, are tested in a few examples.
- **Results that aren't tight** are checked to stay near the range with separate uses, at a few levels in each step.
- **Swings** are checked never to be less than the true ones, and to be tight when they say so. Generated polynomials are compared with their true swings.
- **The rest of a formula's behavior** is tested too: which formulas are refused, which levels a result keeps, that `work_out` finishes, a formula's degrees and the order of its swings.
- **Products and quotients.** The tests check that `mul` and `div` finish, that there are 10 steps by default, and that they only halve a step whose curve calls for it, so triangles whose ends are from half to twice their peak gain no level at the default steps. They also check that the order of a product's sides makes no difference, even to its levels, that scaling by an exact figure is exact between its levels, and that a figure's plausibility is within a step of what the curve gives it.
- **A quotient's `average` and `centroid`** are compared with the true ones in a few examples. The allowance is about the ends of ranges, and says nothing direct about those.
- **Hedges** are checked to be close to their curves between steps, and to undo each other.
- **One figure.** The tests check which figure each of the three reductions gives, and that its plausibility is above 0, so it's never at the very end of a sloping side. A rounded one can be.
- **Rounding** is checked to go to the nearest by default, and to take its unit as any kind of figure. The proofs give it a `Ratio`.
- **Refusals.** The tests check which `Problem` a refusal gives, and that NaN and the infinities are refused.
- **Numbers.** The tests cover reading and printing them, JSON, converting floats, and that `==` on two Ratios compares their values.

## Reference

### Estimates

| To | Call |
|-|-|
| Enter an estimate | `Fuzzy.exactly(x)`, `between(low, high)`, `around(peak, spread)`, `triangle(low, peak, high)`, `trapezoid(low, core_low, core_high, high)`, `nested(cuts)` |
| Read it | `range_at(level)`, `plausibility_of(x)`, `support()`, `core()`, `exact_value()`, `cuts()` |
| Do arithmetic | `add`, `sub`, `mul`, `div`, `neg` |
| Give two the same levels | `aligned_with`. Arithmetic and comparison do this for themselves |
| Sharpen or loosen it | `very()` squares each plausibility, and `roughly()` takes its square root |
| Compare two | `exceeds` and `at_least` give a `certainty` and a `possibility`, each from 0 to 1. `is_same_as` says whether all their ranges match |
| Reduce it to one figure | `most_plausible()`, `average()`, `centroid()` |
| Round that figure | `rounded(reduction, unit)`, or `rounded(reduction, unit, direction)` |
| Save it | `cuts()` can be written as JSON, and `Fuzzy.nested` takes them back |

Figures and levels go in as an Int, an F64, a `big.Integer` or a `Ratio`. They come out as a `Ratio`, which prints exactly, as 2.5 or 1/3, and has `to_fixed(places)`, `to_float()` and `to_int()`. `Ratio.read` takes such a text. A float means what it prints as, so 0.1 is a tenth, and 1e23 is 10^23.

Ranges of your own need one at level 1, and no level can be given twice. If none is at level 0, the widest is used there too. Bad input fails with a `Problem` that says what's wrong, such as ranges that aren't nested, or a divisor whose widest range includes 0.

### Curved sides

Products, quotients and hedges really have curved sides, so `mul`, `div`, `very` and `roughly` draw them in 10 straight steps, or in as many as you ask for with `steps:`. At 10 steps, one `very` is within 0.0025 of the true square, and one `roughly` within 0.025 of the true root.

`mul` and `div` then halve any step that's too far from the curve. The result is exact at the levels that it keeps, and within an *allowance* of its curve between them, however few `steps` you ask for. A figure's size is its distance from 0.

- For a product, the allowance is 1% of the largest size in its widest range, at every level.
- For a quotient, it's 1% of the largest size in the dividend's widest range, divided by the smallest size in the divisor's range at that level.

### Rounding

`rounded` takes `:most_plausible`, `:average` or `:centroid`. It gives a `Ratio`, so you can go on calculating with it.

- **The unit** is any figure above 0, such as 1, 0.25, 100 or a `Ratio` of 1/3. One that's 0 or negative fails with `not_a_unit`, and NaN or an infinity with `not_finite`.
- **The direction** is `:nearest` by default, and then a half goes away from 0. `:up` is toward the greater figure and `:down` is toward the lesser, also below 0. `to_fixed` calls those two `:ceiling` and `:floor`.

### Formulas

| To | Call |
|-|-|
| Start a formula | `Formula.input(name, estimate)`, `Formula.exactly(x)` |
| Build on it | `add`, `sub`, `mul`, `div`, `neg` |
| Work it out | `work_out()` gives an ordinary `estimate`, and `is_tight` |
| Compare two | `exceeds` and `at_least` give the degrees of their difference against 0 |
| See what to pin down first | `swings()` gives each vague input's `name`, `width` and `is_tight`, with the largest first. The width is that of the formula's widest range, with every other input at its `most_plausible()` |

A result keeps every level of its inputs. A formula that multiplies two vague parts, or divides by one, also keeps 10 equal steps, or as many as you give `work_out`, `exceeds` or `at_least` with `steps:`, and may gain more levels. One operation on two different inputs gives the same ranges as it does on their estimates.

Different names vary independently. Joining two formulas fails with `conflicting_name`, which has the name, if they give it to estimates whose ranges differ at any level. A divisor isn't refused until you work the formula out, compare it or list its swings. Those fail if a divisor's true widest range includes 0.

### Tight results

A formula's true range at a level spans its outcomes when each input takes one figure from its range there. At each level that a result keeps, its range holds the true one, and is never wider than with each use varying separately.

A result is **tight** if each range that it keeps is exactly the true one, and between those levels each end is within 1% of the largest size in its widest range. A vague input that's used more than once is *shared*. These four kinds are always tight, and say so:

- **A simple formula with up to 8 shared inputs,** whatever the signs. A formula is simple if no shared input is on both sides of a product, or in a divisor. If its last operation is a division, as in a margin, that divisor may have shared inputs, but no divisor inside it may.
- **The profit on a bill of any length, and its margin,** which is (revenue - cost) / revenue. Each line has its own quantity and price and takes an exact number of hours for each unit, all lines share one wage, and every input is above 0.
- **A balance over any number of years,** that becomes balance + balance × return each year, with one return for all years or one for each. It has to start above 0, and every return has to be above -1. Work out the return first, as in balance × (percent / 100), and use that product nowhere else.
- **The present value of a rent over any number of months,** at one rate that's above -1. Each month the discount is multiplied by 1 + rate, and rent / discount is added.

Many others are tight too, such as a margin as a percentage.

A swing is never less than the true one, and is **tight** if it's at most 1% more. Each swing of the four kinds above is exactly the true one.

## Limits

Three figures in brackets are a triangle.

### Estimates

- **The two sides of a sum or a comparison vary independently.** With x = (6, 10, 15), `x.sub(x)` is -9 to 9, and not 0. Use a formula where they're the same quantity.
- **Between its levels, a product or a quotient can leave out an outcome,** since each end can be off either way by its allowance. (0, 10, 20) has 0.5 at level 0.05, but its product with itself starts at 0.5 there, and not at 0.25. Ask for more `steps`: with 20, it's exact at that level.
- **A long chain of operations can drift further.** The allowance is for one operation, so later calls build on its error. Twelve factors of (0.5, 1, 2) reach 3155 at level 0.05, where the true end is 3023. Ask for more `steps` to keep that small.
- **Some estimates can't be rounded to a unit in any direction.** (1210, 1230, 1260) has no multiple of 100, and nor has an exact 1234. Use a finer unit, or take the multiple from the refusal.
- **A float past 2^53 may print as another whole number.** The float 2^60 is taken as 1152921504606847000, which is 24 too many. Give such a number as an Int or a `big.Integer`.

### Formulas

- **A formula that isn't of the four kinds may come out too wide,** and then `is_tight` is false. With x = (2, 4, 9), x × (10 - x) gives 2 to 72, where the true range is 9 to 25. Try to write it as one of the four kinds, as the next two limits do.
- **Savings can come out as a debt if the division is last.** Start with 1000 and a percent of (-5, 5, 12). 30 years of balance + balance × percent / 100 give about -11067 to 29960, and say they aren't tight. Write balance + balance × (percent / 100), which gives the true 215 to 29960.
- **A loan's payment is several times too wide.** With i = (0.003, 0.004, 0.005) and g = (1 + i)^360, the payment 200000 × i × g / (g - 1) gives about 351 to 3105, where the true range is about 909 to 1199. It says it isn't tight, and its centroid of 1393 is a payment that can't happen, so don't quote that. Instead, divide 200000 by the present value of 1 a month, which gives the true range.
- **Between its levels, a result that isn't tight may leave out an outcome, or be wider still,** since there it only follows the range with each use varying separately. Neither end is outside that range by more than 1% of the largest size in the result's widest range, unless varying separately puts 0 in a divisor there. With x = (-1, 2, 3), x × x in one step starts at -85/1536 at level 1/3, where separate uses start at 0. Choose `steps` so that the level that you need is kept.
- **A divisor that's never 0 can be refused,** if the formula isn't of the four kinds and varying each use separately puts 0 in the divisor's widest range. With x = (-1, 0, 2), 1 / (x × x + 1) is refused, though its divisor is at least 1. Enter the square as an input of its own, such as (0, 0, 4), though it then varies independently of x.
- **A comparison is only as tight as the difference,** and doesn't say so. If that's too wide, the certainty can be too low and the possibility too high. With p = (11, 12, 14) and c = (8, 10, 13), the margin (p - c) / p always exceeds (p - c - 0.1) / p, but the certainty is 0.028. Look at `a.sub(b).work_out().is_tight`, and cancel what you can first. Comparing just the two dividends gives a certainty of 1.
- **A swing may not be tight where terms nearly cancel.** If a formula turns within an input's range, as price × (market - 10 × price) does, the swing is found by halving that range. The limit is 200 halvings, falling to 30 for a formula that has over a thousand operations on that input. That's enough for most, but not for a polynomial that turns at 4/3, 5/3 and 2, with its input from 1.25 to 2. Such a swing has `is_tight` false, and may be listed too early, so take its width as the most that it could be.

### Time

- **A divisor very near 0 costs levels and time.** Each power of ten nearer adds about 17 levels, and later calls work on all of them. Dividing stays quick, but `average` and `centroid` don't, since they add up a fraction for each level. Keep a divisor's end no nearer to 0 than it can really be, or use `most_plausible`. These are the times for 1 divided by (x, 1, 2):

  | x | Levels | `div` | `average` | `centroid` |
  |-|-|-|-|-|
  | 0.001 | 51 | 1 ms | under 1 ms | under 1 ms |
  | 1e-12 | 201 | 3 ms | 2 ms | 8 ms |
  | 1e-50 | 832 | 25 ms | 0.2 s | 0.8 s |
  | 1e-100 | 1,663 | 80 ms | 2 s | 12 s |

  At 1e-300, dividing takes a second or two, but `average` and `centroid` take over 8 minutes together.

- **Exact fractions grow, so long figures are slow.** Multiplying 360 triangles takes under a second if their corners have 4 digits, and 4 s if they're floats of 17 digits. Enter a rate as 0.0042 or as a `Ratio` of 5/1200, and not as the float 0.05 / 12.0.
- **Growth that levels off is very slow,** since its fractions double in length each month. Start with 100 users and a rate of (0.2, 0.3, 0.4), and each month add rate × users × (1 - users / 10000). That took 11 s for 14 months, and hadn't finished 16 months after 200 s. Use fewer, longer periods, or work out the lowest, the most plausible and the highest outcome in floats, and enter those as a triangle.
- **A formula that's kept in a record's field is slow to extend,** since `@profit = @profit.add(line)` copies it each time. That took 100 s for 10,000 lines. Build it in a local variable, which takes about 0.1 s, and store it at the end.

## How long other work takes

| On estimates | Time |
|-|-|
| Adding up 100,000 triangles | under 1 s |
| Adding two estimates of 100,000 levels each | under 1 s |
| The centroid of a quotient of 1,000 steps | 0.02 s |
| The same, of 4,000 steps | 0.2 s |

| On formulas | Time |
|-|-|
| The profit on a bill of 200 lines | 0.15 s, and 0.01 s for its 401 swings |
| The same, of 10,000 lines | 9 s, and 6 s for its swings |
| A bill's margin | about 4 times as long as its profit |
| The same, if quantities and prices run over powers of ten, which takes some 150 levels | about 40 times as long as its profit |
| Compounding a vague rate for 120 months | 0.06 s |
| The same, for 360 months | 1 s |
| A present value over 360 months, at a rate such as 0.004 | 2.5 s, about as on plain estimates |
| The same, at a float such as 0.05 / 12 | 15 s, about as on plain estimates |
| The sum of all products in pairs of 8 shared inputs of unknown sign | 0.3 s |
| A quotient of two such sums | a few seconds |

## Working on the package

NOTES.md has the rules that must always hold.

- fuzzynum.stet is what callers import, and it lists its parts. They're built on the fractions in ratio.stet and the ranges in range.stet.
- A formula is built in formulas.stet, laid out on a sheet in layout.stet, and drawn level by level in drawing.stet.
- sheet/ holds a formula at one level, and sheet/search/ finds its true range there. Start with sheet/search/search.stet.
- proved.stet and proofs/ have the claims about several calls, and the reasons why the claims hold.
- tests/ has the tests, test/ has programs that time the largest cases, and slow/ has one that's too slow to run each time.
