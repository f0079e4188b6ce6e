# fuzzynum

A Stet package for vague quantities such as "roughly ten". An estimate has a range for each level of plausibility: the one at level 0 has every figure that isn't ruled out, and the one at level 1 has those that are fully plausible. You can do arithmetic on estimates, hedge them, compare them and reduce them to one figure. Every number is an exact fraction of any size, so nothing overflows or rounds.

Add it to your project with `stet add DIR local/fuzzynum`, where DIR is this folder.

```stet
import local/fuzzynum { Cut, Fuzzy }

fn main() {
  days = Fuzzy.triangle(6, 10, 15)  // Surely from 6 to 15, and most plausibly 10.
  delay = Fuzzy.nested([Cut(0, 0, 5), Cut(0.5, 1, 2), Cut(1, 1, 1)])
  total = days.add(delay)

  Console.print("{total}")  // 6 to 20 at 0, 9 to 14.5 at 0.5, 11 to 11 at 1
  Console.print("{total.very().range_at(0.25)}")  // 9 to 14.5
  Console.print("{total.exceeds(Fuzzy.exactly(10))}")  // certainty 0.25, possibility 1
  Console.print(total.centroid().to_fixed(1))  // 12.3
}
```

demo/main.stet is a longer program, which prices a job and draws its ranges.

## Calls

| To | Call |
|-|-|
| Enter an estimate | `Fuzzy.exactly(x)`, `between(low, high)`, `around(peak, spread)`, `triangle(low, peak, high)`, `trapezoid(low, core_low, core_high, high)`, `nested(cuts)` |
| Read it | `range_at(level)`, `plausibility_of(x)`, `support()`, `core()`, `exact_value()`, `cuts()` |
| Do arithmetic | `add`, `sub`, `mul`, `div`, `neg` |
| Give two the same levels | `aligned_with`. Arithmetic and comparison do this for themselves |
| Sharpen or loosen it | `very()` squares each plausibility, and `roughly()` takes its square root |
| Compare two | `exceeds` and `at_least` give a `certainty` and a `possibility`, each from 0 to 1. `is_same_as` says whether all their ranges match |
| Reduce it to one figure | `most_plausible()`, `average()`, `centroid()` |
| Save it | `cuts()` can be written as JSON, and `Fuzzy.nested` takes them back |

- **Figures and levels** go in as an Int, an F64, a `big.Integer` or a `Ratio`. A float means what it prints as, so 0.1 is a tenth. They come out as a `Ratio`, which prints exactly, as 2.5 or 1/3, and has `to_fixed(places)`, `to_float()` and `to_int()`. `Ratio.read` takes such a text.
- **Bad input fails** with a `Problem` that says what's wrong, such as ranges that aren't nested, or a divisor whose widest range includes 0.
- **Between two levels,** a range's ends move in straight lines. Products, quotients and hedges really have curved sides, so `mul`, `div`, `very` and `roughly` draw them in 10 steps, or in as many as you ask for with `steps:`. A product or a quotient is exact at each level in its `cuts()`, and approximate between them. `very` is within 0.0025 of the true square, and `roughly` within 0.025 of the true root.
- **The two sides of a sum or a comparison vary independently,** so `x.sub(x)` is only 0 if x is exact.
- **Exact fractions grow.** Adding up 100,000 triangles, multiplying 360 of them, or adding two estimates of 100,000 levels each takes under a second. The centroid of a quotient takes 0.1 s at 1,000 steps, and 3 s at 4,000.

## What's proved

- A more plausible range lies inside every less plausible one, for any two levels of any estimate, however it was made.
- Whole numbers with no vagueness add and multiply exactly as usual, whatever their size.
- The certainty that one value exceeds another is never greater than the possibility, and both are from 0 to 1. That they're the right degrees is only tested.
- A sum or a product keeps every level of both its sides. At each level that it keeps, its range holds every outcome, and is no wider than that takes.
- Aligning gives both estimates every level of either, each with the range that it already had there.
- Division fails exactly when the divisor's widest range includes 0.
- At each level that the result keeps, `very` never widens a range, and `roughly` never narrows one.
- If `Fuzzy.nested` accepts your ranges, it keeps each one unchanged at its level.

The proofs are about calls that return. They rely on one check at run time: whenever a fraction is put in lowest terms, the common divisor is checked to leave no remainder.

## What's only tested

- The ranges of differences and quotients, and of sums between their levels.
- That aligning changes no range between the levels that it keeps.
- The values of the degrees, and of `plausibility_of`.
- How close the hedges are to their curves, that each undoes the other, and that they never go the wrong way between levels.
- The three ways to get one figure, and that none gives a figure that's ruled out.
- That the shapes and `Fuzzy.nested` accept good input, and name the right fault in bad input.
- Reading and printing numbers, converting floats, and that `==` on two Ratios compares their values.
