# Notes

## Rules that must always hold
A figure's size is its distance from 0.

### Estimates
1. A more plausible range always lies inside every less plausible one. Ranges that make no sense are refused, and never quietly mended.
2. Whole numbers with no vagueness add and multiply exactly as usual, however large they are.
3. The certainty that one value exceeds another is never greater than the possibility that it does.
4. At each level that the result of an operation keeps, its range is exactly the true one: from the least to the greatest outcome of the two sides' ranges there. At every other level, each end of a product or a quotient is within its allowance of the true end, however few steps are asked for.
   - A product's allowance is 1% of the largest size in its widest range.
   - A quotient's is 1% of the largest size in the dividend's widest range, divided by the smallest size in the divisor's range at that level.
5. "Very" never widens an estimate, and "roughly" never narrows one, at any level.
6. The one figure that an estimate is reduced to is never one that it rules out, whether or not it's rounded.
   - A rounded figure is less than one unit from the unrounded one. One that's already a whole multiple of the unit comes back unchanged, whichever way it's rounded.
   - Rounding is refused if the multiple is outside the widest range. The refusal names that multiple, and no other is put in its place, even if the one on the other side would do.
   - The very end of a sloping side is in the widest range, so it isn't ruled out, though its plausibility is 0. So (6, 10, 15) has an average of 15, rounded up to a unit of 5.

### Estimates and formulas
7. A result keeps every level of its sides or its inputs. If it multiplies two vague parts, or divides by one, it also keeps a level at each of its equal steps, whatever the signs, and may gain more. No other gains any.

### Formulas
8. One name is one quantity, and different names vary independently. So one operation on two different inputs gives the same ranges as it does on their estimates.
9. At each level that a result keeps, no true outcome is left out, and the range is never wider than with each use of an input varying separately. At any other level, neither end is outside that range with separate uses by more than 1% of the largest size in the result's widest range, unless varying separately puts 0 in a divisor there.
10. What says it's tight is tight.
    - Each range that a tight result keeps is exactly the true one, and between those levels each end is within 1% of the largest size in its widest range.
    - A tight swing is at most 1% more than the true one. No swing is ever less.
11. These kinds of formula, which README.md defines, are tight and say so. Each of their swings is exactly the true one, and says that it's tight.
    - A simple formula with up to 8 shared inputs.
    - The profit on a bill of any length whose lines share one wage and whose inputs are above 0, and its margin.
    - A balance that starts above 0 and gains a return above -1 each year, for any number of years.
    - The present value of a rent at one rate above -1, for any number of months.

    Only these kinds must be tight. Any other formula gets the same search, and says so if that falls short, even for the swings of a tight result, or for the margin on a tight profit whose quantities may be below 0.
12. A formula is refused if a divisor's true widest range includes 0. The kinds in rule 11 are refused for no other divisor, and any other formula only where varying each use separately puts 0 in a divisor's widest range.
13. A present value over 360 months takes at most five times as long as the same sums on plain estimates.

## Other rules
- "Very" and "roughly" never move the outermost limits, and an exact 10 stays exact.
- A tie doesn't count as exceeding, so it's impossible that an exact 10 exceeds an exact 10.
- Ranges of your own can come in any order.
- A divisor is refused even if 0 is only the very end of a sloping side.
- A product or a quotient of estimates only halves a step whose straight line would use more than 99.9% of the allowance. The margin is there because a line that just touches its allowance can't always be told from one that passes it.
- `Ratio.read` takes an exponent from -324 to 324, as in 1e-7, which is enough for any float. It refuses any other, since a short text could then fill the memory. The same goes for the numbers of a Cut in JSON.
- `to_fixed` rounds a half away from 0, unless it's given another rounding.
- A part of a formula is vague if it has a vague input in it. So (q - q) × p keeps its steps, though every range is exactly 0.
- A name may be given to two estimates that have the same ranges but keep different levels, and the result then keeps the levels of both.
- Names are compared exactly, and swings that tie go in the order of their names' bytes, so "Z" comes before "a", and "q10" before "q2".
