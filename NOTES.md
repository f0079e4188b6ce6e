# Notes

## Open questions about the spec
- Which formulas "must themselves be tight", so that their swings must be too? They're taken to be the kinds in rule 11. Any other formula that comes out tight gets the same search for its swings, and says so if that falls short.
- Which bills must have a tight margin? They're taken to be those in rule 11. A short bill whose quantities may be below 0 has a tight profit because that's a simple formula, but its margin may not be tight, and then says so.

## Rules that must always hold
1. A more plausible range always lies inside every less plausible one.
2. Whole numbers with no vagueness add and multiply exactly as usual, however large they are.
3. The certainty that one value exceeds another is never greater than the possibility that it does.
4. At each level that the result of an operation on estimates keeps, its range is exactly the true one: from the least to the greatest outcome of the two sides' ranges there. A result keeps every level of both its sides. A product of two vague estimates, or a quotient by a vague one, also keeps a level at each of its equal steps, whatever the signs.
5. "Very" never widens an estimate, and "roughly" never narrows one, at any level.
6. The one figure that an estimate is reduced to is never one that it rules out, whether or not it's rounded.
7. Ranges that make no sense are refused, and never quietly mended.
8. At every level, kept or not, each end of a product or a quotient of estimates is within its allowance of the true end, however few steps are asked for. A product's allowance is 1% of the largest size in its widest range. A quotient's is 1% of the largest size in the dividend's widest range, divided by the smallest size in the divisor's range at that level.
9. At each level that a formula's result keeps, no true outcome is left out, and the range is never wider than with each use of an input varying separately. One name is one quantity, and different names vary independently.
10. A formula's result that says it's tight is tight: each range that it keeps is exactly the true one, and between those levels each end is within 1% of the largest size in its widest range.
11. These formulas are tight and say so. README.md defines each kind.
    - A simple formula with up to 8 shared inputs.
    - The profit on a bill of any length whose lines share one wage and whose inputs are above 0, and its margin.
    - A balance that starts above 0 and gains a return above -1 each year, for any number of years.
    - The present value of a rent at one rate above -1, for any number of months.
12. A formula is refused if a divisor's true widest range includes 0. One that must be tight is refused for no other divisor, and any other only where varying each use separately puts 0 in a divisor's widest range.
13. A formula's result keeps every level of its inputs. If it multiplies two vague parts, or divides by one, it also keeps its steps and may gain more levels. No other gains any. One operation on two different inputs gives the same ranges as it does on their estimates.
14. A rounded figure is less than one unit from the unrounded one.
15. A figure that's already a whole multiple of the unit comes back unchanged, whichever way it's rounded.
16. Rounding is refused if the multiple is outside the estimate's widest range. The refusal names that multiple, and no other is put in its place, even if the one on the other side would do.
17. The very end of a sloping side isn't ruled out, though its plausibility is 0. So (6, 10, 15) has an average of 15, rounded up to a unit of 5.
18. At any level, kept or not, neither end of a formula's result is outside the range with each use varying separately by more than 1% of the largest size in the result's widest range. Levels where varying separately puts 0 in a divisor are exempt.
19. No swing is less than the true one, and one that says it's tight is at most 1% more.
20. Each swing of a formula that must be tight is exactly the true one, and says that it's tight.
21. A present value over 360 months takes at most five times as long as the same sums on plain estimates.

## Other rules
- Between two levels, a range's ends move in straight lines, so a triangle needs only two levels.
- "Very" squares a plausibility, and "roughly" takes its square root. So they never move the outermost limits, and an exact 10 stays exact.
- A tie doesn't count as exceeding, so it's impossible that an exact 10 exceeds an exact 10.
- A float means what it prints as, also past 2^53. So 1e23 is 10^23, and the float 2^60 is 1152921504606847000, which is 24 too many.
- Ranges of your own can come in any order, but need one at level 1, and no level can be given twice.
- If none of them is at level 0, the widest is used there too, so figures outside it are ruled out.
- A figure at the very end of a sloping side is in the range at level 0, and has a plausibility of 0. A divisor with such an end at 0 is still refused.
- A product or a quotient of estimates gains any other level by halving a step, and only where that step's straight line would use more than 99.9% of the allowance. The margin is there because a line that just touches its allowance can't always be told from one that passes it.
- Ordinary triangles, whose ends are from half to twice their peak, gain no level in a product or a quotient of estimates at the default steps.
- The order of a product's two sides makes no difference to it, not even to its levels.
- Multiplying or dividing by an exact figure adds no levels, since the sides stay straight.
- `Ratio.read` takes an exponent from -324 to 324, as in 1e-7, which is enough for any float. It refuses any other, since a short text could then fill the memory. The same goes for the numbers of a Cut in JSON.
- `to_fixed` rounds a half away from 0, unless it's given another rounding.
- A part of a formula is vague if it has a vague input in it. So (q - q) × p keeps its steps, though every range is exactly 0.
- A name that's given to two different estimates is refused as soon as they meet in one formula. A divisor is only refused when the formula is worked out, compared or asked for its swings.
- A name may be given to two estimates that have the same ranges but keep different levels, and the result then keeps the levels of both.
- Names are compared exactly, and swings that tie go in the order of their names' bytes, so "Z" comes before "a", and "q10" before "q2".
