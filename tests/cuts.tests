import fuzzynum { Cut, Fuzzy, Ratio }
import json
import ./figures { over }
import ./samples { Entry, Sample, Twelfths }

test "ranges can be entered in any order" {
  days = Fuzzy.nested([Cut(1, 10, 10), Cut(0, 6, 15), Cut(0.5, 9, 11)])
  expect "{days}" == "6 to 15 at 0, 9 to 11 at 0.5, 10 to 10 at 1"
  expect "{days.range_at(0.25)}, {days.range_at(0.75)}" == "7.5 to 13, 9.5 to 10.5"
}

test "the widest range reaches down to level 0" {
  expect "{Fuzzy.nested([Cut(0.2, 1, 9), Cut(1, 4, 5)])}"
    == "1 to 9 at 0, 1 to 9 at 0.2, 4 to 5 at 1"
  expect "{Fuzzy.nested([Cut(1, 4, 4)])}" == "4"
}

test "a refusal names the level that's at fault" {
  core = Cut(1, 4, 5)
  expect refusal([]) == "there has to be a range at level 1"
  expect refusal([Cut(0, 1, 9), Cut(0.9, 4, 5)]) == "there has to be a range at level 1"
  expect refusal([core, Cut(50, 4, 5)]) == "a level has to be from 0 to 1, and 50 isn't"
  expect refusal([core, Cut(-0.5, 4, 5)]) == "a level has to be from 0 to 1, and -0.5 isn't"
  expect refusal([core, Cut(0, 9, 1)]) == "the range at level 0 has its low end above its high end"
  expect refusal([core, Cut(0.5, 9, 1)])
    == "the range at level 0.5 has its low end above its high end"
  expect refusal([core, Cut(0, 1, 9), Cut(0, 2, 8)]) == "level 0 has more than one range"
  expect refusal([core, Cut(1, 4, 4)]) == "level 1 has more than one range"
  expect refusal([core, each(Cut(0.5, 4.5, 9), Cut(0.5, 1, 4.5))])
    == "the range at level 1 isn't inside the less plausible ones"
}

fn refusal(cuts: [Cut]) -> Text {
  _ = Fuzzy.nested(cuts) catch problem { return "{problem}" }
  "accepted"
}

test "two ranges and a core are accepted only if they make sense, in any order" {
  // The levels are in halves, so 3 is too high, and 2 is the core's.
  (a, b) = (each(-1..=3), each(0..=2))
  (a_low, a_high, b_low, b_high) = (each(0..=2), each(1, 2), each(0, 1), each(0..=2))
  var cuts: List<Cut> = [Cut(over(a, 2), a_low, a_high), Cut(over(b, 2), b_low, b_high)]
  cuts.insert(each(0..=2), Cut(1, 1, 1))

  hold_core = a_low <= 1 <= a_high and b_low <= 1 <= b_high
  a_is_outer = a == 0 and b == 1 and a_low <= b_low and b_high <= a_high
  b_is_outer = b == 0 and a == 1 and b_low <= a_low and a_high <= b_high
  expect (refusal(cuts) == "accepted") == (hold_core and (a_is_outer or b_is_outer))
}

test "every entered range is read back at its level" (entry: Entry) {
  for cut in entry.cuts() {
    found = entry.fuzzy().range_at(cut.level)
    expect found.low == cut.low and found.high == cut.high
  }
}

test "a more plausible range is inside a less plausible one" (
  sample: Sample,
  a: Twelfths,
  b: Twelfths,
) {
  estimate = sample.fuzzy()
  expect estimate.range_at(over(max(a, b), 12)).is_inside(estimate.range_at(over(min(a, b), 13)))
}

test "the support is the range at level 0, and the core is the one at level 1" (sample: Sample) {
  estimate = sample.fuzzy()
  expect estimate.support() == estimate.range_at(0) and estimate.core() == estimate.range_at(1)
}

test "an estimate can be saved as its cuts" (sample: Sample) {
  cuts = sample.fuzzy().cuts()
  expect Fuzzy.nested(json.decode<List<Cut>>(json.encode(cuts))).cuts() == cuts
}

test "a cut in JSON can have numbers or text" {
  expect json.decode<Cut>(`{"level": 0.5, "low": "1/3", "high": 2}`) == Cut(0.5, over(1, 3), 2)
  expect json.try_decode<Cut>(`{"level": 0.5, "low": 0, "high": 1e99999999999}`) is none
}

test "a cut in JSON can have the exponents that other programs write" {
  // JavaScript and Stet write the first and the last, and Python the second.
  cut = json.decode<Cut>(`{"level": 1e-7, "low": -1e-05, "high": 1.5e+21}`)
  expect "{cut.level} {cut.low} {cut.high}" == "0.0000001 -0.00001 1500000000000000000000"
}

test "a float means the same in JSON as it does in a call" (drawn: F64) {
  float = each(drawn, F64.max_value(), -F64.max_value(), F64.from_bits(1))
  if not float.is_finite() { return }

  number = json.encode(float)
  expect json.decode<Cut>("\{\"level\": {number}, \"low\": {number}, \"high\": {number}}")
    == Cut(float, float, float)
}
