import fuzzynum { Fuzzy, Ratio }
import ./figures { over }
import ./samples { FewSteps, Sample, figures_to_try }

test "very squares a plausibility, and roughly takes its square root" {
  ten = Fuzzy.triangle(6, 10, 15)
  expect "{ten.plausibility_of(8)} {ten.very().plausibility_of(8)}" == "0.5 0.25"
  expect "{ten.plausibility_of(7)} {ten.roughly().plausibility_of(7)}" == "0.25 0.5"
  expect "{ten.very(steps: 2)}" == "6 to 15 at 0, 8 to 12.5 at 0.25, 10 to 10 at 1"
  expect "{ten.roughly(steps: 2)}" == "6 to 15 at 0, 7 to 13.75 at 0.5, 10 to 10 at 1"
}

test "an exact figure stays exact" {
  ten = Fuzzy.exactly(10)
  expect each(ten.very(), ten.roughly()).exact_value() == Ratio(10)
}

test "very never widens and roughly never narrows" (sample: Sample, steps: FewSteps) {
  plain = sample.fuzzy()
  (sharper, looser) = (plain.very(steps), plain.roughly(steps))
  for n in 0..=23 {
    level = over(n, 23)
    expect sharper.range_at(level).is_inside(plain.range_at(level))
    expect plain.range_at(level).is_inside(looser.range_at(level))
  }

  expect sharper.support() == plain.support() and looser.support() == plain.support()
  expect sharper.core() == plain.core() and looser.core() == plain.core()
}

test "each word undoes the other" (sample: Sample, steps: FewSteps) {
  plain = sample.fuzzy()
  for restored in [plain.very(steps).roughly(steps), plain.roughly(steps).very(steps)] {
    expect restored.is_same_as(plain)
    for cut in restored.cuts() + plain.cuts() {
      expect restored.range_at(cut.level) == plain.range_at(cut.level)
    }
  }
}

test "each word is as close to its curve as it says" (sample: Sample, steps: FewSteps) {
  plain = sample.fuzzy()
  (sharper, looser) = (plain.very(steps), plain.roughly(steps))
  for figure in figures_to_try(plain) {
    before = plain.plausibility_of(figure)

    error = sharper.plausibility_of(figure).sub(before.mul(before))
    expect error.sign() >= 0 and error.compare(over(1, 4 * steps * steps)) <= 0

    root = looser.plausibility_of(figure)
    highest_root = root.add(over(1, 4 * steps))
    expect root.mul(root).compare(before) <= 0
    expect before.compare(highest_root.mul(highest_root)) <= 0
  }
}
