// What any formula comes to.

import fuzzynum { Answer, Fuzzy, Ratio }
import ./expressions { Question, Recipe }
import ./figures { over, part_way }
import ./model { ends_are_within, in_order, levels_of, room_in }
import ./samples { FewSteps }

// Returns none if the formula is refused.
fn Question.answer(self, steps: Int) -> Answer? {
  @formula().work_out(steps) catch :divisor_may_be_zero { none }
}

test "a formula is refused if a divisor can be 0, and otherwise only where that's allowed" (
  recipe: Recipe,
) {
  question = recipe.question()
  is_refused = question.answer(1) is none
  if question.divides_by_zero() {
    expect is_refused
  } else if question.is_simple() or question.separately(Ratio(0)) is not none {
    expect not is_refused
  }
}

test "no outcome is left out, and no range is wider than with separate uses" (
  recipe: Recipe,
  steps: FewSteps,
) {
  question = recipe.question()
  estimate = question.answer(steps)?.estimate else return
  for level in some_of(levels_of(estimate)) {
    found = estimate.range_at(level)
    expect question.outcomes(level, 3) is some(outcomes) and outcomes.is_inside(found)
    if question.separately(level) is some(separately) { expect found.is_inside(separately) }
  }
}

type Hundredths = Int where 1 <= it <= 99

test "a simple formula says that it's tight, and any that says so is" (
  recipe: Recipe,
  steps: FewSteps,
  hundredths: Hundredths,
) {
  question = recipe.question()
  answer = question.answer(each(1, steps)) else return
  if question.is_simple() { expect answer.is_tight }
  if not answer.is_tight { return }

  levels = levels_of(answer.estimate)
  for level in some_of(levels) {
    expect answer.estimate.range_at(level) == question.outcomes(level, 2)
  }

  room = room_in(answer.estimate)
  for step in 1..levels.size {
    for fraction in [over(1, 5), over(4, 5), over(hundredths, 100)] {
      level = part_way(levels[step - 1], levels[step], fraction)
      found = answer.estimate.range_at(level)
      truth = question.outcomes(level, 1) else panic("no divisor is 0")
      expect ends_are_within(room, found, truth)
    }
  }
}

// The first and the last, and a few in between.
fn some_of(levels: [Ratio]) -> List<Ratio> {
  in_order(List.filled_by(7, k => levels[k * (levels.size - 1) / 6]))
}

test "a result keeps its inputs' levels, and only a curved one has steps or any others" (
  recipe: Recipe,
  steps: FewSteps,
) {
  question = recipe.question()
  levels = levels_of(question.answer(steps)?.estimate else return)
  of_inputs = question.expression.uses().flat_map(k => levels_of(question.inputs[k]))
  if question.is_curved() {
    equal_steps = List.filled_by(steps + 1, k => over(k, steps))
    expect (of_inputs + equal_steps).all(level => levels.has(level))
  } else {
    expect levels == in_order(of_inputs)
  }
}

test "two formulas compare as their difference does with 0, and each ties with itself" (
  first: Recipe,
  second: Recipe,
  steps: FewSteps,
) {
  (ours, theirs) = (first.question(), Recipe { ..second, inputs: first.inputs }.question())
  if ours.answer(1) is none or theirs.answer(1) is none { return }
  (a, b) = (ours.formula(), theirs.formula())
  difference = a.sub(b).work_out(steps).estimate
  expect a.exceeds(b, steps) == difference.exceeds(Fuzzy.exactly(0))
  expect a.at_least(b, steps) == difference.at_least(Fuzzy.exactly(0))
  expect a.exceeds(a).possibility == Ratio(0) and a.at_least(a).certainty == Ratio(1)
}

test "a swing is the width with every other input fixed, and the largest is first" (
  recipe: Recipe,
) {
  question = recipe.question()
  if question.answer(1) is none {
    expect question.formula().swings() fails :divisor_may_be_zero
    return
  }

  swings = question.formula().swings()
  vague = Set.of(question.expression.uses().filter(k => question.is_vague(k)))
  expect swings.size == vague.size
  for i in 1..swings.size { expect not swings[i - 1].width.is_below(swings[i].width) }
  for k in vague {
    var alone = Question {
      ..question,
      inputs: question.inputs.map(input => Fuzzy.exactly(input.most_plausible())),
    }

    alone.inputs[k] = question.inputs[k]
    swing = swings.first_where(each => each.name == "x{k}") else panic("x{k} has no swing")
    expect alone.outcomes(Ratio(0), 6) is some(found) and not swing.width.is_below(found.width())
    if question.is_simple() { expect swing.is_tight }
    answer = alone.answer(1) else continue
    expect not answer.estimate.support().width().is_below(swing.width)
    if answer.is_tight {
      expect swing.is_tight and swing.width == answer.estimate.support().width()
    }
  }
}
