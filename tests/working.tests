// What any formula comes to.

import fuzzynum { Answer, Ratio }
import ./expressions { Question, Recipe }
import ./model { in_order, levels_of }
import ./samples { FewSteps, over }

// Returns none if the formula is refused.
fn Question.answer(self, steps: Int) -> Answer? {
  @formula().work_out(steps) catch :divisor_may_be_zero { none }
}

test "a formula is refused if a divisor can be 0, and otherwise only where that's allowed" (
  recipe: Recipe,
) {
  question = recipe.question()
  is_refused = question.answer(1) is none
  if question.divides_by_zero() {
    expect is_refused
  } else if question.is_simple() or question.separately(Ratio(0)) is not none {
    expect not is_refused
  }
}

test "no outcome is left out, and no range is wider than with separate uses" (
  recipe: Recipe,
  steps: FewSteps,
) {
  question = recipe.question()
  estimate = question.answer(steps)?.estimate else return
  for level in some_of(levels_of(estimate)) {
    found = estimate.range_at(level)
    expect question.outcomes(level, 3) is some(outcomes) and outcomes.is_inside(found)
    if question.separately(level) is some(separately) { expect found.is_inside(separately) }
    if question.is_simple() { expect found == question.outcomes(level, 1) }
  }
}

// The first and the last, and a few in between.
fn some_of(levels: [Ratio]) -> List<Ratio> {
  in_order(List.filled_by(7, k => levels[k * (levels.size - 1) / 6]))
}

test "a result keeps its inputs' levels, and only a curved one has steps or any others" (
  recipe: Recipe,
  steps: FewSteps,
) {
  question = recipe.question()
  levels = levels_of(question.answer(steps)?.estimate else return)
  of_inputs = question.expression.uses().flat_map(k => levels_of(question.inputs[k]))
  if question.is_curved() {
    equal_steps = List.filled_by(steps + 1, k => over(k, steps))
    expect (of_inputs + equal_steps).all(level => levels.has(level))
  } else {
    expect levels == in_order(of_inputs)
  }
}
