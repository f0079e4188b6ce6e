// Why a step that's cleared is within its allowance all the way along.

part of curve

proof fn step_is_nested(operation: Operation, lower: Section, upper: Section) {
  require is_step(operation, lower, upper)
  claim inside(upper.outcomes.range, lower.outcomes.range)

  range.narrower_ranges_give_narrower_outcomes(
    operation, upper.outcomes.range, upper.a, upper.b, lower.outcomes.range, lower.a, lower.b,
  )
}
