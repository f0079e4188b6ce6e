// A weighted average of numbers from a range is in that range.

part of ratio

// The weight isn't negative, and the moment is from `low` times the weight to `high` times it.
pub spec fn is_moment_within(moment: Ratio, weight: Ratio, low: Ratio, high: Ratio) -> Bool {
  opaque
  weight.top() >= 0 and excess(low, weight, moment) <= 0 and excess(high, weight, moment) >= 0
}

pub proof fn no_weight_has_no_moment(moment: Ratio, weight: Ratio, low: Ratio, high: Ratio) {
  about is_moment_within(moment, weight, low, high)
  claim if moment.top() == 0 and weight.top() == 0 { is_moment_within(moment, weight, low, high) }
}

pub proof fn one_moment_is_within(
  moment: Ratio,
  weight: Ratio,
  number: Ratio,
  low: Ratio,
  high: Ratio,
) {
  about is_product(moment, weight, number), is_moment_within(moment, weight, low, high)
  claim if is_product(moment, weight, number)
      and weight.top() >= 0
      and at_most(low, number)
      and at_most(number, high) {
    is_moment_within(moment, weight, low, high)
  } by {
    product_keeps_order(low, number, weight, moment)

    // The same goes for the high end.
    product_keeps_order(number, high, weight, moment)
  }
}

pub proof fn moments_add_up(
  moment: Ratio,
  a: Ratio,
  b: Ratio,
  weight: Ratio,
  a_weight: Ratio,
  b_weight: Ratio,
  low: Ratio,
  high: Ratio,
) {
  about is_sum(moment, a, b),
    is_sum(weight, a_weight, b_weight),
    is_moment_within(a, a_weight, low, high)
  claim if is_sum(moment, a, b)
      and is_sum(weight, a_weight, b_weight)
      and is_moment_within(a, a_weight, low, high)
      and is_moment_within(b, b_weight, low, high) {
    is_moment_within(moment, weight, low, high)
  } by {
    excesses_add_up(moment, a, b, weight, a_weight, b_weight, low)
    excesses_add_up(moment, a, b, weight, a_weight, b_weight, high)
  }
}

proof fn excesses_add_up(
  moment: Ratio,
  a: Ratio,
  b: Ratio,
  weight: Ratio,
  a_weight: Ratio,
  b_weight: Ratio,
  bound: Ratio,
) {
  require is_sum(moment, a, b), is_sum(weight, a_weight, b_weight)

  spec whole = excess(bound, weight, moment)
  spec first = excess(bound, a_weight, a)
  spec second = excess(bound, b_weight, b)

  claim if first <= 0 and second <= 0 { whole <= 0 }
  claim if first >= 0 and second >= 0 { whole >= 0 }

  (moments, weights) = (a.bottom() * b.bottom(), a_weight.bottom() * b_weight.bottom())
  first_scale = b.bottom() * b_weight.bottom() * moment.bottom() * weight.bottom()
  second_scale = a.bottom() * a_weight.bottom() * moment.bottom() * weight.bottom()
  multiply_both_sides(
    moment.top() * moments,
    (a.top() * b.bottom() + b.top() * a.bottom()) * moment.bottom(),
    bound.bottom() * weight.bottom() * weights,
  )
  multiply_both_sides(
    weight.top() * weights,
    (a_weight.top() * b_weight.bottom() + b_weight.top() * a_weight.bottom()) * weight.bottom(),
    bound.top() * moment.bottom() * moments,
  )
  signs_add_up(whole, moments * weights, first, first_scale, second, second_scale)
}

proof fn signs_add_up(sum: Int, scale: Int, a: Int, a_scale: Int, b: Int, b_scale: Int) {
  require scale > 0, a_scale > 0, b_scale > 0, sum * scale == a * a_scale + b * b_scale
  claim if a <= 0 and b <= 0 { sum <= 0 }
  claim if a >= 0 and b >= 0 { sum >= 0 }
}

pub proof fn mean_is_within(mean: Ratio, moment: Ratio, weight: Ratio, low: Ratio, high: Ratio) {
  about is_product(moment, mean, weight), is_moment_within(moment, weight, low, high)
  claim if is_quotient(mean, moment, weight) and is_moment_within(moment, weight, low, high) {
    at_most(low, mean) and at_most(mean, high)
  } by {
    excess_follows_quotient(mean, moment, weight, low)
    excess_follows_quotient(mean, moment, weight, high)
  }
}

proof fn excess_follows_quotient(mean: Ratio, moment: Ratio, weight: Ratio, bound: Ratio) {
  require is_product(moment, mean, weight), weight.top() > 0
  claim at_most(bound, mean) == (excess(bound, weight, moment) <= 0)
  claim at_most(mean, bound) == (excess(bound, weight, moment) >= 0)

  signs_multiply(
    excess(bound, weight, moment),
    mean.bottom(),
    gap(mean, bound),
    weight.top(),
    moment.bottom(),
  )
}
