// Rewriting b + b * r as b * (1 + r).
//
// If r can be negative, the two uses of b pull against each other. Over many years that widens b's
// range until it passes 0, and then no slope's sign is known. With one use, there's nothing to
// widen.

part of sheet

// Returns a sheet with the same outcomes, whose ranges are no wider at any level. Each cell keeps
// its place, and only the one for each b * r changes its meaning, to 1 + r.
pub fn Sheet.factored(take self) -> Sheet {
  users = @only_users()
  var first = @rules.size
  for place in 0..@rules.size {
    invariant are_sound(@rules, @ranges) and has_no_other_divider(users, @rules)

    sum = @rules[place] else continue
    if sum.operation is not :add | :subtract { continue }
    for (base, product) in [(sum.left, sum.right), (sum.right, sum.left)] {
      // The product's cell becomes 1 + r, so nothing else may need it.
      if users[product] != place { continue }
      rate = @rules[product]?.multiplier_of(base) else continue
      (left, right) = if base == sum.left { (place_of_one, rate) } else { (rate, place_of_one) }
      factor = Rule { operation: sum.operation, left, right }
      @ranges[product] = @range_by(factor)
      @rules[product] = factor
      @rules[place] = Rule { operation: :multiply, left: base, right: product }
      first = min(first, place)
      break
    }
  }

  @work_out_from(first)
  self
}

// For each cell that's used just once, this has the place of the cell that uses it.
fn Sheet.only_users(self) -> List<Size?> {
  claim has_no_other_divider(result, @rules)

  var users = List<Size?>.filled(@rules.size, none), is_used = List.filled(@rules.size, false)
  for place, each in @rules {
    rule = each else continue
    for used in [rule.left, rule.right] {
      users[used] = if is_used[used] { none } else { place }
      is_used[used] = true
    }
  }

  users
}

// If this is a product that has the base on one side, returns the place of the other.
fn Rule.multiplier_of(self, base: Size) -> Size? {
  if @operation is not :multiply { return none }
  if @left == base { @right } else if @right == base { @left } else { none }
}

// Returns how often a rule used its left side before factoring, which is twice for b * (1 + r).
fn Sheet.left_uses_as_written(self, rule: Rule) -> Int {
  factor = @rules[rule.right] else return 1
  if factor.left == place_of_one or factor.right == place_of_one { 2 } else { 1 }
}

// The terms that claims use.

// If a cell is listed with a user, no other cell divides by it.
spec fn has_no_other_divider(users: [Size?], rules: [Rule?]) -> Bool {
  every place, each in rules {
    if each is some(rule) and rule.operation is :divide {
      rule.right < users.size and (users[rule.right] is none or users[rule.right] == place)
    }
  }
}
