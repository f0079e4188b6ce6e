// Working out a formula: which levels it needs, and whether it takes a sheet at all.

part of fuzzynum

// What a formula comes to. If it's tight, each range that the estimate keeps is exactly the true
// one, and between those levels, each end is within 1% of the largest size in its widest range.
pub data Answer { estimate: Fuzzy, is_tight: Bool }

// At each level that the estimate keeps, its range holds every true outcome. It keeps every level
// of the inputs. If the formula multiplies two vague parts or divides by one, it also gets a level
// at each of `steps` equal steps, and more where it takes those to be tight. If it isn't tight, no
// end at any level is outside the range with separate uses by more than 1% of the largest size in
// the widest range. This fails if a divisor's true widest range has 0, and may fail if it can't be
// shown not to.
pub fn Formula.work_out(self, steps: Steps = default_steps) -> Answer fails Problem {
  if @as_one_operation(steps) is some(estimate) { return Answer { estimate, is_tight: true } }

  var onto = Scale.ends()
  for _, estimate in @inputs { onto = onto.merged(estimate.scale) }
  is_curved = @is_curved()
  var layout = @lay_out()
  layout.widest = layout.widest.factored()
  layout.draw(if is_curved { onto.with_steps(steps) } else { onto }, is_curved)
}

// One operation on two different inputs is just that operation on their estimates, down to the
// levels that it gains. Returns none for any other formula.
fn Formula.as_one_operation(self, steps: Steps) -> Fuzzy? fails Problem {
  [_, _, :derived(rule)] = @terms else return none
  (a, b) = (try @estimate_at(rule.left), try @estimate_at(rule.right))
  match rule.operation {
    :add => a.add(b)
    :subtract => a.sub(b)
    :multiply => a.mul(b, steps)
    :divide => a.div(b, steps)
  }
}

// Returns none for a derived term.
fn Formula.estimate_at(self, place: Size) -> Fuzzy? fails Problem {
  match @terms[place] {
    :figure(figure) => Fuzzy.exactly(figure)
    :input(name) => @inputs[name]
    :derived(_) => none
  }
}

// Whether it multiplies two vague parts, or divides by one. Any other formula has straight sides
// between its inputs' levels.
fn Formula.is_curved(self) -> Bool {
  var is_vague = List<Bool>()
  for term in @terms {
    match term {
      :figure(_) => is_vague.push(false)
      :input(name) => is_vague.push(not @inputs[name].is_exact())
      :derived(rule) => {
        (left, right) = (is_vague[rule.left], is_vague[rule.right])
        if rule.operation is :multiply and left and right { return true }
        if rule.operation is :divide and right { return true }
        is_vague.push(left or right)
      }
    }
  }

  false
}
