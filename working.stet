// Working out a formula, level by level.

part of fuzzynum

// What a formula comes to.
pub data Answer { estimate: Fuzzy }

// At each level that the estimate keeps, its range holds every true outcome. It keeps every level
// of the inputs, and `steps` is as in `Fuzzy.mul`. This fails if a divisor may be 0.
pub fn Formula.work_out(self, steps: Steps = default_steps) -> Answer fails Problem {
  if @as_one_operation(steps) is some(estimate) { return Answer { estimate } }

  var onto = Scale.ends()
  for _, estimate in @inputs { onto = onto.merged(estimate.scale) }
  if @is_curved() { onto = onto.with_steps(steps) }
  widest = @widest_sheet()
  ranges = onto.levels.map(level => @sheet_at(level, widest).span().range)
  Answer { estimate: Fuzzy.narrowing(onto, ranges) }
}

// A range that isn't exact may stick out of the one before it, but no outcome does.
fn Fuzzy.narrowing(take scale: Scale, take ranges: List<Range>) -> Fuzzy {
  for i in 1..ranges.size {
    ranges[i] = ranges[i].overlap(ranges[i - 1]) else panic("both hold the outcomes at this level")
  }

  Fuzzy { scale, ranges }
}

// One operation on two different inputs is just that operation on their estimates, down to the
// levels that it gains. Returns none for any other formula.
fn Formula.as_one_operation(self, steps: Steps) -> Fuzzy? fails Problem {
  [_, _, :derived(rule)] = @terms else return none
  (a, b) = (try @estimate_at(rule.left), try @estimate_at(rule.right))
  match rule.operation {
    :add => a.add(b)
    :subtract => a.sub(b)
    :multiply => a.mul(b, steps)
    :divide => a.div(b, steps)
  }
}

// Returns none for a derived term.
fn Formula.estimate_at(self, place: Size) -> Fuzzy? fails Problem {
  match @terms[place] {
    :figure(figure) => Fuzzy.exactly(figure)
    :input(name) => @inputs[name]
    :derived(_) => none
  }
}

// Whether it multiplies two vague parts, or divides by one. Any other formula has straight sides
// between its inputs' levels.
fn Formula.is_curved(self) -> Bool {
  var is_vague = List<Bool>()
  for term in @terms {
    match term {
      :figure(_) => is_vague.push(false)
      :input(name) => is_vague.push(not @inputs[name].is_exact())
      :derived(rule) => {
        (left, right) = (is_vague[rule.left], is_vague[rule.right])
        if rule.operation is :multiply and left and right { return true }
        if rule.operation is :divide and right { return true }
        is_vague.push(left or right)
      }
    }
  }

  false
}

// Returns the sheet at level 0, which has a cell at each term's place.
fn Formula.widest_sheet(self) -> Sheet fails Problem {
  Sheet(@terms.map(term => match term {
    :figure(figure) => Cell.given(Range.only(figure))
    :input(name) => Cell.given(@inputs[name].support())
    :derived(rule) => Cell.derived(rule)
  }))
}

fn Formula.sheet_at(self, level: Ratio, widest: Sheet) -> Sheet {
  widest.narrowed(@inputs.map((name, estimate) => (@places[:input(name)], estimate.cut(level))))
}
