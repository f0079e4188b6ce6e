// Building a formula, in which one name is one quantity however often it's used.

part of fuzzynum

// A calculation on named estimates and exact figures. Each term comes after those that it uses, and
// the last is the whole formula. A term is listed once however often it's used, or else a balance
// that's used twice a month would double the formula's size each month.
pub type Formula { terms: List<Term>, places: Map<Term, Size>, inputs: Map<Text, Fuzzy> }

type Term = figure(Ratio) | input(Text) | derived(Rule)

// An estimate with a name. It takes the same figure wherever that name is used.
pub fn Formula.input(name: Str, take estimate: Fuzzy) -> Formula {
  var formula = Formula.of(:input(name))
  formula.inputs[name] = estimate
  formula
}

// A figure with no vagueness.
pub fn Formula.exactly(figure: any Figure) -> Formula fails Problem {
  Formula.of(:figure(figure.to_ratio()))
}

fn Formula.of(take term: Term) -> Formula {
  var formula = Formula { terms: [], places: Map(), inputs: Map() }
  _ = formula.place(term)
  formula
}

// This fails if the two give one name to estimates whose ranges differ at any level, and so do
// `sub`, `mul` and `div`.
pub fn Formula.add(take self, take other: Formula) -> Formula fails Problem { @join(:add, other) }

pub fn Formula.sub(take self, take other: Formula) -> Formula fails Problem {
  @join(:subtract, other)
}

pub fn Formula.mul(take self, take other: Formula) -> Formula fails Problem {
  @join(:multiply, other)
}

// A divisor that may be 0 isn't refused until the formula is worked out.
pub fn Formula.div(take self, take divisor: Formula) -> Formula fails Problem {
  @join(:divide, divisor)
}

pub fn Formula.neg(take self) -> Formula {
  right = @terms.size - 1
  left = @place(:figure(Ratio(0)))
  _ = @place(:derived(Rule { operation: :subtract, left, right }))
  self
}

fn Formula.join(take self, operation: Operation, take other: Formula) -> Formula fails Problem {
  // The shorter goes into the longer, so a long total gains a line quickly on either side.
  is_swapped = @terms.size < other.terms.size
  if is_swapped { swap(edit self, edit other) }
  ours = @terms.size - 1
  theirs = @absorb(other)
  (left, right) = if is_swapped { (theirs, ours) } else { (ours, theirs) }
  _ = @place(:derived(Rule { operation, left, right }))
  self
}

// Takes in the other's inputs and terms, and returns the place of its last term.
fn Formula.absorb(edit self, other: Formula) -> Size fails Problem {
  for name, estimate in other.inputs {
    edit known = @inputs.get_or_insert(name, estimate)
    if known == estimate { continue }
    if not known.is_same_as(estimate) { fail :conflicting_name(name) }
    known = known.aligned_with(estimate).0
  }

  var moved = List<Size>()
  for term in other.terms {
    place = match term {
      :figure(_) | :input(_) => @place(term)
      :derived(rule) => @place(:derived(rule.moved(moved)))
    }

    moved.push(place)
  }

  moved[moved.size - 1]
}

// Returns the term's place, and adds it at the end if it's new.
fn Formula.place(edit self, take term: Term) -> Size {
  if @places.get(term) is some(place) { return place }
  @places[term] = @terms.size
  @terms.push(term)
  @terms.size - 1
}
