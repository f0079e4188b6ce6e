// Generated formulas, and what they should come to, worked out the plain way.

import fuzzynum { Formula, Fuzzy, Range, Ratio }
import ./figures { over, part_way }
import ./model { Sign, outcome }
import ./samples { Entry, Place, away_from_zero }

// This has each use written out, however often a part is repeated.
pub type Expression =
  | figure(Ratio)
  | input(Size)
  | negated(Expression)
  | joined(Expression, Sign, Expression)

// The inputs are named x0, x1 and so on.
pub data Question { inputs: List<Fuzzy>, expression: Expression }

type Pick = Int where 0 <= it <= 3

// A recent part is one of the last few that were built.
type Operand = figure(Place) | input(Pick) | recent(Pick) | negated(Pick)

data Move { sign: Sign, operand: Operand, is_on_left: Bool }

type Moves = List<Move> where it.size <= 7

data Input { entry: Entry, avoids_zero: Bool }

// Each move joins an operand to the part that was built last.
pub data Recipe { inputs: [Input; 4], moves: Moves }

pub fn Recipe.question(self) -> Question {
  var parts: List<Expression> = [:input(0)]
  for move in @moves {
    last = parts[parts.size - 1]
    operand: Expression = match move.operand {
      :figure(place) => :figure(over(place, 2))
      :input(k) => :input(k)
      :recent(k) => parts[parts.size - 1 - k % parts.size]
      :negated(k) => :negated(:input(k))
    }

    (left, right) = if move.is_on_left { (operand, last) } else { (last, operand) }
    parts.push(:joined(left, move.sign, right))
  }

  Question { inputs: @inputs.map(input => input.fuzzy()), expression: parts[parts.size - 1] }
}

fn Input.fuzzy(self) -> Fuzzy {
  if @avoids_zero { away_from_zero(@entry.fuzzy()) } else { @entry.fuzzy() }
}

pub fn Question.formula(self) -> Formula { @expression.formula(@inputs) }

fn Expression.formula(self, inputs: [Fuzzy]) -> Formula {
  match self {
    :figure(figure) => Formula.exactly(figure)
    :input(k) => Formula.input("x{k}", inputs[k])
    :negated(inner) => inner.formula(inputs).neg()
    :joined(left, :plus, right) => left.formula(inputs).add(right.formula(inputs))
    :joined(left, :minus, right) => left.formula(inputs).sub(right.formula(inputs))
    :joined(left, :times, right) => left.formula(inputs).mul(right.formula(inputs))
    :joined(left, :divided, right) => left.formula(inputs).div(right.formula(inputs))
  }
}

// Returns none if a divisor is 0.
fn Expression.value(self, figures: [Ratio]) -> Ratio? {
  match self {
    :figure(figure) => figure
    :input(k) => figures[k]
    :negated(inner) => (try inner.value(figures)).neg()
    :joined(left, sign, right) => {
      (x, y) = (try left.value(figures), try right.value(figures))
      if sign is :divided { x.div(y) } else { outcome(x, sign, y) }
    }
  }
}

// The range with each use varying separately, or none if that puts 0 in a divisor's.
pub fn Question.separately(self, level: Ratio) -> Range? {
  @expression.separately(@inputs.map(input => input.range_at(level)))
}

fn Expression.separately(self, ranges: [Range]) -> Range? {
  match self {
    :figure(figure) => Range.only(figure)
    :input(k) => ranges[k]
    :negated(inner) => {
      range = try inner.separately(ranges)
      spanning([range.low.neg(), range.high.neg()])
    }
    :joined(left, sign, right) => {
      (a, b) = (try left.separately(ranges), try right.separately(ranges))
      if sign is :divided and b.has(Ratio(0)) { return none }
      spanning([a.low, a.high].flat_map(x => [b.low, b.high].map(y => outcome(x, sign, y))))
    }
  }
}

fn spanning(figures: [Ratio]) -> Range {
  var low = figures[0], high = figures[0]
  for figure in figures {
    if figure.is_below(low) { low = figure }
    if high.is_below(figure) { high = figure }
  }

  Range.between(low, high) else panic("they're in order")
}

// Spans the outcomes when each input is at either end of its range, or at a point that divides that
// into equal parts. Returns none if a divisor is 0 at one of those.
pub fn Question.outcomes(self, level: Ratio, parts: Int) -> Range? {
  var choices: List<List<Ratio>> = [[]]
  for k, input in @inputs {
    range = input.range_at(level)
    count = if @is_vague(k) and @expression.uses().has(k) { parts + 1 } else { 1 }
    figures = List.filled_by(count, n => part_way(range.low, range.high, over(n, parts)))
    choices = choices.flat_map(chosen => figures.map(figure => chosen + [figure]))
  }

  var values = List<Ratio>()
  for chosen in choices { values.push(try @expression.value(chosen)) }
  spanning(values)
}

// Lists an input once for each use.
pub fn Expression.uses(self) -> List<Size> {
  match self {
    :figure(_) => []
    :input(k) => [k]
    :negated(inner) => inner.uses()
    :joined(left, _, right) => left.uses() + right.uses()
  }
}

// Lists the two sides of each operation of this kind, with the formula's last operation last.
fn Expression.sides(self, wanted: Sign) -> List<(Expression, Expression)> {
  match self {
    :figure(_) | :input(_) => []
    :negated(inner) => inner.sides(wanted)
    :joined(left, sign, right) => {
      inner = left.sides(wanted) + right.sides(wanted)
      if sign == wanted { inner + [(left, right)] } else { inner }
    }
  }
}

pub fn Question.is_vague(self, k: Size) -> Bool { @inputs[k].exact_value() is none }

pub fn Question.is_simple(self) -> Bool {
  uses = @expression.uses()
  reused = uses.filter(k => @is_vague(k) and uses.count(other => other == k) > 1)
  var quotients = @expression.sides(:divided)
  if @expression is :joined(_, :divided, _) { _ = quotients.pop() }
  products = @expression.sides(:times)
  not reused.any(k => products.any(((a, b)) => a.uses().has(k) and b.uses().has(k)))
    and not reused.any(k => quotients.any(((_, divisor)) => divisor.uses().has(k)))
}

// Whether it multiplies two vague parts, or divides by one.
pub fn Question.is_curved(self) -> Bool {
  @expression.sides(:times).any(((a, b)) => @has_vague_input(a) and @has_vague_input(b))
    or @expression.sides(:divided).any(((_, divisor)) => @has_vague_input(divisor))
}

fn Question.has_vague_input(self, part: Expression) -> Bool { part.uses().any(k => @is_vague(k)) }

// Whether a divisor is found to reach 0, or both sides of it. In a simple formula that's sure to be
// found at the ends of the inputs' ranges.
pub fn Question.divides_by_zero(self) -> Bool {
  @expression.sides(:divided).any(((_, divisor)) => {
    range = Question { inputs: @inputs, expression: divisor }.outcomes(Ratio(0), 2) else return true
    range.has(Ratio(0))
  })
}
