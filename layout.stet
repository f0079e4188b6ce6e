// A formula laid out on a sheet, which is where working it out and finding its swings both start.

part of fuzzynum

// The sheet is at level 0, and is narrowed from there. If a divisor had to be cleared of 0, some of
// its ranges are narrower than with each use varying separately.
data Layout { widest: Sheet, inputs: List<Input>, has_cleared_divisor: Bool }

// An input, and the place of its cell, which is the same whether or not the sheet is factored.
data Input { name: Text, estimate: Fuzzy, place: Size }

// Fails if a divisor can't be shown to stay clear of 0.
fn Formula.lay_out(self) -> Layout fails Problem {
  var layout = Layout { widest: Sheet(), inputs: [], has_cleared_divisor: false }
  var places = List<Size>()
  for term in @terms {
    places.push(match term {
      :figure(figure) => layout.widest.add_given(Range.only(figure))
      :input(name) => layout.add_input(name, @inputs[name])
      :derived(rule) => layout.add_derived(rule.moved(places))
    })
  }

  layout
}

fn Layout.add_input(edit self, name: Str, estimate: Fuzzy) -> Size {
  place = @widest.add_given(estimate.support())
  @inputs.push(Input { name, estimate, place })
  place
}

fn Layout.add_derived(edit self, rule: Rule) -> Size fails Problem {
  if @widest.divides_by_zero(rule) { @has_cleared_divisor = true }
  @widest.add_derived(rule)
}

fn Layout.sheet_at(self, level: Ratio) -> Sheet {
  proved require is_unit(level)

  @widest.narrowed(@inputs.map(input => (input.place, input.estimate.cut(level))))
}

// Returns the sheet for some level with each use varying separately, or none if that puts 0 in a
// divisor.
fn Layout.separately(self, sheet: Sheet) -> Sheet? {
  if @has_cleared_divisor { sheet.separately() } else { sheet }
}
