// What the usable records held, which a model keeps so that it can answer later questions.

import ./design { Design }
import ./numeric/least_squares { Changes, Matrix }
import ./records { Record, RecordProblem, Row, Value, Variable }

// One field's value in each record. A category is kept as its position among those that were seen.
type Field { numbers: List<F64> = [], seen: Set<Text> = Set(), positions: List<Size> = [] }
  claim every position in @positions { position < @seen.size }

fn Field.add_category(edit self, category: Str) {
  position = @seen.position(category) else {
    @seen.add(category)
    @positions.push(@seen.size - 1)
    return
  }

  @positions.push(position)
}

// Returns none if there's no such record.
fn Field.value(self, index: Size) -> Value? {
  if @numbers.get(index) is some(x) { return :number(x) }
  :category(@seen.key_at(try @positions.get(index)))
}

pub type Observations { pub readonly size: Size, fields: Map<Text, Field> }

pub fn Observations.new(variables: [Variable]) -> Observations {
  Observations { size: 0, fields: Map.of(variables, variable => (variable.field, Field {})) }
}

// Adds a usable record's value for each variable, in order.
pub fn Observations.add(edit self, values: [Value]) {
  @size += 1
  for index, value in values {
    edit field = @fields.value_at(index)
    match value {
      :number(x) => field.numbers.push(x)
      :category(category) => field.add_category(category)
      :missing => panic("a usable record misses no value")
    }
  }
}

// Returns the fields whose names and numbers pass the test. The outcome counts as one.
pub fn Observations.fields_where(self, passes: fn(Str, [F64]) -> Bool) -> Set<Text> {
  var names = Set<Text>()
  for name, field in @fields {
    if passes(name, field.numbers) { names.add(name) }
  }

  names
}

// Returns a field's number in each record. It's empty for a categorical field.
pub fn Observations.numbers(self, field: Str) -> [F64] {
  from self

  @fields[field].numbers
}

// The size of a field's largest number, and how far its greatest is from its least.
pub data Extent { largest: F64, range: F64 }

pub fn Extent.of(numbers: [F64]) -> Extent {
  var low = numbers[0], high = numbers[0]
  for x in numbers {
    low = min(low, x)
    high = max(high, x)
  }

  Extent { largest: max(high, -low), range: high - low }
}

// Returns a row for each record. The design's terms have to be among those that were fitted.
pub fn Observations.matrix(self, design: Design) -> Matrix {
  row_size = design.terms.size + 1
  var matrix = Matrix { width: design.labels.size, row_size, has_intercept: true }
  matrix.entries.reserve(@size * row_size)
  settings = Row([])
  for index in 0..@size {
    row = design.row(Observation { all: self, index, settings }) catch _ { panic("it was fitted") }
    matrix.entries.append(row)
  }

  matrix
}

// Returns how the matrix's rows would change with the settings in place of the records' own values.
pub fn Observations.changes(self, design: Design, settings: Row) -> Changes fails RecordProblem {
  var slots = List<Size>()
  for index, term in design.terms {
    if term.uses_any(settings) { slots.push(index + 1) }
  }

  var rows = Matrix { width: design.labels.size, row_size: slots.size }
  rows.entries.reserve(@size * slots.size)
  for index in 0..@size {
    record = Observation { all: self, index, settings }
    for slot in slots { rows.entries.push(design.terms[slot - 1].entry(record)) }
  }

  Changes { slots, rows }
}

type Observation { all: read Observations, index: Size, settings: read Row }

Observation is Record {
  fn field(self, name: Str) -> Value? {
    if @settings.values.get(name) is some(value) { return value }
    (try @all.fields.get(name)).value(@index)
  }
}
