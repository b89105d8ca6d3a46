// What the usable records held, which a model keeps so that it can answer later questions.

import ./design { Design }
import ./numeric/least_squares { Changes, Matrix, Rounded }
import ./records { Record, RecordProblem, Row, Value, Variable }
import ./terms { Term }

// One field's value in each record. A category is kept as its position among those that were seen.
type Field { numbers: List<F64> = [], seen: Set<Text> = Set(), positions: List<Size> = [] }
  claim every position in @positions { position < @seen.size }

fn Field.add_category(edit self, category: Str) {
  position = @seen.position(category) else {
    @seen.add(category)
    @positions.push(@seen.size - 1)
    return
  }

  @positions.push(position)
}

// Returns none if there's no such record.
fn Field.value(self, index: Size) -> Value? {
  if @numbers.get(index) is some(x) { return :number(x) }
  :category(@seen.key_at(try @positions.get(index)))
}

pub type Observations { pub readonly size: Size, fields: Map<Text, Field> }

pub fn Observations.new(variables: [Variable]) -> Observations {
  Observations { size: 0, fields: Map.of(variables, variable => (variable.field, Field {})) }
}

// Adds a usable record's value for each variable, in order.
pub fn Observations.add(edit self, values: [Value]) {
  @size += 1
  for index, value in values {
    edit field = @fields.value_at(index)
    match value {
      :number(x) => field.numbers.push(x)
      :category(category) => field.add_category(category)
      :missing => panic("a usable record misses no value")
    }
  }
}

// Returns a field's number in each record. It's empty for a categorical field.
pub fn Observations.numbers(self, field: Str) -> [F64] {
  from self

  @fields[field].numbers
}

// Returns a row for each record. The design's terms have to be among those that were fitted.
pub fn Observations.matrix(self, design: Design) -> Matrix {
  row_size = design.terms.size + 1
  var matrix = Matrix { width: design.labels.size, row_size, has_intercept: true }
  matrix.entries.reserve(@size * row_size)
  settings = Row([])
  for index in 0..@size {
    row = design.row(Observation { all: self, index, settings }) catch _ { panic("it was fitted") }
    matrix.entries.append(row)
  }

  matrix
}

// Returns how the matrix's rows would change with the settings in place of the records' own values.
pub fn Observations.changes(self, design: Design, settings: Row) -> Changes fails RecordProblem {
  var slots = List<Size>()
  for index, term in design.terms {
    if term.uses_any(settings) { slots.push(index + 1) }
  }

  var rows = Matrix { width: design.labels.size, row_size: slots.size }
  rows.entries.reserve(@size * slots.size)
  for index in 0..@size {
    record = Observation { all: self, index, settings }
    for slot in slots { rows.entries.push(design.terms[slot - 1].entry(record)) }
  }

  Changes { slots, rows }
}

// Returns the fields that may have been rounded, either in a record or in the settings.
pub fn Observations.rounded(self, design: Design, settings: Row) -> Rounded {
  var names = Set<Text>()
  for name, field in @fields {
    if field.numbers.any(may_be_rounded)
        or (settings.values.get(name) is some(:number(x)) and may_be_rounded(x)) {
      names.add(name)
    }
  }

  fields = List.filled_by(design.labels.size, column => {
    design.numeric_fields(column).filter_map(name => names.position(name).map(at => Size(at)))
  })

  Rounded { count: names.size, fields }
}

// Returns the fields that may have been rounded in a record, each with its visible_rounding.
pub fn Observations.rounded_fields(self) -> Map<Text, F64> {
  var rounded = Map<Text, F64>()
  for name, field in @fields {
    if field.numbers.any(may_be_rounded) { rounded[name] = visible_rounding(field.numbers) }
  }

  rounded
}

// A difference of larger numbers, such as time / 3600 - start / 3600, is off by its last binary
// place, which shows in the zeros after that. Returns a few such places as a share of the largest
// number, or 0 if they're so coarse that they must be meant, as halves are.
fn visible_rounding(numbers: [F64]) -> F64 {
  var place = F64.infinity()
  for x in numbers {
    if x != 0.0 { place = min(place, last_place(x)) }
  }

  (largest, range) = extent(numbers)
  if place <= 1e-6 * range { 4.0 * place / largest } else { 0.0 }
}

// The largest power of two that divides a number.
fn last_place(x: F64) -> F64 {
  (fraction, exponent) = x.frexp()
  F64(1).ldexp(exponent - 53 + (fraction.bits() | (1 << 52)).trailing_zeros())
}

// The largest number's size, and how far the greatest is from the least.
fn extent(numbers: [F64]) -> (F64, F64) {
  var low = numbers[0], high = numbers[0]
  for x in numbers {
    low = min(low, x)
    high = max(high, x)
  }

  (max(high, -low), high - low)
}

// Floats hold every whole number up to 2^53, so those are taken as they are.
fn may_be_rounded(x: F64) -> Bool { x != x.round() or x.abs() > F64(1 << 53) }

// Ranks a term by how much trouble it can give floats: by how many numbers it multiplies, how many
// leading bits their values share, and how many of them may have been rounded.
pub fn Observations.difficulty(self, term: Term) -> (Int, Int, Int) {
  var count = 0, shared_bits = 0, rounded = 0
  for factor in term.factors {
    if factor.kind == :categorical { continue }

    numbers = @fields[factor.field].numbers
    (largest, range) = extent(numbers)
    count += 1
    if range > 0.0 { shared_bits += (largest / range).frexp().1 }
    rounded += Int(numbers.any(may_be_rounded))
  }

  (count, shared_bits, rounded)
}

type Observation { all: read Observations, index: Size, settings: read Row }

Observation is Record {
  fn field(self, name: Str) -> Value? {
    if @settings.values.get(name) is some(value) { return value }
    (try @all.fields.get(name)).value(@index)
  }
}
