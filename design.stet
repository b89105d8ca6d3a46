// Expands terms into labeled columns, and turns a record into a row of those columns.

import ./categories { Categories }
import ./numeric/least_squares { Entry }
import ./numeric/precise { Precise }
import ./records {
  Kind, Record, RecordProblem, Row, Variable, has_category, is_flaw, read_value, supplies,
}
import ./terms { Term }

pub const intercept_label = "(intercept)"

// A variable, and the place of each of its categories in sorted order. A numeric one has none.
// The places are for the categories that are left after pooling.
type Factor { variable: Variable, places: Map<Text, Size>, categories: Frozen<Categories> }
  claim every name: Text {
    @places.has(name) == @categories.has_after_pooling(@variable.field, name)
  }
  claim every place, entry in @places.entry_list() { entry.value == place }

// A term's columns are first_column..first_column + width. Its last factor varies fastest.
pub type Expansion {
  pub readonly name: Text,
  pub readonly first_column: Size,
  pub readonly width: Size,
  factors: List<Factor>,
}
  claim @width == combinations(@factors)

// Column 0 is the intercept, and each term's columns follow in order.
pub type Design { pub readonly terms: List<Expansion>, pub readonly labels: List<Text> }
  claim are_side_by_side(@terms, @labels.size)
  claim @labels.size > 0 and @labels[0] == intercept_label
  claim every term in @terms { term.is_labeled_in(@labels) }

// `categories` has the values that were seen for each categorical field. Returns none if there
// would be more than max_columns, which is found before any label is made.
pub fn Design.new(terms: [Term], categories: Frozen<Categories>, max_columns: Size) -> Design? {
  claim if result is some(design) {
    design.expands(terms, categories) and design.labels.size <= max_columns
  }

  claim if result is some(design) {
    every term in terms {
      every variable in term.factors {
        every category: Text {
          design.knows(variable.field, category) == categories.knows(variable.field, category)
        }
      }
    }
  }

  if max_columns == 0 { return none }

  var expansions = List<Expansion>(), columns = 1
  for index, term in terms {
    invariant expansions.size == index and are_side_by_side(expansions, columns)

    factors = term.factors.map(variable => Factor(variable, categories))
    var width = 1
    for factor in factors { width = try width.checked_mul(factor.width()) }

    if width > max_columns - columns { return none }
    expansions.push(Expansion { name: term.name(), first_column: columns, width, factors })
    columns += width
  }

  var labels: List<Text> = [intercept_label]
  for index, expansion in expansions {
    invariant labels.size == end_of(expansions, index)

    labels.append(expansion.labels())
  }

  Design { terms: expansions, labels }
}

fn Factor.new(variable: Variable, categories: Frozen<Categories>) -> Factor {
  claim result.variable == variable and identical(result.categories, categories)

  counts = categories.counts(variable.field)
  in_order = counts.keys().sorted()
  proof permutation_distinct(counts.keys(), in_order, category => category)

  var places = Map<Text, Size>()
  for place, category in in_order {
    invariant places.size == place
    invariant every i, entry in places.entry_list() {
      entry.key == in_order[i] and entry.value == i
    }

    places[category] = place
  }

  Factor { variable, places, categories }
}

// Returns the place of the category that this one stands for, or none if it isn't known.
fn Factor.place(self, category: Str) -> Size? {
  claim result == @places.get(@pooled_name(category))

  // Most categories stand for themselves, and need only this lookup.
  if @places.get(category) is some(place) { return place }
  try @places.get(@pooled_name(category))
}

fn Factor.pooled_name(self, category: Str) -> Str {
  @categories.pooled_name(@variable.field, category)
}

fn Factor.width(self) -> Size {
  match @variable.kind {
    :numeric => 1
    :categorical => @places.size
  }
}

fn Factor.labels(self) -> List<Text> {
  claim result.size == @width()
  claim every place, label in result { label.bytes == @label_at(place) }

  match @variable.kind {
    :numeric => [@variable.field]
    :categorical => @places.keys().map(category => "{@variable.field}[{category}]")
  }
}

fn Expansion.labels(self) -> List<Text> {
  claim result.size == @width
  claim every offset, label in result { label.bytes == label_at(@factors, offset) }

  var labels: List<Text> = [""]
  for index, factor in @factors {
    invariant labels.size == combinations(@factors[..index])

    // Each factor adds a digit to the offset, just as it does in `entry`.
    invariant every offset, label in labels { label.bytes == label_at(@factors[..index], offset) }

    separator = if index == 0 { "" } else { ":" }
    parts = factor.labels()
    labels = List.filled_by(labels.size * parts.size, offset => {
      "{labels[offset / parts.size]}{separator}{parts[offset % parts.size]}"
    })
  }

  labels
}

// Returns the numeric fields that a column is the product of, with a square's field twice.
pub fn Design.numeric_fields(self, column: Size) -> List<Text> {
  if column == 0 { return [] }

  term = @terms[@terms.partition_point(each => each.first_column + each.width <= column)]
  numbers = term.factors.filter(factor => factor.variable.kind == :numeric)
  numbers.map(factor => factor.variable.field)
}

// The first column of the last term. There has to be one.
pub fn Design.last_term_start(self) -> Size { @terms[@terms.size - 1].first_column }

// Returns how the terms use a field, or none if they don't.
pub fn Design.kind_of(self, field: Str) -> Kind? {
  claim match result {
    some(kind) => @uses_as(field, kind)
    none => not @uses_as(field, :numeric) and not @uses_as(field, :categorical)
  }

  (try @factor(field)).variable.kind
}

// Returns a field's categories, in sorted order.
pub fn Design.categories(self, field: Str) -> List<Text> {
  (@factor(field) else return []).places.keys()
}

fn Design.factor(self, field: Str) -> read Factor? {
  for term in @terms {
    if term.factors.first_where(each => each.variable.field == field) is some(factor) {
      return factor
    }
  }

  none
}

// Returns, for each column, how far a record's entry moves if this field gets its next category.
pub fn Design.steps(self, field: Str) -> List<Size> {
  var steps: List<Size> = [0]
  for term in @terms {
    var step = 0
    for factor in term.factors {
      step = step * factor.width() + Int(factor.variable.field == field)
    }

    steps.grow_by(term.width, step)
  }

  steps
}

// Returns one entry for the intercept and one for each term. The record's other columns are zero.
pub fn Design.row(self, record: any Record) -> List<Entry> fails RecordProblem {
  claim if succeeds { result.size == @terms.size + 1 }
  claim if succeeds { result[0].column == 0 and result[0].value == 1.0 }
  claim if succeeds {
    every i, term in @terms { term.first_column <= result[i + 1].column < term.end() }
  }

  claim if succeeds {
    every i, term in @terms {
      @labels[result[i + 1].column].bytes == label_for(record, term.factors)
    }
  }

  claim if succeeds {
    every field: Text, category: Text {
      if has_category(record, field, category) { @knows(field, category) }
    }
  }

  claim if fails RecordProblem.unseen_category(field, category) {
    has_category(record, field, category) and not @knows(field, category)
  }

  claim if succeeds { @is_supplied_by(record) }
  claim if fails problem { @rejects(record, problem) }

  var entries = List<Entry>()
  entries.reserve(@terms.size + 1)
  entries.push(Entry { column: 0, value: 1.0 })
  for term in @terms { entries.push(term.entry(record)) }
  entries
}

pub fn Expansion.uses_any(self, fields: Row) -> Bool {
  @factors.any(factor => fields.values.has(factor.variable.field))
}

pub fn Expansion.entry(self, record: any Record) -> Entry fails RecordProblem {
  claim if succeeds { @first_column <= result.column < @end() }
  claim if succeeds {
    label_at(@factors, result.column - @first_column) == label_for(record, @factors)
  }

  claim if succeeds {
    every field: Text, category: Text {
      if has_category(record, field, category) { @knows(field, category) }
    }
  }

  claim if fails RecordProblem.unseen_category(field, category) {
    has_category(record, field, category) and not @knows(field, category)
  }

  claim if succeeds { @is_supplied_by(record) }
  claim if fails problem { @rejects(record, problem) }

  var offset = 0, product = Precise { high: 1.0 }
  for index, factor in @factors {
    invariant 0 <= offset < combinations(@factors[..index])
    invariant label_at(@factors[..index], offset) == label_for(record, @factors[..index])
    invariant product == Precise { high: 1.0 }
      or any done in @factors[..index] { done.variable.kind == :numeric }

    field = factor.variable.field
    match read_value(record, factor.variable) {
      :number(x) => product = multiply(product, x) else fail :product_out_of_range(@name)
      :category(category) => {
        place = factor.place(category) else fail :unseen_category(field, category)
        offset = offset * factor.places.size + place
      }
      :missing => fail :missing(field)
    }
  }

  Entry { column: @first_column + offset, value: product.high, remainder: product.low }
}

// Returns none on overflow, and on underflow too, since a column of zeros would pass for redundant.
fn multiply(product: Precise, x: F64) -> Precise? {
  if product == Precise { high: 1.0 } { return Precise { high: x } }

  next = product.times(Precise { high: x })
  underflows = product.high != 0.0 and next.high.abs() < min(F64.smallest_normal(), x.abs())
  if next.high.is_finite() and not underflows { next } else { none }
}

// The claims above are written in terms of these definitions.

// A term has a column for each way to choose a category from each of its categorical factors.
spec fn combinations(factors: [Factor]) -> Int {
  claim result >= 0

  last = factors.last() else return 1
  combinations(factors[..factors.size - 1]) * last.choices()
}

spec fn Factor.choices(self) -> Int {
  if @variable.kind == :categorical { @places.size } else { 1 }
}

// The label that a record's own categories spell after pooling, such as "size:region[north]".
spec fn label_for(record: any Record, factors: [Factor]) -> [u8] {
  last = factors.last() else return []
  field = last.variable.field
  own = if record.field(field) is some(:category(held)) {
    bracketed(field, last.pooled_name(held))
  } else {
    field.bytes
  }

  joined(label_for(record, factors[..factors.size - 1]), own, factors.size == 1)
}

// The label of a term's column. The offset's digits, in a mixed base, are the categories' places.
spec fn label_at(factors: [Factor], offset: Int) -> [u8] {
  last = factors.last() else return []
  if last.choices() == 0 { return [] }
  start = label_at(factors[..factors.size - 1], offset / last.choices())
  joined(start, last.label_at(offset % last.choices()), factors.size == 1)
}

spec fn Factor.label_at(self, place: Int) -> [u8] {
  if @variable.kind == :categorical and 0 <= place < @places.size {
    bracketed(@variable.field, @places.entry_list()[place].key)
  } else {
    @variable.field.bytes
  }
}

spec fn bracketed(field: Str, category: Str) -> [u8] {
  field.bytes + ['['] + category.bytes + [']']
}

spec fn joined(start: [u8], part: [u8], is_first: Bool) -> [u8] {
  if is_first { start + part } else { start + [':'] + part }
}

spec fn Expansion.is_labeled_in(self, labels: [Text]) -> Bool {
  @end() <= labels.size and every column in @first_column..@end() {
    labels[column].bytes == label_at(@factors, column - @first_column)
  }
}

pub spec fn Expansion.end(self) -> Int { @first_column + @width }

// Whether the terms fill the columns after the intercept, in order, with no gap or overlap.
pub spec fn are_side_by_side(terms: [Expansion], columns: Int) -> Bool {
  columns == end_of(terms, terms.size) and every i, term in terms {
    term.first_column == end_of(terms, i) and term.first_column > 0
  }
}

// The column after the intercept and the first `count` terms.
pub spec fn end_of(terms: [Expansion], count: Int) -> Int {
  if 0 < count <= terms.size { terms[count - 1].end() } else { 1 }
}

// Whether there's an expansion for each term, in order, with just these categories.
pub spec fn Design.expands(self, terms: [Term], categories: Frozen<Categories>) -> Bool {
  @terms.size == terms.size and every i, term in terms { @terms[i].expands(term, categories) }
}

spec fn Expansion.expands(self, term: Term, categories: Frozen<Categories>) -> Bool {
  @factors.size == term.factors.size and every i, factor in @factors {
    factor.variable == term.factors[i] and identical(factor.categories, categories)
  }
}

pub spec fn Design.uses_as(self, field: Str, kind: Kind) -> Bool {
  any term in @terms {
    any factor in term.factors {
      factor.variable.field == field and factor.variable.kind == kind
    }
  }
}

// Whether every term that uses the field has columns for what this category stands for.
pub spec fn Design.knows(self, field: Str, category: Str) -> Bool {
  every term in @terms { term.knows(field, category) }
}

spec fn Expansion.knows(self, field: Str, category: Str) -> Bool {
  every factor in @factors {
    if factor.variable.field == field { factor.places.has(factor.pooled_name(category)) }
  }
}

// Whether the record has a value of the right kind for each field that a term names.
pub spec fn Design.is_supplied_by(self, record: any Record) -> Bool {
  every term in @terms { term.is_supplied_by(record) }
}

spec fn Expansion.is_supplied_by(self, record: any Record) -> Bool {
  every factor in @factors { supplies(record, factor.variable) }
}

// Whether the problem is a reason for which one of the terms can't give this record a column.
pub spec fn Design.rejects(self, record: any Record, problem: RecordProblem) -> Bool {
  any term in @terms { term.rejects(record, problem) }
}

spec fn Expansion.rejects(self, record: any Record, problem: RecordProblem) -> Bool {
  match problem {
    :unseen_category(field, category) =>
      has_category(record, field, category) and not @knows(field, category)
    // Only a product of two numbers can be out of range.
    :product_out_of_range(name) => name == @name and any i, factor in @factors {
      factor.variable.kind == :numeric
        and any earlier in @factors[..i] { earlier.variable.kind == :numeric }
    }
    else => any factor in @factors { is_flaw(problem, record, factor.variable) }
  }
}
