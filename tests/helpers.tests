// Makes records and terms for the tests, and reads figures back from a model.

import linfit { Model, Row, Term, Value, categorical, fit, interaction, numeric }

// Makes a record from each line after the first, which names the fields. A ? is a missing value.
pub fn rows(text: Str) -> List<Row> {
  lines = text.lines()
  names = lines[0].words().list()
  lines[1..].map(line => {
    var row = Row([])
    for index, word in line.words().list() { row.values[names[index]] = value_of(word) }
    row
  })
}

pub fn one_row(text: Str) -> Row { rows(text)[0] }

fn value_of(word: Str) -> Value {
  if word == "?" { return :missing }
  if word.to_float() is some(x) { :number(x) } else { :category(word) }
}

pub fn row_of(numbers: [(Str, F64)], categories: [(Str, Str)] = []) -> Row {
  var row = Row([])
  for (field, x) in numbers { row.values[field] = :number(x) }
  for (field, category) in categories { row.values[field] = :category(category) }
  row
}

pub fn number_in(record: Row, field: Str) -> F64 {
  :number(x) = record.values[field] else panic("the field is numeric")
  x
}

// The categories that the records have in this field, in sorted order.
pub fn categories_in(records: [Row], field: Str) -> List<Text> {
  var seen = Set<Text>()
  for record in records {
    if record.values[field] is :category(category) { seen.add(category) }
  }

  seen.keys().sorted()
}

// The same records, with one field's numbers changed.
pub fn mapped(records: [Row], field: Str, change: fn(F64) -> F64) -> List<Row> {
  var changed = copy records
  for edit record in changed {
    record.values[field] = :number(change(number_in(record, field)))
  }

  changed
}

// Returns each term's fields, from a text such as "size region size:region".
pub fn parse_terms(text: Str) -> List<List<Text>> {
  text.words().map(name => name.split(':').map(field => "{field}"))
}

// A field is categorical if this record has a category in it.
pub fn terms_for(record: Row, terms: [List<Text>]) -> List<Term> {
  terms.map(fields => term_for(record, fields))
}

fn term_for(record: Row, fields: [Text]) -> Term {
  field = fields[0]
  first = if record.values[field] is :category(_) { categorical(field) } else { numeric(field) }
  if fields.size == 1 { first } else { interaction(first, term_for(record, fields[1..])) }
}

// Fits the field y, on terms that are written as for parse_terms.
pub fn fit_named(records: [Row], terms: Str, min_count: Size = 1) -> Model {
  fit(records, "y", terms_for(records[0], parse_terms(terms)), min_count: min_count)
}

pub fn estimate(model: Model, label: Str) -> F64? {
  (try (try model.column(label)).coefficient).estimate
}

pub fn redundant(model: Model) -> List<Text> {
  model.columns.filter(column => column.is_redundant()).map(column => column.label)
}

// Whether a figure is there, and agrees with the expected one to this share of its size.
pub fn agrees(actual: F64?, expected: F64, share: F64 = 1e-10) -> Bool {
  actual is some(x) and x.is_near(expected, share * expected.abs())
}

// Whether a figure is there, and rounds to the one that's written.
pub fn rounds_to(actual: F64?, written: Str) -> Bool {
  actual is some(x) and x.to_fixed(written.cut('.').1?.size else 0) == written
}
