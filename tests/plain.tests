// Compares the package with a slow, plain version on small random data. That version builds every
// column in full, and gets each figure from its definition by projecting and refitting.

import random
import ./studies { Study, random_record, random_study }

data PlainColumn { label: Text, term: Int, values: List<F64> }

fn Study.expand(self, fields: [Text], term: Int) -> List<PlainColumn> {
  field = fields[0]
  var own = List<PlainColumn>()
  if field is "g" | "h" {
    for digit in 0..4 {
      category = "{field}{digit}"
      values = @records.map(record => F64(Int(record.values[field] == :category(category))))
      if values.has(1.0) {
        own.push(PlainColumn { label: "{field}[{category}]", term, values })
      }
    }
  } else {
    own.push(PlainColumn { label: field, term, values: @numbers(field) })
  }

  if fields.size == 1 { return own }
  own.flat_map(a => @expand(fields[1..], term).map(b => {
    values = List.filled_by(@records.size, i => a.values[i] * b.values[i])
    PlainColumn { label: "{a.label}:{b.label}", term, values }
  }))
}

fn Study.columns(self) -> List<PlainColumn> {
  ones = List.filled(@records.size, 1.0)
  var columns: List<PlainColumn> = [PlainColumn { label: "(intercept)", term: -1, values: ones }]
  for term, fields in @terms { columns.append(@expand(fields, term)) }
  columns
}

fn dot(a: [F64], b: [F64]) -> F64 { List.filled_by(a.size, i => a[i] * b[i]).sum() }
fn squares(xs: [F64]) -> F64 { dot(xs, xs) }

fn is_close(actual: F64?, expected: F64) -> Bool {
  actual is some(x) and x.is_near(expected, 1e-7 * (1.0 + expected.abs()))
}

// The span of some columns, by Gram-Schmidt. `kept` has those that added to it.
data Span { directions: List<List<F64>> = [], kept: List<PlainColumn> = [] }

fn Span.new(columns: [PlainColumn]) -> Span {
  var span = Span {}
  for column in columns {
    rest = span.residuals(span.residuals(column.values))
    if squares(rest) < 1e-16 { continue }
    span.directions.push(rest)
    span.kept.push(column)
  }

  span
}

fn Span.residuals(self, values: [F64]) -> List<F64> {
  var rest = copy values
  for direction in @directions {
    share = dot(rest, direction) / squares(direction)
    for i in 0..rest.size { rest[i] -= share * direction[i] }
  }

  rest
}

fn indicator(size: Size, at: Size) -> PlainColumn {
  PlainColumn { label: "", term: -1, values: List.filled_by(size, i => F64(Int(i == at))) }
}

fn Span.leverage(self, size: Size, at: Size) -> F64 {
  1.0 - @residuals(indicator(size, at).values)[at]
}

test "columns, coefficients and tests agree with the plain version" (seed: u32) {
  var rng = random.new(seed)
  study = random_study(edit rng)
  model = study.fitted()
  columns = study.columns()
  span = Span(columns)
  ys = study.numbers("y")
  df = ys.size - span.kept.size
  residual_squares = squares(span.residuals(ys))

  expect model.columns.map(column => column.label) == columns.map(column => column.label)
  expect model.columns.filter(column => not column.is_redundant()).map(column => column.label)
    == span.kept.map(column => column.label)

  expect model.usable_rows == ys.size and model.skipped == [0] and model.residual_df == df

  // A coefficient is the slope on what's left of its column, once the other ones are taken out.
  for index, coefficient in model.columns.filter_map(column => column.coefficient) {
    rest = Span(span.kept[..index] + span.kept[index + 1..]).residuals(span.kept[index].values)
    expect is_close(coefficient.estimate, dot(rest, ys) / squares(rest))
    expect (coefficient.t_test is none) == (residual_squares < 1e-16)
    if df > 0 {
      expect is_close(
        coefficient.standard_error,
        (residual_squares / F64(df) / squares(rest)).sqrt(),
      )
    }
  }

  expect model.tests.size == study.terms.size
  for term, found in model.tests {
    before = Span(span.kept.filter(column => column.term < term))
    after = Span(span.kept.filter(column => column.term <= term))
    explained = squares(before.residuals(ys)) - squares(after.residuals(ys))
    expect found.df == after.kept.size - before.kept.size
    expect is_close(found.sum_of_squares, explained)
    expect (found.f_test is none) == (found.df == 0 or residual_squares < 1e-16)
    if found.f_test is some(f_test) {
      expect is_close(f_test.statistic, explained / F64(found.df) / (residual_squares / F64(df)))
    }
  }
}

test "Cook's distance is how far the fit moves without the record" (seed: u32) {
  var rng = random.new(seed)
  study = random_study(edit rng)
  span = Span(study.columns())
  ys = study.numbers("y")
  residuals = span.residuals(ys)

  for at, found in study.fitted().influences {
    leverage = span.leverage(ys.size, at)
    expect found.position == at + 1 and is_close(found.residual, residuals[at])
    expect is_close(found.leverage, leverage)
    if leverage > 1.0 - 1e-12 or squares(residuals) < 1e-16 {
      expect found.cooks_distance is none
      continue
    }

    // Giving a record a column of its own leaves it out. The refitted model misses it by `missed`.
    own = indicator(ys.size, at)
    refitted = Span(span.kept + [own]).residuals(ys)
    own_rest = span.residuals(own.values)
    missed = dot(own_rest, ys) / squares(own_rest)
    moves = List.filled_by(ys.size, i => residuals[i] - if i == at { missed } else { refitted[i] })
    variance = squares(residuals) / F64(ys.size - span.kept.size)
    expect is_close(found.cooks_distance, squares(moves) / F64(span.kept.size) / variance)
  }
}

test "records are ranked as the plain version ranks them, and ties keep their order" (seed: u32) {
  check_ranking(seed)
}

test "two records tie, though their leverages are within 2e-5 of 1" { check_ranking(2008287092) }

fn check_ranking(seed: u32) {
  var rng = random.new(seed)
  study = random_study(edit rng)
  span = Span(study.columns())
  residuals = span.residuals(study.numbers("y"))

  // This is in proportion to the root of Cook's distance, which the test above checks.
  sways = List.filled_by(residuals.size, at => {
    leverage = span.leverage(residuals.size, at)
    if leverage > 1.0 - 1e-12 { return 1e100 }
    if squares(residuals) < 1e-16 { return leverage }
    residuals[at].abs() * leverage.sqrt() / (1.0 - leverage)
  })

  // Dividing by 1 - leverage magnifies this version's own rounding.
  roundings = List.filled_by(sways.size, at => {
    rest = 1.0 - span.leverage(sways.size, at)
    1e-9 + if rest < 1e-12 { 0.0 } else { 1e-14 * sways[at] / rest }
  })

  var left = List.filled_by(sways.size, at => at), expected = List<Int>()
  while left.map(at => sways[at]).max() is some(largest) {
    first =
      left.find_where(at => sways[at] >= largest - roundings[at]) else panic("one is the largest")
    expected.push(left.remove(first) + 1)
  }

  count = rng.below(sways.size + 2)
  found = study.fitted().most_influential(count).map(record => Int(record.position))
  expect found == expected.first_items(count)
}

test "a record is predicted exactly when adding it would keep no more columns" (seed: u32) {
  var rng = random.new(seed)
  study = random_study(edit rng)
  model = study.fitted()
  span = Span(study.columns())
  for record in study.records { expect model.predict(record) succeeds }

  record = random_record(edit rng, 3)
  for field in study.terms.flat_map(fields => copy fields) {
    :category(category) = record.values[field] else continue
    if study.records.all(other => other.values[field] != record.values[field]) {
      expect model.predict(record) fails :unseen_category(field, category)
      return
    }
  }

  larger = Study { ..study, records: study.records + [record] }
  larger_span = Span(larger.columns())
  if larger_span.kept.size > span.kept.size {
    expect model.predict(record) fails :not_estimable(_)
    return
  }

  // Adding a record shrinks its error, and its leverage h, by a factor of 1 + h.
  last = study.records.size
  shrinking = 1.0 - larger_span.leverage(last + 1, last)
  ys = larger.numbers("y")
  prediction = model.predict(record)
  expect is_close(prediction.value, ys[last] - larger_span.residuals(ys)[last] / shrinking)
  if prediction.interval is some(one)
      and prediction.mean_interval is some(mean)
      and one.low < one.high {
    expect is_close(((mean.high - mean.low) / (one.high - one.low)).powi(2), 1.0 - shrinking)
  }
}
