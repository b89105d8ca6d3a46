// Compares the fit and its predictions with exact arithmetic, on data whose columns nearly cancel.

import linfit { Model }
import random
import ./exact {
  ExactFit, Vector, allowed_share, column_of, exact_length, independent, indicator, own_length,
}
import ./helpers { agrees }
import ./studies { Study, clock_study, distant_study, fittable_distant_study }

fn kept_columns(study: Study, model: Model) -> List<Vector> {
  kept = model.columns.filter(column => not column.is_redundant())
  kept.map(column => column_of(study.records, column.label))
}

// The lengths of a column and of those that make it up, which the tolerance is a share of.
fn combined_length(columns: [Vector], made: ExactFit, values: Vector) -> F64 {
  var total = exact_length(values)
  for k, weight in made.weights { total += weight.abs() * exact_length(columns[k]) }
  total
}

test "a column is redundant just when the kept ones before it imply it exactly" (seed: u32) {
  var rng = random.new(seed)
  study = fittable_distant_study(edit rng)
  check_columns(study, study.fitted())
}

test "beside near clocks, no column is lost, even if another field is fractional" (seed: u32) {
  var rng = random.new(seed)
  study = clock_study(edit rng)

  // A change of scale and origin in z changes nothing that's implied.
  for fitted in [study, study.mapped("z", z => 20.0 + z / 10.0)] {
    model = fitted.fitted() catch :nearly_implied(_) {
      expect has_nearly_implied_column(study)
      continue
    }

    check_columns(study, model)
  }
}

fn check_columns(study: Study, model: Model) {
  var earlier = List<Vector>()
  for column in model.columns {
    values = column_of(study.records, column.label)
    made = ExactFit(earlier, values)
    if column.is_redundant() {
      expect made.squares() == 0.0
    } else {
      // The line for a refusal is at 2e-14, and rounding may move it a little.
      expect made.squares().sqrt() > 1.8e-14 * combined_length(earlier, made, values)
      earlier.push(values)
    }
  }
}

fn has_nearly_implied_column(study: Study) -> Bool {
  var earlier = List<Vector>()
  for values in study.exact_columns(study.terms) {
    made = ExactFit(earlier, values)
    if made.squares().sqrt() <= 2.2e-14 * combined_length(earlier, made, values) { return true }
    earlier.push(values)
  }

  false
}

test "a column is refused only if earlier ones nearly imply it, and don't exactly" (seed: u32) {
  var rng = random.new(seed)
  study = distant_study(edit rng)
  _ = study.fitted() catch :nearly_implied(label) {
    values = column_of(study.records, label)
    earlier = independent_before(study, label)
    made = ExactFit(earlier, values)
    expect 0.0 < made.squares().sqrt() <= 2.2e-14 * combined_length(earlier, made, values)
  }
}

// The columns before this one that exact arithmetic would keep.
fn independent_before(study: Study, label: Str) -> List<Vector> {
  labels = study.labels(study.terms)
  at = labels.find(label) else panic("the refusal names a column")
  independent(labels[..at].map(earlier => column_of(study.records, earlier)))
}

test "later terms never displace an earlier column, and a repeated term adds none" (seed: u32) {
  var rng = random.new(seed)
  study = fittable_distant_study(edit rng)
  kept = study.fitted().columns.map(column => not column.is_redundant())

  fewer = Study { ..study, terms: study.terms[..rng.below(study.terms.size + 1)] }.fitted()
  expect fewer.columns.map(column => not column.is_redundant()) == kept[..fewer.columns.size]

  twice = Study { ..study, terms: study.terms + study.terms }.fitted()
  expect twice.columns.map(column => not column.is_redundant())
    == kept + List.filled(kept.size - 1, false)
}

test "residuals, their standard deviation and R squared are the exact ones" (seed: u32) {
  check_residuals(seed)
}

test "refinement goes on while its own steps are inaccurate" { check_residuals(51847) }

test "a fit that misses by 2e-14 of the variation may count as exact" {
  check_residuals(1748516173)
}

test "a residual 24 digits below the outcome is still measured" { check_residuals(659949853) }

fn check_residuals(seed: u32) {
  var rng = random.new(seed)
  study = fittable_distant_study(edit rng)
  model = study.fitted()
  columns = kept_columns(study, model)
  ys = column_of(study.records, "y")
  exact = ExactFit(columns, ys)
  variation = ExactFit(columns[..1], ys).squares()

  for at, record in model.influences {
    expect record.residual.is_near(exact.residuals[at], 1e-10 * (1.0 + variation.sqrt()))
  }

  // An exact fit has a standard deviation of just 0. Another may only if it's as good as exact.
  df = ys.size - columns.size
  if model.residual_sd == 0.0 {
    expect exact.squares().sqrt() <= 1e-12 * variation.sqrt()
  } else if df > 0 {
    // Sums have 32 digits, so a residual that's far below the outcome's last digit has few.
    expected = (exact.squares() / F64(df)).sqrt()
    expect expected > 0.0
    expect agrees(model.residual_sd, expected, 1e-10 + 1e-15 * variation.sqrt() / expected)
  }

  expect (model.r_squared is none) == (variation == 0.0)
  if model.r_squared is some(share) {
    expect share.is_near(1.0 - exact.squares() / variation, 1e-10)
  }
}

test "each coefficient is the exact one" (seed: u32) {
  var rng = random.new(seed)
  study = fittable_distant_study(edit rng)
  model = study.fitted()
  columns = kept_columns(study, model)
  ys = column_of(study.records, "y")
  exact = ExactFit(columns, ys)
  variation = ExactFit(columns[..1], ys).squares().sqrt()

  // A coefficient near 0 is judged beside the one that would explain all of the variation.
  for index, found in model.columns.filter_map(column => column.coefficient) {
    allowed = 1e-14 * exact.weights[index].abs() + 1e-8 * variation / own_length(columns, index)
    expect found.estimate.is_near(exact.weights[index], allowed)
  }
}

test "leverages and standard errors lose only the digits that the columns cancel" (seed: u32) {
  var rng = random.new(seed)
  study = fittable_distant_study(edit rng)
  model = study.fitted()
  columns = kept_columns(study, model)
  allowed = allowed_share(columns)
  for at, record in model.influences {
    leverage = 1.0 - ExactFit(columns, indicator(study.records.size, at)).residuals[at]
    expect record.leverage.is_near(leverage, allowed)
    if leverage == 1.0 {
      expect record.leverage == 1.0 and record.cooks_distance is none
    }
  }

  sd = model.residual_sd else return
  for index, found in model.columns.filter_map(column => column.coefficient) {
    expect agrees(found.standard_error, sd / own_length(columns, index), allowed)
  }
}

test "each term's sum of squares loses only the digits that the columns cancel" (seed: u32) {
  var rng = random.new(seed)
  study = fittable_distant_study(edit rng)
  model = study.fitted()
  columns = kept_columns(study, model)
  ys = column_of(study.records, "y")
  variation = ExactFit(columns[..1], ys).squares()

  var start = 1
  for term in model.tests {
    end = start + term.df
    explained = ExactFit(columns[..start], ys).squares() - ExactFit(columns[..end], ys).squares()
    expect term.sum_of_squares.is_near(explained, allowed_share(columns[..end]) * variation)
    start = end
  }
}

test "a record that was fitted is predicted, with the exact fitted value" (seed: u32) {
  var rng = random.new(seed)
  study = fittable_distant_study(edit rng)
  model = study.fitted()
  columns = kept_columns(study, model)
  ys = column_of(study.records, "y")
  residuals = ExactFit(columns, ys).residuals
  variation = ExactFit(columns[..1], ys).squares().sqrt()
  for at, y in study.numbers("y") {
    value = model.predict(study.records[at]).value
    expect value.is_near(y - residuals[at], 1e-15 * y.abs() + 1e-10 * variation)
  }
}

test "a new mix of fields is refused just when it breaks an exact relation" (seed: u32) {
  var rng = random.new(seed)
  study = fittable_distant_study(edit rng)
  model = study.fitted()
  var record = copy study.records[0]
  for field in ["x", "z", "g", "h"] {
    record.values[field] = study.records[rng.below(study.records.size)].values[field]
  }

  larger = study.records + [record]
  kept = model.columns.filter(column => not column.is_redundant())
  after = kept.map(column => column_of(larger, column.label))
  var is_kept = true, is_broken = false
  for column in model.columns {
    if not column.is_redundant() { continue }

    values = column_of(larger, column.label)
    made = ExactFit(after, values)
    off = made.squares().sqrt()
    lengths = combined_length(after, made, values)
    if off > 0.0 { is_kept = false }
    if off > min(1e-12 * lengths, 1e-14 * lengths + 1e-5 * exact_length(values)) {
      is_broken = true
    }
  }

  // In between, a relation is kept within the tolerance, as when a time's square is off by 1.
  if is_kept { expect model.predict(record) succeeds }
  if is_broken { expect model.predict(record) fails :not_estimable(_) }
}
