// Compares the package with exact arithmetic, on data whose columns nearly cancel.

import linfit { Model, Row, categorical, fit, interaction, numeric }
import random
import ./exact { ExactFit, Vector, column_of, indicator, length_of }
import ./samples { agrees, rows }
import ./studies { Study, distant_study }

fn kept_columns(study: Study, model: Model) -> List<Vector> {
  kept = model.columns.filter(column => not column.is_redundant())
  kept.map(column => column_of(study.records, column.label))
}

// The length of the part of a column that the others don't explain.
fn own_length(columns: [Vector], index: Size) -> F64 {
  ExactFit(columns[..index] + columns[index + 1..], columns[index]).squares().sqrt()
}

// The share of a figure that floats may lose, which grows as columns come near implying each other.
fn allowed_share(columns: [Vector]) -> F64 {
  ratios = List.filled_by(columns.size, k => length_of(columns[k]) / own_length(columns, k))
  3e-14 + 4e-15 * (ratios.max() else 0.0)
}

test "a column is redundant just when the kept ones before it imply it" (seed: u32) {
  var rng = random.new(seed)
  study = distant_study(edit rng)
  var earlier = List<Vector>()
  for column in study.fitted().columns {
    values = column_of(study.records, column.label)
    made = ExactFit(earlier, values)
    var lengths = length_of(values)
    for k, weight in made.weights { lengths += weight.abs() * length_of(earlier[k]) }

    // The line is at 2e-14, and rounding may move it a little.
    if column.is_redundant() {
      expect made.squares().sqrt() <= 2.2e-14 * lengths
    } else {
      expect made.squares().sqrt() > 1.8e-14 * lengths
      earlier.push(values)
    }
  }
}

test "later terms never displace an earlier column, and a repeated term adds none" (seed: u32) {
  var rng = random.new(seed)
  study = distant_study(edit rng)
  kept = study.fitted().columns.map(column => not column.is_redundant())

  fewer = Study { ..study, terms: study.terms[..rng.below(study.terms.size + 1)] }.fitted()
  expect fewer.columns.map(column => not column.is_redundant()) == kept[..fewer.columns.size]

  twice = Study { ..study, terms: study.terms + study.terms }.fitted()
  expect twice.columns.map(column => not column.is_redundant())
    == kept + List.filled(kept.size - 1, false)
}

test "residuals, their standard deviation and R squared are the exact ones" (seed: u32) {
  check_residuals(seed)
}

test "refinement goes on while its own steps are inaccurate" { check_residuals(51847) }

test "a fit that misses by 2e-14 of the variation may count as exact" {
  check_residuals(1748516173)
}

fn check_residuals(seed: u32) {
  var rng = random.new(seed)
  study = distant_study(edit rng)
  model = study.fitted()
  columns = kept_columns(study, model)
  ys = column_of(study.records, "y")
  exact = ExactFit(columns, ys)
  variation = ExactFit(columns[..1], ys).squares()

  for at, record in model.influences {
    expect record.residual.is_near(exact.residuals[at], 1e-10 * (1.0 + variation.sqrt()))
  }

  // An exact fit has a standard deviation of just 0. Another may only if it's as good as exact.
  df = ys.size - columns.size
  if model.residual_sd == 0.0 {
    expect exact.squares().sqrt() <= 1e-12 * variation.sqrt()
  } else if df > 0 {
    expect agrees(model.residual_sd, (exact.squares() / F64(df)).sqrt())
  }

  expect (model.r_squared is none) == (variation == 0.0)
  if model.r_squared is some(share) {
    expect share.is_near(1.0 - exact.squares() / variation, 1e-10)
  }
}

test "each coefficient is the exact one" (seed: u32) {
  var rng = random.new(seed)
  study = distant_study(edit rng)
  model = study.fitted()
  columns = kept_columns(study, model)
  ys = column_of(study.records, "y")
  exact = ExactFit(columns, ys)
  variation = ExactFit(columns[..1], ys).squares().sqrt()

  // A coefficient near 0 is judged beside the one that would explain all of the variation.
  for index, found in model.columns.filter_map(column => column.coefficient) {
    allowed = 1e-14 * exact.weights[index].abs() + 1e-8 * variation / own_length(columns, index)
    expect found.estimate.is_near(exact.weights[index], allowed)
  }
}

test "leverages and standard errors lose only the digits that the columns cancel" (seed: u32) {
  var rng = random.new(seed)
  study = distant_study(edit rng)
  model = study.fitted()
  columns = kept_columns(study, model)
  allowed = allowed_share(columns)
  for at, record in model.influences {
    leverage = 1.0 - ExactFit(columns, indicator(study.records.size, at)).residuals[at]
    expect record.leverage.is_near(leverage, allowed)
    if leverage == 1.0 {
      expect record.leverage == 1.0 and record.cooks_distance is none
    }
  }

  sd = model.residual_sd else return
  for index, found in model.columns.filter_map(column => column.coefficient) {
    expect agrees(found.standard_error, sd / own_length(columns, index), allowed)
  }
}

// One reading every ten minutes.
fn readings(start: F64, ys: [F64]) -> List<Row> {
  List.filled_by(ys.size, i => Row([("y", :number(ys[i])), ("t", :number(start + 600.0 * F64(i)))]))
}

fn parabola(records: [Row]) -> Model {
  t = numeric("t")
  fit(records, "y", [t, interaction(t, t)])
}

test "a parabola in Unix time has the noise that it has from time 0" {
  records = readings(each(0.0, 1.8e9), [30.0, 24.0, 22.0, 20.0, 21.0, 25.0, 29.0])
  model = parabola(records)
  squares = model.influences.sum(record => record.residual.powi(2))
  expect agrees(model.residual_sd, (squares / 4.0).sqrt())
  expect agrees(model.residual_sd, F64(8.0 / 21.0).sqrt()) and agrees(model.r_squared, 0.983, 1e-4)
  expect model.tests.all(term => term.f_test is not none)
  expect model.predict(records[3]).interval is some(range)
    and agrees(range.high - range.low, 3.9575, 1e-3)
}

test "an exact parabola in Unix time is exact, though no float holds a time's square" {
  model = parabola(readings(each(0.0, 1.8e9), [9.0, 4.0, 1.0, 0.0, 1.0, 4.0, 9.0]))
  expect model.residual_sd == 0.0 and model.r_squared == 1.0
  expect model.influences.all(record => record.residual.abs() < 1e-12)
}

test "a leverage that's only high isn't taken for 1" {
  first = parabola(readings(each(0.0, 1.8e9), [30.0, 24.0, 22.0, 20.0, 25.0])).influences[0]
  expect agrees(first.leverage, 31.0 / 35.0, 0.01) and first.cooks_distance is not none
}

test "the only record of its category has a leverage of just 1, even beside Unix times" {
  var rng = random.new(each(0..8))
  records = List.filled_by(each(6, 3000), at => Row([
    ("y", :number(rng.normal())),
    ("t", :number(1.8e9 + 600.0 * rng.float())),
    ("g", :category(if at == 2 { "alone" } else { "common" })),
  ]))

  alone = fit(records, "y", [numeric("t"), categorical("g")]).influences[2]
  expect alone.leverage == 1.0 and alone.cooks_distance is none
}

test "noise in the last digits of a large outcome is still noise" {
  origin = each(0.0, 1.8e15)
  records = readings(0.0, [1.0, 2.0, 2.0, 5.0].map(y => origin + y))
  mean_only = fit(records, "y", [])
  expect agrees(mean_only.residual_sd, F64(3).sqrt()) and mean_only.r_squared == 0.0

  line = fit(records, "y", [numeric("t")])
  expect agrees(line.residual_sd, F64(0.9).sqrt()) and agrees(line.r_squared, 0.8)
  expect line.tests[0].f_test is some(f_test) and agrees(f_test.statistic, 8.0)
}

test "decimals that are exactly related are an exact fit, though floats round them" {
  data = rows("celsius kelvin\n0.1 273.25\n12.7 285.85\n-3.3 269.85\n21.9 295.05")
  (outcome, field) = each(("celsius", "kelvin"), ("kelvin", "celsius"))
  expect fit(data, outcome, [numeric(field)]).residual_sd == 0.0
}
