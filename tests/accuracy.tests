// Compares the package with exact arithmetic.

import linfit { Model }
import random
import ./exact { ExactFit, Vector, column_of, length_of }
import ./samples { agrees }
import ./studies { Study, random_study }

fn kept_columns(study: Study, model: Model) -> List<Vector> {
  kept = model.columns.filter(column => not column.is_redundant())
  kept.map(column => column_of(study.records, column.label))
}

test "a column is redundant just when the kept ones before it imply it" (seed: u32) {
  var rng = random.new(seed)
  study = random_study(edit rng)
  var earlier = List<Vector>()
  for column in study.fitted().columns {
    values = column_of(study.records, column.label)
    made = ExactFit(earlier, values)
    var lengths = length_of(values)
    for k, weight in made.weights { lengths += weight.abs() * length_of(earlier[k]) }

    // The line is at 2e-14, and rounding may move it a little.
    if column.is_redundant() {
      expect made.squares().sqrt() <= 2.2e-14 * lengths
    } else {
      expect made.squares().sqrt() > 1.8e-14 * lengths
      earlier.push(values)
    }
  }
}

test "residuals, their standard deviation and R squared are the exact ones" (seed: u32) {
  var rng = random.new(seed)
  study = random_study(edit rng)
  model = study.fitted()
  columns = kept_columns(study, model)
  ys = column_of(study.records, "y")
  exact = ExactFit(columns, ys)
  variation = ExactFit(columns[..1], ys).squares()

  for at, record in model.influences {
    expect record.residual.is_near(exact.residuals[at], 1e-10 * (1.0 + variation.sqrt()))
  }

  df = ys.size - columns.size
  if df > 0 {
    expect agrees(model.residual_sd, (exact.squares() / F64(df)).sqrt())
  }

  expect (model.r_squared is none) == (variation == 0.0)
  if model.r_squared is some(share) {
    expect share.is_near(1.0 - exact.squares() / variation, 1e-10)
  }
}
