// A printed estimate and its interval have enough digits to be read beside the standard error.

import linfit { Estimate }
import random
import ./helpers { fit_named, row_of, rows }

const pressures = """
  y g
  1013.21 a
  1013.25 a
  1013.19 a
  1013.42 b
  1013.38 b
  1013.44 b
  """

test "means that differ in their fifth digit print as different" {
  expect fit_named(rows(pressures), "g").compare("g").summary() == """
    g  count      mean  std error       low      high
    a      3  1013.217    0.01764  1013.168  1013.266
    b      3  1013.413    0.01764  1013.364  1013.462

    difference  estimate  std error     low    high      t         p    Holm p
    b - a         0.1967    0.02494  0.1274  0.2659  7.884  0.001399  0.001399

    """
}

test "an intercept is printed as finely as its standard error needs" {
  expect fit_named(rows(pressures), "g").summary().starts_with("""
    column        estimate  std error       t          p
    (intercept)   1013.413    0.01764   57455  5.506e-19
    g[a]           -0.1967    0.02494  -7.884   0.001399
    """)
}

// The power of ten of a number's first significant digit.
fn first_place(x: F64) -> Int {
  (digits, exponent) = x.abs().decimal_digits() else panic("it's finite")
  "{digits}".size - 1 + exponent
}

// The power of ten of the last digit that's printed.
fn last_place(printed: Str) -> Int {
  (digits, exponent) = printed.cut('e')
  ((exponent else "0").to_int() else panic("it's a number")) - (digits.cut('.').1?.size else 0)
}

fn check_figure(printed: Str, x: F64, standard_error: F64) {
  place = last_place(printed)
  shown = printed.to_float() else panic("it's a number")
  expect shown.is_near(x, 0.5 * F64(10).powi(place) + 1e-15 * x.abs())

  // It reaches the error's second digit or its own fifteenth, and has no more than that or the
  // usual four digits, or units.
  needed = first_place(standard_error) - 1
  if x == 0.0 {
    expect place == min(needed, 0)
  } else {
    usual = if first_place(x) < 12 { min(first_place(x) - 3, 0) } else { first_place(x) - 3 }
    expect place == min(usual, max(needed, first_place(x) - 14))
  }
}

fn check_estimate(cells: [Str], estimate: Estimate?) {
  found = estimate else panic("it's determined")
  error = found.standard_error else panic("there are residual degrees of freedom")
  interval = found.interval else panic("there's a standard error")
  check_figure(cells[0], found.value, error)
  check_figure(cells[2], interval.low, error)
  check_figure(cells[3], interval.high, error)
}

test "in any units, estimates and intervals reach the error's second digit" (seed: u32) {
  var rng = random.new(seed)
  unit = F64(10).powi([0, rng.below(13) - 6, rng.below(241) - 120][rng.below(3)])
  origins = [0, 1].map(_ => F64(rng.below(3) - 1) * F64(10).pow(15.5 * rng.float()).round())
  records = List.filled_by(6, at => {
    y = unit * (origins[at / 3] + F64(at % 3 - 1))
    row_of([("y", y)], [("g", "g{at / 3}")])
  })

  model = fit_named(records, "g")
  if model.residual_sd == 0.0 { return }

  summary = model.summary()
  for at, column in model.columns[..2] {
    found = column.coefficient else panic("it's kept")
    cells = summary.lines()[1 + at].words().list()
    check_figure(cells[1], found.estimate, found.standard_error else panic("it has one"))
  }

  comparison = model.compare("g")
  tables = comparison.summary()
  lines = tables.lines().map(line => line.words().list())
  check_estimate(lines[1][2..], comparison.means[0].estimate)
  check_estimate(lines[2][2..], comparison.means[1].estimate)
  check_estimate(lines[5][3..], comparison.differences[0].estimate)
}
