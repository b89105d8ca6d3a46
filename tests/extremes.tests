import linfit { Model, Row, Term, categorical, fit, interaction, numeric }
import ./helpers { row_of, rows }

// Numbers of wildly different sizes, and ones that differ only in their last digits.
data Number { digits: i8, power: i8, is_offset: Bool }
data Point { y: Number, x: Number, z: Number, group: Bool }

fn Number.value(self) -> F64 {
  if @is_offset { return 1e12 + F64(@digits) * 0.1 }
  F64(@digits) * F64(10).powi(2 * Int(@power))
}

fn Point.row(self) -> Row {
  row_of([("y", @y.value()), ("x", @x.value()), ("z", @z.value())], [("g", "{@group}")])
}

fn is_sound(figure: F64?) -> Bool { figure.map(x => x.is_finite()) else true }

fn root_sum_of_squares(xs: [F64]) -> F64 {
  var length = 0.0
  for x in xs { length = length.hypot(x) }
  length
}

// The figures for the whole fit have to agree with the residuals that it reports.
fn check_residuals(model: Model, ys: [F64]) {
  offsets = ys.map(y => y - ys[0])
  mean = offsets.sum() / F64(ys.size)
  variation = root_sum_of_squares(offsets.map(offset => offset - mean))
  residuals = root_sum_of_squares(model.influences.map(record => record.residual))
  if model.residual_sd is some(sd) and sd > 0.0 {
    // Sums have 32 digits, so a residual that's far below the outcome's last digit has few.
    expected = residuals / F64(model.residual_df).sqrt()
    expect sd.is_near(expected, 1e-10 * expected + 1e-15 * variation)
  } else {
    expect residuals <= 1e-12 * variation
  }

  expect (model.r_squared is none) == (variation == 0.0)
  if model.r_squared is some(share) {
    expect share.is_near(1.0 - (residuals / variation).powi(2), 1e-10)
  }
}

// Numbers can outweigh the gaps between them so far that floats can't fit a column. Fewer terms are
// then fitted, with g first. Returns none if a figure is out of range.
fn fitted(points: [Point]) -> Model? {
  (x, z, g) = (numeric("x"), numeric("z"), categorical("g"))
  attempts: List<List<Term>> = [[x, g, z, interaction(x, g)], [g, x, z], [g, x], [g]]
  for terms in attempts {
    return fit(points.map(point => point.row()), "y", terms) catch problem {
      if problem == :out_of_range { return none }
      expect problem is :nearly_implied(_)
      expect is_wide(points.map(point => point.x.value()))
        or is_wide(points.map(point => point.z.value()))
      continue
    }
  }

  panic("categories alone are never refused")
}

// Whether two of the numbers differ, but by less than a millionth of another.
fn is_wide(xs: [F64]) -> Bool {
  largest = xs.map(x => x.abs()).max() else 0.0
  xs.any(a => xs.any(b => 0.0 < b - a < 1e-6 * largest))
}

test "extreme numbers give finite figures, or are refused" (first: Point, rest: List<Point>) {
  records = ([first].list() + rest).map(point => point.row())
  model = fitted([first].list() + rest) else return
  expect not model.columns[0].is_redundant()
  for coefficient in model.columns.filter_map(column => column.coefficient) {
    expect is_sound(coefficient.estimate) and is_sound(coefficient.standard_error)
    expect 0.0 <= (coefficient.t_test?.p_value else 0.0) <= 1.0
  }

  expect model.tests.all(term => 0.0 <= (term.f_test?.p_value else 0.0) <= 1.0)
  expect 0.0 <= (model.r_squared else 0.0) <= 1.0
  check_residuals(model, ([first].list() + rest).map(point => point.y.value()))
  for record in model.influences {
    expect 0.0 <= record.leverage <= 1.0 and is_sound(record.cooks_distance)

    // A record that was fitted can always be predicted.
    prediction = model.predict(records[record.position])
    expect prediction.value == record.fitted and is_sound(prediction.interval?.high)
  }
}

test "residuals 23 digits below the outcome agree with their standard deviation" {
  data = rows("""
    y x z g
    1e12 999999999996.3 0 a
    1e12 1000000000004.4 1e12 a
    1e12 0 999999999996.5 b
    1e12 0 1000000000001.6 b
    999999999998.2 999999999999.3 999999999996.1 a
    """)

  model = fit(data, "y", [numeric("x"), categorical("g"), numeric("z")])
  expect model.residual_sd is some(sd) and sd > 0.0
  check_residuals(model, [1e12, 1e12, 1e12, 1e12, 999999999998.2])
}

test "extreme numbers give answers with finite figures, or are refused" (
  first: Point,
  rest: List<Point>,
  fixed_x: Number?,
) {
  model = fitted([first].list() + rest) else return

  // A summary panics at a figure that isn't finite.
  adjusted = model.adjusted_tests().summary() catch problem {
    expect problem is :out_of_range | :nearly_implied(_)
    "refused"
  }

  var fixed = Row([])
  if fixed_x is some(number) { fixed.values["x"] = :number(number.value()) }
  compared = model.compare("g", fixed: fixed).summary() catch problem {
    expect problem is :out_of_range | :unsettled("g")
    "refused"
  }

  expect not adjusted.is_empty() and not compared.is_empty()
}
