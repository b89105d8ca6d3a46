import linfit { Row, categorical, fit, interaction, numeric }

// Numbers of wildly different sizes, and ones that differ only in their last digits.
data Number { digits: i8, power: i8, is_offset: Bool }
data Point { y: Number, x: Number, z: Number, group: Bool }

fn Number.value(self) -> F64 {
  if @is_offset { return 1e12 + F64(@digits) * 0.1 }
  F64(@digits) * F64(10).powi(2 * Int(@power))
}

fn Point.row(self) -> Row {
  Row([
    ("y", :number(@y.value())),
    ("x", :number(@x.value())),
    ("z", :number(@z.value())),
    ("g", :category("{@group}")),
  ])
}

fn is_sound(figure: F64?) -> Bool { figure.map(x => x.is_finite()) else true }

test "extreme numbers give finite figures, or are refused as out of range" (
  first: Point,
  rest: List<Point>,
) {
  records = ([first].list() + rest).map(point => point.row())
  x = numeric("x")
  g = categorical("g")
  model = fit(records, "y", [x, g, numeric("z"), interaction(x, g)]) catch problem {
    expect problem == :out_of_range
    return
  }

  expect not model.columns[0].is_redundant()
  for coefficient in model.columns.filter_map(column => column.coefficient) {
    expect is_sound(coefficient.estimate) and is_sound(coefficient.standard_error)
    expect 0.0 <= (coefficient.t_test?.p_value else 0.0) <= 1.0
  }

  expect model.tests.all(term => 0.0 <= (term.f_test?.p_value else 0.0) <= 1.0)
  expect 0.0 <= (model.r_squared else 0.0) <= 1.0
  for record in model.influences {
    expect 0.0 <= record.leverage <= 1.0 and is_sound(record.cooks_distance)

    // A record that was fitted can always be predicted.
    prediction = model.predict(records[record.position])
    expect prediction.value == record.fitted and is_sound(prediction.interval?.high)
  }
}
