import linfit { categorical, fit, interaction, numeric }
import ./helpers { agrees, rows }
import ./samples { longley_model, looms, plant_model }

test "Longley's standard errors are the certified ones" {
  certified = [
    890420.383607373,
    84.9149257747669,
    0.0334910077722432,
    0.488399681651699,
    0.214274163161675,
    0.226073200069370,
    455.478499142212,
  ]

  model = longley_model()
  for index, expected in certified {
    expect model.columns[index].coefficient is some(it) and agrees(it.standard_error, expected)
  }

  expect agrees(model.residual_sd, 304.854073561965)
  expect agrees(model.r_squared, 0.995479004577296)
}

// R's figures are compared to as many digits as it prints.
test "a two-way analysis of variance agrees with R's" {
  wool = categorical("wool")
  tension = categorical("tension")
  model = fit(looms(), "breaks", [wool, tension, interaction(wool, tension)])
  expect model.residual_df == 48

  (index, term, df, squares, f, p) = each(
    (0, "wool", 1, 450.7, 3.7653, 0.0582130),
    (1, "tension", 2, 2034.3, 8.4980, 0.0006926),
    (2, "wool:tension", 2, 1002.8, 4.1891, 0.0210442),
  )

  found = model.tests[index]
  expect found.term == term and found.df == df and found.sum_of_squares.round_to(1) == squares
  f_test = found.f_test else panic("the term isn't redundant")
  expect f_test.statistic.round_to(4) == f and f_test.p_value.round_to(7) == p
}

test "a coefficient's t test agrees with R's" {
  control = plant_model().columns[1].coefficient else panic("the first group is kept")
  t_test = control.t_test else panic("the fit isn't exact")
  expect t_test.statistic.round_to(3) == -1.772 and t_test.p_value.round_to(4) == 0.0877
}

test "a term that earlier ones imply is redundant, and has no test" {
  data = rows("y town state\n1 a x\n2 a x\n4 b x\n3 b x\n9 c z\n7 c z")
  model = fit(data, "y", [categorical("town"), categorical("state")])
  expect not model.tests[0].is_redundant() and model.tests[0].f_test is not none
  expect model.tests[1].is_redundant() and model.tests[1].f_test is none
  expect model.tests[1].sum_of_squares == 0.0
}

test "an exact fit has no tests, since there's no noise to compare with" {
  model = fit(rows("y x\n0.4 0.1\n0.7 0.2\n2.2 0.7"), "y", [numeric("x")])
  slope = model.columns[1].coefficient else panic("x varies")
  expect slope.standard_error == 0.0 and slope.t_test is none and model.tests[0].f_test is none
  expect model.residual_sd == 0.0 and model.r_squared == 1.0
}

test "decimals that are exactly related are an exact fit, though floats round them" {
  data = rows("celsius kelvin\n0.1 273.25\n12.7 285.85\n-3.3 269.85\n21.9 295.05")
  (outcome, field) = each(("celsius", "kelvin"), ("kelvin", "celsius"))
  expect fit(data, outcome, [numeric(field)]).residual_sd == 0.0
}

test "with no residual degrees of freedom, there are no standard errors" {
  model = fit(rows("y x\n1 1\n5 2"), "y", [numeric("x")])
  slope = model.columns[1].coefficient else panic("x varies")
  expect agrees(slope.estimate, 4.0) and slope.standard_error is none and slope.t_test is none
  expect model.residual_sd is none and model.tests[0].f_test is none
}

test "a constant outcome has no variation to explain" {
  y = each("0", "0.1")
  model = fit(rows("y x\n{y} 1\n{y} 2\n{y} 5"), "y", [numeric("x")])
  expect model.r_squared is none and model.tests[0].f_test is none
}

test "tests don't depend on the outcome's units, until a sum of squares overflows" {
  unit = each("e-200", "", "e150")
  model = fit(rows("y x\n1{unit} 0\n2{unit} 1\n2{unit} 2\n5{unit} 3"), "y", [numeric("x")])
  expect model.tests[0].f_test is some(f_test) and agrees(f_test.statistic, 8.0)
  expect agrees(model.r_squared, 0.8)
  expect fit(rows("y x\n1e200 0\n2e200 1\n5e200 3"), "y", [numeric("x")]) fails :out_of_range
}
