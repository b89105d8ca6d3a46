import linfit { categorical, fit, interaction, numeric }
import ./helpers { agrees, estimate, fit_named, redundant, rounds_to, row_of, rows }
import ./samples { longley_model, plant_model, plants }

test "Longley's coefficients are the certified ones" {
  model = longley_model()
  expect agrees(estimate(model, "(intercept)"), -3482258.63459582)
  expect agrees(estimate(model, "prices"), 15.0618722713733)
  expect agrees(estimate(model, "gnp"), -0.0358191792925910)
  expect agrees(estimate(model, "unemployed"), -2.02022980381683)
  expect agrees(estimate(model, "forces"), -1.03322686717359)
  expect agrees(estimate(model, "population"), -0.0511041056535807)
  expect agrees(estimate(model, "year"), 1829.15146461355)
  expect model.residual_df == 9
}

test "the last category is redundant, and the others are measured from it" {
  model = plant_model()
  expect redundant(model) == ["group[trt2]"]
  expect agrees(estimate(model, "(intercept)"), 5.526)
  expect agrees(estimate(model, "group[ctrl]"), 5.032 - 5.526)
  expect agrees(estimate(model, "group[trt1]"), 4.661 - 5.526)
  expect model.residual_df == 27 and model.column("group") is none
}

test "with no terms, the intercept is the mean" {
  expect agrees(estimate(fit(plants(), "weight", []), "(intercept)"), 5.073)
}

test "whichever of two equivalent terms comes first survives" {
  data = rows("y feet inches\n1 1 12\n3 2 24\n4 4 48")
  expect redundant(fit(data, "y", [numeric("feet"), numeric("inches")])) == ["inches"]
  expect redundant(fit(data, "y", [numeric("inches"), numeric("feet")])) == ["feet"]

  twice = fit(data, "y", [numeric("feet"), numeric("feet")])
  expect twice.columns.map(column => column.is_redundant()) == [false, false, true]
}

test "a product that was saved as a field is implied, though it was rounded" {
  data = rows("y w h area\n1 0.1 0.7 0.07\n3 1.3 0.3 0.39\n4 2.9 1.1 3.19\n2 0.7 1.9 1.33")
  product = interaction(numeric("w"), numeric("h"))
  expect redundant(fit(data, "y", [product, numeric("area")])) == ["area"]
  expect redundant(fit(data, "y", [numeric("area"), product])) == ["w:h"]
}

test "a combination that never occurs still has its column, which is redundant" {
  data = rows("y a b\n1 p u\n2 p v\n4 q u\n5 q u")
  model = fit(data, "y", [interaction(categorical("a"), categorical("b"))])
  expect model.columns.size == 5 and redundant(model) == ["a[q]:b[u]", "a[q]:b[v]"]
  expect model.residual_df == 1
}

test "a record is skipped only for a field that's used, and its category gets no column" {
  data = rows("y x g note\n1 1 a ?\n? 2 b ok\n3 ? c ok\n4 4 ? ok\n5 6 a ok\n7 7 a ?")
  model = fit(data, "y", [numeric("x"), categorical("g")])
  expect model.skipped == [1, 2, 3] and model.usable_rows == 3 and model.residual_df == 1
  expect model.columns.map(column => column.label) == ["(intercept)", "x", "g[a]"]
}

test "with more columns than rows, the first ones are kept" {
  model = fit(rows("y a b c\n1 2 3 5\n7 11 13 4"), "y", [numeric("a"), numeric("b"), numeric("c")])
  expect redundant(model) == ["b", "c"] and model.residual_df == 0
}

test "a bad record is refused by position and field, even if it would be skipped" {
  data = rows("y x\n1 2\n? big")
  expect fit(data, "y", [numeric("x")]) fails :bad_record(1, :not_a_number("x"))
  expect fit(data, "z", []) fails :bad_record(0, :no_such_field("z"))

  square = interaction(numeric("x"), numeric("x"))
  expect fit(rows("y x\n? 1\n1 1e200"), "y", [square]) fails :bad_record(
    1,
    :product_out_of_range("x:x"),
  )
}

test "a model that can't be fitted is refused" {
  expect fit(rows("y"), "y", []) fails :no_usable_records
  expect fit(rows("y\n?"), "y", []) fails :no_usable_records
  expect fit(plants(), "weight", [categorical("group")], max_columns: 3) fails :too_many_columns(3)
  expect fit(rows("y x\n0 0\n1e100 1e-250"), "y", [numeric("x")]) fails :out_of_range
  expect fit(rows("y x\n0 0\n1e-100 1e250"), "y", [numeric("x")]) fails :out_of_range
}

test "categories are compared and sorted byte by byte, and an empty one counts" {
  pairs = [("north", 1.0), ("9", 4.0), ("", 7.0), ("North", 10.0), ("10", 15.0), ("north", 3.0)]
  records = pairs.map(((g, y)) => row_of([("y", y)], [("g", g)]))
  model = fit_named(records, "g")
  expect model.columns.map(column => column.label)
    == ["(intercept)", "g[]", "g[10]", "g[9]", "g[North]", "g[north]"]
  expect redundant(model) == ["g[north]"] and model.residual_df == 1
  for at, expected in [2.0, 5.0, 13.0, 2.0, 8.0] {
    expect agrees(model.columns[at].coefficient?.estimate, expected)
  }
}

test "a field can't be both a number and a category, and nor can the outcome" {
  data = rows("x g y\n1 a 2\n2 a 5\n3 b 4\n5 b 9")
  expect fit(data, "y", [numeric("x"), categorical("x")]) fails :bad_record(0, :not_a_category("x"))
  expect fit(data, "y", [categorical("y")]) fails :bad_record(0, :not_a_category("y"))
}

test "a category's interaction with itself has its columns, and contains it" {
  model = fit_named(rows("g y\na 1\na 3\nb 6\nb 10"), "g:g g")
  expect agrees(estimate(model, "(intercept)"), 8.0) and agrees(estimate(model, "g[a]:g[a]"), -6.0)
  expect redundant(model) == ["g[a]:g[b]", "g[b]:g[a]", "g[b]:g[b]", "g[a]", "g[b]"]
  expect model.tests.map(term => Int(term.df)) == [1, 0]

  adjusted = model.adjusted_tests().tests
  expect adjusted.map(term => Int(term.df)) == [0, 1]
  expect agrees(adjusted[1].sum_of_squares, 36.0) and agrees(adjusted[1].f_test?.statistic, 7.2)

  comparison = model.compare("g")
  expect agrees(comparison.means[0].estimate?.value, 2.0)
  expect agrees(comparison.means[1].estimate?.value, 8.0)

  gap = comparison.differences[0]
  expect agrees(gap.estimate?.value, 6.0) and rounds_to(gap.estimate?.standard_error, "2.236")
  expect rounds_to(gap.t_test?.p_value, "0.1153")
}
