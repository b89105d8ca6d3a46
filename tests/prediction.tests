import linfit { categorical, fit, interaction, numeric }
import ./helpers { agrees, fit_named, one_row, rows }
import ./samples { plant_model }

test "the intervals for a line are the textbook's" {
  // The line is 0.7 + 1.2 x, the noise's variance is 0.9, and at 4 the leverage is 1.5. With 2
  // degrees of freedom, the critical t for a level p is p * sqrt(2 / (1 - p^2)).
  level = each(0.5, 0.95, 0.999)
  t = level * (2.0 / (1.0 - level * level)).sqrt()
  model = fit(rows("y x\n1 0\n2 1\n2 2\n5 3"), "y", [numeric("x")])
  prediction = model.predict(one_row("x\n4"), level)
  expect agrees(prediction.value, 5.5)
  expect agrees(prediction.interval?.low, 5.5 - t * 1.5)
  expect agrees(prediction.interval?.high, 5.5 + t * 1.5)
  expect agrees(prediction.mean_interval?.low, 5.5 - t * F64(1.35).sqrt())
  expect agrees(prediction.mean_interval?.high, 5.5 + t * F64(1.35).sqrt())
}

test "every category that was seen can be predicted, even the redundant one" {
  (group, mean) = each(("ctrl", 5.032), ("trt1", 4.661), ("trt2", 5.526))
  prediction = plant_model().predict(one_row("group\n{group}"))
  expect agrees(prediction.value, mean)
  expect agrees(prediction.mean_interval?.high, mean + 0.4045, 1e-5)
}

test "a category that was never seen is refused by name" {
  group = each("trt3", "Ctrl")
  expect plant_model().predict(one_row("group\n{group}")) fails :unseen_category("group", "{group}")
}

test "a category is unseen if only a skipped record or another field had it" {
  data = rows("y a b\n1 p u\n2 q v\n? r u\n3 p v")
  model = fit(data, "y", [categorical("a"), categorical("b")])
  expect model.predict(one_row("a b\nr u")) fails :unseen_category("a", "r")
  expect model.predict(one_row("a b\np q")) fails :unseen_category("b", "q")
}

test "a new combination of known categories is refused only if it has a column" {
  data = rows("y a b\n1 p u\n2 p v\n4 q u\n5 q u")
  a = categorical("a")
  b = categorical("b")
  expect agrees(fit(data, "y", [a, b]).predict(one_row("a b\nq v")).value, 5.5)

  model = fit(data, "y", [a, b, interaction(a, b)])
  expect model.predict(one_row("a b\nq v")) fails :not_estimable("a[q]:b[v]")
}

test "a record has to keep the relation that made a column redundant" {
  data = rows("y feet inches\n1 0.1 1.2\n3 0.2 2.4\n4 0.4 4.8")
  model = fit(data, "y", [numeric("feet"), numeric("inches")])
  expect model.predict(one_row("feet inches\n0.3 3.6")) succeeds
  expect model.predict(one_row("feet inches\n0.3e9 3.6e9")) succeeds
  expect model.predict(one_row("feet inches\n0.3 3.600001")) fails :not_estimable("inches")
}

test "a town can't be moved to another state" {
  data = rows("y town state\n1 a x\n2 a x\n4 b x\n9 c z")
  model = fit(data, "y", [categorical("town"), categorical("state")])
  expect model.predict(one_row("town state\nc x")) fails :not_estimable("state[x]")
}

test "a field that never varied can't be predicted at another value" {
  (x, other) = each((0, 1), (7, 0))
  model = fit(rows("y x\n1 {x}\n2 {x}"), "y", [numeric("x")])
  expect agrees(model.predict(one_row("x\n{x}")).value, 1.5)
  expect model.predict(one_row("x\n{other}")) fails :not_estimable("x")
}

test "with no residual degrees of freedom, there's a value but no interval" {
  prediction = fit(rows("y x\n1 1\n5 2"), "y", [numeric("x")]).predict(one_row("x\n3"))
  expect agrees(prediction.value, 9.0)
  expect prediction.interval is none and prediction.mean_interval is none
}

test "a record that's incomplete or out of range is refused" {
  model = fit(rows("y x\n1 0\n2 1\n2 2\n5 3"), "y", [numeric("x")])
  expect model.predict(one_row("x\n?")) fails :missing("x")
  expect model.predict(one_row("z\n1")) fails :no_such_field("x")
  expect model.predict(one_row("x\n1.7e308")) fails :prediction_out_of_range

  wide = fit(rows("y x\n1e154 0\n-1e154 0\n1e154 1\n-1e154 1"), "y", [numeric("x")])
  expect wide.predict(one_row("x\n1e154")) fails :prediction_out_of_range
}

test "of a record's faults, the first in the terms' order is named" {
  data = rows("x g y\n1 a 2\n2 a 5\n3 b 4\n5 b 9")
  expect fit_named(data, "x g").predict(one_row("x g\n? c")) fails :missing("x")
  expect fit_named(data, "g x").predict(one_row("x g\n? c")) fails :unseen_category("g", "c")
}
