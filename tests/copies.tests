// A rounded copy of a field may count as a copy or as a column of its own, but it mustn't cost an
// unrelated term its column or its test.

import linfit { Row }
import ./samples { estimate, fit_named, redundant, rounds_to }

fn with_digits(x: F64, digits: Int) -> F64 {
  x.to_fixed(digits - 1 - (x.abs().log10().floor().to_int() else panic("it isn't 0"))).to_float()
    else panic("it's a number")
}

// The kilograms are saved with this many digits. Arm b adds about 19 to the outcome.
fn trial(digits: Int) -> List<Row> {
  pounds = [113.0, 131.0, 205.0, 132.0, 126.0, 217.0, 138.0, 132.0]
  ys = [11.0, 31.0, 12.0, 28.0, 12.0, 30.0, 10.0, 30.0]
  List.filled_by(8, at => Row([
    ("y", :number(ys[at])),
    ("lb", :number(pounds[at])),
    ("kg", :number(with_digits(pounds[at] / 2.20462, digits))),
    ("arm", :category(["a", "b"][at % 2])),
  ]))
}

test "an arm isn't taken for the noise in a copy that has 13 digits" {
  expect trial(13)[0].values["kg"] == :number(51.25599876623)
  expect fit_named(trial(13), "lb kg arm") fails :nearly_implied("arm[a]")
}

test "with the arm first it's fitted, and its adjusted test isn't lost in silence" {
  model = fit_named(trial(13), "arm lb kg")
  expect redundant(model) == ["arm[b]", "kg"] and rounds_to(model.r_squared, "0.9898")
  expect model.adjusted_tests() fails :nearly_implied("arm[a]")
}

test "a copy that has 14 digits or more is redundant, and the arm has its test" {
  model = fit_named(trial(each(14, 15, 17)), "lb kg arm")
  expect redundant(model) == ["kg", "arm[b]"] and rounds_to(estimate(model, "arm[a]"), "-18.45")

  arm = model.adjusted_tests().tests[2]
  expect arm.df == 1 and rounds_to(arm.f_test?.statistic, "476.7")
}
