// A rounded copy of a field may count as a copy or as a column of its own, but it mustn't cost an
// unrelated term its column or its test.

import linfit { Row }
import random
import ./helpers { estimate, fit_named, redundant, rounds_to, row_of }

fn with_digits(x: F64, digits: Int) -> F64 {
  x.to_fixed(digits - 1 - (x.abs().log10().floor().to_int() else panic("it isn't 0"))).to_float()
    else panic("it's a number")
}

// The kilograms are saved with this many digits. Arm b adds about 19 to the outcome.
fn trial(digits: Int) -> List<Row> {
  pounds = [113.0, 131.0, 205.0, 132.0, 126.0, 217.0, 138.0, 132.0]
  ys = [11.0, 31.0, 12.0, 28.0, 12.0, 30.0, 10.0, 30.0]
  List.filled_by(8, at => {
    kg = with_digits(pounds[at] / 2.20462, digits)
    row_of([("y", ys[at]), ("lb", pounds[at]), ("kg", kg)], [("arm", ["a", "b"][at % 2])])
  })
}

test "an arm isn't taken for the noise in a copy that has 13 digits" {
  expect trial(13)[0].values["kg"] == :number(51.25599876623)
  expect fit_named(trial(13), "lb kg arm") fails :nearly_implied("arm[a]")
}

test "with the arm first it's fitted, and its adjusted test isn't lost in silence" {
  model = fit_named(trial(13), "arm lb kg")
  expect redundant(model) == ["arm[b]", "kg"] and rounds_to(model.r_squared, "0.9898")
  expect model.adjusted_tests() fails :nearly_implied("arm[a]")
}

test "a copy that has 14 digits or more is redundant, and the arm has its test" {
  model = fit_named(trial(each(14, 15, 17)), "lb kg arm")
  expect redundant(model) == ["kg", "arm[b]"] and rounds_to(estimate(model, "arm[a]"), "-18.45")

  arm = model.adjusted_tests().tests[2]
  expect arm.df == 1 and rounds_to(arm.f_test?.statistic, "476.7")
}

// Each subject has a weight of its own, and may be measured several times.
fn random_trial(edit rng: random.Rng) -> List<Row> {
  digits = 11 + rng.below(4)
  steps_per_pound = [1, 10][rng.below(2)]
  visits = [1, 1, 5][rng.below(3)]
  var weights = List.filled_by(140 * steps_per_pound, at => 100.0 + F64(at) / F64(steps_per_pound))
  rng.shuffle(edit weights)

  var records = List<Row>()
  for subject, pounds in weights[..6 + rng.below(5)] {
    age = 20.0 + 50.0 * rng.float()
    kg = with_digits(pounds / 2.20462, digits)
    year = 2020.0 + age.floor()
    for _ in 0..visits {
      numbers = [("y", rng.normal()), ("lb", pounds), ("kg", kg), ("age", age), ("year", year)]
      records.push(row_of(numbers, [("arm", ["a", "b"][subject % 2])]))
    }
  }

  records
}

// The seeds are fixed, since about one study in a million may match the noise by chance.
test "however a copy is rounded, an unrelated term keeps its column and its test, or is refused" {
  var rng = random.new(each(0..1500)), answered = 0
  records = random_trial(edit rng)
  term = ["arm", "age", "year"][rng.below(3)]
  for (terms, at) in [("lb kg {term}", 2), ("kg lb {term}", 2), ("{term} lb kg", 0)] {
    model = fit_named(records, terms) catch :nearly_implied(_) { continue }
    answered += 1
    expect model.tests[at].df == 1

    adjusted = model.adjusted_tests() catch :nearly_implied(_) { continue }
    expect adjusted.tests[at].df == 1
  }

  expect answered > 0
}

test "a short duration is still implied by a start and an end that were saved with 15 digits" {
  var rng = random.new(each(0..50))
  (count, longest) = each((6, 0.01), (40, 0.0006))
  records = List.filled_by(count, _ => {
    start = 1.7e9 + 3600.0 * rng.float()
    duration = longest * rng.float()
    row_of([
      ("y", rng.normal()),
      ("start", with_digits(start, 15)),
      ("end", with_digits(start + duration, 15)),
      ("duration", duration),
    ])
  })

  expect redundant(fit_named(records, "start end duration")) == ["duration"]
}
