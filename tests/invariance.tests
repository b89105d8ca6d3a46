// Changes that say nothing new about the records change no adjusted test, mean or difference.

import linfit { Estimate, Value }
import random
import ./helpers { number_in }
import ./studies { Study, clock_study, random_study }

// Every category and number is changed one for one, and categories sort in the opposite order.
fn recoded(value: Value, unit: F64) -> Value {
  match value {
    :category(category) => :category(renamed(category))
    :number(x) => :number(x * unit)
    :missing => :missing
  }
}

fn renamed(category: Str) -> Text { "{'9' - category[1]}" }

// Shuffles the records, the terms and their fields, renames the categories, and puts x in a unit
// that floats round. Each term with x may also be repeated with w, a copy that has 15 digits.
fn disguised(study: Study, unit: F64, has_copy: Bool, edit rng: random.Rng) -> Study {
  var other = copy study
  for edit record in other.records {
    for field in ["x", "g", "h"] { record.values[field] = recoded(record.values[field], unit) }
    record.values["w"] = :number((number_in(record, "x") / unit * 7.0 / 3.0).round_to(14))
  }

  for term in study.terms {
    if has_copy and term.has("x") {
      other.terms.push(term.map(field => if field == "x" { "w" } else { "{field}" }))
    }
  }

  rng.shuffle(edit other.records)
  rng.shuffle(edit other.terms)
  for edit term in other.terms { rng.shuffle(edit term) }
  other
}

fn random_unit(edit rng: random.Rng) -> F64 { [1.0, 0.1, 1.0 / 3.0, 1.7e-30, 1.3e30][rng.below(5)] }

fn is_close(a: F64?, b: F64?, sign: F64 = 1.0) -> Bool {
  x = a else return b is none
  b is some(y) and x.is_near(sign * y, 1e-8 * (1.0 + x.abs()))
}

fn is_same(a: Estimate?, b: Estimate?, sign: F64 = 1.0) -> Bool {
  is_close(a?.value, b?.value, sign) and is_close(a?.standard_error, b?.standard_error)
}

test "order, names and units change no adjusted test" (seed: u32) {
  var rng = random.new(seed)
  study = random_study(edit rng)
  other = disguised(study, random_unit(edit rng), false, edit rng)
  tests = other.fitted().adjusted_tests().tests
  for index, expected in study.fitted().adjusted_tests().tests {
    found = tests[
      other.terms.find_where(term => term.sorted() == study.terms[index].sorted())
        else panic("it has the same terms")
    ]
    expect found.df == expected.df and is_close(found.sum_of_squares, expected.sum_of_squares)
    expect is_close(found.f_test?.statistic, expected.f_test?.statistic)
  }
}

// Each term's adjusted degrees of freedom, by its name, or none if there's a refusal.
fn degrees_of_freedom(study: Study) -> Map<Text, Size>? {
  answer = study.fitted().adjusted_tests() catch :nearly_implied(_) { return none }
  Map.of(answer.tests, found => (found.term, found.df))
}

test "beside near clocks, no order gives other degrees of freedom without a refusal" (seed: u32) {
  var rng = random.new(seed), study = clock_study(edit rng)
  if rng.below(2) == 0 { study = study.mapped("time", time => time + 0.25) }
  if rng.below(2) == 0 { study = study.mapped("elapsed", seconds => seconds / 3600.0) }

  var answers = List<Map<Text, Size>>()
  for _ in 0..4 {
    rng.shuffle(edit study.terms)
    if degrees_of_freedom(study) is some(answer) { answers.push(answer) }
  }

  expect answers.all(answer => answer == answers[0])
}

test "order, names, units and rounded copies change no mean or difference" (seed: u32) {
  var rng = random.new(seed), study = random_study(edit rng)
  study.terms.push(["g"])
  other = disguised(study, random_unit(edit rng), rng.below(2) == 0, edit rng)
  expected = study.fitted().compare("g")
  found = other.fitted().compare("g")
  for index, mean in expected.means.reversed() {
    expect found.means[index].category == renamed(mean.category)
    expect found.means[index].count == mean.count
    expect is_same(found.means[index].estimate, mean.estimate)
  }

  expect found.differences.size == expected.differences.size
  for difference in expected.differences {
    opposite = found.differences.first_where(each => {
      each.category == renamed(difference.less) and each.less == renamed(difference.category)
    }) else panic("every pair is listed")

    expect is_same(opposite.estimate, difference.estimate, -1.0)
    expect is_close(opposite.holm_p_value, difference.holm_p_value)
  }
}
