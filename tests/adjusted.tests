import linfit { TermTest }
import random
import ./exact { ExactFit, column_of }
import ./helpers { agrees, fit_named, rounds_to, rows }
import ./samples { empty_cell, pay, prices, yields }
import ./studies { Study, clock_study, fittable_distant_study, random_study }

fn adjusted(data: Str, terms: Str, term: Str) -> TermTest {
  tests = fit_named(rows(data), terms).adjusted_tests().tests
  expect tests.map(found => found.term).join(" ") == terms
  tests.first_where(found => found.term == term) else panic("it's one of the terms")
}

test "sex explains little of pay once grade is allowed for, whichever is first" {
  expect agrees(fit_named(rows(pay), "sex grade").tests[0].sum_of_squares, 180.5)

  terms = each("sex grade", "grade sex")
  sex = adjusted(pay, terms, "sex")
  expect sex.df == 1 and agrees(sex.sum_of_squares, 1.5)
  expect agrees(sex.f_test?.statistic, 0.46875) and rounds_to(sex.f_test?.p_value, "0.5240")

  grade = adjusted(pay, terms, "grade")
  expect grade.df == 1 and agrees(grade.sum_of_squares, 433.5)
  expect rounds_to(grade.f_test?.statistic, "135.47")
}

test "a term isn't adjusted for its interaction, even if that made it redundant" {
  terms = each("size region size:region", "size:region size region")
  (term, squares) = each(("size", "39956.8"), ("region", "42489.8"), ("size:region", "7403.76"))
  found = adjusted(prices, terms, term)
  expect found.df == 1 and rounds_to(found.sum_of_squares, squares)
}

test "a square contains its field, and the field doesn't contain its square" {
  sequential = fit_named(rows(prices), "size size:size").tests[each(0, 1)]
  found = adjusted(prices, "size:size size", sequential.term)
  expect found.df == 1 and agrees(found.sum_of_squares, sequential.sum_of_squares)
}

test "a repeated term gets the same test twice, in whatever order it names its fields" {
  model = fit_named(rows(prices), "size size:region region size region:size")
  tests = model.adjusted_tests().tests
  expect tests[0] == tests[3] and rounds_to(tests[0].sum_of_squares, "39956.8")
  expect tests[4].df == 1 and agrees(tests[4].sum_of_squares, tests[1].sum_of_squares)
}

test "a term that the others imply has no degrees of freedom, and no test" {
  expect adjusted(yields, "block seed", "block")
    == TermTest { term: "block", df: 0, sum_of_squares: 0.0, f_test: none }

  seed = adjusted(yields, "block seed", "seed")
  expect seed.df == 1 and agrees(seed.sum_of_squares, 25.0)
  expect agrees(seed.f_test?.statistic, 12.5) and rounds_to(seed.f_test?.p_value, "0.038486")
}

test "a missing combination leaves an interaction nothing to add" {
  (term, df, squares) = each(("g", 1, 25.0), ("h", 1, 16.0), ("g:h", 0, 0.0))
  found = adjusted(empty_cell, "g h g:h", term)
  expect found.df == df and agrees(found.sum_of_squares, squares)
}

test "a fit that's exact, or has no residual degrees of freedom, has no F" {
  (data, squares) = each(("y g\n1 a\n4 b\n1 a", 6.0), ("y g\n1 a\n4 b", 4.5))
  found = adjusted(data, "g", "g")
  expect found.df == 1 and agrees(found.sum_of_squares, squares) and found.f_test is none
}

test "a model with no terms has no adjusted tests" {
  expect fit_named(rows(pay), "").adjusted_tests().tests.is_empty()
}

test "an adjusted sum of squares that's too large for a float is refused" {
  // The two terms explain 1e308 each, and z explains all of that after x.
  model = fit_named(rows("y x z\n1e154 0 1\n-1e154 0 -1\n0 1 1\n0 -1 -1"), "z x")
  expect model.adjusted_tests() fails :out_of_range
}

test "adjusted tests print as a table" {
  expect fit_named(rows(yields), "block seed").adjusted_tests().summary() == """
    term   df  sum of squares      F        p
    block   0       redundant
    seed    1           25.00  12.50  0.03849

    """
}

// Takes the other's fields out of the term one at a time.
fn contains(term: [Text], other: [Text]) -> Bool {
  var left = copy term
  for field in other { _ = left.remove(left.find(field) else return false) }
  true
}

// Compares the tests with those that exact arithmetic gives.
pub fn check_adjusted_tests(study: Study, tests: [TermTest]) {
  ys = column_of(study.records, "y")
  variation = ExactFit(study.exact_columns([]), ys).squares()
  model = study.fitted()
  expect tests.size == study.terms.size
  for index, term in study.terms {
    others = study.terms.filter(other => not contains(other, term))
    before = study.exact_columns(others)
    after = study.exact_columns(others + [term])
    residuals = ExactFit(after, ys).residuals
    var explained = 0.0
    for at, residual in ExactFit(before, ys).residuals {
      explained += (residual - residuals[at]).powi(2)
    }

    found = tests[index]
    expect found.df == after.size - before.size
    expect found.sum_of_squares.sqrt().is_near(explained.sqrt(), 1e-11 * variation.sqrt())
    if found.df > 0 and model.residual_sd is some(sd) and sd > 0.0 {
      expect agrees(found.f_test?.statistic, found.sum_of_squares / F64(found.df) / sd.powi(2))
    } else {
      expect found.f_test is none
    }
  }
}

test "adjusted tests are the exact ones" (seed: u32) {
  var rng = random.new(seed)
  study = random_study(edit rng)
  check_adjusted_tests(study, study.fitted().adjusted_tests().tests)
}

test "where columns nearly cancel, adjusted tests are the exact ones or are refused" (seed: u32) {
  var rng = random.new(seed)
  study = fittable_distant_study(edit rng)
  answer = study.fitted().adjusted_tests() catch :nearly_implied(_) {
    // Only products of Unix times come that near.
    expect study.numbers("x")[0] > 1e9 and study.terms.any(term => term.has("x") and term.size > 1)
    return
  }

  check_adjusted_tests(study, answer.tests)
}

test "beside near clocks, the degrees of freedom are the exact ones or are refused" (seed: u32) {
  var rng = random.new(seed)
  study = clock_study(edit rng)
  answer = study.fitted().adjusted_tests() catch :nearly_implied(_) { return }
  for index, term in study.terms {
    others = study.terms.filter(other => not contains(other, term))
    added = study.exact_columns(others + [term]).size - study.exact_columns(others).size
    expect answer.tests[index].df == added
  }
}
