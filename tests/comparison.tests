import linfit { Estimate, Model }
import ./samples { agrees, empty_cell, fit_named, pay, prices, rounds_to, rows, yields }

fn trial() -> Model {
  data = rows("""
    y arm
    12 low
    13 low
    14 low
    9 control
    10 control
    11 control
    13 high
    15 high
    17 high
    """)

  fit_named(data, "arm")
}

fn price_model() -> Model { fit_named(rows(prices), "size region size:region") }

fn runs(estimate: Estimate?, low: Str, high: Str) -> Bool {
  rounds_to(estimate?.interval?.low, low) and rounds_to(estimate?.interval?.high, high)
}

test "each sex's mean pay is over the same mix of grades" {
  means = fit_named(rows(pay), each("sex grade", "grade sex")).compare("sex").means
  expect means.map(mean => "{mean.category} {mean.count}") == ["F 4", "M 4"]
  expect agrees(means[0].estimate?.value, 40.5) and agrees(means[1].estimate?.value, 41.5)
  expect means.all(mean => rounds_to(mean.estimate?.standard_error, "0.9661"))
}

test "each region's mean price is over all the houses' sizes" {
  means = price_model().compare("region").means
  expect means.map(mean => "{mean.category} {mean.count}") == ["north 3", "south 4"]
  expect rounds_to(means[0].estimate?.value, "212.868")
  expect rounds_to(means[1].estimate?.value, "372.876")
}

test "with one term, the means are each category's own, at any level" {
  means = trial().compare("arm").means
  expect means.map(mean => mean.category) == ["control", "high", "low"]
  expect means.map(mean => mean.estimate?.value) == [10.0, 15.0, 13.0]
  expect runs(means[0].estimate, "8.0021", "11.9979")
  expect runs(trial().compare("arm", 0.99).means[0].estimate, "6.9729", "13.0271")
}

test "no seed has a mean if none grew in every block" {
  means = fit_named(rows(yields), "block seed").compare("seed").means
  expect means.map(mean => "{mean.category} {mean.count}") == ["a 2", "b 2", "c 2"]
  expect means.all(mean => not mean.is_determined())
}

test "a category has no mean if it needs a combination that no record has" {
  means = fit_named(rows(empty_cell), "g h g:h").compare("g").means
  expect rounds_to(means[0].estimate?.value, "3.3333")
  expect rounds_to(means[0].estimate?.standard_error, "0.7454") and means[1].estimate is none
}

test "with no residual degrees of freedom, means have no standard errors" {
  means = fit_named(rows("y g\n1 a\n4 b"), "g").compare("g").means
  expect means.map(mean => mean.estimate)
    == [1.0, 4.0].map(value => some(Estimate { value, standard_error: none, interval: none }))
}

test "only a field that a term uses as a category can be compared" {
  field = each("size", "y", "colour")
  expect price_model().compare(field) fails :not_categorical(field)
}
