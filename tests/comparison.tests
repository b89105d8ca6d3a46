import linfit { Comparison, Estimate, Interval, Model, RecordProblem, Row, Value }
import ./helpers { agrees, fit_named, rounds_to, rows }
import ./samples { empty_cell, pay, prices, yields }

fn trial() -> Model {
  data = rows("""
    y arm
    12 low
    13 low
    14 low
    9 control
    10 control
    11 control
    13 high
    15 high
    17 high
    """)

  fit_named(data, "arm")
}

fn price_model() -> Model { fit_named(rows(prices), "size region size:region") }

fn pairs(comparison: Comparison) -> List<Text> {
  comparison.differences.map(difference => "{difference.category} - {difference.less}")
}

fn runs(estimate: Estimate?, low: Str, high: Str) -> Bool {
  rounds_to(estimate?.interval?.low, low) and rounds_to(estimate?.interval?.high, high)
}

test "each sex's mean pay is over the same mix of grades" {
  means = fit_named(rows(pay), each("sex grade", "grade sex")).compare("sex").means
  expect means.map(mean => "{mean.category} {mean.count}") == ["F 4", "M 4"]
  expect agrees(means[0].estimate?.value, 40.5) and agrees(means[1].estimate?.value, 41.5)
  expect means.all(mean => rounds_to(mean.estimate?.standard_error, "0.9661"))
}

test "each region's mean price is over all the houses' sizes" {
  means = price_model().compare("region").means
  expect means.map(mean => "{mean.category} {mean.count}") == ["north 3", "south 4"]
  expect rounds_to(means[0].estimate?.value, "212.868")
  expect rounds_to(means[1].estimate?.value, "372.876")
}

test "with one term, the means are each category's own, at any level" {
  means = trial().compare("arm").means
  expect means.map(mean => mean.category) == ["control", "high", "low"]
  expect means.map(mean => mean.estimate?.value) == [10.0, 15.0, 13.0]
  expect runs(means[0].estimate, "8.0021", "11.9979")
  expect runs(trial().compare("arm", 0.99).means[0].estimate, "6.9729", "13.0271")
}

test "no seed has a mean if none grew in every block" {
  means = fit_named(rows(yields), "block seed").compare("seed").means
  expect means.map(mean => "{mean.category} {mean.count}") == ["a 2", "b 2", "c 2"]
  expect means.all(mean => not mean.is_determined())
}

test "a category has no mean if it needs a combination that no record has" {
  means = fit_named(rows(empty_cell), "g h g:h").compare("g").means
  expect rounds_to(means[0].estimate?.value, "3.3333")
  expect rounds_to(means[0].estimate?.standard_error, "0.7454") and means[1].estimate is none
}

test "with no residual degrees of freedom, means have no standard errors" {
  means = fit_named(rows("y g\n1 a\n4 b"), "g").compare("g").means
  expect means.map(mean => mean.estimate)
    == [1.0, 4.0].map(value => some(Estimate { value, standard_error: none, interval: none }))
}

test "only a field that a term uses as a category can be compared" {
  field = each("size", "y", "colour")
  expect price_model().compare(field) fails :not_categorical(field)
}

test "men are paid 1 more than women of the same grade" {
  comparison = fit_named(rows(pay), each("sex grade", "grade sex")).compare("sex")
  expect pairs(comparison) == ["M - F"]

  gap = comparison.differences[0]
  expect agrees(gap.estimate?.value, 1.0) and rounds_to(gap.estimate?.standard_error, "1.4606")
  expect runs(gap.estimate, "-2.7546", "4.7546") and rounds_to(gap.t_test?.p_value, "0.5240")
  expect rounds_to(gap.t_test?.statistic, "0.6847")
}

test "a difference is averaged over an interaction" {
  gap = price_model().compare("region").differences[0].estimate
  expect rounds_to(gap?.value, "160.008") and rounds_to(gap?.standard_error, "1.0021")
}

test "every pair is compared, with Holm's adjustment" {
  comparison = trial().compare("arm")
  expect pairs(comparison) == ["high - control", "low - control", "low - high"]

  (index, value, p, holm) = each(
    (0, 5.0, "0.004928", "0.014784"),
    (1, 3.0, "0.040767", "0.081535"),
    (2, -2.0, "0.133975", "0.133975"),
  )

  found = comparison.differences[index]
  expect agrees(found.estimate?.value, value)
  expect rounds_to(found.estimate?.standard_error, "1.1547")
  expect rounds_to(found.t_test?.p_value, p) and rounds_to(found.holm_p_value, holm)
}

test "with a reference, each other category is measured from it" {
  from_control = trial().compare("arm", reference: "control")
  expect from_control.means == trial().compare("arm").means
  expect pairs(from_control) == ["high - control", "low - control"]
  expect rounds_to(from_control.differences[0].holm_p_value, "0.009856")
  expect rounds_to(from_control.differences[1].holm_p_value, "0.040767")

  from_low = trial().compare("arm", reference: "low")
  expect pairs(from_low) == ["control - low", "high - low"]
  expect from_low.differences.map(difference => difference.estimate?.value) == [-3.0, 2.0]
}

test "a reference that was never seen is refused by name" {
  expect price_model().compare("region", reference: "west") fails :bad_value(
    :unseen_category("region", "west")
  )
}

test "a difference may be determined though neither mean is, and only it counts for Holm" {
  comparison = fit_named(rows(yields), "block seed").compare("seed")
  expect pairs(comparison) == ["b - a", "c - a", "c - b"]

  found = comparison.differences[0]
  expect agrees(found.estimate?.value, 5.0) and rounds_to(found.estimate?.standard_error, "1.4142")
  expect rounds_to(found.t_test?.p_value, "0.038486") and rounds_to(found.holm_p_value, "0.038486")
  for other in comparison.differences[1..] {
    expect not other.is_determined() and other.t_test is none and other.holm_p_value is none
  }
}

test "a difference from an undetermined mean is undetermined" {
  expect fit_named(rows(empty_cell), "g h g:h").compare("g").differences[0].estimate is none
}

test "with no residual degrees of freedom or an exact fit, a difference has no test" {
  (data, standard_error, interval) = each(
    ("y g\n1 a\n4 b", none, none),
    ("y g\n1 a\n4 b\n1 a", some(0.0), some(Interval { low: 3.0, high: 3.0 })),
  )

  found = fit_named(rows(data), "g").compare("g").differences[0]
  expect found.estimate == Estimate { value: 3.0, standard_error, interval }
  expect found.t_test is none and found.holm_p_value is none
}

test "a field with one category has its mean, and no differences" {
  comparison = fit_named(rows("y g\n1 a\n4 a"), "g").compare("g", reference: each(none, some("a")))
  expect comparison.means[0].estimate?.value == 2.5 and comparison.differences.is_empty()
}

test "regions are compared at a fixed size" {
  comparison = price_model().compare("region", fixed: Row([("size", :number(100.0))]))
  expect comparison.means.map(mean => Int(mean.count)) == [3, 4]
  expect rounds_to(comparison.means[0].estimate?.value, "227.540")
  expect rounds_to(comparison.means[1].estimate?.value, "413.035")

  gap = comparison.differences[0].estimate
  expect rounds_to(gap?.value, "185.494") and runs(gap, "182.044", "188.945")
}

test "fixing a category can avoid a combination that no record has" {
  model = fit_named(rows(empty_cell), "g h g:h")
  comparison = model.compare("g", fixed: Row([("h", :category("u"))]))
  expect comparison.means.map(mean => mean.estimate?.value) == [2.0, 7.0]

  gap = comparison.differences[0].estimate
  expect agrees(gap?.value, 5.0) and runs(gap, "0.4993", "9.5007")
}

test "a difference whose standard error is 0 has no test" {
  model = fit_named(rows(prices), "size:region")
  found = model.compare("region", fixed: Row([("size", :number(0.0))])).differences[0]
  expect found.estimate?.value == 0.0 and found.estimate?.standard_error == 0.0
  expect found.t_test is none and found.holm_p_value is none
}

test "the compared field can't be fixed, and nor can one that no term uses" {
  expect price_model()
    .compare("region", fixed: Row([("region", :category("north"))])) fails :compared_and_fixed(
      "region"
    )

  field = each("colour", "y")
  expect price_model().compare("region", fixed: Row([(field, :number(1.0))])) fails :unused_field(
    field
  )
}

test "a fixed number that's missing, not finite or a category is refused by name" {
  (value, problem) = each(
    (Value.category("large"), RecordProblem.not_a_number("size")),
    (Value.missing, RecordProblem.missing("size")),
    (Value.number(0.0 / 0.0), RecordProblem.not_finite("size")),
    (Value.number(F64.infinity()), RecordProblem.not_finite("size")),
  )

  expect price_model().compare("region", fixed: Row([("size", value)])) fails :bad_value(problem)
}

test "a fixed category that's unseen, missing or a number is refused by name" {
  (value, problem) = each(
    (Value.category("w"), RecordProblem.unseen_category("h", "w")),
    (Value.missing, RecordProblem.missing("h")),
    (Value.number(1.0), RecordProblem.not_a_category("h")),
  )

  model = fit_named(rows(empty_cell), "g h g:h")
  expect model.compare("g", fixed: Row([("h", value)])) fails :bad_value(problem)
}

test "a fixed value is refused if a float can't hold its square, or the answer" {
  squared = fit_named(rows(prices), "region size:size")
  expect squared.compare("region", fixed: Row([("size", :number(1e200))])) fails :bad_value(
    :product_out_of_range("size:size")
  )

  expect price_model().compare("region", fixed: Row([("size", :number(1e308))])) fails :out_of_range
}

test "a comparison prints as tables, which mark what's undetermined" {
  expect fit_named(rows(yields), "block seed").compare("seed").summary() == """
    seed  count          mean  std error  low  high
    a         2  undetermined
    b         2  undetermined
    c         2  undetermined

    difference      estimate  std error     low   high      t        p   Holm p
    b - a              5.000      1.414  0.4993  9.501  3.536  0.03849  0.03849
    c - a       undetermined
    c - b       undetermined

    """
}

test "a figure that doesn't exist prints as a dash" {
  expect fit_named(rows("y g\n1 a\n4 b\n1 a"), "g").compare("g").summary() == """
    g  count   mean  std error    low   high
    a      2  1.000          0  1.000  1.000
    b      1  4.000          0  4.000  4.000

    difference  estimate  std error    low   high  t  p  Holm p
    b - a          3.000          0  3.000  3.000  -  -       -

    """
}
