// Lays a fitted model and its answers out as plain text.

import unicode { format_table }
import ./comparison { Comparison, Estimate }
import ./linfit { Column, Model, Significance, TermTest }

internal fn summary(model: Model) -> Text {
  var columns: List<List<Text>> = [["column", "estimate", "std error", "t", "p"]]
  for column in model.columns { columns.push(column_cells(column)) }

  totals: List<List<Text>> = [
    ["usable rows", "{model.usable_rows}"],
    ["skipped rows", "{model.skipped.size}"],
    ["residual df", "{model.residual_df}"],
    ["residual sd", figure(model.residual_sd)],
    ["R squared", figure(model.r_squared)],
  ]

  [aligned(columns), term_table(model.tests), aligned(totals)].join("\n")
}

internal fn term_table(tests: [TermTest]) -> Text {
  var rows: List<List<Text>> = [["term", "df", "sum of squares", "F", "p"]]
  for term in tests { rows.push(term_cells(term)) }
  aligned(rows)
}

internal fn comparison_tables(comparison: Comparison) -> Text {
  var means: List<List<Text>> = [[comparison.field, "count", "mean", "std error", "low", "high"]]
  for mean in comparison.means {
    means.push([mean.category, "{mean.count}"].list() + estimate_cells(mean.estimate))
  }

  var differences: List<List<Text>> = [
    ["difference", "estimate", "std error", "low", "high", "t", "p", "Holm p"],
  ]
  for each in comparison.differences {
    var cells = ["{each.category} - {each.less}"].list() + estimate_cells(each.estimate)
    if each.is_determined() {
      cells.append(test_cells(each.t_test) + [figure(each.holm_p_value)])
    }

    differences.push(cells)
  }

  [aligned(means), aligned(differences)].join("\n")
}

fn aligned(rows: [List<Text>]) -> Text {
  format_table(rows, List.filled_by(rows[0].size, column => if column == 0 {
    :left
  } else {
    :right
  }))
}

fn estimate_cells(determined: Estimate?) -> List<Text> {
  estimate = determined else return ["undetermined"]
  error = estimate.standard_error
  [
    estimated(estimate.value, error),
    figure(error),
    estimated(estimate.interval?.low, error),
    estimated(estimate.interval?.high, error),
  ]
}

fn column_cells(column: Column) -> List<Text> {
  coefficient = column.coefficient else return [column.label, "redundant"]
  error = coefficient.standard_error
  [column.label, estimated(coefficient.estimate, error), figure(error)].list()
    + test_cells(coefficient.t_test)
}

fn term_cells(term: TermTest) -> List<Text> {
  if term.is_redundant() { return [term.term, "0", "redundant"] }
  [term.term, "{term.df}", figure(term.sum_of_squares)].list() + test_cells(term.f_test)
}

fn test_cells(significance: Significance?) -> List<Text> {
  [figure(significance?.statistic), figure(significance?.p_value)]
}

// Shows at least four significant digits, or a dash if there's no figure.
fn figure(number: F64?) -> Text {
  x = number else return "-"
  if x == 0.0 { "0" } else { with_digits(x, 4) }
}

// Like figure, but goes on to the place of the standard error's second significant digit, if 15
// digits can reach it.
fn estimated(number: F64?, standard_error: F64?) -> Text {
  x = number else return "-"
  error = standard_error else return figure(x)
  if error == 0.0 { return figure(x) }

  place = magnitude_of(error) - 1
  if x != 0.0 {
    return with_digits(x, (magnitude_of(x) - place + 1).clamp(4, 15))
  }

  if place < -5 { "0.0e{place + 1}" } else { F64(0).to_fixed(max(-place, 0)) }
}

// Shows at least this many significant digits of a number that isn't 0.
fn with_digits(x: F64, count: Int) -> Text {
  magnitude = magnitude_of(x)
  if -4 <= magnitude < 12 { return x.to_fixed(max(count - 1 - magnitude, 0)) }

  (digits, exponent) = decimal(x)
  "{F64.from_decimal(digits, exponent - magnitude).to_fixed(count - 1)}e{magnitude}"
}

// The power of ten of the first significant digit.
fn magnitude_of(x: F64) -> Int {
  (digits, exponent) = decimal(x)
  "{digits.abs()}".size - 1 + exponent
}

fn decimal(x: F64) -> (Int, Int) {
  x.decimal_digits() else panic("a model's figures are finite")
}
