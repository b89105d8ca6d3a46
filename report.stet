// Lays a fitted model and its answers out as plain text.

import unicode { format_table }
import ./comparison { Comparison, Estimate }
import ./linfit { Column, Model, Significance, TermTest }

internal fn summary(model: Model) -> Text {
  var columns: List<List<Text>> = [["column", "estimate", "std error", "t", "p"]]
  for column in model.columns { columns.push(column_cells(column)) }

  totals: List<List<Text>> = [
    ["usable rows", "{model.usable_rows}"],
    ["skipped rows", "{model.skipped.size}"],
    ["residual df", "{model.residual_df}"],
    ["residual sd", figure(model.residual_sd)],
    ["R squared", figure(model.r_squared)],
  ]

  [aligned(columns), term_table(model.tests), aligned(totals)].join("\n")
}

internal fn term_table(tests: [TermTest]) -> Text {
  var rows: List<List<Text>> = [["term", "df", "sum of squares", "F", "p"]]
  for term in tests { rows.push(term_cells(term)) }
  aligned(rows)
}

internal fn comparison_tables(comparison: Comparison) -> Text {
  var means: List<List<Text>> = [[comparison.field, "count", "mean", "std error", "low", "high"]]
  for mean in comparison.means {
    means.push([mean.category, "{mean.count}"].list() + estimate_cells(mean.estimate))
  }

  var differences: List<List<Text>> = [
    ["difference", "estimate", "std error", "low", "high", "t", "p", "Holm p"],
  ]
  for each in comparison.differences {
    var cells = ["{each.category} - {each.less}"].list() + estimate_cells(each.estimate)
    if each.is_determined() {
      cells.append(test_cells(each.t_test) + [figure(each.holm_p_value)])
    }

    differences.push(cells)
  }

  [aligned(means), aligned(differences)].join("\n")
}

fn aligned(rows: [List<Text>]) -> Text {
  format_table(rows, List.filled_by(rows[0].size, column => if column == 0 {
    :left
  } else {
    :right
  }))
}

fn estimate_cells(determined: Estimate?) -> List<Text> {
  estimate = determined else return ["undetermined"]
  [
    figure(estimate.value),
    figure(estimate.standard_error),
    figure(estimate.interval?.low),
    figure(estimate.interval?.high),
  ]
}

fn column_cells(column: Column) -> List<Text> {
  coefficient = column.coefficient else return [column.label, "redundant"]
  [column.label, figure(coefficient.estimate), figure(coefficient.standard_error)].list()
    + test_cells(coefficient.t_test)
}

fn term_cells(term: TermTest) -> List<Text> {
  if term.is_redundant() { return [term.term, "0", "redundant"] }
  [term.term, "{term.df}", figure(term.sum_of_squares)].list() + test_cells(term.f_test)
}

fn test_cells(significance: Significance?) -> List<Text> {
  [figure(significance?.statistic), figure(significance?.p_value)]
}

// Shows at least four significant digits, or a dash if there's no figure.
fn figure(number: F64?) -> Text {
  x = number else return "-"
  (digits, exponent) = x.decimal_digits() else panic("a model's figures are finite")
  if digits == 0 { return "0" }

  magnitude = "{digits.abs()}".size - 1 + exponent
  if -4 <= magnitude < 12 { return x.to_fixed(max(3 - magnitude, 0)) }
  "{F64.from_decimal(digits, exponent - magnitude).to_fixed(3)}e{magnitude}"
}
