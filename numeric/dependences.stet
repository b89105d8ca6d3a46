// Confirms that a column which the factoring can't tell from earlier ones is implied by them, and
// holds new rows to that relation.
//
// The factoring judges by the columns' lengths, as if each could have been rounded by itself. But
// products are exact, and move only with their fields. A Unix time's square is so long that the
// tolerance could pass off a whole parabola as rounding, though no rounding of the times would.

part of least_squares

// A column that isn't empty, but is implied.
type Dependence {
  column: Size,
  exponent: Int,
  fields: List<Text>,
  // How it's made from the kept columns before it.
  weights: List<Precise>,
  // Its part along each of their directions, and the length of what's left.
  along: List<F64>,
  rest: F64,
  // How far rounding could leave the whole column off, which grows with the number of rows.
  slack: F64,
  // None of the matrix's own rows is off by more than this.
  worst_row: F64,
}

// Returns how the next column is made from those in `columns`, which the basis has to match.
fn Dependence.new(
  projection: Projection,
  fields: [Text],
  exponent: Int,
  basis: Basis,
  matrix: Matrix,
  columns: [Decision],
) -> Dependence fails NearlyImplied {
  column = columns.size
  var weights = projection.combination.weights.map(high => Precise { high })
  lesser = basis.lesser_slack(projection, fields)
  slack = lesser else projection.combination.slack
  if lesser is not none {
    left = refine(edit weights, basis, matrix, columns, slack, row => {
      scaled_entry(matrix.row(row), column, exponent)
    })

    if left > slack { fail NearlyImplied { column } }
  }

  var rest = length_of(projection.rest), worst_row = slack
  if lesser is not none or slack > allowances.harmless_slack {
    misfit =
      Misfit(weights, matrix, columns, row => { scaled_entry(matrix.row(row), column, exponent) })

    rest = misfit.length
    worst_row = misfit.largest
  }

  // Where columns nearly cancel, the whole tolerance could excuse a 0 in place of a 1, so a new row
  // gets little more than floats and the matrix's own rows need.
  arithmetic = slack / allowances.factoring_tolerance * allowances.factoring_error
  needed = rest + arithmetic + allowances.new_row_share * projection.length
  Dependence {
    column,
    exponent,
    fields,
    weights,
    along: projection.along,
    rest,
    slack: min(slack, needed),
    worst_row,
  }
}

// A row's part of the slack goes by its leverage. It counts once for rounding in the row, and once
// for rounding in the weights.
fn Dependence.holds_in(self, row: [Entry], leverage: F64, columns: [Decision]) -> Bool {
  off = scaled_entry(row, @column, @exponent).minus(combine(@weights, columns[..@column], row))
  off.abs() <= 2.0 * (@worst_row + leverage.sqrt() * @slack)
}

// Returns how far rounding in the fields could leave a column from its combination, if products
// make the combination's own slack far larger than that.
fn Basis.lesser_slack(self, projection: Projection, fields: [Text]) -> F64? {
  var products = if fields.size > 1 { projection.length } else { 0.0 }
  for k, weight in projection.combination.weights {
    if @fields[k].size > 1 { products += weight.abs() * @lengths[k] }
  }

  if products == 0.0 { return none }
  sensitivity = @sensitivity(projection.along, projection.combination.weights, fields, _ => 1.0)
  if products <= allowances.most_overstatement * sensitivity { return none }

  // The second part is for two changes at once, which also covers the rounding in 32-digit sums.
  allowances.factoring_tolerance * (sensitivity + projection.combination.slack)
}

// How far a column would move from its combination, if each field changed by `share_of` itself. A
// column changes by that share once for each time that the field is in it.
fn Basis.sensitivity(
  self,
  along: [F64],
  weights: [F64],
  fields: [Text],
  share_of: fn(Str) -> F64,
) -> F64 {
  var changes = Map<Text, List<F64>>()
  for field in fields {
    edit change = changes.get_or_insert_by(field, () => List.filled(along.size, 0.0))
    add_multiple(edit change, -1.0, along)
  }

  for k, weight in weights {
    for field in @fields[k] {
      edit change = changes.get_or_insert_by(field, () => List.filled(along.size, 0.0))
      add_multiple(edit change[..k + 1], weight, @triangle[k])
    }
  }

  changes.map((field, change) => share_of(field) * length_of(change)).sum()
}
