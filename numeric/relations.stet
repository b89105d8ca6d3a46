// Confirms that a column which the factoring can't tell from earlier ones is implied by them.
//
// The factoring judges by the columns' lengths, as if each could have been rounded by itself. But
// products are exact, and move only with their fields. A Unix time's square is so long that the
// tolerance could pass off a whole parabola as rounding, though no rounding of the times would.

part of least_squares

// Products' lengths are trusted until they overstate what rounding could do by this factor.
const most_overstatement = 10.0

// Returns how the next column is made from those in `columns`, which the basis has to match.
fn Dependence.new(
  projection: Projection,
  fields: [Text],
  exponent: Int,
  basis: Basis,
  matrix: Matrix,
  columns: [Column],
) -> Dependence fails NearlyImplied {
  column = columns.size
  if basis.lesser_slack(projection, fields) is some(slack) {
    var weights = projection.combination.weights.map(high => Precise { high })
    rest = refine(edit weights, basis, matrix, columns, slack, row => {
      scaled_entry(matrix.row(row), column, exponent)
    })

    if rest > slack { fail NearlyImplied { column } }
  }

  Dependence { column, exponent, combination: projection.relation() }
}

// Returns how far rounding in the fields could leave a column from its combination, if products
// make the combination's own slack far larger than that.
fn Basis.lesser_slack(self, projection: Projection, fields: [Text]) -> F64? {
  var products = if fields.size > 1 { projection.length } else { 0.0 }
  for k, weight in projection.combination.weights {
    if @fields[k].size > 1 { products += weight.abs() * @lengths[k] }
  }

  if products == 0.0 { return none }
  sensitivity = @sensitivity(projection, fields)
  if products <= most_overstatement * sensitivity { return none }

  // The second part is for two changes at once, which also covers the rounding in 32-digit sums.
  tolerance * (sensitivity + projection.combination.slack)
}

// How far the fields could move a column from its combination, for each share that they change by.
// A column changes by that share once for each time that the field is in it.
fn Basis.sensitivity(self, projection: Projection, fields: [Text]) -> F64 {
  var changes = Map<Text, List<F64>>()
  for field in fields {
    edit change = changes.get_or_insert_by(field, () => List.filled(@triangle.size, 0.0))
    add_multiple(edit change, -1.0, projection.along)
  }

  for k, weight in projection.combination.weights {
    for field in @fields[k] {
      edit change = changes.get_or_insert_by(field, () => List.filled(@triangle.size, 0.0))
      add_multiple(edit change[..k + 1], weight, @triangle[k])
    }
  }

  changes.map((_, change) => length_of(change)).sum()
}
