// Corrects the weights that the QR factoring found, until the residuals have all their digits.
//
// The factoring's error is a share of the columns that it combines. Where those nearly cancel, as a
// Unix time and its square do, that can be as large as the residuals themselves.

part of least_squares

// Each pass gains a digit or more, and usually over ten.
const max_passes = 30

// The length of the residuals, the largest one's size, and their product with each kept column.
type Misfit { length: F64, largest: F64, products: List<F64> }

// Improves the weights, and returns the length of the scaled residuals, or 0 if the fit is exact.
fn Fit.refine(
  edit self,
  basis: Basis,
  matrix: Matrix,
  columns: [Decision],
  outcomes: [F64],
) -> F64 {
  lengths = length_of(outcomes) + basis.combined_length(@weights.map(weight => weight.value()))
  slack = allowances.factoring_tolerance * lengths
  negligible = min(slack, allowances.exact_fit_share * @variation)
  refine(edit @weights, basis, matrix, columns, negligible, row => Precise { high: outcomes[row] })
}

// Returns how many columns were kept from `start` on, and the root of the sum of squares that they
// explain beyond the earlier ones. Their effects give that too, but lose the digits that cancel.
pub fn Solution.added_from(self, start: Size, matrix: Matrix) -> (Size, F64) {
  earlier = @columns[..start].count(column => column is :kept(_, _))
  var weights = List.filled(earlier, Precise {})
  later_weights = weights + @fit.weights[earlier..]
  length = refine(edit weights, @basis, matrix, @columns[..start], 0.0, row => {
    combine(later_weights, @columns, matrix.row(row))
  })

  (@rank() - earlier, length.ldexp(@outcome_exponent))
}

// Improves the weights by which the kept columns make up a target, which is given row by row.
// `columns` may be just the first of the basis's, with a weight for each of those that's kept.
// Returns the length of the residuals, or 0 once it's negligible.
fn refine(
  edit weights: [Precise],
  basis: Basis,
  matrix: Matrix,
  columns: [Decision],
  negligible: F64,
  target: fn(Size) -> Precise,
) -> F64 {
  rounding = basis.rounding()
  triangle = basis.triangle[..weights.size]
  var misfit = Misfit(weights, matrix, columns, target), last_move = F64.infinity()
  for _ in 0..max_passes {
    // The part of the residuals that the columns could still explain.
    move = forward_substitute(triangle, misfit.products)
    move_length = length_of(move)
    if not (move_length < last_move) { break }
    last_move = move_length
    for position, step in back_substitute(triangle, move) {
      weights[position] = weights[position].plus(step)
    }

    if misfit.length <= negligible { return 0.0 }

    // A move is off by a share of `rounding`, which is all that the next one would mend. It's at
    // right angles to the residuals that it leaves, so their length needs no pass of its own.
    share = move_length / misfit.length
    if share <= 0.001 and share * rounding <= 1e-12 {
      return misfit.length * (1.0 - share * share).sqrt()
    }

    misfit = Misfit(weights, matrix, columns, target)
  }

  misfit.length
}

simd fn Misfit.new(
  weights: [Precise],
  matrix: Matrix,
  columns: [Decision],
  target: fn(Size) -> Precise,
) -> Misfit {
  var squares = Precise {}, largest = 0.0, products = List.filled(weights.size, Precise {})
  for index in 0..matrix.height() {
    row = matrix.row(index)
    residual = target(index).minus(combine(weights, columns, row))
    squares = squares.plus(residual * residual)
    largest = max(largest, residual.abs())
    for entry in row {
      some(:kept(position, exponent)) = columns.get(entry.column) else continue
      products[position].add(entry.scaled(exponent).times(Precise { high: residual }))
    }
  }

  Misfit {
    length: squares.value().sqrt(),
    largest,
    products: products.map(product => product.value()),
  }
}

// `columns` may be just the first of the matrix's, and then the row's later entries don't count.
inline fn combine(weights: [Precise], columns: [Decision], row: [Entry]) -> Precise {
  var total = Precise {}
  for entry in row {
    some(:kept(position, exponent)) = columns.get(entry.column) else continue
    total.add(weights[position].times(entry.scaled(exponent)))
  }

  total
}

inline fn scaled_entry(row: [Entry], column: Size, exponent: Int) -> Precise {
  entry = row.first_where(each => each.column == column) else return Precise {}
  entry.scaled(exponent)
}

inline fn Entry.scaled(self, exponent: Int) -> Precise {
  Precise { high: @value.ldexp(-exponent), low: @remainder.ldexp(-exponent) }
}
