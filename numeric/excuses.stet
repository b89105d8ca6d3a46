// Decides whether rounding excuses leaving out a column that isn't implied exactly.
//
// The factoring allows each column a share of its length, but whole numbers weren't rounded at all.

part of least_squares

// The share of its values that a rounded field may be off by. It's more than the tolerance, which a
// copy and its original would have between them, since here the original may have none.
const field_tolerance = most_overstatement * tolerance

// Returns the columns that were left out on the tolerance's word. Empty ones weren't, and nor were
// any that came after as many kept columns as rows.
pub fn Solution.doubtful_columns(self, matrix: Matrix) -> List<Size> {
  doubtful = @dependences.filter(each => each.weights.size < matrix.height())
  doubtful.map(each => each.column)
}

// Returns whether each column is implied, or has a part that floats can see in one that is.
pub fn Solution.related_columns(self) -> List<Bool> {
  var has_part = List.filled(@rank(), false)
  for dependence in @dependences {
    lengths = dependence.lengths(@basis)
    least = tolerance * lengths.sum()
    for k, length in lengths {
      if length > least { has_part[k] = true }
    }
  }

  @columns.map(column => if column is :kept(k, _) { has_part[k] } else { column is :implied })
}

// Whether rounding accounts for what a doubtful column misses by. `rounded` has the fields that may
// have been rounded, each with the share of its size that it's seen to be off by, or else 0.
pub fn Solution.has_excuse(self, column: Size, matrix: Matrix, rounded: Map<Text, F64>) -> Bool {
  dependence = @dependences.first_where(each => each.column == column) else panic("it's doubtful")
  rough = dependence.weights.map(weight => weight.value())
  lengths = length_of(dependence.along) + @basis.combined_length(rough)
  at_most = dependence.rest + 4.0 * F64.epsilon() * lengths
  if at_most <= @rounding_in(dependence, rough, rounded) { return true }

  // The factoring's own error may be most of the miss, and of a rounded field's weight too.
  var weights = copy dependence.weights
  left = refine(edit weights, @basis, matrix, @columns[..column], 0.0, row => {
    scaled_entry(matrix.row(row), column, dependence.exponent)
  })

  miss = left + F64.epsilon().powi(2) * lengths
  miss <= @rounding_in(dependence, weights.map(weight => weight.value()), rounded)
}

// How far rounding in the fields could leave a column from its combination by these weights.
fn Solution.rounding_in(
  self,
  dependence: Dependence,
  weights: [F64],
  rounded: Map<Text, F64>,
) -> F64 {
  @basis.sensitivity(dependence.along, weights, dependence.fields, field => {
    rounded.get(field).map(seen => max(seen, field_tolerance)) else 0.0
  })
}
