// Decides whether rounding excuses leaving out a column that isn't implied exactly.
//
// The factoring allows each column a share of its length, but whole numbers weren't rounded at all.
// And where kept columns nearly cancel, that share of them can outweigh a whole later column.

part of least_squares

// Returns the columns that were left out on the tolerance's word. Empty ones weren't, and nor were
// any that came after as many kept columns as rows.
pub fn Solution.doubtful_columns(self, matrix: Matrix) -> List<Size> {
  doubtful = @dependences.filter(each => each.weights.size < matrix.height())
  doubtful.map(each => each.column)
}

// Returns whether each column is implied, or has a part that floats can see in one that is.
pub fn Solution.related_columns(self) -> List<Bool> {
  var has_part = List.filled(@rank(), false)
  for dependence in @dependences {
    lengths = dependence.lengths(@basis)
    least = allowances.factoring_tolerance * lengths.sum()
    for k, length in lengths {
      if length > least { has_part[k] = true }
    }
  }

  @columns.map(column => if column is :kept(k, _) { has_part[k] } else { column is :implied })
}

// Whether rounding accounts for what a doubtful column misses by. `shares` has the share of its
// values that each rounded field may be off by. Other fields are exact.
pub fn Solution.has_excuse(self, column: Size, matrix: Matrix, shares: Map<Text, F64>) -> Bool {
  dependence = @dependences.first_where(each => each.column == column) else panic("it's doubtful")
  rough = dependence.weights.map(weight => weight.value())
  lengths = length_of(dependence.along) + @basis.combined_length(rough)
  at_most = dependence.rest + allowances.factoring_error * lengths
  if at_most <= @rounding_in(dependence, rough, shares)
      and @is_beyond_chance(at_most, dependence, rough, matrix) {
    return true
  }

  // The factoring's own error may be most of the miss, and of a rounded field's weight too.
  var weights = copy dependence.weights
  left = refine(edit weights, @basis, matrix, @columns[..column], 0.0, row => {
    scaled_entry(matrix.row(row), column, dependence.exponent)
  })

  miss = left + F64.epsilon().powi(2) * lengths
  refined = weights.map(weight => weight.value())
  miss <= @rounding_in(dependence, refined, shares)
    and @is_beyond_chance(miss, dependence, refined, matrix)
}

// How far rounding in the fields could leave a column from its combination by these weights.
fn Solution.rounding_in(
  self,
  dependence: Dependence,
  weights: [F64],
  shares: Map<Text, F64>,
) -> F64 {
  @basis.sensitivity(
    dependence.along,
    weights,
    dependence.fields,
    field => shares.get(field) else 0.0,
  )
}

// A copy that's rounded just too coarsely to be implied adds only noise to its original. Rounding
// could turn that noise into anything, so a column that's made from it has to match it closely.
fn Solution.is_beyond_chance(
  self,
  miss: F64,
  dependence: Dependence,
  weights: [F64],
  matrix: Matrix,
) -> Bool {
  count = weights.size
  parts = List.filled_by(count, k => weights[k].abs() * @basis.lengths[k])
  own_parts = List.filled_by(count, k => weights[k].abs() * @basis.own_length(k, count))
  left = miss - allowances.fit_field_share * length_of(dependence.along)
  if left <= excusable(parts, own_parts, allowances.least_own_share) { return true }

  // Records with the same value have the same noise, so only different values make a match less
  // likely. Each one that the columns can't absorb multiplies its chance by the pair's share.
  largest = parts.find_max_by(part => part) else panic("a kept column implies it")
  spare = max(@count_values(largest, matrix) - count - 1, 1)
  pair_share = allowances.coincidence.pow(1.0 / F64(spare))
  left <= excusable(parts, own_parts, min(0.5 * pair_share, allowances.most_own_share))
}

fn excusable(parts: [F64], own_parts: [F64], share: F64) -> F64 {
  math.sum_of_pairs(
    parts,
    own_parts,
    (part, own) => min(allowances.fit_field_share * part, share * own),
  )
}

// The length of the part of a kept column that the others among the first `count` don't explain.
fn Basis.own_length(self, position: Size, count: Size) -> F64 {
  1.0 / length_of(@inverse[position][..count - position])
}

// The number of different values in the kept column at this position.
fn Solution.count_values(self, position: Size, matrix: Matrix) -> Size {
  column = @columns.find_where(each => each is :kept(at, _) and at == position)
    else panic("each position has a column")
  var values = Set<u64>()
  for index in 0..matrix.height() {
    values.add(scaled_entry(matrix.row(index), column, 0).high.bits())
  }

  values.size
}
