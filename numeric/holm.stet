// Holm's adjustment, which limits the chance that any of several tests finds an effect falsely.

// Returns each p-value adjusted among those that are there, in the same order.
pub fn adjust(p_values: [F64?]) -> List<F64?> {
  var present = List<(F64, Size)>()
  for index, p_value in p_values {
    if p_value is some(p) { present.push((p, index)) }
  }

  var adjusted = List<F64?>.filled(p_values.size, none), largest = 0.0
  for rank, (p, index) in present.sorted_by(((p, _)) => p) {
    largest = max(largest, min(F64(present.size - rank) * p, 1.0))
    adjusted[index] = largest
  }

  adjusted
}
