// Holm's adjustment, which limits the chance that any of several tests finds an effect falsely.

// Returns each p-value adjusted among those that are there, in the same order.
pub fn adjust(p_values: [F64?]) -> List<F64?> {
  claim result.size == p_values.size
  claim every index, p_value in p_values { (result[index] is none) == (p_value is none) }

  var order =
    List.filled_by(p_values.size, index => index).filter(index => { p_values[index] is not none })

  order.sort_by(index => p_values[index] else 1.0)
  var adjusted = copy p_values, largest = 0.0
  for rank, index in order {
    p = p_values[index] else panic("only those that are there were put in order")
    largest = max(largest, min(F64(order.size - rank) * p, 1.0))
    adjusted[index] = largest
  }

  adjusted
}
