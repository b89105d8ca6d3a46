// Finds which of a design's columns exact arithmetic would keep, from the records' own numbers.

import ./design { Design }
import ./numeric/least_squares { Matrix }
import ./numeric/modular { Cell, Residue, residue_of }
import ./observations { Observations }

// Returns which of the chosen columns would be kept, if there were no others. The matrix has the
// design's rows, but its products may have lost digits, so they're worked out again.
pub fn kept_columns(
  design: Design,
  matrix: Matrix,
  observations: Observations,
  chosen: [Bool],
) -> List<Bool> {
  // Most columns of an interaction can be empty, so only those with an entry get a place.
  var has_place = List.filled(matrix.width, false), places = List<Size>(), count = 0
  for entry in matrix.entries { has_place[entry.column] = chosen[entry.column] }
  for column in 0..matrix.width {
    places.push(count)
    count += Int(has_place[column])
  }

  factors = matrix.row(0).map(entry => {
    design.numeric_fields(entry.column).map(field => observations.numbers(field))
  })

  independent = modular.independent_columns(count, observations.size, index => {
    var cells = List<Cell>()
    for slot, entry in matrix.row(index) {
      if not has_place[entry.column] { continue }
      cells.push(Cell { column: places[entry.column], value: product(factors[slot], index) })
    }

    cells
  })

  List.filled_by(matrix.width, column => has_place[column] and independent[places[column]])
}

// The product of one record's numbers. Each factor has a field's number in every record.
fn product(factors: [[F64]], index: Size) -> Residue {
  var total: Residue = 1
  for numbers in factors { total = modular.times(total, residue_of(numbers[index])) }
  total
}
