import big { Integer }
import /tests/exact { ExactFit, Vector }

// Each of a row's entries is the product of some numbers.
fn independent_products(rows: [List<List<F64>>]) -> List<Bool> {
  independent_columns(rows[0].size, rows.size, index => {
    List.filled_by(rows[index].size, column => {
      var value: Residue = 1
      for x in rows[index][column] { value = times(value, residue_of(x)) }
      Cell { column, value }
    })
  })
}

test "the independent columns are those that big integers find" (seed: u32) {
  var rng = random.new(seed)
  (width, height) = (1 + rng.below(10), 1 + rng.below(12))
  scale = [1, 1 << 50][rng.below(2)]
  columns = List.filled_by(width, _ => {
    List.filled_by(height, _ => if rng.below(2) == 0 { 0 } else { scale * (rng.below(3) - 1) + 1 })
  })

  var kept = List<Vector>(), expected = List<Bool>()
  for column in columns {
    values = column.map(x => Integer.from_int(x))
    expected.push(ExactFit(kept, values).squares() > 0.0)
    if expected[expected.size - 1] { kept.push(values) }
  }

  rows = List.filled_by(height, at => columns.map(column => [F64(column[at])].list()))
  expect independent_products(rows) == expected
}

test "a fourth power is told from lower ones, though they match it to 60 digits" {
  rows = List.filled_by(6, at => {
    t = 9e15 + F64(at % 5)
    List.filled_by(6, power => List.filled(power, t))
  })

  // At five different times, the fifth power is implied.
  expect independent_products(rows) == [true, true, true, true, true, false]
}

test "floats of any size and sign count as just what they are" {
  unit = F64(1).ldexp(each(-1074, -3, 0, 1020))
  rows: List<List<List<F64>>> = [1.0, -3.0, 7.0].map(x => [[x], [x * unit], [x.abs() * unit]])
  expect independent_products(rows) == [true, false, true]

  // As floats, 0.3 isn't three times 0.1.
  expect independent_products([[[1.0], [0.1]], [[3.0], [0.3]]]) == [true, true]
}
