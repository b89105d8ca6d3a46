// Least squares in integers of any size, which never rounds until it reports a figure. It's the
// reference for data on which any version in floats would lose its digits.

import big { Integer }
import linfit { Row }

pub type Vector = List<Integer>

// Returns the column that a label such as "x:g[north]" describes. Numbers have to be whole.
pub fn column_of(records: [Row], label: Str) -> Vector {
  records.map(record => {
    var product = Integer.from_int(1)
    for part in label.split(':') { product = product.mul(factor_of(record, part)) }
    product
  })
}

fn factor_of(record: Row, part: Str) -> Integer {
  if part == "(intercept)" { return Integer.from_int(1) }

  (field, _) = part.cut('[')
  match record.values[field] {
    :number(x) => Integer.from_float(x) else panic("the number is finite")
    :category(category) => Integer.from_int(Int(part == "{field}[{category}]"))
    :missing => panic("the record is complete")
  }
}

pub fn indicator(size: Size, at: Size) -> Vector {
  List.filled_by(size, i => Integer.from_int(Int(i == at)))
}

fn dot(a: [Integer], b: [Integer]) -> Integer {
  var total = Integer.from_int(0)
  for i, x in a { total = total.add(x.mul(b[i])) }
  total
}

fn quotient(a: Integer, b: Integer) -> F64 { a.divide_to_float(b) else panic("it fits a float") }

pub fn exact_length(vector: [Integer]) -> F64 {
  quotient(dot(vector, vector), Integer.from_int(1)).sqrt()
}

pub data ExactFit { weights: List<F64>, residuals: List<F64> }

pub fn ExactFit.squares(self) -> F64 { @residuals.sum(residual => residual * residual) }

// Solves the normal equations by fraction-free elimination. The columns have to be independent.
pub fn ExactFit.new(columns: [Vector], target: Vector) -> ExactFit {
  var equations = columns.map(a => columns.map(b => dot(a, b)) + [dot(a, target)])
  var divisor = Integer.from_int(1)
  for k in 0..columns.size {
    pivot = copy equations[k]
    for i in 0..columns.size {
      if i == k { continue }
      equations[i] = List.filled_by(pivot.size, j => {
        crossed = equations[i][j].mul(pivot[k]).sub(pivot[j].mul(equations[i][k]))
        crossed.div_rounded(divisor, :half_even) else panic("the columns are independent")
      })
    }

    divisor = pivot[k]
  }

  numerators = equations.map(equation => equation[columns.size])
  residuals = List.filled_by(target.size, i => {
    fitted = dot(numerators, columns.map(column => column[i]))
    quotient(target[i].mul(divisor).sub(fitted), divisor)
  })

  ExactFit { weights: numerators.map(numerator => quotient(numerator, divisor)), residuals }
}

// Returns the columns that earlier ones don't imply.
pub fn independent(columns: [Vector]) -> List<Vector> {
  var kept = List<Vector>()
  for column in columns {
    if ExactFit(kept, column).squares() > 0.0 { kept.push(column) }
  }

  kept
}

// The length of the part of a column that the others don't explain.
pub fn own_length(columns: [Vector], index: Size) -> F64 {
  ExactFit(columns[..index] + columns[index + 1..], columns[index]).squares().sqrt()
}

// The share of a figure that floats may lose, which grows as columns come near implying each other.
pub fn allowed_share(columns: [Vector]) -> F64 {
  ratios = List.filled_by(columns.size, k => exact_length(columns[k]) / own_length(columns, k))
  3e-14 + 4e-15 * (ratios.max() else 0.0)
}
