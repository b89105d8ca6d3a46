import random

fn matrix_of(columns: [List<F64>]) -> Matrix {
  var matrix = Matrix { width: columns.size, row_size: columns.size }
  for row in 0..columns[0].size {
    for column, values in columns { matrix.entries.push(Entry { column, value: values[row] }) }
  }

  matrix
}

// Each column is a field of its own.
fn solved(columns: [List<F64>], outcomes: [F64]) -> Solution {
  solve_by_lengths(matrix_of(columns), outcomes, column => ["{column}"])
}

fn kept(columns: [List<F64>]) -> List<Bool> {
  solution = solved(columns, List.filled(columns[0].size, 1.0))
  List.filled_by(columns.size, column => solution.kept(column) is not none)
}

test "a line is fitted in any units" {
  x_unit = each(1.0, 1e-170, 1e170)
  y_unit = each(1.0, 1e-100, 1e100)
  xs = [0.0, 1.0, 2.0, 3.0].map(x => x * x_unit)
  ys = [1.0, 2.0, 2.0, 5.0].map(y => y * y_unit)
  solution = solved([List.filled(4, 1.0), xs], ys)
  intercept = solution.kept(0)?.coefficient else panic("it's kept")
  slope = solution.kept(1)?.coefficient else panic("it's kept")
  expect (intercept / y_unit).is_near(0.7, 1e-14) and (slope * x_unit / y_unit).is_near(1.2, 1e-14)
  expect (solution.residual_length / y_unit).is_near(F64(1.8).sqrt(), 1e-14)
}

test "the earlier of two proportional columns survives, even if it's far smaller" {
  xs = [0.1, 0.7, -0.3].list()
  expect kept([xs, xs.map(x => x * 3e9), [0.0, 0.0, 0.0], [1.0, 1.0, 1.0]])
    == [true, false, false, true]
}

test "a fit that's exact but for rounding has no residual" {
  xs = [0.1, 0.7, -0.3, 0.9].list()
  solution = solved([List.filled(4, 1.0), xs], xs.map(x => 0.3 * x + 0.7))
  expect solution.residual_length == 0.0
}

test "a duration is implied by its start and end, and close timestamps aren't a constant" {
  rows = each(10, 20_000)
  var rng = random.new(1)
  starts = List.filled_by(rows, _ => 1.8e9 + 60.0 * rng.float())
  durations = List.filled_by(rows, _ => rng.float())
  ends = List.filled_by(rows, i => starts[i] + durations[i])
  other = List.filled_by(rows, _ => rng.float())
  expect kept([List.filled(rows, 1.0), starts, ends, durations, other])
    == [true, true, true, false, true]
}

test "a column that was converted and saved with 15 digits is still implied" {
  var rng = random.new(2)
  meters = List.filled_by(50, _ => 31.0 + rng.float())
  feet = meters.map(x => (x / 0.3048).round_to(12))
  expect kept([meters, feet]) == [true, false]
}

// Finds which columns earlier ones don't imply by fraction-free elimination, which never rounds.
fn exactly_independent(columns: [List<Int>]) -> List<Bool> {
  var pivots = List<(Int, List<Int>)>(), answer = List<Bool>()
  for column in columns {
    var rest = copy column, divisor = 1
    for (at, pivot) in pivots {
      rest = List.filled_by(rest.size, i => (rest[i] * pivot[at] - pivot[i] * rest[at]) / divisor)
      divisor = pivot[at]
    }

    found = rest.find_where(x => x != 0)
    answer.push(found is not none)
    if found is some(at) { pivots.push((at, rest)) }
  }

  answer
}

test "the kept columns are those that exact arithmetic finds" (seed: u32) {
  var rng = random.new(seed), columns = List<List<Int>>()
  rows = 1 + rng.below(8)
  for _ in 0..1 + rng.below(10) {
    if columns.is_empty() or rng.below(3) > 0 {
      columns.push(List.filled_by(rows, _ => rng.below(3) - 1))
    } else {
      a = copy columns[rng.below(columns.size)]
      b = copy columns[rng.below(columns.size)]
      columns.push(List.filled_by(rows, i => a[i] - 2 * b[i]))
    }
  }

  // The units are powers of ten, so the floats are only dependent up to rounding.
  scaled = columns.map(column => {
    unit = F64(10).powi(rng.below(41) - 20)
    column.map(x => F64(x) * unit)
  })

  expect kept(scaled) == exactly_independent(columns)
}
