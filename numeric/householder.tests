import random

test "a reflection moves a vector's whole length into its head" {
  var head = 3.0
  reflection = Reflection.clearing(edit head, [4.0, 12.0])
  expect head == -13.0

  var same_head = 3.0, tail = [4.0, 12.0, 7.0]
  reflection.apply(edit same_head, edit tail)
  expect same_head.is_near(-13.0, 1e-14)
  expect tail[0].is_near(0.0, 1e-14) and tail[1].is_near(0.0, 1e-14) and tail[2] == 7.0
}

test "the triangle's columns have the same products as the matrix's" {
  // These sizes end within a block, at its edge, and after one, three and seven runs.
  rows = each(0, 1, 2, 256, 257, 1024, 3000, 7000)
  var rng = random.new(7)
  first = List.filled_by(rows, _ => rng.normal())
  columns: List<List<F64>> = [
    first,
    List.filled(rows, 0.0),
    first.map(x => 3.0 * x),
    List.filled_by(rows, _ => rng.float()),
  ]

  triangle = reduce(rows, 4, (start, end) => columns.map(column => copy column[start..end]))
  for j in 0..4 {
    for i in 0..=j {
      product = math.exact_dot(triangle[i], triangle[j][..i + 1])
      expect product.is_near(math.exact_dot(columns[i], columns[j]), 1e-14 * F64(rows))
    }
  }
}

test "substitution solves a triangular system, and its transpose" {
  triangle: Triangle = [[2.0], [1.0, 4.0], [-1.0, 2.0, 0.5]]
  expect back_substitute(triangle, [1.0, 14.0, 1.5]) == [1.0, 2.0, 3.0]
  expect forward_substitute(triangle, [2.0, 9.0, 4.5]) == [1.0, 2.0, 3.0]
}
