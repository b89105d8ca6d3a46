// Householder reflections, and the QR factoring that reduces a tall matrix to a small triangle.

import math

// Rows are folded in this many at a time, so that the column being worked on stays in the cache.
const block_rows = 256

// Callers scale each column so that its largest entry is near 1. Beside that, a tail whose squares
// add up to less than this is nothing, and reflecting it would divide by an underflowed length.
const negligible_square = 1e-200

// An orthogonal map of vectors that are split into a first entry, the head, and a tail.
pub type Reflection { strength: F64, direction: List<F64> }

// Returns the reflection that turns this vector's tail to zeros, and sets head to what it becomes.
pub fn Reflection.clearing(edit head: F64, take tail: List<F64>) -> Reflection {
  tail_square = math.dot(tail, tail)
  if tail_square < negligible_square { return Reflection { strength: 0.0, direction: [] } }

  // The sign is opposite to the head's, so that `gap` loses no digits.
  new_head = -(head * head + tail_square).sqrt().copysign(head)
  gap = head - new_head
  head = new_head

  var direction = take tail
  for edit x in direction { x /= gap }
  Reflection { strength: -gap / new_head, direction }
}

// The tail may be longer than the one that the reflection was made from. The rest is left alone.
pub simd fn Reflection.apply(self, edit head: F64, edit tail: [F64]) {
  require tail.size >= @direction.size

  amount = @strength * (head + math.dot(@direction, tail[..@direction.size]))
  head -= amount
  add_multiple(edit tail[..@direction.size], -amount, @direction)
}

pub inline fn add_multiple(edit total: [F64], factor: F64, xs: [F64]) {
  require total.size == xs.size

  for i in 0..xs.size { total[i] += factor * xs[i] }
}

// An upper triangular matrix, by columns. Column j has j + 1 entries.
pub type Triangle = List<List<F64>>

// Returns the R of a matrix's QR factoring. Its columns have the same lengths and angles as the
// matrix's own, which is all that least squares depends on. `block(start, end)` has to return the
// matrix's columns, cut to those rows, so the whole matrix is never in memory.
pub fn reduce(rows: Size, width: Size, block: fn(Size, Size) -> List<List<F64>>) -> Triangle {
  // Merging two triangles costs as much as folding in width / 3 rows, so a run is well over that.
  run_rows = max(4 * block_rows, (4 * width).round_up(block_rows))

  // Runs are merged in pairs of equal size, as the digits of a binary counter carry. Folding every
  // row into one triangle would let rounding error grow with the rows, until it hid real columns.
  var pending = List<Triangle>()
  for run in 0..rows.ceil_div(run_rows) {
    var triangle = zero_triangle(width)
    for start in run * run_rows..min((run + 1) * run_rows, rows) by block_rows {
      fold_in(edit triangle, block(start, min(start + block_rows, rows)))
    }

    for _ in 0..u64(run + 1).trailing_zeros() {
      fold_in(edit triangle, pending.pop() else panic("each carry has a triangle waiting"))
    }

    pending.push(triangle)
  }

  var whole = pending.pop() else zero_triangle(width)
  for triangle in take pending { fold_in(edit whole, triangle) }
  whole
}

fn zero_triangle(width: Size) -> Triangle { List.filled_by(width, j => List.filled(j + 1, 0.0)) }

// Adds rows to those that the triangle stands for. They're given by columns, and no column may be
// shorter than the one before it, so they can be a block or another triangle.
fn fold_in(edit triangle: Triangle, take columns: List<List<F64>>) {
  require columns.size == triangle.size

  var reflections = List<Reflection>()
  for j, column in take columns {
    var tail = take column
    edit top = triangle[j]
    for k, reflection in reflections { reflection.apply(edit top[k], edit tail) }
    reflections.push(Reflection.clearing(edit top[j], tail))
  }
}

// Returns the x for which triangle * x equals the target.
pub fn back_substitute(triangle: [List<F64>], target: [F64]) -> List<F64> {
  require target.size == triangle.size

  var x = copy target
  for j, column in reverse triangle {
    x[j] /= column[j]
    factor = -x[j]
    add_multiple(edit x[..j], factor, column[..j])
  }

  x
}

// Returns the x for which the triangle's transpose times x equals the target.
pub fn forward_substitute(triangle: [List<F64>], target: [F64]) -> List<F64> {
  require target.size == triangle.size

  var x = copy target
  for j, column in triangle { x[j] = (x[j] - math.dot(column[..j], x[..j])) / column[j] }
  x
}
