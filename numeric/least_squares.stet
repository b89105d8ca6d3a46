// Solves least-squares problems, and leaves out each column that earlier ones seem to imply.
// redundancy.stet has the rule for whether they really do.

part averages, dependences, determinacy, excuses, refinement

import math
import random
import ./allowances
import ./householder { Reflection, Triangle, add_multiple, back_substitute, forward_substitute }
import ./precise { Precise }

// If the value was rounded, `remainder` is what that left out. Only the refinement needs it.
pub data Entry { column: Size, value: F64, remainder: F64 = 0.0 }

// A matrix with the same number of entries in each row, and zeros elsewhere. Entries are finite,
// and a row names a column at most once.
pub data Matrix {
  width: Size,
  row_size: Size,
  entries: List<Entry> = [],
  // Whether column 0 is all ones.
  has_intercept: Bool = false,
}

pub fn Matrix.row(self, index: Size) -> [Entry] { @entries.chunk(index, @row_size) }

fn Matrix.height(self) -> Size { @entries.size / @row_size }

// Earlier columns don't imply this one, but come so near that floats can't fit it beside them.
pub data NearlyImplied { column: Size }

// What became of a column. A kept one is divided by 2^exponent, which is exact, so that no square
// overflows or underflows.
type Decision = kept(position: Size, exponent: Int) | implied | empty

// How a column is made from the kept ones before it, and how far rounding could leave it off.
type Combination { weights: List<F64>, slack: F64 }

// The QR factoring of the scaled columns that have been kept so far, which are counted by position.
type Basis {
  reflections: List<Reflection> = [],
  triangle: Triangle = [],
  lengths: List<F64> = [],
  // The numeric fields that each column is the product of.
  fields: List<List<Text>> = [],
  // The triangle's inverse, by rows. Each row starts at the diagonal.
  inverse: List<List<F64>> = [],
}

// A column's part along each of a basis's orthogonal directions, and the length of what's left.
type Projection { along: List<F64>, rest: List<F64>, length: F64, combination: Combination }

fn length_of(xs: [F64]) -> F64 { math.dot(xs, xs).sqrt() }

fn Basis.project(self, column: [F64]) -> Projection {
  claim result.along.size == @triangle.size and result.combination.weights.size == @triangle.size

  var along = copy column
  for k, reflection in @reflections { reflection.apply(edit along[k], edit along[k + 1..]) }
  rest = along.split_off(@reflections.size)

  // Rounding grows with the columns that are combined, and not only with their result. A duration
  // is implied by its start and end, though it may be a billion times smaller than they are.
  weights = back_substitute(@triangle, along)
  length = length_of(column)
  slack = allowances.factoring_tolerance * (length + @combined_length(weights))
  Projection { along, rest, length, combination: Combination { weights, slack } }
}

fn Basis.combined_length(self, weights: [F64]) -> F64 {
  math.sum_of_pairs(weights, @lengths[..weights.size], (weight, length) => weight.abs() * length)
}

// Estimates the share by which rounding could have changed a figure that comes from the triangle,
// such as a leverage. It grows as the kept columns come closer to implying each other.
fn Basis.rounding(self) -> F64 {
  // Each ratio is of a column's length to that of the part which the others don't explain. Against
  // exact arithmetic, leverages were off by up to 7 epsilons times the largest.
  ratios = List.filled_by(@lengths.size, k => @lengths[k] * length_of(@inverse[k]))
  allowances.factoring_tolerance + 8.0 * F64.epsilon() * (ratios.max() else 0.0)
}

// It takes at least one column to imply one that isn't empty.
fn Projection.is_implied(self) -> Bool {
  @along.size > 0 and length_of(@rest) <= @combination.slack
}

fn Basis.add(edit self, projection: Projection, take fields: List<Text>) {
  var diagonal = projection.rest[0]
  @reflections.push(Reflection.clearing(edit diagonal, projection.rest[1..]))
  @triangle.push(projection.along + [diagonal])
  @lengths.push(projection.length)
  @fields.push(fields)
  for k, weight in projection.combination.weights { @inverse[k].push(-weight / diagonal) }
  @inverse.push([1.0 / diagonal])
}

// How the kept columns make up the scaled outcomes.
type Fit {
  weights: List<Precise>,
  // The outcomes' part along each of the basis's directions.
  effects: List<F64>,
  // The length of the outcomes, less their mean if there's an intercept.
  variation: F64,
}

// The projection is of the outcomes less `center`, which is 0 unless there's an intercept.
fn Fit.new(projection: Projection, center: F64, has_intercept: Bool) -> Fit {
  var weights = projection.combination.weights.map(high => Precise { high })
  var variation = projection.length
  if has_intercept {
    // The intercept's ones were scaled to halves.
    weights[0] = weights[0].plus(2.0 * center)
    variation = length_of(projection.along[1..] + projection.rest)
  }

  Fit { weights, effects: projection.along, variation }
}

pub type Solution {
  columns: List<Decision>,
  basis: Basis,
  dependences: List<Dependence>,
  fit: Fit,
  outcome_exponent: Int,
  // The length of the residuals. It's exactly 0 if they're negligible, and could be only rounding.
  pub readonly residual_length: F64,
  pub readonly residual_df: Size,
  // The share by which rounding could have changed a leverage.
  pub readonly rounding: F64,
}
  claim are_accounted_for(@columns, @dependences)

// Whether the implied columns are those with a dependence, and each is made from just the kept
// columns before it. So a later column never displaces an earlier one.
spec fn are_accounted_for(columns: [Decision], dependences: [Dependence]) -> Bool {
  every dependence in dependences {
    dependence.column < columns.size
      and columns[dependence.column] is :implied
      and dependence.weights.size == columns[..dependence.column].count(each => each is :kept(_, _))
  }
    and every index, column in columns {
      if column is :implied {
        any dependence in dependences { dependence.column == index }
      }
    }
}

// Whether each of the matrix's columns was kept.
pub spec fn Solution.survivors(self) -> [Bool] { @columns.map(column => column is :kept(_, _)) }

// Finds the coefficients that bring the matrix's rows closest to the outcomes. `fields_of` names
// the numeric fields that a column is the product of, with a square's field twice. Its choice
// of columns isn't final, so call it through redundancy.stet's Proposal.
pub fn solve_by_lengths(
  matrix: Matrix,
  outcomes: [F64],
  fields_of: pure fn(Size) -> List<Text>,
) -> Solution fails NearlyImplied {
  require matrix.entries.size == outcomes.size * matrix.row_size
  claim if succeeds { result.survivors().size == matrix.width }
  claim if succeeds {
    result.residual_df == outcomes.size - result.survivors().count(is_kept => is_kept)
  }

  // A column that isn't all zeros is left out only as implied, and if one before it was kept.
  claim if succeeds {
    every entry in matrix.entries {
      if entry.value.abs() > 0.0 {
        entry.column < matrix.width
          and result.columns[entry.column] is not :empty
          and any earlier in 0..=entry.column { result.survivors()[earlier] }
      }
    }
  }

  exponents = column_exponents(matrix)
  outcome_exponent = (outcomes.map(y => y.abs()).max() else 0.0).frexp().1
  scaled = outcomes.map(y => y.ldexp(-outcome_exponent))

  // Taking out the mean keeps the factoring's error a share of the outcomes' variation.
  center = if matrix.has_intercept { mean_of(scaled) } else { 0.0 }
  reduced = scale_and_reduce(matrix, exponents, scaled.map(y => y - center))

  var columns = List<Decision>(), basis = Basis {}, dependences = List<Dependence>(), slot = 0
  for column, column_exponent in exponents {
    invariant columns.size == column
    invariant basis.lengths.size == columns.count(each => each is :kept(_, _))
    invariant basis.triangle.size == basis.lengths.size
    invariant are_accounted_for(columns, dependences)
    invariant every done, decided in columns { (decided is :empty) == (exponents[done] is none) }
    invariant basis.lengths.size == 0
      or any earlier in 0..column { columns[earlier] is :kept(_, _) }
    invariant every done in 0..column {
      outcomes.is_empty()
        or exponents[done] is none
        or any earlier in 0..=done { columns[earlier] is :kept(_, _) }
    }

    exponent = column_exponent else {
      columns.push(:empty)
      continue
    }

    projection = basis.project(reduced[slot])
    fields = fields_of(column)
    slot += 1

    // As many kept columns as rows imply every other column, whatever rounding has left of it.
    if basis.lengths.size == outcomes.size or projection.is_implied() {
      dependences.push(Dependence(projection, fields, exponent, basis, matrix, columns))
      columns.push(:implied)
    } else {
      columns.push(:kept(basis.lengths.size, exponent))
      basis.add(projection, fields)
    }
  }

  var fit = Fit(basis.project(reduced[slot]), center, matrix.has_intercept)
  misfit = fit.refine(basis, matrix, columns, scaled)
  residual_df = outcomes.size - basis.lengths.size
  residual_length = if residual_df == 0 { 0.0 } else { misfit.ldexp(outcome_exponent) }
  rounding = basis.rounding()
  Solution {
    columns,
    basis,
    dependences,
    fit,
    outcome_exponent,
    residual_length,
    residual_df,
    rounding,
  }
}

// Measuring from the first number makes the mean of equal numbers exact.
fn mean_of(xs: [F64]) -> F64 { xs[0] + math.sum_of(xs, x => x - xs[0]) / F64(xs.size) }

// Returns the power of two that's just above each column's entries, or none if they're all zero.
fn column_exponents(matrix: Matrix) -> List<Int?> {
  claim result.size == matrix.width
  claim every entry in matrix.entries {
    entry.column < matrix.width
      and (not (entry.value.abs() > 0.0) or result[entry.column] is not none)
  }

  var largest = List.filled(matrix.width, 0.0)
  for index, entry in matrix.entries {
    invariant every done in matrix.entries[..index] {
      done.column < matrix.width and (not (done.value.abs() > 0.0) or largest[done.column] > 0.0)
    }

    if entry.value.abs() > largest[entry.column] { largest[entry.column] = entry.value.abs() }
  }

  largest.map(x => if x > 0.0 { some(x.frexp().1) } else { none })
}

// Returns the triangle for the scaled columns that aren't empty, and then the outcomes. Most
// columns of an interaction can be empty, and this way they cost next to nothing.
fn scale_and_reduce(matrix: Matrix, exponents: [Int?], scaled_outcomes: [F64]) -> Triangle {
  var slots = List<Size>(), occupied = 0
  for exponent in exponents {
    slots.push(occupied)
    if exponent is not none { occupied += 1 }
  }

  householder.reduce(scaled_outcomes.size, occupied + 1, (start, end) => {
    var block = List.filled(occupied, List.filled(end - start, 0.0))
    for row in start..end {
      for entry in matrix.row(row) {
        exponent = exponents[entry.column] else continue
        block[slots[entry.column]][row - start] = entry.value.ldexp(-exponent)
      }
    }

    block.push(scaled_outcomes[start..end])
    block
  })
}

// The number of columns that were kept.
pub fn Solution.rank(self) -> Size { @basis.lengths.size }

pub fn Solution.is_kept(self, column: Size) -> Bool { @columns[column] is :kept(_, _) }

// The residuals' sum of squares, as a share of the outcomes' own about any intercept.
pub fn Solution.unexplained_share(self) -> F64 {
  (@residual_length.ldexp(-@outcome_exponent) / @fit.variation).powi(2)
}

pub data KeptColumn {
  // This is none if it's too large or too small for a float.
  coefficient: F64?,
  // The coefficient's standard error, if the outcomes' noise had a standard deviation of 1.
  unit_error: F64,
  // Its square is the sum of squares that this column explains, beyond the columns before it.
  effect: F64,
}

// Returns none if the column was left out.
pub fn Solution.kept(self, column: Size) -> KeptColumn? {
  claim (result is not none) == @survivors()[column]

  :kept(position, exponent) = @columns[column] else return none
  weight = @fit.weights[position].value()
  coefficient = weight.ldexp(@outcome_exponent - exponent)
  fits = weight == 0.0 or F64.smallest_normal() <= coefficient.abs() <= F64.max_value()
  KeptColumn {
    coefficient: if fits { coefficient } else { none },
    unit_error: length_of(@basis.inverse[position]).ldexp(-exponent),
    effect: @fit.effects[position].ldexp(@outcome_exponent),
  }
}

// Returns the fitted outcome for a row, which needn't be one of the matrix's.
pub fn Solution.value_at(self, row: [Entry]) -> F64 {
  combine(@fit.weights, @columns, row).value().ldexp(@outcome_exponent)
}

// Returns value_at(row), and the outcome less that value as it was before it was rounded.
pub fn Solution.value_and_residual(self, row: [Entry], outcome: F64) -> (F64, F64) {
  value = combine(@fit.weights, @columns, row)
  residual = 0.0 - value.plus(-outcome.ldexp(-@outcome_exponent)).value()
  (value.value().ldexp(@outcome_exponent), residual.ldexp(@outcome_exponent))
}

// Returns the variance of value_at(row), as a multiple of the noise's.
pub fn Solution.leverage_at(self, row: [Entry]) -> F64 {
  coordinates = @coordinates(row)
  math.dot(coordinates, coordinates)
}

// Like leverage_at, for one of the matrix's own rows. It's exactly 1 if only rounding could tell it
// from 1, and then the fit would pass through that row whatever its outcome was.
pub fn Solution.own_leverage(self, row: [Entry]) -> F64 {
  leverage = @leverage_at(row)
  if leverage >= 0.5 and 1.0 - leverage <= @rounding { 1.0 } else { leverage }
}

// Returns a column that was left out, and in which this row isn't what its other columns imply.
// The matrix says nothing about such a row: its value would depend on which column was left out.
pub fn Solution.broken_column(self, row: [Entry], leverage: F64) -> Size? {
  claim if result is some(column) { column < @survivors().size and not @survivors()[column] }

  for entry in row {
    if @columns[entry.column] is :empty and entry.value != 0.0 { return entry.column }
  }

  for dependence in @dependences {
    if not dependence.holds_in(row, leverage, @columns) { return dependence.column }
  }

  none
}

// Returns the row times the triangle's inverse. A row has few entries, so this adds up a few of the
// inverse's rows, where solving the triangle would visit all of it.
simd fn Solution.coordinates(self, row: [Entry]) -> List<F64> {
  var coordinates = List.filled(@basis.inverse.size, 0.0)
  for entry in row {
    :kept(position, exponent) = @columns[entry.column] else continue
    value = entry.value.ldexp(-exponent)
    add_multiple(edit coordinates[position..], value, @basis.inverse[position])
  }

  coordinates
}
