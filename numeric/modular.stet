// Finds which columns earlier ones imply exactly, by arithmetic modulo a prime, which never rounds.
//
// An exact relation holds modulo any prime. A false one holds only if the prime divides its miss,
// which is a chance of about 1 in 3e18.

import random

// It's the first prime after pi's first 19 digits, so it's unlike any number that data would make.
const prime: u64 = 3141592653589793239

// The prime's inverse, modulo 2^64.
const inverse_of_prime: u64 = 2579457491976174055

pub type Residue = u64

// If b is larger the difference wraps, and adding the prime wraps it back to the smaller number.
inline fn minus(a: Residue, b: Residue) -> Residue { min(a -% b, a -% b +% prime) }

inline fn plus(a: Residue, b: Residue) -> Residue { minus(a, prime - b) }

// Montgomery's product, which is a * b / 2^64. Scaling a whole column changes no relation's
// columns, so nothing has to undo that factor.
pub inline fn times(a: Residue, b: Residue) -> Residue {
  minus(a.mul_high(b), (a *% b *% inverse_of_prime).mul_high(prime))
}

// By Fermat's little theorem, this is the power prime - 2.
fn reciprocal(x: Residue) -> Residue {
  var power = x
  for bit in reverse 0..(prime - 2).bit_width() - 1 {
    power = times(power, power)
    if ((prime - 2) >> bit) & 1 == 1 { power = times(power, x) }
  }

  power
}

// The exponents that frexp gives a finite float.
const least_exponent = -1073
const greatest_exponent = 1024

const powers_of_two: List<Residue> = doublings(greatest_exponent - least_exponent + 1)

fn doublings(count: Size) -> List<Residue> {
  var powers: List<Residue> = [1]
  for n in 1..count { powers.push(plus(powers[n - 1], powers[n - 1])) }
  powers
}

// Every finite float is a whole multiple of the same tiny power of two, which this leaves out.
pub fn residue_of(x: F64) -> Residue {
  (fraction, exponent) = x.abs().frexp()
  digits = fraction.ldexp(53).to_int() else panic("it's finite")
  size = times(u64(digits), powers_of_two[exponent - least_exponent])
  if x < 0.0 { minus(0, size) } else { size }
}

// A row's entry. Its other columns are 0.
pub data Cell { column: Size, value: Residue }

// In the rows so far, this column and these multiples of the independent ones add up to 0. Those
// are in the order that they were found.
type ExactRelation { column: Size, weights: List<Residue> = [] }

// Returns whether each column is independent of those before it, after one pass over the rows.
pub fn independent_columns(
  width: Size,
  height: Size,
  row_at: fn(Size) -> List<Cell>,
) -> List<Bool> {
  var relations = List.filled_by(width, column => ExactRelation { column }), found = List<Size>()

  // A row that keeps a random blend of the relations keeps them all. It has a weight for each
  // column.
  var rng = random.new(1)
  var blend = List.filled_by(width, _ => Residue(1 + rng.below(Int(prime - 1))))
  for index in 0..height {
    row = row_at(index)
    blend_miss = dot(blend, row)
    if blend_miss == 0 { continue }

    // The first column whose relation breaks is independent, and can make up for the later ones.
    var misses = misses_in(row, relations, found, width)
    first = misses.find_where(miss => miss != 0) else panic("the blend is made of the relations")
    scale = reciprocal(misses.remove(first))
    broken = relations.remove(first)
    for at, miss in misses { relations[at].subtract(times(miss, scale), broken) }

    share = times(blend_miss, scale)
    blend[broken.column] = minus(blend[broken.column], share)
    for k, column in found {
      blend[column] = minus(blend[column], times(share, broken.weights[k]))
    }

    found.push(broken.column)
  }

  var independent = List.filled(width, false)
  for column in found { independent[column] = true }
  independent
}

// Returns what each relation adds up to in this row.
fn misses_in(row: [Cell], relations: [ExactRelation], found: [Size], width: Size) -> List<Residue> {
  var values = List.filled(width, Residue(0)), known = List<Cell>()
  for cell in row { values[cell.column] = cell.value }
  for k, column in found {
    if values[column] != 0 { known.push(Cell { column: k, value: values[column] }) }
  }

  relations.map(relation => plus(values[relation.column], dot(relation.weights, known)))
}

fn dot(weights: [Residue], row: [Cell]) -> Residue {
  var total: Residue = 0
  for cell in row { total = plus(total, times(weights[cell.column], cell.value)) }
  total
}

// Takes away a share of a broken relation, whose column is the next independent one.
fn ExactRelation.subtract(edit self, share: Residue, broken: ExactRelation) {
  if share != 0 {
    for k, weight in broken.weights { @weights[k] = minus(@weights[k], times(share, weight)) }
  }

  @weights.push(minus(0, share))
}
