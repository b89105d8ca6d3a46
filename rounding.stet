// Finds which fields may have been rounded, and how far a fit lets each of them be off.

import ./numeric/allowances { accidental_places, coarsest_accidental_place, fit_field_share }
import ./observations { Extent, Observations }
import ./records { Row }

// Returns the fields that may have been rounded, in a record or in a comparison's fixed values.
// Every other field is exact.
pub fn rounded_fields(observations: Observations, fixed: Row = Row([])) -> Set<Text> {
  observations.fields_where((field, numbers) => {
    numbers.any(may_be_rounded)
      or (fixed.values.get(field) is some(:number(x)) and may_be_rounded(x))
  })
}

// Floats hold every whole number up to 2^53, so those are taken as they are.
fn may_be_rounded(x: F64) -> Bool { x != x.round() or x.abs() > F64(1 << 53) }

// The share of its values that a fit lets a rounded field be off by.
pub fn share_in_fit(numbers: [F64]) -> F64 {
  visible = visible_rounding(numbers) else return fit_field_share
  max(visible, fit_field_share)
}

// A difference of larger numbers, such as time / 3600 - start / 3600, is off by its last binary
// place, which shows in the zeros after that. Returns a few such places as a share of the largest
// number, or none if they're so coarse that they must be meant, as halves are.
fn visible_rounding(numbers: [F64]) -> F64? {
  var place = F64.infinity()
  for x in numbers {
    if x != 0.0 { place = min(place, last_place(x)) }
  }

  Extent { largest, range } = Extent.of(numbers)
  is_accidental = place <= coarsest_accidental_place * range
  if is_accidental { accidental_places * place / largest } else { none }
}

// The largest power of two that divides a number.
fn last_place(x: F64) -> F64 {
  (fraction, exponent) = x.frexp()
  F64(1).ldexp(exponent - 53 + (fraction.bits() | (1 << 52)).trailing_zeros())
}
