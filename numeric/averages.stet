// Averages rows over all the records, and finds the fitted outcome for such an average.

part of least_squares

// Some rows, in which one field has its first category, and their average.
pub type Average {
  rows: Matrix,
  // For each column, how far its entries move when the field has its next category.
  steps: List<Size>,
  entries: List<Entry>,
}

// The average with the field's category at this place, less the average with it at another.
pub data Contrast { place: Size, less: Size? = none }

// `unit_error` is the value's standard error, if the outcomes' noise had a standard deviation of 1.
pub data Measure { value: F64, unit_error: F64 }

// A figure is too large or too small for a float.
pub data OutOfRange {}

pub fn Average.new(take rows: Matrix, take steps: List<Size>) -> Average fails OutOfRange {
  // Entries are scaled as they're added, so that no sum overflows.
  exponents = column_exponents(rows)
  var totals = List.filled(rows.width, Precise {})
  for entry in rows.entries {
    exponent = exponents[entry.column] else continue
    totals[entry.column].add(entry.scaled(exponent))
    totals[entry.column] = totals[entry.column].normalized()
  }

  var entries = List<Entry>()
  for column, total in totals {
    exponent = exponents[column] else continue
    mean = total.over(F64(rows.height()))
    value = mean.high.ldexp(exponent)
    if mean.high != 0.0 and value.abs() < F64.smallest_normal() { fail OutOfRange {} }
    entries.push(Entry { column, value, remainder: mean.low.ldexp(exponent) })
  }

  Average { rows, steps, entries }
}

// Returns the contrast for one of the rows, or for their average. A difference leaves out the
// entries that don't move, so that it has none of their rounding.
fn Average.contrasted(self, row: [Entry], contrast: Contrast) -> List<Entry> {
  var entries = List<Entry>()
  for entry in row {
    step = @steps[entry.column]
    if step == 0 and contrast.less is not none { continue }

    entries.push(Entry { ..entry, column: entry.column + step * contrast.place })
    if contrast.less is some(place) {
      column = entry.column + step * place
      entries.push(Entry { column, value: -entry.value, remainder: -entry.remainder })
    }
  }

  entries
}

// Returns none for each contrast whose value would depend on which columns were left out.
pub fn Solution.measure(self, average: Average, contrasts: [Contrast]) -> List<Measure?>
    fails OutOfRange {
  contrasts.map(contrast => {
    row = average.contrasted(average.entries, contrast)
    measure = Measure { value: @value_at(row), unit_error: @unit_error_at(row) }
    if @broken_column(row, measure.unit_error.powi(2)) is none { some(measure) } else { none }
  })
}

// The root of leverage_at(row), even where that's too large or small for a float.
fn Solution.unit_error_at(self, row: [Entry]) -> F64 fails OutOfRange {
  coordinates = @coordinates(row)
  exponent = (coordinates.map(x => x.abs()).max() else 0.0).frexp().1
  length = length_of(coordinates.map(x => x.ldexp(-exponent))).ldexp(exponent)
  if not length.is_finite() { fail OutOfRange {} }
  length
}
