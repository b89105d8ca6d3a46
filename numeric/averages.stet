// Averages rows over all the records, and finds the fitted outcome for such an average.

part of least_squares

// Some rows, in which one field has its first category, and their average.
pub type Average {
  rows: Matrix,
  // For each column, how far its entries move when the field has its next category.
  steps: List<Size>,
  rounded: Rounded,
  entries: List<Entry>,
  // The average of each of those entries' absolute values.
  sizes: List<Entry>,
}

// For each column, the fields in its product that may have been rounded, with a square's twice.
// They're numbered from 0 up to `count`.
pub data Rounded { count: Size, fields: List<List<Size>> }

// The share of itself that an entry in this column may be off by.
fn Rounded.share(self, column: Size) -> F64 {
  tolerance * F64(@fields[column].size) + precise_tolerance
}

// The average with the field's category at this place, less the average with it at another.
pub data Contrast { place: Size, less: Size? = none }

// `unit_error` is the value's standard error, if the outcomes' noise had a standard deviation of 1.
pub data Measure { value: F64, unit_error: F64 }

// A figure is too large or small for a float, or floats can't tell whether it's determined.
pub type Unmeasurable = out_of_range | unsettled

pub fn Average.new(take rows: Matrix, take steps: List<Size>, take rounded: Rounded) -> Average
    fails Unmeasurable {
  // Entries are scaled as they're added, so that no sum overflows.
  exponents = column_exponents(rows)
  var totals = List.filled(rows.width, Precise {}), total_sizes = List.filled(rows.width, 0.0)
  for entry in rows.entries {
    exponent = exponents[entry.column] else continue
    scaled = entry.scaled(exponent)
    total_sizes[entry.column] += scaled.high.abs()
    totals[entry.column].add(scaled)
    totals[entry.column] = totals[entry.column].normalized()
  }

  height = F64(rows.height())
  var entries = List<Entry>(), sizes = List<Entry>()
  for column, total in totals {
    exponent = exponents[column] else continue
    mean = total.over(height)
    value = mean.high.ldexp(exponent)
    if mean.high != 0.0 and value.abs() < F64.smallest_normal() { fail :out_of_range }
    entries.push(Entry { column, value, remainder: mean.low.ldexp(exponent) })
    sizes.push(Entry { column, value: (total_sizes[column] / height).ldexp(exponent) })
  }

  Average { rows, steps, rounded, entries, sizes }
}

// Returns the contrast for one of the rows, or for their average. A difference leaves out the
// entries that don't move, so that it has none of their rounding.
fn Average.contrasted(self, row: [Entry], contrast: Contrast) -> List<Entry> {
  var entries = List<Entry>()
  for entry in row {
    step = @steps[entry.column]
    if step == 0 and contrast.less is not none { continue }

    entries.push(Entry { ..entry, column: entry.column + step * contrast.place })
    if contrast.less is some(place) {
      column = entry.column + step * place
      entries.push(Entry { column, value: -entry.value, remainder: -entry.remainder })
    }
  }

  entries
}

// Returns the columns in which the contrast's average is further from 0 than rounding could put it.
fn Average.nonzero_columns(self, contrast: Contrast) -> List<Size> {
  sizes = @contrasted(@sizes, contrast)
  var columns = List<Size>()
  for index, entry in @contrasted(@entries, contrast) {
    if entry.value.abs() > @rounded.share(entry.column) * sizes[index].value.abs() {
      columns.push(entry.column)
    }
  }

  columns
}

// The contrast's average. If it's 0 but for rounding, it's just 0, so that nothing tests the
// rounding.
fn Average.row(self, contrast: Contrast) -> List<Entry> {
  if @nonzero_columns(contrast).is_empty() { [] } else { @contrasted(@entries, contrast) }
}

// Measures the mean for each of `count` categories, and then the differences. It's none for those
// whose value would depend on which columns were left out. `matrix` is the one that was solved.
pub fn Solution.measure(
  self,
  average: Average,
  count: Size,
  differences: [Contrast],
  matrix: Matrix,
) -> List<Measure?> fails Unmeasurable {
  means = List.filled_by(count, place => Contrast { place })
  var determined = @determined(means, Set(), average, matrix)

  // A difference is determined if both of its means are, and isn't if just one is.
  var possible = List<Contrast>(), presumed = Set<Contrast>()
  for difference in differences {
    less = difference.less else panic("it's a difference")
    known = [difference.place, less].count(place => determined.has(means[place]))
    if known != 1 { possible.push(difference) }
    if known == 2 { presumed.add(difference) }
  }

  // A difference leaves out what its means share, so it can show a miss that was lost beside that.
  determined.add_all(@determined(possible, presumed, average, matrix))
  if not determined.has_all(presumed) { fail :unsettled }

  (means + differences).map(contrast => {
    if not determined.has(contrast) { return none }

    row = average.row(contrast)
    unit_error = @unit_error_at(row)
    if not row.is_empty() and unit_error < F64.smallest_normal() { fail Unmeasurable.out_of_range }
    Measure { value: @value_at(row), unit_error }
  })
}

// The root of leverage_at(row), even where that's too large or small for a float.
fn Solution.unit_error_at(self, row: [Entry]) -> F64 fails Unmeasurable {
  coordinates = @coordinates(row)
  exponent = (coordinates.map(x => x.abs()).max() else 0.0).frexp().1
  length = length_of(coordinates.map(x => x.ldexp(-exponent))).ldexp(exponent)
  if not length.is_finite() { fail :out_of_range }
  length
}
