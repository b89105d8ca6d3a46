// Averages rows over all the records, and finds the fitted outcome for such an average.

part of least_squares

// For each of a matrix's rows, the entries that replace those at some of its indexes, or slots.
pub data Changes { slots: List<Size>, rows: Matrix }

// The average of the solved matrix's rows, after changes that give one field its first category.
pub type Average {
  matrix: Matrix,
  changes: Changes,
  // For each column, how far its entries move when the field has its next category.
  steps: List<Size>,
  rounded: RoundedFactors,
  entries: List<Entry> = [],
  // The average of each of those entries' absolute values.
  sizes: List<Entry> = [],
}

// For each column, the factors in its product that may have been rounded, with a square's twice.
// Each is its field's position among the `count` rounded ones, since names are slow to look up.
type RoundedFactors { count: Size, by_column: List<List<Size>> }

// The share of itself that an entry in this column may be off by.
fn RoundedFactors.share(self, column: Size) -> F64 {
  allowances.comparison_field_share * F64(@by_column[column].size) + allowances.precise_tolerance
}

// The average with the field's category at this place, less the average with it at another.
pub data Contrast { place: Size, less: Size? = none }

// `unit_error` is the value's standard error, if the outcomes' noise had a standard deviation of 1.
pub data Measure { value: F64, unit_error: F64 }

// A figure is too large or small for a float, or floats can't tell whether it's determined.
pub type Unmeasurable = out_of_range | unsettled

// `fields_of` names the numeric fields that a column is the product of, with a square's twice.
pub fn Average.new(
  take matrix: Matrix,
  take changes: Changes,
  take steps: List<Size>,
  rounded_fields: Set<Text>,
  fields_of: pure fn(Size) -> List<Text>,
) -> Average fails Unmeasurable {
  by_column = List.filled_by(matrix.width, column => {
    fields_of(column).filter_map(field => rounded_fields.position(field).map(at => Size(at)))
  })

  rounded = RoundedFactors { count: rounded_fields.size, by_column }
  var average = Average { matrix, changes, steps, rounded }
  unchanged = List
    .filled_by(average.matrix.row_size, slot => slot)
    .filter(slot => { not average.changes.slots.has(slot) })

  changed = List.filled_by(average.changes.slots.size, slot => slot)
  for (entry, size) in column_means(average.matrix, unchanged)
      + column_means(average.changes.rows, changed) {
    average.entries.push(entry)
    average.sizes.push(Entry { column: entry.column, value: size })
  }

  average
}

// Returns the mean and the mean absolute value of each column that these slots have entries in.
simd fn column_means(rows: Matrix, slots: [Int]) -> List<(Entry, F64)> fails Unmeasurable {
  // Entries are scaled as they're added, so that no sum overflows.
  exponents = column_exponents(rows)
  var totals = List.filled(rows.width, Precise {}), sizes = List.filled(rows.width, 0.0)
  for index in 0..rows.height() {
    row = rows.row(index)
    for slot in slots {
      column = row[slot].column
      scaled = row[slot].scaled(exponents[column] else continue)
      sizes[column] += scaled.high.abs()
      totals[column].add(scaled)
      totals[column] = totals[column].normalized()
    }
  }

  height = F64(rows.height())
  var means = List<(Entry, F64)>()
  for column, total in totals {
    exponent = exponents[column] else continue
    if sizes[column] == 0.0 { continue }

    mean = total.over(height)
    entry = Entry { column, value: mean.high.ldexp(exponent), remainder: mean.low.ldexp(exponent) }
    if mean.high != 0.0 and entry.value.abs() < F64.smallest_normal() { fail :out_of_range }
    means.push((entry, (sizes[column] / height).ldexp(exponent)))
  }

  means
}

fn Average.changed_row(self, index: Size) -> List<Entry> {
  var row = copy @matrix.row(index)
  for at, entry in @changes.rows.row(index) { row[@changes.slots[at]] = entry }
  row
}

// Returns the contrast for one of the rows, or for their average. A difference leaves out the
// entries that don't move, so that it has none of their rounding.
fn Average.contrasted(self, row: [Entry], contrast: Contrast) -> List<Entry> {
  var entries = List<Entry>()
  for entry in row {
    step = @steps[entry.column]
    if step == 0 and contrast.less is not none { continue }

    entries.push(Entry { ..entry, column: entry.column + step * contrast.place })
    if contrast.less is some(place) {
      column = entry.column + step * place
      entries.push(Entry { column, value: -entry.value, remainder: -entry.remainder })
    }
  }

  entries
}

// Returns the columns in which the contrast's average is further from 0 than rounding could put it.
fn Average.nonzero_columns(self, contrast: Contrast) -> List<Size> {
  sizes = @contrasted(@sizes, contrast)
  var columns = List<Size>()
  for index, entry in @contrasted(@entries, contrast) {
    if entry.value.abs() > @rounded.share(entry.column) * sizes[index].value.abs() {
      columns.push(entry.column)
    }
  }

  columns
}

// The contrast's average. If that's 0 but for rounding it's empty, so the rounding gets no test.
fn Average.row(self, contrast: Contrast) -> List<Entry> {
  if @nonzero_columns(contrast).is_empty() { [] } else { @contrasted(@entries, contrast) }
}

// Measures the mean for each of `count` categories, and then the differences. It's none for those
// whose value would depend on which columns were left out.
pub fn Solution.measure(
  self,
  average: Average,
  count: Size,
  differences: [Contrast],
) -> List<Measure?> fails Unmeasurable {
  means = List.filled_by(count, place => Contrast { place })
  blends = @blends(average)
  var determined = @determined(means, Set(), blends, average)

  // A difference is determined if both of its means are, and isn't if just one is.
  var possible = List<Contrast>(), presumed = Set<Contrast>()
  for difference in differences {
    less = difference.less else panic("it's a difference")
    known = [difference.place, less].count(place => determined.has(means[place]))
    if known != 1 { possible.push(difference) }
    if known == 2 { presumed.add(difference) }
  }

  // A difference leaves out what its means share, so it can show a miss that was lost beside that.
  determined.add_all(@determined(possible, presumed, blends, average))
  if not determined.has_all(presumed) { fail :unsettled }

  (means + differences).map(contrast => {
    if not determined.has(contrast) { return none }

    row = average.row(contrast)
    unit_error = @unit_error_at(row)
    if not row.is_empty() and unit_error < F64.smallest_normal() { fail Unmeasurable.out_of_range }
    Measure { value: @value_at(row), unit_error }
  })
}

// The root of leverage_at(row), even where that's too large or small for a float.
fn Solution.unit_error_at(self, row: [Entry]) -> F64 fails Unmeasurable {
  coordinates = @coordinates(row)
  exponent = (coordinates.map(x => x.abs()).max() else 0.0).frexp().1
  length = length_of(coordinates.map(x => x.ldexp(-exponent))).ldexp(exponent)
  if not length.is_finite() { fail :out_of_range }
  length
}
