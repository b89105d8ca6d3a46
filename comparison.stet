// Compares the categories of one field, with the other fields as they were.

import ./design { Design }
import ./inference { residual_sd }
import ./linfit { Interval, Level }
import ./numeric/distributions { t_critical }
import ./numeric/least_squares { Average, Contrast, Measure, OutOfRange, Solution }
import ./observations { Observations }
import ./records { Row }

pub type ComparisonError =
  // No term uses the compared field as a category.
  | not_categorical(field: Text)
  | out_of_range

pub ComparisonError is Shown {
  fn text(self) -> Text {
    match self {
      :not_categorical(field) => "{field} can't be compared, since no term uses it as a category"
      :out_of_range => "a result is too large or small for a float, so change the fields' units"
    }
  }
}

// The standard error and the interval are none if there are no residual degrees of freedom.
pub data Estimate { value: F64, standard_error: F64?, interval: Interval? }

// The average fitted outcome of all the usable records, if each of them had this category.
pub data AdjustedMean {
  category: Text,
  // The number of usable records that do have it.
  count: Size,
  // This is none if the records don't determine it.
  estimate: Estimate?,
}

pub fn AdjustedMean.is_determined(self) -> Bool { @estimate is not none }

pub data Comparison {
  field: Text,
  // One for each category, in sorted order.
  means: List<AdjustedMean>,
}

internal fn compare(
  field: Str,
  level: Level,
  design: Design,
  observations: Observations,
  solution: Solution,
) -> Comparison fails ComparisonError {
  if design.kind_of(field) != :categorical { fail :not_categorical(field) }
  categories = design.categories(field)

  rows = observations.matrix(design, Row([(field, :category(categories[0]))])) catch _ {
    panic("the fit made these products")
  }

  contrasts = List.filled_by(categories.size, place => Contrast { place })
  measures = solution.measure(Average(rows, design.steps(field)), contrasts) catch _ {
    fail :out_of_range
  }

  noise = Noise.of(solution, level)
  counts = observations.counts(field)
  means = List.filled_by(categories.size, place => AdjustedMean {
    category: categories[place],
    count: counts[categories[place]],
    estimate: estimate(measures[place], noise),
  })

  Comparison { field, means }
}

// An interval reaches `critical` standard errors to each side.
type Noise { sd: F64, df: Size, critical: F64 }

// Returns none if there are no residual degrees of freedom.
fn Noise.of(solution: Solution, level: Level) -> Noise? {
  sd = try (residual_sd(solution) catch _ { panic("the fit reported it") })
  Noise { sd, df: solution.residual_df, critical: t_critical(level, solution.residual_df) }
}

fn estimate(determined: Measure?, known: Noise?) -> Estimate? fails ComparisonError {
  Measure { value, unit_error } = try determined
  if not value.is_finite() { fail :out_of_range }
  noise = known else return Estimate { value, standard_error: none, interval: none }

  standard_error = noise.sd * unit_error
  margin = noise.critical * standard_error
  underflows = noise.sd > 0.0 and unit_error > 0.0 and standard_error < F64.smallest_normal()
  if underflows or not (value.abs() + margin).is_finite() { fail :out_of_range }
  interval = Interval { low: value - margin, high: value + margin }
  Estimate { value, standard_error, interval }
}
