// Compares the categories of one field, with the other fields as they were or at fixed values.

import ./design { Design }
import ./inference { Significance, residual_sd }
import ./linfit { Interval, Level }
import ./numeric/distributions { t_critical, t_tails }
import ./numeric/holm
import ./numeric/least_squares { Average, Contrast, Measure, Solution }
import ./observations { Observations }
import ./records { RecordProblem, Row }
import ./report

pub type ComparisonError =
  // No term uses the compared field as a category.
  | not_categorical(field: Text)
  | compared_and_fixed(field: Text)
  // A field is fixed, but no term uses it.
  | unused_field(field: Text)
  // The reference or a fixed value is one that `predict` would refuse in a record.
  | bad_value(problem: RecordProblem)
  | out_of_range
  // Floats can't tell which of the compared field's means are determined.
  | unsettled(field: Text)

pub ComparisonError is Shown {
  fn text(self) -> Text {
    match self {
      :not_categorical(field) => "{field} can't be compared, since no term uses it as a category"
      :compared_and_fixed(field) => "{field} can't be fixed, since it's the one that's compared"
      :unused_field(field) => "{field} can't be fixed, since no term uses it"
      :bad_value(problem) => "{problem}"
      :out_of_range => "a result is too large or small for a float, so change the fields' units"
      :unsettled(field) => "{field} has means that floats can't show to be determined or not"
    }
  }
}

// The standard error and the interval are none if there are no residual degrees of freedom.
pub data Estimate { value: F64, standard_error: F64?, interval: Interval? }

// The average fitted outcome of all the usable records, if each of them had this category.
pub data AdjustedMean {
  category: Text,
  // The number of usable records that do have it.
  count: Size,
  // This is none if the records don't determine it.
  estimate: Estimate?,
}

pub fn AdjustedMean.is_determined(self) -> Bool { @estimate is not none }

// One category's adjusted mean, less another's.
pub data Difference {
  category: Text,
  less: Text,
  // This is none if the records don't determine it. They may, though they determine neither mean.
  estimate: Estimate?,
  // A two-sided test that the difference is 0. It's none unless the standard error is above 0.
  t_test: Significance?,
  // The test's p-value, adjusted by Holm's method among this comparison's differences that have
  // one.
  holm_p_value: F64? = none,
}

pub fn Difference.is_determined(self) -> Bool { @estimate is not none }

pub data Comparison {
  field: Text,
  // One for each category, in sorted order.
  means: List<AdjustedMean>,
  // Each later category less each earlier one, in order of the earlier and then the later. With a
  // reference, it's each other category less that one, in sorted order.
  differences: List<Difference>,
}

// The means and the differences, as tables for a person to read.
pub fn Comparison.summary(self) -> Text { report.comparison_tables(self) }

internal fn compare(
  field: Str,
  level: Level,
  reference: Str?,
  fixed: Row,
  design: Design,
  observations: Observations,
  solution: Solution,
) -> Comparison fails ComparisonError {
  if design.kind_of(field) != :categorical { fail :not_categorical(field) }
  categories = design.categories(field)
  reference_place = reference.map(name => {
    categories.find(name) else fail ComparisonError.bad_value(:unseen_category(field, name))
  })

  for name, _ in fixed.values {
    if name == field { fail :compared_and_fixed(name) }
    if design.kind_of(name) is none { fail :unused_field(name) }
  }

  // The records' own values were all fitted, so a problem can only be with a fixed one.
  var settings = copy fixed
  settings.values[field] = :category(categories[0])
  changes = observations.changes(design, settings) catch problem { fail :bad_value(problem) }

  pairs = pairs_of(categories.size, reference_place)
  measures = {
    rounded = observations.rounded(design, fixed)
    average = Average(observations.matrix(design), changes, design.steps(field), rounded)
    contrasts = pairs.map(((place, less)) => Contrast { place, less })
    solution.measure(average, categories.size, contrasts)
  } catch problem {
    match problem {
      :out_of_range => fail :out_of_range
      :unsettled => fail :unsettled(field)
    }
  }

  noise = Noise.of(solution, level)
  counts = observations.counts(field)
  means = List.filled_by(categories.size, place => AdjustedMean {
    category: categories[place],
    count: counts[categories[place]],
    estimate: estimate(measures[place], noise),
  })

  var differences = List<Difference>()
  for index, (place, less) in pairs {
    found = estimate(measures[categories.size + index], noise)
    differences.push(Difference {
      category: categories[place],
      less: categories[less],
      estimate: found,
      t_test: t_test(found, solution.residual_df),
    })
  }

  for index, p_value in holm.adjust(differences.map(difference => difference.t_test?.p_value)) {
    differences[index].holm_p_value = p_value
  }

  Comparison { field, means, differences }
}

// Returns the places of each difference's categories. The second is taken from the first.
fn pairs_of(count: Size, reference: Size?) -> List<(Size, Size)> {
  var pairs = List<(Size, Size)>()
  if reference is some(less) {
    for place in 0..count {
      if place != less { pairs.push((place, less)) }
    }
  } else {
    for earlier in 0..count {
      for later in earlier + 1..count { pairs.push((later, earlier)) }
    }
  }

  pairs
}

// An interval reaches `critical` standard errors to each side.
type Noise { sd: F64, critical: F64 }

// Returns none if there are no residual degrees of freedom.
fn Noise.of(solution: Solution, level: Level) -> Noise? {
  sd = try (residual_sd(solution) catch _ { panic("the fit reported it") })
  Noise { sd, critical: t_critical(level, solution.residual_df) }
}

fn estimate(determined: Measure?, known: Noise?) -> Estimate? fails ComparisonError {
  Measure { value, unit_error } = try determined
  if not value.is_finite() { fail :out_of_range }
  noise = known else return Estimate { value, standard_error: none, interval: none }

  standard_error = noise.sd * unit_error
  margin = noise.critical * standard_error
  underflows = noise.sd > 0.0 and unit_error > 0.0 and standard_error < F64.smallest_normal()
  if underflows or not (value.abs() + margin).is_finite() { fail :out_of_range }
  interval = Interval { low: value - margin, high: value + margin }
  Estimate { value, standard_error, interval }
}

fn t_test(determined: Estimate?, df: Size) -> Significance? fails ComparisonError {
  found = try determined
  standard_error = try found.standard_error
  if standard_error == 0.0 { return none }

  t = found.value / standard_error
  if not t.is_finite() { fail :out_of_range }
  Significance { statistic: t, p_value: t_tails(t, df) }
}
