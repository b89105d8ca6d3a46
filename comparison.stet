// Compares the categories of one field, with the other fields as they were or at fixed values.

import ./design { Design }
import ./inference { Significance, residual_sd }
import ./linfit { Interval, Level }
import ./numeric/distributions { t_critical, t_tails }
import ./numeric/holm
import ./numeric/least_squares { Average, Contrast, Measure, Solution }
import ./records { RecordProblem, Row }
import ./report
import ./rounding
import ./sample { Sample }

pub type ComparisonError =
  // No term uses the compared field as a category.
  | not_categorical(field: Text)
  | compared_and_fixed(field: Text)
  // A field is fixed, but no term uses it.
  | unused_field(field: Text)
  // The reference or a fixed value is one that `predict` would refuse in a record.
  | bad_value(problem: RecordProblem)
  | out_of_range
  // Floats can't tell which of the compared field's means are determined.
  | unsettled(field: Text)

pub ComparisonError is Shown {
  fn text(self) -> Text {
    match self {
      :not_categorical(field) => "{field} can't be compared, since no term uses it as a category"
      :compared_and_fixed(field) => "{field} can't be fixed, since it's the one that's compared"
      :unused_field(field) => "{field} can't be fixed, since no term uses it"
      :bad_value(problem) => "{problem}"
      :out_of_range => "a result is too large or small for a float, so change the fields' units"
      :unsettled(field) => "{field} has means that floats can't show to be determined or not"
    }
  }
}

// The standard error and the interval are none if there are no residual degrees of freedom.
pub data Estimate { value: F64, standard_error: F64?, interval: Interval? }

// The average fitted outcome of all the usable records, if each of them had this category.
pub data AdjustedMean {
  category: Text,
  // The number of usable records that do have it.
  count: Size,
  // This is none if the records don't determine it.
  estimate: Estimate?,
}

pub fn AdjustedMean.is_determined(self) -> Bool { @estimate is not none }

// One category's adjusted mean, less another's.
pub data Difference {
  category: Text,
  less: Text,
  // This is none if the records don't determine it. They may, though they determine neither mean.
  estimate: Estimate?,
  // A two-sided test that the difference is 0. It's none unless the standard error is above 0.
  t_test: Significance?,
  // The test's p-value, adjusted by Holm's method among this comparison's differences that have
  // one.
  holm_p_value: F64? = none,
}

pub fn Difference.is_determined(self) -> Bool { @estimate is not none }

pub data Comparison {
  field: Text,
  // One for each category, in sorted order.
  means: List<AdjustedMean>,
  // Each later category less each earlier one, in order of the earlier and then the later. With a
  // reference, it's each other category less that one, in sorted order.
  differences: List<Difference>,
}

// The means and the differences, as tables for a person to read.
pub fn Comparison.summary(self) -> Text { report.comparison_tables(self) }

internal fn compare(
  field: Str,
  level: Level,
  reference: Str?,
  fixed: Row,
  design: Design,
  sample: Sample,
  solution: Solution,
) -> Comparison fails ComparisonError {
  check_fields(field, fixed, design)
  categories = design.categories(field)
  reference_place = reference.map(name => {
    categories.find(sample.categories.pooled_name(field, name))
      else fail ComparisonError.bad_value(:unseen_category(field, name))
  })

  // The records' own values were all fitted, so a problem can only be with a fixed one.
  var settings = copy fixed
  settings.values[field] = :category(categories[0])
  observations = sample.observations
  changes = observations.changes(design, settings) catch problem { fail :bad_value(problem) }

  pairs = pairs_of(categories.size, reference_place)
  measures = {
    average = Average(
      observations.matrix(design),
      changes,
      design.steps(field),
      rounding.rounded_fields(observations, fixed),
      column => design.numeric_fields(column),
    )

    contrasts = pairs.map(((place, less)) => Contrast { place, less })
    solution.measure(average, categories.size, contrasts)
  } catch problem {
    match problem {
      :out_of_range => fail :out_of_range
      :unsettled => fail :unsettled(field)
    }
  }

  noise = Noise.of(solution, level)
  counts = sample.categories.counts(field)
  means = List.filled_by(categories.size, place => AdjustedMean {
    category: categories[place],
    count: counts[categories[place]],
    estimate: estimate(measures[place], noise),
  })

  differences = List.filled_by(pairs.size, index => {
    (place, less) = pairs[index]
    found = estimate(measures[categories.size + index], noise)
    Difference(categories[place], categories[less], found, solution.residual_df)
  })

  Comparison { field, means, differences: with_holm(differences) }
}

fn check_fields(field: Str, fixed: Row, design: Design) fails ComparisonError {
  claim if succeeds {
    design.uses_as(field, :categorical) and every name, _ in fixed.values {
      name != field and (design.uses_as(name, :numeric) or design.uses_as(name, :categorical))
    }
  }

  // Each refusal names a field that's at fault.
  claim if fails error {
    match error {
      :not_categorical(name) => name == field
        and (design.uses_as(field, :numeric) or not design.uses_as(field, :categorical))
      :compared_and_fixed(name) => name == field and fixed.values.has(name)
      :unused_field(name) => fixed.values.has(name)
        and not design.uses_as(name, :numeric)
        and not design.uses_as(name, :categorical)
      else => false
    }
  }

  if design.kind_of(field) != :categorical { fail :not_categorical(field) }
  for name, _ in fixed.values {
    if name == field { fail :compared_and_fixed(name) }
    if design.kind_of(name) is none { fail :unused_field(name) }
  }
}

// Returns the places of each difference's categories. The second is taken from the first.
fn pairs_of(count: Size, reference: Size?) -> List<(Size, Size)> {
  claim every place: Size, less: Size {
    result.has((place, less))
      == (place < count and match reference {
        some(chosen) => less == chosen and place != chosen
        none => less < place
      })
  }

  // They're in order of the second and then the first, so none is there twice.
  claim every i in 1..result.size {
    result[i - 1].1 < result[i].1
      or (result[i - 1].1 == result[i].1 and result[i - 1].0 < result[i].0)
  }

  var pairs = List<(Size, Size)>()
  if reference is some(less) {
    for place in 0..count {
      if place != less { pairs.push((place, less)) }
    }
  } else {
    for earlier in 0..count {
      invariant every place: Size, less: Size {
        pairs.has((place, less)) == (less < place < count and less < earlier)
      }

      for later in earlier + 1..count {
        invariant every place: Size, less: Size {
          pairs.has((place, less))
            == (less < place < count and (less < earlier or (less == earlier and place < later)))
        }

        pairs.push((later, earlier))
      }
    }
  }

  pairs
}

// An interval reaches `critical` standard errors to each side.
type Noise { sd: F64, critical: F64 }

// Returns none if there are no residual degrees of freedom.
fn Noise.of(solution: Solution, level: Level) -> Noise? {
  sd = try (residual_sd(solution) catch _ { panic("the fit reported it") })
  Noise { sd, critical: t_critical(level, solution.residual_df) }
}

fn estimate(determined: Measure?, known: Noise?) -> Estimate? fails ComparisonError {
  Measure { value, unit_error } = try determined
  if not value.is_finite() { fail :out_of_range }
  noise = known else return Estimate { value, standard_error: none, interval: none }

  standard_error = noise.sd * unit_error
  margin = noise.critical * standard_error
  underflows = noise.sd > 0.0 and unit_error > 0.0 and standard_error < F64.smallest_normal()
  if underflows or not (value.abs() + margin).is_finite() { fail :out_of_range }
  interval = Interval { low: value - margin, high: value + margin }
  Estimate { value, standard_error, interval }
}

fn Difference.new(category: Str, less: Str, found: Estimate?, df: Size) -> Difference
    fails ComparisonError {
  claim if succeeds {
    (result.t_test is not none) == (found?.standard_error is some(error) and error != 0.0)
  }

  var difference = Difference { category, less, estimate: found, t_test: none }
  if found is some(known) and known.standard_error is some(error) and error != 0.0 {
    t = known.value / error
    if not t.is_finite() { fail :out_of_range }
    difference.t_test = Significance { statistic: t, p_value: t_tails(t, df) }
  }

  difference
}

fn with_holm(differences: [Difference]) -> List<Difference> {
  claim every each in result { (each.holm_p_value is none) == (each.t_test is none) }

  adjusted = holm.adjust(differences.map(difference => difference.t_test?.p_value))
  List.filled_by(differences.size, index => {
    Difference { ..differences[index], holm_p_value: adjusted[index] }
  })
}
