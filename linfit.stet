// Fits linear models from numeric, categorical and interaction terms over your own records.
//
//     size = numeric("size")
//     region = categorical("region")
//     model = linfit.fit(houses, "price", [size, region, interaction(size, region)])

pub module

import ./adjusted
import ./categories { other }
import ./comparison
import ./design { Design }
import ./inference { count_own_columns }
import ./influence
import ./numeric/distributions { t_critical }
import ./numeric/least_squares { Entry, Matrix, Solution }
import ./records { Variable, has_category }
import ./redundancy { Proposal }
import ./report
import ./sample { Sample, is_usable, survey, usable_with }
import ./terms

pub trait Record = records.Record
pub type Value = records.Value
pub type Row = records.Row
pub type RecordProblem = records.RecordProblem
pub type Term = terms.Term
pub type Coefficient = inference.Coefficient
pub type TermTest = inference.TermTest
pub type Significance = inference.Significance
pub type Influence = influence.Influence
pub type AdjustedTests = adjusted.AdjustedTests
pub type Comparison = comparison.Comparison
pub type ComparisonError = comparison.ComparisonError
pub type AdjustedMean = comparison.AdjustedMean
pub type Difference = comparison.Difference
pub type Estimate = comparison.Estimate

// For a Record's optional field.
pub fn number_or_missing(number: F64?) -> Value { number.map(x => Value.number(x)) else :missing }

// A quantity, which gets one column.
pub fn numeric(field: Str) -> Term { Term.of_variable(Variable { field, kind: :numeric }) }

// A category, which gets an indicator column for each value that it has in the usable records.
pub fn categorical(field: Str) -> Term { Term.of_variable(Variable { field, kind: :categorical }) }

// The product of each column of one term with each column of another. Either may be an interaction.
pub fn interaction(a: Term, b: Term) -> Term { a.times(b) }

pub type FitError =
  | bad_record(position: Size, problem: RecordProblem)
  | no_usable_records
  | too_many_columns(max_columns: Size)
  | out_of_range
  // Earlier columns don't imply this one, but come so near that floats can't fit it beside them.
  | nearly_implied(column: Text)

FitError is Shown {
  fn text(self) -> Text {
    match self {
      :bad_record(position, problem) => "in the record at position {position}, {problem}"
      :no_usable_records => "no record has a value for every field that the model uses"
      :too_many_columns(limit) => "the terms expand to more than max_columns, which is {limit}"
      :out_of_range => "a result is too large or small for a float, so change the fields' units"
      :nearly_implied(column) =>
        "earlier columns come too near {column} to fit it, though they don't imply it, so measure "
          + "each large field from a value near its own, such as a time from its start, and leave "
          + "out any rounded copy of a field"
    }
  }
}

// Returns a figure that's to be reported, or refuses it if a float couldn't hold it.
internal fn finite(x: F64) -> F64 fails FitError {
  if not x.is_finite() { fail :out_of_range }
  x
}

// One expanded column, such as "size:region[north]". It has no coefficient if it's redundant.
pub data Column { label: Text, coefficient: Coefficient? }

pub fn Column.is_redundant(self) -> Bool { @coefficient is none }

pub type Model {
  // The intercept, and then each term's columns in order.
  pub readonly columns: List<Column>,
  // One for each term, in order.
  pub readonly tests: List<TermTest>,
  pub readonly usable_rows: Size,
  // The positions of the records that were left out because a value was missing.
  pub readonly skipped: List<Size>,
  pub readonly residual_df: Size,
  // The estimated standard deviation of the noise. It's none if residual_df is 0.
  pub readonly residual_sd: F64?,
  // The share of the outcome's variation that's explained. It's none if the outcome is constant.
  pub readonly r_squared: F64?,
  // One for each usable record, in order.
  pub readonly influences: List<Influence>,
  terms: List<Term>,
  sample: Sample,
  design: Design,
  solution: Solution,
}
  claim @columns.map(column => column.label) == @design.labels
  claim @columns.map(column => column.coefficient is not none) == @solution.survivors()
  claim @residual_df == @usable_rows - kept_count(@columns)
  // The intercept always survives, and each other kept column counts toward its own term.
  claim @columns.size > 0 and @columns[0].coefficient is not none
  claim count_own_columns(@tests, @design.terms, @solution.survivors())
  claim @tests.sum(each => each.df) == kept_count(@columns) - 1

spec fn kept_count(columns: [Column]) -> Int {
  columns.count(column => column.coefficient is not none)
}

// Returns the first column with this label, if there is one.
pub fn Model.column(self, label: Str) -> Column? {
  try @columns.first_where(column => column.label == label)
}

// Returns the field's categories that were pooled into "(other)" as rare, in sorted order.
pub fn Model.pooled(self, field: Str) -> List<Text> {
  claim every category: Text { result.has(category) == @pools(field, category) }

  @sample.categories.rare(field)
}

// Whether this category was pooled as rare.
pub spec fn Model.pools(self, field: Str, category: Str) -> Bool {
  @sample.categories.is_rare(field, category)
}

// The columns, the tests of terms and the totals, as tables for a person to read.
pub fn Model.summary(self) -> Text { report.summary(self) }

// Returns up to `count` records, from the largest Cook's distance down. Those with a leverage of 1
// have no distance, and come first, since each of them settles part of the model by itself.
// Records that only rounding could tell apart keep their order.
pub fn Model.most_influential(self, count: Size) -> List<Influence> {
  influence.ranking(@influences, count, @solution.rounding)
}

// Tests each term for what it adds to the intercept and all the terms that don't contain it, so
// their order doesn't matter. It takes about as long as one fit for each term, and fails with
// :out_of_range or :nearly_implied as a fit does.
pub fn Model.adjusted_tests(self) -> AdjustedTests fails FitError {
  adjusted.test_each_term(@terms, @sample, @design, @solution)
}

// Compares the categories of a field, other things being equal. With a `reference`, only the
// differences from that category are listed. The values in `fixed` replace every record's own, so
// Row([("size", :number(100.0))]) compares at a size of 100. In both, a rare category stands for
// "(other)".
pub fn Model.compare(
  self,
  field: Str,
  level: Level = 0.95,
  reference: Str? = none,
  fixed: Row = Row([]),
) -> Comparison fails ComparisonError {
  comparison.compare(field, level, reference, fixed, @design, @sample, @solution)
}

// Whether every term that uses the field has columns for what this category stands for.
pub spec fn Model.knows(self, field: Str, category: Str) -> Bool { @design.knows(field, category) }

// The probability that an interval covers what it's meant to.
pub type Level = F64 where 0.0 < it < 1.0

pub data Interval { low: F64, high: F64 }

// The intervals are none if the model has no residual degrees of freedom.
pub data Prediction {
  value: F64,
  // The prediction interval, for the outcome of one new record with these fields.
  interval: Interval?,
  // The confidence interval, for the mean outcome of all such records.
  mean_interval: Interval?,
}

// Predicts the outcome of a record, which needs only the fields that the terms name. A rare
// category stands for "(other)".
pub fn Model.predict(self, record: any Record, level: Level = 0.95) -> Prediction
    fails RecordProblem {
  // Only known categories are predicted, and a refusal names a category that isn't known.
  claim if succeeds { @design.is_supplied_by(record) and @knows_all_of(record) }
  claim if fails RecordProblem.unseen_category(field, category) {
    has_category(record, field, category) and not @knows(field, category)
  }

  // A record that's otherwise sound gets just that refusal, unless a product is out of range first.
  claim if @design.is_supplied_by(record) and not @knows_all_of(record) {
    fails RecordProblem.unseen_category(_, _) or fails RecordProblem.product_out_of_range(_)
  }

  // Every refusal has a cause.
  claim if fails problem {
    match problem {
      :not_estimable(label) => any column in @columns {
        column.label == label and column.coefficient is none
      }
      :prediction_out_of_range => @design.is_supplied_by(record) and @knows_all_of(record)
      else => @design.rejects(record, problem)
    }
  }

  // A record that keeps the relations between the columns is predicted, if floats can hold that.
  claim if @design.row(record) returns row {
    if @solution.broken_column(row, @solution.leverage_at(row)) is none
        and @is_in_range(row, level) {
      succeeds and identical(result.value, @solution.value_at(row))
    }
  }

  row = @design.row(record)
  value = @solution.value_at(row)
  leverage = @solution.leverage_at(row)
  if not value.is_finite() or not leverage.is_finite() { fail :prediction_out_of_range }
  if @solution.broken_column(row, leverage) is some(column) {
    fail :not_estimable(@columns[column].label)
  }

  sd = @residual_sd else return Prediction { value, interval: none, mean_interval: none }
  margin = t_critical(level, @residual_df) * sd
  Prediction {
    value,
    interval: interval_around(value, margin * (1.0 + leverage).sqrt()),
    mean_interval: interval_around(value, margin * leverage.sqrt()),
  }
}

spec fn Model.knows_all_of(self, record: any Record) -> Bool {
  every field: Text, category: Text {
    if has_category(record, field, category) { @knows(field, category) }
  }
}

// Whether floats can hold the row's value, its leverage and the ends of both intervals.
spec fn Model.is_in_range(self, row: [Entry], level: Level) -> Bool {
  value = @solution.value_at(row)
  leverage = @solution.leverage_at(row)
  if not value.is_finite() or not leverage.is_finite() { return false }

  sd = @residual_sd else return true
  margin = t_critical(level, @residual_df) * sd
  (value.abs() + margin * (1.0 + leverage).sqrt()).is_finite()
    and (value.abs() + margin * leverage.sqrt()).is_finite()
}

fn interval_around(value: F64, margin: F64) -> Interval fails RecordProblem {
  if not (value.abs() + margin).is_finite() { fail :prediction_out_of_range }
  Interval { low: value - margin, high: value + margin }
}

// Explains the field named `outcome` by an intercept and the terms. Memory grows with the square
// of the number of columns, so set max_columns if you don't control how many categories there are.
// A field's categories that fewer than min_count usable records have are pooled into one, named
// "(other)", before the columns are counted.
pub fn fit<R: Record>(
  records: [R],
  outcome: Str,
  terms: [Term],
  max_columns: Size = 1 << 56,
  min_count: Size = 1,
) -> Model fails FitError {
  claim if succeeds {
    result.usable_rows == records.count(record => is_usable(record, outcome, terms))
      and result.usable_rows + result.skipped.size == records.size
  }

  // Each term is expanded, in order, over the categories that the usable records have.
  claim if succeeds {
    result.design.expands(terms, survey(records, outcome, terms, min_count).categories)
  }

  claim if succeeds { result.columns.size <= max_columns }

  // A category is pooled just if some usable records have it, but fewer than the minimum.
  claim if succeeds {
    every term in terms {
      every variable in term.factors {
        every category: Text {
          result.pools(variable.field, category)
            == (0 < usable_with(records, outcome, terms, variable.field, category) < min_count)
        }
      }
    }
  }

  // The model knows the categories that usable records have, "(other)" if any was pooled, and no
  // more.
  claim if succeeds {
    every term in terms {
      every variable in term.factors {
        every category: Text {
          result.knows(variable.field, category)
            == ((category == other and result.sample.categories.has_rare(variable.field))
              or any record in records {
                is_usable(record, outcome, terms) and has_category(record, variable.field, category)
              })
        }
      }
    }
  }

  sample = survey(records, outcome, terms, min_count)
  if sample.usable.is_empty() { fail :no_usable_records }
  design =
    Design.new(terms, sample.categories, max_columns) else fail :too_many_columns(max_columns)

  var matrix = Matrix { width: design.labels.size, row_size: terms.size + 1, has_intercept: true }
  matrix.entries.reserve(sample.usable.size * matrix.row_size)
  for done, position in sample.usable {
    invariant done == 0
      or (matrix.entries.size > 0
        and matrix.entries[0].column == 0
        and matrix.entries[0].value == 1.0)
    invariant done > 0 or matrix.entries.is_empty()

    row = design.row(records[position]) catch problem { fail :bad_record(position, problem) }
    matrix.entries.append(row)
  }

  confirmed = Proposal(design, matrix, sample.outcomes).confirm(sample.observations)
  solution = confirmed.solution

  var columns = List<Column>()
  for index, label in confirmed.design.labels {
    columns.push(Column { label, coefficient: inference.coefficient(solution, index) })
  }

  influences = List.filled_by(sample.usable.size, row => {
    influence.measure(solution, confirmed.matrix.row(row), sample.outcomes[row], sample.usable[row])
  })

  Model {
    columns,
    tests: inference.sequential_tests(solution, confirmed.design),
    usable_rows: sample.usable.size,
    skipped: sample.skipped,
    residual_df: solution.residual_df,
    residual_sd: inference.residual_sd(solution),
    r_squared: inference.r_squared(solution, sample.outcomes),
    influences,
    terms,
    sample,
    design: confirmed.design,
    solution: confirmed.solution,
  }
}
