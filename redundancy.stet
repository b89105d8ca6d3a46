// Solves a design, and decides which of its columns are redundant. This is the whole rule.
//
// A column of zeros is redundant, and so is any that comes after as many kept columns as rows. The
// factoring also proposes to leave out each column that the kept ones before it make up, to within
// a tolerance of their lengths. Nearness isn't enough, so such a column is redundant only if:
//
// - earlier columns imply it exactly (exactness.stet), or
// - rounding in the fields accounts for what it misses by (numeric/excuses.stet). Whole numbers
//   have no rounding, so they excuse nothing (rounding.stet).
//
// Any other is too near to fit and not near enough to drop, and is refused as nearly implied. The
// factoring refuses one by itself if it's near only because products are long
// (numeric/dependences.stet). The amounts are all in numeric/allowances.stet.

import ./design { Design }
import ./exactness
import ./linfit { FitError }
import ./numeric/least_squares { Matrix, Solution }
import ./observations { Observations }
import ./rounding

// The factoring's choice of columns. Its solution is private, so that no figure can be taken from
// it until it's confirmed.
pub type Proposal { design: Design, matrix: Matrix, solution: Solution }

// Why a proposal's columns could be left out.
pub type Grounds =
  | implied_exactly
  // At least one of them is excused by rounding in the fields.
  | rounding
  // They leave the right degrees of freedom, which is enough only for a test of the last term.
  | exact_counts

pub type Confirmed {
  pub readonly design: Design,
  pub readonly matrix: Matrix,
  pub readonly solution: Solution,
  pub readonly grounds: Grounds,
}

// The matrix has the design's row for each outcome.
pub fn Proposal.new(take design: Design, take matrix: Matrix, outcomes: [F64]) -> Proposal
    fails FitError {
  claim if succeeds { identical(result.design, design) }
  claim if succeeds {
    result.solution.survivors().size == matrix.width
      and result.solution.residual_df
        == outcomes.size - result.solution.survivors().count(is_kept => is_kept)
  }

  // A first column that isn't empty, such as the intercept, is always kept.
  claim if succeeds {
    every entry in matrix.entries {
      if entry.column == 0 and entry.value.abs() > 0.0 { result.solution.survivors()[0] }
    }
  }

  solution = least_squares.solve_by_lengths(
    matrix,
    outcomes,
    column => design.numeric_fields(column),
  ) catch problem {
    fail refusal(design, problem.column)
  }

  Proposal { design, matrix, solution }
}

// Refuses a proposal that leaves out a column which isn't redundant.
pub fn Proposal.confirm(take self, observations: Observations) -> Confirmed fails FitError {
  claim if succeeds {
    identical(result.design, @design) and identical(result.solution, @solution)
  }

  grounds = @grounds(observations)
  Confirmed { design: @design, matrix: @matrix, solution: @solution, grounds }
}

fn Proposal.grounds(self, observations: Observations) -> Grounds fails FitError {
  doubtful = @solution.doubtful_columns(@matrix)
  if doubtful.is_empty() { return :implied_exactly }

  // Exact arithmetic is slow on many columns, and those in the relations nearly always settle it.
  among_related =
    exactness.kept_columns(@design, @matrix, observations, @solution.related_columns())
  inexact = doubtful.filter(column => among_related[column])
  if inexact.is_empty() { return :implied_exactly }

  var shares = Map<Text, F64>()
  for field in rounding.rounded_fields(observations) {
    shares[field] = rounding.share_in_fit(observations.numbers(field))
  }

  unexcused = inexact.filter(column => not @solution.has_excuse(column, @matrix, shares))
  is_any_excused = unexcused.size < inexact.size

  // A column may yet be implied exactly, with the help of one whose part floats couldn't see.
  if not unexcused.is_empty() {
    among_all = @exactly_kept(observations)
    if unexcused.first_where(column => among_all[column]) is some(column) {
      fail refusal(@design, column)
    }
  }

  if is_any_excused { :rounding } else { :implied_exactly }
}

// A test of the last term needs less than `confirm` does, since dropping a column that floats can't
// fit does no harm if a later one takes its place. So this asks only that as many columns are kept
// as exact arithmetic would keep, in that term and in all. If the term has none, the others don't
// matter. Returns none if the counts differ.
pub fn Proposal.confirm_counts(take self, observations: Observations) -> Confirmed? {
  exact = @exactly_kept(observations)
  start = @design.last_term_start()
  df = exact[start..].count(is_kept => is_kept)
  if kept_labels(@design, @solution, start).size != df { return none }
  if df > 0 and @solution.rank() != exact.count(is_kept => is_kept) { return none }
  Confirmed { design: @design, matrix: @matrix, solution: @solution, grounds: :exact_counts }
}

// Returns whether exact arithmetic would keep each column.
fn Proposal.exactly_kept(self, observations: Observations) -> List<Bool> {
  exactness.kept_columns(@design, @matrix, observations, List.filled(@matrix.width, true))
}

fn refusal(design: Design, column: Size) -> FitError { :nearly_implied(design.labels[column]) }

pub fn Proposal.kept_labels(self) -> List<Str> { kept_labels(@design, @solution) }

// The labels of the columns that were kept, from `start` on.
pub fn kept_labels(design: Design, solution: Solution, start: Size = 0) -> List<Str> {
  var labels = List<Str>()
  for column in start..design.labels.size {
    if solution.is_kept(column) { labels.push(design.labels[column]) }
  }

  labels
}
