// Standard errors and tests, which assume independent normal noise with a constant variance.

import ./design { Design, Expansion, end_of }
import ./linfit { FitError, finite }
import ./numeric/distributions { f_tail, t_tails }
import ./numeric/least_squares { Solution }

// A test statistic, and the chance of one at least as extreme if there were no real effect.
pub data Significance { statistic: F64, p_value: F64 }

pub data Coefficient {
  estimate: F64,
  // This is none if there are no residual degrees of freedom.
  standard_error: F64?,
  // A two-sided test that the coefficient is 0. It's none if the fit is exact.
  t_test: Significance?,
}

// What a term explains, beyond the intercept and some other terms. In a model's `tests` they're the
// terms before it, and in its adjusted tests they're those that don't contain it.
pub data TermTest {
  term: Text,
  // The number of the term's columns that were kept, when it's fitted after those.
  df: Size,
  sum_of_squares: F64,
  // This is none if the term is redundant or the fit is exact.
  f_test: Significance?,
}

// Whether every one of the term's columns is implied by those other terms.
pub fn TermTest.is_redundant(self) -> Bool { @df == 0 }

internal fn residual_sd(solution: Solution) -> F64? fails FitError {
  if solution.residual_df == 0 { return none }
  finite(solution.residual_length / F64(solution.residual_df).sqrt())
}

// Returns none if the column is redundant.
internal fn coefficient(solution: Solution, column: Size) -> Coefficient? fails FitError {
  claim if succeeds { (result is not none) == solution.survivors()[column] }

  kept = try solution.kept(column)
  estimate = kept.coefficient else fail :out_of_range
  sd = residual_sd(solution)
    else return Coefficient { estimate, standard_error: none, t_test: none }
  if sd == 0.0 {
    return Coefficient { estimate, standard_error: 0.0, t_test: none }
  }

  standard_error = finite(sd * kept.unit_error)
  t = finite(estimate / standard_error)
  t_test = Significance { statistic: t, p_value: t_tails(t, solution.residual_df) }
  Coefficient { estimate, standard_error, t_test }
}

// Whether there's a test for each term, in order, whose df is the number of its kept columns.
internal spec fn count_own_columns(tests: [TermTest], terms: [Expansion], kept: [Bool]) -> Bool {
  tests.size == terms.size and every i, term in terms {
    term.end() <= kept.size
      and tests[i].term == term.name
      and tests[i].df == kept[term.first_column..term.end()].count(is_kept => is_kept)
  }
}

// Tests each term for what it explains beyond the terms before it.
internal fn sequential_tests(solution: Solution, design: Design) -> List<TermTest> fails FitError {
  proved require solution.survivors().size == design.labels.size
  spec kept = solution.survivors()
  claim if succeeds { count_own_columns(result, design.terms, kept) }
  claim if succeeds {
    result.sum(each => each.df) == kept[1..].count(is_kept => is_kept)
  }

  var tests = List<TermTest>()
  for index, term in design.terms {
    invariant tests.sum(each => each.df)
      == kept[1..end_of(design.terms, index)].count(is_kept => is_kept)

    prove kept[1..term.end()] == kept[1..term.first_column] + kept[term.first_column..term.end()]
    tests.push(sequential_test(solution, term))
  }

  tests
}

fn sequential_test(solution: Solution, term: Expansion) -> TermTest fails FitError {
  proved require term.end() <= solution.survivors().size
  claim if succeeds {
    result.term == term.name
      and result.df == solution.survivors()[term.first_column..term.end()].count(is_kept => is_kept)
  }

  effects = kept_effects(solution, term.first_column, term.first_column + term.width)
  test_against_noise(term.name, effects.size, length_without_overflow(effects), solution)
}

// `explained` is the root of the term's sum of squares, and is tested against the solution's noise.
internal fn test_against_noise(term: Str, df: Size, explained: F64, solution: Solution) -> TermTest
    fails FitError {
  var f_test: Significance? = none
  if df > 0 and residual_sd(solution) is some(sd) and sd > 0.0 {
    f = (explained / sd).powi(2) / F64(df)
    f_test = Significance { statistic: f, p_value: f_tail(f, df, solution.residual_df) }
  }

  TermTest { term, df, sum_of_squares: finite(explained * explained), f_test }
}

internal fn r_squared(solution: Solution, outcomes: [F64]) -> F64? {
  if outcomes.all(y => y == outcomes[0]) { return none }
  if solution.residual_length == 0.0 { return 1.0 }

  // The intercept explains only the mean. Terms can't do worse than it, except by rounding.
  if solution.rank() == 1 { return 0.0 }
  max(1.0 - solution.unexplained_share(), 0.0)
}

fn kept_effects(solution: Solution, start: Size, end: Size) -> List<F64> {
  proved require start <= end <= solution.survivors().size
  claim result.size == solution.survivors()[start..end].count(is_kept => is_kept)

  var effects = List<F64>()
  for column in start..end {
    if solution.kept(column) is some(kept) { effects.push(kept.effect) }
  }

  effects
}

// These are in the outcome's units, so their squares could underflow or overflow.
fn length_without_overflow(effects: [F64]) -> F64 {
  var length = 0.0
  for effect in effects { length = length.hypot(effect) }
  length
}
