// Tests each term for what it adds to all the terms that don't contain it.

import ./design { Design }
import ./inference { TermTest, term_test }
import ./linfit { FitError }
import ./numeric/least_squares { Solution }
import ./report
import ./sample { Sample }
import ./terms { Term }

// One test for each term, in order.
pub data AdjustedTests { tests: List<TermTest> }

// The tests, as a table for a person to read.
pub fn AdjustedTests.summary(self) -> Text { report.term_table(@tests) }

// Fits the term last, after those that don't contain it, so that it makes no difference which
// columns the whole model left out.
internal fn test_term(
  term: Term,
  terms: [Term],
  sample: Sample,
  whole: Design,
  fitted: Solution,
) -> TermTest fails FitError {
  others = terms.filter(other => not other.contains(term))
  design = Design.new(others + [term], sample.categories, whole.labels.size)
    else panic("some of the terms have no more columns than all of them")
  matrix = sample.observations.matrix(design) catch _ { panic("the fit made these products") }
  solution = least_squares.solve(
    matrix,
    sample.outcomes,
    column => design.numeric_fields(column),
  ) catch problem {
    fail :nearly_implied(design.labels[problem.column])
  }

  (df, explained) = solution.added_from(design.terms[others.size].first_column, matrix)
  term_test(term.name(), df, explained, fitted)
}
