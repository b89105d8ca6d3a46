// Tests each term for what it adds to all the terms that don't contain it.

import ./design { Design }
import ./inference { TermTest, term_test }
import ./linfit { FitError }
import ./numeric/least_squares { Solution }
import ./report
import ./sample { Sample }
import ./terms { Term }

// One test for each term, in order.
pub data AdjustedTests { tests: List<TermTest> }

// The tests, as a table for a person to read.
pub fn AdjustedTests.summary(self) -> Text { report.term_table(@tests) }

// Fits the term last, after those that don't contain it, so that it makes no difference which
// columns the whole model left out.
internal fn test_term(
  term: Term,
  terms: [Term],
  sample: Sample,
  whole: Design,
  fitted: Solution,
) -> TermTest fails FitError {
  others = terms.filter(other => not other.contains(term))
  design = Design.new(others + [term], sample.categories, whole.labels.size)
    else panic("some of the terms have no more columns than all of them")
  matrix = sample.observations.matrix(design)
  solution = least_squares.solve(
    matrix,
    sample.outcomes,
    column => design.numeric_fields(column),
  ) catch problem {
    fail :nearly_implied(design.labels[problem.column])
  }

  sample.confirm(design, matrix, solution)

  // With every term in it, this is the whole model in another order. If that changes how many
  // columns are kept, a column is so near the tolerance that the order would decide its test.
  has_every_term = terms.all(other => term.contains(other) or not other.contains(term))
  if solution.rank() > fitted.rank() {
    fail :nearly_implied(disputed(kept_labels(design, solution), kept_labels(whole, fitted)))
  } else if solution.rank() < fitted.rank() and has_every_term {
    fail :nearly_implied(disputed(kept_labels(whole, fitted), kept_labels(design, solution)))
  }

  (df, explained) = solution.added_from(design.terms[others.size].first_column, matrix)
  term_test(term.name(), df, explained, fitted)
}

fn kept_labels(design: Design, solution: Solution) -> List<Text> {
  kept = List
    .filled_by(design.labels.size, column => column)
    .filter(column => { solution.kept(column) is not none })

  kept.map(column => design.labels[column])
}

// Returns the last label that's in the longer list more often than in the shorter.
fn disputed(more: [Text], fewer: [Text]) -> Text {
  more.last_where(label => more.count(each => each == label) > fewer.count(each => each == label))
    else panic("the longer list has more of some label")
}
