// Tests each term for what it adds to all the terms that don't contain it.

import ./design { Design }
import ./inference { TermTest, term_test }
import ./linfit { FitError }
import ./numeric/least_squares { Matrix, Solution }
import ./report
import ./sample { Sample }
import ./terms { Term }

// One test for each term, in order.
pub data AdjustedTests { tests: List<TermTest> }

// The tests, as a table for a person to read.
pub fn AdjustedTests.summary(self) -> Text { report.term_table(@tests) }

// The model whose terms are tested.
type Whole { terms: [Term], sample: read Sample, design: read Design, solution: read Solution }

// A term that's fitted last, after those that don't contain it, so that it makes no difference
// which columns the whole model left out. Its own columns are those from `start` on.
type Refit { term: read Term, design: Design, matrix: Matrix, start: Size, solution: Solution }

// Where columns cancel enough to lose this share, it matters which of two rounded copies is kept.
const sensitive_share = 1e-4

internal fn test_terms(
  terms: [Term],
  sample: Sample,
  design: Design,
  solution: Solution,
) -> AdjustedTests fails FitError {
  whole = Whole { terms, sample, design, solution }
  standard = whole.standard_order()
  AdjustedTests { tests: terms.map(term => whole.test_term(term, standard)) }
}

// An order that doesn't depend on the caller's. Easy terms are first, so that no columns have to
// cancel to stand in for them. Of two copies, the one that other terms multiply is first.
fn Whole.standard_order(self) -> List<Term> {
  var keyed = @terms.map(term => {
    uses = @terms.count(other => other.contains(term))
    ((@sample.observations.difficulty(term), -uses, term.name()), term)
  })

  keyed.sort_by(((key, _)) => key)
  keyed.map(((_, term)) => term)
}

// Near the tolerance, the order of the other terms can decide which columns are kept. So the
// degrees of freedom are always the standard order's, or the exact ones if that order is refused.
fn Whole.test_term(self, term: Term, standard: [Term]) -> TermTest fails FitError {
  (first, is_exact) = {
    refit = @refit(term, standard)
    is_confirmed_exactly = @confirm(refit)
    (refit, is_confirmed_exactly)
  } catch :nearly_implied(label) {
    return @test_by_counts(term) else fail :nearly_implied(label)
  }

  is_sensitive = not is_exact and max(first.solution.rounding, @solution.rounding) > sensitive_share
  is_disputed = @dispute(first) is not none
  if not is_sensitive and not is_disputed { return @tested(first) }

  // The caller's order chooses between copies, so long as that changes no degrees of freedom.
  second = @refit(term, @terms)
  if @dispute(second) is some(label) { fail :nearly_implied(label) }
  _ = @confirm(second) catch problem {
    if is_disputed { fail problem }
    return @tested(first)
  }

  (ours, theirs) = (first.own_labels(), second.own_labels())
  if ours.size > theirs.size { fail :nearly_implied(disputed(ours, theirs)) }
  if theirs.size > ours.size { fail :nearly_implied(disputed(theirs, ours)) }
  @tested(second)
}

// Dropping a column that floats can't fit does no harm if a later one takes its place. So this
// refits in the caller's order, and answers if that keeps as many columns as exact arithmetic
// would. A term with no degrees of freedom needs only its own to agree.
fn Whole.test_by_counts(self, term: Term) -> TermTest? fails FitError {
  refit = @refit(term, @terms)
  if @dispute(refit) is not none { return none }

  all = List.filled(refit.matrix.width, true)
  independent = @sample.observations.independent_columns(refit.design, refit.matrix, all)
  df = independent[refit.start..].count(is_kept => is_kept)
  has_exact_rank = refit.solution.rank() == independent.count(is_kept => is_kept)
  if refit.own_labels().size != df or (df > 0 and not has_exact_rank) { return none }
  @tested(refit)
}

fn Whole.refit(self, term: Term, order: [Term]) -> Refit fails FitError {
  others = order.filter(other => not other.contains(term))
  design = Design.new(others + [term], @sample.categories, @design.labels.size)
    else panic("some of the terms have no more columns than all of them")
  matrix = @sample.observations.matrix(design)
  solution = least_squares.solve(
    matrix,
    @sample.outcomes,
    column => design.numeric_fields(column),
  ) catch problem {
    fail :nearly_implied(design.labels[problem.column])
  }

  Refit { term, start: design.terms[others.size].first_column, design, matrix, solution }
}

fn Whole.confirm(self, refit: Refit) -> Bool fails FitError {
  @sample.confirm(refit.design, refit.matrix, refit.solution)
}

// With every term in it, a refit is the whole model in another order. If that changes how many
// columns are kept, one is so near the tolerance that the order decides it. Returns its label.
fn Whole.dispute(self, refit: Refit) -> Text? {
  has_every_term = @terms.all(other => refit.term.contains(other) or not other.contains(refit.term))
  if refit.solution.rank() > @solution.rank() {
    disputed(kept_labels(refit.design, refit.solution), kept_labels(@design, @solution))
  } else if refit.solution.rank() < @solution.rank() and has_every_term {
    disputed(kept_labels(@design, @solution), kept_labels(refit.design, refit.solution))
  } else {
    none
  }
}

fn Whole.tested(self, refit: Refit) -> TermTest fails FitError {
  (df, explained) = refit.solution.added_from(refit.start, refit.matrix)
  term_test(refit.term.name(), df, explained, @solution)
}

// The labels of the term's own kept columns.
fn Refit.own_labels(self) -> List<Text> { kept_labels(@design, @solution, @start) }

fn kept_labels(design: Design, solution: Solution, start: Size = 0) -> List<Text> {
  kept = List
    .filled_by(design.labels.size, column => column)
    .filter(column => { column >= start and solution.kept(column) is not none })

  kept.map(column => design.labels[column])
}

// Returns the last label that's in the longer list more often than in the shorter.
fn disputed(more: [Text], fewer: [Text]) -> Text {
  more.last_where(label => more.count(each => each == label) > fewer.count(each => each == label))
    else panic("the longer list has more of some label")
}
