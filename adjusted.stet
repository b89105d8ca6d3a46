// Tests each term for what it adds to all the terms that don't contain it.

import ./design { Design }
import ./inference { TermTest, term_test }
import ./linfit { FitError }
import ./numeric/least_squares { Solution }
import ./redundancy { Confirmed, Proposal, kept_labels }
import ./report
import ./sample { Sample }
import ./terms { Term }

// One test for each term, in order.
pub data AdjustedTests { tests: List<TermTest> }

// The tests, as a table for a person to read.
pub fn AdjustedTests.summary(self) -> Text { report.term_table(@tests) }

// The model whose terms are tested.
type Whole { terms: [Term], sample: read Sample, design: read Design, solution: read Solution }

// Where columns cancel enough to lose this share, it matters which of two rounded copies is kept.
const sensitive_share = 1e-4

internal fn test_terms(
  terms: [Term],
  sample: Sample,
  design: Design,
  solution: Solution,
) -> AdjustedTests fails FitError {
  whole = Whole { terms, sample, design, solution }
  standard = whole.standard_order()
  AdjustedTests { tests: terms.map(term => whole.test_term(term, standard)) }
}

// An order that doesn't depend on the caller's. Easy terms are first, so that no columns have to
// cancel to stand in for them. Of two copies, the one that other terms multiply is first.
fn Whole.standard_order(self) -> List<Term> {
  var keyed = @terms.map(term => {
    uses = @terms.count(other => other.contains(term))
    ((@sample.observations.difficulty(term), -uses, term.name()), term)
  })

  keyed.sort_by(((key, _)) => key)
  keyed.map(((_, term)) => term)
}

// Near the tolerance, the order of the other terms can decide which columns are kept. So the
// degrees of freedom are always the standard order's, or the exact ones if that order is refused.
fn Whole.test_term(self, term: Term, standard: [Term]) -> TermTest fails FitError {
  first = @refit(term, standard).confirm(@sample.observations) catch :nearly_implied(label) {
    return @test_by_counts(term) else fail :nearly_implied(label)
  }

  is_sensitive = first.grounds == :rounding
    and max(first.solution.rounding, @solution.rounding) > sensitive_share
  is_disputed = @dispute(term, kept_labels(first.design, first.solution)) is not none
  if not is_sensitive and not is_disputed { return @tested(term, first) }

  // The caller's order chooses between copies, so long as that changes no degrees of freedom.
  proposal = @refit(term, @terms)
  if @dispute(term, proposal.kept_labels()) is some(label) { fail :nearly_implied(label) }
  second = proposal.confirm(@sample.observations) catch problem {
    if is_disputed { fail problem }
    return @tested(term, first)
  }

  (ours, theirs) = (own_labels(first), own_labels(second))
  if ours.size > theirs.size { fail :nearly_implied(disputed(ours, theirs)) }
  if theirs.size > ours.size { fail :nearly_implied(disputed(theirs, ours)) }
  @tested(term, second)
}

// Refits in the caller's order, and answers if that keeps as many columns as exact arithmetic
// would.
fn Whole.test_by_counts(self, term: Term) -> TermTest? fails FitError {
  proposal = @refit(term, @terms)
  if @dispute(term, proposal.kept_labels()) is not none { return none }
  @tested(term, try proposal.confirm_counts(@sample.observations))
}

// Fits the term last, after those that don't contain it, so that it makes no difference which
// columns the whole model left out.
fn Whole.refit(self, term: Term, order: [Term]) -> Proposal fails FitError {
  others = order.filter(other => not other.contains(term))
  design = Design.new(others + [term], @sample.categories, @design.labels.size)
    else panic("some of the terms have no more columns than all of them")
  matrix = @sample.observations.matrix(design)
  Proposal(design, matrix, @sample.outcomes)
}

// With every term in it, a refit is the whole model in another order. If that changes how many
// columns are kept, one is so near the tolerance that the order decides it. Returns its label.
fn Whole.dispute(self, term: Term, kept: [Text]) -> Text? {
  has_every_term = @terms.all(other => term.contains(other) or not other.contains(term))
  if kept.size > @solution.rank() {
    disputed(kept, kept_labels(@design, @solution))
  } else if kept.size < @solution.rank() and has_every_term {
    disputed(kept_labels(@design, @solution), kept)
  } else {
    none
  }
}

fn Whole.tested(self, term: Term, refit: Confirmed) -> TermTest fails FitError {
  (df, explained) = refit.solution.added_from(refit.design.last_term_start(), refit.matrix)
  term_test(term.name(), df, explained, @solution)
}

// The labels of the tested term's own kept columns.
fn own_labels(refit: Confirmed) -> List<Text> {
  kept_labels(refit.design, refit.solution, refit.design.last_term_start())
}

// Returns the last label that's in the longer list more often than in the shorter.
fn disputed(more: [Text], fewer: [Text]) -> Text {
  more.last_where(label => more.count(each => each == label) > fewer.count(each => each == label))
    else panic("the longer list has more of some label")
}
