// Tests each term for what it adds to all the terms that don't contain it.
//
// The term is refitted last, after those others, so it makes no difference which columns the full
// model left out. But near the tolerance, the others' order can decide which columns a refit keeps.
// So the degrees of freedom are always those of a standard order, or the exact ones if that order
// is refused. The caller's order may supply the figures, but only if it has the same.

import ./design { Design }
import ./inference { TermTest, test_against_noise }
import ./linfit { FitError }
import ./numeric/least_squares { Solution }
import ./ordering
import ./redundancy { Confirmed, Proposal, kept_labels }
import ./report
import ./sample { Sample }
import ./terms { Term }

// One test for each term, in order.
pub data AdjustedTests { tests: List<TermTest> }

// The tests, as a table for a person to read.
pub fn AdjustedTests.summary(self) -> Text { report.term_table(@tests) }

// The model whose terms are tested. They're in the caller's order.
type FullModel { terms: [Term], sample: read Sample, design: read Design, solution: read Solution }

internal fn test_each_term(
  terms: [Term],
  sample: Sample,
  design: Design,
  solution: Solution,
) -> AdjustedTests fails FitError {
  full = FullModel { terms, sample, design, solution }
  standard_order = ordering.standard_order(terms, sample.observations)
  tests = terms.map(term => {
    refit = full.answering_refit(term, standard_order)
    (df, explained) = refit.solution.added_from(refit.design.last_term_start(), refit.matrix)
    test_against_noise(term.name(), df, explained, solution)
  })

  AdjustedTests { tests }
}

// What came of a refit in the standard order.
type Standing =
  | settled(Confirmed)
  // It dropped a rounded copy, and columns cancel so far that it matters which copy is kept.
  | sensitive(Confirmed)
  // It and the full model disagree on how many columns to keep.
  | disputed(Confirmed)
  | refused(column: Text)

// Returns the refit that a term's test is taken from.
fn FullModel.answering_refit(self, term: Term, standard_order: [Term]) -> Confirmed fails FitError {
  observations = @sample.observations
  match take @standing(term, standard_order) {
    :settled(standard) => standard
    // The caller's order chooses between the copies, unless its own choice can't be confirmed.
    :sensitive(standard) => {
      proposal = @callers_refit(term)
      agreeing_with(standard, proposal.confirm(observations) catch _ { return standard })
    }
    // The dispute is harmless only if the caller's order agrees with both sides.
    :disputed(standard) => agreeing_with(standard, @callers_refit(term).confirm(observations))
    // Exact arithmetic takes the standard order's place.
    :refused(column) => {
      proposal = @refit(term, @terms)
      if @disputed_column(term, proposal.kept_labels()) is not none { fail :nearly_implied(column) }
      proposal.confirm_counts(observations) else fail :nearly_implied(column)
    }
  }
}

// Where columns cancel enough to lose this share, it matters which of two rounded copies is kept.
const sensitive_share = 1e-4

fn FullModel.standing(self, term: Term, standard_order: [Term]) -> Standing fails FitError {
  refit = @refit(term, standard_order).confirm(@sample.observations) catch :nearly_implied(column) {
    return :refused(column)
  }

  if @disputed_column(term, kept_labels(refit.design, refit.solution)) is not none {
    :disputed(refit)
  } else if refit.grounds == :rounding
      and max(refit.solution.rounding, @solution.rounding) > sensitive_share {
    :sensitive(refit)
  } else {
    :settled(refit)
  }
}

// Refits in the caller's order, and refuses if that's in dispute with the full model.
fn FullModel.callers_refit(self, term: Term) -> Proposal fails FitError {
  proposal = @refit(term, @terms)
  if @disputed_column(term, proposal.kept_labels()) is some(column) { fail :nearly_implied(column) }
  proposal
}

// Returns the caller's refit, and refuses if it gives the term other degrees of freedom.
fn agreeing_with(standard: Confirmed, take callers: Confirmed) -> Confirmed fails FitError {
  if surplus_label(own_labels(standard), own_labels(callers)) is some(column) {
    fail :nearly_implied(column)
  }

  callers
}

// Fits the term last, after those in this order that don't contain it.
fn FullModel.refit(self, term: Term, order: [Term]) -> Proposal fails FitError {
  others = order.filter(other => not other.contains(term))
  design = Design.new(others + [term], @sample.categories, @design.labels.size)
    else panic("some of the terms have no more columns than all of them")
  matrix = @sample.observations.matrix(design)
  Proposal(design, matrix, @sample.outcomes)
}

// A refit should keep no more columns than the full model, and just as many if it has every term.
// Otherwise one is so near the tolerance that the order decides it, and this returns its label.
fn FullModel.disputed_column(self, term: Term, kept: [Str]) -> Text? {
  has_every_term = @terms.all(other => term.contains(other) or not other.contains(term))
  if kept.size == @solution.rank() or (kept.size < @solution.rank() and not has_every_term) {
    return none
  }

  surplus_label(kept, kept_labels(@design, @solution))
}

// The labels of the tested term's own kept columns.
fn own_labels(refit: Confirmed) -> List<Str> {
  kept_labels(refit.design, refit.solution, refit.design.last_term_start())
}

// Returns the last label that the longer list has more often, or none if neither is longer.
fn surplus_label(a: [Str], b: [Str]) -> Text? {
  if a.size == b.size { return none }

  (more, fewer) = if a.size > b.size { (a, b) } else { (b, a) }
  more.last_where(label => more.count(each => each == label) > fewer.count(each => each == label))
    else panic("the longer list has more of some label")
}
