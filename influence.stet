// Measures how much each record sways a fit.

import ./inference { residual_sd }
import ./linfit { FitError, finite }
import ./numeric/least_squares { Entry, Solution }

pub data Influence {
  // The record's index in the list that was fitted, counting those that were skipped.
  position: Size,
  fitted: F64,
  residual: F64,
  // The weight of the record's own outcome in its fitted value, from 0 to 1.
  leverage: F64,
  // The residual over its standard error. It's none if the leverage is 1 or the fit is exact.
  standardized_residual: F64? = none,
  // How far all the fitted values would move without this record. It's none in the same cases.
  cooks_distance: F64? = none,
}

internal fn measure(solution: Solution, row: [Entry], outcome: F64, position: Size) -> Influence
    fails FitError {
  (fitted, residual) = solution.value_and_residual(row, outcome)
  leverage = solution.own_leverage(row)
  var influence = Influence {
    position,
    fitted: finite(fitted),
    residual: finite(residual),
    leverage,
  }

  if leverage < 1.0 and residual_sd(solution) is some(sd) and sd > 0.0 {
    standardized = residual / sd / (1.0 - leverage).sqrt()
    influence.standardized_residual = standardized
    influence.cooks_distance =
      standardized.powi(2) * leverage / (1.0 - leverage) / F64(solution.rank())
  }

  influence
}

// Returns the `count` most influential records. `rounding` is the share by which a leverage may be
// off, which decides what counts as a tie.
internal fn ranking(influences: [Influence], count: Size, rounding: F64) -> List<Influence> {
  var ranked = influences.sorted_by(record => (record.leverage < 1.0, -record.sway()))
  var start = 0
  while start < min(count, ranked.size) {
    var end = start + 1
    while end < ranked.size
        and ranked[end - 1].ties_with(ranked[end], rounding)
        and ranked[start].exceeds_by_at_most(ranked[end], widest_tie) {
      end += 1
    }

    ranked[start..end].sort_by(record => record.position)
    start = end
  }

  ranked.truncate(count)
  ranked
}

// However much rounding there is, a run of ties spans no more than this share of its sway, which is
// 1% of a Cook's distance.
const widest_tie = 0.005

// Rounding in a residual moves the sway by less than this, even if the residual should be 0.
const negligible_sway = 1e-10

// The root of Cook's distance, which is in proportion to the residual. In an exact fit, only
// leverage tells records apart.
fn Influence.sway(self) -> F64 { (@cooks_distance else @leverage).sqrt() }

fn Influence.ties_with(self, next: Influence, rounding: F64) -> Bool {
  if @leverage == 1.0 { return next.leverage == 1.0 }

  // A distance divides by 1 - leverage, which magnifies the rounding in each of the two.
  @exceeds_by_at_most(next, 2.0 * rounding / (1.0 - @leverage))
}

fn Influence.exceeds_by_at_most(self, other: Influence, share: F64) -> Bool {
  @sway() - other.sway() <= share * @sway() + negligible_sway
}
