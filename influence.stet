// Measures how much each record sways a fit.

import ./inference { finite, residual_sd }
import ./linfit { FitError }
import ./numeric/least_squares { Entry, Solution }

pub data Influence {
  // The record's index in the list that was fitted, counting those that were skipped.
  position: Size,
  fitted: F64,
  residual: F64,
  // The weight of the record's own outcome in its fitted value, from 0 to 1.
  leverage: F64,
  // The residual over its standard error. It's none if the leverage is 1 or the fit is exact.
  standardized_residual: F64? = none,
  // How far all the fitted values would move without this record. It's none in the same cases.
  cooks_distance: F64? = none,
}

internal fn measure(solution: Solution, row: [Entry], outcome: F64, position: Size) -> Influence
    fails FitError {
  (fitted, residual) = solution.value_and_residual(row, outcome)
  leverage = solution.own_leverage(row)
  var influence = Influence {
    position,
    fitted: finite(fitted),
    residual: finite(residual),
    leverage,
  }

  if leverage < 1.0 and residual_sd(solution) is some(sd) and sd > 0.0 {
    standardized = residual / sd / (1.0 - leverage).sqrt()
    influence.standardized_residual = standardized
    influence.cooks_distance =
      standardized.powi(2) * leverage / (1.0 - leverage) / F64(solution.rank())
  }

  influence
}

// Sorts the most influential record first. In an exact fit, only leverage tells records apart.
internal fn Influence.rank_key(self) -> (Bool, F64) {
  (@leverage < 1.0, -(@cooks_distance else @leverage))
}
