// However many records were fitted, a new one is predicted if it keeps their relations up to
// rounding, and is refused if it plainly doesn't.

import linfit { Row, fit, interaction, numeric }
import random
import ./helpers { number_in, row_of }

// The duration is implied by the start and end, and the curve by the start and its square. Adding
// the origin rounds both times.
fn random_job(edit rng: random.Rng, origin: F64, span: F64) -> Row {
  share = rng.float()
  duration = rng.float()
  row_of([
    ("y", rng.normal()),
    ("start", origin + span * share),
    ("end", origin + (span * share + duration)),
    ("duration", duration),
    ("curve", 4.0 * share * (1.0 - share)),
  ])
}

fn moved(record: Row, field: Str, amount: F64) -> Row {
  var other = copy record
  other.values[field] = :number(number_in(record, field) + amount)
  other
}

test "the number of fitted records doesn't decide what's predicted" (seed: u32) {
  var rng = random.new(seed)
  origin = [0.0, 1.8e9][rng.below(2)]
  span = [3600.0, 86_400.0][rng.below(2)]
  records = List.filled_by(30 << rng.below(8), _ => random_job(edit rng, origin, span))
  start = numeric("start")
  (between, field) = if rng.below(2) == 0 {
    (numeric("end"), "duration")
  } else {
    (interaction(start, start), "curve")
  }

  model = fit(records, "y", [start, between, numeric(field)])
  expect model.tests[2].is_redundant()

  // A Unix time is rounded by 1e-7, so this is 2,000 times what rounding does.
  amount = [2e-4, -2e-4][rng.below(2)]
  for record in [records[0], random_job(edit rng, origin, span)] {
    expect model.predict(record) succeeds
    expect model.predict(moved(record, field, amount)) fails :not_estimable(field)
  }
}

test "a fitted record is predicted even if it alone is off from a relation" (seed: u32) {
  var rng = random.new(seed)
  var records = List.filled_by(1000, _ => random_job(edit rng, 1.8e9, 3600.0))

  // This is within the tolerance, which is a share of the whole columns' lengths.
  records[0] = moved(records[0], "duration", 1e-3 * rng.float())
  model = fit(records, "y", [numeric("start"), numeric("end"), numeric("duration")])
  expect model.tests[2].is_redundant()
  expect model.predict(records[0]) succeeds
}
