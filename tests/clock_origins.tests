// Where a clock starts says nothing about the records. If each product comes after its parts, the
// same readings in Unix time have to give the model that they give from time 0, or be refused.

import linfit { Row }
import random
import ./helpers { agrees, fit_named, redundant, row_of }

// The times are whole seconds, so adding an origin doesn't round them.
data Reading { y: F64, start: F64, end: F64, warmth: F64, batch: Int }

// They span from a minute to a month. The warmth follows a curve in time, but not exactly.
fn random_readings(edit rng: random.Rng) -> List<Reading> {
  count = 40 + rng.below(40)
  step = F64(2).pow(1.0 + 14.0 * rng.float()).round()
  batches = 1 + rng.below(4)
  scatter = [0.01, 0.1, 1.0][rng.below(3)]
  List.filled_by(count, at => {
    start = step * F64(at)
    warmth = (2.0 * F64(at) / F64(count) - 1.0).powi(2) + scatter * rng.normal()
    end = start + (step * 40.0 * rng.float()).round()
    Reading { y: warmth + rng.normal(), start, end, warmth, batch: at * batches / count }
  })
}

// `hours` is the start in other units, so it's implied only up to rounding.
fn Reading.row(self, origin: F64) -> Row {
  row_of(
    [
      ("y", @y),
      ("start", origin + @start),
      ("end", origin + @end),
      ("hours", (origin + @start) / 3600.0),
      ("warmth", @warmth),
    ],
    [("g", "{@batch}")],
  )
}

// In each of these, a product comes after its parts, and a rounded copy after its original.
const families: List<Text> = [
  "start start:start start:start:start",
  "start start:start hours hours:hours",
  "start end start:end",
  "g start g:start start:start g:start:start",
  "warmth start warmth:start",
]

fn random_terms(edit rng: random.Rng) -> Text {
  var terms = List<Text>()
  for _ in 0..1 + rng.below(3) {
    names = families[rng.below(families.size)].words().list()
    terms.push(names[..1 + rng.below(names.size)].join(" "))
  }

  terms.join(" ")
}

test "a clock's origin never changes which columns are redundant" (seed: u32) {
  var rng = random.new(seed)
  readings = random_readings(edit rng)
  terms = random_terms(edit rng)
  near = fit_named(readings.map(reading => reading.row(0.0)), terms)
  far = fit_named(readings.map(reading => reading.row(1.8e9)), terms) catch problem {
    // Only a real column may be refused.
    expect problem is :nearly_implied(label) and near.column(label)?.coefficient is not none
    return
  }

  expect redundant(far) == redundant(near)
  expect near.residual_sd is some(sd) and agrees(far.residual_sd, sd)
}

test "a cube is implied if rounding in a copy that stands in for its field outweighs its curve" {
  var rng = random.new(2466466523)
  records = random_readings(edit rng).map(reading => reading.row(1.8e9))
  model = fit_named(records, "hours start start:start start:start:start")
  expect redundant(model) == ["start", "start:start:start"]
}
