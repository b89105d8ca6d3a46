// Times both questions against the fit, on 300,000 records and 500 columns. Run it by building it:
//
//     stet build slow/speed.stet -o tmp/speed && tmp/speed

import linfit { Value, categorical, interaction, numeric }
import random
import /test/checks { confirm }

data Visit { cost: F64, age: F64, clinic: Int, ward: Int }

Visit is linfit.Record {
  fn field(self, name: Str) -> Value? {
    match name {
      "cost" => :number(@cost)
      "age" => :number(@age)
      "clinic" => :category("{@clinic}")
      "ward" => :category("{@ward}")
      else => none
    }
  }
}

// If `is_nested`, each clinic has one ward. Most columns are then empty, so the fit is quick.
fn time_questions(is_nested: Bool) {
  var rng = random.new(1)
  visits = List.filled_by(300_000, _ => {
    clinic = rng.below(50)
    ward = if is_nested { clinic % 9 } else { rng.below(9) }
    age = 90.0 * rng.float()
    Visit { cost: age + F64(clinic) + rng.normal(), age, clinic, ward }
  })

  clinic = categorical("clinic")
  ward = categorical("ward")
  terms = [numeric("age"), clinic, ward, interaction(clinic, ward)]

  started = Clock.monotonic()
  model = linfit.fit(visits, "cost", terms)
  fitted = Clock.monotonic()
  comparison = model.compare("clinic")
  compared = Clock.monotonic()
  tests = model.adjusted_tests().tests
  (fit, compare, adjust) = (fitted - started, compared - fitted, Clock.monotonic() - compared)
  Console.print("{model.columns.size} columns: fit {fit}, compare {compare}, adjust {adjust}")

  confirm(comparison.differences.size == 1225, "every pair")
  confirm(comparison.differences.all(each => each.is_determined() != is_nested), "determined pairs")
  confirm(tests[1].df == if is_nested { 41 } else { 49 }, "the clinics' degrees of freedom")
  confirm(compare <= fit, "a comparison takes at most one fit's time")
  confirm(adjust <= fit * terms.size, "adjusted tests take at most one fit's time for each term")
}

fn main() {
  time_questions(false)
  time_questions(true)
}
