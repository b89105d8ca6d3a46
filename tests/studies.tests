// Small random data sets and models, for the tests that compare the package with a reference.

import linfit { Model, Row, fit }
import random
import ./exact { Vector, column_of, independent }
import ./helpers { categories_in, mapped, number_in, parse_terms, row_of, terms_for }

// The fields x and z are numeric, and g and h are categorical. A term is a list of fields.
pub data Study { records: List<Row>, terms: List<List<Text>> }

// Values are few, so that empty cells, lone categories and implied columns are all common.
pub fn random_record(edit rng: random.Rng, spread: Int) -> Row {
  row_of(
    [
      ("y", F64(rng.below(20))),
      ("x", F64(rng.below(spread + 2) - 1)),
      ("z", F64(rng.below(spread))),
    ],
    [("g", "g{rng.below(spread)}"), ("h", "h{rng.below(2)}")],
  )
}

pub fn random_study(edit rng: random.Rng) -> Study {
  spread = 1 + rng.below(4)
  records = List.filled_by(1 + rng.below(24), _ => random_record(edit rng, spread))
  terms = List.filled_by(rng.below(5), _ => {
    List.filled_by(1 + rng.below(5) / 2, _ => "{["x", "z", "g", "h"][rng.below(4)]}")
  })

  Study { records, terms }
}

// Like random_study, but x and y may be far from 0, so that columns nearly cancel. The outcome
// may also follow x closely or exactly. Every number is still whole. Its fit may be refused as
// nearly implied.
pub fn distant_study(edit rng: random.Rng) -> Study {
  var study = random_study(edit rng)
  x_origin = [0.0, 2027.0, 200_000.0, 1.8e9][rng.below(4)]
  x_step = [1.0, 601.0, 86_400.0][rng.below(3)]
  y_origin = [0.0, 1.8e9, 1.8e15][rng.below(3)]
  (slope, curve) = [(0.0, 0.0), (1e6, 0.0), (3.0, 1.0)][rng.below(3)]
  noise = F64(min(rng.below(4), 1))
  xs = study.numbers("x")
  for at, y in study.numbers("y") {
    x = xs[at]
    study.records[at].values["x"] = :number(x_origin + x_step * x)
    study.records[at].values["y"] = :number(y_origin + slope * x + curve * x * x + noise * y)
  }

  // Random terms seldom make a polynomial, whose columns cancel the most.
  powers: List<List<Text>> = [["x"], ["x", "x"]]
  study.terms = powers[..rng.below(3)] + study.terms
  study
}

// A distant study, without the terms that would have its fit refused.
pub fn fittable_distant_study(edit rng: random.Rng) -> Study {
  var study = distant_study(edit rng)
  for term in replace(edit study.terms, []) {
    study.terms.push(term)
    _ = study.fitted() catch :nearly_implied(_) { _ = study.terms.pop() }
  }

  study
}

// Runs g start one after another, and are read at even steps. Each reading has a time on the Unix
// clock and an elapsed one, and lasts for a span until its end. Every number is whole.
pub fn clock_study(edit rng: random.Rng) -> Study {
  origin = [1.7e9, 1.7e12, 1.7e15][rng.below(3)]
  gap = [1.0, 60.0, 3600.0][rng.below(3)]
  step = [1.0, 600.0, 1e6][rng.below(3)]
  readings = 3 + rng.below(3)
  records = List.filled_by(readings * (2 + rng.below(2)), at => {
    var record = random_record(edit rng, 9)
    elapsed = step * F64(at % readings)
    time = origin + gap * F64(at / readings) + elapsed
    span = F64(1 + rng.below(10))
    record.values["g"] = :category("g{at / readings}")
    for (field, x) in [("elapsed", elapsed), ("time", time), ("span", span), ("end", time + span)] {
      record.values[field] = :number(x)
    }

    record
  })

  families = ["elapsed time g g:time g:elapsed z", "time end span time:span time:time g z"]
  var terms = parse_terms(families[rng.below(2)])
  rng.shuffle(edit terms)
  terms.truncate(2 + rng.below(5))
  if rng.below(2) == 0 { terms.sort_by(fields => fields.size > 1) }
  Study { records, terms }
}

// The same study, with one field's numbers changed.
pub fn Study.mapped(self, field: Str, change: fn(F64) -> F64) -> Study {
  Study { records: mapped(@records, field, change), terms: @terms }
}

// The package also gets an incomplete record, which has to make no difference.
pub fn Study.fitted(self) -> Model {
  var incomplete = copy @records[0]
  incomplete.values["y"] = :missing
  incomplete.values["g"] = :category("only here")
  fit([incomplete].list() + @records, "y", terms_for(@records[0], @terms))
}

pub fn Study.numbers(self, field: Str) -> List<F64> {
  @records.map(record => number_in(record, field))
}

// The labels of the intercept and of these terms' columns.
pub fn Study.labels(self, terms: [List<Text>]) -> List<Text> {
  ["(intercept)"].map(label => "{label}") + terms.flat_map(fields => @term_labels(fields))
}

fn Study.term_labels(self, fields: [Text]) -> List<Text> {
  field = fields[0]
  var own = categories_in(@records, field).map(category => "{field}[{category}]")
  if own.is_empty() { own.push(field) }
  if fields.size == 1 { return own }
  own.flat_map(first => @term_labels(fields[1..]).map(rest => "{first}:{rest}"))
}

// The independent columns among the intercept's and these terms'.
pub fn Study.exact_columns(self, terms: [List<Text>]) -> List<Vector> {
  independent(@labels(terms).map(label => column_of(@records, label)))
}
