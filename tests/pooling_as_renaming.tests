// A pooled model gives exactly the answers that renaming its rare categories by hand would.

import linfit { Model, Row, fit }
import random
import ./helpers { categories_in, terms_for }
import ./studies { random_record, random_study }

// Both fields draw on these, which sort on either side of "(other)".
const names: List<Text> = ["a", "", "b", "(other)", "!", "(other", "c", "(Other)"]

// Later names are less likely, and any field may be missing.
fn long_tailed_record(edit rng: random.Rng) -> Row {
  var record = random_record(edit rng, 4)
  for field in ["g", "h"] {
    record.values[field] = :category(names[rng.below(1 + rng.below(names.size))])
  }

  if rng.below(5) == 0 { record.values[["y", "x", "g", "h"][rng.below(4)]] = :missing }
  record
}

data Trial { records: List<Row>, terms: List<List<Text>>, min_count: Size }

// Some term has g, and the first record is usable.
fn random_trial(edit rng: random.Rng) -> Trial {
  var terms = random_study(edit rng).terms
  if not terms.any(term => term.has("g")) { terms.push(["g"]) }

  var records: List<Row> = [random_record(edit rng, 4)]
  for _ in 0..rng.below(30) { records.push(long_tailed_record(edit rng)) }
  Trial { records, terms, min_count: rng.below(7) }
}

fn Trial.uses_field(self, field: Str) -> Bool {
  field == "y" or @terms.any(term => term.has(field))
}

fn Trial.is_rare(self, field: Str, category: Str) -> Bool {
  count = @records.count(record => {
    record.values[field] == :category(category)
      and not record.values.any((name, value) => value == :missing and @uses_field(name))
  })

  @uses_field(field) and 0 < count < @min_count
}

fn Trial.new_name(self, field: Str, category: Str) -> Text {
  if @is_rare(field, category) { "(other)" } else { category }
}

fn Trial.renamed(self, record: Row) -> Row {
  var renamed = copy record
  for field, value in record.values {
    if value is :category(category) {
      renamed.values[field] = :category(@new_name(field, category))
    }
  }

  renamed
}

// The pooled model, and then the one of the renamed records.
fn Trial.models(self) -> (Model, Model) {
  terms = terms_for(@records[0], @terms)
  by_hand = fit(@records.map(record => @renamed(record)), "y", terms)
  (fit(@records, "y", terms, by_hand.columns.size, @min_count), by_hand)
}

// A float prints with all its digits, so these texts are equal only if the answers are.
fn predicted(model: Model, record: Row) -> Text {
  { "{model.predict(record)}" } catch problem { "{problem}" }
}

fn compared(model: Model, reference: Str?, fixed: Row) -> Text {
  { "{model.compare("g", reference: reference, fixed: fixed)}" } catch error { "{error}" }
}

test "a pooled fit and its adjusted tests are those of the renamed records" (seed: u32) {
  var rng = random.new(seed)
  (pooled, by_hand) = random_trial(edit rng).models()
  expect pooled.columns == by_hand.columns and pooled.tests == by_hand.tests
  expect pooled.skipped == by_hand.skipped and pooled.residual_df == by_hand.residual_df
  expect pooled.residual_sd == by_hand.residual_sd and pooled.r_squared == by_hand.r_squared
  expect pooled.influences == by_hand.influences
  expect pooled.most_influential(30) == by_hand.most_influential(30)
  expect pooled.summary() == by_hand.summary()
  expect pooled.adjusted_tests() == by_hand.adjusted_tests()
}

test "the model lists just the categories that would be renamed" (seed: u32) {
  var rng = random.new(seed)
  trial = random_trial(edit rng)
  (pooled, by_hand) = trial.models()
  for field in ["g", "h"] {
    held = categories_in(trial.records, field)
    expect pooled.pooled(field) == held.filter(category => trial.is_rare(field, category))
    expect by_hand.pooled(field).is_empty()
  }
}

test "a record is predicted or refused as its renamed copy is" (seed: u32) {
  var rng = random.new(seed)
  trial = random_trial(edit rng)
  (pooled, by_hand) = trial.models()
  for record in trial.records + List.filled_by(20, _ => long_tailed_record(edit rng)) {
    expect predicted(pooled, record) == predicted(by_hand, trial.renamed(record))
  }
}

test "a comparison is answered or refused as one with renamed values is" (seed: u32) {
  var rng = random.new(seed)
  trial = random_trial(edit rng)
  (pooled, by_hand) = trial.models()
  unfixed = Row([])
  expect pooled.compare("g") == by_hand.compare("g")
  for name in names {
    expect compared(pooled, name, unfixed) == compared(by_hand, trial.new_name("g", name), unfixed)

    fixed = Row([("h", :category(name))])
    expect compared(pooled, none, fixed) == compared(by_hand, none, trial.renamed(fixed))
  }
}
