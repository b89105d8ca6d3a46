// Compares adjusted means and their differences with exact arithmetic, on small random data.

import big { Integer }
import linfit { Estimate, Row }
import random
import ./exact { ExactFit, Vector, allowed_share, column_of, indicator }
import ./helpers { agrees, categories_in }
import ./studies { Study, fittable_distant_study, random_study }

data Question { field: Text, fixed: Row }

// Compares g, which is added to the terms if none has it. Other fields may get a record's value.
fn random_question(edit rng: random.Rng, edit study: Study) -> Question {
  if not study.terms.any(term => term.has("g")) { study.terms.push(["g"]) }

  var fixed = Row([])
  for field in ["x", "z", "h"] {
    if study.terms.any(term => term.has(field)) and rng.below(4) == 0 {
      fixed.values[field] = study.records[rng.below(study.records.size)].values[field]
    }
  }

  Question { field: "g", fixed }
}

// Each column's sum over the records, once they all have this category and the fixed values.
fn totals(study: Study, question: Question, category: Str) -> Vector {
  var records = copy study.records
  for edit record in records {
    record.values[question.field] = :category(category)
    for field, value in question.fixed.values { record.values[field] = value }
  }

  study.labels(study.terms).map(label => {
    var total = Integer.from_int(0)
    for x in column_of(records, label) { total = total.add(x) }
    total
  })
}

// All the columns, and which of them the earlier ones don't imply.
data Reference { columns: List<Vector>, kept: List<Size>, ys: Vector }

fn Reference.new(study: Study) -> Reference {
  columns = study.labels(study.terms).map(label => column_of(study.records, label))
  kept = study.exact_columns(study.terms).filter_map(column => columns.find(column))
  Reference { columns, kept: kept.map(index => Size(index)), ys: column_of(study.records, "y") }
}

// Returns the fitted value for the average of these totals, and its standard error for noise of 1.
// They're determined if the totals, as one more row, leave each implied column implied.
fn Reference.measure(self, row: Vector) -> (F64, F64)? {
  longer = List.filled_by(row.size, index => @columns[index] + [row[index]])
  kept = @kept.map(index => longer[index])
  if longer.any(column => ExactFit(kept, column).squares() > 0.0) { return none }

  // Adding a row shrinks its error by the same factor as it does the row's own indicator.
  count = @ys.size
  own = ExactFit(kept, indicator(count + 1, count)).residuals
  error = ExactFit(kept, @ys + [Integer.from_int(0)]).residuals[count]
  divisor = own[count] * F64(count)
  (-error / divisor, own[..count].sum(x => x * x).sqrt() / divisor)
}

fn check_against_exact(study: Study, question: Question, share: F64 = 1e-10) {
  model = study.fitted()
  comparison = model.compare(question.field, fixed: question.fixed)
  reference = Reference(study)
  variation = ExactFit(reference.columns[..1], reference.ys).squares().sqrt()
  expect comparison.means.map(mean => mean.category) == categories_in(study.records, question.field)

  var answers = List<(Estimate?, Vector)>()
  for mean in comparison.means {
    expect mean.count
      == study.records.count(record => record.values[question.field] == :category(mean.category))
    answers.push((mean.estimate, totals(study, question, mean.category)))
  }

  for difference in comparison.differences {
    first = totals(study, question, difference.category)
    second = totals(study, question, difference.less)
    answers.push((difference.estimate, List.filled_by(first.size, i => first[i].sub(second[i]))))
    expect (difference.t_test is not none) == ((difference.estimate?.standard_error else 0.0) > 0.0)
  }

  for (estimate, row) in answers {
    expected = reference.measure(row)
    expect (estimate is none) == (expected is none)
    (value, unit_error) = expected else continue
    allowed = 1e-15 * value.abs() + 1e-10 * variation * unit_error
    expect estimate is some(found) and found.value.is_near(value, allowed)
    if model.residual_sd is some(sd) {
      expect agrees(estimate?.standard_error, sd * unit_error, share)
    }
  }
}

test "means and differences are the exact ones, and have figures just when determined" (seed: u32) {
  var rng = random.new(seed), study = random_study(edit rng)
  question = random_question(edit rng, edit study)
  check_against_exact(study, question)
}

test "where columns nearly cancel, only standard errors lose digits" (seed: u32) {
  var rng = random.new(seed), study = fittable_distant_study(edit rng)
  question = random_question(edit rng, edit study)
  _ = study.fitted() catch :nearly_implied(_) { return }
  check_against_exact(study, question, 10.0 * allowed_share(study.exact_columns(study.terms)))
}
