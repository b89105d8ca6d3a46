// Finds which records a model can use, and the categories that they have.

import ./categories { Categories, Tally, count_in, is_positive, was_seen }
import ./linfit { FitError }
import ./observations { Observations }
import ./records { Record, RecordProblem, Value, Variable, has_category, read_value }
import ./terms { Term }

// Whether a record has a value for the outcome, and for every field that a term names.
pub spec fn is_usable(record: any Record, outcome: Str, terms: [Term]) -> Bool {
  record.field(outcome) is not some(:missing) and every term in terms {
    every variable in term.factors { record.field(variable.field) is not some(:missing) }
  }
}

// The number of usable records that have this category.
pub spec fn usable_with<R: Record>(
  records: [R],
  outcome: Str,
  terms: [Term],
  field: Str,
  category: Str,
) -> Int {
  records.count(
    record => is_usable(record, outcome, terms) and has_category(record, field, category)
  )
}

// Whether each category that the record has in a term's field is among these.
pub spec fn has_all_of(tally: Tally, record: any Record, terms: [Term]) -> Bool {
  every term in terms {
    every variable in term.factors {
      if record.field(variable.field) is some(:category(held)) {
        was_seen(tally, variable.field, held)
      }
    }
  }
}

// The positions of the records that can and can't be used, and what the usable ones hold.
pub data Sample {
  usable: List<Size>,
  skipped: List<Size>,
  outcomes: List<F64>,
  categories: Frozen<Categories>,
  observations: Observations,
}

pub fn survey<R: Record>(records: [R], outcome: Str, terms: [Term], min_count: Size) -> Sample
    fails FitError {
  claim if succeeds { result.usable.size + result.skipped.size == records.size }
  claim if succeeds {
    result.usable.size == records.count(record => is_usable(record, outcome, terms))
  }

  claim if succeeds { result.outcomes.size == result.usable.size }
  claim if succeeds {
    every field: Text, category: Text {
      if was_seen(result.categories.tally, field, category) {
        any record in records {
          is_usable(record, outcome, terms) and has_category(record, field, category)
        }
      }
    }
  }

  claim if succeeds {
    every record in records {
      if is_usable(record, outcome, terms) { has_all_of(result.categories.tally, record, terms) }
    }
  }

  claim if succeeds {
    every term in terms {
      every variable in term.factors {
        every category: Text {
          result.categories.is_rare(variable.field, category)
            == (0 < usable_with(records, outcome, terms, variable.field, category) < min_count)
        }
      }
    }
  }

  variables = variables_of(outcome, terms)
  var usable = List<Size>(), skipped = List<Size>(), outcomes = List<F64>()
  var tally: Tally = Map(), observations = Observations(variables)
  for position, record in records {
    // These steps say what the loop keeps true. Without them, the proof is slow and unsteady.
    invariant usable.size == records[..position].count(each => is_usable(each, outcome, terms))
    invariant every done in records[..position] {
      if is_usable(done, outcome, terms) { has_all_of(tally, done, terms) }
    }

    invariant is_positive(tally)
    invariant every variable in variables {
      every category: Text {
        count_in(tally, variable.field, category)
          == usable_with(records[..position], outcome, terms, variable.field, category)
      }
    }

    values = read_values(record, variables) catch problem { fail :bad_record(position, problem) }
    prove is_usable(record, outcome, terms) == not values.has(:missing)
    if values[0] is :number(y) and not values.has(:missing) {
      usable.push(position)
      outcomes.push(y)
      observations.add(values)
      note_categories(edit tally, variables, values)
      prove has_all_of(tally, record, terms)
    } else {
      skipped.push(position)
    }
  }

  categories = Frozen.of(Categories { tally, min_count })
  Sample { usable, skipped, outcomes, categories, observations }
}

fn note_categories(edit tally: Tally, variables: [Variable], values: [Value]) {
  require values.size == variables.size

  // No field's category is given twice.
  proved require every i, value in values {
    every j in 0..i {
      if value is :category(_) and values[j] is :category(_) {
        variables[i].field != variables[j].field
      }
    }
  }

  claim every field: Text, category: Text {
    was_seen(tally, field, category)
      == (was_seen(old tally, field, category)
        or any i, value in values { variables[i].field == field and value == :category(category) })
  }

  claim every field: Text, category: Text {
    count_in(tally, field, category)
      == count_in(old tally, field, category) + Int(any i, value in values {
        variables[i].field == field and value == :category(category)
      })
  }

  claim if is_positive(old tally) { is_positive(tally) }

  for index, value in values {
    invariant if is_positive(old tally) { is_positive(tally) }
    invariant every field: Text, category: Text {
      count_in(tally, field, category)
        == count_in(old tally, field, category) + Int(any i in 0..index {
          variables[i].field == field and values[i] == :category(category)
        })
    }

    invariant every field: Text, category: Text {
      was_seen(tally, field, category)
        == (was_seen(old tally, field, category) or any i in 0..index {
          variables[i].field == field and values[i] == :category(category)
        })
    }

    :category(category) = value else continue
    tally.get_or_insert(variables[index].field, Map()).get_or_insert(category, 0) += 1
  }
}

// Returns the outcome, and then each other variable that the terms name, once.
fn variables_of(outcome: Str, terms: [Term]) -> List<Variable> {
  claim result.size > 0 and result[0].field == outcome and result[0].kind == :numeric
  claim every term in terms {
    every factor in term.factors { result.has(factor) }
  }

  claim every variable in result {
    variable.field == outcome or any term in terms { term.factors.has(variable) }
  }

  claim every i, variable in result { not result[..i].has(variable) }

  var variables: List<Variable> = [Variable { field: outcome, kind: :numeric }]
  for term in terms {
    for factor in term.factors { variables.push_unique(factor) }
  }

  variables
}

fn read_values(record: any Record, variables: [Variable]) -> List<Value> fails RecordProblem {
  claim if succeeds {
    result.size == variables.size and every index, variable in variables {
      identical(record.field(variable.field), some(result[index]))
        and (variable.kind != :numeric or result[index] is not :category(_))
    }
  }

  variables.map(variable => read_value(record, variable))
}
