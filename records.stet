// How the caller's records are read, and what can be wrong with one.

pub type Value = number(F64) | category(Text) | missing

// A type whose fields a model can read by name.
pub trait Record {
  // Returns none if there's no such field, and :missing if this record has no value for it.
  field(self, name: Str) -> Value? uses nothing
}

// A record for data that has no type of its own, such as a file whose columns aren't known ahead.
pub data Row { values: Map<Text, Value> }

pub fn Row.new(values: [(Text, Value)]) -> Row { Row { values: Map.of_pairs(values) } }

pub Row is Record {
  fn field(self, name: Str) -> Value? { try @values.get(name) }
}

pub type RecordProblem =
  | no_such_field(field: Text)
  | not_a_number(field: Text)
  | not_a_category(field: Text)
  | not_finite(field: Text)
  | product_out_of_range(term: Text)
  | missing(field: Text)
  | unseen_category(field: Text, category: Text)
  // The record would need a redundant column to have a coefficient. It has a combination of
  // categories that never occurred, or breaks a relation that held in all the fitted records.
  | not_estimable(column: Text)
  | prediction_out_of_range

pub RecordProblem is Shown {
  fn text(self) -> Text {
    match self {
      :no_such_field(field) => "there's no field named \"{field}\""
      :not_a_number(field) => "{field} is used as a number, but holds a category"
      :not_a_category(field) => "{field} is used as a category, but holds a number"
      :not_finite(field) => "{field} isn't a finite number"
      :product_out_of_range(term) => "{term} is too large or small for a float"
      :missing(field) => "{field} is missing"
      :unseen_category(field, category) => "{field} \"{category}\" was never seen in fitting"
      :not_estimable(column) => "the fitted records don't determine the effect of {column}"
      :prediction_out_of_range => "the prediction is too large for a float"
    }
  }
}

pub type Kind = numeric | categorical

// A field, and how a model uses it.
pub data Variable { field: Text, kind: Kind }

pub spec fn has_category(record: any Record, field: Str, category: Str) -> Bool {
  record.field(field) is some(:category(held)) and held == category
}

// Whether the record has a value that a model can use for this variable.
pub spec fn supplies(record: any Record, variable: Variable) -> Bool {
  match record.field(variable.field) {
    some(:number(x)) => variable.kind == :numeric and x.is_finite()
    some(:category(_)) => variable.kind == :categorical
    else => false
  }
}

// Whether the problem names this variable's field, and says truly why the record doesn't supply it.
pub spec fn is_flaw(problem: RecordProblem, record: any Record, variable: Variable) -> Bool {
  value = record.field(variable.field)
  match problem {
    :no_such_field(field) => field == variable.field and value is none
    :missing(field) => field == variable.field and value is some(:missing)
    :not_finite(field) =>
      field == variable.field and value is some(:number(x)) and not x.is_finite()
    :not_a_number(field) =>
      field == variable.field and variable.kind == :numeric and value is some(:category(_))
    :not_a_category(field) =>
      field == variable.field and variable.kind == :categorical and value is some(:number(_))
    else => false
  }
}

// Returns the record's value for a variable, which is missing or else of the variable's kind.
pub fn read_value(record: any Record, variable: Variable) -> Value fails RecordProblem {
  value = record.field(variable.field) else fail :no_such_field(variable.field)
  match value {
    :number(_) if variable.kind == :categorical => fail :not_a_category(variable.field)
    :number(x) if not x.is_finite() => fail :not_finite(variable.field)
    :category(_) if variable.kind == :numeric => fail :not_a_number(variable.field)
    else => value
  }
}
