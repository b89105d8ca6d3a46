// The terms that a model is described by.

import ./records { Variable }

// The product of one or more variables.
pub type Term { internal factors: List<Variable> }

internal fn Term.of_variable(take variable: Variable) -> Term { Term { factors: [variable] } }

internal fn Term.times(self, other: Term) -> Term { Term { factors: @factors + other.factors } }

// Whether this term has all of the other's fields, each at least as often.
internal fn Term.contains(self, other: Term) -> Bool {
  claim result == every field: Text {
    @factors.count(each => each.field == field) >= other.factors.count(each => each.field == field)
  }

  other.factors.all(factor => @uses_of(factor.field) >= other.uses_of(factor.field))
}

fn Term.uses_of(self, field: Str) -> Int { @factors.count(factor => factor.field == field) }

// The term's fields, as in "size:region".
pub fn Term.name(self) -> Text { @factors.map(factor => factor.field).join(":") }
