// The terms that a model is described by.

import ./records { Variable }

// The product of one or more variables.
pub type Term { pub readonly factors: List<Variable> }

// A quantity, which gets one column.
pub fn numeric(field: Str) -> Term { Term { factors: [Variable { field, kind: :numeric }] } }

// A category, which gets an indicator column for each value that it has in the usable records.
pub fn categorical(field: Str) -> Term {
  Term { factors: [Variable { field, kind: :categorical }] }
}

// The product of each column of one term with each column of another. Either may be an interaction.
pub fn interaction(a: Term, b: Term) -> Term { Term { factors: a.factors + b.factors } }

// The term's fields, as in "size:region".
pub fn Term.name(self) -> Text { @factors.map(factor => factor.field).join(":") }
