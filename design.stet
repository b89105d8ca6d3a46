// Expands terms into labeled columns, and turns a record into a row of those columns.

import ./numeric/least_squares { Entry }
import ./numeric/precise { Precise }
import ./records { Record, RecordProblem, Variable, has_category, read_value }
import ./terms { Term }

pub const intercept_label = "(intercept)"

// A variable, and the place of each of its categories in sorted order. A numeric one has none.
type Factor { variable: Variable, places: Map<Text, Size> }

// A term's columns are first_column..first_column + width. Its last factor varies fastest.
pub type Expansion {
  pub readonly name: Text,
  pub readonly first_column: Size,
  pub readonly width: Size,
  factors: List<Factor>,
}

// Column 0 is the intercept, and each term's columns follow in order.
pub type Design { pub readonly terms: List<Expansion>, pub readonly labels: List<Text> }

// `categories` has the values that were seen for each categorical field. Returns none if there
// would be more than max_columns, which is found before any label is made.
pub fn Design.new(terms: [Term], categories: Map<Text, Set<Text>>, max_columns: Size) -> Design? {
  claim if result is some(design) { design.expands(terms, categories) }
  claim if result is some(design) {
    every term in terms {
      every variable in term.factors {
        every category: Text {
          design.knows(variable.field, category) == was_seen(categories, variable.field, category)
        }
      }
    }
  }

  if max_columns == 0 { return none }

  var expansions = List<Expansion>(), columns = 1
  for index, term in terms {
    invariant expansions.size == index
    invariant every i, expansion in expansions { expansion.expands(terms[i], categories) }

    factors = term.factors.map(variable => Factor(variable, categories))
    var width = 1
    for factor in factors { width = try width.checked_mul(factor.width()) }
    if width > max_columns - columns { return none }
    expansions.push(Expansion { name: term.name(), first_column: columns, width, factors })
    columns += width
  }

  var labels: List<Text> = [intercept_label]
  for expansion in expansions { labels.append(expansion.labels()) }
  Design { terms: expansions, labels }
}

fn Factor.new(variable: Variable, categories: Map<Text, Set<Text>>) -> Factor {
  claim result.variable == variable
  claim every category: Text {
    result.places.has(category) == was_seen(categories, variable.field, category)
  }

  var places = Map<Text, Size>()
  if categories.get(variable.field) is some(seen) {
    for place, category in seen.keys().sorted() { places[category] = place }
  }

  Factor { variable, places }
}

fn Factor.width(self) -> Size {
  match @variable.kind {
    :numeric => 1
    :categorical => @places.size
  }
}

fn Factor.labels(self) -> List<Text> {
  match @variable.kind {
    :numeric => [@variable.field]
    :categorical => @places.keys().map(category => "{@variable.field}[{category}]")
  }
}

fn Expansion.labels(self) -> List<Text> {
  var labels: List<Text> = [""]
  for index, factor in @factors {
    separator = if index == 0 { "" } else { ":" }
    parts = factor.labels()
    labels = labels.flat_map(start => parts.map(part => "{start}{separator}{part}"))
  }

  labels
}

// Returns one entry for the intercept and one for each term. The record's other columns are zero.
pub fn Design.row(self, record: any Record) -> List<Entry> fails RecordProblem {
  claim if succeeds { result.size == @terms.size + 1 }
  claim if succeeds {
    every field: Text, category: Text {
      if has_category(record, field, category) { @knows(field, category) }
    }
  }

  claim if fails RecordProblem.unseen_category(field, category) {
    has_category(record, field, category) and not @knows(field, category)
  }

  var entries: List<Entry> = [Entry { column: 0, value: 1.0 }]
  for term in @terms { entries.push(term.entry(record)) }
  entries
}

fn Expansion.entry(self, record: any Record) -> Entry fails RecordProblem {
  claim if succeeds {
    every field: Text, category: Text {
      if has_category(record, field, category) { @knows(field, category) }
    }
  }

  claim if fails RecordProblem.unseen_category(field, category) {
    has_category(record, field, category) and not @knows(field, category)
  }

  var offset = 0, product = Precise { high: 1.0 }
  for factor in @factors {
    field = factor.variable.field
    match read_value(record, factor.variable) {
      :number(x) => product = multiply(product, x) else fail :product_out_of_range(@name)
      :category(category) => {
        place = factor.places.get(category) else fail :unseen_category(field, category)
        offset = offset * factor.places.size + place
      }
      :missing => fail :missing(field)
    }
  }

  Entry { column: @first_column + offset, value: product.high, remainder: product.low }
}

// Returns none on overflow, and on underflow too, since a column of zeros would pass for redundant.
fn multiply(product: Precise, x: F64) -> Precise? {
  next = product.times(Precise { high: x })
  underflows = product.high != 0.0 and next.high.abs() < min(F64.smallest_normal(), x.abs())
  if next.high.is_finite() and not underflows { next } else { none }
}

// The claims above are written in terms of these definitions.

pub spec fn was_seen(categories: Map<Text, Set<Text>>, field: Str, category: Str) -> Bool {
  categories.get(field) is some(seen) and seen.has(category)
}

// Whether there's an expansion for each term, in order, with just these categories.
pub spec fn Design.expands(self, terms: [Term], categories: Map<Text, Set<Text>>) -> Bool {
  @terms.size == terms.size and every i, term in terms { @terms[i].expands(term, categories) }
}

spec fn Expansion.expands(self, term: Term, categories: Map<Text, Set<Text>>) -> Bool {
  @factors.size == term.factors.size and every i, factor in @factors {
    factor.variable == term.factors[i] and every category: Text {
      factor.places.has(category) == was_seen(categories, factor.variable.field, category)
    }
  }
}

// Whether every term that uses the field has columns for this category.
pub spec fn Design.knows(self, field: Str, category: Str) -> Bool {
  every term in @terms { term.knows(field, category) }
}

spec fn Expansion.knows(self, field: Str, category: Str) -> Bool {
  every factor in @factors {
    if factor.variable.field == field { factor.places.has(category) }
  }
}
