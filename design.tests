import ./categories { Tally }
import ./records { Row, Value }
import ./linfit { categorical, interaction, numeric }

fn design_of(terms: [Term], max_columns: Size = 100) -> Design? {
  var tally: Tally = Map()
  tally["region"] = Map.of_pairs([("south", 3), ("north", 3)])
  tally["style"] = Map.of_pairs([("villa", 1), ("flat", 3), ("house", 2)])
  Design.new(terms, Frozen.of(Categories { tally, min_count: 1 }), max_columns)
}

fn full_design() -> Design {
  size = numeric("size")
  region = categorical("region")
  three_way = interaction(interaction(region, size), categorical("style"))
  design_of([size, region, interaction(size, size), three_way]) else panic("it has 11 columns")
}

fn house(size: Value, region: Str, style: Str) -> Row {
  Row([("size", size), ("region", :category(region)), ("style", :category(style))])
}

test "each category gets a column, in sorted order, and an interaction gets every combination" {
  expect full_design().labels == [
    "(intercept)",
    "size",
    "region[north]",
    "region[south]",
    "size:size",
    "region[north]:size:style[flat]",
    "region[north]:size:style[house]",
    "region[north]:size:style[villa]",
    "region[south]:size:style[flat]",
    "region[south]:size:style[house]",
    "region[south]:size:style[villa]",
  ]
}

test "a record's values go in the columns that are labeled for them" {
  region = each("north", "south")
  style = each("flat", "house", "villa")
  design = full_design()
  row = design.row(house(:number(3.0), region, style))
  expect row.map(entry => entry.value) == [1.0, 3.0, 1.0, 9.0, 3.0]
  expect row.map(entry => design.labels[entry.column]) == [
    "(intercept)",
    "size",
    "region[{region}]",
    "size:size",
    "region[{region}]:size:style[{style}]",
  ]
}

test "a column names the numeric fields that it's the product of" {
  design = full_design()
  expect List.filled_by(11, column => design.numeric_fields(column).join(" "))
    == ["", "size", "", "", "size size", "size", "size", "size", "size", "size", "size"]
}

test "a field's next category moves each entry by that column's step" {
  design = full_design()
  row = design.row(house(:number(3.0), "north", "house"))
  (field, region, style) = each(("region", "south", "house"), ("style", "north", "villa"))
  expect row.map(entry => entry.column + design.steps(field)[entry.column])
    == design.row(house(:number(3.0), region, style)).map(entry => Int(entry.column))
}

test "a record that has no row is refused by name" {
  design = full_design()
  expect design.row(house(:number(3.0), "north", "hut")) fails :unseen_category("style", "hut")
  expect design.row(house(:missing, "north", "flat")) fails :missing("size")

  extreme = house(:number(each(1e200, 1e-200)), "north", "flat")
  expect design.row(extreme) fails :product_out_of_range("size:size")
}

test "the limit on columns counts the intercept" {
  expect design_of([categorical("style")], 4) is not none
  expect design_of([categorical("style")], 3) is none
  expect design_of([], 0) is none
}

test "more columns than an Int can count are over any limit" {
  var term = categorical("style")
  for _ in 0..50 { term = interaction(term, categorical("style")) }
  expect design_of([term], 1 << 56) is none
}
