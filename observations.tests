import ./linfit { categorical, interaction, numeric }
import ./sample { survey }

fn house(size: Value, region: Str) -> Row {
  Row([("price", :number(1.0)), ("size", size), ("region", :category(region))])
}

test "the usable records' rows are made again, with any settings in place of their own values" {
  terms = [categorical("region"), interaction(numeric("size"), categorical("region"))]
  records = [
    house(:number(3.0), "south"),
    house(:missing, "west"),
    house(:number(5.0), "north"),
    house(:number(7.0), "south"),
  ]

  sample = survey(records, "price", terms)
  design = Design.new(terms, sample.categories, 5) else panic("it has 5 columns")
  expect sample.observations.matrix(design).entries
    == sample.usable.flat_map(position => design.row(records[position]))

  expect sample.observations.matrix(design, Row([("region", :category("north"))])).entries
    == [3.0, 5.0, 7.0].flat_map(size => design.row(house(:number(size), "north")))
}
