import ./linfit { categorical, interaction, numeric }
import ./sample { survey }

fn house(size: Value, region: Str) -> Row {
  Row([("price", :number(1.0)), ("size", size), ("region", :category(region))])
}

test "the usable records' rows are made again, with any settings in place of their own values" {
  terms = [categorical("region"), interaction(numeric("size"), categorical("region"))]
  records = [
    house(:number(3.0), "south"),
    house(:missing, "west"),
    house(:number(5.0), "north"),
    house(:number(7.0), "south"),
  ]

  sample = survey(records, "price", terms, 1)
  design = Design.new(terms, sample.categories, 5) else panic("it has 5 columns")
  expect sample.observations.matrix(design).entries
    == sample.usable.flat_map(position => design.row(records[position]))

  moved = sample.observations.changes(design, Row([("region", :category("north"))]))
  expect moved.slots == [1, 2]
    and moved.rows.entries
      == [3.0, 5.0, 7.0].flat_map(size => copy design.row(house(:number(size), "north"))[1..])

  resized = sample.observations.changes(design, Row([("size", :number(9.0))]))
  expect resized.slots == [2]
    and resized.rows.entries
      == ["south", "north", "south"].map(region => design.row(house(:number(9.0), region))[2])
}
