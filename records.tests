fn read_one(value: Value, field: Str, kind: Kind) -> Value {
  read_value(Row([("size", value)]), Variable { field, kind })
}

test "a value of the right kind, or a missing one, is read" {
  expect read_one(:number(2.5), "size", :numeric) == :number(2.5)
  expect read_one(:category(""), "size", :categorical) == :category("")
  expect read_one(:missing, "size", each(Kind.all)) == :missing
}

test "a misspelled field or a value of the wrong kind is refused by name" {
  expect read_one(:number(1.0), "sise", :numeric) fails :no_such_field("sise")
  expect read_one(:number(1.0), "size", :categorical) fails :not_a_category("size")
  expect read_one(:category("big"), "size", :numeric) fails :not_a_number("size")
}

test "a number that isn't finite isn't taken for a missing one" {
  x = each(F64.nan(), F64.infinity(), -F64.infinity())
  expect read_one(:number(x), "size", :numeric) fails :not_finite("size")
}
