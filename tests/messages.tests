import linfit { ComparisonError, FitError, RecordProblem }

test "a record's problem is shown with its position, and names what's at fault" {
  problem: RecordProblem = each(
    :no_such_field("size"),
    :not_a_number("size"),
    :not_a_category("size"),
    :not_finite("size"),
    :product_out_of_range("size:size"),
    :missing("size"),
    :unseen_category("band", "oversize"),
    :not_estimable("size:region[north]"),
  )

  message = "{FitError.bad_record(41, problem)}"
  expect message.starts_with("in the record at position 41, ") and message.contains("size")
}

test "a column that's nearly implied is named" {
  expect "{FitError.nearly_implied("time:time")}".contains(" time:time ")
}

test "the limit on columns is named when it's passed" {
  expect "{FitError.too_many_columns(9)}" == "the terms expand to more than max_columns, which is 9"
}

test "a refused comparison names the field" {
  error: ComparisonError = each(
    :not_categorical("size"),
    :compared_and_fixed("size"),
    :unused_field("size"),
    :bad_value(:missing("size")),
    :unsettled("size"),
  )

  expect "{error}".starts_with("size ")
}
