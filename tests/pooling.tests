import linfit { Model, Row, categorical, fit }
import ./helpers { fit_named, one_row, rounds_to, rows }

const towns = """
  y town
  4 a
  5 a
  6 a
  7 b
  8 b
  90 b
  1 c
  3 d
  """

// The category a is common in g, and rare in h.
const two_fields = """
  y g h
  1 a u
  2 a u
  6 a a
  4 b u
  9 b v
  5 b u
  """

fn town_model(min_count: Size, more: Str = "") -> Model {
  fit_named(rows("{towns}\n{more}"), "town", min_count)
}

fn in_town(town: Str) -> Row { Row([("town", :category(town))]) }

// Each column's label and its rounded estimate.
fn columns(model: Model) -> List<Text> {
  model.columns.map(column => match column.coefficient {
    some(coefficient) => "{column.label} {coefficient.estimate.round_to(4)}"
    none => "{column.label} redundant"
  })
}

test "with no minimum, or one of 0 or 1, nothing is pooled" {
  model = match each(none, some(0), some(1)) {
    some(min_count) => town_model(min_count)
    none => fit(rows(towns), "y", [categorical("town")])
  }

  expect model.columns.size == 5 and model.residual_df == 4 and model.pooled("town").is_empty()
  expect model.most_influential(3).map(record => record.position) == [6, 7, 5]
}

test "pooling lone records lets the mistyped outcome come first" {
  model = town_model(each(2, 3))
  expect model.pooled("town") == ["c", "d"] and model.residual_df == 5
  expect columns(model)
    == ["(intercept) 35", "town[(other)] -33", "town[a] -30", "town[b] redundant"]

  first = model.most_influential(1)[0]
  expect first.position == 5 and rounds_to(first.cooks_distance, "0.8325")
}

test "the limit on columns applies after pooling" {
  terms = [categorical("town")]
  expect fit(rows(towns), "y", terms, 4, min_count: each(2, 3)).columns.size == 4
  expect fit(rows(towns), "y", terms, 4) fails :too_many_columns(4)
  expect fit(rows(towns), "y", terms, 3, min_count: 2) fails :too_many_columns(3)
}

test "a rare category is predicted as (other) is" {
  prediction = town_model(2).predict(in_town(each("c", "d", "(other)")))
  expect rounds_to(prediction.value, "2.000")
  expect rounds_to(prediction.mean_interval?.low, "-52.784")
  expect rounds_to(prediction.mean_interval?.high, "56.784")
}

test "a category that no usable record had isn't rare, and is refused by name" {
  model = town_model(2, each("", "? e"))
  expect model.pooled("town") == ["c", "d"]
  expect model.predict(in_town("e")) fails :unseen_category("town", "e")
}

test "(other) is unseen in a field where nothing was pooled" {
  expect town_model(1).predict(in_town("(other)")) fails :unseen_category("town", "(other)")

  g = each("(other)", "v")
  expect fit_named(rows(two_fields), "g h", 2)
    .predict(one_row("g h\n{g} u")) fails linfit.RecordProblem.unseen_category("g", g)
}

test "every category may be rare" {
  model = town_model(each(4, 1 << 56))
  expect model.pooled("town") == ["a", "b", "c", "d"] and model.residual_df == 7
  expect columns(model) == ["(intercept) 15.5", "town[(other)] redundant"]
  expect rounds_to(model.predict(in_town("a")).value, "15.500")
}

test "only usable records count, and one rare category is pooled by itself" {
  model = town_model(2, "? c\n5 d")
  expect model.pooled("town") == ["c"] and model.skipped == [8] and model.residual_df == 5
  expect columns(model)
    == ["(intercept) 4", "town[(other)] -3", "town[a] 1", "town[b] 31", "town[d] redundant"]
}

test "a category that's already named (other) is part of the pool" {
  model = town_model(2, "5 (other)\n7 (other)")
  expect model.pooled("town") == ["c", "d"] and model.columns.size == 4 and model.residual_df == 7

  mean = model.compare("town").means[0]
  expect mean.category == "(other)" and mean.count == 4 and rounds_to(mean.estimate?.value, "4.000")
}

test "a category named (other) is listed if it's rare itself" {
  expect town_model(2, "5 (other)").pooled("town") == ["(other)", "c", "d"]
}

test "an interaction has columns for (other)" {
  records = rows("""
    g x y
    a 1 2
    a 2 4
    a 3 7
    b 1 5
    c 2 6
    d 3 9
    """)

  model = fit_named(records, "x g x:g", 2)
  expect columns(model) == [
    "(intercept) -0.6667",
    "x 2.5",
    "g[(other)] 3.3333",
    "g[a] redundant",
    "x:g[(other)] -0.5",
    "x:g[a] redundant",
  ]
  expect rounds_to(model.predict(one_row("g x\nb 4")).value, "10.6667")
  expect model.pooled(each("x", "y", "unused")).is_empty()
}

test "each field is counted by itself" {
  model = fit_named(rows(two_fields), "g h", 2)
  expect model.pooled("g").is_empty() and model.pooled("h") == ["a", "v"]
  expect columns(model)
    == ["(intercept) 4.5", "g[a] -3", "g[b] redundant", "h[(other)] 4.5", "h[u] redundant"]
}

test "a record counts once for a field, however the terms combine or repeat it" {
  model = fit_named(rows(two_fields), each("g:h", "g h g:h", "g h h", "g h:h"), 2)
  expect model.pooled("g").is_empty() and model.pooled("h") == ["a", "v"]
}

test "a comparison lists (other) in place of the rare categories" {
  means = town_model(2).compare("town").means
  expect means.map(mean => "{mean.category} {mean.count}") == ["(other) 2", "a 3", "b 3"]
  for index, expected in ["2.000", "5.000", "35.000"] {
    expect rounds_to(means[index].estimate?.value, expected)
  }
}

test "a rare category stands for (other) as the reference" {
  differences = town_model(2).compare("town", reference: each("d", "(other)")).differences
  expect differences.map(each => "{each.category} - {each.less}") == ["a - (other)", "b - (other)"]
  expect rounds_to(differences[0].estimate?.value, "3.000")
  expect rounds_to(differences[1].estimate?.value, "33.000")
  expect differences.all(each => rounds_to(each.estimate?.standard_error, "27.514"))
}

test "a rare category stands for (other) as a fixed value" {
  fixed = Row([("h", :category(each("v", "a", "(other)")))])
  means = fit_named(rows(two_fields), "g h", 2).compare("g", fixed: fixed).means
  expect rounds_to(means[0].estimate?.value, "6.000")
  expect rounds_to(means[1].estimate?.value, "9.000")
  expect means.all(mean => rounds_to(mean.estimate?.standard_error, "0.4714"))
}

test "a comparison refuses an unseen category, and (other) where nothing was pooled" {
  model = fit_named(rows(two_fields), "g h", 2)
  expect model.compare("h", reference: "w") fails :bad_value(:unseen_category("h", "w"))
  expect model.compare("g", fixed: Row([("h", :category("w"))])) fails :bad_value(
    :unseen_category("h", "w")
  )
  expect model.compare("g", reference: "(other)") fails :bad_value(:unseen_category("g", "(other)"))
  expect model.compare("h", fixed: Row([("g", :category("(other)"))])) fails :bad_value(
    :unseen_category("g", "(other)")
  )
}
