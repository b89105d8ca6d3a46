// A mean or difference has figures just when the records determine it, however few decide that.

import linfit { Comparison, Row }
import random
import ./helpers { agrees, fit_named, rounds_to, row_of, rows }

// Has a 1 for each mean that's determined, and after a space for each difference.
fn pattern(comparison: Comparison) -> Text {
  means = comparison.means.map(mean => "{Int(mean.is_determined())}")
  differences = comparison.differences.map(difference => "{Int(difference.is_determined())}")
  "{means.join("")} {differences.join("")}"
}

// Its outcome is only noise.
fn record(edit rng: random.Rng, g: Str, numbers: [(Str, F64)]) -> Row {
  row_of(numbers + [("y", rng.normal())], [("g", g)])
}

const many = 30_000

test "one record in a block of its own leaves no mean determined, whatever else is redundant" {
  var rng = random.new(1)
  records = List.filled_by(many, at => {
    start = 1.8e9 + 3600.0 * rng.float()
    duration = rng.float()
    g = if at == 7 { "c" } else { ["a", "b"][at % 2] }
    var row = record(edit rng, g, [("start", start), ("end", start + duration), ("span", duration)])
    row.values["block"] = :category(if at == 7 { "y" } else { "x" })
    row
  })

  terms = each("block g", "start end span block g", "g span end start block")
  expect pattern(fit_named(records, terms).compare("g")) == "000 100"
}

test "one record that's a second later leaves undetermined the mean that needs a slope" {
  var rng = random.new(1)
  time = each(5.0, 1.8e9, 1.8e9 + 0.1)
  records = List.filled_by(many, at => {
    record(edit rng, ["a", "b"][at % 2], [("t", time + F64(Int(at == 0)))])
  })

  model = fit_named(records, each("t g t:g", "t:g g"))
  expect pattern(model.compare("g")) == "10 0"
  expect pattern(model.compare("g", fixed: Row([("t", :number(time))]))) == "11 1"
}

test "one job that's a second longer leaves undetermined the means that need its category" {
  var rng = random.new(1)
  records = List.filled_by(many, at => {
    start = 1.8e9 + 3600.0 * rng.float()
    (g, duration) = if at == 7 { ("c", 61.1) } else { (["a", "b"][at % 2], 60.1) }
    record(edit rng, g, [("start", start), ("end", start + duration)])
  })

  expect pattern(fit_named(records, each("start end g", "g end start")).compare("g")) == "000 100"
}

test "a lone record's category has a mean just if that record is at the average time" {
  var rng = random.new(1)
  (late, expected) = each((0.0, "11 1"), (1.0, "10 0"))
  var records = List.filled_by(many + 1, at => {
    size = 100.0 * rng.float()
    time = 1.8e9 + F64(at - many / 2) + if at == 0 { late } else { 0.0 }
    feet = (size / 0.3048).round_to(12)
    record(edit rng, "a", [("t", time), ("meters", size), ("feet", feet)])
  })

  records[many / 2].values["g"] = :category("b")
  model = fit_named(records, each("t g t:g", "meters feet t g t:g"))
  expect pattern(model.compare("g")) == expected
}

test "decimals whose average is a category's only dose determine its mean, though floats round it" {
  var rng = random.new(1)
  doses = each([0.1, 0.2, 0.3], [0.333333333333333, 0.666666666666667, 1.0])
  records = List.filled_by(each(6, many), at => {
    record(edit rng, ["a", "b", "a"][at % 3], [("dose", doses[at % 3])])
  })

  expect pattern(fit_named(records, "dose g dose:g").compare("g")) == "11 1"
}

fn at_dose(dose: F64) -> Comparison {
  data = rows("g dose y\na 1 2\na 3 6\na 5 7\nb 2 9\nb 2 11")
  fit_named(data, "dose g dose:g").compare("g", fixed: Row([("dose", :number(dose))]))
}

test "a fixed value that may have been rounded counts as a category's only dose" {
  comparison = at_dose(each(2.0, 2.0000000000000004))
  expect agrees(comparison.means[0].estimate?.value, 3.75)
  expect agrees(comparison.means[1].estimate?.value, 10.0)

  gap = comparison.differences[0]
  expect agrees(gap.estimate?.value, 6.25) and rounds_to(gap.estimate?.standard_error, "1.295")
  expect rounds_to(gap.t_test?.p_value, "0.04035")
}

test "a fixed value that's a millionth from a category's only dose leaves it no mean" {
  comparison = at_dose(2.000001)
  expect pattern(comparison) == "10 0" and rounds_to(comparison.means[0].estimate?.value, "3.75")
}

test "decimals that average 0 need no slope, and make no difference to test" {
  data = rows("y x g\n1 0.1 a\n2 0.2 a\n4 -0.3 a\n3 0 b\n5 0 b")
  expect pattern(fit_named(data, "g x:g").compare("g")) == "11 1"

  found = fit_named(data, "x:g").compare("g").differences[0]
  expect found.estimate?.value == 0.0 and found.estimate?.standard_error == 0.0
  expect found.t_test is none
}

test "a field in two units has to be fixed in both, and at the same amount" {
  var rng = random.new(1)
  records = List.filled_by(each(8, 3000), at => {
    size = 50.0 + 100.0 * rng.float()
    record(edit rng, ["a", "b"][at % 2], [("size", size), ("feet", (size * 10.764).round_to(11))])
  })

  (terms, in_one) = each(("size feet g", "00 1"), ("g feet:g size:g", "00 0"))
  model = fit_named(records, terms)
  expect pattern(model.compare("g")) == "11 1"

  var fixed = Row([("size", :number(100.0))])
  expect pattern(model.compare("g", fixed: fixed)) == in_one
  fixed.values["feet"] = :number(1076.4)
  expect pattern(model.compare("g", fixed: fixed)) == "11 1"
  fixed.values["feet"] = :number(1076.400001)
  expect pattern(model.compare("g", fixed: fixed)) == in_one
}

fn at_x(terms: Str, x: F64) -> Comparison {
  data = rows("y x g h\n1 1 a u\n2 2 a u\n4 3 b u\n3 5 b u\n6 4 c v\n9 7 c v")
  fit_named(data, terms).compare("g", fixed: Row([("x", :number(x))]))
}

test "a tiny fixed value still needs its slope, and is refused where 32 digits can't show that" {
  expect pattern(at_x("x:h x:g", each(1.0, 1e-20, 1e200))) == "000 100"
  expect at_x("x:h x:g", 1e-200) fails :unsettled("g")
}

test "a difference keeps its size and its test at any fixed value" {
  x = each(1e-200, 1e200)
  found = at_x("x:g", x).differences[0]
  usual = at_x("x:g", 1.0).differences[0]
  expect usual.estimate?.value is some(value) and agrees(found.estimate?.value, value * x)
  expect usual.t_test is some(t_test) and agrees(found.t_test?.p_value, t_test.p_value)
}

test "a site with one record and two slopes of its own has no mean, in map coordinates" {
  data = rows("""
    site lat lon dose y
    a 51.500 -122.298 1 6
    a 51.502 -122.293 1 3
    a 51.503 -122.297 1 7
    b 51.502 -122.298 4 9
    b 51.506 -122.295 4 9
    b 51.502 -122.295 4 2
    b 51.500 -122.294 4 3
    c 51.501 -122.293 9 9
    """)

  comparison = fit_named(data, "dose lat lon lat:site lon:site").compare("site")
  expect pattern(comparison) == "110 100"
  expect rounds_to(comparison.means[0].estimate?.value, "-57516")
  expect rounds_to(comparison.means[1].estimate?.value, "11509")

  found = comparison.differences[0]
  expect rounds_to(found.estimate?.value, "69026") and rounds_to(found.t_test?.p_value, "0.7945")
  expect rounds_to(found.holm_p_value, "0.7945")
}

// Sites have a few records each, on a grid with this many whole steps to a degree.
fn random_sites(edit rng: random.Rng, steps: F64) -> List<(Text, F64, F64, F64)> {
  var places = List<(Text, F64, F64, F64)>()
  for site in 0..2 + rng.below(3) {
    dose = F64(1 + rng.below(9))
    for _ in 0..[1, 2, 3, 4, 5][rng.below(5)] {
      lat = 51.5 * steps + F64(rng.below(7))
      lon = -122.25 * steps + F64(rng.below(8))
      places.push(("{site}", dose, lat, lon))
    }
  }

  places
}

// The seeds are fixed, since a mean may by chance miss a relation by less than rounding could.
test "map coordinates determine the same means in degrees as in whole steps" {
  var rng = random.new(each(0..1000))
  steps = [1e3, 1e4, 1e5][rng.below(3)]
  places = random_sites(edit rng, steps)
  terms = ["dose lat lon lat:g lon:g", "lat:g lon:g dose", "g lat lon lat:g lon:g"][rng.below(3)]
  patterns = [1.0, steps].map(unit => {
    records = places.map(((site, dose, lat, lon)) => {
      record(edit rng, site, [("dose", dose), ("lat", lat / unit), ("lon", lon / unit)])
    })

    pattern(fit_named(records, terms).compare("g"))
  })

  expect patterns[1] == patterns[0]
}
