import linfit { Model, categorical, fit, interaction, numeric }
import ./helpers { agrees, row_of, rows }
import ./samples { longley_model }

fn ranking(model: Model, count: Size) -> List<Int> {
  model.most_influential(count).map(record => Int(record.position))
}

test "the measures for a line are the textbook's" {
  last = fit(rows("y x\n1 0\n2 1\n2 2\n5 3"), "y", [numeric("x")]).influences[3]
  expect agrees(last.fitted, 4.3) and agrees(last.residual, 0.7) and agrees(last.leverage, 0.7)
  expect agrees(last.standardized_residual, 0.7 / F64(0.9 * 0.3).sqrt())
  expect agrees(last.cooks_distance, 0.49 / (2.0 * 0.9) * 0.7 / 0.09)
}

test "the most influential of Longley's years are 1951 and 1962" {
  model = longley_model()
  expect ranking(model, 2) == [4, 15]
  expect agrees(model.influences[4].cooks_distance, 0.6139, 1e-4)
  expect ranking(model, 0) == [] and ranking(model, 99).size == 16
}

test "positions count the records that were skipped" {
  model = fit(rows("y x\n? 0\n1 1\n2 2\n3 ?\n3 3\n4 4\n0 9"), "y", [numeric("x")])
  expect model.influences.map(record => record.position) == [1, 2, 4, 5, 6]
  expect ranking(model, 1) == [6]
}

test "the only record of its category has no distance, and comes first" {
  model = fit(rows("y g\n1 a\n2 a\n9 a\n5 b"), "y", [categorical("g")])
  alone = model.influences[3]
  expect alone.leverage == 1.0 and alone.cooks_distance is none
  expect alone.standardized_residual is none
  expect ranking(model, 4) == [3, 2, 0, 1]
}

test "a wildly mistyped quantity comes first, however wild it is" {
  x = each("1e2", "1e5", "1e7", "1e8", "1e15", "1e300")
  model = fit(rows("y x\n1 1\n3 2\n2 3\n4 {x}\n5 5\n6 6"), "y", [numeric("x")])
  expect ranking(model, 1) == [3]
}

test "in an exact fit, records are ranked by leverage" {
  model = fit(rows("y x\n2 1\n4 2\n20 10\n6 3"), "y", [numeric("x")])
  expect model.influences.all(record => record.cooks_distance is none)
  expect ranking(model, 4) == [2, 0, 1, 3]
}

test "ties keep their order, though rounding makes their distances differ" {
  origin = each(0, 1_800_000_000)
  ys = [1.0, 2.0, 4.0, 2.0, 1.0]
  records = List.filled_by(5, at => row_of([("y", ys[at]), ("x", F64(origin + 600 * (at + 1)))]))
  model = fit(records, "y", [numeric("x")])
  expect agrees(model.influences[0].cooks_distance, 15.0 / 16.0, 1e-8)

  // A count that ends within a tie takes the earlier record.
  count = each(0..6)
  expect ranking(model, count) == [0, 4, 2, 1, 3][..count]
}

test "distances that differ in the eighth digit aren't tied" {
  model = fit(rows("y x\n1 1\n2 2\n4 3\n2 4\n1 5.0000001"), "y", [numeric("x")])
  expect ranking(model, 2) == [4, 0]
}

test "a long run of near ties doesn't carry a small distance ahead of a large one" {
  // Rounding may be 1% here, and each record is under 0.1% further out than the one before it.
  records = List.filled_by(1200, at => row_of([
    ("y", (1.0 + F64(at / 3) / 1000.0) * if at % 2 == 0 { 1.0 } else { -1.0 }),
    ("t", 1.8e9 + 1500.0 * F64(at % 3)),
  ]))

  t = numeric("t")
  model = fit(records, "y", [t, interaction(t, t)])
  expect model.residual_df == 1197

  var least = F64.infinity()
  for record in model.most_influential(1200) {
    distance = record.cooks_distance else panic("the fit isn't exact")
    expect 0.99 * distance <= least
    least = min(least, distance)
  }
}
