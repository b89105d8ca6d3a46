// Fits large simulated data sets, and checks that the model which made them is found again.

import linfit { Value, categorical, interaction, numeric }
import random
import ./checks { confirm }

data Sale { amount: F64, start: F64, duration: F64, shop: Int, clerk: Int }

Sale is linfit.Record {
  fn field(self, name: Str) -> Value? {
    match name {
      "amount" => :number(@amount)
      "start" => :number(@start)
      "end" => :number(@start + @duration)
      "duration" => :number(@duration)
      "shop" => :category("{@shop}")
      "clerk" => :category("{@clerk}")
      else => none
    }
  }
}

// Each shop has two clerks. The noise has a standard deviation of 1, and record 77 is an outlier.
fn sales(rows: Size, shops: Size) -> List<Sale> {
  var rng = random.new(1)
  List.filled_by(rows, position => {
    clerk = rng.below(2 * shops)
    duration = 60.0 * rng.float()
    noise = if position == 77 { 20.0 } else { rng.normal() }
    amount = 2.0 * duration + F64(clerk % 7) + noise
    Sale { amount, start: 1.8e9 + 86400.0 * rng.float(), duration, shop: clerk / 2, clerk }
  })
}

fn try_size(rows: Size, shops: Size) {
  records = sales(rows, shops)
  shop = categorical("shop")
  times = [numeric("start"), numeric("end"), numeric("duration")].list()
  started = Clock.monotonic()
  model = linfit.fit(records, "amount", times + [shop, interaction(shop, categorical("clerk"))])
  Console.print("{rows} rows and {model.columns.size} columns: {Clock.monotonic() - started}")

  confirm(model.tests.map(term => Int(term.df)) == [1, 1, 0, shops - 1, shops], "kept columns")
  confirm(model.residual_df == rows - 2 - 2 * shops, "residual degrees of freedom")
  confirm(model.residual_sd is some(sd) and sd.is_near(1.0, 0.05), "noise")
  confirm(model.columns[2].coefficient is some(end) and end.estimate.is_near(2.0, 0.01), "slope")
  confirm(model.most_influential(1)[0].position == 77, "outlier")

  covered = records[..5000].count(sale => {
    model.predict(sale).interval is some(range) and range.low <= sale.amount <= range.high
  })

  confirm(4700 <= covered <= 4850, "about 95% of the intervals cover their outcome")
}

// Clerk 0 made one sale, in a shop of its own, so nothing says how it compares with the others.
fn try_lone_record(rows: Size) {
  var records = sales(rows, 4)
  for edit sale in records {
    sale.clerk += 1
    sale.shop = 1
  }

  records[7] = Sale { ..records[7], clerk: 0, shop: 0 }
  times = [numeric("start"), numeric("end"), numeric("duration")].list()
  model = linfit.fit(records, "amount", times + [categorical("shop"), categorical("clerk")])
  comparison = model.compare("clerk")
  confirm(comparison.means.all(mean => not mean.is_determined()), "undetermined means")
  confirm(
    comparison.differences.all(each => each.is_determined() == (each.less != "0")),
    "determined differences",
  )

  gap = comparison.differences.first_where(each => each.category == "4" and each.less == "1")
  confirm(gap?.estimate?.value is some(value) and value.is_near(3.0, 0.02), "a difference")

  tests = model.adjusted_tests().tests
  confirm(tests.map(term => Int(term.df)) == [0, 0, 0, 0, 7], "adjusted degrees of freedom")
}

// Every other sale has a clerk of its own. Each of those would get a column, and hide the outlier.
fn try_long_tail(rows: Size) {
  var records = sales(rows, 4)
  for position in 0..rows by 2 { records[position].clerk = 100 + position }

  clerk = categorical("clerk")
  duration = numeric("duration")
  terms = [duration, clerk, interaction(duration, clerk)]
  started = Clock.monotonic()
  model = linfit.fit(records, "amount", terms, max_columns: 20, min_count: 2)
  Console.print("{rows} rows and {rows / 2} rare categories: {Clock.monotonic() - started}")

  pooled = model.pooled("clerk")
  confirm(pooled.size == rows / 2 and pooled.is_sorted(), "pooled categories")
  confirm(model.most_influential(1)[0].position == 77, "outlier beside a long tail")
  confirm(
    model.predict(records[0]) == model.predict(Sale { ..records[0], clerk: 102 }),
    "predictions for rare categories",
  )

  comparison = model.compare("clerk", reference: "100")
  confirm(comparison.means[0].count == rows / 2, "the pool's count")
  confirm(comparison.differences.all(each => each.less == "(other)"), "a rare reference")

  tests = model.adjusted_tests().tests
  confirm(tests.map(term => Int(term.df)) == [1, 8, 8], "pooled degrees of freedom")
}

// In whole microseconds, one record in a million decides whether the end is implied.
fn try_microseconds(rows: Size) {
  var records = sales(rows, 4)
  for edit sale in records {
    sale.start = (1e6 * sale.start).round()
    sale.duration = 5.0
  }

  terms = [numeric("start"), numeric("end"), categorical("shop")]
  tests = linfit.fit(records, "amount", terms).adjusted_tests().tests
  confirm(tests.map(term => Int(term.df)) == [0, 0, 3], "an end that's exactly implied")

  records[rows - 1].duration = 6.0
  _ = linfit.fit(records, "amount", terms) catch :nearly_implied(column) {
    confirm(column == "end", "the refused column")
    return
  }

  confirm(false, "a refusal of an end that's a microsecond late")
}

fn main() {
  try_size(1_000_000, 10)
  try_size(20_000, 200)
  try_lone_record(1_000_000)
  try_long_tail(1_000_000)
  try_microseconds(1_000_000)
}
