# linfit

Fits linear models from numeric, categorical and interaction terms over your own records. It expands
categories into indicator columns, drops the columns that earlier ones imply, and solves by QR
factoring. You get labeled coefficients, a test for each term, prediction intervals and the most
influential records.

## Using it

Add this folder to your project with `stet add DIR stats/linfit`. Then say how your records' fields
are read by name, and list the terms:

```stet
import stats/linfit { Value, categorical, interaction, numeric }

data House { price: F64?, size: F64, region: Text }

House is linfit.Record {
  fn field(self, name: Str) -> Value? {
    match name {
      "price" => linfit.number_or_missing(@price)
      "size" => :number(@size)
      "region" => :category(@region)
      else => none
    }
  }
}

fn main() {
  houses = [
    House { price: 168.0, size: 55.0, region: "north" },
    House { price: 199.0, size: 78.0, region: "north" },
    House { price: 259.0, size: 124.0, region: "north" },
    House { price: 263.0, size: 58.0, region: "south" },
    House { price: 322.0, size: 75.0, region: "south" },
    House { price: 401.0, size: 97.0, region: "south" },
    House { price: 540.0, size: 135.0, region: "south" },
  ]

  size = numeric("size")
  region = categorical("region")
  model = linfit.fit(houses, "price", [size, region, interaction(size, region)])
  Console.print(model.summary())

  prediction = model.predict(House { price: none, size: 100.0, region: "south" })
  if prediction.interval is some(range) {
    Console.print("from {range.low.to_fixed(0)} to {range.high.to_fixed(0)}")
  }
}
```

If your data has no type of its own, use `linfit.Row([("size", :number(55.0)), …])`.
demo/main.stet is a longer example, which reads CSV. Build it with
`stet build demo/main.stet -o tmp/demo`.

| On a model | What you get |
|-|-|
| `columns`, `column(label)` | The intercept and each expanded column, such as `size:region[north]`. Each has an estimate, a standard error and a t test, or else `is_redundant()`. |
| `tests` | For each term, an F test of what it explains beyond the terms before it. |
| `predict(record, level = 0.95)` | A value, an `interval` for one new record, and a `mean_interval` for the mean of such records. |
| `influences`, `most_influential(count)` | Each record's position, residual, leverage, standardized residual and Cook's distance. |
| `usable_rows`, `skipped` | How many records were used, and the positions of those that had a missing value. |
| `residual_df`, `residual_sd`, `r_squared` | The fit as a whole. |
| `summary()` | The columns, tests and totals as text. |

## Reading the results

- **The order of terms matters.** The intercept is first, and of columns that imply each other, the
  earlier survives. Put main effects before their interactions.
- **The last category in sorted order is the baseline.** Every category gets a column, so the last
  is normally redundant, and the others are measured from it. R's `lm` measures from the first.
- **`predict` doesn't guess.** It fails with `:unseen_category("region", "west")` for a new
  category. It fails with `:not_estimable(column)` if the answer would depend on a redundant column,
  as for a combination that an interaction never saw.
- **A figure that doesn't exist is none.** An exact fit has no tests, and with no residual degrees
  of freedom there are no standard errors or intervals either.
- Tests and intervals assume independent, normal noise with a constant variance.

Time grows as rows × columns², and memory as rows × terms + columns². A combination that never
occurs costs only its label. A million rows with 34 occupied columns take under a second, and 20,000
rows with 2,000 take about 20 seconds. There's no limit unless you pass `max_columns` to `fit`, so
do that if a field might turn out to hold ids.

## What's proved

- Each column of the expansion is listed once, in order, with a coefficient or as redundant.
  Expanding terms into the right columns is only tested.
- Residual degrees of freedom equal usable rows minus the columns that have a coefficient. Usable
  rows are the records that miss no value that the model uses.
- If a term uses a field, no prediction is given for a category that no usable record had in it. An
  `:unseen_category` refusal names a field and a category that the record has and the model lacks.
  That this is the refusal you get, and that known categories are predicted, is only tested.

All the arithmetic is only tested. Which columns are redundant, and so that the earlier one
survives, is compared with exact integer elimination. Coefficients, tests, influence and predictions
are compared with a slow, plain version on random data, and with published results for NIST's
Longley data and R's PlantGrowth and warpbreaks. The distributions are compared with 40-digit
values. Indexes that aren't proved are checked at run time.
