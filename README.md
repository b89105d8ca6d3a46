# linfit

Fits linear models from numeric, categorical and interaction terms over your own records. It expands
categories into indicator columns, drops the columns that earlier ones imply, and solves by QR
factoring. You get labeled coefficients, a test for each term, prediction intervals and the most
influential records. A fitted model can also test each term given the others, and compare a field's
categories with other things equal.

## Using it

Add this folder to your project with `stet add DIR stats/linfit`. Then say how your records' fields
are read by name, and list the terms:

```stet
import stats/linfit { Value, categorical, interaction, numeric }

data House { price: F64?, size: F64, region: Text }

House is linfit.Record {
  fn field(self, name: Str) -> Value? {
    match name {
      "price" => linfit.number_or_missing(@price)
      "size" => :number(@size)
      "region" => :category(@region)
      else => none
    }
  }
}

fn main() {
  houses = [
    House { price: 168.0, size: 55.0, region: "north" },
    House { price: 199.0, size: 78.0, region: "north" },
    House { price: 259.0, size: 124.0, region: "north" },
    House { price: 263.0, size: 58.0, region: "south" },
    House { price: 322.0, size: 75.0, region: "south" },
    House { price: 401.0, size: 97.0, region: "south" },
    House { price: 540.0, size: 135.0, region: "south" },
  ]

  size = numeric("size")
  region = categorical("region")
  model = linfit.fit(houses, "price", [size, region, interaction(size, region)])
  Console.print(model.summary())

  Console.print(model.adjusted_tests().summary())
  Console.print(model.compare("region", fixed: linfit.Row([("size", :number(100.0))])).summary())

  prediction = model.predict(House { price: none, size: 100.0, region: "south" })
  if prediction.interval is some(range) {
    Console.print("from {range.low.to_fixed(0)} to {range.high.to_fixed(0)}")
  }
}
```

If your data has no type of its own, use `linfit.Row([("size", :number(55.0)), …])`.
demo/main.stet is a longer example, which reads CSV. Build it with
`stet build demo/main.stet -o tmp/demo`.

| On a model | What you get |
|-|-|
| `columns`, `column(label)` | The intercept and each expanded column, such as `size:region[north]`. Each has an estimate, a standard error and a t test, or else `is_redundant()`. |
| `tests` | For each term, an F test of what it explains beyond the terms before it. |
| `adjusted_tests()` | In `tests`, an F test of what each term adds to all the terms that don't contain it. It has a `summary()`. |
| `compare(field, level = 0.95, reference, fixed)` | In `means`, each category's count and adjusted mean. In `differences`, each pair's difference with its t test and Holm's p, or just those from a `reference` category. `fixed` is a `Row` of values for other fields. It has a `summary()`. |
| `predict(record, level = 0.95)` | A value, an `interval` for one new record, and a `mean_interval` for the mean of such records. |
| `influences`, `most_influential(count)` | Each record's position, residual, leverage, standardized residual and Cook's distance. |
| `pooled(field)` | The field's categories that were pooled as rare, in sorted order. |
| `usable_rows`, `skipped` | How many records were used, and the positions of those that had a missing value. |
| `residual_df`, `residual_sd`, `r_squared` | The fit as a whole. |
| `summary()` | The columns, tests and totals as text. |

Tables show at least four significant digits. A coefficient, mean or difference and its interval go
on to the place of the standard error's second digit, up to 15 digits.

## Pooling rare categories

A category with a record or two gets a column that says little, and lone records fill the list of
the most influential. Give `fit` a minimum count to pool them:

```stet
model = linfit.fit(sales, "price", [categorical("town")], min_count: 3)
Console.print(model.pooled("town").join(", "))
```

In each field, the categories that fewer than 3 usable records have then become one, named
`(other)`, together with any that already has that name. The figures are those that you'd get by
renaming them yourself, and `max_columns` applies after pooling. The default of 1 pools nothing.

Go on passing your values as they are. A rare category stands for `(other)` in a record to predict,
as a `reference` and as a `fixed` value, and you may name `(other)` itself. A category that no
usable record had is still refused, and so is `(other)` in a field that has no such category.

## Reading the results

- **A record is usable** if it has a value for the outcome and for each field that a term names.
- **The order of terms matters.** Every model has an intercept. It's first, and of columns that
  imply each other, the earlier survives. Put main effects before their interactions. The order
  doesn't matter to `adjusted_tests` or `compare`, but for the limits below. One order may be
  refused where another isn't, but two that are answered never give an adjusted test different
  degrees of freedom.
- **Whole numbers are exact.** If the terms' numbers are all whole and at most 2^53, a column is
  redundant only if earlier ones imply it exactly. Otherwise only rounding in the other fields can
  excuse a miss, up to 2e-13 of their values, or their last binary place if a subtraction left them
  coarse. A column that's nearer than floats can fit, and has no such excuse, fails with
  `:nearly_implied(column)`. An end beside its start in Unix microseconds does that, if the
  durations vary by under 70 or so. Measure times from their start, or put categories first.
- **A rounded copy is redundant, or else a column of its own.** Kilograms beside pounds are
  redundant if they have 15 digits, and usually a column of noise if they have 12. A later column is
  put down to such noise only if it matches to about 1%, or up to 10% where there are so many
  different values that chance can't explain it. Otherwise it's kept, or the fit or its adjusted
  tests fail with `:nearly_implied`. So an unrelated term can still be lost where it would take the
  last degree of freedom, as with four different weights, or very rarely the last but one. And on a
  handful of records, a real relation that's kept only to 1% is refused.
- **The last category in sorted order is the baseline.** Every category gets a column, so the last
  is normally redundant, and the others are measured from it. R's `lm` measures from the first.
- **`predict` doesn't guess.** It fails with `:unseen_category("region", "west")` for a new
  category. It fails with `:not_estimable(column)` if the answer would depend on a redundant column,
  as for a combination that an interaction never saw.
- **Nor does `compare`.** An adjusted mean is the average fitted outcome of all the usable records,
  with the field set to that category. If least-squares solutions differ on a mean or a difference,
  its `estimate` is none, even where one record in a million is the cause. Fixing other fields may
  avoid that. If a field is in the model in two units, fix it in both.
- **What's determined is decided to a tolerance.** A field of whole numbers up to 2^53 is exact, and
  any other may be off by 2e-14 of each value. So doses of 0.1 and 0.3 average to a category's only
  dose of 0.2. But beside squares of fractional Unix times, a real miss can be that small, and then
  an undetermined mean or difference gets figures. So it may beside products of whole microseconds,
  where the miss is 28 digits down.
- **Fractional Unix times can still hide a column,** since rounding in them could make it up. A
  run's own slope may be redundant after the time and the elapsed time, and kept if the run is
  first. Adjusted tests refuse a model that lost it.
- **A field that only rounding in a whole one could excuse is refused.** Beside whole Unix times,
  `time / 3600 - start / 3600` is redundant as floats leave it. Saved with 15 digits, it no longer
  shows its rounding, and `fit` fails with `:nearly_implied`.
- **A comparison answers from the fit as it is,** even one that depends on the order of the terms.
  If Unix time in hours comes first and makes the square of the seconds redundant, the means leave
  that square out. Adjusted tests refit, so they notice and fail with `:nearly_implied`.
- **A figure that doesn't exist is none.** An exact fit has no tests, and with no residual degrees
  of freedom there are no standard errors or intervals either.
- **Measure a time from its start before you square it.** Coefficients, residuals and `residual_sd`
  stay accurate when columns nearly cancel, and so do adjusted tests, means and differences. But
  standard errors, the other tests and leverages lose the digits that cancel. For an hour of Unix
  times and their squares, as few as two digits may be left. Where floats can't tell a column from
  the earlier ones at all, `fit` fails with `:nearly_implied(column)`. That happens to the square of
  Unix times over less than half an hour or so, to their cube over a few days, and to a later column
  that closely follows such a curve.
- Tests and intervals assume independent, normal noise with a constant variance.

There are some smaller limits too:

- A fit that's exact but for rounding in its fields can get tests. An exact fit's difference can be
  a speck of rounding in place of 0.
- In an exact fit, leverages very near 1 can rank out of order.
- An `(other)` with only one record still leads the most influential.
- Categories that hold `]:` can give two columns one label, and `column` finds the first.
- One huge record, such as 1e20 in two fields, can hide a column. It can also loosen a relation for
  every prediction.
- Comparing all pairs of 2,000 categories can take longer than the fit. A `reference` avoids that.

Time grows as rows × columns², and memory as rows × terms + columns². A combination that never
occurs costs only its label. A million rows with 34 occupied columns take about a second, and 20,000
rows with 2,000 take about 20 seconds. With products of Unix times it can take four times as long,
since each redundant column is checked against the rows. There's no limit unless you pass
`max_columns` to `fit`, so do that if a field might turn out to hold ids.

A model keeps its usable records' values, at 8 bytes each, for the two questions. Adjusted tests
take up to one fit's time for each term, or two where rounded fields nearly cancel. A comparison
takes a few passes over the rows: on 300,000 records and 500 columns, 0.3 seconds beside a fit's 20.
It can take 10 if a field and its rounded copy each have an interaction with 50 categories, and both
are fixed. slow/speed.stet times them.

## What's proved

The proofs are about which columns, rows and refusals there are. None is about the value of a float.

- **Columns.** After the intercept, each term has one column for every combination of the categories
  that usable records have in its fields, after pooling. Each is listed once, with a coefficient or
  as redundant. A record's value for a term goes in the column that's labeled with its own
  categories, with `(other)` for a rare one.
- **Pooling.** In a field that a term uses, a category is pooled, and listed by `pooled`, exactly
  when some usable records have it but fewer than `min_count`.
- **The earlier column survives.** Only part of this is proved: the intercept is always kept, and a
  dropped column is either all zeros or put down to kept columns before it, never to a later one.
  That those columns really imply it is only tested, so the proofs alone would allow dropping all
  but the intercept.
- **Degrees of freedom.** The residual ones equal usable rows minus kept columns, and `usable_rows`
  counts the records that have every value that the model uses. In the model's `tests`, each term
  has one for each of its kept columns, and together they make the kept columns less one.
- **Unseen categories.** In a field that a term uses, `predict` accepts only the categories that
  usable records had, and `(other)` if any of them was pooled. It refuses any other, and names the
  field and the category. The refusal can differ only if the record also has a bad or missing value,
  or a product of its numbers is found out of range.
- **Other refusals by `predict`.** One for a bad or missing value names a field that has that fault,
  and `:not_estimable` names a redundant column. A record with good values and known categories is
  predicted, unless it's found out of range or not estimable. Whether those two findings are right
  is only tested.
- **Adjusted tests.** One term is taken to contain another exactly when it has all the other's
  fields, each at least as often. The rest is only tested, including their degrees of freedom and
  that the order of the terms doesn't matter.
- **Comparisons.** Three of the steps in `compare` are proved, each by itself:
  - It pairs each later category with each earlier one, or each other with the reference, once each
    and in order.
  - A difference has a t test and Holm's p exactly when it has a standard error that isn't 0.
  - A term has to use the compared field as a category, and each fixed field has to be another that
    a term uses. Otherwise the refusal names a field that's at fault.

  The rest is only tested: putting the steps together, the counts, what's determined, and what
  becomes of a rare, unseen or bad reference or fixed value.

The proofs count the usable records, but don't say that those are the ones that get fitted, each
with its own outcome. That's only tested, as are the positions in `skipped` and `influences`, and
the sorted order of categories.

No proof says that `fit` accepts good records, or that a call can't panic. Indexes that aren't
proved are checked at run time. The claims are proved for the record types in this repository. For
your own types, your program proves the claims that it relies on.

## What's only tested

All the arithmetic is only tested. That includes the check that a column is implied exactly, which
works modulo a 19-digit prime, and would be fooled by a miss that's a multiple of it.

- Against exact arithmetic, on random data with Unix times, their powers and outcomes near 1e15:
  which columns are redundant, whether a fit is exact, coefficients, residuals, `residual_sd`,
  `r_squared`, standard errors, sums of squares, leverages, fitted values, `:not_estimable` and
  `:nearly_implied`.
- Against exact arithmetic, on the same data: adjusted tests, means, differences, their standard
  errors, and which are determined.
- Against exact arithmetic, on random runs with several near clocks, in seconds to microseconds:
  which columns are redundant or refused, and adjusted degrees of freedom. With fractional clocks
  too: that no order changes those degrees of freedom.
- On random trials with a copy that has 11 to 14 digits: that an unrelated term keeps its column and
  its adjusted test, or is refused.
- Against the same map coordinates in whole steps: which means and differences are determined.
- By reading tables back, in units from 1e-120 to 1e120: the digits of estimates and intervals.
- Against the same records reordered, renamed, in other units and with rounded copies: adjusted
  tests, means and differences.
- Against the same records with their rare categories renamed by hand: that a pooled model's fit,
  adjusted tests, predictions, comparisons and refusals are the same, to the last digit.
- On up to a million records, of which one decides: which means and differences are determined.
- Against the same readings timed from 0: which columns are redundant in Unix time.
- On up to 40,000 records with a known relation: that `predict` holds a new record to it.
- Against a slow, plain version, on small random data: labels, coefficients, tests, Cook's
  distances, the ranking by influence with its ties, and predictions.
- On numbers of wildly different sizes: that figures are finite, and that `residual_sd` and
  `r_squared` agree with the residuals.
- Against published results: NIST's Longley data, and R's PlantGrowth and warpbreaks. The
  distributions are compared with 40-digit values.
