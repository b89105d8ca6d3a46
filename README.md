# linfit

linfit is a Stet package for linear regression. Use it to explain an outcome, such as a price, from
quantities and categories in your own records, without building a matrix by hand. You name the
terms, such as size, region and their interaction. It expands categories into indicator columns,
marks the columns that earlier ones imply as redundant, and solves by QR factoring.

You get labeled coefficients, a test for each term, prediction intervals and the most influential
records. A fitted model can also test each term given the others, and compare a field's categories
with other things equal.

## Fitting a first model

Make a project, and add this package to it. DIR is the path of this folder.

```sh
stet new prices tool empty
cd prices
stet add DIR stats/linfit
```

Save this as src/main.stet:

```stet
import stats/linfit { Value, categorical, interaction, numeric }

data House { price: F64?, size: F64, region: Text }

// This says how the package reads a house's fields by name.
House is linfit.Record {
  fn field(self, name: Str) -> Value? {
    match name {
      "price" => linfit.number_or_missing(@price)
      "size" => :number(@size)
      "region" => :category(@region)
      else => none
    }
  }
}

fn main() {
  houses = [
    House { price: 168.0, size: 55.0, region: "north" },
    House { price: 199.0, size: 78.0, region: "north" },
    House { price: 259.0, size: 124.0, region: "north" },
    House { price: 263.0, size: 58.0, region: "south" },
    House { price: 322.0, size: 75.0, region: "south" },
    House { price: 401.0, size: 97.0, region: "south" },
    House { price: 540.0, size: 135.0, region: "south" },
  ]

  size = numeric("size")
  region = categorical("region")
  model = linfit.fit(houses, "price", [size, region, interaction(size, region)])
  Console.print(model.summary())

  // What does each term add to the others, and how do the regions differ at a size of 100?
  Console.print(model.adjusted_tests().summary())
  Console.print(model.compare("region", fixed: linfit.Row([("size", :number(100.0))])).summary())

  prediction = model.predict(House { price: none, size: 100.0, region: "south" })
  if prediction.interval is some(range) {
    Console.print("Expect {range.low.to_fixed(0)} to {range.high.to_fixed(0)} in the south.")
  }
}
```

Then `stet run` prints the model's three tables, the adjusted tests, the comparison's two tables and
the prediction:

```text
column               estimate  std error       t          p
(intercept)             52.64      2.169   24.27  0.0001534
size                    3.604    0.02267   159.0   5.487e-7
region[north]           43.23      3.216   13.44  0.0008900
region[south]       redundant
size:region[north]     -2.287    0.03470  -65.91   7.696e-6
size:region[south]  redundant

term         df  sum of squares      F         p
size          1           48675  28559  4.569e-7
region        1           42490  24930  5.602e-7
size:region   1            7404   4344  7.696e-6

usable rows        7
skipped rows       0
residual df        3
residual sd    1.306
R squared     0.9999

term         df  sum of squares      F         p
size          1           39957  23443  6.143e-7
region        1           42490  24930  5.602e-7
size:region   1            7404   4344  7.696e-6

region  count    mean  std error     low    high
north       3  227.54     0.8426  224.86  230.22
south       4  413.03     0.6822  410.86  415.21

difference     estimate  std error    low   high      t         p    Holm p
south - north     185.5      1.084  182.0  188.9  171.1  4.403e-7  4.403e-7

Expect 408 to 418 in the south.
```

If your data has no type of its own, make each record a `linfit.Row([("size", :number(55.0)), …])`.
demo/main.stet is a longer example, which reads CSV. In this folder, `stet run demo/main.stet` runs
it.

## Reading the results

- **The last category in sorted order is the baseline.** Every category gets a column, so the last
  is normally redundant, and the others are measured from it. Above, a unit of size adds 3.604 in
  the south, and 2.287 less than that in the north. R's `lm` measures from the first category.
- **The order of terms matters.** Every model has an intercept, which is first. Of columns that
  imply each other, the earlier survives, so put main effects before their interactions. The order
  doesn't matter to `adjusted_tests` or `compare`, but for the [limits](#limits) below.
- **A record with a missing value is skipped.** A record is usable if it has a value for the outcome
  and for each field that a term names.
- **`predict` doesn't guess.** It fails with `:unseen_category("region", "west")` for a new
  category. It fails with `:not_estimable(column)` if the answer would depend on a redundant column,
  as for a combination that an interaction never saw.
- **Nor does `compare`.** An adjusted mean is the average fitted outcome of all the usable records,
  with the field set to that category. If least-squares solutions differ on a mean or a difference,
  its `estimate` is none, even where one record in a million is the cause. Fixing other fields may
  avoid that. If a field is in the model in two units, fix it in both.
- **`fit` refuses a column that it can neither fit nor drop.** It fails with
  `:nearly_implied(column)` if earlier columns come too near that one without implying it, and so
  may `adjusted_tests`. Measure times from their start, put categories first, and leave out any
  rounded copy of a field.
- **A figure that doesn't exist is none,** and prints as a dash. An exact fit has no F, t or p, and
  with no residual degrees of freedom there are no standard errors or intervals either.
- **Tests and intervals assume independent, normal noise** with a constant variance.

Tables show at least four significant digits. A coefficient, mean or difference and its interval go
on to the place of the standard error's second digit, up to 15 digits.

## What a model offers

| On a model | What you get |
|-|-|
| `columns`, `column(label)` | These give the intercept and each expanded column, such as `size:region[north]`. Each has an estimate, a standard error and a t test, or else `is_redundant()`. |
| `tests` | Each term has an F test of what it explains beyond the terms before it. |
| `adjusted_tests()` | Its `tests` have an F test of what each term adds to all the terms that don't contain it, as `size:region` contains `size`. It has a `summary()`. |
| `compare(field, level = 0.95, reference, fixed)` | Its `means` have each category's count and adjusted mean. Its `differences` have each pair's difference with its t test and Holm's p, or just those from a `reference` category. `fixed` is a `Row` of values that replace the records' own in other fields. It has a `summary()`. |
| `predict(record, level = 0.95)` | It returns a value, an `interval` for one new record, and a `mean_interval` for the mean of such records. |
| `influences`, `most_influential(count)` | These give each record's position, residual, leverage, standardized residual and Cook's distance. |
| `pooled(field)` | It lists the field's categories that were pooled as rare, in sorted order. |
| `usable_rows`, `skipped` | These say how many records were used, and the positions of those that had a missing value. |
| `residual_df`, `residual_sd`, `r_squared` | These describe the fit as a whole. |
| `summary()` | It returns the columns, tests and totals as text. |

## Pooling rare categories

A category with a record or two gets a column that says little, and lone records fill the list of
the most influential. Give `fit` a minimum count to pool them:

```stet
model = linfit.fit(sales, "price", [categorical("town")], min_count: 3)
Console.print(model.pooled("town").join(", "))
```

In each field, the categories that fewer than 3 usable records have then become one, named
`(other)`, together with any that already has that name. The figures are those that you'd get by
renaming them yourself, and `max_columns` applies after pooling. The default of 1 pools nothing.

Go on passing your values as they are. A rare category stands for `(other)` in a record to predict,
as a `reference` and as a `fixed` value, and you may name `(other)` itself. A category that no
usable record had is still refused, and so is `(other)` in a field that has no such category.

## Limits

Most of these come from floats, and matter only for very large values such as Unix times, or for a
field that's a rounded copy of another.

### Which columns are redundant

- **Whole numbers are exact.** If the terms' numbers are all whole and at most 2^53, a column is
  redundant only if earlier ones imply it exactly. Otherwise only rounding in the other fields can
  excuse a miss, up to 2e-13 of their values, or their last binary place if a subtraction left them
  coarse. A column that's nearer than floats can fit, and has no such excuse, fails with
  `:nearly_implied(column)`. An end beside its start in Unix microseconds does that, if the
  durations vary by under 70 or so. Measure times from their start, or put categories first.
- **A rounded copy is redundant, or else a column of its own.** Kilograms beside pounds are
  redundant if they have 15 digits, and usually a column of noise if they have 12. A later column is
  put down to such noise only if it matches to about 1%, or up to 10% where there are so many
  different values that chance can't explain it. Otherwise it's kept, or the fit or its adjusted
  tests fail with `:nearly_implied`. So an unrelated term can still be lost where it would take the
  last degree of freedom, as with four different weights, or very rarely the last but one. And on a
  handful of records, a real relation that's kept only to 1% is refused.
- **A field that only rounding in a whole one could excuse is refused.** Beside whole Unix times,
  `time / 3600 - start / 3600` is redundant as floats leave it. Saved with 15 digits, it no longer
  shows its rounding, and `fit` fails with `:nearly_implied`.
- **Fractional Unix times can still hide a column.** They're trusted no further than any other
  fractional field, and rounding in them could make the column up. A run's own slope may be
  redundant after the time and the elapsed time, and kept if the run is first. Adjusted tests fail
  with `:nearly_implied` where their refits show that.
- **One order of the terms may be refused where another isn't.** But two that are answered never
  give an adjusted test different degrees of freedom.

### How accurate the figures are

- **Measure a time from its start before you square it.** Coefficients, residuals and `residual_sd`
  stay accurate when columns nearly cancel, and so do adjusted tests, means and differences. But
  standard errors, the other tests and leverages lose the digits that cancel. For an hour of Unix
  times and their squares, as few as two digits may be left. Where floats can't tell a column from
  the earlier ones at all, `fit` fails with `:nearly_implied(column)`. That happens to the square of
  Unix times over less than half an hour or so, to their cube over a few days, and to a later column
  that closely follows such a curve.

### What a comparison can tell

- **What's determined is decided to a tolerance.** A field of whole numbers up to 2^53 is exact, and
  any other may be off by 2e-14 of each value. So doses of 0.1 and 0.3 average to a category's only
  dose of 0.2. But beside squares of fractional Unix times, a real miss can be that small, and then
  an undetermined mean or difference gets figures. So it may beside products of whole microseconds,
  where the miss is 28 digits down.
- **A comparison allows a field less rounding than a fit does,** 2e-14 of its values in place of
  2e-13. So beside a copy that the fit accepted as redundant, it may call a mean undetermined.
- **A comparison answers from the fit as it is,** even one that depends on the order of the terms.
  If Unix time in hours comes first and makes the square of the seconds redundant, the means leave
  that square out. Adjusted tests refit, so they notice and fail with `:nearly_implied`.

### Smaller limits

- A fit that's exact but for rounding in its fields can get tests. An exact fit's difference can be
  a speck of rounding in place of 0.
- In an exact fit, leverages very near 1 can rank out of order.
- An `(other)` with only one record still leads the most influential.
- Categories that hold `]:` can give two columns one label, and `column` finds the first.
- One huge record, such as 1e20 in two fields, can hide a column. It can also loosen a relation for
  every prediction.

### Time and memory

Time grows as rows × columns², and memory as rows × terms + columns². A combination that never
occurs costs only its label. A million rows with 34 occupied columns take about a second, and 20,000
rows with 2,000 take about 20 seconds. With products of Unix times it can take four times as long,
since each redundant column is checked against the rows. There's no limit unless you pass
`max_columns` to `fit`, so do that if a field might turn out to hold ids.

A model keeps its usable records' values, at 8 bytes each, for adjusted tests and comparisons, which
slow/speed.stet times. Adjusted tests take up to one fit's time for each term, or two where rounded
fields nearly cancel. A comparison takes a few passes over the rows: on 300,000 records and 500
columns, 0.3 seconds beside a fit's 20. It can take 10 if a field and its rounded copy each have an
interaction with 50 categories, and both are fixed. Comparing all pairs of 2,000 categories can take
longer than the fit, and a `reference` avoids that.

## What's proved

The proofs are about which columns, rows and refusals there are. None is about the value of a float,
so every figure, and the decision that a column is redundant, is only tested.

- **Columns.** After the intercept, each term has one column for every combination of the categories
  that usable records have in its fields, after pooling. Each is listed once, with a coefficient or
  as redundant. A record's value for a term goes in the column that's labeled with its own
  categories, with `(other)` for a rare one.
- **Pooling.** In a field that a term uses, a category is pooled, and listed by `pooled`, exactly
  when some usable records have it but fewer than `min_count`.
- **The earlier column survives.** Only part of this is proved: the intercept is always kept, and a
  dropped column is either all zeros or put down to kept columns before it, never to a later one.
  That those columns really imply it is only tested, so the proofs alone would allow dropping all
  but the intercept.
- **Degrees of freedom.** The residual ones equal usable rows minus kept columns, and `usable_rows`
  counts the records that have every value that the model uses. In the model's `tests`, each term
  has one for each of its kept columns, and together they make the kept columns less one.
- **Unseen categories.** In a field that a term uses, `predict` accepts only the categories that
  usable records had, and `(other)` if any of them was pooled. It refuses any other, and names the
  field and the category. The refusal can differ only if the record also has a bad or missing value,
  or a product of its numbers is found out of range.
- **Other refusals by `predict`.** One for a bad or missing value names a field that has that fault,
  and `:not_estimable` names a redundant column. A record with good values and known categories is
  predicted, unless it's found out of range or not estimable. Whether those two findings are right
  is only tested.
- **Adjusted tests.** One term is taken to contain another exactly when it has all the other's
  fields, each at least as often. The rest is only tested, including their degrees of freedom and
  that the order of the terms doesn't matter.
- **Comparisons.** Three of the steps in `compare` are proved, each by itself:
  - It pairs each later category with each earlier one, or each other with the reference, once each
    and in order.
  - A difference has a t test and Holm's p exactly when it has a standard error that isn't 0.
  - A term has to use the compared field as a category, and each fixed field has to be another that
    a term uses. Otherwise the refusal names a field that's at fault.

  The rest is only tested: putting the steps together, the counts, what's determined, and what
  becomes of a rare, unseen or bad reference or fixed value.

The proofs count the usable records, but don't say that those are the ones that get fitted, each
with its own outcome. That's only tested, as are the positions in `skipped` and `influences`, and
the sorted order of categories.

No proof says that `fit` accepts good records, or that a call can't panic. Indexes that aren't
proved are checked at run time. The claims are proved for the record types in this repository. For
your own types, your program proves the claims that it relies on.

## What's only tested

All the arithmetic is only tested. That includes the check that a column is implied exactly, which
works modulo a 19-digit prime, and would be fooled by a miss that's a multiple of it.

- Fits are compared with exact arithmetic, on random data with Unix times, their powers and outcomes
  near 1e15. That covers which columns are redundant, whether a fit is exact, coefficients,
  residuals, `residual_sd`, `r_squared`, standard errors, sums of squares, leverages, fitted values,
  `:not_estimable` and `:nearly_implied`.
- So are adjusted tests, means, differences, their standard errors, and which are determined, on the
  same data.
- Random runs with several near clocks, in seconds to microseconds, have to agree with exact
  arithmetic on which columns are redundant or refused, and on adjusted degrees of freedom. No order
  may change those degrees of freedom, even with fractional clocks.
- In random trials with a copy that has 11 to 14 digits, an unrelated term has to keep its column
  and its adjusted test, or be refused.
- Map coordinates have to determine the same means and differences in degrees as in whole steps.
- Tables are read back, in units from 1e-120 to 1e120, for the digits of estimates and intervals.
- Adjusted tests, means and differences are compared with those of the same records reordered,
  renamed, in other units and with rounded copies.
- A pooled model's fit, adjusted tests, predictions, comparisons and refusals have to be those from
  renaming its rare categories by hand, to the last digit.
- Which means and differences are determined is checked on up to a million records, of which one
  decides.
- Readings in Unix time have to have the same redundant columns as when they're timed from 0, or be
  refused.
- `predict` has to hold a new record to a known relation among up to 40,000 records.
- Labels, coefficients, tests, Cook's distances, the ranking by influence with its ties, and
  predictions are compared with a slow, plain version, on small random data.
- On numbers of wildly different sizes, figures have to be finite, and `residual_sd` and `r_squared`
  have to agree with the residuals.
- Results are compared with those published for NIST's Longley data, and for R's PlantGrowth and
  warpbreaks. The distributions are compared with 40-digit values.

## Working on the package

`stet test --scripts` runs the tests, and `stet prove` proves the claims. NOTES.md has the rules
that must always hold. Start reading at `fit` in linfit.stet. redundancy.stet has the rule for
redundant columns, and numeric/allowances.stet says how much is put down to rounding, and why.
