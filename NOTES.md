# Notes

## Rules that must always hold
1. Every expanded column appears once, either with a coefficient or marked redundant.
2. A column is redundant only if earlier columns imply it, so the earlier column always survives.
   Where the terms' numbers are all whole and at most 2^53, they have to imply it exactly.
3. Residual degrees of freedom equal usable rows minus kept columns.
4. Predicting for a category never seen in fitting is refused by name. It's never taken for a rare
   one. `(other)` counts as seen just in a field that had it or had a rare category.
5. The coefficients are the least-squares ones, whatever units the fields are in.
6. A figure that the records can't determine is refused or absent. It's never a NaN or a guess.
7. `residual_sd` and `r_squared` agree with the residuals that the model reports, and a fit is
   called exact only if they're negligible, as given below.
8. Reordering the terms or the records changes no adjusted test, mean or difference beyond rounding.
   Nor does renaming categories, except for order and sign, unless a new name moves one into or out
   of a pooled `(other)`. No order of the terms gives an adjusted test other degrees of freedom
   without a refusal. The one exception is that a comparison answers from the fit as it is, so an
   order that changes how many columns the fit keeps can change a mean or difference.
9. A mean or difference has figures just when the records determine it, however few records decide
   that. It's determined if every least-squares solution gives it the same value.
10. A pooled model's figures are those from renaming the rare categories `(other)` by hand, and
    fitting with no minimum.

## Other rules that a user would notice

### Records and terms
- A NaN, an infinity, a number in a categorical field, a category in a numeric one, and a field that
  a record doesn't have are refused, even in a record that would be skipped. If a predicted record
  has several faults, the first in the terms' order is named.
- Categories are compared and sorted byte by byte, so "North" isn't "north", and "10" is before "9".
  An empty text is a category.
- An interaction's last field varies fastest in its columns. It doesn't add its main effects. A
  numeric field's interaction with itself is its square.
- A repeated term is redundant, and its columns repeat the labels. `column(label)` finds the first.
- Pooling counts each field by itself, also in an interaction, and pools even one rare category.
  `(other)` is sorted and labeled like any category, however few records it has, and an answer uses
  that name for a rare one. `pooled` lists a category that's already named `(other)` just if it's
  rare, and lists nothing for a field that no term uses as a category.

### Redundant columns and rounding
- A column is kept unless changing it and the columns that make it up by 2e-14 of their lengths
  would make it implied. One that's nearer is redundant if it's implied exactly, or if rounded
  fields alone account for what's left of it. Otherwise the fit is refused, with the column's name.
  README.md gives the usual allowances, and these are their finer points:
  - A rounded field whose values all end at a binary place below 1e-6 of their range may be off by
    four of those places.
  - Where kept columns nearly cancel, the share that their rounding excuses is of what they leave
    between them. It rises above 1% only as far as an unrelated column would still come that near
    less than once in a million.
  - A product is only as uncertain as its fields. Where products' lengths overstate what rounding
    could do over tenfold, changing the fields by 2e-14 has to account for what's left.
- A record that's predicted has to keep each such relation about as closely as one fitted record
  does, or to 2e-6 of the column's largest value. Where the columns in it nearly cancel, it also
  gets what rounding needs, which grows with its distance from the fitted records.
- A fit is exact if the outcome is within 2e-14 of the lengths, as for a column, and the residuals'
  length is also at most 1e-12 of the outcome's variation about its mean.
- A product in an interaction or a coefficient that's too large or small for a float is refused, as
  is any other figure that's too large, and an adjusted test or comparison that floats can't hold or
  settle. A tiny sum of squares or p-value rounds to 0.

### Influence
- A record with a leverage of 1, such as the only one in its category, has no Cook's distance and
  ranks as most influential. In an exact fit, records rank by leverage. A leverage that only
  rounding could tell from 1 is 1.
- Ties in influence keep their order, and so do records that only rounding could tell apart. But no
  record comes before one whose distance is over about 1% larger, unless both are next to 0. So
  where columns cancel enough for rounding to approach 1%, it may still split a tie.

### Adjusted tests
- Redundant columns of the other terms count like any others. The rows and the residual variance are
  the whole model's.
- The terms are refitted in an order of the package's own, which decides the degrees of freedom. If
  that refit is refused as nearly implied, so are the tests, unless the caller's order keeps as many
  columns as exact arithmetic does. They're also refused if another order of the terms is found to
  keep a different number of columns.

### Comparisons
- A difference is the later category less the earlier, in order of the earlier and then the later.
  With a reference, it's each other category less that one. Holm's adjustment is among the
  differences in the answer that have a p, and doesn't widen intervals. Standard errors take the
  other fields' values as constants.
- A reference or fixed category that's unseen is refused by name, and so is a fixed value that's
  missing, not finite or of the wrong kind.
- In deciding what's determined, a field is exact only if any fixed value is whole too. A record
  that keeps a relation can't excuse one that breaks it, and a record's rounding counts only as much
  as the mean leans on it. If a difference shows a miss that was too small to see in its means, the
  comparison is refused as unsettled.
- A difference that's 0 but for rounding in the fields, as over values of 0.1, 0.2 and -0.3, is just
  0, with a standard error of 0.

### Tables
- An estimate of 0 also reaches the place of its standard error's second digit, so it prints as 0.00
  beside an error of 0.5. Beside an error of 0, an estimate has the usual four digits.
