# Notes

## Open questions about the spec
- **Should fractional Unix times be trusted further?** With the two runs' times a tenth of a second
  later, `run:time` after `elapsed` and `time` is still redundant, since rounding of 2e-14 could
  make it so. Adjusted tests refuse that model. Only whole numbers were made exact.
- **Should a field that was worked out from a whole one stay redundant once it's saved as text?**
  `time / 3600 - start / 3600` is redundant beside `time` as floats leave it. Saved with 15 digits
  it no longer shows its rounding, and only rounding in `time` could excuse it, so it's refused by
  name.

## Rules that must always hold
1. Every expanded column appears once, either with a coefficient or marked redundant.
2. A column is redundant only if earlier columns imply it, so the earlier column always survives.
   Where the terms' numbers are all whole and at most 2^53, they have to imply it exactly.
3. Residual degrees of freedom equal usable rows minus kept columns.
4. Predicting for a category never seen in fitting is refused by name. It's never taken for a rare
   one. `(other)` counts as seen just in a field that had it or had a rare category.
5. The coefficients are the least-squares ones, whatever units the fields are in.
6. A figure that the records can't determine is refused or absent. It's never a NaN or a guess.
7. `residual_sd` and `r_squared` agree with the residuals that the model reports, and a fit is
   called exact only if they're negligible, as given below.
8. Reordering the terms or the records changes no adjusted test, mean or difference beyond rounding.
   Nor does renaming categories, except for order and sign, unless a new name moves one into or out
   of a pooled `(other)`. No order of the terms gives an adjusted test other degrees of freedom
   without a refusal.
9. A mean or difference has figures just when the records determine it, however few records decide
   that. It's determined if every least-squares solution gives it the same value.
10. A pooled model's figures are those from renaming the rare categories `(other)` by hand, and
    fitting with no minimum.
11. With no minimum count, or one of 0 or 1, nothing is pooled and no answer changes.

## Other rules that a user would notice
- Every model has an intercept.
- A usable record has no missing value in the outcome or in a field that a term names. A NaN or an
  infinity isn't taken for a missing value, and is refused.
- If a predicted record has several faults, the first in the terms' order is named.
- A field is exact if its values are all whole and at most 2^53, and any other may be rounded.
- A column is kept unless changing it and the columns that make it up by 2e-14 of their lengths
  would make it implied. So a copy that was rounded more coarsely is a column of its own.
- A column that's nearer than that is redundant if it's implied exactly, or if rounded fields alone
  account for what's left of it. Otherwise the fit is refused, with the column's name. For this a
  rounded field may be off by 2e-13 of its values, so that a copy of an exact field stays a copy. If
  its values all end at a binary place below 1e-6 of their range, it may be off by four of those.
- Where kept columns nearly cancel, their rounding excuses only about 1% of what they leave between
  them. That rises to 10% where they have so many different values that an unrelated column would
  come that near less than once in a million. A column that needs more is refused, by name.
- Tolerances are shares of whole columns, so one record with 1e20 in both x and z makes z redundant.
  And after Unix time in hours, the square of the seconds is redundant over a short span.
- A product is only as uncertain as its fields. So where products' lengths overstate what rounding
  could do over tenfold, the column is implied only if changing the fields by 2e-14 could account
  for what's left of it. Otherwise the fit is refused, with the column's name.
- A record that's predicted has to keep each such relation about as closely as one fitted record
  does, or to 2e-6 of the column's largest value. Where the columns in it nearly cancel, it also
  gets what rounding needs, which grows with its distance from the fitted records.
- A fit is exact if the outcome is within 2e-14 of the lengths, as for a column, and the residuals'
  length is also at most 1e-12 of the outcome's variation about its mean.
- Categories are compared and sorted byte by byte, so "North" isn't "north", and "10" is before "9".
  An empty text is a category. A category that only skipped records have gets no column.
- A category is rare if some usable records have it, but fewer than the minimum count. Each field is
  counted by itself, also in an interaction.
- A field's rare categories become one named `(other)`, even if only one is rare, together with any
  that already has that name. It's sorted and labeled like any other, however few records it has.
  The limit on columns applies after pooling.
- A rare category stands for `(other)` in a predicted record, as a reference and as a fixed value.
  The answer calls it `(other)`.
- A model lists a field's rare categories in sorted order. The list is empty for a field that no
  term uses as a category. A category that's already named `(other)` is listed just if it's rare.
- A number in a categorical field, a category in a numeric one, and a field that a record doesn't
  have are refused, even in a record that would be skipped.
- An interaction has a column for every combination of its categories, and its last field varies
  fastest. It doesn't add its main effects. A numeric field's interaction with itself is its square.
- A repeated term is redundant, and its columns repeat the labels. `column(label)` finds the first.
- A record with a leverage of 1, such as the only one in its category, has no Cook's distance and
  ranks as most influential. In an exact fit, records rank by leverage. A leverage that only
  rounding could tell from 1 is 1.
- Ties in influence keep their order, and so do records that only rounding could tell apart. But no
  record comes before one whose distance is over about 1% larger, unless both are next to 0. So
  where columns cancel enough for rounding to approach 1%, it may still split a tie.
- A product in an interaction or a coefficient that's too large or small for a float is refused, as
  is any other figure that's too large. A tiny sum of squares or p-value rounds to 0.
- A term's adjusted test is of what it adds to the intercept and all terms that don't contain it.
  A term contains another if it has all the other's fields, each at least as often. Redundant
  columns count like any others. The rows and the residual variance are the whole model's.
- A category's adjusted mean is the average fitted outcome over all usable records, with the field
  set to that category and any fixed fields to their values. Other fields' values are constants.
- A difference is the later category less the earlier, in order of the earlier and then the later.
  With a reference, it's each other category less that one. Holm's adjustment is among the
  differences in the answer that have a p, and doesn't widen intervals.
- A comparison is refused by name for a field that no term uses as a category, an unseen reference
  or fixed category, fixing the compared field or an unused one, and a fixed value that's missing,
  not finite or of the wrong kind.
- In both answers, an exact fit has no F, t or p, and with no residual degrees of freedom there are
  no standard errors or intervals. A difference whose standard error is 0 has no t or p. An answer
  that floats can't hold or settle is refused.
- Adjusted tests refit in an order of the package's own, which decides their degrees of freedom. If
  that refit is refused as nearly implied, so are they, unless the caller's order keeps as many
  columns as exact arithmetic does. They're also refused if another order of the terms is found to
  keep a different number of columns.
- In deciding what's determined, a field is exact only if any fixed value is whole too. Another may
  be off by 2e-14 of each value. A record that keeps a relation can't excuse one that breaks it, and
  a record's rounding counts only as much as the mean leans on it. A miss 28 digits below the other
  columns in a mean isn't seen, and if a difference then shows it, the comparison is refused as
  unsettled.
- A comparison answers from the fit as it is. So where the order of the terms decides how many
  columns the fit keeps, it can change a mean or difference. That's a settled exception to rule 8.
- A difference that's 0 but for rounding in the fields, as over values of 0.1, 0.2 and -0.3, is just
  0, with a standard error of 0.
- A printed coefficient, mean, difference or end of an interval reaches the place of its standard
  error's second significant digit, if that error is above 0 and 15 digits are enough. That goes for
  a 0 too, which prints as 0.00 beside an error of 0.5.
