# Notes

## Open questions about the spec
- **Does a category get an indicator for every value, or for all but a baseline?** Here it gets one
  for every value, in sorted order. The last is then implied by the intercept and the others, so it
  is marked redundant and serves as the baseline. That follows "the earlier column always
  survives". R's `lm` takes the first value as its baseline, so its coefficients differ, though its
  fitted values and tests of terms don't.
- **Which test does a term get?** A sequential F test: does the term explain anything that the terms
  before it don't? So the order of the terms matters, as it does for redundancy.
- **What is a usable row?** A record with no missing value in the outcome or in a field that a term
  names. A NaN or an infinity isn't taken for a missing value, and is refused.
- **How nearly must earlier columns imply a column?** Here it's to 2e-14, as given below, which
  allows for data that was saved with 15 digits. It's a share of whole columns, so one record with
  1e20 in both x and z makes z redundant. And after Unix time in hours, the square of the same time
  in seconds is redundant over a short span. A tighter rule would keep some rounded copies.
- **When is a fit exact?** Here it's as given below. So 6 microseconds of real jitter between two
  clocks over a year counts as none, with no tests and intervals of no width. A tighter rule would
  give tests that are made of rounding, for some data that was saved with 15 digits.
- **Which fault is named if a record has an unseen category and another fault?** Here it's the
  first in the terms' order, so a missing size can be named and an unseen region not.
- **Should a column that's nearly implied be fitted, or refused?** Here `fit` refuses it, as it does
  the square of Unix times that span 25 minutes. Fitting it would take a factoring with more digits.

## Rules that must always hold
1. Every expanded column appears once, either with a coefficient or marked redundant.
2. A column is redundant only if earlier columns imply it, so the earlier column always survives.
3. Residual degrees of freedom equal usable rows minus kept columns.
4. Predicting for a category never seen in fitting is refused by name.
5. The coefficients are the least-squares ones, whatever units the fields are in.
6. A figure that the records can't determine is refused or absent. It's never a NaN or a guess.
7. `residual_sd` and `r_squared` agree with the residuals that the model reports, and a fit is
   called exact only if they're negligible, as given below.

## Other rules that a user would notice
- Every model has an intercept.
- A column counts as implied if changing it and the columns that make it up by 2e-14 of their
  lengths would make that exact. A copy that was rounded more coarsely is a column of its own.
- A product is only as uncertain as its fields. So where products' lengths overstate what rounding
  could do over tenfold, the column is implied only if changing the fields by 2e-14 could account
  for what's left of it. Otherwise the fit is refused, with the column's name.
- A record that's predicted has to keep each such relation about as closely as one fitted record
  does, or to 2e-6 of the column's largest value. Where the columns in it nearly cancel, it also
  gets what rounding needs, which grows with its distance from the fitted records.
- A fit is exact if the outcome is implied as a column would be, and the residuals' length is also
  at most 1e-12 of the outcome's variation about its mean.
- Categories are compared and sorted byte by byte, so "North" isn't "north", and "10" is before "9".
  An empty text is a category. A category that only skipped records have gets no column.
- A number in a categorical field, a category in a numeric one, and a field that a record doesn't
  have are refused, even in a record that would be skipped.
- An interaction has a column for every combination of its categories, and its last field varies
  fastest. It doesn't add its main effects. A numeric field's interaction with itself is its square.
- A repeated term is redundant, and its columns repeat the labels. `column(label)` finds the first.
- A record with a leverage of 1, such as the only one in its category, has no Cook's distance and
  ranks as most influential. In an exact fit, records rank by leverage. A leverage that only
  rounding could tell from 1 is 1.
- Ties in influence keep their order, and so do records that only rounding could tell apart. But no
  record comes before one whose distance is over about 1% larger, unless both are next to 0. So
  where columns cancel enough for rounding to approach 1%, it may still split a tie.
- A product in an interaction or a coefficient that's too large or small for a float is refused, as
  is any other figure that's too large. A tiny sum of squares or p-value rounds to 0.
