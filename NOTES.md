# Notes

## Open questions about the spec
- **Does a category get an indicator for every value, or for all but a baseline?** Here it gets one
  for every value, in sorted order. The last is then implied by the intercept and the others, so it
  is marked redundant and serves as the baseline. That follows "the earlier column always
  survives". R's `lm` takes the first value as its baseline, so its coefficients differ, though its
  fitted values and tests of terms don't.
- **Which test does a term get?** A sequential F test: does the term explain anything that the terms
  before it don't? So the order of the terms matters, as it does for redundancy.
- **What is a usable row?** A record with no missing value in the outcome or in a field that a term
  names. A NaN or an infinity isn't taken for a missing value, and is refused.

## Rules that must always hold
1. Every expanded column appears once, either with a coefficient or marked redundant.
2. A column is redundant only if earlier columns imply it, so the earlier column always survives.
3. Residual degrees of freedom equal usable rows minus kept columns.
4. Predicting for a category never seen in fitting is refused by name.
5. The coefficients are the least-squares ones, whatever units the fields are in.
6. A figure that the records can't determine is refused or absent. It's never a NaN or a guess.
