# Reviews

## 2027-01-06, of commit 602ded6

Three bugs, none of them in pooling. The code wasn't changed.

### What was tried

All of it went through a caller that isn't committed.

- About 49,000 random studies of 2 to 45 records, against exact fractions: the fit, both kinds of
  test, predictions and comparisons, with minimum counts of 1 to 5. They had nested and lone
  categories, empty names, a real `(other)`, missing outcomes and copies in other units. About
  27,000 had everyday numbers, and checked influence and its ties too. The rest had Unix times,
  dates such as 20240107, and 999999999 among ages.
- About 128,000 more draws of the second kind, with the terms and records of the larger ones
  shuffled, to compare their adjusted tests.
- A million rows, 2,000 categories, 2,000 terms on 50 rows, 758,000 mostly empty columns, fourth
  powers, extreme levels and minimum counts, and newlines in categories. Nothing panicked, and no
  question took far longer than README.md suggests, but for the last point below.

### Bugs

Bugs 1 and 2 use these eight records. Two runs start a minute apart, and each is read every ten
minutes. `time` is Unix time, `elapsed` is seconds into the run, and `run` is categorical. The
outcome `y` rises in one run and falls in the other.

| run | elapsed | time | y |
|-|-|-|-|
| a | 0 | 1700000000 | 10 |
| a | 600 | 1700000600 | 21 |
| a | 1200 | 1700001200 | 29 |
| a | 1800 | 1700001800 | 40 |
| b | 0 | 1700000060 | 40 |
| b | 600 | 1700000660 | 31 |
| b | 1200 | 1700001260 | 19 |
| b | 1800 | 1700001860 | 10 |

**1. `fit` marks the column that explains the outcome as redundant, with no warning.**

- Input: fit y on elapsed, time, run and run:time, in that order.
- Right: `run[a]:time` is kept, at 0.03333, since no earlier column gives the runs different slopes.
  Residual df is 4, R squared is 0.9964, and the fourth record is predicted as 39.7. Exact
  arithmetic gives those, and so does the package if run comes first or time starts from 0. If
  floats can't fit the column, README.md promises `:nearly_implied`.
- Seen: the fit succeeds with every column of run and run:time redundant. Residual df is 5,
  R squared is 0.0004, and the fourth record is predicted as 24.7. It also happens with 3,600
  records, one a second, and with starts an hour apart and readings every 30 seconds.
- The letter of NOTES.md's 2e-14 tolerance allows this. It's listed as a bug since every value is
  whole, nothing is squared, and the whole finding is lost.

**2. The order of the terms decides an adjusted test, and one order finds a false effect.**

- Input: fit y on elapsed, time, run, run:elapsed and run:time, and call `adjusted_tests()`. This
  fit itself is right.
- Right: run:elapsed has 0 df and no test, since run and run:time imply it. The package says so if
  run is moved to the front. NOTES.md's rule 8 says that order changes no adjusted test, and
  README.md says that where it would, they fail with `:nearly_implied`.
- Seen: run:elapsed has 1 df, a sum of squares of 1000, F = 1111 and p = 0.0000048. Neither order is
  refused. 33 of the shuffled studies also got different degrees of freedom with no refusal.

**3. An exact fit can rank a lower leverage first.** This one is minor.

- Input: (x, z) are (60, 3), (1, 2), (2, 5), (3, 1), (4, 4), (5, 3) and (3, 999999), and y is x + z.
  Fit y on x and z, and call `most_influential`.
- Right: position 6 is first. NOTES.md says that an exact fit ranks by leverage, and the model
  reports 0.99999999999 for it and 0.99693 for position 0, which is far more than rounding apart.
- Seen: position 0 is first. With 99999 or 99999999 in place of 999999, position 6 is.

### For the owner to decide

These gaps were each tried, and aren't counted as bugs.

- **Should a fit that's exact but for rounding get tests?** Take y as 0.1, 0.2, 0.6, 0.7, 1.1, 1.2,
  1.6 and 1.4, z as 100000 + y, and g as a and b in turn. Fitting y on z and g misses the 1e-12
  limit for an exact fit, and gives g, which has no effect, a p of 0.00005.
- **Should a lone `(other)` still lead the most influential?** In the ticket's case 1 without d, and
  with a minimum of 2, c's one record still ranks above the outlier of 90. That follows the rules.
- **Should two different columns be able to share a label?** In g:h, both ("a]:h[b", "c") and
  ("a", "b]:h[c") are labeled `g[a]:h[b]:h[c]`, so `column` can find only the first.
- **Two settled limits still give wrong figures silently,** as NOTES.md says. One record with 1e20
  in both x and z drops z. Unix time in hours drops the square of the seconds, and `compare` answers
  without it.
- **Should README.md give the cost of many categories in `compare`?** It says "a few passes over
  the rows", but all the pairs of 1,980 categories took 8.5 s, beside a fit's 7.6 s. With a
  reference it took 0.03 s.

## 2027-01-06, a second review, of commit aa9136a

Three more bugs. The code wasn't changed, so the three above are still open too.

### What was tried

This review looked where the first didn't, through callers that aren't committed.

- About 29,000 random studies of 6 to 2,100 records, against exact fractions: kept columns, term
  tests, predictions and comparisons, and adjusted tests for about a quarter of them. They had
  shares that add up to 1, map coordinates, years, ages and birth years, sums of money, temperatures
  in three scales, hand-made indicators and three-way interactions. Eight disagreed. One led to
  bug 2, and the other seven are in the second point for the owner.
- 88,000 small studies with a copy in other units that was saved with 7 to 14 digits.
- P-values against 40-digit ones on up to 300,000 records, and Holm's among up to 1,189 differences.
- A million tied records, sorted and shuffled records, constant fields, units from 1e-320 to 1e307,
  far predictions, no terms, the outcome as a term, and a field used as both kinds.
- The time of `compare` with fixed copies and undetermined means, which is as README.md suggests.
- The printed tables, and README.md's example in a new project by `stet add`, with
  `stet prove deps`.

Nothing panicked.

### Bugs

**1. A rounded copy of one field makes an unrelated term redundant, with no warning.**

`kg` is `lb` / 2.20462, saved with 13 digits. `arm` is categorical, and b adds about 19 to `y`.

| lb | kg | arm | y |
|-|-|-|-|
| 113 | 51.25599876623 | a | 11 |
| 131 | 59.42067113607 | b | 31 |
| 205 | 92.98654643431 | a | 12 |
| 132 | 59.8742640455 | b | 28 |
| 126 | 57.15270658889 | a | 12 |
| 217 | 98.42966134753 | b | 30 |
| 138 | 62.59582150212 | a | 10 |
| 132 | 59.8742640455 | b | 30 |

- Input: fit y on lb, kg and arm, and again on arm, lb and kg. Call `adjusted_tests()` on each.
- Right: `arm[a]` is kept, and arm's adjusted test has 1 df, since weight doesn't imply the arm.
  If kg counts as a copy, F is 476.7 and R squared is 0.9898. If it's a column of its own, exact
  arithmetic gives 213.4 and 0.9916. A refusal as `:nearly_implied` would also keep to README.md.
- Seen, with arm last: kg is kept, both of arm's columns are redundant, and R squared is 0.5449.
  The first record is predicted as 12.58 in either arm. Only `compare` refuses, as `:unsettled`.
- Seen, in both orders: arm's adjusted test has 0 df, and no F or p. That's so even with arm first,
  where the fit is right and `compare` gives b less a a p of 0.0000037.
- With 12 or 14 digits these records get the right answer. With 13, `fit` dropped arm in about 1%
  of such studies of eight records, and in 4 of 10,000 with twenty. With ten decimals, it wrongly
  dropped it in 21 of 10,000 with six.
- As with the first review's bug 1, the letter of the 2e-14 tolerance allows this. But this one
  needs no interaction and no large numbers, and putting the lost term first doesn't save its test.

**2. `compare` gives figures for a mean that the records don't determine.**

| site | lat | lon | dose | y |
|-|-|-|-|-|
| a | 51.500 | -122.298 | 1 | 6 |
| a | 51.502 | -122.293 | 1 | 3 |
| a | 51.503 | -122.297 | 1 | 7 |
| b | 51.502 | -122.298 | 4 | 9 |
| b | 51.506 | -122.295 | 4 | 9 |
| b | 51.502 | -122.295 | 4 | 2 |
| b | 51.500 | -122.294 | 4 | 3 |
| c | 51.501 | -122.293 | 9 | 9 |

- Input: fit y on dose, lat, lon, lat:site and lon:site, and call `compare("site")`.
- Right: c's mean, c less a and c less b are undetermined, by NOTES.md's rule 9. One record can't
  settle c's two slopes, and the average record misses their relation by 2e-6 of its values, far
  over the 2e-14 allowed. Exact arithmetic agrees, and so does the package if lat and lon are in
  whole thousandths. Then b less a has a Holm's p of 0.7945.
- Seen: c's mean is 126562 with a standard error of 378349, and both of its differences have
  figures and tests. They count for Holm, so b less a gets 1. The intervals are very wide, which
  limits the harm. README.md's exception is for squares of Unix times, and nothing here is squared.

**3. A comparison's table can print different means as equal, with intervals of no width.** This
one is minor, since the figures in `means` are right.

- Input: y is 1013.21, 1013.25 and 1013.19 where g is a, and 1013.42, 1013.38 and 1013.44 where it's
  b. Fit y on g, and print `compare("g").summary()`.
- Right: enough digits to read the answer. The mean of a is 1013.22, from 1013.17 to 1013.27, and
  that of b is 1013.41, from 1013.36 to 1013.46.
- Seen: both rows have a mean of 1013, from 1013 to 1013. That interval holds neither mean, and the
  table below it says that they differ, with a p of 0.0014.

### For the owner to decide

These gaps were each tried, and aren't counted as bugs.

- **Should `fit` take whole numbers as exact, as `compare` does?** Six calls start a second apart
  from 1700000000000000, in Unix microseconds, and end 10, 80, 30, 90, 20 and 60 later. With y as
  11, 79, 31, 90, 19 and 61, fitting on start and end silently drops end, and R squared is 0.044.
  Timed from 0, it's 0.9992. NOTES.md's tolerance allows that, but README.md warns only of squares
  and cubes.
- **Should README.md warn of products of large sums of money?** In seven random studies, a price
  and its total with a small fee were both in products. Six silently dropped a column that exact
  arithmetic keeps, and one gave figures for an undetermined mean. They weren't checked against the
  tolerance.
- **Should one huge record loosen a relation for every prediction?** With x and z both 1, 2, 3, 5,
  8, 9 and 1e13, a record with x = 3 and z = 4 is predicted. With 1e12 it's refused.
- **Should an exact fit's difference be 0 if it's only rounding?** With x as 1, 2, 4, 7, 11 and 12,
  y as 3x, and g as a and b in turn, fit y on x and g. Then b less a is 2.12e-30, from 2.12e-30 to
  2.12e-30, so a caller who asks whether the interval holds 0 finds an effect.
