# Reviews

## 2027-01-06, of commit 602ded6

Three bugs, none of them in pooling. The code wasn't changed.

### What was tried

All of it went through a caller that isn't committed.

- About 49,000 random studies of 2 to 45 records, against exact fractions: the fit, both kinds of
  test, predictions and comparisons, with minimum counts of 1 to 5. They had nested and lone
  categories, empty names, a real `(other)`, missing outcomes and copies in other units. About
  27,000 had everyday numbers, and checked influence and its ties too. The rest had Unix times,
  dates such as 20240107, and 999999999 among ages.
- About 128,000 more draws of the second kind, with the terms and records of the larger ones
  shuffled, to compare their adjusted tests.
- A million rows, 2,000 categories, 2,000 terms on 50 rows, 758,000 mostly empty columns, fourth
  powers, extreme levels and minimum counts, and newlines in categories. Nothing panicked, and no
  question took far longer than README.md suggests, but for the last point below.

### Bugs

Bugs 1 and 2 use these eight records. Two runs start a minute apart, and each is read every ten
minutes. `time` is Unix time, `elapsed` is seconds into the run, and `run` is categorical. The
outcome `y` rises in one run and falls in the other.

| run | elapsed | time | y |
|-|-|-|-|
| a | 0 | 1700000000 | 10 |
| a | 600 | 1700000600 | 21 |
| a | 1200 | 1700001200 | 29 |
| a | 1800 | 1700001800 | 40 |
| b | 0 | 1700000060 | 40 |
| b | 600 | 1700000660 | 31 |
| b | 1200 | 1700001260 | 19 |
| b | 1800 | 1700001860 | 10 |

**1. `fit` marks the column that explains the outcome as redundant, with no warning.**

- Input: fit y on elapsed, time, run and run:time, in that order.
- Right: `run[a]:time` is kept, at 0.03333, since no earlier column gives the runs different slopes.
  Residual df is 4, R squared is 0.9964, and the fourth record is predicted as 39.7. Exact
  arithmetic gives those, and so does the package if run comes first or time starts from 0. If
  floats can't fit the column, README.md promises `:nearly_implied`.
- Seen: the fit succeeds with every column of run and run:time redundant. Residual df is 5,
  R squared is 0.0004, and the fourth record is predicted as 24.7. It also happens with 3,600
  records, one a second, and with starts an hour apart and readings every 30 seconds.
- The letter of NOTES.md's 2e-14 tolerance allows this. It's listed as a bug since every value is
  whole, nothing is squared, and the whole finding is lost.

**2. The order of the terms decides an adjusted test, and one order finds a false effect.**

- Input: fit y on elapsed, time, run, run:elapsed and run:time, and call `adjusted_tests()`. This
  fit itself is right.
- Right: run:elapsed has 0 df and no test, since run and run:time imply it. The package says so if
  run is moved to the front. NOTES.md's rule 8 says that order changes no adjusted test, and
  README.md says that where it would, they fail with `:nearly_implied`.
- Seen: run:elapsed has 1 df, a sum of squares of 1000, F = 1111 and p = 0.0000048. Neither order is
  refused. 33 of the shuffled studies also got different degrees of freedom with no refusal.

**3. An exact fit can rank a lower leverage first.** This one is minor.

- Input: (x, z) are (60, 3), (1, 2), (2, 5), (3, 1), (4, 4), (5, 3) and (3, 999999), and y is x + z.
  Fit y on x and z, and call `most_influential`.
- Right: position 6 is first. NOTES.md says that an exact fit ranks by leverage, and the model
  reports 0.99999999999 for it and 0.99693 for position 0, which is far more than rounding apart.
- Seen: position 0 is first. With 99999 or 99999999 in place of 999999, position 6 is.

### For the owner to decide

These gaps were each tried, and aren't counted as bugs.

- **Should a fit that's exact but for rounding get tests?** Take y as 0.1, 0.2, 0.6, 0.7, 1.1, 1.2,
  1.6 and 1.4, z as 100000 + y, and g as a and b in turn. Fitting y on z and g misses the 1e-12
  limit for an exact fit, and gives g, which has no effect, a p of 0.00005.
- **Should a lone `(other)` still lead the most influential?** In the ticket's case 1 without d, and
  with a minimum of 2, c's one record still ranks above the outlier of 90. That follows the rules.
- **Should two different columns be able to share a label?** In g:h, both ("a]:h[b", "c") and
  ("a", "b]:h[c") are labeled `g[a]:h[b]:h[c]`, so `column` can find only the first.
- **Two settled limits still give wrong figures silently,** as NOTES.md says. One record with 1e20
  in both x and z drops z. Unix time in hours drops the square of the seconds, and `compare` answers
  without it.
- **Should README.md give the cost of many categories in `compare`?** It says "a few passes over
  the rows", but all the pairs of 1,980 categories took 8.5 s, beside a fit's 7.6 s. With a
  reference it took 0.03 s.
