import math { pi }

// The expected figures are from mpmath, with 40 digits. The error grows with the degrees of
// freedom, since the logarithms of the gamma function that cancel grow with them.
fn agrees(actual: F64, expected: F64, df: Size) -> Bool {
  actual.is_near(expected, (1e-12 + 1e-14 * F64(df)) * expected)
}

test "F tails agree with a reference, even far out" {
  (f, numerator_df, denominator_df, expected) = each(
    (0.001, 1, 1, 0.979875021696356),
    (4.846, 2, 27, 0.0159109869987268),
    (0.5, 7, 3, 0.797306357513349),
    (2.5, 10, 40, 0.0194823619367031),
    (900.0, 3, 100, 3.4636550029827e-72),
    (1e12, 1, 9, 5.09179407402657e-51),
    (1.05, 2000, 3_000, 0.115147463891338),
    (0.9, 500, 1_000_000, 0.946900693070206),
    (3.5, 1, 1_000_000, 0.0613691209569158),
    (2.9, 1, 10_000_000, 0.0885795836551731),
  )

  expect agrees(f_tail(f, numerator_df, denominator_df), expected, denominator_df)
}

test "critical values of t agree with a reference" {
  (probability, df, expected) = each(
    (0.95, 1, 12.7062047361747),
    (0.95, 27, 2.05183051648029),
    (0.5, 5, 0.726686843800423),
    (0.99, 2, 9.92484320091829),
    (0.999999, 10, 10.5164899568822),
    (0.95, 1_000_000, 1.95996635681411),
  )

  expect agrees(t_critical(probability, df), expected, df)
}

test "the ends of the F distribution are exact" {
  expect f_tail(0.0, 3, 5) == 1.0 and f_tail(F64.infinity(), 3, 5) == 0.0
}

test "the most extreme probabilities have critical values" {
  expect agrees(t_critical(F64(1).nextafter(0.0), 1), F64(2).powi(54) / pi, 1)
  expect t_critical(1e-300, each(1, 1000)).is_near(0.0, 1e-15)
}

test "an F tail and its mirror image add up to 1" (hundredths: u16, a: u16, b: u32) {
  f = (F64(hundredths) + 1.0) / 100.0
  tail = f_tail(f, Int(a) + 1, Int(b) + 1)
  expect 0.0 <= tail <= 1.0
  expect agrees(tail + f_tail(1.0 / f, Int(b) + 1, Int(a) + 1), 1.0, Int(a) + Int(b))
}

test "a critical value leaves the rest in the tails" (share: u16, fewer_df: u32) {
  probability = (F64(share) + 0.5) / 65536.0
  df = Int(fewer_df) + 1
  expect agrees(t_tails(t_critical(probability, df), df), 1.0 - probability, df)
}
