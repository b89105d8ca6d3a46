// Tail probabilities of the F and t distributions, and the t values that bound an interval.

// Returns the chance that an F statistic with these degrees of freedom is at least f.
pub fn f_tail(f: F64, numerator_df: Size, denominator_df: Size) -> F64 {
  require f >= 0.0, numerator_df > 0, denominator_df > 0

  // The tail is the incomplete beta function at x = 1 / (1 + odds). Both x and 1 - x come from the
  // odds, so that neither loses digits when the other is near 1.
  a = F64(denominator_df) / 2.0
  b = F64(numerator_df) / 2.0
  odds = f * b / a
  x = 1.0 / (1.0 + odds)
  front = (-a * odds.log1p() - b * (1.0 / odds).log1p() - ln_beta(a, b)).exp()

  // The fraction converges quickly only on the near side of the peak.
  if x < (a + 1.0) / (a + b + 2.0) {
    front / (a * beta_fraction(a, b, x))
  } else {
    1.0 - front / (b * beta_fraction(b, a, 1.0 / (1.0 + 1.0 / odds)))
  }
}

// Returns the chance that a t statistic is at least this far from 0, on either side.
pub fn t_tails(t: F64, df: Size) -> F64 { f_tail(t * t, 1, df) }

// Returns the t for which a t statistic is between -t and t with this probability.
pub fn t_critical(probability: F64, df: Size) -> F64 {
  require 0.0 < probability < 1.0, df > 0

  // The tails are convex, so Newton's method climbs from 0 to the answer and never passes it. It's
  // slowest with 1 degree of freedom, where it doubles t up to 53 times before it closes in.
  var t = 0.0
  for _ in 0..200 {
    step = (t_tails(t, df) - (1.0 - probability)) / (2.0 * t_density(t, F64(df)))
    t += step
    if step <= 1e-10 * t { return t }
  }

  panic("Newton's method converges on a convex function")
}

fn t_density(t: F64, df: F64) -> F64 {
  (-(df + 1.0) / 2.0 * (t * t / df).log1p() - ln_beta(df / 2.0, 0.5)).exp() / df.sqrt()
}

fn ln_beta(a: F64, b: F64) -> F64 { a.ln_gamma() + b.ln_gamma() - (a + b).ln_gamma() }

// Evaluates 1 + d1 / (1 + d2 / (1 + …)), the continued fraction of the incomplete beta function
// (DLMF 8.17.22), by Lentz's method. It takes fewer steps than the square root of a + b, or so.
fn beta_fraction(a: F64, b: F64, x: F64) -> F64 {
  var value = 1.0, upper = 1.0, lower = F64.infinity()
  for step in 0..1_000_000 {
    m = F64(step)
    odd = -(a + m) * (a + b + m) * x / ((a + 2.0 * m) * (a + 2.0 * m + 1.0))
    even = (m + 1.0) * (b - m - 1.0) * x / ((a + 2.0 * m + 1.0) * (a + 2.0 * m + 2.0))
    previous = value
    for d in [odd, even] {
      upper = 1.0 + d / upper
      lower = 1.0 + d / lower
      value *= upper / lower
    }

    if value.is_near(previous, 1e-15 * value) { return value }
  }

  panic("the fraction converges on the near side of the peak")
}
