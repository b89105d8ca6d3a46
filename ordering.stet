// Puts terms in the standard order that adjusted tests refit them in.

import ./observations { Extent, Observations }
import ./rounding
import ./terms { Term }

// How much trouble a term can give floats. The earlier counts outrank the later.
data Difficulty {
  // How many numbers the term multiplies.
  numbers: Int = 0,
  // How many leading bits each of those fields' values share, in all.
  shared_bits: Int = 0,
  // How many of those numbers may have been rounded.
  rounded: Int = 0,
}

Difficulty is Ordered

// This order doesn't depend on the caller's. Easy terms are first, so that no columns have to
// cancel to stand in for them. Of two copies, the one that other terms multiply is first.
pub fn standard_order(terms: [Term], observations: Observations) -> List<Term> {
  rounded = rounding.rounded_fields(observations)
  var keyed = terms.map(term => {
    uses = terms.count(other => other.contains(term))
    ((Difficulty.of(term, observations, rounded), -uses, term.name()), term)
  })

  keyed.sort_by(((key, _)) => key)
  keyed.map(((_, term)) => term)
}

fn Difficulty.of(term: Term, observations: Observations, rounded: Set<Text>) -> Difficulty {
  var difficulty = Difficulty {}
  for factor in term.factors {
    if factor.kind == :categorical { continue }

    Extent { largest, range } = Extent.of(observations.numbers(factor.field))
    difficulty.numbers += 1
    if range > 0.0 { difficulty.shared_bits += (largest / range).frexp().1 }
    difficulty.rounded += Int(rounded.has(factor.field))
  }

  difficulty
}
