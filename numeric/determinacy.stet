// Decides whether an average of rows keeps the relations between the columns, and so has the same
// fitted value in every least-squares solution.
//
// The test for one new row won't do. A record that breaks a relation moves an average of a million
// by a millionth of that, which may be less than one row's rounding. So relations are found again
// to 32 digits, and only the fields that may have been rounded can excuse a miss.

part of least_squares

// Several dependences as one relation. It's a sum of columns that comes to 0, up to rounding, in
// each of the matrix's rows.
type Blend {
  dependences: List<Dependence>,
  // Here the implied columns in the sum have positions too, after the kept ones.
  columns: List<Decision>,
  weights: List<Precise>,
  // The most that one of the matrix's rows is off by.
  worst_row: F64 = 0.0,
  // How far the whole sum could be off through the arithmetic, and through that and the fields.
  arithmetic: F64 = 0.0,
  slack: F64 = 0.0,
  // How far each of the matrix's rows may be from the value that it had before it was rounded.
  doubts: List<F64> = [],
}

// How far a row is off from a relation, and how much of that its own rounding could account for.
// `moved` is how far its rounded fields would move it, for each share that they change by.
type Miss { amount: F64, rounding: F64, moved: F64 }

// Blends the dependences into one relation, with shares so irregular that a row which breaks any of
// them breaks the blend. That takes a few passes over the matrix, however many there are.
fn Blend.new(dependences: [Dependence], solution: Solution, average: Average) -> Blend {
  matrix = average.matrix
  rank = solution.rank()
  var rng = random.new(1), columns = copy solution.columns
  var weights = List.filled(rank, Precise {}), implied = List.filled(columns.size, Decision.implied)
  var shares = List<Precise>()
  for dependence in dependences {
    share = Precise { high: (1.0 + rng.float()) / dependence.lengths(solution.basis).sum() }
    for k, weight in dependence.weights { weights[k].add(weight.times(share)) }
    implied[dependence.column] = :kept(shares.size, dependence.exponent)
    columns[dependence.column] = :kept(rank + shares.size, dependence.exponent)
    shares.push(share)
  }

  // Later columns take part too, or the order of the terms would decide what counts as rounding.
  arithmetic = allowances.precise_tolerance * F64(dependences.size)
  _ = refine(edit weights, solution.basis, matrix, solution.columns, arithmetic, row => {
    combine(shares, implied, matrix.row(row))
  })

  weights.append(shares.map(share => Precise { high: -share.high }))
  for edit weight in weights { weight = weight.normalized() }
  blend = Blend { dependences, columns, weights, arithmetic }
  var amounts = 0.0, roundings = 0.0, worst_row = 0.0, misses = List<Miss>()
  for index in 0..matrix.height() {
    miss = blend.miss(matrix.row(index), average.rounded)
    worst_row = max(worst_row, miss.amount)
    amounts += miss.amount.powi(2)
    roundings += miss.rounding.powi(2)
    misses.push(miss)
  }

  // A row that settles a weight by itself shows no miss, though it may be as far off as any other,
  // or as the fit allowed.
  doubts = misses.map(miss => {
    miss.amount + allowances.fit_field_share * miss.moved + usual_miss(worst_row, miss.moved)
  })

  Blend { ..blend, worst_row, slack: amounts.sqrt() + roundings.sqrt() + arithmetic, doubts }
}

// The length of each kept column's part in making up the implied one.
fn Dependence.lengths(self, basis: Basis) -> List<F64> {
  List.filled_by(@weights.size, k => @weights[k].value().abs() * basis.lengths[k])
}

// Columns that share a field are rounded together, so their changes may cancel.
simd fn Blend.miss(self, row: [Entry], rounded: RoundedFactors) -> Miss {
  var total = Precise {}, size = 0.0, changes = List.filled(rounded.count, 0.0)
  for entry in row {
    :kept(position, exponent) = @columns[entry.column] else continue
    part = @weights[position].times(entry.scaled(exponent))
    total.add(part)
    size += part.high.abs()
    for field in rounded.by_column[entry.column] { changes[field] += part.high }
  }

  moved = changes.sum(change => change.abs())
  rounding = allowances.comparison_field_share * moved + allowances.precise_tolerance * size
  Miss { amount: total.value().abs(), rounding: rounding + usual_miss(@worst_row, size), moved }
}

// Any row may be about as far off as the matrix's own are, unless its parts are too small for that.
fn usual_miss(worst_row: F64, size: F64) -> F64 {
  min(allowances.worst_row_margin * worst_row, allowances.most_usual_miss * size)
}

// A contrast that's yet to be judged, and the unit_error of its row. One that's presumed to be
// determined is only screened, since a pass over the records for every pair would be slow.
type Candidate { contrast: Contrast, unit_error: F64, is_presumed: Bool = false }

// Returns whether the contrast keeps the relation, or none if only its records can tell.
fn Blend.screen(self, average: Average, candidate: Candidate) -> Bool? fails Unmeasurable {
  amount = combine(@weights, @columns, average.row(candidate.contrast)).value().abs()
  var size = 0.0, rounding = 0.0
  for entry in average.contrasted(average.sizes, candidate.contrast) {
    :kept(position, exponent) = @columns[entry.column] else continue
    part = (@weights[position].high * entry.value.ldexp(-exponent)).abs()
    size += part
    rounding += part * average.rounded.share(entry.column)
  }

  if not size.is_finite() { fail :out_of_range }

  // What the matrix's rows are off by is noise in the weights, with a standard error of its own.
  noise = candidate.unit_error * (allowances.noise_standard_errors * @worst_row + @arithmetic)
  if amount <= noise + allowances.precise_tolerance * size { return true }

  // The records could excuse no more than this, even if all their rounding fell the same way.
  in_weights = allowances.weight_noise_margin * candidate.unit_error * @slack
  if amount > rounding + usual_miss(@worst_row, size) + in_weights { return false }
  none
}

// How far rounding in the matrix's rows could put the contrast off, through the weights. Each row
// counts only as much as the contrast leans on it. A mean may lean very hard on some categories'
// records, and that mustn't magnify the rounding in a relation among another's.
fn Blend.noise_in(self, candidate: Candidate, average: Average, solution: Solution) -> F64 {
  if candidate.unit_error == 0.0 { return 0.0 }

  coordinates = solution.coordinates(average.row(candidate.contrast))
  direction = coordinates.map(x => x / candidate.unit_error)
  weights = back_substitute(solution.basis.triangle, direction).map(high => Precise { high })
  var total = @arithmetic + solution.rounding * @slack
  for index, doubt in @doubts {
    total += doubt * combine(weights, solution.columns, average.matrix.row(index)).value().abs()
  }

  candidate.unit_error * min(total, @slack)
}

// Whether rounding could account for what the records are off by in all. None can excuse much more
// than it's off by itself, so those that keep the relation don't hide one that breaks it.
fn Blend.is_kept_by_records(
  self,
  average: Average,
  candidate: Candidate,
  solution: Solution,
) -> Bool {
  count = average.matrix.height()
  total = F64(count) * combine(@weights, @columns, average.row(candidate.contrast)).value().abs()
  noise = @noise_in(candidate, average, solution)
  var excused = 0.0, allowed = F64(count) * allowances.weight_noise_margin * noise
  for index in 0..count {
    row = average.contrasted(average.changed_row(index), candidate.contrast)
    miss = @miss(row, average.rounded)
    allowed += miss.rounding
    most_excused = allowances.own_miss_margin * miss.amount
    if most_excused <= miss.rounding {
      excused += most_excused + @arithmetic
    } else if excused < total {
      in_weights = allowances.weight_noise_margin * solution.leverage_at(row).sqrt() * @slack
      excused += min(most_excused, miss.rounding + in_weights)
    }

    if min(excused, allowed) >= total { return true }
  }

  false
}

// Returns the candidates that keep each of the dependences in the blend.
fn Blend.keepers(
  self,
  candidates: [Candidate],
  average: Average,
  solution: Solution,
) -> List<Candidate> fails Unmeasurable {
  var kept = List<Candidate>(), unsure = List<Candidate>()
  for candidate in candidates {
    match @screen(average, candidate) {
      some(true) => kept.push(candidate)
      some(false) => {}
      none if candidate.is_presumed => kept.push(candidate)
      none => unsure.push(candidate)
    }
  }

  if @dependences.size == 1 {
    for candidate in unsure {
      if @follows_from(kept, candidate, average, solution)
          or @is_kept_by_records(average, candidate, solution) {
        kept.push(candidate)
      }
    }

    return kept
  }

  // One dependence's rounding mustn't excuse a miss in another.
  for half in @dependences.chunks(@dependences.size.ceil_div(2)) {
    if unsure.is_empty() { break }

    // allow(may-not-terminate): Each call has half of the dependences, and one alone makes no call.
    unsure = Blend(half, solution, average).keepers(unsure, average, solution)
  }

  kept + unsure
}

// Whether a mean is off by just what the last one that was kept is, which saves it a pass.
fn Blend.follows_from(
  self,
  kept: [Candidate],
  candidate: Candidate,
  average: Average,
  solution: Solution,
) -> Bool fails Unmeasurable {
  last = kept.last() else return false
  if candidate.contrast.less is not none { return false }

  contrast = Contrast { place: candidate.contrast.place, less: last.contrast.place }
  unit_error = solution.unit_error_at(average.row(contrast))
  @screen(average, Candidate { contrast, unit_error }) == true
}

// Blends all the dependences. Those that no rounded field takes part in are blended apart, so that
// their relation stays exact.
fn Solution.blends(self, average: Average) -> List<Blend> {
  var is_rounded = List<Bool>()
  for column, decided in @columns {
    if decided is :kept(_, _) {
      is_rounded.push(not average.rounded.by_column[column].is_empty())
    }
  }

  var exact = List<Dependence>(), inexact = List<Dependence>()
  for dependence in @dependences {
    lengths = dependence.lengths(@basis)
    least = allowances.least_rounded_part * lengths.sum()
    has_rounding = not average.rounded.by_column[dependence.column].is_empty()
      or List.filled_by(lengths.size, k => is_rounded[k] and lengths[k] > least).has(true)
    if has_rounding { inexact.push(dependence) } else { exact.push(dependence) }
  }

  groups = [exact, inexact].filter(group => not group.is_empty())
  groups.map(group => Blend(group, self, average))
}

// Returns the contrasts that have the same value in every least-squares solution.
fn Solution.determined(
  self,
  contrasts: [Contrast],
  presumed: Set<Contrast>,
  blends: [Blend],
  average: Average,
) -> Set<Contrast> fails Unmeasurable {
  var candidates = List<Candidate>()
  for contrast in contrasts {
    if average.nonzero_columns(contrast).any(column => @columns[column] is :empty) { continue }
    unit_error = @unit_error_at(average.row(contrast))
    candidates.push(Candidate { contrast, unit_error, is_presumed: presumed.has(contrast) })
  }

  for blend in blends { candidates = blend.keepers(candidates, average, self) }
  Set.of(candidates.map(candidate => candidate.contrast))
}
