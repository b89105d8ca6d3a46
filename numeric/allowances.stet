// How much is put down to rounding, in deciding what's redundant, exact or determined.
// Some of these have the same value, but each has its own job.

// These are for the arithmetic itself.

// The factoring takes a column to be made up by others if changing each of them by this share of
// its length would make that so. It covers rounding here, and data that was saved with 15 digits.
// For a redundant column that's only the first step, and redundancy.stet has the whole rule.
pub const factoring_tolerance = 2e-14

// The share of the lengths that it combines by which the factoring itself may be off. Each entry is
// rounded a few times on its way through the reflections.
pub const factoring_error = 4.0 * F64.epsilon()

// The share of its terms that a sum may be off by, when it's worked out with twice the digits.
pub const precise_tolerance = factoring_tolerance * factoring_tolerance

// These are for a fit.

// The share of its values that a fit lets a rounded field be off by. A copy and its original have
// the factoring's tolerance between them, but the original may be whole. So the copy gets ten times
// that, to account for the miss by itself.
pub const fit_field_share = 2e-13

// Values that all end at a binary place below this share of their range were left so by a
// subtraction. Coarser steps, such as halves, must be meant.
pub const coarsest_accidental_place = 1e-6

// Such a field may be off by this many of that place, since both sides of the subtraction were
// rounded there, and perhaps more than once.
pub const accidental_places = 4.0

// Products' lengths are trusted until they overstate what rounding could do by this factor. Below
// it, a closer look would cost a pass over the rows and change the slack little.
pub const most_overstatement = 10.0

// A kept column's rounding may excuse only a share of its own part in a relation, which is the part
// that no other column could stand in for. Columns cancel in pairs, so a pair excuses twice this.
pub const least_own_share = 0.005
pub const most_own_share = 0.05

// A share above the least has to leave an unrelated column no more than this chance of a match.
pub const coincidence = 1e-6

// A fit is exact only if its residuals are under this share of the outcome's variation. Rounding in
// columns that nearly cancel could otherwise excuse real noise.
pub const exact_fit_share = 1e-12

// These are for a prediction.

// Where columns cancel, a relation's slack is cut down to what the fitted rows need, plus this
// share of its column's length. That's for a new row that's rounded less luckily than they were.
pub const new_row_share = 1e-6

// Scaled entries are near 1, so a slack this small lets no real miss through. It can stand for the
// worst row's miss, which saves a pass over the rows.
pub const harmless_slack = 1e-6

// These are for a comparison.

// The share of its values that a comparison lets a rounded field be off by. It's less than a fit's,
// since one record that breaks a relation moves an average of many very little.
pub const comparison_field_share = 2e-14

// A rounded column makes a relation inexact only if it has over this share of the relation's
// length. A smaller part is taken for the factoring's noise in a weight that should be 0.
pub const least_rounded_part = 1e-6

// Any row may miss a relation by this many times what the worst fitted row does, since those are
// only a sample of how rounding can fall.
pub const worst_row_margin = 2.0

// But that's never over this share of the row's own parts, or large rows would excuse a small one.
pub const most_usual_miss = 1e-6

// The fitted rows' misses are noise in a relation's weights. With the worst one as its standard
// deviation, a contrast within this many standard errors is taken to be off by only that noise.
pub const noise_standard_errors = 8.0

// A bound on what noise in the weights could do comes from the triangle, which is rounded too. So
// it's widened by this factor.
pub const weight_noise_margin = 2.0

// A record excuses at most this many times its own miss. That leaves room for rounding in the sums,
// but a record that keeps a relation can't lend its unused allowance to one that breaks it.
pub const own_miss_margin = 2.0
