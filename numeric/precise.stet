// Sums that keep about 32 digits, for when large terms cancel and leave a small answer.

// The number high + low, where low is what rounding left out of high.
pub data Precise { high: F64 = 0.0, low: F64 = 0.0 }

pub inline fn Precise.value(self) -> F64 { @high + @low }

// Finds the sum's rounding error by Knuth's two-sum, so the order of these operations matters.
pub inline fn Precise.plus(self, x: F64) -> Precise {
  high = @high + x
  added = high - @high
  Precise { high, low: @low + ((@high - (high - added)) + (x - added)) }
}

// The difference, rounded only after the leading digits have canceled.
pub inline fn Precise.minus(self, other: Precise) -> F64 {
  difference = @plus(-other.high)
  difference.high + (difference.low - other.low)
}

pub inline fn Precise.times(self, other: Precise) -> Precise {
  high = @high * other.high
  Precise { high, low: @high.mul_add(other.high, -high) + @low * other.high + @high * other.low }
}

pub inline fn Precise.add(edit self, other: Precise) {
  self = @plus(other.high)
  @low += other.low
}

// The same number, with all that a float can hold in `high`. Over a long sum, `low` would otherwise
// grow until its own rounding mattered.
pub inline fn Precise.normalized(self) -> Precise { Precise { high: @high }.plus(@low) }

pub fn Precise.over(self, divisor: F64) -> Precise {
  high = @high / divisor
  Precise { high, low: (high.mul_add(-divisor, @high) + @low) / divisor }
}
