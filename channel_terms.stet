// The terms that a channel's claims use, and the lemmas that keep its sum exact. None of this runs.

part of rescale

// This is for the claims in proved.stet, which can't see a channel's fields.
pub spec fn Channel.has_range(self, range: ExponentRange) -> Bool { @range == range }

// Whether `readings` has all of `earlier` at its front, in the same order.
spec fn begins_with(readings: [Reading], earlier: [Reading]) -> Bool {
  earlier.size <= readings.size and readings[..earlier.size] == earlier
}

// Whether this is `before` with one more refusal for the reason, and nothing else changed.
spec fn Channel.has_tallied(self, before: Channel, reason: Refusal) -> Bool {
  identical(self, Channel { ..before, open: Statement { ..before.open, refused: @open.refused } })
    and @open.refused.has_one_more(before.open.refused, reason)
}

// Whether `sum` × 10^`scale` is exactly the sum that was in the channel's save plus the readings
// that it has accepted since. Both sides are counted in a unit that's at or below the scale and
// every exponent, so that nothing needs dividing.
spec fn Channel.is_exact_sum(self, sum: Int, scale: Int) -> Bool {
  finest = min(scale, @range.lowest)
  (sum - @restored.sum_at(scale)) * Int(10).power(scale - finest) == sum_in(@accepted, finest)
}

// The readings' sum in units of 10^`scale`, which has to be at or below every exponent.
spec fn sum_in(readings: [Reading], scale: Int) -> Int {
  readings.sum(reading => reading.mantissa * Int(10).power(reading.exponent - scale))
}

// A reading and its units add the same amount to the two sides of `is_exact_sum`.
proof fn stays_exact(channel: Channel, reading: Reading, units: Int) {
  require channel.range.lowest <= reading.exponent, reading.is_worth(units, channel.scale)

  spec scale = channel.scale
  spec finest = min(scale, channel.range.lowest)

  claim units * Int(10).power(scale - finest)
    == reading.mantissa * Int(10).power(reading.exponent - finest)

  if reading.exponent >= scale {
    power_of_sum(10, reading.exponent - scale, scale - finest)
  } else {
    power_of_sum(10, scale - reading.exponent, reading.exponent - finest)
  }
}

// An exact sum is still exact in a finer unit.
proof fn stays_exact_when_finer(channel: Channel, finer: Int) {
  require finer <= channel.scale

  claim channel.is_exact_sum(channel.sum * Int(10).power(channel.scale - finer), finer)

  (scale, lowest) = (channel.scale, channel.range.lowest)
  (finest, next) = (min(scale, lowest), min(finer, lowest))
  power_of_sum(10, channel.restored.scale - scale, scale - finer)
  power_of_sum(10, scale - finer, finer - next)
  power_of_sum(10, scale - finest, finest - next)
  sums_in_proportion(channel.accepted, finest, next)
}

// The readings' sum in one unit is a power of ten times their sum in another.
proof fn sums_in_proportion(readings: [Reading], scale: Int, finer: Int) {
  require finer <= scale, every reading in readings { scale <= reading.exponent }

  claim sum_in(readings, finer) == sum_in(readings, scale) * Int(10).power(scale - finer)

  if readings.last() is some(last) {
    sums_in_proportion(readings[..readings.size - 1], scale, finer)
    power_of_sum(10, last.exponent - scale, scale - finer)
  }
}
