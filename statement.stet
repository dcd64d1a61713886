// What a channel accepted and refused in one billing period.

import ./reading { Reading }
import ./reasons { Refusal }

// The figures of one billing period. Its sum, lowest and highest are in units of 10^`scale`.
pub data Statement {
  // The period's number. A channel's first is 1.
  period: Int,
  scale: i32,
  // The exact sum of the readings that were accepted in the period.
  sum: i128 = 0,
  // How many readings were accepted.
  count: Int = 0,
  // The lowest of them by value, or none if there were none.
  lowest: Int? = none,
  // The highest of them by value, or none if there were none.
  highest: Int? = none,
  refused: Tallies = Tallies {},
}

// How many readings were refused for each reason. A tally stops at 2^63 - 1.
pub data Tallies {
  exponent_out_of_range: Int = 0,
  too_large: Int = 0,
  too_precise: Int = 0,
  channel_full: Int = 0,
}

// Adds one to the reason's tally, which stops at 2^63 - 1, and returns the reason.
pub fn tally(edit tallies: Tallies, reason: Refusal) -> Refusal {
  edit count = match reason {
    :exponent_out_of_range => tallies.exponent_out_of_range
    :too_large => tallies.too_large
    :too_precise => tallies.too_precise
    :channel_full => tallies.channel_full
  }

  if count < Int.max_value() { count += 1 }
  reason
}

// Whether these are `before` with one more refusal for the reason.
pub spec fn Tallies.has_one_more(self, before: Tallies, reason: Refusal) -> Bool {
  is_next(@exponent_out_of_range, before.exponent_out_of_range, reason == :exponent_out_of_range)
    and is_next(@too_large, before.too_large, reason == :too_large)
    and is_next(@too_precise, before.too_precise, reason == :too_precise)
    and is_next(@channel_full, before.channel_full, reason == :channel_full)
}

spec fn is_next(count: Int, before: Int, is_its_reason: Bool) -> Bool {
  count == if is_its_reason and before < Int.max_value() { before + 1 } else { before }
}

// Whether some run of readings and refusals could have given these figures.
pub spec fn Statement.is_possible(self) -> Bool {
  @period >= 1
    and @refused.exponent_out_of_range >= 0
    and @refused.too_large >= 0
    and @refused.too_precise >= 0
    and @refused.channel_full >= 0
    and match (@lowest, @highest) {
      (none, none) => @count == 0 and @sum == 0
      // One reading is the lowest, one is the highest, and the rest lie between them.
      (some(lowest), some(highest)) => @count >= 1
        and lowest <= highest
        and highest + (@count - 1) * lowest <= @sum <= lowest + (@count - 1) * highest
      else => false
    }
}

// Works out `is_possible` at run time, for figures that may be anything.
pub fn Statement.check_is_possible(self) -> Bool {
  claim result == @is_possible()

  Tallies { exponent_out_of_range, too_large, too_precise, channel_full } = @refused
  if @period < 1 or min(min(exponent_out_of_range, too_large), min(too_precise, channel_full)) < 0 {
    return false
  }

  if @count <= 0 {
    return @count == 0 and @sum == 0 and @lowest is none and @highest is none
  }

  (some(lowest), some(highest)) = (@lowest, @highest) else return false
  others = i128(@count - 1)
  lowest <= highest and highest + others * lowest <= @sum <= lowest + others * highest
}

// Adds an accepted reading that's worth `units`.
pub fn Statement.add(edit self, units: Int) {
  proved require @is_possible(), @count < Int.max_value()

  claim @is_possible()

  @sum += units
  @count += 1
  @lowest = min(@lowest else units, units)
  @highest = max(@highest else units, units)
}

// Whether this is `before` with one more accepted reading, which is worth `units`.
pub spec fn Statement.has_gained(self, before: Statement, units: Int) -> Bool {
  @period == before.period
    and @sum == before.sum + units
    and @count == before.count + 1
    and @lowest == (if before.lowest is some(low) and low < units { low } else { units })
    and @highest == (if before.highest is some(high) and high > units { high } else { units })
    and @refused == before.refused
}

// Returns the same figures in a finer unit, or none if the lowest or the highest doesn't fit it.
pub fn Statement.refined(self, scale: i32) -> Statement? {
  proved require @is_possible(), scale <= @scale

  claim (result is none) == @has_too_large(scale)
  claim if result is some(finer) { finer.restates(self, scale) and finer.is_possible() }

  (some(low), some(high)) = (@lowest, @highest) else return Statement { ..self, scale }
  lowest = Reading { mantissa: low, exponent: @scale }.to_scale(scale) catch _ { return none }
  highest = Reading { mantissa: high, exponent: @scale }.to_scale(scale) catch _ { return none }
  sum = try finer_sum(@sum, Int(@scale) - scale)
  Statement { ..self, scale, sum, lowest, highest }
}

// Whether the lowest or the highest is beyond what 64 bits can hold at the scale.
pub spec fn Statement.has_too_large(self, scale: Int) -> Bool {
  (some(lowest), some(highest)) = (@lowest, @highest) else return false
  factor = Int(10).power(@scale - scale)
  lowest * factor < Int.min_value() or highest * factor > Int.max_value()
}

// Whether this is `before` at a finer scale, with each figure worth what it was.
pub spec fn Statement.restates(self, before: Statement, scale: Int) -> Bool {
  factor = Int(10).power(before.scale - scale)
  (@period == before.period and @count == before.count and @refused == before.refused)
    and (@scale == scale and @sum == before.sum * factor)
    and is_scaled(@lowest, before.lowest, factor)
    and is_scaled(@highest, before.highest, factor)
}

spec fn is_scaled(figure: Int?, before: Int?, factor: Int) -> Bool {
  if before is some(was) { figure is some(now) and now == was * factor } else { figure is none }
}

// Returns a sum in a unit that's `places` finer, or none if that doesn't fit.
pub fn finer_sum(sum: i128, places: Size) -> i128? {
  spec exact = sum * Int(10).power(places)

  claim match result {
    some(finer) => finer == exact
    none => not i128.min_value() <= exact <= i128.max_value()
  }

  if sum == 0 { return 0 }

  // Any other sum overflows within 39 places, however many there are.
  var finer = sum
  for done in 0..places {
    invariant finer == sum * Int(10).power(done)

    finer = try finer.checked_mul(10)
  }

  finer
}

// Each reading in a period fits an Int, which limits its sum.
pub proof fn sum_is_bounded(statement: Statement) {
  require statement.is_possible()

  claim statement.count * Int.min_value() <= statement.sum <= statement.count * Int.max_value()
}
