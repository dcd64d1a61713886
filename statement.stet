// What a channel accepted and refused in one billing period.

// The figures of one billing period. Its sum, lowest and highest are in units of 10^`scale`.
pub data Statement {
  // The period's number. A channel's first is 1.
  period: Int,
  scale: i32,
  // The exact sum of the readings that were accepted in the period.
  sum: i128 = 0,
  // How many readings were accepted.
  count: Int = 0,
  // The lowest of them by value, or none if there were none.
  lowest: Int? = none,
  // The highest of them by value, or none if there were none.
  highest: Int? = none,
  refused: Tallies = Tallies {},
}

// How many readings were refused for each reason. A tally stops at 2^63 - 1.
pub data Tallies {
  exponent_out_of_range: Int = 0,
  too_large: Int = 0,
  too_precise: Int = 0,
  channel_full: Int = 0,
}

// Whether some run of readings and refusals could have given these figures.
pub spec fn Statement.is_possible(self) -> Bool {
  @period >= 1
    and @refused.exponent_out_of_range >= 0
    and @refused.too_large >= 0
    and @refused.too_precise >= 0
    and @refused.channel_full >= 0
    and match (@lowest, @highest) {
      (none, none) => @count == 0 and @sum == 0
      // One reading is the lowest, one is the highest, and the rest lie between them.
      (some(lowest), some(highest)) => @count >= 1
        and lowest <= highest
        and highest + (@count - 1) * lowest <= @sum <= lowest + (@count - 1) * highest
      else => false
    }
}

// Whether a channel's running totals can be the sum of all its periods, given the open one and the
// one that was closed last.
pub spec fn could_add_up(sum: Int, count: Int, open: Statement, closed: Statement?) -> Bool {
  open.is_possible() and match closed {
    none => open.period == 1 and sum == open.sum and count == open.count
    some(last) => {
      // The periods before those two have to hold the rest, as readings of 64 bits each.
      (rest_sum, rest_count) = (sum - open.sum - last.sum, count - open.count - last.count)
      last.is_possible()
        and (last.period == open.period - 1 and last.scale == open.scale)
        and (if last.period == 1 { rest_count == 0 } else { rest_count >= 0 })
        and rest_count * Int.min_value() <= rest_sum <= rest_count * Int.max_value()
    }
  }
}

// Adds an accepted reading that's worth `units`.
pub fn Statement.add(edit self, units: Int) {
  proved require @is_possible(), @count < Int.max_value()

  claim @is_possible()

  @sum += units
  @count += 1
  @lowest = min(@lowest else units, units)
  @highest = max(@highest else units, units)
}

// Tests figures from outside, which may be anything. Each step bounds the next one's arithmetic.
pub fn totals_agree(sum: i128, count: Int, open: Statement, closed: Statement?) -> Bool {
  claim result == could_add_up(sum, count, open, closed)

  if not open.is_consistent() { return false }
  last = closed else return open.period == 1 and sum == open.sum and count == open.count
  if not last.is_consistent() or last.period != open.period - 1 or last.scale != open.scale {
    return false
  }

  earlier = i128(count) - open.count - last.count
  if earlier < 0 or (earlier > 0 and last.period == 1) { return false }
  proof sum_is_bounded(open)
  proof sum_is_bounded(last)
  known = open.sum + last.sum
  known + earlier * Int.min_value() <= sum <= known + earlier * Int.max_value()
}

fn Statement.is_consistent(self) -> Bool {
  claim result == @is_possible()

  Tallies { exponent_out_of_range, too_large, too_precise, channel_full } = @refused
  if @period < 1 or min(min(exponent_out_of_range, too_large), min(too_precise, channel_full)) < 0 {
    return false
  }

  if @count <= 0 {
    return @count == 0 and @sum == 0 and @lowest is none and @highest is none
  }

  (some(lowest), some(highest)) = (@lowest, @highest) else return false
  others = i128(@count - 1)
  lowest <= highest and highest + others * lowest <= @sum <= lowest + others * highest
}

proof fn sum_is_bounded(statement: Statement) {
  require statement.is_possible()

  claim statement.count * Int.min_value() <= statement.sum <= statement.count * Int.max_value()
}
