// A slow, plain version of a channel's billing for the tests. It keeps every reading that each
// period was given, and works out a statement from them each time that it's asked.

import ./digit_model { move_point, only_zero_fits }
import ./statement { Statement, Tallies }

// The last period is the open one.
pub data Ledger { lowest: Int, highest: Int, periods: List<Period> }

pub data Period { scale: i32, readings: List<GivenReading> = [] }

// A reading that the channel was given, whether or not it was accepted.
pub data GivenReading { mantissa: Int, exponent: Int, scale_on_arrival: Int }

pub fn Ledger.scale(self) -> i32 { @periods[@periods.size - 1].scale }

pub fn Ledger.add(edit self, mantissa: Int, exponent: Int) {
  reading = GivenReading { mantissa, exponent, scale_on_arrival: @scale() }
  @periods[@periods.size - 1].readings.push(reading)
}

// Returns none if the number is refused.
pub fn Ledger.close(edit self, period: Int) -> Statement? {
  if period == @periods.size { @periods.push(Period { scale: @scale() }) }
  if period >= 1 and period == @periods.size - 1 { @statement(period) } else { none }
}

// Returns the name of the reason, if the scale is refused.
pub fn Ledger.refine(edit self, scale: i32) -> Text? {
  if scale > @scale() { return "coarser" }
  if scale < @scale() and only_zero_fits(@lowest, @highest, scale) { return "nothing_fits" }

  (sum, count) = @totals()
  finer = move_sum(sum, @scale(), scale) else return "total_too_large"
  for extreme in [Int.min_value(), Int.max_value()] {
    filled = finer.checked_add(i128(extreme) * (Int.max_value() - count))
    if filled is none { return "total_too_large" }
  }

  edit open = @periods[@periods.size - 1]
  for GivenReading { mantissa, exponent, scale_on_arrival } in open.readings {
    is_kept = @lowest <= exponent <= @highest
      and move_point(mantissa, exponent, scale_on_arrival) is :units(_)
    if is_kept and move_point(mantissa, exponent, scale) is :too_large {
      return "reading_too_large"
    }
  }

  open.scale = scale
  none
}

// Adds up the sums and the counts of all the statements, in the open one's unit.
pub fn Ledger.totals(self) -> (i128, Int) {
  var sum = i128(0), count = 0, scale = @periods[0].scale
  for period in 1..=@periods.size {
    next = @statement(period)
    sum = (move_sum(sum, scale, next.scale) else panic("`refine` checks that it fits")) + next.sum
    count += next.count
    scale = next.scale
  }

  (sum, count)
}

fn move_sum(sum: i128, scale: Int, finer: Int) -> i128? {
  if sum == 0 { return 0 }
  i128.parse("{sum}" + "0".repeat(scale - finer)) catch _ { return none }
}

pub fn Ledger.statement(self, period: Int) -> Statement {
  Period { scale, readings } = @periods[period - 1]
  var kept = List<Int>(), refused = Tallies {}
  for GivenReading { mantissa, exponent, scale_on_arrival } in readings {
    if exponent < @lowest or exponent > @highest {
      refused.exponent_out_of_range += 1
      continue
    }

    match move_point(mantissa, exponent, scale_on_arrival) {
      :units(_) => {
        :units(units) =
          move_point(mantissa, exponent, scale) else panic("`refine` checks that it fits")
        kept.push(units)
      }
      :too_large => refused.too_large += 1
      :too_precise => refused.too_precise += 1
    }
  }

  sum = kept.sum(units => i128(units))
  Statement {
    period,
    scale,
    sum,
    count: kept.size,
    lowest: kept.min(),
    highest: kept.max(),
    refused,
  }
}
