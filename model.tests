// A slow, plain version of rescaling for the tests. It works on digits, and does no arithmetic on
// the mantissa, so it can't share an overflow or a rounding mistake with the library.

import ./statement { Statement, Tallies }

pub type Outcome = units(Int) | too_large | too_precise

// Writes the number out, moves its decimal point, and reads it back.
pub fn move_point(mantissa: Int, exponent: Int, scale: Int) -> Outcome {
  if mantissa == 0 { return :units(0) }

  var digits = "{mantissa}"
  for _ in scale..exponent {
    digits.push('0')
    if digits.to_int() is none { return :too_large }  // There may be billions of zeros to go.
  }

  for _ in exponent..scale {
    if not digits.ends_with("0") { return :too_precise }
    _ = digits.pop()
  }

  if digits.to_int() is some(units) { :units(units) } else { :too_large }
}

// Tries each exponent with a 1 and every number of zeros that a mantissa has room for.
pub fn only_zero_fits(lowest: Int, highest: Int, scale: Int) -> Bool {
  for exponent in lowest..=highest {
    var digits = "1"
    while digits.to_int() is some(mantissa) {
      if move_point(mantissa, exponent, scale) is :units(_) { return false }
      digits.push('0')
    }
  }

  true
}

// A plain version of a channel's billing. It keeps every reading that each period was given, and
// works out a statement from them each time that it's asked. The last period is the open one.
pub data Ledger { lowest: Int, highest: Int, periods: List<Period> }

// Each reading is a mantissa, an exponent and the scale that the channel had when it arrived.
pub data Period { scale: i32, readings: List<(Int, Int, Int)> = [] }

pub fn Ledger.scale(self) -> i32 { @periods[@periods.size - 1].scale }

pub fn Ledger.add(edit self, mantissa: Int, exponent: Int) {
  reading = (mantissa, exponent, Int(@scale()))
  @periods[@periods.size - 1].readings.push(reading)
}

// Returns none if the number is refused.
pub fn Ledger.close(edit self, period: Int) -> Statement? {
  if period == @periods.size { @periods.push(Period { scale: @scale() }) }
  if period >= 1 and period == @periods.size - 1 { @statement(period) } else { none }
}

// Returns the name of the reason, if the scale is refused.
pub fn Ledger.refine(edit self, scale: i32) -> Text? {
  if scale > @scale() { return "coarser" }
  if scale < @scale() and only_zero_fits(@lowest, @highest, scale) { return "nothing_fits" }

  (sum, count) = @totals()
  finer = move_sum(sum, @scale(), scale) else return "total_too_large"
  for extreme in [Int.min_value(), Int.max_value()] {
    filled = finer.checked_add(i128(extreme) * (Int.max_value() - count))
    if filled is none { return "total_too_large" }
  }

  edit open = @periods[@periods.size - 1]
  for (mantissa, exponent, then) in open.readings {
    is_kept = @lowest <= exponent <= @highest and move_point(mantissa, exponent, then) is :units(_)
    if is_kept and move_point(mantissa, exponent, scale) is :too_large {
      return "reading_too_large"
    }
  }

  open.scale = scale
  none
}

// Adds up the sums and the counts of all the statements, in the open one's unit.
pub fn Ledger.totals(self) -> (i128, Int) {
  var sum = i128(0), count = 0, scale = @periods[0].scale
  for period in 1..=@periods.size {
    next = @statement(period)
    sum = (move_sum(sum, scale, next.scale) else panic("`refine` checks that it fits")) + next.sum
    count += next.count
    scale = next.scale
  }

  (sum, count)
}

fn move_sum(sum: i128, scale: Int, finer: Int) -> i128? {
  if sum == 0 { return 0 }
  i128.parse("{sum}" + "0".repeat(scale - finer)) catch _ { return none }
}

pub fn Ledger.statement(self, period: Int) -> Statement {
  Period { scale, readings } = @periods[period - 1]
  var kept = List<Int>(), refused = Tallies {}
  for (mantissa, exponent, then) in readings {
    if exponent < @lowest or exponent > @highest {
      refused.exponent_out_of_range += 1
      continue
    }

    match move_point(mantissa, exponent, then) {
      :units(_) => {
        :units(units) =
          move_point(mantissa, exponent, scale) else panic("`refine` checks that it fits")
        kept.push(units)
      }
      :too_large => refused.too_large += 1
      :too_precise => refused.too_precise += 1
    }
  }

  sum = kept.sum(units => i128(units))
  Statement {
    period,
    scale,
    sum,
    count: kept.size,
    lowest: kept.min(),
    highest: kept.max(),
    refused,
  }
}
