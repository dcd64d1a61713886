// A slow, plain version of rescaling for the tests. It works on digits, and does no arithmetic on
// the mantissa, so it can't share an overflow or a rounding mistake with the library.

import ./statement { Statement, Tallies }

pub type Outcome = units(Int) | too_large | too_precise

// Writes the number out, moves its decimal point, and reads it back.
pub fn move_point(mantissa: Int, exponent: Int, scale: Int) -> Outcome {
  if mantissa == 0 { return :units(0) }

  var digits = "{mantissa}"
  for _ in scale..exponent {
    digits.push('0')
    if digits.to_int() is none { return :too_large }  // There may be billions of zeros to go.
  }

  for _ in exponent..scale {
    if not digits.ends_with("0") { return :too_precise }
    _ = digits.pop()
  }

  if digits.to_int() is some(units) { :units(units) } else { :too_large }
}

// A plain version of a channel's billing. It keeps every reading that each period was given, and
// works out a statement from them each time that it's asked. The last period is the open one.
pub data Ledger { lowest: Int, highest: Int, scale: i32, periods: List<List<(Int, Int)>> = [[]] }

pub fn Ledger.add(edit self, mantissa: Int, exponent: Int) {
  @periods[@periods.size - 1].push((mantissa, exponent))
}

// Returns none if the number is refused.
pub fn Ledger.close(edit self, period: Int) -> Statement? {
  if period == @periods.size { @periods.push([]) }
  if period >= 1 and period == @periods.size - 1 { @statement(period) } else { none }
}

pub fn Ledger.statement(self, period: Int) -> Statement {
  var kept = List<Int>(), refused = Tallies {}
  for (mantissa, exponent) in @periods[period - 1] {
    if exponent < @lowest or exponent > @highest {
      refused.exponent_out_of_range += 1
      continue
    }

    match move_point(mantissa, exponent, @scale) {
      :units(units) => kept.push(units)
      :too_large => refused.too_large += 1
      :too_precise => refused.too_precise += 1
    }
  }

  sum = kept.sum(units => i128(units))
  Statement {
    period,
    scale: @scale,
    sum,
    count: kept.size,
    lowest: kept.min(),
    highest: kept.max(),
    refused,
  }
}
