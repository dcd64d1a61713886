// A slow, plain version of rescaling for the tests. It works on digits, and does no arithmetic on
// the mantissa, so it can't share an overflow or a rounding mistake with the library.

pub type Outcome = units(Int) | too_large | too_precise

// Writes the number out, moves its decimal point, and reads it back.
pub fn move_point(mantissa: Int, exponent: Int, scale: Int) -> Outcome {
  if mantissa == 0 { return :units(0) }

  var digits = "{mantissa}"
  for _ in scale..exponent {
    digits.push('0')
    if digits.to_int() is none { return :too_large }  // There may be billions of zeros to go.
  }

  for _ in exponent..scale {
    if not digits.ends_with("0") { return :too_precise }
    _ = digits.pop()
  }

  if digits.to_int() is some(units) { :units(units) } else { :too_large }
}

// Tries each exponent with a 1 and every number of zeros that a mantissa has room for.
pub fn only_zero_fits(lowest: Int, highest: Int, scale: Int) -> Bool {
  for exponent in lowest..=highest {
    var digits = "1"
    while digits.to_int() is some(mantissa) {
      if move_point(mantissa, exponent, scale) is :units(_) { return false }
      digits.push('0')
    }
  }

  true
}
