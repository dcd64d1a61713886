// The exponents that a channel takes, and the scales at which any of its readings could fit.

import ./reading { Reading }

// The exponents that a channel's driver may report, including both ends.
pub data ExponentRange { lowest: i32, highest: i32 } where lowest <= highest

// Whether any reading in the range, other than zero, can be represented at the scale.
pub spec fn ExponentRange.has_reading_that_fits(self, scale: Int) -> Bool {
  any reading: Reading {
    (reading.mantissa != 0 and @lowest <= reading.exponent <= @highest)
      and not reading.is_too_large(scale)
      and not reading.is_too_precise(scale)
  }
}

// Works out `has_reading_that_fits` at run time. The scale has to be within 18 places of the range,
// since no higher power of ten fits in an Int.
pub fn ExponentRange.check_has_reading_that_fits(self, scale: i32) -> Bool {
  claim result == @has_reading_that_fits(scale)

  nearest = scale.clamp(@lowest, @highest)
  if (Int(scale) - nearest).abs() > 18 { return false }

  // At the nearest exponent, either 1 fits or the mantissa that's worth one unit does.
  proof fits_in_range(self, scale, Reading {
    mantissa: Int(10).power(max(scale - nearest, 0)),
    exponent: nearest,
  })

  true
}

// Names the reading that shows that one fits.
proof fn fits_in_range(range: ExponentRange, scale: Int, reading: Reading) {
  require reading.mantissa != 0, range.lowest <= reading.exponent <= range.highest
  require not reading.is_too_large(scale), not reading.is_too_precise(scale)

  claim range.has_reading_that_fits(scale)
}
