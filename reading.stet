// A decimal reading, and its exact conversion from one scale to another.

import ./reasons { Misfit }

// A number that's worth `mantissa` × 10^`exponent`, so 1234e-3 is 1.234. Comparisons go by these
// fields and not by worth, so bring two readings to one scale first.
pub data Reading { mantissa: Int, exponent: i32 }

// Whether the reading is exactly `units` × 10^`scale`. It only multiplies, so it can't round.
pub spec fn Reading.is_worth(self, units: Int, scale: Int) -> Bool {
  if @exponent >= scale {
    units == @mantissa * Int(10).power(@exponent - scale)
  } else {
    @mantissa == units * Int(10).power(scale - @exponent)
  }
}

// Whether the reading is beyond what 64 bits can hold at the scale.
pub spec fn Reading.is_too_large(self, scale: Int) -> Bool {
  @exponent > scale
    and not Int.min_value() <= @mantissa * Int(10).power(@exponent - scale) <= Int.max_value()
}

// Whether the reading falls between two of the scale's units.
pub spec fn Reading.is_too_precise(self, scale: Int) -> Bool {
  @exponent < scale and @mantissa % Int(10).power(scale - @exponent) != 0
}

// Every power of ten that fits in an Int.
const powers_of_ten: List<Int> = List.filled_by(19, places => Int(10).pow(places))

// Returns how many units of 10^`scale` the reading is worth. It never rounds.
export fn Reading.to_scale(self, scale: i32) -> Int fails Misfit {
  claim if @is_too_large(scale) {
    fails :too_large
  } else if @is_too_precise(scale) {
    fails :too_precise
  } else {
    succeeds and @is_worth(result, scale)
  }

  // A reading is never turned away if there's any 64-bit answer.
  claim every units: Int {
    if Int.min_value() <= units <= Int.max_value() and @is_worth(units, scale) {
      succeeds and result == units
    }
  }

  claim never allocates

  places = Int(@exponent) - scale
  if places >= 0 {
    append_zeros(@mantissa, places) else fail :too_large
  } else {
    drop_zeros(@mantissa, -places) else fail :too_precise
  }
}

// Multiplies by 10^`places`, or returns none if the product doesn't fit.
fn append_zeros(mantissa: Int, places: Size) -> Int? {
  if mantissa == 0 { return 0 }
  mantissa.checked_mul(try power_of_ten(places))
}

// Divides by 10^`places`, or returns none if that would leave a remainder.
fn drop_zeros(mantissa: Int, places: Size) -> Int? {
  if mantissa == 0 { return 0 }

  // A power that doesn't fit in an Int is larger than any mantissa, so it can't divide this one.
  divisor = try power_of_ten(places)
  if mantissa % divisor == 0 { mantissa / divisor } else { none }
}

// Returns 10^`places`, or none if that doesn't fit in an Int.
fn power_of_ten(places: Size) -> Int? {
  claim match result {
    some(power) => power == Int(10).power(places)
    none => Int(10).power(places) > 1 << 63
  }

  powers_of_ten.get(places)
}
