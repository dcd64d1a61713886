// A decimal reading, and its exact conversion from one scale to another.

// A number that's worth `mantissa` × 10^`exponent`, so 1234e-3 is 1.234.
pub data Reading { mantissa: Int, exponent: i32 }

// Why a reading can't be represented at a scale.
pub type Misfit =
  // It would need more than a signed 64-bit integer.
  | too_large
  // It has digits below the scale's unit, so it would have to be rounded.
  | too_precise

Misfit is Shown {
  fn text(self) -> Text {
    match self {
      :too_large => "the reading is too large for the scale"
      :too_precise => "the reading would have to be rounded to fit the scale"
    }
  }
}

// Every power of ten that fits in an Int.
const powers_of_ten: List<Int> = List.filled_by(19, places => Int(10).pow(places))

// Returns how many units of 10^`scale` the reading is worth. It never rounds.
export fn Reading.to_scale(self, scale: i32) -> Int fails Misfit {
  places = Int(@exponent) - scale
  if places >= 0 {
    append_zeros(@mantissa, places) else fail :too_large
  } else {
    drop_zeros(@mantissa, -places) else fail :too_precise
  }
}

// Multiplies by 10^`places`, or returns none if the product doesn't fit.
fn append_zeros(mantissa: Int, places: Size) -> Int? {
  if mantissa == 0 { return 0 }
  mantissa.checked_mul(try powers_of_ten.get(places))
}

// Divides by 10^`places`, or returns none if that would leave a remainder.
fn drop_zeros(mantissa: Int, places: Size) -> Int? {
  if mantissa == 0 { return 0 }

  // A power that's beyond the table is larger than any mantissa, so it can't divide this one.
  divisor = try powers_of_ten.get(places)
  if mantissa % divisor == 0 { mantissa / divisor } else { none }
}
