import ./digit_model { Outcome, move_point }

// Exponents that are close enough for many readings to fit, and far enough apart for some not to.
type SpreadExponent = i32 where -12 <= it <= 12

fn convert(mantissa: Int, exponent: i32, scale: i32) -> Outcome {
  units = Reading { mantissa, exponent }.to_scale(scale) catch misfit {
    return match misfit {
      :too_large => :too_large
      :too_precise => :too_precise
    }
  }

  :units(units)
}

test "readings with different exponents come out in one unit" {
  expect convert(1234, -3, -3) == :units(1234)
  expect convert(12, -1, -3) == :units(1200)
  expect convert(-12, 2, -3) == :units(-1_200_000)
}

test "a finer reading fits only if its extra digits are zeros" {
  expect convert(12_340, -4, -3) == :units(1234)
  expect convert(-12_340, -4, -3) == :units(-1234)
  expect convert(each(12_345, -12_345, 1, -1), -4, -3) == :too_precise
}

test "a reading fits right up to the ends of 64 bits" {
  expect convert(Int.max_value(), 0, 0) == :units(Int.max_value())
  expect convert(Int.min_value(), 0, 0) == :units(Int.min_value())
  expect convert(922_337_203_685_477_580, 1, 0) == :units(9_223_372_036_854_775_800)
  expect convert(-922_337_203_685_477_580, 1, 0) == :units(-9_223_372_036_854_775_800)
  expect convert(each(922_337_203_685_477_581, -922_337_203_685_477_581), 1, 0) == :too_large
}

test "only zero fits a scale that's as far away as can be" {
  (lowest, highest) = (i32.min_value(), i32.max_value())
  expect convert(0, highest, lowest) == :units(0)
  expect convert(0, lowest, highest) == :units(0)

  mantissa = each(1, -1, Int.max_value(), Int.min_value())
  expect convert(mantissa, highest, lowest) == :too_large
  expect convert(mantissa, lowest, highest) == :too_precise
}

test "every distance agrees with moving the decimal point" {
  for digits in [1, -1, 9, -9, 25] {
    for zeros in 0..=18 {
      mantissa = Int(digits).checked_mul(Int(10).pow(zeros)) else continue
      for scale in -21..=21 {
        expect convert(mantissa, 0, i32(scale)) == move_point(mantissa, 0, scale)
      }
    }
  }
}

test "any reading agrees with moving the decimal point" (
  mantissa: Int,
  exponent: SpreadExponent,
  scale: SpreadExponent,
) {
  expect convert(mantissa, exponent, scale) == move_point(mantissa, exponent, scale)
}

test "a finer scale and back gives the original" (
  mantissa: Int,
  a: SpreadExponent,
  b: SpreadExponent,
) {
  (fine, coarse) = (min(a, b), max(a, b))
  match convert(mantissa, coarse, fine) {
    :units(units) => expect convert(units, fine, coarse) == :units(mantissa)
    :too_large => expect move_point(mantissa, coarse, fine) == :too_large
    :too_precise => panic("a finer scale loses no digits")
  }
}
