// Rules that span several calls. Nothing here is exported.

import ./reading { Reading }

// Rescales a reading to a finer scale and back, and says whether that gave the original. The only
// other outcome is that the first step reports the reading as too large.
pub fn survives_round_trip(original: Reading, finer: i32) -> Bool {
  require finer <= original.exponent

  claim if original.is_too_large(finer) { fails :too_large } else { succeeds and result }

  fine = Reading { mantissa: original.to_scale(finer), exponent: finer }
  fine.to_scale(original.exponent) == original.mantissa
}
