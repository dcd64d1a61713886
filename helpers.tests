// What the tests of a channel share.

import ./range { ExponentRange }
import ./reading { Reading }
import ./rescale { Channel, Driver }

// Counts in thousandths, and takes exponents from -4 to 2.
pub fn milli_channel() -> Channel { Channel.new(ExponentRange { lowest: -4, highest: 2 }, -3) }

// The same, but with a range that reaches every finer scale.
pub fn deep_channel() -> Channel {
  Channel.new(ExponentRange { lowest: i32.min_value(), highest: 2 }, -3)
}

pub fn reading_of(mantissa: Int, exponent: i32) -> Reading { Reading { mantissa, exponent } }

// Always reports the same reading.
pub data SteadyDriver { value: Reading }

pub SteadyDriver is Driver {
  fn read(self, _range: ExponentRange) -> Reading { @value }
}
