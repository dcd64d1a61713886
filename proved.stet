// Rules that span several calls, or that are about a call's run-time checks. Nothing here is
// exported.

import ./reading { Reading }
import ./rescale { Channel, Driver, ExponentRange, Totals }
import ./statement { Statement }

// Rescales a reading to a finer scale and back, and says whether that gave the original. The only
// other outcome is that the first step reports the reading as too large.
pub fn survives_round_trip(original: Reading, finer: i32) -> Bool {
  require finer <= original.exponent

  claim if original.is_too_large(finer) { fails :too_large } else { succeeds and result }

  fine = Reading { mantissa: original.to_scale(finer), exponent: finer }
  fine.to_scale(original.exponent) == original.mantissa
}

// An export's claims only cover the calls that pass its run-time checks, so a `where`, a `require`
// or a guard that turned good input away would leave them all true. Each function below makes one
// call from plain numbers, as a gateway does. A check that failed there would be a panic.

pub fn opens_any_forward_range(lowest: i32, highest: i32, scale: i32) -> Channel {
  require lowest <= highest

  claim never panics

  Channel.new(ExponentRange { lowest, highest }, scale)
}

pub fn rescales_any_reading(mantissa: Int, exponent: i32, scale: i32) -> Int {
  claim never panics

  Reading { mantissa, exponent }.to_scale(scale)
}

pub fn records_any_reading(edit channel: Channel, mantissa: Int, exponent: i32) -> Int {
  claim never panics

  channel.record(Reading { mantissa, exponent })
}

pub fn polls_any_answer_in_range(edit channel: Channel, mantissa: Int, exponent: i32) -> Int {
  claim never panics

  with Driver = InRangeDriver { mantissa, exponent } { channel.poll() }
}

pub fn totals_any_channel(channel: Channel) -> Totals {
  claim never panics

  channel.totals()
}

pub fn states_any_channel(channel: Channel) -> Statement {
  claim never panics

  channel.statement()
}

pub fn closes_any_number(edit channel: Channel, period: Int) -> Statement {
  claim never panics

  channel.close_period(period)
}

pub fn saves_any_channel(channel: Channel) -> List<u8> {
  claim never panics

  channel.save()
}

pub fn restores_any_bytes(bytes: [u8]) -> Channel {
  claim never panics

  Channel.restore(bytes)
}

// Depending on its fields, this can give any answer whose exponent is in range, and no other.
type InRangeDriver { mantissa: Int, exponent: i32 }

InRangeDriver is Driver {
  fn read(self, range: ExponentRange) -> Reading {
    Reading { mantissa: @mantissa, exponent: @exponent.clamp(range.lowest, range.highest) }
  }
}
