// Rules that span several calls, or that are about a call's run-time checks. Nothing here is
// exported.

import ./range { ExponentRange }
import ./reading { Reading }
import ./reasons { Refusal }
import ./rescale { Channel, Driver }
import ./statement { Statement }
import ./totals { Totals }

// Rescales a reading to a finer scale and back, and says whether that gave the original. The only
// other outcome is that the first step reports the reading as too large.
pub fn survives_round_trip(original: Reading, finer: i32) -> Bool {
  require finer <= original.exponent

  claim if original.is_too_large(finer) { fails :too_large } else { succeeds and result }

  fine = Reading { mantissa: original.to_scale(finer), exponent: finer }
  fine.to_scale(original.exponent) == original.mantissa
}

// Changes a channel's scale, and says whether it then answers a reading just as a channel that was
// made with that scale does. Only a full channel, which a new one isn't, is left out.
pub fn judges_like_a_new_channel(
  edit channel: Channel,
  range: ExponentRange,
  scale: i32,
  reading: Reading,
) -> Bool {
  proved require channel.has_range(range), channel.totals().count < Int.max_value()

  claim if succeeds { result }

  var new = Channel.new(range, scale)
  channel.refine_scale(scale)
  answer_to(edit channel, reading) == answer_to(edit new, reading)
}

type Answer = units(Int) | refused(Refusal)

fn answer_to(edit channel: Channel, reading: Reading) -> Answer {
  :units(channel.record(reading) catch why { return :refused(why) })
}

// Says whether a scale that's refused for a reading is taken once that reading's period is closed.
pub fn closing_clears_the_way(edit channel: Channel, scale: i32) -> Bool {
  claim if succeeds { result }

  channel.refine_scale(scale) catch why {
    if why == :reading_too_large {
      _ = channel.close_period(channel.statement().period)
      channel.refine_scale(scale) catch _ { return false }
    }
  }

  true
}

// An export's claims only cover the calls that pass its run-time checks, so a `where`, a `require`
// or a guard that turned good input away would leave them all true. Each function below makes one
// call from plain numbers, as a gateway does. A check that failed there would be a panic.

pub fn opens_any_forward_range(lowest: i32, highest: i32, scale: i32) -> Channel {
  require lowest <= highest

  claim never panics

  Channel.new(ExponentRange { lowest, highest }, scale)
}

pub fn rescales_any_reading(mantissa: Int, exponent: i32, scale: i32) -> Int {
  claim never panics

  Reading { mantissa, exponent }.to_scale(scale)
}

pub fn records_any_reading(edit channel: Channel, mantissa: Int, exponent: i32) -> Int {
  claim never panics

  channel.record(Reading { mantissa, exponent })
}

pub fn polls_any_answer_in_range(edit channel: Channel, mantissa: Int, exponent: i32) -> Int {
  claim never panics

  with Driver = InRangeDriver { mantissa, exponent } { channel.poll() }
}

pub fn totals_any_channel(channel: Channel) -> Totals {
  claim never panics

  channel.totals()
}

pub fn states_any_channel(channel: Channel) -> Statement {
  claim never panics

  channel.statement()
}

pub fn closes_any_number(edit channel: Channel, period: Int) -> Statement {
  claim never panics

  channel.close_period(period)
}

pub fn refines_to_any_scale(edit channel: Channel, scale: i32) {
  claim never panics

  channel.refine_scale(scale)
}

pub fn saves_any_channel(channel: Channel) -> List<u8> {
  claim never panics

  channel.save()
}

pub fn restores_any_bytes(bytes: [u8]) -> Channel {
  claim never panics

  Channel.restore(bytes)
}

// Depending on its fields, this can give any answer whose exponent is in range, and no other.
type InRangeDriver { mantissa: Int, exponent: i32 }

InRangeDriver is Driver {
  fn read(self, range: ExponentRange) -> Reading {
    Reading { mantissa: @mantissa, exponent: @exponent.clamp(range.lowest, range.highest) }
  }
}
