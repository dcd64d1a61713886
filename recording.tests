// Tests which readings a channel accepts, by `record` or by `poll`, and the totals that they give.

import ./helpers { SteadyDriver, milli_channel, reading_of }
import ./range { ExponentRange }
import ./rescale { Channel, Driver }
import ./totals { Totals }

test "readings with different exponents add up in the channel's unit" {
  var channel = milli_channel()
  expect channel.totals() == Totals { sum: 0, count: 0, scale: -3 }
  expect channel.record(reading_of(1234, -3)) == 1234
  expect channel.record(reading_of(12, -1)) == 1200
  expect channel.record(reading_of(-340, -4)) == -34
  expect channel.record(reading_of(0, 2)) == 0
  expect channel.totals() == Totals { sum: 2400, count: 4, scale: -3 }
}

test "a refused reading leaves the totals alone, and the channel carries on" {
  var channel = milli_channel()
  _ = channel.record(reading_of(5, 0))
  expect channel.record(reading_of(1, 3)) fails :exponent_out_of_range
  expect channel.record(reading_of(100, -5)) fails :exponent_out_of_range
  expect channel.record(reading_of(Int.max_value(), -2)) fails :too_large
  expect channel.record(reading_of(15, -4)) fails :too_precise
  expect channel.totals() == Totals { sum: 5000, count: 1, scale: -3 }
  expect channel.record(reading_of(1, 2)) == 100_000
}

test "the exponent is checked first, whatever the mantissa" {
  var channel = milli_channel()
  mantissa = each(0, 1, Int.max_value())
  expect channel.record(reading_of(mantissa, 3)) fails :exponent_out_of_range
  expect channel.record(reading_of(mantissa, -5)) fails :exponent_out_of_range
}

test "a total stays exact beyond 64 bits" {
  var channel = milli_channel()
  mantissa = each(Int.max_value(), Int.min_value())
  for _ in 0..1000 { _ = channel.record(reading_of(mantissa, -3)) }
  expect channel.totals() == Totals { sum: i128(mantissa) * 1000, count: 1000, scale: -3 }
}

test "a channel at either end of i32 counts as it would anywhere else" {
  lowest = each(i32.min_value(), i32.max_value() - 2)
  (scale, highest) = (lowest + 1, lowest + 2)
  var channel = Channel.new(ExponentRange { lowest, highest }, scale)
  expect channel.record(reading_of(-340, lowest)) == -34
  expect channel.record(reading_of(5, scale)) == 5
  expect channel.record(reading_of(12, highest)) == 120
  expect channel.record(reading_of(15, lowest)) fails :too_precise
  expect channel.record(reading_of(Int.max_value(), highest)) fails :too_large

  // With wrapping arithmetic, the other end of i32 would look like a neighbor of this range.
  outside = if lowest < 0 { (highest + 1, i32.max_value()) } else { (lowest - 1, i32.min_value()) }
  expect channel.record(reading_of(0, outside.0)) fails :exponent_out_of_range
  expect channel.record(reading_of(0, outside.1)) fails :exponent_out_of_range
  expect channel.totals() == Totals { sum: 91, count: 3, scale }
}

test "the widest range takes any exponent, but only zero fits from the far end" {
  (lowest, highest) = (i32.min_value(), i32.max_value())
  mantissa = each(1, -10, Int.max_value(), Int.min_value())

  var finest = Channel.new(ExponentRange { lowest, highest }, lowest)
  expect finest.record(reading_of(mantissa, highest)) fails :too_large
  expect finest.record(reading_of(0, highest)) == 0
  expect finest.record(reading_of(mantissa, lowest)) == mantissa
  expect finest.totals() == Totals { sum: mantissa, count: 2, scale: lowest }

  var coarsest = Channel.new(ExponentRange { lowest, highest }, highest)
  expect coarsest.record(reading_of(mantissa, lowest)) fails :too_precise
  expect coarsest.record(reading_of(0, lowest)) == 0
  expect coarsest.record(reading_of(mantissa, highest)) == mantissa
  expect coarsest.totals() == Totals { sum: mantissa, count: 2, scale: highest }
}

test "each poll records one reading from the driver"
    with Driver = SteadyDriver { value: reading_of(12, -1) } {
  var channel = milli_channel()
  expect channel.poll() == 1200
  expect Driver.read.calls.size == 1
  expect Driver.read.calls[0].args.range == ExponentRange { lowest: -4, highest: 2 }

  Driver.read.answer_next(reading_of(15, -4))
  expect channel.poll() fails :too_precise
  Driver.read.answer_next(reading_of(Int.max_value(), 2))
  expect channel.poll() fails :too_large

  expect channel.poll() == 1200
  expect channel.totals() == Totals { sum: 2400, count: 2, scale: -3 }
}
