import ./model

// Counts in thousandths, and takes exponents from -4 to 2.
fn milli_channel() -> Channel { Channel.new(ExponentRange { lowest: -4, highest: 2 }, -3) }

fn reading_of(mantissa: Int, exponent: i32) -> Reading { Reading { mantissa, exponent } }

test "readings with different exponents add up in the channel's unit" {
  var channel = milli_channel()
  expect channel.totals() == Totals { sum: 0, count: 0, scale: -3 }
  expect channel.record(reading_of(1234, -3)) == 1234
  expect channel.record(reading_of(12, -1)) == 1200
  expect channel.record(reading_of(-340, -4)) == -34
  expect channel.record(reading_of(0, 2)) == 0
  expect channel.totals() == Totals { sum: 2400, count: 4, scale: -3 }
}

test "a refused reading changes nothing, and the channel carries on" {
  var channel = milli_channel()
  _ = channel.record(reading_of(5, 0))
  expect channel.record(reading_of(1, 3)) fails :exponent_out_of_range
  expect channel.record(reading_of(100, -5)) fails :exponent_out_of_range
  expect channel.record(reading_of(Int.max_value(), -2)) fails :too_large
  expect channel.record(reading_of(15, -4)) fails :too_precise
  expect channel.totals() == Totals { sum: 5000, count: 1, scale: -3 }
  expect channel.record(reading_of(1, 2)) == 100_000
}

test "the exponent is checked first, whatever the mantissa" {
  var channel = milli_channel()
  mantissa = each(0, 1, Int.max_value())
  expect channel.record(reading_of(mantissa, 3)) fails :exponent_out_of_range
  expect channel.record(reading_of(mantissa, -5)) fails :exponent_out_of_range
}

test "a total stays exact beyond 64 bits" {
  var channel = milli_channel()
  mantissa = each(Int.max_value(), Int.min_value())
  for _ in 0..1000 { _ = channel.record(reading_of(mantissa, -3)) }
  expect channel.totals() == Totals { sum: i128(mantissa) * 1000, count: 1000, scale: -3 }
}

test "the last reading that can be counted fits the sum, and the next is refused" {
  mantissa = each(Int.max_value(), Int.min_value())
  most = Int.max_value()
  var channel = Channel { ..milli_channel(), sum: i128(mantissa) * (most - 1), count: most - 1 }
  expect channel.record(reading_of(mantissa, -3)) == mantissa
  expect channel.record(reading_of(mantissa, -3)) fails :channel_full
  expect channel.totals() == Totals { sum: i128(mantissa) * most, count: most, scale: -3 }
}

type SteadyDriver { value: Reading }

SteadyDriver is Driver {
  fn read(self, _range: ExponentRange) -> Reading { @value }
}

test "each poll records one reading from the driver"
    with Driver = SteadyDriver { value: reading_of(12, -1) } {
  var channel = milli_channel()
  expect channel.poll() == 1200
  expect Driver.read.calls.size == 1
  expect Driver.read.calls[0].args.range == ExponentRange { lowest: -4, highest: 2 }

  Driver.read.answer_next(reading_of(15, -4))
  expect channel.poll() fails :too_precise
  Driver.read.answer_next(reading_of(Int.max_value(), 2))
  expect channel.poll() fails :too_large

  expect channel.poll() == 1200
  expect channel.totals() == Totals { sum: 2400, count: 2, scale: -3 }
}

test "a full channel refuses a poll, but reports a misfit first"
    with Driver = SteadyDriver { value: reading_of(12, -1) } {
  most = Int.max_value()
  var channel = Channel { ..milli_channel(), sum: 7, count: most }
  expect channel.poll() fails :channel_full

  Driver.read.answer_next(reading_of(15, -4))
  expect channel.poll() fails :too_precise
  Driver.read.answer_next(reading_of(most, 2))
  expect channel.poll() fails :too_large

  expect channel.totals() == Totals { sum: 7, count: most, scale: -3 }
}

// With few exponents, generated readings often land on each side of a range and a scale.
type Nearby = i32 where -5 <= it <= 5

test "a channel agrees with a plain list of what it should accept" (
  ends: (Nearby, Nearby),
  scale: Nearby,
  readings: List<(Int, Nearby)>,
) {
  (lowest, highest) = (min(ends.0, ends.1), max(ends.0, ends.1))
  var channel = Channel.new(ExponentRange { lowest, highest }, scale), kept = List<i128>()
  for (mantissa, exponent) in readings {
    next = reading_of(mantissa, exponent)
    if exponent < lowest or exponent > highest {
      expect channel.record(next) fails :exponent_out_of_range
    } else {
      match model.move_point(mantissa, exponent, scale) {
        :too_large => expect channel.record(next) fails :too_large
        :too_precise => expect channel.record(next) fails :too_precise
        :units(units) => {
          expect channel.record(next) == units
          kept.push(units)
        }
      }
    }

    expect channel.totals() == Totals { sum: kept.sum(), count: kept.size, scale }
  }
}
