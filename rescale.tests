// Tests a channel whose count, tallies or period number is near 2^63 - 1. It would take too many
// calls to get there, so these set its private fields. The tests that only make calls are in
// recording.tests, periods.tests, scales.tests and against_models.tests.

import ./helpers { SteadyDriver, deep_channel, milli_channel, reading_of }

// A milli_channel that has accepted `count` readings of `units` each.
fn channel_after(count: Int, units: Int) -> Channel {
  sum = i128(units) * count
  open = Statement { period: 1, scale: -3, sum, count, lowest: units, highest: units }
  Channel { ..milli_channel(), sum, count, open }
}

fn tallies_of(count: Int) -> Tallies {
  Tallies {
    exponent_out_of_range: count,
    too_large: count,
    too_precise: count,
    channel_full: count,
  }
}

test "the last reading that can be counted fits the sum, and the next is refused" {
  mantissa = each(Int.max_value(), Int.min_value())
  most = Int.max_value()
  var channel = channel_after(most - 1, mantissa)
  expect channel.record(reading_of(mantissa, -3)) == mantissa
  channel = Channel.restore(channel.save())
  expect channel.record(reading_of(mantissa, -3)) fails :channel_full
  expect channel.totals() == Totals { sum: i128(mantissa) * most, count: most, scale: -3 }
}

test "each tally stops at 2^63 - 1" {
  most = Int.max_value()
  var channel = channel_after(most, 0)
  channel.open.refused = tallies_of(most - 1)
  for _ in 0..2 {
    expect channel.record(reading_of(1, 3)) fails :exponent_out_of_range
    expect channel.record(reading_of(most, 0)) fails :too_large
    expect channel.record(reading_of(15, -4)) fails :too_precise
    expect channel.record(reading_of(1, 0)) fails :channel_full
    expect channel.statement().refused == tallies_of(most)
  }
}

test "a full channel refuses a poll, but reports a misfit first"
    with Driver = SteadyDriver { value: reading_of(12, -1) } {
  most = Int.max_value()
  var channel = channel_after(most, 7)
  expect channel.poll() fails :channel_full

  Driver.read.answer_next(reading_of(15, -4))
  expect channel.poll() fails :too_precise
  Driver.read.answer_next(reading_of(most, 2))
  expect channel.poll() fails :too_large

  expect channel.totals() == Totals { sum: i128(7) * most, count: most, scale: -3 }
  expect channel.statement().refused == Tallies { too_large: 1, too_precise: 1, channel_full: 1 }
}

test "period 2^63 - 1 takes readings, but can't be closed" {
  most = Int.max_value()
  var channel = Channel {
    ..milli_channel(),
    open: Statement { period: most - 1, scale: -3 },
    closed: Statement { period: most - 2, scale: -3 },
  }

  last = channel.close_period(most - 1)
  expect channel.record(reading_of(12, -1)) == 1200
  expect channel.close_period(most) fails :final_period
  expect channel.close_period(most - 1) == last
  expect channel.statement()
    == Statement { period: most, scale: -3, sum: 1200, count: 1, lowest: 1200, highest: 1200 }
}

test "a full channel takes a finer scale, even if its closed period's share passes an i128" {
  most = Int.max_value()
  var channel = deep_channel()
  _ = channel.record(reading_of(2, -3))
  closed = channel.close_period(1)

  // In the end the closed period is worth 2e38 units, and the open one about -8.3e37.
  channel.refine_scale(-23)
  open = Statement {
    period: 2,
    scale: -23,
    sum: i128(most - 1) * -9,
    count: most - 1,
    lowest: -9,
    highest: -9,
  }

  channel = Channel { ..channel, sum: channel.sum + open.sum, count: most, open }
  sum = channel.sum * Int(10).pow(18)
  channel.refine_scale(-41)

  channel = Channel.restore(channel.save())
  expect channel.record(reading_of(0, 0)) fails :channel_full
  expect channel.totals() == Totals { sum, count: most, scale: -41 }
  expect channel.close_period(1) == closed
}
