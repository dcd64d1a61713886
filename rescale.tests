import ./digit_model
import ./helpers { SteadyDriver, deep_channel, milli_channel, reading_of }

// A milli_channel that has accepted `count` readings of `units` each.
fn channel_after(count: Int, units: Int) -> Channel {
  sum = i128(units) * count
  open = Statement { period: 1, scale: -3, sum, count, lowest: units, highest: units }
  Channel { ..milli_channel(), sum, count, open }
}

test "readings with different exponents add up in the channel's unit" {
  var channel = milli_channel()
  expect channel.totals() == Totals { sum: 0, count: 0, scale: -3 }
  expect channel.record(reading_of(1234, -3)) == 1234
  expect channel.record(reading_of(12, -1)) == 1200
  expect channel.record(reading_of(-340, -4)) == -34
  expect channel.record(reading_of(0, 2)) == 0
  expect channel.totals() == Totals { sum: 2400, count: 4, scale: -3 }
}

test "a refused reading leaves the totals alone, and the channel carries on" {
  var channel = milli_channel()
  _ = channel.record(reading_of(5, 0))
  expect channel.record(reading_of(1, 3)) fails :exponent_out_of_range
  expect channel.record(reading_of(100, -5)) fails :exponent_out_of_range
  expect channel.record(reading_of(Int.max_value(), -2)) fails :too_large
  expect channel.record(reading_of(15, -4)) fails :too_precise
  expect channel.totals() == Totals { sum: 5000, count: 1, scale: -3 }
  expect channel.record(reading_of(1, 2)) == 100_000
}

test "the exponent is checked first, whatever the mantissa" {
  var channel = milli_channel()
  mantissa = each(0, 1, Int.max_value())
  expect channel.record(reading_of(mantissa, 3)) fails :exponent_out_of_range
  expect channel.record(reading_of(mantissa, -5)) fails :exponent_out_of_range
}

test "a total stays exact beyond 64 bits" {
  var channel = milli_channel()
  mantissa = each(Int.max_value(), Int.min_value())
  for _ in 0..1000 { _ = channel.record(reading_of(mantissa, -3)) }
  expect channel.totals() == Totals { sum: i128(mantissa) * 1000, count: 1000, scale: -3 }
}

test "the last reading that can be counted fits the sum, and the next is refused" {
  mantissa = each(Int.max_value(), Int.min_value())
  most = Int.max_value()
  var channel = channel_after(most - 1, mantissa)
  expect channel.record(reading_of(mantissa, -3)) == mantissa
  channel = Channel.restore(channel.save())
  expect channel.record(reading_of(mantissa, -3)) fails :channel_full
  expect channel.totals() == Totals { sum: i128(mantissa) * most, count: most, scale: -3 }
}

test "a statement has the lowest and the highest by value, and a tally for each reason" {
  var channel = milli_channel()
  expect channel.statement() == Statement { period: 1, scale: -3 }

  for (mantissa, at) in [(1234, -3), (2, 0), (15, -1)] {
    _ = channel.record(reading_of(mantissa, i32(at)))
  }

  expect channel.record(reading_of(1, 3)) fails :exponent_out_of_range
  for _ in 0..2 {
    expect channel.record(reading_of(Int.min_value(), 0)) fails :too_large
  }

  for _ in 0..3 { expect channel.record(reading_of(15, -4)) fails :too_precise }

  refused = Tallies { exponent_out_of_range: 1, too_large: 2, too_precise: 3 }
  expect channel.statement()
    == Statement { period: 1, scale: -3, sum: 4734, count: 3, lowest: 1234, highest: 2000, refused }
}

test "each tally stops at 2^63 - 1" {
  most = Int.max_value()
  var channel = channel_after(most, 0)
  channel.open.refused = tallies_of(most - 1)
  for _ in 0..2 {
    expect channel.record(reading_of(1, 3)) fails :exponent_out_of_range
    expect channel.record(reading_of(most, 0)) fails :too_large
    expect channel.record(reading_of(15, -4)) fails :too_precise
    expect channel.record(reading_of(1, 0)) fails :channel_full
    expect channel.statement().refused == tallies_of(most)
  }
}

fn tallies_of(count: Int) -> Tallies {
  Tallies {
    exponent_out_of_range: count,
    too_large: count,
    too_precise: count,
    channel_full: count,
  }
}

test "closing a period opens the next one, empty, and leaves the totals alone" {
  var channel = milli_channel()
  _ = channel.record(reading_of(12, -1))
  expect channel.record(reading_of(15, -4)) fails :too_precise

  first = channel.statement()
  expect channel.close_period(1) == first
  expect channel.statement() == Statement { period: 2, scale: -3 }
  expect channel.close_period(2) == Statement { period: 2, scale: -3 }
  expect channel.totals() == Totals { sum: 1200, count: 1, scale: -3 }
}

test "only the period that was closed last can be closed again" {
  var channel = milli_channel()
  _ = channel.close_period(1)
  _ = channel.record(reading_of(12, -1))
  second = channel.close_period(2)
  _ = channel.record(reading_of(5, 0))

  open = channel.statement()
  expect channel.close_period(
    each(Int.min_value(), -1, 0, 1, 4, Int.max_value())
  ) fails :wrong_period
  expect channel.close_period(2) == second
  expect channel.statement() == open
}

test "period 2^63 - 1 takes readings, but can't be closed" {
  most = Int.max_value()
  var channel = Channel {
    ..milli_channel(),
    open: Statement { period: most - 1, scale: -3 },
    closed: Statement { period: most - 2, scale: -3 },
  }

  last = channel.close_period(most - 1)
  expect channel.record(reading_of(12, -1)) == 1200
  expect channel.close_period(most) fails :final_period
  expect channel.close_period(most - 1) == last
  expect channel.statement()
    == Statement { period: most, scale: -3, sum: 1200, count: 1, lowest: 1200, highest: 1200 }
}

test "a finer scale restates the totals and the open period, but not the closed one" {
  var channel = milli_channel()
  _ = channel.record(reading_of(3, 0))
  first = channel.close_period(1)
  _ = channel.record(reading_of(-5, -1))
  _ = channel.record(reading_of(2, 0))
  expect channel.record(reading_of(15, -4)) fails :too_precise

  channel.refine_scale(-4)
  if each(false, true) { channel = Channel.restore(channel.save()) }
  expect channel.record(reading_of(15, -4)) == 15
  expect channel.totals() == Totals { sum: 45_015, count: 4, scale: -4 }
  expect channel.close_period(1) == first
  expect channel.close_period(2) == Statement {
    period: 2,
    scale: -4,
    sum: 15_015,
    count: 3,
    lowest: -5000,
    highest: 20_000,
    refused: Tallies { too_precise: 1 },
  }
}

fn expect_scale_refused(edit channel: Channel, scale: i32, why: ScaleError) {
  before = channel.save()
  expect channel.refine_scale(scale) fails error and error == why
  expect channel.save() == before
}

test "a mistyped scale is refused, and the channel can still take the one that was meant" {
  var channel = Channel.new(ExponentRange { lowest: -6, highest: 6 }, -3)
  expect channel.refine_scale(-60) fails :nothing_fits
  channel.refine_scale(-6)
  expect channel.record(reading_of(7, -6)) == 7
}

test "a scale can go 18 places below the range, and no further" {
  var channel = Channel.new(ExponentRange { lowest: -6, highest: 6 }, -3)
  expect_scale_refused(edit channel, each(-60, -25, i32.min_value()), :nothing_fits)
  channel.refine_scale(-24)
  expect channel.record(reading_of(9, -6)) == 9_000_000_000_000_000_000
  expect channel.record(reading_of(10, -6)) fails :too_large
  expect_scale_refused(edit channel, -25, :nothing_fits)
}

test "a scale that nothing fits is refused for that, and not for the channel's figures" {
  var channel = Channel.new(ExponentRange { lowest: -6, highest: 6 }, -3)
  _ = channel.record(reading_of(1, 0))
  expect_scale_refused(edit channel, -60, :nothing_fits)
  expect_scale_refused(edit channel, -24, :reading_too_large)

  _ = channel.close_period(1)
  expect_scale_refused(edit channel, -25, :nothing_fits)
  channel.refine_scale(-24)
  expect channel.totals() == Totals { sum: i128.parse("1" + "0".repeat(24)), count: 1, scale: -24 }
}

test "a channel can still be made, restored and kept at a scale that nothing fits" {
  var channel = Channel.restore(Channel.new(ExponentRange { lowest: -6, highest: 6 }, -60).save())
  channel.refine_scale(-60)
  expect_scale_refused(edit channel, -59, :coarser)
  expect_scale_refused(edit channel, -61, :nothing_fits)
}

test "a finer scale is refused while it's still 19 places above the range" {
  var channel = Channel.new(ExponentRange { lowest: -6, highest: 6 }, 60)
  channel.refine_scale(60)
  expect_scale_refused(edit channel, each(59, 25), :nothing_fits)
  channel.refine_scale(24)
  expect channel.record(reading_of(1_000_000_000_000_000_000, 6)) == 1
}

test "the limit on a scale holds at the ends of i32" {
  (bottom, top) = (i32.min_value(), i32.max_value())
  var channel = Channel.new(ExponentRange { lowest: top, highest: top }, top)
  expect_scale_refused(edit channel, each(bottom, 2_147_483_628), :nothing_fits)
  channel.refine_scale(2_147_483_629)
  expect channel.record(reading_of(1, top)) == 1_000_000_000_000_000_000

  channel = Channel.new(ExponentRange { lowest: bottom, highest: 0 }, 0)
  channel.refine_scale(bottom)
}

test "an empty channel takes just the finer scales that some reading fits" {
  (lowest, highest) = each((-6, 6), (0, 0), (-9, -8), (3, 5))
  for scale in -30..=30 {
    var channel = Channel.new(ExponentRange { lowest: i32(lowest), highest: i32(highest) }, 31)
    if digit_model.only_zero_fits(lowest, highest, scale) {
      expect_scale_refused(edit channel, i32(scale), :nothing_fits)
    } else {
      channel.refine_scale(i32(scale))
    }
  }
}

test "a reading that's too large for a finer scale only holds it up until its period is closed" {
  sign = each(1, -1)
  var channel = milli_channel()
  _ = channel.record(reading_of(sign * 922_337_203_685_477_580, -3))
  channel.refine_scale(-4)
  _ = channel.record(reading_of(-sign, -4))
  expect_scale_refused(edit channel, -5, :reading_too_large)

  first = channel.close_period(1)
  channel.refine_scale(-5)
  for period in 2..=4 {
    channel = Channel.restore(channel.save())
    if period == 2 { expect channel.close_period(1) == first }
    expect channel.totals() == Totals { sum: first.sum * 10, count: 2, scale: -5 }
    _ = channel.close_period(period)
  }
}

test "a finer scale has to leave the total room for every reading that can still be counted" {
  // One reading leaves room for a sum of about 8.507e37.
  sign = each(1, -1)
  (mantissa, fits) = each((8507, true), (8508, false), (17_015, false))
  var channel = deep_channel()
  _ = channel.record(reading_of(sign * mantissa, -3))
  if not fits { expect_scale_refused(edit channel, -37, :total_too_large) }

  _ = channel.close_period(1)
  expect_scale_refused(edit channel, each(-38, i32.min_value()), :total_too_large)
  if not fits {
    return expect_scale_refused(edit channel, -37, :total_too_large)
  }

  channel.refine_scale(-37)
  sum = i128.parse("{sign * mantissa}" + "0".repeat(34))
  expect Channel.restore(channel.save()).totals() == Totals { sum, count: 1, scale: -37 }
}

test "a total of zero goes from one end of i32 to the other" {
  (lowest, highest) = (i32.min_value(), i32.max_value())
  var channel = Channel.new(ExponentRange { lowest, highest }, highest)
  for mantissa in [7, -7] { _ = channel.record(reading_of(mantissa, highest)) }
  expect_scale_refused(edit channel, lowest, :reading_too_large)
  first = channel.close_period(1)
  _ = channel.record(reading_of(0, 0))

  channel.refine_scale(lowest)
  channel = Channel.restore(channel.save())
  expect channel.close_period(1) == first
  expect channel.record(reading_of(5, lowest)) == 5
  expect channel.totals() == Totals { sum: 5, count: 4, scale: lowest }
  expect_scale_refused(edit channel, highest, :coarser)
}

test "a full channel takes a finer scale, even if its closed period's share passes an i128" {
  most = Int.max_value()
  var channel = deep_channel()
  _ = channel.record(reading_of(2, -3))
  closed = channel.close_period(1)

  // In the end the closed period is worth 2e38 units, and the open one about -8.3e37.
  channel.refine_scale(-23)
  open = Statement {
    period: 2,
    scale: -23,
    sum: i128(most - 1) * -9,
    count: most - 1,
    lowest: -9,
    highest: -9,
  }

  channel = Channel { ..channel, sum: channel.sum + open.sum, count: most, open }
  sum = channel.sum * Int(10).pow(18)
  channel.refine_scale(-41)

  channel = Channel.restore(channel.save())
  expect channel.record(reading_of(0, 0)) fails :channel_full
  expect channel.totals() == Totals { sum, count: most, scale: -41 }
  expect channel.close_period(1) == closed
}

test "each poll records one reading from the driver"
    with Driver = SteadyDriver { value: reading_of(12, -1) } {
  var channel = milli_channel()
  expect channel.poll() == 1200
  expect Driver.read.calls.size == 1
  expect Driver.read.calls[0].args.range == ExponentRange { lowest: -4, highest: 2 }

  Driver.read.answer_next(reading_of(15, -4))
  expect channel.poll() fails :too_precise
  Driver.read.answer_next(reading_of(Int.max_value(), 2))
  expect channel.poll() fails :too_large

  expect channel.poll() == 1200
  expect channel.totals() == Totals { sum: 2400, count: 2, scale: -3 }
}

test "a full channel refuses a poll, but reports a misfit first"
    with Driver = SteadyDriver { value: reading_of(12, -1) } {
  most = Int.max_value()
  var channel = channel_after(most, 7)
  expect channel.poll() fails :channel_full

  Driver.read.answer_next(reading_of(15, -4))
  expect channel.poll() fails :too_precise
  Driver.read.answer_next(reading_of(most, 2))
  expect channel.poll() fails :too_large

  expect channel.totals() == Totals { sum: i128(7) * most, count: most, scale: -3 }
  expect channel.statement().refused == Tallies { too_large: 1, too_precise: 1, channel_full: 1 }
}

test "a channel at either end of i32 counts as it would anywhere else" {
  lowest = each(i32.min_value(), i32.max_value() - 2)
  (scale, highest) = (lowest + 1, lowest + 2)
  var channel = Channel.new(ExponentRange { lowest, highest }, scale)
  expect channel.record(reading_of(-340, lowest)) == -34
  expect channel.record(reading_of(5, scale)) == 5
  expect channel.record(reading_of(12, highest)) == 120
  expect channel.record(reading_of(15, lowest)) fails :too_precise
  expect channel.record(reading_of(Int.max_value(), highest)) fails :too_large

  // With wrapping arithmetic, the other end of i32 would look like a neighbor of this range.
  outside = if lowest < 0 { (highest + 1, i32.max_value()) } else { (lowest - 1, i32.min_value()) }
  expect channel.record(reading_of(0, outside.0)) fails :exponent_out_of_range
  expect channel.record(reading_of(0, outside.1)) fails :exponent_out_of_range
  expect channel.totals() == Totals { sum: 91, count: 3, scale }
}

test "the widest range takes any exponent, but only zero fits from the far end" {
  (lowest, highest) = (i32.min_value(), i32.max_value())
  mantissa = each(1, -10, Int.max_value(), Int.min_value())

  var finest = Channel.new(ExponentRange { lowest, highest }, lowest)
  expect finest.record(reading_of(mantissa, highest)) fails :too_large
  expect finest.record(reading_of(0, highest)) == 0
  expect finest.record(reading_of(mantissa, lowest)) == mantissa
  expect finest.totals() == Totals { sum: mantissa, count: 2, scale: lowest }

  var coarsest = Channel.new(ExponentRange { lowest, highest }, highest)
  expect coarsest.record(reading_of(mantissa, lowest)) fails :too_precise
  expect coarsest.record(reading_of(0, lowest)) == 0
  expect coarsest.record(reading_of(mantissa, highest)) == mantissa
  expect coarsest.totals() == Totals { sum: mantissa, count: 2, scale: highest }
}
