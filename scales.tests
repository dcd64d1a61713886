// Tests moving a channel to a finer scale.

import ./digit_model
import ./helpers { deep_channel, milli_channel, reading_of }
import ./range { ExponentRange }
import ./reasons { ScaleError }
import ./rescale { Channel }
import ./statement { Statement, Tallies }
import ./totals { Totals }

fn expect_scale_refused(edit channel: Channel, scale: i32, why: ScaleError) {
  before = channel.save()
  expect channel.refine_scale(scale) fails error and error == why
  expect channel.save() == before
}

test "a finer scale restates the totals and the open period, but not the closed one" {
  var channel = milli_channel()
  _ = channel.record(reading_of(3, 0))
  first = channel.close_period(1)
  _ = channel.record(reading_of(-5, -1))
  _ = channel.record(reading_of(2, 0))
  expect channel.record(reading_of(15, -4)) fails :too_precise

  channel.refine_scale(-4)
  if each(false, true) { channel = Channel.restore(channel.save()) }
  expect channel.record(reading_of(15, -4)) == 15
  expect channel.totals() == Totals { sum: 45_015, count: 4, scale: -4 }
  expect channel.close_period(1) == first
  expect channel.close_period(2) == Statement {
    period: 2,
    scale: -4,
    sum: 15_015,
    count: 3,
    lowest: -5000,
    highest: 20_000,
    refused: Tallies { too_precise: 1 },
  }
}

test "a mistyped scale is refused, and the channel can still take the one that was meant" {
  var channel = Channel.new(ExponentRange { lowest: -6, highest: 6 }, -3)
  expect channel.refine_scale(-60) fails :nothing_fits
  channel.refine_scale(-6)
  expect channel.record(reading_of(7, -6)) == 7
}

test "a scale can go 18 places below the range, and no further" {
  var channel = Channel.new(ExponentRange { lowest: -6, highest: 6 }, -3)
  expect_scale_refused(edit channel, each(-60, -25, i32.min_value()), :nothing_fits)
  channel.refine_scale(-24)
  expect channel.record(reading_of(9, -6)) == 9_000_000_000_000_000_000
  expect channel.record(reading_of(10, -6)) fails :too_large
  expect_scale_refused(edit channel, -25, :nothing_fits)
}

test "a scale that nothing fits is refused for that, and not for the channel's figures" {
  var channel = Channel.new(ExponentRange { lowest: -6, highest: 6 }, -3)
  _ = channel.record(reading_of(1, 0))
  expect_scale_refused(edit channel, -60, :nothing_fits)
  expect_scale_refused(edit channel, -24, :reading_too_large)

  _ = channel.close_period(1)
  expect_scale_refused(edit channel, -25, :nothing_fits)
  channel.refine_scale(-24)
  expect channel.totals() == Totals { sum: i128.parse("1" + "0".repeat(24)), count: 1, scale: -24 }
}

test "a channel can still be made, restored and kept at a scale that nothing fits" {
  var channel = Channel.restore(Channel.new(ExponentRange { lowest: -6, highest: 6 }, -60).save())
  channel.refine_scale(-60)
  expect_scale_refused(edit channel, -59, :coarser)
  expect_scale_refused(edit channel, -61, :nothing_fits)
}

test "a finer scale is refused while it's still 19 places above the range" {
  var channel = Channel.new(ExponentRange { lowest: -6, highest: 6 }, 60)
  channel.refine_scale(60)
  expect_scale_refused(edit channel, each(59, 25), :nothing_fits)
  channel.refine_scale(24)
  expect channel.record(reading_of(1_000_000_000_000_000_000, 6)) == 1
}

test "the limit on a scale holds at the ends of i32" {
  (bottom, top) = (i32.min_value(), i32.max_value())
  var channel = Channel.new(ExponentRange { lowest: top, highest: top }, top)
  expect_scale_refused(edit channel, each(bottom, 2_147_483_628), :nothing_fits)
  channel.refine_scale(2_147_483_629)
  expect channel.record(reading_of(1, top)) == 1_000_000_000_000_000_000

  channel = Channel.new(ExponentRange { lowest: bottom, highest: 0 }, 0)
  channel.refine_scale(bottom)
}

test "an empty channel takes just the finer scales that some reading fits" {
  (lowest, highest) = each((-6, 6), (0, 0), (-9, -8), (3, 5))
  for scale in -30..=30 {
    var channel = Channel.new(ExponentRange { lowest: i32(lowest), highest: i32(highest) }, 31)
    if digit_model.only_zero_fits(lowest, highest, scale) {
      expect_scale_refused(edit channel, i32(scale), :nothing_fits)
    } else {
      channel.refine_scale(i32(scale))
    }
  }
}

test "a reading that's too large for a finer scale only holds it up until its period is closed" {
  sign = each(1, -1)
  var channel = milli_channel()
  _ = channel.record(reading_of(sign * 922_337_203_685_477_580, -3))
  channel.refine_scale(-4)
  _ = channel.record(reading_of(-sign, -4))
  expect_scale_refused(edit channel, -5, :reading_too_large)

  first = channel.close_period(1)
  channel.refine_scale(-5)
  for period in 2..=4 {
    channel = Channel.restore(channel.save())
    if period == 2 { expect channel.close_period(1) == first }
    expect channel.totals() == Totals { sum: first.sum * 10, count: 2, scale: -5 }
    _ = channel.close_period(period)
  }
}

test "a finer scale has to leave the total room for every reading that can still be counted" {
  // One reading leaves room for a sum of about 8.507e37.
  sign = each(1, -1)
  (mantissa, fits) = each((8507, true), (8508, false), (17_015, false))
  var channel = deep_channel()
  _ = channel.record(reading_of(sign * mantissa, -3))
  if not fits { expect_scale_refused(edit channel, -37, :total_too_large) }

  _ = channel.close_period(1)
  expect_scale_refused(edit channel, each(-38, i32.min_value()), :total_too_large)
  if not fits {
    return expect_scale_refused(edit channel, -37, :total_too_large)
  }

  channel.refine_scale(-37)
  sum = i128.parse("{sign * mantissa}" + "0".repeat(34))
  expect Channel.restore(channel.save()).totals() == Totals { sum, count: 1, scale: -37 }
}

test "a total of zero goes from one end of i32 to the other" {
  (lowest, highest) = (i32.min_value(), i32.max_value())
  var channel = Channel.new(ExponentRange { lowest, highest }, highest)
  for mantissa in [7, -7] { _ = channel.record(reading_of(mantissa, highest)) }
  expect_scale_refused(edit channel, lowest, :reading_too_large)
  first = channel.close_period(1)
  _ = channel.record(reading_of(0, 0))

  channel.refine_scale(lowest)
  channel = Channel.restore(channel.save())
  expect channel.close_period(1) == first
  expect channel.record(reading_of(5, lowest)) == 5
  expect channel.totals() == Totals { sum: 5, count: 4, scale: lowest }
  expect_scale_refused(edit channel, highest, :coarser)
}
