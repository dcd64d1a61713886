// Tests a channel's statements, and the closing of its periods.

import ./helpers { milli_channel, reading_of }
import ./statement { Statement, Tallies }
import ./totals { Totals }

test "a statement has the lowest and the highest by value, and a tally for each reason" {
  var channel = milli_channel()
  expect channel.statement() == Statement { period: 1, scale: -3 }

  for (mantissa, at) in [(1234, -3), (2, 0), (15, -1)] {
    _ = channel.record(reading_of(mantissa, i32(at)))
  }

  expect channel.record(reading_of(1, 3)) fails :exponent_out_of_range
  for _ in 0..2 {
    expect channel.record(reading_of(Int.min_value(), 0)) fails :too_large
  }

  for _ in 0..3 { expect channel.record(reading_of(15, -4)) fails :too_precise }

  refused = Tallies { exponent_out_of_range: 1, too_large: 2, too_precise: 3 }
  expect channel.statement()
    == Statement { period: 1, scale: -3, sum: 4734, count: 3, lowest: 1234, highest: 2000, refused }
}

test "closing a period opens the next one, empty, and leaves the totals alone" {
  var channel = milli_channel()
  _ = channel.record(reading_of(12, -1))
  expect channel.record(reading_of(15, -4)) fails :too_precise

  first = channel.statement()
  expect channel.close_period(1) == first
  expect channel.statement() == Statement { period: 2, scale: -3 }
  expect channel.close_period(2) == Statement { period: 2, scale: -3 }
  expect channel.totals() == Totals { sum: 1200, count: 1, scale: -3 }
}

test "only the period that was closed last can be closed again" {
  var channel = milli_channel()
  _ = channel.close_period(1)
  _ = channel.record(reading_of(12, -1))
  second = channel.close_period(2)
  _ = channel.record(reading_of(5, 0))

  open = channel.statement()
  expect channel.close_period(
    each(Int.min_value(), -1, 0, 1, 4, Int.max_value())
  ) fails :wrong_period
  expect channel.close_period(2) == second
  expect channel.statement() == open
}
