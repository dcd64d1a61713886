// Gives a channel generated readings and calls, and compares each answer with a slow model's.

import ./digit_model
import ./helpers { SteadyDriver, reading_of }
import ./ledger_model { Ledger, Period }
import ./range { ExponentRange }
import ./reading { Reading }
import ./rescale { Channel, Driver }
import ./totals { Totals }

// With few exponents, generated readings often land on each side of a range and a scale.
type SmallExponent = i32 where -5 <= it <= 5

test "a channel agrees with a plain list of what it should accept" (
  ends: (SmallExponent, SmallExponent),
  scale: SmallExponent,
  readings: List<(Int, SmallExponent)>,
) {
  expect_plain_totals(ends, scale, readings.map(((mantissa, at)) => reading_of(mantissa, at)))
}

// An exponent that's at most three from an end of i32.
type Extreme = above_min(Gap) | below_max(Gap)
type Gap = i32 where 0 <= it <= 3

fn Extreme.exponent(self) -> i32 {
  match self {
    :above_min(gap) => i32.min_value() + gap
    :below_max(gap) => i32.max_value() - gap
  }
}

test "a channel near the ends of i32 agrees with a plain list" (
  ends: (Extreme, Extreme),
  scale: Extreme,
  readings: List<(Int, Extreme)>,
) {
  expect_plain_totals(
    (ends.0.exponent(), ends.1.exponent()),
    scale.exponent(),
    readings.map(((mantissa, at)) => reading_of(mantissa, at.exponent())),
  )
}

// Gives the readings to two new channels, one by `record` and one by `poll`, and compares each
// answer and each total with the model's.
fn expect_plain_totals(ends: (i32, i32), scale: i32, readings: [Reading]) {
  (lowest, highest) = (min(ends.0, ends.1), max(ends.0, ends.1))
  range = ExponentRange { lowest, highest }
  var recorded = Channel.new(range, scale), polled = Channel.new(range, scale), kept = List<i128>()
  for next in readings {
    if next.exponent < lowest or next.exponent > highest {
      // This would abort a poll, which only the Rust tests can watch.
      expect recorded.record(next) fails :exponent_out_of_range
    } else {
      with Driver = SteadyDriver { value: next } {
        match digit_model.move_point(next.mantissa, next.exponent, scale) {
          :too_large => {
            expect recorded.record(next) fails :too_large
            expect polled.poll() fails :too_large
          }
          :too_precise => {
            expect recorded.record(next) fails :too_precise
            expect polled.poll() fails :too_precise
          }
          :units(units) => {
            expect recorded.record(next) == units
            expect polled.poll() == units
            kept.push(units)
          }
        }
      }
    }

    totals = Totals { sum: kept.sum(), count: kept.size, scale }
    expect recorded.totals() == totals
    expect polled.totals() == totals
  }
}

type Step =
  | record(Int, SmallExponent)
  | poll(Int, SmallExponent)
  | close(Offset)
  | restart
  | refine(Scale)

// From as coarse as a channel starts, to so fine that only a sum of zero fits.
type Scale = i32 where -45 <= it <= 5

// How far the number that's closed is from the open period's.
type Offset = Int where -2 <= it <= 1

test "billing agrees with a plain list of what each period was given" (
  scale: SmallExponent,
  steps: List<Step>,
) {
  expect_plain_billing(-4, scale, steps.filter(step => step is not :refine(_)))
}

test "billing agrees with a plain list across changes of scale" (
  scale: SmallExponent,
  steps: List<Step>,
) {
  // The second range reaches every scale, so that only the figures can hold a change up.
  expect_plain_billing(each(-4, -27), scale, steps)
}

fn expect_plain_billing(lowest: i32, scale: i32, steps: [Step]) {
  var channel = Channel.new(ExponentRange { lowest, highest: 2 }, scale)
  var ledger = Ledger { lowest, highest: 2, periods: [Period { scale }] }
  for step in steps {
    open = ledger.periods.size
    match step {
      :record(mantissa, at) => {
        _ = channel.record(reading_of(mantissa, at)) catch _ {}
        ledger.add(mantissa, at)
      }
      // An answer that's out of range would abort the poll, which only the Rust tests can watch.
      :poll(mantissa, at) => if lowest <= at <= 2 {
        with Driver = SteadyDriver { value: reading_of(mantissa, at) } {
          _ = channel.poll() catch _ {}
        }

        ledger.add(mantissa, at)
      }
      :close(offset) => match ledger.close(open + offset) {
        some(statement) => expect channel.close_period(open + offset) == statement
        none => expect channel.close_period(open + offset) fails :wrong_period
      }
      :restart => channel = Channel.restore(channel.save())
      :refine(finer) => match ledger.refine(finer) {
        some(why) => expect channel.refine_scale(finer) fails error and error.name == why
        none => channel.refine_scale(finer)
      }
    }

    (sum, count) = ledger.totals()
    expect channel.statement() == ledger.statement(ledger.periods.size)
    expect channel.totals() == Totals { sum, count, scale: ledger.scale() }
  }
}
