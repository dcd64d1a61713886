// Rescales sensor readings with mixed decimal exponents to one fixed point, and keeps exact totals.

// A panic could cost the gateway its totals, so a release has to prove every sum and product.
must not panic

// A claim says nothing of a call that hangs, so a release has to prove that every loop ends.
must terminate

part channel_terms, save

import ./envelope { Contents }
import ./range { ExponentRange }
import ./reading { Reading }
import ./reasons { CloseError, Refusal, RestoreError, ScaleError }
import ./statement { Statement, Tallies, finer_sum, tally }
import ./totals { Totals, check_could_add_up, check_has_room, could_add_up, has_room }

// A sensor's driver, for a gateway that would rather have `Channel.poll` fetch each reading.
pub port Driver {
  // Returns the sensor's present reading, whose exponent has to be in `range`. It shouldn't consume
  // the reading. This has to stay `readonly`, or a bad answer would cost the gateway its handle to
  // the channel, and so its totals.
  read(range: ExponentRange) readonly -> Reading
    guarded claim range.lowest <= result.exponent <= range.highest
}

// No other export may ask the driver, since the claims on `Channel.poll` wouldn't cover it.
claim never uses Driver.read except [Channel.poll]

// One sensor's running totals and billing periods.
pub type Channel {
  range: ExponentRange,
  scale: i32,
  sum: i128 = 0,
  count: Int = 0,
  // The open period's statement so far.
  open: Statement,
  // The statement of the period that was closed last, which a retry gets again. It keeps the scale
  // that it was closed at.
  closed: Statement? = none,
  // The totals that were in its save, or zeros for a new channel, and every reading that it has
  // accepted since, as it arrived. Only proofs see these, so they take no memory.
  restored: ProofOnly<Totals>,
  accepted: ProofOnly<List<Reading>> = proof_only([]),
}
  // No reading from outside the declared range is ever counted.
  claim every reading in @accepted { @range.lowest <= reading.exponent <= @range.highest }
  // The totals never drift from the readings that were accepted.
  claim @scale <= @restored.scale
  claim @is_exact_sum(@sum, @scale)
  claim @count == @restored.count + @accepted.size
  // This is why the sum can't overflow while the count has room.
  claim has_room(@sum, @count)
  claim @open.scale == @scale and could_add_up(@sum, @count, @open, @closed)
  // A channel keeps the range that it was given, and only one method changes its scale.
  claim every method { @range == old @range }
  claim every method except [refine_scale] { @scale == old @scale }
  // A change of scale can't be undone, so it never leaves a channel that can only count zeros.
  claim every method {
    if @scale != old @scale { @range.has_reading_that_fits(@scale) }
  }
  // While its scale stays the same, a channel never comes to need version 2 of a save.
  claim every method {
    if @scale == old @scale and (old self).fits_version_1() { @fits_version_1() }
  }
  // A reading that has been accepted is never dropped or altered, so it's never lost from a bill.
  claim every method {
    @restored == old @restored and begins_with(@accepted, old @accepted)
  }
  // Each accepted reading is billed in exactly one period, and a closed statement never changes.
  // Either the totals and the open period grow together, or the period is closed just as it stood.
  claim every method {
    if @open.period == old @open.period {
      @closed == old @closed
        and @sum - @open.sum == (old @sum - old @open.sum) * Int(10).power(old @scale - @scale)
        and @count - old @count == @open.count - old @open.count
    } else {
      @closed == old @open
        and (@sum == old @sum and @count == old @count and @scale == old @scale)
        and (@open.period == old @open.period + 1 and @open.sum == 0 and @open.count == 0)
    }
  }

// Starts an empty channel that counts in units of 10^`scale`. The scale needn't be in the range.
export fn Channel.new(range: ExponentRange, scale: i32) -> Channel {
  claim result.range == range and result.scale == scale and result.accepted.is_empty()
  claim result.restored.sum == 0 and result.restored.count == 0
  claim result.open == Statement { period: 1, scale } and result.fits_version_1()

  open = Statement { period: 1, scale }
  Channel { range, scale, open, restored: proof_only(Totals { sum: 0, count: 0, scale }) }
}

// Adds a reading to the totals and the open period, and returns its value in the channel's units. A
// reading that's refused adds one to its reason's tally, and changes nothing else.
export fn Channel.record(edit self, reading: Reading) -> Int fails Refusal {
  claim if not @range.lowest <= reading.exponent <= @range.highest {
    fails :exponent_out_of_range
  } else if reading.is_too_large(@scale) {
    fails :too_large
  } else if reading.is_too_precise(@scale) {
    fails :too_precise
  } else if old @count == Int.max_value() {
    fails :channel_full
  } else {
    succeeds and reading.is_worth(result, @scale)
  }

  claim if succeeds {
    @accepted == old @accepted + [reading] and @sum == old @sum + result
  }

  claim if succeeds { @open.has_gained(old @open, result) }
  claim if fails reason { @has_tallied(old self, reason) }

  // Running out of memory here could cost the gateway its handle to the channel.
  claim never allocates

  // A call that hung on some reading would meet all the claims above.
  claim terminates

  if not @range.lowest <= reading.exponent <= @range.highest {
    fail tally(edit @open.refused, :exponent_out_of_range)
  }

  units = reading.to_scale(@scale) catch misfit {
    match misfit {
      :too_large => fail tally(edit @open.refused, :too_large)
      :too_precise => fail tally(edit @open.refused, :too_precise)
    }
  }

  proof stays_exact(self, reading, units)
  @count = @count.checked_add(1) else fail tally(edit @open.refused, :channel_full)
  @sum += units
  @open.add(units)
  @accepted = proof_only(@accepted + [reading])
  units
}

// Asks the driver for one reading, and records it. If the driver fails, or answers with an exponent
// that's out of range, the call is aborted. The channel stays usable and unchanged, so that isn't
// tallied.
//
// It needs spare memory, and ends the process if there's none. Polls that overlap on one thread may
// be aborted, and a poll has to end on the thread that began it. Asking the driver yourself and
// then calling `record` has none of those limits.
export fn Channel.poll(edit self) -> Int fails Refusal {
  claim Driver.read.calls.size == 1

  // The answer's guard tests the range that the driver is given, so a narrower one would turn good
  // readings away.
  claim before Driver.read(range) { range == old @range }

  claim every Driver.read(_) returned answer {
    if answer.is_too_large(@scale) {
      fails :too_large
    } else if answer.is_too_precise(@scale) {
      fails :too_precise
    } else if old @count == Int.max_value() {
      fails :channel_full
    } else {
      succeeds and answer.is_worth(result, @scale) and @accepted == old @accepted + [answer]
    }
  }

  claim if succeeds { @open.has_gained(old @open, result) }
  claim if fails reason { @has_tallied(old self, reason) }

  // An abort after a write would cost the gateway its handle to the channel, so the driver has to
  // be asked first, and nothing after that may allocate.
  reading = Driver.read(@range)
  @record(reading)
}

// Returns the exact sum of the readings that were accepted in all periods, and how many there are.
export fn Channel.totals(self) -> Totals {
  claim result.scale == @scale and result.count == @restored.count + @accepted.size
  claim @is_exact_sum(result.sum, result.scale)
  claim never allocates

  Totals { sum: @sum, count: @count, scale: @scale }
}

// Returns the open period's statement so far.
export fn Channel.statement(self) -> Statement {
  claim result == @open and result.scale == @scale
  claim never allocates

  @open
}

// Closes the open period, given its number, and returns its statement. The next period opens empty.
// Given the number of the period that was closed last, it returns that statement again and changes
// nothing, so it's safe to retry.
export fn Channel.close_period(edit self, period: Int) -> Statement fails CloseError {
  spec was_open = old @open

  claim if period == was_open.period and period == Int.max_value() {
    fails :final_period
  } else if period == was_open.period {
    succeeds
      and result == was_open
      and @closed == was_open
      and @open == Statement { period: period + 1, scale: @scale }
  } else if period == was_open.period - 1 and period >= 1 {
    succeeds and result == old @closed and result.period == period and identical(self, old self)
  } else {
    fails :wrong_period
  }

  claim if fails { identical(self, old self) }
  claim identical(self, Channel { ..old self, open: @open, closed: @closed })

  // Running out of memory here could cost the gateway its handle to the channel.
  claim never allocates

  if @closed is some(last) and last.period == period { return last }
  if period != @open.period { fail :wrong_period }
  next = period.checked_add(1) else fail :final_period

  statement = replace(edit @open, Statement { period: next, scale: @scale })
  @closed = statement
  statement
}

// Moves the channel to a finer unit, which is a lower scale. The totals and the open period are
// worth what they were, and the closed statement stays as it was. Given the scale that the channel
// already has, it changes nothing.
export fn Channel.refine_scale(edit self, scale: i32) fails ScaleError {
  spec was = old self
  spec exact_sum = was.sum * Int(10).power(was.scale - scale)

  claim if scale > was.scale {
    fails :coarser
  } else if scale < was.scale and not was.range.has_reading_that_fits(scale) {
    fails :nothing_fits
  } else if not has_room(exact_sum, was.count) {
    fails :total_too_large
  } else if was.open.has_too_large(scale) {
    fails :reading_too_large
  } else {
    succeeds and @scale == scale and @sum == exact_sum and @open.restates(was.open, scale)
  }

  claim if scale == was.scale { succeeds and identical(self, was) }
  claim if fails { identical(self, was) }
  claim identical(self, Channel { ..was, scale: @scale, sum: @sum, open: @open })

  // Running out of memory here could cost the gateway its handle to the channel.
  claim never allocates

  if scale > @scale { fail :coarser }
  if scale < @scale and not @range.check_has_reading_that_fits(scale) { fail :nothing_fits }
  sum = finer_sum(@sum, Int(@scale) - scale) else fail :total_too_large
  if not check_has_room(sum, @count) { fail :total_too_large }
  open = @open.refined(scale) else fail :reading_too_large

  proof stays_exact_when_finer(self, scale)
  proof totals.still_adds_up(@sum, @count, @open, @closed, open)
  @scale = scale
  @sum = sum
  @open = open
}
