// Saves a channel as a row of figures, and restores one from them. README.md gives their order.

part of rescale

// Returns bytes for the gateway to store, from which `Channel.restore` makes the same channel.
// There are 228, or sometimes 236 after a change of scale.
export fn Channel.save(self) -> List<u8> {
  claim envelope.is_intact(result)
  claim result.size == if @fits_version_1() { 228 } else { 236 }

  // Every save restores, and only what the proofs keep can differ, so no later call can tell.
  claim Channel.restore(result) returns again
    and identical(self, Channel { ..again, restored: @restored, accepted: @accepted })

  contents = @contents()
  bytes = envelope.seal(contents)
  prove envelope.unseal(bytes) returns unsealed and unsealed == contents
  proof figures_restore(self)
  bytes
}

// Makes a separate channel from a save. Its checksum guards against accidents, and not forgery.
export fn Channel.restore(bytes: [u8]) -> Channel fails RestoreError {
  claim if envelope.unseal(bytes) fails reason { fails reason }
  claim if envelope.unseal(bytes) returns saved {
    if succeeds { result.contents() == saved } else { fails :inconsistent }
  }

  claim if succeeds { result.accepted.is_empty() }

  contents = envelope.unseal(bytes)
  channel_from(contents) else fail :inconsistent
}

// The row has the channel's own figures, then the open period's, and then the closed period's.
const open_start = 6
const period_figure_count = 10
const closed_start = open_start + period_figure_count

// What's saved in place of the last closed period, until there is one.
const no_period = [0; period_figure_count]

fn Channel.contents(self) -> Contents {
  (sum_low, sum_high) = halves_of(@sum)
  own = [Int(@range.lowest), @range.highest, @scale, sum_low, sum_high, @count]
  closed = if @closed is some(last) { figures_of(last) } else { no_period }

  var figures = [0; envelope.figure_count]
  figures[..open_start].copy_from(own)
  figures[open_start..closed_start].copy_from(figures_of(@open))
  figures[closed_start..].copy_from(closed)
  if @closed is some(last) and not @check_fits_version_1() {
    Contents { figures, version: :two(closed_scale: last.scale) }
  } else {
    Contents { figures, version: :one }
  }
}

// Whether the closed periods could all have had the channel's scale, in readings of 64 bits each.
// Version 2 is only used where they couldn't, so a gateway that never changes a scale stores what
// it always has.
spec fn Channel.fits_version_1(self) -> Bool {
  last = @closed else return true
  (rest_sum, rest_count) = (@sum - @open.sum - last.sum, @count - @open.count - last.count)
  last.scale == @open.scale
    and rest_count * Int.min_value() <= rest_sum <= rest_count * Int.max_value()
}

// Works out `fits_version_1` at run time.
fn Channel.check_fits_version_1(self) -> Bool {
  claim result == @fits_version_1()

  last = @closed else return true
  proof statement.sum_is_bounded(@open)
  proof statement.sum_is_bounded(last)
  (known, earlier) = (@open.sum + last.sum, i128(@count) - @open.count - last.count)
  last.scale == @open.scale
    and known + earlier * Int.min_value() <= @sum <= known + earlier * Int.max_value()
}

// Returns none if the figures contradict each other.
fn channel_from(contents: Contents) -> Channel? {
  Contents { figures, version } = contents
  [saved_lowest, saved_highest, saved_scale, sum_low, sum_high, count, ..] = figures
  (lowest, highest) = (try i32.of(saved_lowest), try i32.of(saved_highest))
  (scale, sum) = (try i32.of(saved_scale), joined(sum_low, sum_high))
  open = try statement_from(figures[open_start..closed_start], scale)
  closed = if figures[closed_start..] == no_period {
    none
  } else {
    closed_scale = if version is :two(saved) { try i32.of(saved) } else { scale }
    some(try statement_from(figures[closed_start..], closed_scale))
  }

  if lowest > highest or not check_could_add_up(sum, count, open, closed) { return none }
  if not check_has_room(sum, count) { return none }

  range = ExponentRange { lowest, highest }
  channel = Channel {
    range,
    scale,
    sum,
    count,
    open,
    closed,
    restored: proof_only(Totals { sum, count, scale }),
  }

  // The version has to be the one that `save` would choose. Version 1 can't have more in its
  // earlier periods than their readings allow, and version 2 is never written where version 1 will
  // do.
  if (version is :one) == channel.check_fits_version_1() { channel } else { none }
}

fn figures_of(statement: Statement) -> [Int; period_figure_count] {
  (sum_low, sum_high) = halves_of(statement.sum)
  [
    statement.period,
    sum_low,
    sum_high,
    statement.count,
    statement.lowest else 0,
    statement.highest else 0,
    statement.refused.exponent_out_of_range,
    statement.refused.too_large,
    statement.refused.too_precise,
    statement.refused.channel_full,
  ]
}

// Returns none if a period with no readings has a lowest or a highest.
fn statement_from(figures: [Int], scale: i32) -> Statement? {
  proved require figures.size == period_figure_count

  [
    period,
    sum_low,
    sum_high,
    count,
    lowest,
    highest,
    exponent_out_of_range,
    too_large,
    too_precise,
    channel_full,
  ] = figures else panic("each caller is proved to pass one period's figures")

  if count == 0 and (lowest != 0 or highest != 0) { return none }
  Statement {
    period,
    scale,
    sum: joined(sum_low, sum_high),
    count,
    lowest: if count == 0 { none } else { lowest },
    highest: if count == 0 { none } else { highest },
    refused: Tallies { exponent_out_of_range, too_large, too_precise, channel_full },
  }
}

// The low and the high 64 bits of a sum, in two's complement.
fn halves_of(sum: i128) -> (Int, Int) {
  claim joined(result.0, result.1) == sum

  (Int.wrap(sum), Int(sum >> 64))
}

fn joined(low: Int, high: Int) -> i128 { (i128(high) << 64) + u64.wrap(low) }

proof fn figures_restore(channel: Channel) {
  claim channel_from(channel.contents()) is some(again) and identical(channel, Channel {
    ..again,
    restored: channel.restored,
    accepted: channel.accepted,
  })

  figures = channel.contents().figures
  [_, _, _, sum_low, sum_high, ..] = figures
  prove joined(sum_low, sum_high) == channel.sum
  prove figures[open_start..closed_start] == figures_of(channel.open)
  statement_restores(channel.open)
  prove statement_from(figures[open_start..closed_start], channel.scale) == channel.open
  if channel.closed is some(last) {
    prove figures[closed_start..] == figures_of(last)
    statement_restores(last)
    prove statement_from(figures[closed_start..], last.scale) == last
  }
}

proof fn statement_restores(statement: Statement) {
  require statement.is_possible()

  claim statement_from(figures_of(statement), statement.scale) == statement
}
