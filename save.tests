// The figures below are written out by README.md's layout. A period's are its number, the low and
// high halves of its sum, its count, its lowest, its highest and its four tallies.
const most = Int.max_value()
const least = Int.min_value()
const zeros: List<Int> = [0, 0, 0, 0, 0, 0, 0, 0, 0, 0]

// A save with the range -4 to 0 and the scale -3. `totals` is the halves of the sum, and the count.
fn save_of(totals: [Int], open: [Int], closed: [Int]) -> List<u8> {
  var figures = [0; 26]
  figures.copy_from([-4, 0, -3] + totals + open + closed)
  envelope.seal(Contents { figures })
}

// Period 3 holds 5, 5 and 20, period 2 held -7, and period 1 held one reading of 100.
fn third_period() -> List<u8> {
  save_of([123, 0, 5], [3, 30, 0, 3, 5, 20, 1, 2, 3, 4], [2, -7, -1, 1, -7, -7, 5, 6, 7, 8])
}

fn with_figure(bytes: [u8], at: Int, figure: Int) -> List<u8> {
  var contents = envelope.unseal(bytes)
  contents.figures[at] = figure
  envelope.seal(contents)
}

// The same figures as a save of version 2.
fn with_closed_scale(bytes: [u8], scale: Int) -> List<u8> {
  envelope.seal(Contents { ..envelope.unseal(bytes), version: :two(scale) })
}

fn expect_restores(bytes: [u8]) { expect Channel.restore(bytes).save() == bytes }

test "a new channel saves zeros for its last closed period" {
  expect Channel.new(ExponentRange { lowest: -4, highest: 0 }, -3).save()
    == save_of([0, 0, 0], [1, 0, 0, 0, 0, 0, 0, 0, 0, 0], zeros)
}

test "a range and a scale restore up to the ends of i32, and no further" {
  (lowest, highest) = (i32.min_value(), i32.max_value())
  bytes = Channel.new(ExponentRange { lowest, highest }, each(lowest, highest)).save()
  expect_restores(bytes)
  expect Channel.restore(
    with_figure(bytes, each(0..3), each(Int(lowest) - 1, Int(highest) + 1))
  ) fails :inconsistent
}

test "a negative count, tally or period number is inconsistent" {
  expect_restores(third_period())
  at = each(5, 6, 9, 12, 13, 14, 15, 16, 19, 22, 23, 24, 25)
  expect Channel.restore(with_figure(third_period(), at, each(-1, least))) fails :inconsistent
}

test "the closed period is the one before the open one, and only period 1 has none" {
  empty = zeros[1..]
  expect_restores(save_of([0, 0, 0], [most] + empty, [most - 1] + empty))
  (open, closed) = each((0, 0), (2, 0), (1, 1), (3, 1), (2, 3), (0, -1), (least, most))
  expect Channel.restore(save_of([0, 0, 0], [open] + empty, [closed] + empty)) fails :inconsistent
}

test "a period that doesn't exist has no figures" {
  bytes = save_of([0, 0, 0], [1] + zeros[1..], zeros)
  expect Channel.restore(with_figure(bytes, each(17..26), 1)) fails :inconsistent
}

// Every list of `count` readings from 0 to 2.
fn small_runs(count: Int) -> List<List<Int>> {
  var runs: List<List<Int>> = [[]]
  for _ in 0..count {
    runs = runs.flat_map(run => [run + [0], run + [1], run + [2]])
  }

  runs
}

test "a period restores exactly when some readings would give its figures" {
  (count, lowest, highest) = (each(0..4), each(0..3), each(0..3))
  for sum in 0..8 {
    bytes = save_of([sum, 0, count], [1, sum, 0, count, lowest, highest, 0, 0, 0, 0], zeros)
    figures = (sum, lowest, highest)
    if small_runs(count).any(run => (run.sum(), run.min() else 0, run.max() else 0) == figures) {
      expect_restores(bytes)
    } else {
      expect Channel.restore(bytes) fails :inconsistent
    }
  }
}

test "the totals are those of the periods, while the save has them all" {
  first: List<Int> = [1, 7, 0, 1, 7, 7, 0, 0, 0, 0]
  bytes = each(
    save_of([7, 0, 1], first, zeros),
    save_of([12, 0, 2], [2, 5, 0, 1, 5, 5, 0, 0, 0, 0], first),
  )

  expect_restores(bytes)
  at = each(3..6)
  wrong = envelope.unseal(bytes).figures[at] + each(-1, 1)
  expect Channel.restore(with_figure(bytes, at, wrong)) fails :inconsistent
}

test "earlier periods can hold as much as their count allows, and no more" {
  (open, closed) = ([3] + zeros[1..], [2] + zeros[1..])
  expect_restores(save_of([most, 0, 1], open, closed))
  expect_restores(save_of([least, -1, 1], open, closed))

  // These sums are 2^63, -2^63 - 1, 1 in no readings, and the ends of i128.
  totals = each([least, 0, 1], [most, -1, 1], [1, 0, 0], [-1, most, most], [0, least, most])
  expect Channel.restore(save_of(totals, open, closed)) fails :inconsistent
}

test "two periods can't hold more readings than a channel can count" {
  full: List<Int> = [0, 0, most, 0, 0, 0, 0, 0, 0]
  expect Channel.restore(
    save_of([0, 0, each(most, -2)], [3] + full, [2] + full)
  ) fails :inconsistent
}

// Period 2 holds 5, and period 1 held 7 in a unit that's 100 times as large.
fn second_period() -> List<u8> {
  bytes = save_of([705, 0, 2], [2, 5, 0, 1, 5, 5, 0, 0, 0, 0], [1, 7, 0, 1, 7, 7, 0, 0, 0, 0])
  with_closed_scale(bytes, -1)
}

test "a closed period is restored at its own scale, and has to add up at it" {
  expect_restores(second_period())
  var channel = Channel.restore(second_period())
  expect channel.close_period(1)
    == Statement { period: 1, scale: -1, sum: 7, count: 1, lowest: 7, highest: 7 }

  sum = each(12, 695, 704, 706, 715)
  expect Channel.restore(with_figure(second_period(), 3, sum)) fails :inconsistent
  scale = each(-3, -2, 0, 40, Int(i32.max_value()))
  expect Channel.restore(with_closed_scale(second_period(), scale)) fails :inconsistent
}

test "a closed period's scale is an i32, and no finer than its channel's" {
  expect_restores(with_closed_scale(third_period(), each(-2, Int(i32.max_value()))))
  scale = each(-4, Int(i32.max_value()) + 1, (1 << 32) - 2, least)
  expect Channel.restore(with_closed_scale(third_period(), scale)) fails :inconsistent
}

test "version 2 is only for a channel that version 1 can't hold" {
  expect Channel.restore(with_closed_scale(third_period(), -3)) fails :inconsistent
  new = save_of([0, 0, 0], [1] + zeros[1..], zeros)
  expect Channel.restore(with_closed_scale(new, each(-3, 0))) fails :inconsistent
}

test "in version 2, earlier periods can hold any sum that leaves room to fill the count" {
  // A channel with one reading can count 2^63 - 2 more.
  left = i128(most - 1)
  (sum, step) = each((i128.max_value() - left * most, 1), (i128.min_value() - left * least, -1))
  expect_restores(after_one_early_reading(sum))
  expect Channel.restore(after_one_early_reading(sum + step)) fails :inconsistent
}

fn after_one_early_reading(sum: i128) -> List<u8> {
  (low, high) = halves_of(sum)
  with_closed_scale(save_of([low, high, 1], [3] + zeros[1..], [2] + zeros[1..]), -3)
}

type Position = Int where 0 <= it < 26

test "altered figures are refused, or give a channel that works" (changes: List<(Position, Int)>) {
  var bytes = each(third_period(), with_closed_scale(third_period(), -1), second_period())
  for (at, figure) in changes {
    altered = with_figure(bytes, at, figure)
    var channel = Channel.restore(altered) catch :inconsistent { continue }
    expect channel.save() == altered

    bytes = altered
    scale = channel.totals().scale
    for mantissa in [most, least] {
      _ = channel.record(Reading { mantissa, exponent: scale }) catch _ {}
    }

    _ = channel.close_period(channel.statement().period)
    expect_restores(channel.save())

    if i32.of(Int(scale) - 1) is some(finer) {
      channel.refine_scale(finer) catch :nothing_fits | :total_too_large {}
    }

    expect_restores(channel.save())
  }
}
