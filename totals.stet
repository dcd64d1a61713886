// A channel's running totals, and the rules that tie them to its periods and keep them in range.

import ./statement { Statement, finer_sum }

// What a channel has accepted so far: `count` readings, worth `sum` × 10^`scale` in all.
pub data Totals { sum: i128, count: Int, scale: i32 }

// The sum in units of 10^`finer`.
pub spec fn Totals.sum_at(self, finer: Int) -> Int { @sum * Int(10).power(@scale - finer) }

// Whether a running sum stays in an i128, whatever readings fill the rest of its count.
pub spec fn has_room(sum: Int, count: Int) -> Bool {
  left = Int.max_value() - count
  i128.min_value() <= sum + left * Int.min_value()
    and sum + left * Int.max_value() <= i128.max_value()
}

// Works out `has_room` at run time.
pub fn check_has_room(sum: i128, count: Int) -> Bool {
  proved require count >= 0

  claim result == has_room(sum, count)

  left = i128(Int.max_value() - count)
  i128.min_value() - left * Int.min_value() <= sum <= i128.max_value() - left * Int.max_value()
}

// Whether a channel's running totals can be the sum of all its periods, given the open one and the
// one that was closed last.
pub spec fn could_add_up(sum: Int, count: Int, open: Statement, closed: Statement?) -> Bool {
  open.is_possible() and match closed {
    none => open.period == 1 and sum == open.sum and count == open.count
    some(last) => {
      // The periods before those two have to hold the rest, at scales that aren't kept.
      rest_count = count - open.count - last.count
      last.is_possible()
        and (last.period == open.period - 1 and last.scale >= open.scale)
        and (if last.period == 1 { rest_count == 0 } else { rest_count >= 0 })
        and (rest_count > 0 or sum == open.sum + last.sum * Int(10).power(last.scale - open.scale))
    }
  }
}

// Works out `could_add_up` at run time, for figures that may be anything. Each step bounds the next
// one's arithmetic.
pub fn check_could_add_up(sum: i128, count: Int, open: Statement, closed: Statement?) -> Bool {
  claim result == could_add_up(sum, count, open, closed)

  if not open.check_is_possible() { return false }
  last = closed else return open.period == 1 and sum == open.sum and count == open.count
  if not last.check_is_possible() or last.period != open.period - 1 or last.scale < open.scale {
    return false
  }

  earlier = i128(count) - open.count - last.count
  if earlier != 0 { return earlier > 0 and last.period > 1 }
  if last.scale == open.scale { return sum == open.sum + last.sum }

  // The closed period's share may be beyond an i128, but a tenth of it isn't.
  tenth = finer_sum(last.sum, Int(last.scale) - open.scale - 1) else return false
  sum.floor_mod(10) == open.sum.floor_mod(10)
    and sum.floor_div(10) - open.sum.floor_div(10) == tenth
}

// Figures that add up still do when the totals and the open period move to a finer unit.
pub proof fn still_adds_up(
  sum: Int,
  count: Int,
  open: Statement,
  closed: Statement?,
  finer: Statement,
) {
  require could_add_up(sum, count, open, closed)
  require finer.scale <= open.scale, finer.restates(open, finer.scale), finer.is_possible()

  claim could_add_up(sum * Int(10).power(open.scale - finer.scale), count, finer, closed)

  if closed is some(last) {
    power_of_sum(10, last.scale - open.scale, open.scale - finer.scale)
  }
}
