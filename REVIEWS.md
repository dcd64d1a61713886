# Reviews

## 2027-01-07, at ff51217
One bug was found. Everything was tried from Rust, against a release of the crate.

### Bug: a poll ends the gateway when there's no spare memory
**Input.**
1. Make a channel with the range -4 to 0 and the scale -3, and record 1234e-3.
2. Use up the heap. Here the process set its own `RLIMIT_AS` to 64 MiB. Then, for each size from
   1024 bytes down to 1, it leaked `Vec::try_reserve_exact(size)` until that failed.
3. Poll, with a driver that returns 12e-1 and allocates nothing.

**The right answer** is 1200, with totals of 2434 in 2 readings. Rule 12 in NOTES.md says that
recording and polling need no spare memory, and the ticket for billing periods asked for that too.

**What it did.** It printed `memory allocation of 6 bytes failed`, and the process died of SIGABRT.
So every channel lost its readings since its last save. `record`, `refine_scale` and `close_period`
all worked on the same exhausted heap.

It's the same in debug and release builds of the caller, after 1,000 good polls, and at 25db7b5,
before the last ticket. With memory to spare, a good poll calls `malloc` once, for 208 bytes, or
five times if it's the first call on its thread. The test `a_poll_needs_no_spare_memory` still
passes, under `stet::Limits::memory(1)`.

### For the owner to decide
These are documented, and aren't counted as bugs, but each could hurt a user.
- **Should a scale that no reading can fit be refused?** On an empty channel with the range -6 to 6
  and the scale -3, a mistyped `refine_scale(-60)` succeeds. Every reading in range but zero is then
  too large, and -6 is refused as coarser. Once that's saved, the only cure is a new channel.
- **Is a change of scale allowed to rule out going back to the older library?** Close a period,
  change the scale and save. The library at 25db7b5 refuses those 236 bytes as `UnknownVersion`,
  and README.md rightly says not to fall back on an older save.
- **Is version 2's check of the running sum enough?** Record 1e0, close, record 2e0, close, go from
  -3 to -6, and save. With the sum altered from 3000000 to 10^30 and the checksum mended, it
  restores and reports 10^30 in 2 readings. Accidental damage is still caught by the checksum.
- **Should a large reading hold up a change of scale?** This is the open question in NOTES.md. After
  10000000e6 at -3, going to -6 is refused until that period is closed. Then it succeeds, and the
  same reading is too large from then on.

Two more were settled by an earlier ticket: a poll that's answered out of range is in no tally, and
a crash loses the readings since the last save.

### What else was tried, with no bug found
- 3.9 million calls agreed with a model in big integers, written from README.md, that also wrote and
  judged saves byte for byte. They mixed every call, with values at the ends of `i32`, `i64` and
  `i128`, full channels, the final period, bad drivers, and saves that were cut, doubled or altered.
- With no change of scale, 102,000 calls gave the same answers and saves as at 25db7b5, and all
  15,141 of that library's saves restored.
- Drivers that were slow, or that called the library on another channel and then failed, panicked or
  passed its error on, cost neither channel anything. Nor did `stet::Limits` on memory or depth.
- With 2 to 160 KiB of stack left, a poll needed 120 KiB, so README.md's 128 is enough. Below about
  17 KiB, a call may overflow the stack and end the process, in place of returning `TooDeep`.
- Eight threads on one channel, 300,000 channels, a million of each call, and restoring 1 GiB of
  zeros showed no wrong total, leak or slow call. The demo prints what its test expects.
