# Reviews

## 2027-01-07, at ff51217
One bug was found. Everything was tried from Rust, against a release of the crate.

### Bug: a poll ends the gateway when there's no spare memory
**Input.**
1. Make a channel with the range -4 to 0 and the scale -3, and record 1234e-3.
2. Use up the heap. Here the process set its own `RLIMIT_AS` to 64 MiB. Then, for each size from
   1024 bytes down to 1, it leaked `Vec::try_reserve_exact(size)` until that failed.
3. Poll, with a driver that returns 12e-1 and allocates nothing.

**The right answer** is 1200, with totals of 2434 in 2 readings. Rule 12 in NOTES.md says that
recording and polling need no spare memory, and the ticket for billing periods asked for that too.

**What it did.** It printed `memory allocation of 6 bytes failed`, and the process died of SIGABRT.
So every channel lost its readings since its last save. `record`, `refine_scale` and `close_period`
all worked on the same exhausted heap.

It's the same in debug and release builds of the caller, after 1,000 good polls, and at 25db7b5,
before the last ticket. With memory to spare, a good poll calls `malloc` once, for 208 bytes, or
five times if it's the first call on its thread. The test `a_poll_needs_no_spare_memory` still
passes, under `stet::Limits::memory(1)`.

### For the owner to decide
These are documented, and aren't counted as bugs, but each could hurt a user.
- **Should a scale that no reading can fit be refused?** On an empty channel with the range -6 to 6
  and the scale -3, a mistyped `refine_scale(-60)` succeeds. Every reading in range but zero is then
  too large, and -6 is refused as coarser. Once that's saved, the only cure is a new channel.
- **Is a change of scale allowed to rule out going back to the older library?** Close a period,
  change the scale and save. The library at 25db7b5 refuses those 236 bytes as `UnknownVersion`,
  and README.md rightly says not to fall back on an older save.
- **Is version 2's check of the running sum enough?** Record 1e0, close, record 2e0, close, go from
  -3 to -6, and save. With the sum altered from 3000000 to 10^30 and the checksum mended, it
  restores and reports 10^30 in 2 readings. Accidental damage is still caught by the checksum.
- **Should a large reading hold up a change of scale?** This is the open question in NOTES.md. After
  10000000e6 at -3, going to -6 is refused until that period is closed. Then it succeeds, and the
  same reading is too large from then on.

Two more were settled by an earlier ticket: a poll that's answered out of range is in no tally, and
a crash loses the readings since the last save.

### What else was tried, with no bug found
- 3.9 million calls agreed with a model in big integers, written from README.md, that also wrote and
  judged saves byte for byte. They mixed every call, with values at the ends of `i32`, `i64` and
  `i128`, full channels, the final period, bad drivers, and saves that were cut, doubled or altered.
- With no change of scale, 102,000 calls gave the same answers and saves as at 25db7b5, and all
  15,141 of that library's saves restored.
- Drivers that were slow, or that called the library on another channel and then failed, panicked or
  passed its error on, cost neither channel anything. Nor did `stet::Limits` on memory or depth.
- With 2 to 160 KiB of stack left, a poll needed 120 KiB, so README.md's 128 is enough. Below about
  17 KiB, a call may overflow the stack and end the process, in place of returning `TooDeep`.
- Eight threads on one channel, 300,000 channels, a million of each call, and restoring 1 GiB of
  zeros showed no wrong total, leak or slow call. The demo prints what its test expects.

## 2027-01-07, at 7b9c592
This second review looked at how and where a gateway makes its calls, and found one more bug. It
only affects a gateway that uses stackful coroutines. The first review's bug hasn't been fixed.

### Bug: polls that overlap on one thread throw good readings away
**Input.**
1. On one thread, start two coroutines, A and B, each with a 1 MiB stack. These were made with
   `makecontext` and `swapcontext`.
2. In each, make a channel with the range -4 to 0 and the scale -3, record 1234e-3, and poll. The
   driver yields once, as if waiting for its sensor, and then returns 12e-1.
3. Run A until it yields, and then B. Then resume A, and then B.

**The right answer** is 1200 from each poll, with totals of 2434 in 2 readings. By rule 6 in
NOTES.md, a reading that's in range and fits is never turned away while there's room and enough
stack. README.md only names a driver's error and an out-of-range answer as reasons for `Aborted`.

**What it did.** Both polls came back as `Aborted`, with the reason "A callback came back out of
turn, as greenlets do". Each channel still had 1234 in 1 reading, and no tally. When the two took
turns for 1,000 polls each, all 2,000 were aborted. The error has no `cause`, just like an
out-of-range answer's. So a gateway that reports it and carries on, as README.md advises, bills none
of those readings.

It's the same in debug and release builds of the caller. The channels stay usable. Both polls
succeed if B is resumed before A, and reading the sensor first and then calling `record` counted all
2,000.

### For the owner to decide
These aren't counted as bugs, but each could hurt a user.
- **Should README.md say that a poll has to end on the thread that began it?** If a coroutine yields
  in its driver and is resumed on another thread, the process dies of SIGSEGV inside the library.
  Moving a stack like that is unsafe in any Rust code, but the same move before a `record` worked.
- **Does rule 12 cover reporting a refusal?** With the heap used up as in the first review,
  recording 12345e-4 is refused as it should be. Printing that refusal with `{why}`, as the demo
  does, then kills the process with SIGABRT, though `{why:?}` works. So does dropping a channel, on
  a thread that has only recorded and closed.
- **Should a channel's range be able to grow?** NOTES.md says that it can't. Take a channel with the
  range -4 to 0 to the scale -6, and switch its sensor to a finer setting. 7e-6 fits the new unit,
  but is out of range for good, and in no tally if it's polled. The only cure is a new channel,
  whose periods start from 1 again. No call returns a restored channel's range, to compare with
  settings.
- **Should a save say whose it is?** Two channels with the same figures save the same bytes. So if a
  gateway mixes up its files, each restores without a warning, and is billed under the wrong name.
- **Is the gateway a 64-bit machine?** SPEC.md calls it embedded, and README.md says to add
  `--target`. `armv7-unknown-linux-gnueabihf` is refused, and no 32-bit processor is among the
  targets on offer.

### What else was tried, with no bug found
- The demo's own `bill`, `store` and `restart` ran in a process that was killed at random about
  1,600 times, with failing stores and sends, and changes of scale. All 21,876 periods were sent,
  the 1,078 repeats had the same count, sum and scale, and the bills added up to the running totals.
- Drivers that hung, waited for another thread's calls, or shared a lock with other channels' calls
  held up no other channel. Errors that panic when printed, have a loop of sources, or are
  themselves a `Refusal` left the channel as it was.
- The calls worked after a `fork` among busy threads, in a panic hook, while unwinding, as a thread
  or the process ended, and with no file descriptors left. So did `record` in a signal handler.
- On a used-up heap, `record` accepted and refused rightly, even as a thread's first call. Bad
  drivers never closed or changed a channel, with 41 to 256 KiB of stack left.
- A million of each kind of aborted poll and 100,000 short-lived threads leaked nothing. Valgrind
  found nothing in a short run of every call.
- README.md's commands work in a fresh clone, and its example runs. A caller also works when linked
  statically, or built with LTO and `panic = "abort"`. Only x86-64 with glibc could be built here.
