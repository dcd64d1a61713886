# Notes

## Open questions
- **Should a finer scale that's still far above the range be refused?** The ticket only counts
  scales 19 or more below the lowest exponent. But nothing but zero fits one that's 19 or more above
  the highest either, as on going from 60 to 30 with the range -6 to 6. Accepting that would break
  rule 15, so it's refused too, and the reason is called `NothingFits` and not "too fine".
- **Is an async poll wanted?** With an async `Driver`, polls could overlap on one thread. But every
  gateway's driver and every poll would have to be rewritten, and a poll would still need spare
  memory. Asking the driver and then recording is a smaller change for a gateway, so `poll` keeps
  its form, and rule 6 gives its limits.

## Rules that must always hold
1. A reading whose exponent is outside its channel's declared range is never counted.
2. A reading is never rounded and never overflows. It keeps its exact value, or it's reported.
3. A reading that's refused adds one to its reason's tally in the open period, up to 2^63 - 1, and
   changes nothing else. An aborted poll changes nothing at all.
4. A channel's total is the exact sum of the readings that it accepted, and its count is how many.
   For a restored channel, that includes the ones in its save.
5. Rescaling to a finer scale and back returns the original value, unless the reading is reported as
   too large for the finer one.
6. A reading that's in range and fits the scale is never turned away while the count has room and
   the calling thread has enough stack. A poll also needs spare memory, has to end on the thread
   that began it, and may be aborted if it overlaps another there.
7. A driver that fails, panics or answers out of range never costs a channel its totals, as long as
   the gateway's process lives.
8. Every accepted reading is billed in exactly one period: the sums and counts of all closed periods
   and the open one add up to the running totals, with each sum taken at its own scale. A closed
   statement never changes, so it keeps the scale that it was closed at.
9. Every save restores, to a channel that answers all later calls exactly as the saved one would
   have.
10. No bytes can make restoring crash, or give a channel that later overflows.
11. A save that's cut short, added to, or changed in one byte is refused as damaged.
12. Recording, closing, changing the scale, reading the figures, rescaling a reading and printing
    the reason for a refusal need no spare memory, given enough stack. A poll does need some, so the
    demo asks the driver and then records.
13. A change of scale never alters a count, a tally, the open period's number or what any figure is
    worth. One that's refused changes nothing.
14. After a change of scale, each reading is judged and rescaled just as if the channel had been
    made with the new scale.
15. After a change to a finer scale, some reading in range other than zero fits the channel.

## Other rules
- A reading with more than one fault is refused, and tallied, for the first of these: its exponent,
  then its size or precision, then a full channel. So a zero with an out-of-range exponent is
  refused.
- Zero fits every scale, and counts as a reading.
- A channel's scale may lie outside its exponent range. The range can't be changed later, and the
  scale can only be made finer.
- Restoring doesn't ask whether the range and the scales could have produced a value or a tally, or
  whether a channel with a tally for being full is full.
