# Notes

## Rules that must always hold
1. A reading whose exponent is outside its channel's declared range is never counted.
2. A reading is never rounded and never overflows. It keeps its exact value, or it's reported.
   Rescaling to a finer scale and back returns the original value, unless the reading is reported as
   too large for the finer one.
3. A reading that's in range and fits the scale is never turned away while the count has room and
   the calling thread has enough stack. A poll also needs spare memory, has to end on the thread
   that began it, and may be aborted if it overlaps another there.
4. A reading that's refused adds one to its reason's tally in the open period, up to 2^63 - 1, and
   changes nothing else. An aborted poll changes nothing at all. A driver that fails, panics or
   answers out of range never costs a channel its totals, as long as the gateway's process lives.
5. A channel's total is the exact sum of the readings that it accepted, and its count is how many,
   including those in the save that it was restored from. Each of them is billed in exactly one
   period, so the closed periods and the open one add up to the running totals, with each sum taken
   at its own scale. A closed statement never changes, so it keeps the scale that it was closed at.
6. Every save restores, to a channel that answers all later calls exactly as the saved one would
   have. A save that's cut short, added to, or changed in one byte is refused as damaged. No bytes
   can make restoring crash, or give a channel that later overflows.
7. A change of scale never alters a count, a tally, the open period's number or what any figure is
   worth, and one that's refused changes nothing. After a change, some reading in range other than
   zero fits the channel, and each reading is judged and rescaled just as if the channel had been
   made with the new scale.
8. Recording, closing, changing the scale, reading the figures, rescaling a reading and printing the
   reason for a refusal need no spare memory, given enough stack.

## Other rules
- A reading with more than one fault is refused, and tallied, for the first of these: its exponent,
  then its size or precision, then a full channel. So a zero with an out-of-range exponent is
  refused.
- Zero fits every scale, and counts as a reading.
- A channel's scale may lie outside its exponent range.
- Restoring doesn't ask whether the range and the scales could have produced a value or a tally, or
  whether a channel with a tally for being full is full.
