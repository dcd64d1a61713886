# Notes

## Open questions
- **How wide is the common scale?** SPEC.md doesn't say. A mantissa and a rescaled value are signed
  64-bit integers, and a total is a signed 128-bit one. Readings may be negative. So at a scale of
  -9, a reading above about 9.2 billion is too large. 128-bit values would take it, but then a total
  could fill up, and refuse a reading that fits the scale.
- **Should totals outlive a restart?** SPEC.md asks for no storage, so they're kept in memory only,
  and a channel always starts from zero. For billing, the gateway has to save what it needs.
- **Should a poll report an out-of-range exponent as `record` does?** It aborts the call instead,
  because the guard that SPEC.md advises treats that as a broken driver. Without the guard, it would
  be refused as `ExponentOutOfRange`, and a gateway could handle both calls alike.
- **Should a refused poll say which reading it left out?** It only gives the reason, so the gateway
  has to log the value in its driver. The alternative is for a refusal to carry the reading.
- **Does the gateway abort on a panic?** If it's built with `panic = "abort"`, a driver's panic ends
  it and loses every total. The library can't prevent that, so it would have to unwind or save them.

## Rules that must always hold
1. A reading whose exponent is outside its channel's declared range is never counted.
2. A reading is never rounded and never overflows. It keeps its exact value, or it's reported.
3. A reading that's reported leaves the totals as they were.
4. A channel's total is the exact sum of the readings that it accepted, and its count is how many.
5. Rescaling to a finer scale and back returns the original value, unless the reading is reported as
   too large for the finer one.
6. A reading that's in range and fits the scale is never turned away while the count has room and
   the calling thread has enough stack.
7. A driver that fails, panics or answers out of range never costs a channel its totals, as long as
   the gateway's process lives.

## Other rules
- A reading with more than one fault is refused for the first of these: its exponent, then its size
  or precision, then a full channel. So a zero with an out-of-range exponent is refused.
- Zero fits every scale, and counts as a reading.
- A channel's scale may lie outside its exponent range. Neither can be changed later.
- A channel doesn't count its refusals. Each is reported once, to the call that made it.
