# rescale

This library keeps exact totals of sensor readings, for a gateway that bills by them. It's written
in Stet, and the gateway calls it from Rust.

A sensor's driver reports each reading as a mantissa and a decimal exponent, and the exponent
varies, so one sensor may say 1234e-3 and then 12e-1. You give each sensor a *channel*, which
converts its readings to one unit and adds them up. A channel's *scale* is that unit's exponent, so
a scale of -3 counts in thousandths. A reading that doesn't fit the unit is reported, and is never
rounded. A channel also divides its readings into billing periods, can move to a finer unit, and can
be saved and restored.

It's proved that a total is the exact sum of the accepted readings, that each of those is in exactly
one period, that nothing overflows and that every save restores. The passing of values to and from
Rust is only tested, and so is the order in which to bill. [What's proved](#whats-proved) and
[What's only tested](#whats-only-tested) have the full lists.

## Build and run
These commands build the crate, and then run the demo gateway in hosts/rust:

```sh
stet release rescale.stet --lib rust -o dist/rust
cargo run --manifest-path hosts/rust/Cargo.toml
```

To use it in your own program, add `stet_rescale = { path = "dist/rust" }` to its dependencies, with
the path from your Cargo.toml. The crate needs Rust's standard library, and is for the machine that
built it unless you add `--target`. No 32-bit processor is on offer as a target.

## Record, bill and restart
This program records three readings, bills the first period, and then restarts from its save.

```rust
use std::error::Error;
use std::fs::{self, File};
use std::io::Write;
use std::path::Path;
use stet_rescale::{stet, Channel, ExponentRange, Reading, Refusal};

fn main() -> Result<(), Box<dyn Error>> {
    // A real gateway keeps its saves in a folder that outlives it.
    let folder = std::env::temp_dir().join(format!("rescale-example-{}", std::process::id()));
    fs::create_dir(&folder)?;

    // The driver may report exponents from -4 to 0, and the totals are in thousandths.
    let mut volts = Channel::new(&ExponentRange { lowest: -4, highest: 0 }, -3)?;
    assert_eq!(volts.record(&Reading { mantissa: 1234, exponent: -3 })?, 1234);
    assert_eq!(volts.record(&Reading { mantissa: 12, exponent: -1 })?, 1200);

    // 1.2345 isn't a whole number of thousandths, so it's reported and left out.
    let refused = volts.record(&Reading { mantissa: 12345, exponent: -4 });
    assert!(matches!(refused, Err(stet::Error::Failed(Refusal::TooPrecise))));

    bill(&mut volts, 1, &folder)?;

    // After a restart, the last closed period is billed again, since it may not have been sent.
    let mut volts = Channel::restore(&fs::read(folder.join("volts"))?)?;
    let open = volts.statement()?.period;
    if open > 1 {
        bill(&mut volts, open - 1, &folder)?;
    }

    let totals = volts.totals()?;
    assert_eq!((totals.sum, totals.count, totals.scale), (2434, 2, -3));
    Ok(fs::remove_dir_all(&folder)?)
}

/// Closes the period, saves the channel and sends the statement, in that order.
fn bill(volts: &mut Channel, period: i64, folder: &Path) -> Result<(), Box<dyn Error>> {
    let statement = volts.close_period(period)?;

    // This replaces the earlier save in one step, and would survive a power cut.
    let mut draft = File::create(folder.join("volts.new"))?;
    draft.write_all(&volts.save()?)?;
    draft.sync_all()?;
    fs::rename(folder.join("volts.new"), folder.join("volts"))?;
    File::open(folder)?.sync_all()?;

    // A real gateway sends the statement here, and waits until it's acknowledged.
    println!("period {period}: {}e{}", statement.sum, statement.scale);
    Ok(())
}
```

It prints `period 1: 2434e-3` twice, once before the restart and once after it. **Readings since the
last save are lost in a crash,** so save as often as you need to, and not only when you bill.

### Billing safely across a crash
Bill period n in this order, as `bill` above does:
1. **Close** period n.
2. **Save,** and store the bytes durably, replacing the earlier save in one step. If you sent first,
   a crash could reopen period n, and it would close later with other figures.
3. **Send** the statement, and wait until it's acknowledged.

If a step fails, start again from 1 with the same n. Don't close n + 1 until step 3 has succeeded,
because a channel only keeps its last closed statement.

After a restart, restore the latest save. If its open period is above 1, bill the period before it
again, since that may not have been sent. So the receiver may get a statement twice, with the same
figures, and should ignore a number that it already has for that channel.

Bill from only one copy of a channel, and never let an older save replace a newer one. If a save is
refused, don't fall back on an older one or a new channel, which would use the same numbers again.

## The calls
From here on, this page is for reference. A mantissa and a rescaled value are `i64`, an exponent and
a scale are `i32`, and a sum is `i128`.

| Call | What it does |
|-|-|
| `Channel::new(&range, scale)` | Starts an empty channel that counts in units of 10^`scale`. |
| `channel.record(&reading)` | Adds a reading to the totals, and returns it in the channel's units. |
| `channel.poll(&driver)` | Asks your `Driver` for one reading, and records it. Read [Polling](#polling) first. |
| `channel.totals()` | Returns the sum and the count over all periods, and the scale. |
| `channel.statement()` | Returns the open period's statement so far. |
| `channel.close_period(number)` | Closes the open period, and returns its statement. |
| `channel.refine_scale(scale)` | Moves the channel to a finer unit. |
| `channel.save()` | Returns 228 bytes for you to store, or sometimes 236 after a change of scale. |
| `Channel::restore(&bytes)` | Makes a separate channel from a save. |
| `reading.to_scale(scale)` | Rescales one reading with no channel, or fails with a `Misfit`. |

A channel leaves a reading out for one of four reasons.

| `Refusal` | When |
|-|-|
| `ExponentOutOfRange` | The exponent is outside the channel's range, which includes both ends. |
| `TooLarge` | The rescaled value doesn't fit an `i64`. |
| `TooPrecise` | The reading has nonzero digits below the channel's unit. |
| `ChannelFull` | The channel has already counted 2^63 - 1 readings. |

A `Refusal`, like each of the other reasons below, prints as its name, such as `TooPrecise`. For a
sentence, call its `text()`, which needs spare memory.

Rust's `==` and `<` compare a `Reading` or a `Totals` field by field, so 12e-1 differs from 1200e-3,
and 2e0 sorts below 1234e-3. To compare by value, bring both to one scale first.

## Billing periods
A channel always has one open period, numbered from 1. Its `Statement` has its `period` and `scale`,
the `sum` and `count` of the readings accepted in it, and the `lowest` and `highest` of them in the
channel's units, which are `None` if there were none. `refused` has a tally for each `Refusal`. A
refused reading adds one to its tally, which stops at 2^63 - 1.

| `close_period` is given | What it does |
|-|-|
| The open period's number | Returns its statement, and opens the next period, empty. Period 2^63 - 1 is refused as `CloseError::FinalPeriod`. |
| The number that was closed last | Returns the same statement again, and changes nothing. |
| Any other number | Refuses it as `CloseError::WrongPeriod`, and changes nothing. |

Closing doesn't alter the running totals, or make room in a full channel.

## Moving to a finer unit
If too many readings are refused as too precise, call `refine_scale` with a lower scale, in any
period and as often as you like. The running totals and the open period's sum, lowest and highest
are then given in the new unit, and are worth what they were. Later readings are judged as if the
channel had been made with that scale. The range, the counts, the tallies and the period's number
stay as they are, so readings that were refused earlier stay left out.

Asking for the channel's own scale succeeds and changes nothing, so you can apply your settings at
every start. A change that's refused changes nothing.

| `ScaleError` | When, in this order |
|-|-|
| `Coarser` | The scale is a higher number than the channel's. |
| `NothingFits` | No reading in the range but zero could fit the new scale. That's a scale 19 or more below the lowest exponent, or 19 or more above the highest. |
| `TotalTooLarge` | In the new unit, the running sum could pass an `i128` before the channel is full. That takes a sum of more than 2^126 units, or about 8.5e37, either side of zero. |
| `ReadingTooLarge` | The open period's lowest or highest wouldn't fit an `i64` in the new unit. Try again just after you've closed that period. |

- **There's no way back,** and each place finer makes the largest reading that fits ten times
  smaller. At -18, 10e0 is already too large.
- **A closed statement keeps the scale that it was closed at,** even if you ask for it again. So
  read each statement's `scale`, and bring sums to one scale before you add or compare them.
- **Save after a change,** or a crash undoes it. That save may be 236 bytes, which a library from
  before this call refuses as `UnknownVersion`.

## Saving and restoring
A save has the range, the scale, the running totals, the open period and the last closed statement.
**Its checksum guards against accidents and not forgery,** since anyone who can alter a save can
mend its checksum.

| `RestoreError` | When, in this order |
|-|-|
| `Damaged` | The length or the checksum is wrong. |
| `UnknownVersion` | The version isn't 1 or 2. |
| `Inconsistent` | The figures contradict each other, as listed below. |

### The layout of a save
Numbers are little-endian on every machine, and all but the checksum are in two's complement.

| Offset | Type | What |
|-|-|-|
| 0 | `i64` | The format version, 1 or 2 |
| 8 | `i64` | The length of the whole save, 228 in version 1 and 236 in version 2 |
| 16, 24 | `i64` | The range's lowest and highest exponents |
| 32 | `i64` | The scale |
| 40 | `i128` | The running sum |
| 56 | `i64` | The running count |
| 64 | 80 bytes | The open period |
| 144 | 80 bytes | The period that was closed last, or zeros while period 1 is open |
| 224 | `i64` | In version 2 only, the scale of the period that was closed last |
| 224 in version 1, or 232 | `u32` | The CRC-32 of all the bytes before it, as in zlib and gzip |

| Offset in a period | Type | What |
|-|-|-|
| 0 | `i64` | Its number |
| 8 | `i128` | Its sum |
| 24 | `i64` | Its count |
| 32, 40 | `i64` | Its lowest and its highest, or zeros if its count is 0 |
| 48, 56, 64, 72 | `i64` | Its tallies: out of range, too large, too precise and full |

A save is version 1 wherever that will do, as it always does if the scale has never changed. It's
version 2 if the closed period has a coarser scale than the channel, or if the periods before that
one hold more than readings that each fit an `i64` could at the channel's scale.

Any later version will also begin with its version and its length, and end with the checksum, so it
will be refused as unknown and not as damaged, whatever its length. A save is inconsistent if:
- The range is backward, an exponent or a scale doesn't fit an `i32`, or what should be zero isn't.
- A count or a tally is negative, a period's number is below 1, or the closed period isn't the one
  just before the open one.
- A period's lowest is above its highest, or its sum can't be that of `count` readings with just
  that lowest and that highest.
- The running totals can't be the sum of all the periods, each at its own scale. Those before the
  closed one, if there are any, have to hold the rest of the count and the sum. In version 1, that's
  in readings that each fit an `i64`. In version 2, one reading there can account for any sum.
- The running sum could pass an `i128` before the channel is full.
- It's version 2, and the closed period's scale is finer than the channel's, or version 1 would do.

## Stack and memory
Give a thread that calls the library 128 KiB of stack more than your own code needs. Rust's default
is plenty. With less, a call may come back as `stet::Error::Call`, of kind `TooDeep`, and count
nothing.

These calls work on a heap that's used up, whether they succeed or refuse, and even as a thread's
first call. They still need that much stack.
- `record`, `close_period` and `refine_scale`
- `totals`, `statement` and `to_scale`
- Printing a `Refusal`, a `Misfit`, a `CloseError`, a `ScaleError` or a `RestoreError`, with `{why}`

**Anything else may end the process,** and so lose every channel's unsaved readings. That includes
`poll`, `Channel::new`, `save`, `Channel::restore`, a reason's `text()` and dropping a channel. So
keep your channels, and put off saving until there's memory again.

Your own code mustn't allocate either. Boxing an error does unless it has no data, whether that's in
a driver or by a `?`. `format!` allocates too, as does the first use of standard output, so print to
standard error, or call `io::stdout()` at the start, as the demo does.

## Polling
`channel.poll(&driver)` gives your `Driver` the channel's range, asks it for one reading, and
records that. It suits a sensor whose present value you sample, and each poll counts as a new
reading. Use `record` if your driver delivers readings or queues them. A polled reading that's too
large or too precise, or that finds the channel full, is refused and tallied as in `record`.

**A poll is aborted if the driver returns an error or an exponent that's out of range.** It comes
back as `stet::Error::Call`, of kind `Aborted`, and the channel keeps its totals. So report that
error and carry on, since a gateway that exits on it loses what it hasn't saved. An aborted poll
changes nothing, so it isn't tallied. Count those yourself if a bill should show them.

If your driver panics during a poll, the panic unwinds to the caller of `poll`. Nothing is counted,
and the channel keeps its totals and stays usable, even inside a `Mutex` that the panic poisoned. A
gateway that's built with `panic = "abort"` ends there instead, and has to restore its last save.

A poll needs the most stack of any call, and 64 KiB is too little for it. It also has three limits
that `record` doesn't:
- **It needs spare memory.** With none, it ends the process, whatever the driver answers.
- **Polls mustn't overlap on one thread,** as they do if coroutines yield inside their drivers.
  Unless the last to begin is always the first to end, any of them may come back as `Aborted`, with
  its good reading neither counted nor tallied.
- **A poll has to end on the thread that began it.** If a coroutine yields inside its driver and is
  resumed on another thread, the process dies of a segmentation fault.

### The safe way to sample
If your gateway could meet one of those limits, ask the driver yourself and then record its answer,
as the demo does in hosts/rust/src/lib.rs:

```rust
use stet_rescale::{Channel, Driver, ExponentRange};

fn sample(channel: &mut Channel, range: ExponentRange, driver: &dyn Driver) {
    match driver.read(range) {
        Ok(reading) => match channel.record(&reading) {
            Ok(units) => eprintln!("counted {units}"),
            Err(why) => eprintln!("left out: {why}"),
        },
        Err(why) => eprintln!("no reading: {why}"),
    }
}
```

That gives the same figures as a poll, except that an answer that's out of range is refused and
tallied like any other.

### What's proved of a poll, and what's only tested
It's proved that a poll that isn't aborted asks the driver exactly once, and treats the answer as
`record` would. The driver is always given the channel's own range, and no other call asks it.

The rest is only tested:
- A channel is unchanged and stays usable after a poll is cut short by a driver's error, its panic
  or an out-of-range answer. Polls that are aborted for overlapping leave their channels unchanged.
- Asking the driver and then recording counts each reading, in any order of three coroutines, or if
  one moves to another thread.
- A poll works under the tightest `stet::Limits::memory`. That's not a test of a full heap.

## What's proved
**Readings**
- Rescaling gives exactly the reading's value. It's refused only when no `i64` has that value, and
  the refusal says whether the reading is too large or too precise.
- Rescaling to a finer scale and back returns the original, unless the first step reports the
  reading as too large.
- A channel never counts a reading whose exponent is out of range. `record` accepts every other
  reading that fits its scale, until the channel is full, and each refusal gives the right reason.
- A refused reading adds one to its reason's tally, up to 2^63 - 1, and changes nothing else.

**Totals and periods**
- A channel's sum is the exact sum of the readings that it accepted, and its count is how many. A
  restored channel adds those to the totals that were in its save.
- No method of a channel drops an accepted reading or changes the range, and only `refine_scale`
  changes the scale.
- Every accepted reading is counted in exactly one period: the one that's open when it arrives. It
  becomes that period's lowest or highest just when it's beyond them.
- A period closes with the figures that it had, and the next opens empty. A closed statement never
  changes, even when the scale does.
- `close_period` does what its table says for every number, and leaves the totals alone.

**A change of scale**
- `refine_scale` is refused just when its table says. A refusal changes nothing, and nor does asking
  for the scale that the channel already has.
- After a change, some reading in range other than zero fits the channel. `Channel::new` and
  `Channel::restore` don't ask that of a scale.
- The running sum and the open period's sum, lowest and highest keep their exact worth, and no
  count, tally or period number changes.
- Afterward, a channel that isn't full answers any reading just as a new one with its range and that
  scale would.
- A scale that's refused as `ReadingTooLarge` is accepted if you close the period and ask again
  before another reading arrives. That leaves out period 2^63 - 1, which can't be closed.

**Saves**
- Every save restores, to a channel that answers all later calls as the saved one would have. For a
  save from an earlier release, that also depends on the layout, which is only tested.
- A save is 228 or 236 bytes. A channel that's new, or restored from version 1, saves 228 until its
  scale changes.
- A save that's cut short, added to, or changed in one byte is refused as damaged. Damage is
  reported before an unknown version, and that before inconsistent figures.
- Any bytes are either refused, or give a channel that keeps all of these rules from then on, and so
  never overflows. That doesn't show that the save's totals were true. In version 2, if a period
  before the last closed one had readings, almost any running sum passes.

**Every call**
- Apart from the refusals above, the Stet code turns no input away but a backward range, or a
  driver's answer that's out of range. The runtime around it adds the limits under Polling.
- Every call ends, as long as the driver returns.
- No sum or product overflows, and nothing in the library panics, unless the driver is at fault.
- The Stet code of `record`, `close_period`, `refine_scale`, `totals`, `statement` and `to_scale`
  never allocates memory. That calling them from Rust doesn't either is only tested.

**Where the proofs stop:**
- They cover the Stet code, and not the driver or the generated code that passes values to and from
  Rust.
- They assume that there's enough memory and stack. Running out of either can end the gateway.
- They don't cover storing saves or sending statements. Whether each period is billed just once
  across a crash depends on your gateway's order of closing, saving and sending.

Three things are checked at run time: each exponent as it arrives, that a new channel's range isn't
backward, and each save as it's restored.

## What's only tested
Besides the points under Polling, these are tested and not proved:
- What's said to need no spare memory works when `malloc` and `mmap` refuse every request.
- A channel's own methods are the only calls that edit it.
- Each figure is at the offset that the layout gives, and a consistent save that's written by hand
  restores. That's only been run on one kind of machine.
- Values pass to and from Rust unchanged, up to the ends of `i32` and `i64`.
- The calls work from several threads and on a small stack, and the errors have the right wording.
- This page's example runs, and the demo prints what it should. Their pretended restarts are the
  only tests of the order in which to close, save and send.

The Stet tests also compare the library with a model that moves a decimal point through a string of
digits, with ranges and scales near zero and near the ends of `i32`. Another model works out each
statement from a plain list of that period's readings, and is compared across closes, changes of
scale, saves and restores.

## Working on the library
These commands check the proofs, and then run all the tests. The second includes test/hosts.sh,
which runs the Rust tests and this page's example against a release of the crate.

```sh
stet prove --thorough
stet test --thorough --scripts
```

Start with rescale.stet, which has the channel and its calls, and save.stet, which saves and
restores one. Each Stet source file begins by saying what it's for. A `spec fn` is only for
the claims and never runs. A function whose name begins with `check_` does run, and is proved to
agree with the `spec fn` just above it. NOTES.md lists the rules that must always hold.
