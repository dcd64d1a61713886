#!/bin/sh
# Releases the library for Rust, runs the Rust tests, and checks what the demo gateway prints.
set -eu

# A gateway ships the release, which is optimized and trusts the proofs in place of its guards.
stet release rescale.stet --lib rust --no-tests -o dist/rust

# A channel's claims on `every method` only cover its `self`, so no export may edit one another way.
if tr '\t' '\n' < dist/rust/stet_interface.txt | grep '^edit .*#Channel' | grep -v '^edit self:'
then
  echo "an export edits a channel that isn't its self, so it could drop accepted readings" >&2
  exit 1
fi

# These are promised to need no spare memory. `never allocates` only covers their Stet code, and the
# way in from Rust may allocate unless the call is lent (stet doc BIND-RUST.small).
for call in Channel.record Channel.totals Channel.statement Channel.close_period \
  Channel.refine_scale Reading.to_scale
do
  if ! grep -qxF "lending of $call" dist/rust/stet_interface.txt; then
    echo "$call isn't lent, so it could end a gateway that has no spare memory" >&2
    exit 1
  fi
done

# Nor may printing need any. If a type's only `text` is in its line for Shown, its Display asks the
# library for a String. If it also exports a `text`, Display just writes the case's name.
if grep -n -B2 'stet::show(' dist/rust/src/bound.rs | grep 'Display for'; then
  echo "printing these could end a gateway that has no spare memory" >&2
  exit 1
fi

cargo test --offline --quiet --manifest-path hosts/rust/Cargo.toml
cargo run --offline --quiet --manifest-path hosts/rust/Cargo.toml > dist/gateway.txt

diff - dist/gateway.txt <<'END'
volts: left out 12345e-4: TooPrecise
volts: left out 7e3: ExponentOutOfRange
watt-hours: left out 10000000000e6: TooLarge
volts: 3 readings, 2400e-3 in all
watt-hours: 2 readings, 17000000000000000000e-3 in all
volts: sent period 1: 3 readings, 2400e-3
the gateway crashes, and restarts
volts: sent period 1: 3 readings, 2400e-3
volts: sent period 2: 1 readings, 5000e-3
watt-hours: sent period 1: 2 readings, 17000000000000000000e-3
watt-hours: sent period 2: 1 readings, 5000e-3
END
