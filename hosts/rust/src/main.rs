//! A small gateway with two channels. It passes each reading to the library, reports the ones that
//! are refused, and prints the totals.
use stet_rescale::{stet, Channel, ExponentRange, Reading};

const VOLTS: usize = 0;
const WATT_HOURS: usize = 1;

/// Stands in for the driver. Each entry is a channel, a mantissa and an exponent.
const READINGS: [(usize, i64, i32); 8] = [
    (VOLTS, 1234, -3),
    (WATT_HOURS, 9_000_000_000, 6),
    (VOLTS, 12, -1),
    (VOLTS, 12345, -4),
    (WATT_HOURS, 8_000_000_000, 6),
    (VOLTS, 7, 3),
    (WATT_HOURS, 10_000_000_000, 6),
    (VOLTS, -340, -4),
];

fn main() -> Result<(), Box<dyn std::error::Error>> {
    // Both channels count in thousandths, whatever their drivers' ranges.
    let mut channels = [
        ("volts", Channel::new(&ExponentRange { lowest: -4, highest: 0 }, -3)?),
        ("watt-hours", Channel::new(&ExponentRange { lowest: 0, highest: 6 }, -3)?),
    ];

    for (index, mantissa, exponent) in READINGS {
        let (name, channel) = &mut channels[index];
        match channel.record(&Reading { mantissa, exponent }) {
            Ok(_) => {}
            Err(stet::Error::Failed(why)) => {
                println!("{name}: left out {mantissa}e{exponent}: {why}")
            }
            Err(other) => return Err(other.into()),
        }
    }

    for (name, channel) in &channels {
        let totals = channel.totals()?;
        println!("{name}: {} readings, {}e{} in all", totals.count, totals.sum, totals.scale);
    }
    Ok(())
}
