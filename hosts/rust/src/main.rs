//! A small gateway with two channels. It samples their sensors, reports the readings that are
//! refused, and prints the totals. Then it bills them, and recovers from a pretended crash.
use gateway::sample;
use std::error::Error;
use std::fs::{self, File};
use std::io::{self, Write};
use std::path::Path;
use stet_rescale::{stet, Channel, Driver, ExponentRange, Reading, Statement};

const VOLTS: usize = 0;
const WATT_HOURS: usize = 1;

const RANGES: [ExponentRange; 2] =
    [ExponentRange { lowest: -4, highest: 0 }, ExponentRange { lowest: 0, highest: 6 }];

/// What the sensors show, in turn. Each entry is a channel, a mantissa and an exponent.
const READINGS: [(usize, i64, i32); 8] = [
    (VOLTS, 1234, -3),
    (WATT_HOURS, 9_000_000_000, 6),
    (VOLTS, 12, -1),
    (VOLTS, 12345, -4),
    (WATT_HOURS, 8_000_000_000, 6),
    (VOLTS, 7, 3),
    (WATT_HOURS, 10_000_000_000, 6),
    (VOLTS, -340, -4),
];

/// Stands in for the driver of a sensor that shows this reading.
struct Sensor(Reading);

impl Driver for Sensor {
    fn read(&self, _range: ExponentRange) -> Result<Reading, stet::BoxError> {
        Ok(self.0)
    }
}

fn main() -> Result<(), Box<dyn Error>> {
    // This allocates the output's buffer now, so that a report needs no spare memory later.
    let mut log = io::stdout();

    // Both channels count in thousandths, whatever their drivers' ranges.
    let mut channels = [
        ("volts", Channel::new(&RANGES[VOLTS], -3)?),
        ("watt-hours", Channel::new(&RANGES[WATT_HOURS], -3)?),
    ];

    for (index, mantissa, exponent) in READINGS {
        let (name, channel) = &mut channels[index];
        if let Err(miss) = sample(channel, RANGES[index], &Sensor(Reading { mantissa, exponent })) {
            // A log that can't be written is no reason to exit and lose the unsaved readings.
            _ = writeln!(log, "{name}: {miss}");
        }
    }

    for (name, channel) in &channels {
        let totals = channel.totals()?;
        println!("{name}: {} readings, {}e{} in all", totals.count, totals.sum, totals.scale);
    }

    // A real gateway keeps its saves in a folder that outlives it.
    let folder = std::env::temp_dir().join(format!("rescale-gateway-{}", std::process::id()));
    fs::create_dir(&folder)?;

    // It crashes once it has billed one channel, and has saved the other but not yet sent it.
    let [(volts_name, mut volts), (energy_name, mut energy)] = channels;
    bill(&folder, volts_name, &mut volts, 1)?;
    energy.close_period(1)?;
    store(&folder, energy_name, &energy.save()?)?;
    drop((volts, energy));
    println!("the gateway crashes, and restarts");

    for name in [volts_name, energy_name] {
        let mut channel = restart(&folder, name)?;
        channel.record(&Reading { mantissa: 5, exponent: 0 })?;
        bill(&folder, name, &mut channel, 2)?;
    }
    Ok(fs::remove_dir_all(&folder)?)
}

/// Closes, saves and sends, in that order. If it fails, call it again with the same number, and
/// don't bill the next period until it has succeeded.
fn bill(
    folder: &Path,
    name: &str,
    channel: &mut Channel,
    period: i64,
) -> Result<(), Box<dyn Error>> {
    let statement = channel.close_period(period)?;
    store(folder, name, &channel.save()?)?;
    Ok(send(name, &statement)?)
}

/// Restores a channel, and bills its last closed period again, since that may not have been sent.
fn restart(folder: &Path, name: &str) -> Result<Channel, Box<dyn Error>> {
    let mut channel = Channel::restore(&fs::read(folder.join(name))?)?;
    let open = channel.statement()?.period;
    if open > 1 {
        bill(folder, name, &mut channel, open - 1)?;
    }
    Ok(channel)
}

/// Replaces a channel's save in one step, and returns once that would survive a power cut.
fn store(folder: &Path, name: &str, save: &[u8]) -> io::Result<()> {
    let draft = folder.join(format!("{name}.new"));
    let mut file = File::create(&draft)?;
    file.write_all(save)?;
    file.sync_all()?;
    fs::rename(draft, folder.join(name))?;
    File::open(folder)?.sync_all()
}

/// Stands in for sending a statement, and waiting until it's acknowledged.
fn send(name: &str, statement: &Statement) -> io::Result<()> {
    let Statement { period, count, sum, scale, .. } = statement;
    writeln!(io::stdout(), "{name}: sent period {period}: {count} readings, {sum}e{scale}")
}
