//! What the tests of a gateway in hard conditions share.
#![allow(dead_code)] // Each test file uses only some of it.
pub mod coroutine;
pub mod heap;

use stet_rescale::{stet, Channel, Driver, ExponentRange, Reading, Statement, Tallies};

pub const RANGE: ExponentRange = ExponentRange { lowest: -4, highest: 0 };

/// A channel in thousandths that has recorded 1234e-3.
pub fn started_channel() -> Channel {
    let mut channel = Channel::new(&RANGE, -3).unwrap();
    channel.record(&Reading { mantissa: 1234, exponent: -3 }).unwrap();
    channel
}

/// The statement of such a channel that has also accepted 12e-1.
pub fn statement_with(refused: Tallies) -> Statement {
    let (lowest, highest) = (Some(1200), Some(1234));
    Statement { period: 1, scale: -3, sum: 2434, count: 2, lowest, highest, refused }
}

/// Always reports the same mantissa and exponent, or fails if it has none. It allocates nothing.
pub struct Sensor(pub Option<(i64, i32)>);

impl Driver for Sensor {
    fn read(&self, _range: ExponentRange) -> Result<Reading, stet::BoxError> {
        let (mantissa, exponent) = self.0.ok_or(Unplugged)?;
        Ok(Reading { mantissa, exponent })
    }
}

/// This has no fields, so boxing it takes no memory.
#[derive(Debug)]
struct Unplugged;

impl std::fmt::Display for Unplugged {
    fn fmt(&self, f: &mut std::fmt::Formatter) -> std::fmt::Result {
        f.write_str("the sensor is unplugged")
    }
}

impl std::error::Error for Unplugged {}
