//! How the demo gateway samples a sensor. The tests call it too.
use std::fmt;
use stet_rescale::{stet, Channel, Driver, ExponentRange, Reading, Refusal};

/// Why a sample wasn't counted.
#[derive(Debug)]
pub enum Miss {
    NoAnswer(stet::BoxError),
    LeftOut(Reading, stet::Error<Refusal>),
}

/// Does the job of `Channel::poll`, but needs no spare memory unless the driver does, and lets the
/// driver yield to other coroutines.
pub fn sample(
    channel: &mut Channel,
    range: ExponentRange,
    driver: &dyn Driver,
) -> Result<i64, Miss> {
    let reading = driver.read(range).map_err(Miss::NoAnswer)?;
    channel.record(&reading).map_err(|why| Miss::LeftOut(reading, why))
}

impl fmt::Display for Miss {
    fn fmt(&self, f: &mut fmt::Formatter) -> fmt::Result {
        match self {
            Miss::NoAnswer(why) => write!(f, "no reading: {why}"),
            Miss::LeftOut(Reading { mantissa, exponent }, why) => {
                write!(f, "left out {mantissa}e{exponent}: {why}")
            }
        }
    }
}

/// Has `cargo test` build and run the examples in README.md.
#[cfg(doctest)]
#[doc = include_str!("../../../README.md")]
struct Readme;
