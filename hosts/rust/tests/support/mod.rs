//! What the test files share.
#![allow(dead_code)] // Each test file uses only some of it.
pub mod coroutine;
pub mod layout;

use std::fmt::Debug;
use stet_rescale::{
    stet, Channel, CloseError, Driver, ExponentRange, Reading, Refusal, RestoreError, ScaleError,
    Statement, Tallies,
};

/// The result of a call that ran to its end, or the reason that it gave for refusing.
#[track_caller]
pub fn answer<T, E: Debug>(outcome: Result<T, stet::Error<E>>) -> Result<T, E> {
    match outcome {
        Ok(result) => Ok(result),
        Err(stet::Error::Failed(why)) => Err(why),
        Err(other) => panic!("the call broke: {other:?}"),
    }
}

/// The error of a call that should have been stopped before it could answer.
#[track_caller]
pub fn call_error<T: Debug, E: Debug>(outcome: Result<T, stet::Error<E>>) -> stet::CallError {
    match outcome {
        Err(stet::Error::Call(error)) => error,
        other => panic!("the call should have been stopped, but gave {other:?}"),
    }
}

pub fn record(channel: &mut Channel, mantissa: i64, exponent: i32) -> Result<i64, Refusal> {
    answer(channel.record(&Reading { mantissa, exponent }))
}

pub fn close(channel: &mut Channel, period: i64) -> Result<Statement, CloseError> {
    answer(channel.close_period(period))
}

pub fn refine(channel: &mut Channel, scale: i32) -> Result<(), ScaleError> {
    answer(channel.refine_scale(scale))
}

pub fn restore_error(bytes: &[u8]) -> Option<RestoreError> {
    answer(Channel::restore(bytes)).err()
}

pub const RANGE: ExponentRange = ExponentRange { lowest: -4, highest: 0 };

/// A channel in thousandths that has recorded 1234e-3.
pub fn started_channel() -> Channel {
    let mut channel = Channel::new(&RANGE, -3).unwrap();
    record(&mut channel, 1234, -3).unwrap();
    channel
}

/// The statement of such a channel that has also accepted 12e-1.
pub fn statement_with(refused: Tallies) -> Statement {
    let (lowest, highest) = (Some(1200), Some(1234));
    Statement { period: 1, scale: -3, sum: 2434, count: 2, lowest, highest, refused }
}

/// Always reports the same mantissa and exponent, or fails if it has none. It allocates nothing.
pub struct Sensor(pub Option<(i64, i32)>);

impl Driver for Sensor {
    fn read(&self, _range: ExponentRange) -> Result<Reading, stet::BoxError> {
        let (mantissa, exponent) = self.0.ok_or(Unplugged)?;
        Ok(Reading { mantissa, exponent })
    }
}

/// This has no fields, so boxing it takes no memory.
#[derive(Debug)]
struct Unplugged;

impl std::fmt::Display for Unplugged {
    fn fmt(&self, f: &mut std::fmt::Formatter) -> std::fmt::Result {
        f.write_str("the sensor is unplugged")
    }
}

impl std::error::Error for Unplugged {}
