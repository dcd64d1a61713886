//! Calls the built library the way a gateway does.
mod support;

use std::panic::{catch_unwind, AssertUnwindSafe};
use std::sync::{Mutex, PoisonError};
use std::thread;
use stet_rescale::{stet, Channel, Driver, ExponentRange, Misfit, Reading, Refusal, Totals};
use support::{answer, call_error, record, Sensor};

/// Counts in thousandths, and takes exponents from -4 to 2.
fn milli_channel() -> Channel {
    Channel::new(&ExponentRange { lowest: -4, highest: 2 }, -3).unwrap()
}

#[test]
fn a_reading_goes_to_a_finer_scale_and_back() {
    let fine = Reading { mantissa: -12, exponent: -1 }.to_scale(-6).unwrap();
    assert_eq!(fine, -1_200_000);

    let reading = Reading { mantissa: fine, exponent: -6 };
    assert_eq!(reading.to_scale(-1).unwrap(), -12);
    assert_eq!(answer(reading.to_scale(0)), Err(Misfit::TooPrecise));
    assert_eq!(answer(reading.to_scale(i32::MIN)), Err(Misfit::TooLarge));
}

#[test]
fn readings_compare_by_their_fields_and_not_by_their_worth() {
    let readings = [(12, -1), (1200, -3), (2, 0), (1234, -3)]
        .map(|(mantissa, exponent)| Reading { mantissa, exponent });
    assert_ne!(readings[0], readings[1]);
    assert!(readings[2] < readings[3]);
    assert_eq!(readings.map(|reading| reading.to_scale(-3).unwrap()), [1200, 1200, 2000, 1234]);
}

#[test]
fn each_refusal_arrives_as_its_own_case_and_leaves_the_totals_alone() {
    let mut channel = milli_channel();
    assert_eq!(record(&mut channel, 12, -1), Ok(1200));
    assert_eq!(record(&mut channel, 1, i32::MAX), Err(Refusal::ExponentOutOfRange));
    assert_eq!(record(&mut channel, i64::MIN, -2), Err(Refusal::TooLarge));
    assert_eq!(record(&mut channel, 15, -4), Err(Refusal::TooPrecise));
    assert_eq!(channel.totals().unwrap(), Totals { sum: 1200, count: 1, scale: -3 });
}

#[test]
fn a_reason_can_be_had_in_words() {
    let words = Refusal::TooLarge.text().unwrap();
    assert_eq!(words, "the reading is too large for the channel's scale");
}

#[test]
fn a_backward_range_is_rejected() {
    let error = Channel::new(&ExponentRange { lowest: 1, highest: 0 }, 0).unwrap_err();
    assert_eq!(error.kind, stet::ErrorKind::InvalidArgument);
}

#[test]
fn a_million_of_the_largest_readings_add_up_exactly() {
    for mantissa in [i64::MAX, i64::MIN] {
        let mut channel = milli_channel();
        for _ in 0..1_000_000 {
            assert_eq!(record(&mut channel, mantissa, -3), Ok(mantissa));
        }

        let sum = i128::from(mantissa) * 1_000_000;
        assert_eq!(channel.totals().unwrap(), Totals { sum, count: 1_000_000, scale: -3 });
    }
}

#[test]
fn threads_keep_their_own_channels_apart_and_can_share_another() {
    let shared = &Mutex::new(milli_channel());
    thread::scope(|scope| {
        for tenths in 1..=4 {
            scope.spawn(move || {
                let mut own = milli_channel();
                for _ in 0..10_000 {
                    record(&mut own, tenths, -1).unwrap();
                    record(&mut shared.lock().unwrap(), tenths, -1).unwrap();
                }

                let sum = i128::from(tenths) * 1_000_000;
                assert_eq!(own.totals().unwrap(), Totals { sum, count: 10_000, scale: -3 });
            });
        }
    });

    let totals = shared.lock().unwrap().totals().unwrap();
    assert_eq!(totals, Totals { sum: 10_000_000, count: 40_000, scale: -3 });
}

#[test]
fn a_poll_takes_both_ends_of_the_range_and_reports_a_misfit() {
    let mut channel = milli_channel();
    assert_eq!(channel.poll(&Sensor(Some((10, -4)))).unwrap(), 1);
    assert_eq!(channel.poll(&Sensor(Some((1, 2)))).unwrap(), 100_000);
    assert_eq!(answer(channel.poll(&Sensor(Some((i64::MAX, 2))))), Err(Refusal::TooLarge));
    assert_eq!(channel.totals().unwrap(), Totals { sum: 100_001, count: 2, scale: -3 });
}

#[test]
fn a_poll_takes_zero_and_negative_readings_up_to_the_ends_of_i64() {
    let mut channel = milli_channel();
    for mantissa in [i64::MIN, -1234, 0, i64::MAX] {
        assert_eq!(channel.poll(&Sensor(Some((mantissa, -3)))).unwrap(), mantissa);
    }
    assert_eq!(channel.totals().unwrap(), Totals { sum: -1235, count: 4, scale: -3 });
}

#[test]
fn a_bad_driver_aborts_the_poll_but_the_totals_survive() {
    for broken in [Some((100, -5)), Some((1, 3)), None] {
        let mut channel = milli_channel();
        assert_eq!(channel.poll(&Sensor(Some((12, -1)))).unwrap(), 1200);

        let error = call_error(channel.poll(&Sensor(broken)));
        assert_eq!(error.kind, stet::ErrorKind::Aborted);
        assert_eq!(error.cause.is_some(), broken.is_none());
        assert!(!error.handles_closed);

        assert_eq!(channel.poll(&Sensor(Some((1234, -3)))).unwrap(), 1234);
        assert_eq!(channel.totals().unwrap(), Totals { sum: 2434, count: 2, scale: -3 });
    }
}

/// Checks that it's given the range that it expects, and reports 7 with the given exponent.
struct RangedSensor {
    range: (i32, i32),
    exponent: i32,
}

impl Driver for RangedSensor {
    fn read(&self, range: ExponentRange) -> Result<Reading, stet::BoxError> {
        assert_eq!((range.lowest, range.highest), self.range);
        Ok(Reading { mantissa: 7, exponent: self.exponent })
    }
}

#[test]
fn the_widest_range_reaches_the_driver_and_both_its_ends_come_back() {
    let (lowest, highest) = (i32::MIN, i32::MAX);
    let sensor = |exponent| RangedSensor { range: (lowest, highest), exponent };
    for (scale, far, why) in
        [(lowest, highest, Refusal::TooLarge), (highest, lowest, Refusal::TooPrecise)]
    {
        let mut channel = Channel::new(&ExponentRange { lowest, highest }, scale).unwrap();
        assert_eq!(channel.poll(&sensor(scale)).unwrap(), 7);
        assert_eq!(answer(channel.poll(&sensor(far))), Err(why));
        assert_eq!(channel.totals().unwrap(), Totals { sum: 7, count: 1, scale });
    }
}

#[test]
fn a_range_of_one_exponent_at_an_end_of_i32_takes_no_other() {
    for only in [i32::MIN, i32::MAX] {
        let sensor = |exponent| RangedSensor { range: (only, only), exponent };
        let range = ExponentRange { lowest: only, highest: only };
        let mut channel = Channel::new(&range, only).unwrap();
        for other in [only.wrapping_sub(1), only.wrapping_add(1), 0] {
            assert_eq!(record(&mut channel, 7, other), Err(Refusal::ExponentOutOfRange));
            assert_eq!(call_error(channel.poll(&sensor(other))).kind, stet::ErrorKind::Aborted);
        }

        assert_eq!(record(&mut channel, 5, only), Ok(5));
        assert_eq!(channel.poll(&sensor(only)).unwrap(), 7);
        assert_eq!(channel.totals().unwrap(), Totals { sum: 12, count: 2, scale: only });
    }
}

/// Panics whenever it's read.
struct BuggySensor;

impl Driver for BuggySensor {
    fn read(&self, _range: ExponentRange) -> Result<Reading, stet::BoxError> {
        panic!("the driver has a bug")
    }
}

#[test]
fn a_panicking_driver_unwinds_to_the_caller_and_the_channel_carries_on() {
    let mut channel = milli_channel();
    for round in 0..3 {
        let before = channel.save().unwrap();
        let panic = catch_unwind(AssertUnwindSafe(|| channel.poll(&BuggySensor))).unwrap_err();
        assert_eq!(panic.downcast_ref::<&str>(), Some(&"the driver has a bug"));
        assert_eq!(channel.save().unwrap(), before);

        let kept = Totals { sum: 2434 * i128::from(round), count: 2 * round, scale: -3 };
        assert_eq!(channel.totals().unwrap(), kept);
        assert_eq!(channel.poll(&Sensor(Some((12, -1)))).unwrap(), 1200);
        assert_eq!(record(&mut channel, 1234, -3), Ok(1234));
    }
    assert_eq!(channel.totals().unwrap(), Totals { sum: 7302, count: 6, scale: -3 });
}

#[test]
fn a_thread_that_dies_in_a_poll_costs_the_others_no_readings() {
    let shared = Mutex::new(milli_channel());

    // The panic poisons the Mutex, though the channel inside it is sound.
    let lock = || shared.lock().unwrap_or_else(PoisonError::into_inner);
    let poll_often = || {
        for _ in 0..10_000 {
            assert_eq!(lock().poll(&Sensor(Some((12, -1)))).unwrap(), 1200);
        }
    };

    thread::scope(|scope| {
        let doomed = scope.spawn(|| {
            poll_often();
            lock().poll(&BuggySensor)
        });
        scope.spawn(poll_often);
        scope.spawn(poll_often);
        assert!(doomed.join().is_err());
        poll_often();
    });

    assert!(shared.is_poisoned());
    assert_eq!(lock().totals().unwrap(), Totals { sum: 48_000_000, count: 40_000, scale: -3 });
}

/// Does the work on a new thread that has `kib` KiB of stack.
fn with_stack<T: Send>(kib: usize, work: impl FnOnce() -> T + Send) -> T {
    thread::scope(|scope| {
        let builder = thread::Builder::new().stack_size(kib << 10);
        builder.spawn_scoped(scope, work).unwrap().join().unwrap()
    })
}

#[test]
fn a_poll_that_lacks_stack_loses_no_totals_and_128_kib_does_for_every_call() {
    let mut channel = milli_channel();
    assert_eq!(record(&mut channel, 1234, -3), Ok(1234));

    // The smaller thread has to come first, or glibc could hand it the larger one's stack.
    let sensor = Sensor(Some((12, -1)));
    let error = call_error(with_stack(64, || channel.poll(&sensor)));
    assert_eq!(error.kind, stet::ErrorKind::TooDeep);

    with_stack(128, || {
        assert_eq!(channel.poll(&sensor).unwrap(), 1200);
        assert_eq!(channel.totals().unwrap(), Totals { sum: 2434, count: 2, scale: -3 });
        assert_eq!(record(&mut milli_channel(), 12, -1), Ok(1200));
        assert_eq!(Reading { mantissa: 12, exponent: -1 }.to_scale(-3).unwrap(), 1200);

        channel.refine_scale(-4).unwrap();
        let mut restored = Channel::restore(&channel.save().unwrap()).unwrap();
        assert_eq!(restored.close_period(1).unwrap(), channel.statement().unwrap());
    });
}
