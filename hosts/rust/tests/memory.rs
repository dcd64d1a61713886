//! Calls the built library on a heap that's used up, and under a limit from `stet::Limits`.
mod support;

// This replaces the allocator of the whole test program, so the other test files leave it out.
#[path = "support/heap.rs"]
mod heap;

use gateway::{sample, Miss};
use std::fmt::{Debug, Display};
use std::io::{self, Write};
use std::thread;
use stet_rescale::{
    stet, Channel, CloseError, Misfit, Reading, Refusal, RestoreError, ScaleError, Tallies, Totals,
};
use support::coroutine::{Coroutine, SlowSensor};
use support::layout::{sample_save, statement, SECOND};
use support::{answer, close, started_channel, statement_with, Sensor, RANGE};

/// Samples a sensor on a used-up heap, and returns none if it didn't answer.
fn starved_sample(channel: &mut Channel, sensor: Sensor) -> Option<Result<i64, Refusal>> {
    match heap::used_up(|| sample(channel, RANGE, &sensor)) {
        Ok(units) => Some(Ok(units)),
        Err(Miss::LeftOut(_, why)) => Some(answer(Err(why))),
        Err(Miss::NoAnswer(_)) => None,
    }
}

#[test]
fn a_sensor_is_sampled_with_no_spare_memory() {
    let mut channel = started_channel();
    assert_eq!(starved_sample(&mut channel, Sensor(Some((12, -1)))), Some(Ok(1200)));
    let outcome = starved_sample(&mut channel, Sensor(Some((12345, -4))));
    assert_eq!(outcome, Some(Err(Refusal::TooPrecise)));
    assert_eq!(starved_sample(&mut channel, Sensor(None)), None);

    let refused = Tallies { too_precise: 1, ..Tallies::default() };
    assert_eq!(channel.statement().unwrap(), statement_with(refused));

    // An answer that's out of range is tallied, where it would abort a poll.
    let outcome = starved_sample(&mut channel, Sensor(Some((1, 1))));
    assert_eq!(outcome, Some(Err(Refusal::ExponentOutOfRange)));

    let refused = Tallies { exponent_out_of_range: 1, ..refused };
    assert_eq!(channel.statement().unwrap(), statement_with(refused));
}

#[test]
fn a_refusal_is_reported_with_no_spare_memory() {
    let mut channel = started_channel();
    let (mut log, mut output) = (Vec::with_capacity(200), io::stdout());
    let (units, statement) = heap::used_up(|| {
        let units = channel.record(&Reading { mantissa: 12, exponent: -1 });
        if let Err(miss) = sample(&mut channel, RANGE, &Sensor(Some((12345, -4)))) {
            _ = write!(log, "{miss}");
            _ = writeln!(output, "{miss}");
            _ = writeln!(io::stderr(), "{miss}");
        }
        (units, channel.close_period(1))
    });

    assert_eq!(units.unwrap(), 1200);
    assert_eq!(String::from_utf8(log).unwrap(), "left out 12345e-4: TooPrecise");

    let refused = Tallies { too_precise: 1, ..Tallies::default() };
    assert_eq!(statement.unwrap(), statement_with(refused));
}

/// Checks that each reason prints on a used-up heap, as a thread's first call, and names itself.
fn assert_printable<T: Copy + Debug + Display + Sync>(reasons: &[T]) {
    for why in reasons {
        let mut log = Vec::with_capacity(200);
        let mut print = || write!(log, "{why}, {}", stet::Error::Failed(*why));
        thread::scope(|scope| scope.spawn(|| heap::used_up(&mut print)).join().unwrap()).unwrap();
        assert_eq!(String::from_utf8(log).unwrap(), format!("{why:?}, {why:?}"));
    }
}

#[test]
fn every_reason_prints_with_no_spare_memory() {
    use {CloseError::*, Refusal::*, RestoreError::*, ScaleError::*};
    assert_printable(&[ExponentOutOfRange, TooLarge, TooPrecise, ChannelFull]);
    assert_printable(&[Misfit::TooLarge, Misfit::TooPrecise]);
    assert_printable(&[WrongPeriod, FinalPeriod]);
    assert_printable(&[Coarser, NothingFits, TotalTooLarge, ReadingTooLarge]);
    assert_printable(&[Damaged, UnknownVersion, Inconsistent]);
}

/// Makes the call on channels with various pasts, and checks that a used-up heap changes neither
/// its answer nor what it leaves in the channel. It's a thread's first call, and then its second.
fn assert_needs_no_memory<T: Debug + Send>(call: impl Fn(&mut Channel) -> T + Sync) {
    let pasts: [fn(&mut Channel); 6] = [
        |_| {},
        |channel| *channel = Channel::restore(&channel.save().unwrap()).unwrap(),
        |channel| _ = channel.close_period(1).unwrap(),
        // This makes the total too large for the finest scales.
        |channel| _ = channel.record(&Reading { mantissa: i64::MAX, exponent: -3 }).unwrap(),
        |channel| _ = channel.poll(&Sensor(Some((12, -1)))).unwrap(),
        |channel| _ = channel.poll(&Sensor(None)).unwrap_err(),
    ];

    for past in pasts {
        let [mut starved, mut fed] = [started_channel(), started_channel()];
        past(&mut starved);
        past(&mut fed);

        let twice = |channel: &mut Channel| [call(channel), call(channel)];
        let answers = thread::scope(|scope| {
            scope.spawn(|| heap::used_up(|| twice(&mut starved))).join().unwrap()
        });
        assert_eq!(format!("{answers:?}"), format!("{:?}", twice(&mut fed)));
        assert_eq!(starved.save().unwrap(), fed.save().unwrap());
    }
}

#[test]
fn recording_and_rescaling_need_no_spare_memory() {
    for mantissa in [i64::MIN, 0, 12, 12345] {
        for exponent in -5..=1 {
            let reading = Reading { mantissa, exponent };
            assert_needs_no_memory(|channel| channel.record(&reading));
            assert_needs_no_memory(|_| reading.to_scale(-3));
        }
    }
}

#[test]
fn reading_the_figures_needs_no_spare_memory() {
    assert_needs_no_memory(|channel| channel.totals());
    assert_needs_no_memory(|channel| channel.statement());
}

#[test]
fn closing_a_period_needs_no_spare_memory() {
    for period in 0..=3 {
        assert_needs_no_memory(|channel| channel.close_period(period));
    }
}

#[test]
fn changing_the_scale_needs_no_spare_memory() {
    for scale in -45..=0 {
        assert_needs_no_memory(|channel| channel.refine_scale(scale));
    }
}

#[test]
fn a_sample_may_end_on_another_thread_even_with_no_spare_memory() {
    let (mut channel, mut answer) = (started_channel(), None);
    let mut coroutine = Coroutine::new(|| answer = sample(&mut channel, RANGE, &SlowSensor).ok());
    coroutine.resume();
    thread::scope(|scope| {
        scope.spawn(move || heap::used_up(|| coroutine.resume())).join().unwrap()
    });

    assert_eq!(answer, Some(1200));
    assert_eq!(channel.statement().unwrap(), statement_with(Tallies::default()));
}

/// Does the work with the Stet code limited to one byte, since zero would mean no limit. The heap
/// itself still has room, so this doesn't show what a call does when memory has really run out.
fn under_tightest_limit(work: impl FnOnce()) {
    stet::Limits::new().memory(1).run(work)
}

#[test]
fn a_poll_works_under_the_tightest_memory_limit() {
    let mut channel = Channel::new(&RANGE, -3).unwrap();
    under_tightest_limit(|| {
        assert_eq!(channel.poll(&Sensor(Some((12, -1)))).unwrap(), 1200);
        assert_eq!(answer(channel.poll(&Sensor(Some((15, -4))))), Err(Refusal::TooPrecise));
    });
    assert_eq!(channel.totals().unwrap(), Totals { sum: 1200, count: 1, scale: -3 });
}

#[test]
fn a_save_that_is_stopped_by_a_memory_limit_leaves_the_channel_usable() {
    let mut channel = Channel::restore(&sample_save()).unwrap();
    under_tightest_limit(|| {
        assert!(channel.save().is_err());
        assert_eq!(close(&mut channel, 2), Ok(statement(-3, SECOND)));
    });
    assert_eq!(channel.totals().unwrap(), Totals { sum: 3934, count: 4, scale: -3 });
}
