//! Bills, saves and restores through the built library.
mod support;

use std::sync::Mutex;
use std::thread;
use stet_rescale::{
    stet, Channel, CloseError, ExponentRange, Refusal, RestoreError, ScaleError, Statement, Totals,
};
use support::layout::{altered, empty, sample_save, statement, with_closed_scale, written};
use support::layout::{FIRST, NO_PERIOD, SECOND};
use support::{answer, call_error, close, record, refine, restore_error, Sensor};

const MAX: i64 = i64::MAX;

#[test]
fn a_channel_is_billed_across_a_save_and_a_restore() {
    let mut channel = Channel::new(&ExponentRange { lowest: -4, highest: 0 }, -3).unwrap();
    assert_eq!(channel.statement().unwrap(), empty(-3, 1));
    for period in [0, -1, 2] {
        assert_eq!(close(&mut channel, period), Err(CloseError::WrongPeriod));
    }

    assert_eq!(record(&mut channel, 1234, -3), Ok(1234));
    assert_eq!(record(&mut channel, 2, 0), Ok(2000));
    assert_eq!(record(&mut channel, -5, -1), Ok(-500));
    assert_eq!(record(&mut channel, 12345, -4), Err(Refusal::TooPrecise));
    assert_eq!(record(&mut channel, 1, 1), Err(Refusal::ExponentOutOfRange));
    assert_eq!(record(&mut channel, MAX, 0), Err(Refusal::TooLarge));
    assert_eq!(close(&mut channel, 1), Ok(statement(-3, FIRST)));
    assert_eq!(channel.statement().unwrap(), empty(-3, 2));
    assert_eq!(channel.totals().unwrap(), Totals { sum: 2734, count: 3, scale: -3 });

    assert_eq!(record(&mut channel, 12, -1), Ok(1200));
    assert_eq!(close(&mut channel, 1), Ok(statement(-3, FIRST)));
    assert_eq!(close(&mut channel, 3), Err(CloseError::WrongPeriod));
    assert_eq!(answer(channel.poll(&Sensor(Some((5, -4))))), Err(Refusal::TooPrecise));
    for broken in [Some((1, 1)), None] {
        assert_eq!(call_error(channel.poll(&Sensor(broken))).kind, stet::ErrorKind::Aborted);
    }
    assert_eq!(channel.statement().unwrap(), statement(-3, SECOND));

    let save = channel.save().unwrap();
    assert_eq!(save, sample_save());
    let mut restored = Channel::restore(&save).unwrap();
    assert_eq!(restored.save().unwrap(), save);
    assert_eq!(close(&mut restored, 1), Ok(statement(-3, FIRST)));
    assert_eq!(restored.poll(&Sensor(Some((7, -3)))).unwrap(), 7);

    let second = statement(-3, (2, 1207, 2, Some((7, 1200)), [0, 0, 1, 0]));
    assert_eq!(close(&mut restored, 2), Ok(second));
    assert_eq!(close(&mut restored, 1), Err(CloseError::WrongPeriod));
    assert_eq!(close(&mut restored, 3), Ok(empty(-3, 3)));
    assert_eq!(restored.totals().unwrap(), Totals { sum: 3941, count: 5, scale: -3 });
    assert_eq!(channel.totals().unwrap(), Totals { sum: 3934, count: 4, scale: -3 });
}

#[test]
fn a_save_that_is_cut_short_added_to_or_changed_in_one_byte_is_damaged() {
    let save = sample_save();
    for size in 0..save.len() {
        assert_eq!(restore_error(&save[..size]), Some(RestoreError::Damaged));
    }
    assert_eq!(restore_error(&[&save[..], &[0]].concat()), Some(RestoreError::Damaged));

    for at in 0..save.len() {
        for flipped in 1..=255 {
            let mut changed = save.clone();
            changed[at] ^= flipped;
            assert_eq!(restore_error(&changed), Some(RestoreError::Damaged));
        }
    }
}

#[test]
fn sums_beyond_64_bits_are_billed_and_restored() {
    let mut channel = Channel::new(&ExponentRange { lowest: 0, highest: 0 }, 0).unwrap();
    for _ in 0..3 {
        record(&mut channel, MAX, 0).unwrap();
    }
    assert_eq!(close(&mut channel, 1).unwrap().sum, 27670116110564327421);
    for _ in 0..2 {
        record(&mut channel, i64::MIN, 0).unwrap();
    }

    let save = channel.save().unwrap();
    let first = (1, 27670116110564327421, 3, Some((MAX, MAX)), [0; 4]);
    let second = (2, -18446744073709551616, 2, Some((i64::MIN, i64::MIN)), [0; 4]);
    let totals = Totals { sum: 9223372036854775805, count: 5, scale: 0 };
    let mut restored = Channel::restore(&save).unwrap();
    assert_eq!(close(&mut restored, 2), Ok(statement(0, second)));
    assert_eq!(restored.totals().unwrap(), totals);
    assert_eq!(save, written((0, 0), totals, second, first));
}

#[test]
fn an_altered_save_with_a_right_checksum_is_refused_for_its_first_fault() {
    let error = |changes: &[(usize, i64)]| restore_error(&altered(&sample_save(), changes));
    assert_eq!(error(&[]), None);
    assert_eq!(error(&[(0, 3)]), Some(RestoreError::UnknownVersion));
    assert_eq!(error(&[(16, 0), (24, -4)]), Some(RestoreError::Inconsistent));
    assert_eq!(error(&[(96, 1199), (104, 1199)]), Some(RestoreError::Inconsistent));
    assert_eq!(error(&[(0, 3), (16, 0), (24, -4)]), Some(RestoreError::UnknownVersion));
    assert_eq!(error(&[(0, 3), (8, 229)]), Some(RestoreError::Damaged));
}

#[test]
fn closing_makes_no_room_in_a_full_channel_and_a_tally_stops() {
    let open = (1, 0, MAX, Some((0, 0)), [0, 0, 0, MAX - 1]);
    let save = written((0, 0), Totals { sum: 0, count: MAX, scale: 0 }, open, NO_PERIOD);
    let mut channel = Channel::restore(&save).unwrap();
    for _ in 0..2 {
        assert_eq!(record(&mut channel, 1, 0), Err(Refusal::ChannelFull));
    }
    let first = statement(0, (1, 0, MAX, Some((0, 0)), [0, 0, 0, MAX]));
    assert_eq!(close(&mut channel, 1), Ok(first));

    assert_eq!(record(&mut channel, 1, 0), Err(Refusal::ChannelFull));
    assert_eq!(channel.statement().unwrap(), statement(0, (2, 0, 0, None, [0, 0, 0, 1])));
}

#[test]
fn the_final_period_is_refused_for_a_reason_of_its_own() {
    let save = altered(&sample_save(), &[(64, MAX), (144, MAX - 1)]);
    let mut channel = Channel::restore(&save).unwrap();
    assert_eq!(close(&mut channel, MAX), Err(CloseError::FinalPeriod));
    assert_eq!(channel.save().unwrap(), save);
}

#[test]
fn a_finer_scale_takes_readings_that_were_too_precise_and_survives_a_restore() {
    let mut channel = Channel::new(&ExponentRange { lowest: -6, highest: 0 }, -3).unwrap();
    assert_eq!(record(&mut channel, 1234, -3), Ok(1234));
    assert_eq!(record(&mut channel, -5, -1), Ok(-500));
    assert_eq!(record(&mut channel, 12345, -4), Err(Refusal::TooPrecise));
    assert_eq!(refine(&mut channel, -6), Ok(()));
    let ends = Some((-500_000, 1_234_000));
    assert_eq!(channel.statement().unwrap(), statement(-6, (1, 734_000, 2, ends, [0, 0, 1, 0])));
    assert_eq!(channel.totals().unwrap(), Totals { sum: 734_000, count: 2, scale: -6 });

    assert_eq!(record(&mut channel, 12345, -4), Ok(1_234_500));
    assert_eq!(channel.poll(&Sensor(Some((7, -6)))).unwrap(), 7);
    assert_eq!(record(&mut channel, 1, -7), Err(Refusal::ExponentOutOfRange));
    let ends = Some((-500_000, 1_234_500));
    assert_eq!(channel.statement().unwrap(), statement(-6, (1, 1_968_507, 4, ends, [1, 0, 1, 0])));

    let save = channel.save().unwrap();
    let coarser = Err(ScaleError::Coarser);
    for (scale, outcome) in [(-6, Ok(())), (-5, coarser), (0, coarser)] {
        assert_eq!(refine(&mut channel, scale), outcome);
        assert_eq!(channel.save().unwrap(), save);
    }

    let mut restored = Channel::restore(&save).unwrap();
    assert_eq!(record(&mut restored, 1, 0), Ok(1_000_000));
    assert_eq!(close(&mut restored, 1), Ok(statement(-6, (1, 2_968_507, 5, ends, [1, 0, 1, 0]))));
}

#[test]
fn the_scale_changes_twice_in_a_later_period() {
    let mut channel = Channel::new(&ExponentRange { lowest: -4, highest: 0 }, 0).unwrap();
    assert_eq!(record(&mut channel, 3, 0), Ok(3));
    assert_eq!(close(&mut channel, 1), Ok(statement(0, (1, 3, 1, Some((3, 3)), [0; 4]))));
    assert_eq!(record(&mut channel, 2, 0), Ok(2));
    assert_eq!(refine(&mut channel, -1), Ok(()));
    assert_eq!(refine(&mut channel, -2), Ok(()));
    assert_eq!(record(&mut channel, 25, -2), Ok(25));
    assert_eq!(close(&mut channel, 2), Ok(statement(-2, (2, 225, 2, Some((25, 200)), [0; 4]))));
    assert_eq!(channel.totals().unwrap(), Totals { sum: 525, count: 3, scale: -2 });
}

#[test]
fn an_empty_channel_goes_eighteen_places_finer() {
    let mut channel = Channel::new(&ExponentRange { lowest: 0, highest: 0 }, 0).unwrap();
    assert_eq!(refine(&mut channel, -18), Ok(()));
    assert_eq!(channel.statement().unwrap(), empty(-18, 1));
    assert_eq!(record(&mut channel, 9, 0), Ok(9_000_000_000_000_000_000));
    assert_eq!(record(&mut channel, 10, 0), Err(Refusal::TooLarge));
}

#[test]
fn a_statement_that_is_sent_again_after_a_change_of_scale_and_a_restart_is_the_same() {
    let mut channel = Channel::restore(&sample_save()).unwrap();
    assert_eq!(refine(&mut channel, -4), Ok(()));

    let save = channel.save().unwrap();
    let totals = Totals { sum: 39_340, count: 4, scale: -4 };
    let second = (2, 12_000, 1, Some((12_000, 12_000)), [0, 0, 1, 0]);
    assert_eq!(save, with_closed_scale(&written((-4, 0), totals.clone(), second, FIRST), -3));

    let mut restored = Channel::restore(&save).unwrap();
    assert_eq!(refine(&mut restored, -4), Ok(()));
    assert_eq!(close(&mut restored, 1), Ok(statement(-3, FIRST)));

    // With both periods at one scale again, version 1 will do.
    assert_eq!(close(&mut restored, 2), Ok(statement(-4, second)));
    let third = (3, 0, 0, None, [0; 4]);
    assert_eq!(restored.save().unwrap(), written((-4, 0), totals, third, second));
}

#[test]
fn each_reason_to_keep_the_scale_arrives_as_its_own_case() {
    let mut channel = Channel::restore(&sample_save()).unwrap();
    assert_eq!(refine(&mut channel, i32::MAX), Err(ScaleError::Coarser));
    assert_eq!(refine(&mut channel, i32::MIN), Err(ScaleError::NothingFits));
    assert_eq!(refine(&mut channel, -19), Err(ScaleError::ReadingTooLarge));
    assert_eq!(channel.save().unwrap(), sample_save());

    // With this lowest exponent, the range reaches any finer scale.
    let save = altered(&sample_save(), &[(16, i32::MIN.into())]);
    let mut channel = Channel::restore(&save).unwrap();
    assert_eq!(refine(&mut channel, i32::MIN), Err(ScaleError::TotalTooLarge));
    assert_eq!(channel.save().unwrap(), save);
}

#[test]
fn a_statement_counts_the_readings_that_are_whole_units_and_tallies_the_rest() {
    let mut channel = Channel::new(&ExponentRange { lowest: -4, highest: -2 }, 0).unwrap();
    assert_eq!(record(&mut channel, 300, -2), Ok(3));
    assert_eq!(record(&mut channel, -20000, -4), Ok(-2));
    assert_eq!(record(&mut channel, 250, -2), Err(Refusal::TooPrecise));
    assert_eq!(record(&mut channel, 0, -3), Ok(0));
    assert_eq!(record(&mut channel, 3, 0), Err(Refusal::ExponentOutOfRange));
    assert_eq!(channel.statement().unwrap(), statement(0, (1, 1, 3, Some((-2, 3)), [1, 0, 1, 0])));
}

#[test]
fn a_closed_period_with_only_refusals_keeps_its_scale_in_a_save() {
    let mut channel = Channel::new(&ExponentRange { lowest: -4, highest: 0 }, -3).unwrap();
    for _ in 0..2 {
        assert_eq!(record(&mut channel, 12345, -4), Err(Refusal::TooPrecise));
    }
    let first = || statement(-3, (1, 0, 0, None, [0, 0, 2, 0]));
    assert_eq!(close(&mut channel, 1), Ok(first()));
    assert_eq!(refine(&mut channel, -4), Ok(()));
    let save = channel.save().unwrap();
    assert_eq!(save.len(), 236);
    assert_eq!(save[232..], [0x19, 0x99, 0x94, 0xf6]);

    let mut restored = Channel::restore(&save).unwrap();
    assert_eq!(close(&mut restored, 1), Ok(first()));
    assert_eq!(close(&mut restored, 2), Ok(empty(-4, 2)));
    let save = restored.save().unwrap();
    assert_eq!(save.len(), 228);
    assert_eq!(save[224..], [0x74, 0x51, 0xf8, 0xcc]);
}

#[test]
fn a_save_is_version_1_again_once_the_earlier_periods_have_enough_readings_for_their_sum() {
    let assert_saves = |channel: &Channel, size: usize| {
        let save = channel.save().unwrap();
        assert_eq!(save.len(), size);
        let totals = Channel::restore(&save).unwrap().totals().unwrap();
        assert_eq!((totals.sum, totals.scale), (92233720368547758070, -1));
    };

    // At the finer scale, it takes ten readings of 64 bits to make up the first one.
    for (zeros, last_size) in [(9, 228), (8, 236)] {
        let mut channel = Channel::new(&ExponentRange { lowest: 0, highest: 0 }, 0).unwrap();
        record(&mut channel, MAX, 0).unwrap();
        close(&mut channel, 1).unwrap();
        refine(&mut channel, -1).unwrap();
        close(&mut channel, 2).unwrap();
        assert_saves(&channel, 236);

        for _ in 0..zeros {
            record(&mut channel, 0, 0).unwrap();
        }
        close(&mut channel, 3).unwrap();
        assert_saves(&channel, 236);

        close(&mut channel, 4).unwrap();
        assert_saves(&channel, last_size);
    }
}

#[test]
fn a_channel_keeps_its_range_across_a_finer_scale_and_a_restore() {
    let mut channel = Channel::new(&ExponentRange { lowest: -4, highest: 0 }, -3).unwrap();
    record(&mut channel, -12, -1).unwrap();
    refine(&mut channel, -6).unwrap();
    let save = channel.save().unwrap();

    let mut restored = Channel::restore(&save).unwrap();
    assert_eq!(call_error(restored.poll(&Sensor(Some((7, -6))))).kind, stet::ErrorKind::Aborted);
    assert_eq!(restored.save().unwrap(), save);
    assert_eq!(record(&mut restored, 7, -6), Err(Refusal::ExponentOutOfRange));
    let open = (1, -1_200_000, 1, Some((-1_200_000, -1_200_000)), [1, 0, 0, 0]);
    assert_eq!(restored.statement().unwrap(), statement(-6, open));
}

#[test]
fn a_large_reading_in_the_final_period_holds_up_a_finer_scale_for_good() {
    let totals = Totals { sum: MAX.into(), count: 1, scale: 0 };
    let open = (MAX, MAX.into(), 1, Some((MAX, MAX)), [0; 4]);
    let save = written((0, 0), totals, open, (MAX - 1, 0, 0, None, [0; 4]));
    let mut channel = Channel::restore(&save).unwrap();
    assert_eq!(refine(&mut channel, -1), Err(ScaleError::ReadingTooLarge));
    assert_eq!(close(&mut channel, MAX), Err(CloseError::FinalPeriod));
    assert_eq!(refine(&mut channel, -1), Err(ScaleError::ReadingTooLarge));
    assert_eq!(close(&mut channel, MAX - 1), Ok(empty(0, MAX - 1)));
    assert_eq!(channel.save().unwrap(), save);
}

/// Has three threads record 1e0, 2e0 and 3e0 on one channel, 10,000 times each, while `bill` closes
/// its periods. Returns the statements that `bill` kept and then the open one, and the totals.
fn bill_among_readings(
    bill: impl FnOnce(&Mutex<Channel>, &mut Vec<Statement>),
) -> (Vec<Statement>, Totals) {
    let shared = &Mutex::new(Channel::new(&ExponentRange { lowest: 0, highest: 0 }, 0).unwrap());
    let mut statements = Vec::new();
    thread::scope(|scope| {
        for value in 1..=3 {
            scope.spawn(move || {
                for _ in 0..10_000 {
                    record(&mut shared.lock().unwrap(), value, 0).unwrap();
                }
            });
        }

        bill(shared, &mut statements);
    });

    let channel = shared.lock().unwrap();
    statements.push(channel.statement().unwrap());
    (statements, channel.totals().unwrap())
}

#[test]
fn readings_from_several_threads_are_each_billed_once_while_another_closes_and_restores() {
    let (statements, totals) = bill_among_readings(|shared, statements| {
        for period in 1..=1000 {
            let closed = close(&mut shared.lock().unwrap(), period).unwrap();
            let mut channel = shared.lock().unwrap();
            *channel = Channel::restore(&channel.save().unwrap()).unwrap();
            assert_eq!(close(&mut channel, period).unwrap(), closed);
            statements.push(closed);
        }
    });

    assert_eq!(statements.iter().map(|it| it.sum).sum::<i128>(), 60_000);
    assert_eq!(statements.iter().map(|it| it.count).sum::<i64>(), 30_000);
    assert_eq!(totals, Totals { sum: 60_000, count: 30_000, scale: 0 });
}

#[test]
fn readings_from_several_threads_keep_their_worth_while_another_changes_the_scale() {
    let (statements, totals) = bill_among_readings(|shared, statements| {
        for places in 1..=18 {
            // This spreads the changes among the readings.
            while shared.lock().unwrap().totals().unwrap().count < i64::from(places) * 1000 {
                thread::yield_now();
            }

            statements.push(close(&mut shared.lock().unwrap(), places.into()).unwrap());
            refine(&mut shared.lock().unwrap(), -places).unwrap();
        }
    });

    let sum = 60_000 * 10i128.pow(18);
    let worth = |it: &Statement| it.sum * 10i128.pow((it.scale + 18) as u32);
    assert_eq!(statements.iter().map(worth).sum::<i128>(), sum);
    assert_eq!(totals, Totals { sum, count: 30_000, scale: -18 });
}
