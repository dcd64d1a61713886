//! Calls the built library from coroutines that each have their own stack and channel.
mod support;

use gateway::sample;
use stet_rescale::{stet, Channel, Tallies};
use support::coroutine::{Coroutine, SlowSensor};
use support::{call_error, started_channel, statement_with, RANGE};

/// Has `N` coroutines make the call, resumes them in the given order, and returns each one's
/// channel and answer.
fn in_turns<const N: usize, T: Send>(
    turns: &[usize],
    call: impl Fn(&mut Channel) -> T + Sync,
) -> [(Channel, T); N] {
    let call = &call;
    let mut work = [(); N].map(|()| (started_channel(), None));
    let mut coroutines =
        work.each_mut().map(|(channel, answer)| Coroutine::new(|| *answer = Some(call(channel))));
    for &turn in turns {
        coroutines[turn].resume();
    }

    drop(coroutines);
    work.map(|(channel, answer)| (channel, answer.unwrap()))
}

fn assert_all_counted<const N: usize>(turns: &[usize]) {
    for (channel, answer) in in_turns::<N, _>(turns, |it| sample(it, RANGE, &SlowSensor)) {
        assert!(matches!(answer, Ok(1200)), "{answer:?} in the order {turns:?}");
        assert_eq!(channel.statement().unwrap(), statement_with(Tallies::default()));
    }
}

#[test]
fn two_coroutines_both_count_their_readings() {
    assert_all_counted::<2>(&[0, 1, 1, 0]);
    assert_all_counted::<2>(&[0, 1, 0, 1]);
}

/// Every order in which three coroutines can each have two turns.
fn every_order() -> Vec<[usize; 6]> {
    let all = (0..3usize.pow(6)).map(|n| [0, 1, 2, 3, 4, 5].map(|at| n / 3usize.pow(at) % 3));
    let is_fair = |turns: &[usize; 6]| {
        (0..3).all(|who| turns.iter().filter(|&&turn| turn == who).count() == 2)
    };
    let orders: Vec<_> = all.filter(is_fair).collect();
    assert_eq!(orders.len(), 90);
    orders
}

#[test]
fn no_order_of_three_coroutines_loses_a_good_reading() {
    for turns in every_order() {
        assert_all_counted::<3>(&turns);
    }
}

#[test]
fn polls_that_end_in_the_reverse_of_the_order_that_they_began_are_counted() {
    for (channel, answer) in in_turns::<3, _>(&[0, 1, 2, 2, 1, 0], |it| it.poll(&SlowSensor)) {
        assert_eq!(answer.unwrap(), 1200);
        assert_eq!(channel.statement().unwrap(), statement_with(Tallies::default()));
    }
}

#[test]
fn polls_that_end_out_of_turn_are_aborted_and_change_nothing() {
    for (channel, answer) in in_turns::<3, _>(&[0, 1, 2, 0, 1, 2], |it| it.poll(&SlowSensor)) {
        assert_eq!(call_error(answer).kind, stet::ErrorKind::Aborted);
        assert_eq!(channel.save().unwrap(), started_channel().save().unwrap());
    }
}
