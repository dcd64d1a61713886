//! Calls the built library on a heap that's used up.
mod support;

use stet_rescale::Tallies;
use support::{heap, started_channel, statement_with, Sensor};

#[test]
fn a_sensor_is_sampled_with_no_spare_memory() {
    let mut channel = started_channel();
    let answers = [Some((12, -1)), Some((12345, -4)), None];
    let units = heap::used_up(|| answers.map(|answer| channel.poll(&Sensor(answer)).ok()));
    assert_eq!(units, [Some(1200), None, None]);

    let refused = Tallies { too_precise: 1, ..Tallies::default() };
    assert_eq!(channel.statement().unwrap(), statement_with(refused));
}
