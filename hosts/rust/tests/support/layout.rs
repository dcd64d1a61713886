//! Writes statements and saves by hand. The saves follow README.md's layout and have their own
//! checksum, so they can't share a mistake with the library.
use stet_rescale::{Statement, Tallies, Totals};

/// A period's number, sum, count, lowest and highest, and tallies.
pub type Figures = (i64, i128, i64, Option<(i64, i64)>, [i64; 4]);

pub fn statement(scale: i32, (period, sum, count, ends, tallies): Figures) -> Statement {
    let [exponent_out_of_range, too_large, too_precise, channel_full] = tallies;
    let refused = Tallies { exponent_out_of_range, too_large, too_precise, channel_full };
    let (lowest, highest) = ends.unzip();
    Statement { period, scale, sum, count, lowest, highest, refused }
}

pub fn empty(scale: i32, period: i64) -> Statement {
    statement(scale, (period, 0, 0, None, [0; 4]))
}

/// Ends the bytes with their CRC-32.
fn with_checksum(bytes: &[u8]) -> Vec<u8> {
    let mut crc = !0u32;
    for &byte in bytes {
        crc ^= u32::from(byte);
        for _ in 0..8 {
            crc = (crc >> 1) ^ if crc & 1 == 1 { 0xedb8_8320 } else { 0 };
        }
    }
    [bytes, &(!crc).to_le_bytes()].concat()
}

/// Replaces the 64-bit numbers at the given offsets, and mends the checksum.
pub fn altered(save: &[u8], changes: &[(usize, i64)]) -> Vec<u8> {
    let mut bytes = save[..224].to_vec();
    for &(at, number) in changes {
        bytes[at..at + 8].copy_from_slice(&number.to_le_bytes());
    }
    with_checksum(&bytes)
}

/// A save of version 1.
pub fn written(range: (i64, i64), totals: Totals, open: Figures, closed: Figures) -> Vec<u8> {
    let mut bytes = [1, 228, range.0, range.1, totals.scale.into()].map(i64::to_le_bytes).concat();
    bytes.extend(totals.sum.to_le_bytes());
    bytes.extend(totals.count.to_le_bytes());
    for (period, sum, count, ends, tallies) in [open, closed] {
        let (lowest, highest) = ends.unwrap_or((0, 0));
        bytes.extend(period.to_le_bytes());
        bytes.extend(sum.to_le_bytes());
        bytes.extend([count, lowest, highest].map(i64::to_le_bytes).concat());
        bytes.extend(tallies.map(i64::to_le_bytes).concat());
    }
    with_checksum(&bytes)
}

/// Turns a save of version 1 into one of version 2.
pub fn with_closed_scale(save: &[u8], scale: i64) -> Vec<u8> {
    let header = [2, 236].map(i64::to_le_bytes).concat();
    with_checksum(&[&header, &save[16..224], &scale.to_le_bytes()].concat())
}

pub const NO_PERIOD: Figures = (0, 0, 0, None, [0; 4]);
pub const FIRST: Figures = (1, 2734, 3, Some((-500, 2000)), [1, 1, 1, 0]);
pub const SECOND: Figures = (2, 1200, 1, Some((1200, 1200)), [0, 0, 1, 0]);

/// A channel that has closed FIRST, and whose open period is SECOND.
pub fn sample_save() -> Vec<u8> {
    written((-4, 0), Totals { sum: 3934, count: 4, scale: -3 }, SECOND, FIRST)
}
