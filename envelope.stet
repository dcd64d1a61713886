// The outside of a save: its version, its length and its checksum, around a row of figures.
// README.md gives the layout, and gateways have stored it, so a change needs a new version.

import crc
import ./reasons { RestoreError }

pub const figure_count = 26

// These are in bytes. The header is two figures, the version and then the length.
const figure_size = 8
const length_start = figure_size
const header_size = 2 * figure_size
const row_end = header_size + figure_size * figure_count
const checksum_size = 4

pub data Contents { figures: [Int; figure_count], version: Version = :one }

pub type Version =
  // The save holds just the row of figures.
  | one
  // The row is followed by the scale of the period that was closed last.
  | two(closed_scale: Int)

// A version as the header gives it.
type VersionNumber = Int where 1 <= it <= 2

// The spec functions and the claims give README.md's numbers and not the constants above, so that
// a slip in a constant fails a proof.

// Whether the bytes state their own length, and end with the checksum of all before it.
pub spec fn is_intact(bytes: [u8]) -> Bool {
  bytes.size >= 20
    and Int.wrap(bytes.load_le64(8)) == bytes.size
    and bytes.load_le32(bytes.size - 4) == crc.crc32_of(0, bytes[..bytes.size - 4])
}

// Whether the bytes are a save with these contents.
pub spec fn holds(bytes: [u8], contents: Contents) -> Bool {
  is_intact(bytes)
    and match contents.version {
      :one => bytes.size == 228 and Int.wrap(bytes.load_le64(0)) == 1
      :two(closed_scale) => bytes.size == 236
        and Int.wrap(bytes.load_le64(0)) == 2
        and Int.wrap(bytes.load_le64(224)) == closed_scale
    }
    and every at in 0..26 {
      Int.wrap(bytes.load_le64(16 + 8 * at)) == contents.figures[at]
    }
}

pub fn seal(contents: Contents) -> List<u8> {
  claim holds(result, contents)

  Contents { figures, version } = contents
  number = if version is :one { 1 } else { 2 }
  size = size_of(number)
  var bytes = List<u8>()
  bytes.put_le_i64(number)
  bytes.put_le_i64(size)
  for done, figure in figures {
    invariant bytes.size == header_size + figure_size * done
    invariant Int.wrap(bytes.load_le64(0)) == number
    invariant Int.wrap(bytes.load_le64(length_start)) == size
    invariant every at in 0..done {
      Int.wrap(bytes.load_le64(header_size + figure_size * at)) == figures[at]
    }

    bytes.put_le_i64(figure)
  }

  if version is :two(closed_scale) { bytes.put_le_i64(closed_scale) }
  bytes.put_le32(crc.crc32(0, bytes))
  bytes
}

pub fn unseal(bytes: [u8]) -> Contents fails RestoreError {
  claim if not is_intact(bytes) {
    fails :damaged
  } else if not 1 <= Int.wrap(bytes.load_le64(0)) <= 2 {
    fails :unknown_version
  } else if bytes.size != (if Int.wrap(bytes.load_le64(0)) == 1 { 228 } else { 236 }) {
    fails :damaged
  } else {
    succeeds and holds(bytes, result)
  }

  // A save states its own length, so that another version's can be told from a damaged one even if
  // it's longer or shorter.
  if bytes.size < header_size + checksum_size or bytes.le_i64(length_start) != bytes.size {
    fail :damaged
  }

  end = bytes.size - checksum_size
  if bytes.load_le32(end) != crc.crc32(0, bytes[..end]) { fail :damaged }
  number = VersionNumber.of(Int.wrap(bytes.load_le64(0))) else fail :unknown_version
  if bytes.size != size_of(number) { fail :damaged }

  var figures = [0; figure_count]
  for at in 0..figure_count {
    figures[at] = Int.wrap(bytes.load_le64(header_size + figure_size * at))
  }

  if number == 1 { return Contents { figures, version: :one } }
  Contents { figures, version: :two(closed_scale: Int.wrap(bytes.load_le64(row_end))) }
}

fn size_of(number: VersionNumber) -> Int {
  row_end + (if number == 1 { 0 } else { figure_size }) + checksum_size
}

// Intact bytes are no longer intact if they're cut short or added to.
pub proof fn another_length_shows(bytes: [u8], longer: [u8]) {
  require bytes.size < longer.size, longer[..bytes.size] == bytes

  claim not (is_intact(bytes) and is_intact(longer))
}

// Intact bytes are no longer intact if any one of them is changed.
pub proof fn a_changed_byte_shows(bytes: [u8], at: Int, byte: u8) {
  require is_intact(bytes), 0 <= at < bytes.size, byte != bytes[at]

  claim not is_intact(bytes.with_item_at(at, byte))

  if at < bytes.size - 4 { crc.crc32_shows_change(0, bytes[..bytes.size - 4], at, byte) }
}
