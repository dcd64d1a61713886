// The outside of a save: its version, its length and its checksum, around a row of figures.
// README.md gives the layout, and gateways have stored it, so a change needs a new version.

import crc

// Why bytes weren't restored. It's the first of these that applies.
pub type RestoreError =
  // Their length or their checksum is wrong.
  | damaged
  // They're intact, but in a format that this library doesn't know.
  | unknown_version
  // Their figures contradict each other.
  | inconsistent

RestoreError is Shown {
  fn text(self) -> Text {
    match self {
      :damaged => "the save is damaged"
      :unknown_version => "the save has an unknown format version"
      :inconsistent => "the save's figures contradict each other"
    }
  }
}

const version = 1
const figure_count = 26
const header_size = 16
const checksum_size = 4
const save_size = header_size + 8 * figure_count + checksum_size

pub type Figures = [Int; figure_count]

pub fn seal(figures: Figures) -> List<u8> {
  var bytes = List<u8>()
  bytes.put_le_i64(version)
  bytes.put_le_i64(save_size)
  for figure in figures { bytes.put_le_i64(figure) }
  bytes.put_le32(crc.crc32(0, bytes))
  bytes
}

pub fn unseal(bytes: [u8]) -> Figures fails RestoreError {
  // A save states its own length, so that another version's can be told from a damaged one even if
  // it's longer or shorter.
  if bytes.size < header_size + checksum_size or bytes.le_i64(8) != bytes.size { fail :damaged }
  end = bytes.size - checksum_size
  if bytes.load_le32(end) != crc.crc32(0, bytes[..end]) { fail :damaged }
  if bytes.le_i64(0) != version { fail :unknown_version }
  if bytes.size != save_size { fail :damaged }

  var figures = [0; figure_count]
  for at in 0..figure_count {
    figures[at] = Int.wrap(bytes.load_le64(header_size + 8 * at))
  }

  figures
}
