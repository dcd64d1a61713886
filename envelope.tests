fn sample(version: Version) -> List<u8> { seal(Contents { figures: [-2; figure_count], version }) }

// Intact bytes of any version and size, with zeros for their figures.
fn intact(stated_version: Int, size: Int) -> List<u8> {
  var bytes = List<u8>()
  bytes.put_le_i64(stated_version)
  bytes.put_le_i64(size)
  bytes.grow_to(size - 4, 0)
  bytes.put_le32(crc.crc32(0, bytes))
  bytes
}

test "any figures come back as they were sealed" (contents: Contents) {
  expect unseal(seal(contents)) == contents
}

test "bytes that are cut short or added to are damaged" {
  bytes = sample(each(:one, :two(-2)))
  for size in 0..bytes.size { expect unseal(bytes[..size]) fails :damaged }
  expect unseal(bytes + [0]) fails :damaged
  expect unseal(bytes + bytes) fails :damaged

  // This ends with the right checksum of all that comes before it.
  var longer = copy bytes
  longer.put_le32(crc.crc32(0, longer))
  expect unseal(longer) fails :damaged
}

test "bytes with any one bit changed are damaged, even in the version" {
  var bytes = sample(each(:one, :two(-2)))
  for at in 0..bytes.size {
    for bit in 0..8 {
      bytes[at] ^= u8(1 << bit)
      expect unseal(bytes) fails :damaged
      bytes[at] ^= u8(1 << bit)
    }
  }
}

test "another version is unknown, whatever its length" {
  expect unseal(
    intact(each(0, 3, -1, (1 << 32) + 1), each(20, 228, 236, 600))
  ) fails :unknown_version
}

test "version 1 has just one length" {
  expect unseal(intact(1, 228)) == Contents { figures: [0; figure_count] }
  expect unseal(intact(1, each(20, 227, 229, 236))) fails :damaged
}

test "version 2 has just one length" {
  expect unseal(intact(2, 236)) == Contents { figures: [0; figure_count], version: :two(0) }
  expect unseal(intact(2, each(20, 228, 235, 237, 600))) fails :damaged
}
