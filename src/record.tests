test "the format, worked by hand" {
  cell = Cell { place: :crypt, slot: :goblins }
  change = Change { spell: 7, previous: 0x0101, cell, before: 2, after: 5 }
  bytes = encode(Record { lsn: 0x0102, entry: :change(change) })
  expect bytes[..16] == [2, 1, 0, 0, 2, 6, 1, 0, 7, 0, 0, 0, 1, 1, 0, 0]
  expect bytes[16..28] == [2, 0, 0, 0, 5, 0, 0, 0, 0, 0, 0, 0]
  expect bytes.le32(28) == crc.crc32c(0, bytes[..28])
}

test "a record reads back" (record: Record) { expect decode(encode(record)) == record }

test "a record that stops at any byte is refused, whatever fills the rest" (
  record: Record,
  filler: u8,
) {
  whole = encode(record)
  for kept in 0..record_size {
    expect decode(whole[..kept]) is none
    var torn = copy whole
    torn[kept..].fill(filler)
    expect torn == whole or decode(torn) is none
  }
}

test "a right checksum doesn't excuse an unknown kind, place, slot or name" {
  var bytes = encode(Record { lsn: 1, entry: :begin(1, :loot, :gate) })
  bytes[each(4..8)] = 99
  checksum = crc.crc32c(0, bytes[..checksum_at])
  bytes.store_le32(checksum_at, checksum)
  expect decode(bytes) is none
}
