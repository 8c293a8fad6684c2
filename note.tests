import codec

const sample = Note {
  secret: [0, 1, 2, 3, 4, 5, 6, 7, 8, 9, 10, 11, 12, 13, 14, 15],
  host: 0x0a00_0001,
  first_limit: 0x1234,
  limit: 0x1122_3344_5566_7788,
}

// The checksum was worked out with another implementation of SipHash-2-4.
test "a note's bytes are as documented" {
  expect codec.hex(sample.encode())
    == "000102030405060708090a0b0c0d0e0f0a00000100000000000012341122334455667788cdbd58843f4fbe89"
}

test "a note reads back" (note: Note) { expect Note.decode(note.encode()) == note }

test "a note with any one bit flipped is damaged" (note: Note) {
  for bit in 0..8 * note_size {
    var bytes = note.encode()
    bytes[bit / 8] ^= u8(1) << (bit % 8)
    expect Note.decode(bytes) is none
  }
}

test "a count that's too large for an Int is damage, even with a good checksum" {
  var bytes = sample.encode()
  bytes[each(20, 28)] = 0x80
  bytes.store_be64(checksum_at, checksum(bytes[..checksum_at]))
  expect Note.decode(bytes) is none
}

test "a blank or erased block isn't a note" {
  expect Note.decode([each(u8(0), u8(0xff)); note_size]) is none
}

expect note_size <= 64
