import codec

const example = Record {
  cycle: 7,
  elapsed: 0x0102_0304_0506,
  microamps: -1_500_000,
  microvolts: 3_700_000,
}

// These bytes were made with Python's struct and zlib.
test "the layout matches an independent encoder" {
  expect codec.hex(encode(example)) == "43434a3107000000060504030201a01ce9ff2075380054730bcd0d0a"
}

test "a record reads back, whatever follows it" (record: Record, following: List<u8>) {
  expect decode(encode(record) + following) == record
}

test "a record that's cut short is refused" {
  for size in 0..record_size { expect decode(encode(example)[..size]) is none }
}

test "a record with a flipped bit is refused" (record: Record) {
  for bit in 0..record_size * 8 {
    var bytes = encode(record)
    bytes[bit / 8] ^= u8(1) << (bit % 8)
    expect decode(bytes) is none
  }
}
