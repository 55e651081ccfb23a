import crc
import io
import system { FakeDisk }
import ./record { encode }

with Fs, Disk, FileInfo, FileControl = FakeDisk.new()

fn pieces_of(bytes: [u8]) -> List<Piece> {
  Fs.files["journal"] = copy bytes
  var input = io.reader("journal"), seen = Fingerprint {}, pieces = List<Piece>()
  while read_piece(edit input, edit seen) is some(piece) { pieces.push(piece) }

  // However the bytes are split up, each has been seen once.
  expect seen == Fingerprint { size: bytes.size, checksum: crc.crc64(0, bytes) }
  pieces
}

fn numbered(index: Int) -> Record {
  Record { cycle: 1, elapsed: index * 1000, microamps: 500_000, microvolts: 3_700_000 }
}

// The bytes of the numbered records from `first` up to `end`.
fn written(first: Int, end: Int) -> List<u8> {
  List.filled_by(end - first, i => encode(numbered(first + i))).join([])
}

// The pieces that those records should be read as.
fn intact(first: Int, end: Int) -> List<Piece> {
  List.filled_by(end - first, i => Piece.intact(numbered(first + i)))
}

fn corrupt(offset: Int, size: Int) -> List<Piece> { [:corrupt(Span { offset, size })] }
fn torn_tail(offset: Int, size: Int) -> List<Piece> { [:torn_tail(Span { offset, size })] }
fn zeros(size: Int) -> List<u8> { List.filled(size, u8(0)) }

test "an undamaged journal gives its records" (records: List<Record>) {
  expect pieces_of(records.flat_map(r => encode(r))) == records.map(r => Piece.intact(r))
}

test "a journal that's cut anywhere keeps each whole record" {
  for size in 0..=3 * 28 {
    (whole, left_over) = (size / 28, size % 28)
    tail = if left_over == 0 { [] } else { torn_tail(whole * 28, left_over) }
    expect pieces_of(written(0, 3)[..size]) == intact(0, whole) + tail
  }
}

test "a last record that trails off in zeros is torn" {
  for kept in 0..28 {
    bytes = concat([written(0, 3)[..56 + kept], zeros(28 - kept)])
    expect pieces_of(bytes) == intact(0, 2) + torn_tail(56, 28)
  }
}

test "a flipped bit is corruption, even in the last record" {
  for bit in 0..3 * 28 * 8 {
    var bytes = written(0, 3)
    bytes[bit / 8] ^= u8(1) << (bit % 8)
    hit = bit / 8 / 28
    expect pieces_of(bytes) == intact(0, hit) + corrupt(hit * 28, 28) + intact(hit + 1, 3)
  }
}

test "a torn record that the tester appended to is corruption" {
  for kept in 1..28 {
    bytes = concat([written(0, 2)[..28 + kept], written(2, 4)])
    expect pieces_of(bytes) == intact(0, 1) + corrupt(28, kept) + intact(2, 4)
  }
}

test "damage at the end that's longer than one record is corruption" {
  expect pieces_of(written(0, 2) + zeros(29)) == intact(0, 2) + corrupt(56, 29)
  expect pieces_of(written(0, 3)[..60] + zeros(25)) == intact(0, 2) + corrupt(56, 29)

  // Less than a whole start marker can't be told from the damage before it.
  var bytes = written(0, 3)
  bytes[40] ^= 1
  for kept in 0..4 {
    expect pieces_of(bytes[..56 + kept]) == intact(0, 1) + corrupt(28, 28 + kept)
  }
}

test "a short tail that doesn't begin like a record is corruption" {
  expect pieces_of(concat([written(0, 1), "hello"])) == intact(0, 1) + corrupt(28, 5)
}

test "a short tail whose checksum or end marker is already wrong is corruption" {
  // The last record was finished, and then lost a byte.
  for lost in 28..55 {
    var bytes = written(0, 2)
    _ = bytes.remove(lost)
    expect pieces_of(bytes) == intact(0, 1) + corrupt(28, 27)
  }

  // Its checksum fails, which the zero at its end can't explain.
  var bytes = written(0, 2)
  bytes[42] ^= 1
  bytes[55] = 0
  expect pieces_of(bytes) == intact(0, 1) + corrupt(28, 28)
}

test "corruption and a torn tail are both found" {
  bytes = concat([zeros(5), written(0, 2)[..40]])
  expect pieces_of(bytes) == corrupt(0, 5) + intact(0, 1) + torn_tail(33, 12)
}

test "a torn tail is found right after corruption, from its start marker on" {
  var damaged = written(0, 2)
  damaged[40] ^= 1
  for kept in 4..28 {
    for padding in 0..=28 - kept {
      bytes = concat([damaged, written(2, 3)[..kept], zeros(padding)])
      expect pieces_of(bytes) == intact(0, 1) + corrupt(28, 28) + torn_tail(56, kept + padding)
    }
  }
}

// The reader's first chunk ends at byte 4096, which must not look like the end of the file.
test "damage at the edge of a read is not a torn tail" {
  for size in 1..=90 {
    bytes = written(0, 144) + zeros(size) + written(144, 146)
    expect pieces_of(bytes) == intact(0, 144) + corrupt(4032, size) + intact(144, 146)
  }

  for lead in 1..=28 {
    bytes = zeros(lead) + written(0, 145) + zeros(28) + written(145, 146)
    expect pieces_of(bytes)
      == corrupt(0, lead) + intact(0, 145) + corrupt(lead + 4060, 28) + intact(145, 146)
  }

  for lead in 4060..4100 {
    bytes = concat([zeros(lead), written(0, 1)[..10], zeros(18), written(1, 2)])
    expect pieces_of(bytes) == corrupt(0, lead + 28) + intact(1, 2)
  }
}
