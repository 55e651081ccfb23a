// One record of a journal, and its bytes. A journal is a series of records, with no header.
//
//   offset  size
//        0     4  the start marker, "CCJ1"
//        4     4  the cycle number, unsigned
//        8     6  the elapsed-time counter in milliseconds, unsigned
//       14     4  the current in microamps, signed
//       18     4  the voltage in microvolts, signed
//       22     4  the CRC-32 of the 22 bytes before it
//       26     2  the end marker, CR LF
//
// Numbers are little-endian. The start marker lets a reader find its place again after damage. The
// end marker means that a finished record never ends in zero, as an interrupted write can.
must not panic

import crc

pub const record_size = 28

const checksum_offset = 22
const end_marker_offset = 26
pub const start_marker: [u8; 4] = ['C', 'C', 'J', '1']
const end_marker: [u8; 2] = ['\r', '\n']

pub type Milliseconds = Int where 0 <= it < 1 << 48

pub data Record {
  cycle: u32,
  elapsed: Milliseconds,
  microamps: i32,  // This is positive while the cell charges, and negative while it's drained.
  microvolts: i32,
}

pub fn encode(record: Record) -> List<u8> {
  claim result.size == record_size
  claim decode(result) == some(record)

  var bytes = List<u8>()
  bytes.reserve(record_size)
  bytes.extend(start_marker)
  bytes.put_le32(record.cycle)
  bytes.put_le32(u32(record.elapsed % (1 << 32)))
  bytes.put_le16(u16(record.elapsed / (1 << 32)))
  bytes.put_le32(u32.wrap(record.microamps))
  bytes.put_le32(u32.wrap(record.microvolts))
  sealed(bytes)
}

// Finishes a record whose start marker and fields have been written.
fn sealed(take bytes: List<u8>) -> List<u8> {
  bytes.put_le32(crc.crc32(0, bytes))
  bytes.extend(end_marker)
  bytes
}

// Whether the bytes begin with a whole record whose markers and checksum are right.
pub spec fn starts_intact(bytes: [u8]) -> Bool {
  bytes.size >= 28
    and bytes[0] == 'C'
    and bytes[1] == 'C'
    and bytes[2] == 'J'
    and bytes[3] == '1'
    and bytes.load_le32(22) == crc.crc32_of(0, bytes[..22])
    and bytes[26] == '\r'
    and bytes[27] == '\n'
}

// The number that 32 bits stand for in two's complement.
spec fn signed(bits: Int) -> Int {
  if bits < 1 << 31 { bits } else { bits - (1 << 32) }
}

// Reads the record that the bytes begin with. Returns none if it's cut short or damaged.
pub fn decode(bytes: [u8]) -> Record? {
  claim (result is not none) == starts_intact(bytes)

  // Each field is where the layout says. A round trip would pass with two of them swapped.
  claim if result is some(record) {
    record.cycle == little_endian(bytes[4..8])
      and record.elapsed == little_endian(bytes[8..14])
      and record.microamps == signed(little_endian(bytes[14..18]))
      and record.microvolts == signed(little_endian(bytes[18..22]))
  }

  if bytes.size < record_size or not bytes.starts_with(start_marker) { return none }
  if bytes[end_marker_offset..record_size] != end_marker { return none }
  if bytes.load_le32(checksum_offset) != crc.crc32(0, bytes[..checksum_offset]) { return none }

  Record {
    cycle: bytes.load_le32(4),
    elapsed: Int(bytes.load_le32(8)) + Int(bytes.load_le16(12)) * (1 << 32),
    microamps: i32.wrap(bytes.load_le32(14)),
    microvolts: i32.wrap(bytes.load_le32(18)),
  }
}

// A record with any one byte changed is never taken for a good one.
pub proof fn a_changed_byte_is_noticed(bytes: [u8], at: Int, byte: u8) {
  require starts_intact(bytes), 0 <= at < record_size, byte != bytes[at]
  claim not starts_intact(bytes.with_item_at(at, byte))

  if at < checksum_offset {
    crc.crc32_shows_change(0, bytes[..checksum_offset], at, byte)
  }
}

// Whether the last bytes of a file could be one record whose write was interrupted. A file can grow
// before its data reaches the disk, so the unwritten part may be missing or may read as zeros.
pub fn is_partly_written(tail: [u8]) -> Bool {
  // A record that was written to its end, or anything longer, is never excused as unfinished.
  claim if result { tail.size < 28 or (tail.size == 28 and tail[27] == 0) }

  // Every unfinished record is recognized, wherever the write stopped, and nothing else is.
  claim result == is_unfinished(tail)

  if tail.size > record_size { return false }
  var written = tail.size
  while written > 0 and tail[written - 1] == 0 { written -= 1 }

  // The record that was being written. Any fields will do where the write didn't reach them.
  var fields = copy tail
  fields.grow_to(checksum_offset, 0)
  whole = sealed(concat([start_marker, fields[start_marker.size..checksum_offset]]))
  written < record_size and whole.starts_with(tail[..written])
}

// Whether a reader that's looking for its place after damage has found it. `rest` has to be all
// that's left of the file, or else longer than one record.
pub fn starts_intact_or_torn(rest: [u8]) -> Bool {
  claim result == (starts_intact(rest) or is_plainly_unfinished(rest))

  rest.starts_with(start_marker) and (decode(rest) is not none or is_partly_written(rest))
}

// How many of these bytes a reader that's looking for its place can pass over, whatever follows.
pub fn size_of_damage(bytes: [u8]) -> Int {
  claim 0 <= result <= bytes.size
  claim every at in 0..result { at + 28 < bytes.size and not starts_intact(bytes[at..]) }

  var size = 0
  while size + record_size < bytes.size and not starts_intact_or_torn(bytes[size..]) { size += 1 }
  size
}

// Whether `tail` is what an interrupted write of some intact record could leave, which may be
// nothing at all.
pub spec fn is_unfinished(tail: [u8]) -> Bool {
  tail.is_empty()
    or (tail.size <= 28
      and any whole: List<u8> { starts_intact(whole) and is_torn_from(tail, whole) })
}

// Whether `tail` is an unfinished record that got as far as its whole start marker. Only such a
// one can be found after damage, which could easily end in a zero or a C by itself.
pub spec fn is_plainly_unfinished(tail: [u8]) -> Bool {
  tail.starts_with("CCJ1") and is_unfinished(tail)
}

// Whether `tail` has fewer than 28 of the first bytes of `whole`, and then only zeros, if anything.
spec fn is_torn_from(tail: [u8], whole: [u8]) -> Bool {
  any written in 0..28 {
    written <= min(tail.size, whole.size)
      and (every at in 0..written { tail[at] == whole[at] })
      and (every at in written..tail.size { tail[at] == 0 })
  }
}
