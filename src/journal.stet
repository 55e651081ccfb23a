// Splits a journal into intact records, corrupt stretches and a torn tail. It reads a little at a
// time, so a journal can be larger than memory.
import io
import system
import ./record {
  Record, decode, is_partly_written, is_plainly_unfinished, is_unfinished, record_size,
  size_of_damage, start_marker, starts_intact, starts_intact_or_torn,
}
import ./source { Fingerprint }

pub data Span { offset: Int, size: Int }

pub type Piece = intact(Record) | corrupt(Span) | torn_tail(Span)

// Whether `piece` is a true account of a journal's bytes from `start` up to `end`. Only one
// piece fits any start.
pub spec fn describes(piece: Piece, contents: [u8], start: Int, end: Int) -> Bool {
  0 <= start < end <= contents.size and match piece {
    :intact(record) => end == start + 28 and decode(contents[start..end]) == some(record)
    :corrupt(span) => span.offset == start
      and span.size == end - start
      and not is_unfinished(contents[start..])
      and (end == contents.size or is_intact_or_torn_at(contents, end))
      and every at in start..end { not is_intact_or_torn_at(contents, at) }
    :torn_tail(span) => span.offset == start
      and span.size == end - start
      and end == contents.size
      and span.size <= 28
      and is_unfinished(contents[start..])
      and not starts_intact(contents[start..])
  }
}

// Whether a record can be made out here, either intact or torn off by the end of the file.
pub spec fn is_intact_or_torn_at(contents: [u8], at: Int) -> Bool {
  0 <= at <= contents.size
    and (starts_intact(contents[at..]) or is_plainly_unfinished(contents[at..]))
}

// A piece and the bytes that it was read from. Only claims use this.
pub data Part { piece: Piece, start: Int, end: Int }

// Whether the parts are a true account of the first `size` bytes, with no gap and no overlap.
pub spec fn covers(parts: [Part], contents: [u8], size: Int) -> Bool {
  size == end_of(parts, parts.size) and every at, part in parts {
    part.start == end_of(parts, at) and describes(part.piece, contents, part.start, part.end)
  }
}

// Where the first `count` parts end.
pub spec fn end_of(parts: [Part], count: Int) -> Int {
  if 0 < count <= parts.size { parts[count - 1].end } else { 0 }
}

// Buffers a record's worth of bytes, and one more to show whether the file goes on after it.
// Returns how many there are, and adds any that are new to `seen`.
inline fn look_ahead(edit input: io.Reader, edit seen: Fingerprint) -> Int fails io.Error {
  already = input.buffered().size
  available = input.fill(record_size + 1)
  if available > already { seen.add(input.buffered()[already..]) }
  available
}

// Returns the next piece, or none at the end of the journal. `seen` is all that has been read.
pub fn read_piece(edit input: io.Reader, edit seen: Fingerprint) -> Piece? fails io.Error {
  require input.end == system.no_limit

  claim never uses files except [files.read]
  claim fails == (io.Reader.fill failed)

  // Reading stops only at the real end of the file, and never passes over an intact record.
  claim every contents: List<u8> {
    if succeeds and io.holds(input.name, contents) and (old input).position() <= contents.size {
      match result {
        some(piece) => describes(piece, contents, (old input).position(), input.position())
        none => (old input).position() == contents.size
      }
    }
  }

  // An unfinished last record is always called a torn tail, and not corruption.
  claim every contents: List<u8> {
    if succeeds
        and io.holds(input.name, contents)
        and (old input).position() < contents.size
        and is_unfinished(contents[(old input).position()..]) {
      result is some(:torn_tail(_))
    }
  }

  // A last record that was written to its end is never excused as a torn tail.
  claim every contents: List<u8> {
    if succeeds
        and io.holds(input.name, contents)
        and (old input).position() + 28 <= contents.size
        and contents[contents.size - 1] != 0 {
      result is not some(:torn_tail(_))
    }
  }

  offset = input.position()
  available = look_ahead(edit input, edit seen)
  if available == 0 { return none }

  if decode(input.buffered()) is some(intact) {
    input.skip(record_size)
    return :intact(intact)
  }

  if is_partly_written(input.buffered()) {
    input.skip(available)
    return :torn_tail(Span { offset, size: available })
  }

  // The next record may be at any offset, since a restarted tester can append to a torn record.
  input.skip(1)
  while look_ahead(edit input, edit seen) > 0 and not starts_intact_or_torn(input.buffered()) {
    invariant offset < input.position()
    invariant every contents: List<u8> {
      if io.holds(input.name, contents) and offset <= contents.size {
        input.position() <= contents.size
          and every at in offset..input.position() { not is_intact_or_torn_at(contents, at) }
      }
    }

    input.skip(1 + size_of_damage(input.buffered()[1..]))
  }

  :corrupt(Span { offset, size: input.position() - offset })
}

// Whether there's an intact record anywhere in the file, which makes it a journal.
pub fn holds_intact_record(file: io.File) -> Bool fails io.Error {
  claim never uses files except [files.read]
  claim fails == (io.Reader.fill failed)
  claim every contents: List<u8> {
    if succeeds and io.holds(file.name, contents) {
      result == any at in 0..contents.size { starts_intact(contents[at..]) }
    }
  }

  var input = file.reader()
  while input.fill(record_size) >= record_size {
    invariant every contents: List<u8> {
      if io.holds(file.name, contents) {
        input.position() <= contents.size
          and every at in 0..input.position() { not starts_intact(contents[at..]) }
      }
    }

    if decode(input.buffered()) is not none { return true }
    input.skip(1 + input.buffered()[1..].find_or_end(start_marker[0]))
  }

  false
}
