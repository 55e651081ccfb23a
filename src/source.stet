// Remembers which file a journal was read from and what it held, since another program may move or
// change it during a run. This is the one place that notices such a change.
import crc
import file_details
import io
import unix { Metadata }

// Enough of some bytes to know them again. It isn't a CRC-32, since that of records which end in
// their own CRC-32 is the same whatever they hold.
pub data Fingerprint { size: Int = 0, checksum: u64 = 0 }

pub fn Fingerprint.add(edit self, bytes: [u8]) {
  @size += bytes.size
  @checksum = crc.crc64(@checksum, bytes)
}

pub data Source {
  path: Path,                          // the name that it was opened by
  opened: Metadata,                    // the file, before any of it was read
  seen: Fingerprint = Fingerprint {},  // all that has been read
}

pub table Change | verb: LogLine {
  cut_short      | "got shorter"
  written_over   | "changed"
}

// The failure for a journal that changes before the read ends.
pub data Changed { path: Text, change: Change }

pub Changed is Shown {
  fn text(self) -> LogLine { "{@path}: it {@change.verb} while it was being read" }
}

// Fails if the journal has changed, other than by growing. Call it once the read has stopped, with
// the failure that stopped it, or none if it reached the end.
pub fn Source.confirm(self, file: io.File, input: io.Reader, failure: io.Error?)
    fails io.Error | Changed {
  claim never uses files except [files.read]

  // A Reader says :busy of a file that ends too soon, and of one that really is busy. A file that
  // was emptied and filled again, as by cp, may be back to its full size, so its bytes count too.
  found: Change? = match failure?.reason {
    some(:busy) if got_shorter(file, input) => :cut_short
    some(:busy) | none => @change_in(file)
    some(_) => none  // No other failure is a sign of a change.
  }

  if found is some(change) { fail Changed { path: file.name, change } }
}

// Whether the file is shorter than when `input` began on it.
fn got_shorter(file: io.File, input: io.Reader) -> Bool {
  size_when_opened = input.size() else return false  // A pipe has none.
  size_now = file.size() catch _ { return false }    // Then the read's own failure stands.
  size_now < size_when_opened
}

// What has happened to the bytes that were read from `file`, if it no longer holds them.
fn Source.change_in(self, file: io.File) -> Change? fails io.Error {
  if @opened.kind is not :file { return none }  // A pipe can't be read again.

  // Only a file that has been touched is worth reading again. Unlike `modified`, `changed` can't be
  // put back, as by cp -p.
  now = file_details.metadata_of(file)
  if (now.size, now.modified, now.changed) == (@opened.size, @opened.modified, @opened.changed) {
    return none
  }

  held = fingerprint_of(file, @seen.size)
  if held.size < @seen.size { return :cut_short }
  if held != @seen { :written_over } else { none }
}

// Whether `file`, under whatever name, is the journal that was read. Nothing says which file a pipe
// was filled from, so any that holds just the same bytes may be that one.
pub fn Source.may_be(self, file: io.File) -> Bool fails io.Error {
  stat = file.stat()
  if @opened.kind is not :pipe {
    return stat.device == @opened.device and stat.inode == @opened.inode
  }

  stat.size == @seen.size and fingerprint_of(file, stat.size) == @seen
}

// The fingerprint of the file's first `size` bytes, or of as many as it has.
fn fingerprint_of(file: io.File, size: Int) -> Fingerprint fails io.Error {
  var found = Fingerprint {}, at: Size = 0
  while found.size < size and file.next_at(edit at) is some(chunk) {
    found.add(chunk.first_items(size - found.size))
  }

  found
}
