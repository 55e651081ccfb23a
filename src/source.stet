// Remembers which file a journal was read from and what it held, since another program may move or
// change it during a run.
import crc
import file_details
import io
import unix { Metadata }

// Enough of some bytes to know them again. It isn't a CRC-32, since that of records which end in
// their own CRC-32 is the same whatever they hold.
pub data Fingerprint { size: Int = 0, checksum: u64 = 0 }

pub fn Fingerprint.add(edit self, bytes: [u8]) {
  @size += bytes.size
  @checksum = crc.crc64(@checksum, bytes)
}

pub data Source {
  path: Path,                          // the name that it was opened by
  opened: Metadata,                    // the file, before any of it was read
  seen: Fingerprint = Fingerprint {},  // all that has been read
}

// The failure for a journal that's cut short before the read ends.
pub data GotShorter { path: Text }

pub GotShorter is Shown {
  fn text(self) -> LogLine { "{@path}: it got shorter while it was being read" }
}

// The failure for a journal that's written over before the read ends.
pub data Changed { path: Text }

pub Changed is Shown {
  fn text(self) -> LogLine { "{@path}: it changed while it was being read" }
}

// Fails if `file` no longer holds the bytes that were read from it. It may have grown.
pub fn Source.confirm(self, file: io.File) fails io.Error | GotShorter | Changed {
  claim never uses files except [files.read]

  if @opened.kind is not :file { return }  // A pipe can't be read again.

  // Only a file that has been touched is worth reading again. Unlike `modified`, `changed` can't be
  // put back, as by cp -p.
  now = file_details.metadata_of(file)
  if (now.size, now.modified, now.changed) == (@opened.size, @opened.modified, @opened.changed) {
    return
  }

  held = fingerprint_of(file, @seen.size)
  if held.size < @seen.size { fail GotShorter { path: file.name } }
  if held != @seen { fail Changed { path: file.name } }
}

// Whether `file`, under whatever name, is the journal that was read. Nothing says which file a pipe
// was filled from, so any that holds just the same bytes may be that one.
pub fn Source.may_be(self, file: io.File) -> Bool fails io.Error {
  stat = file.stat()
  if @opened.kind is not :pipe {
    return stat.device == @opened.device and stat.inode == @opened.inode
  }

  stat.size == @seen.size and fingerprint_of(file, stat.size) == @seen
}

// The fingerprint of the file's first `size` bytes, or of as many as it has.
fn fingerprint_of(file: io.File, size: Int) -> Fingerprint fails io.Error {
  var found = Fingerprint {}, at: Size = 0
  while found.size < size and file.next_at(edit at) is some(chunk) {
    found.add(chunk.first_items(size - found.size))
  }

  found
}
