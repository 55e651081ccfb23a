// Saves a report in a file, unless that would cost a journal. Nothing else in the program changes
// a file.
//
// A save involves three paths:
// - The *output* is REPORT as the user typed it. Every message names this one.
// - The *target* is the file that's replaced: the output, or what it leads to if it's a link.
// - The *draft* is a hidden file beside the target. The library removes whatever has that name,
//   writes the report there, and renames it to the target.
//
// So a save can destroy two files, the target and the draft, and both are examined first.
import file_changes
import file_details
import fnv
import io
import system
import unix { FileInfo }
import ./journal { holds_intact_record }
import ./source { Source }

// Why a file has to stay.
pub type Obstacle = this_journal | other_journal | unreadable(system.FsError)

// The failure for a save that could destroy a journal.
pub type Refusal = replaces(output: Text, Obstacle) | removes(output: Text, draft: Text)

pub Refusal is Shown {
  fn text(self) -> LogLine {
    match self {
      :replaces(output, :this_journal) =>
        "{output}: it's the journal, which a report never replaces"
      :replaces(output, :unreadable(reason)) =>
        "{output}: it can't be read, to see if it's a journal: {reason}"
      :replaces(output, :other_journal) => "{output}: it's a journal, which a report never replaces"
      :removes(output, draft) => "{output}: saving it would remove the journal {draft}"
    }
  }
}

// Whatever stops it, `output` holds either what it did before or all of `report`.
pub fn save_report(report: Str, output: Path, source: Source) fails io.Error | Refusal {
  // The only change is one save of what `output` leads to.
  claim never uses files except [files.read, save_file]
  claim save_file.calls.size <= 1
  claim before save_file(saved, path, _, spared) {
    saved == report
      and spared == source
      and (any target_of(link) returned target { link == output and path == target })
      and last io.is_same_file(output, source.path) returned false
  }

  // No failure is hidden, and only /dev/null succeeds without a save.
  claim succeeds
    == (save_file returned _ or any target_of(_) returned path { path.display() == "/dev/null" })
  claim after io.is_same_file(_, _) returned false { target_of called }
  claim after target_of(_) returned path { path.display() == "/dev/null" or save_file called }

  // The journal is looked for in two ways. This goes by its name, so it covers whatever has that
  // name by now, such as a new journal with no record yet, and a journal that's a pipe or a device.
  // `examine` goes by the file that was read, which may have been renamed or piped in.
  output_name = output.display()
  if io.is_same_file(output, source.path) { fail Refusal.replaces(output_name, :this_journal) }

  target = target_of(output)
  if target.display() == "/dev/null" { return }  // save_by_writer would refuse it.

  save_file(report, target, output_name, source) catch io.Error(failure) {
    fail naming_output(failure, target, output_name)
  }
}

// The same failure, under the name that the user typed. The library may end a failure's path with a
// note, as in "/dev/zero (it's a pipe or a device)". That's part of the reason, so it's kept.
fn naming_output(failure: io.Error, target: Path, output_name: Str) -> io.Error {
  note = failure.path.strip_prefix(target.display()) else ""
  io.Error { ..failure, path: "{output_name}{note}" }
}

fn save_file(report: Str, target: Path, output_name: Str, source: Source) fails io.Error | Refusal {
  claim never uses files except [
    files.read,
    file_changes.save_by_writer,
    file_changes.Writer.add,
    file_changes.Writer.sync,
    io.sync_parent,
  ]
  claim file_changes.save_by_writer.calls.size <= 1

  // Nothing is written until the file has been looked at, and found not to be a journal.
  claim before file_changes.save_by_writer(path, _, _) {
    path == target and examine(target, source) returned none and spare_draft returned _
  }

  // No failure is hidden.
  claim succeeds == (file_changes.save_by_writer returned _ and io.sync_parent returned _)

  examined = io.stat_no_follow(target)
  spare_target(target, output_name, source)
  spare_draft(target, output_name, source)

  // The syncs are made here, and not by the library, so that the slow part is over before the last
  // look. A journal may have been moved to that name meanwhile.
  file_changes.save_by_writer(target, durable: false, writer => {
    writer.add(report)
    writer.sync()
    if io.stat_no_follow(target) != examined { spare_target(target, output_name, source) }
  })

  io.sync_parent(target)
}

fn spare_target(target: Path, output_name: Str, source: Source) fails io.Error | Refusal {
  if examine(target, source) is some(obstacle) { fail Refusal.replaces(output_name, obstacle) }
}

// A save takes whatever has its draft's name to be left by a crash, and removes it if it may.
fn spare_draft(target: Path, output_name: Str, source: Source) fails io.Error | Refusal {
  draft = draft_of(target) else return

  // The program's limits would deny a look at gone/../draft, where the save itself says :missing.
  if FileInfo.open_parent(target, :read) is :failed(:missing | :not_folder) { return }

  // The draft's path is longer than the target's, and may be too long to look at.
  obstacle = examine(draft, source) catch io.Error { reason: :invalid, .. } { return }
  match obstacle {
    none | some(:unreadable(:denied)) => {}  // Another user's crash mustn't stop every save.
    some(:unreadable(reason)) => fail io.error(target, reason)
    some(:this_journal | :other_journal) => fail Refusal.removes(output_name, draft.display())
  }
}

// Says why the file at `path` has to stay, or returns none if a save may destroy it.
fn examine(path: Path, source: Source) -> Obstacle? fails io.Error {
  // A regular file is cleared only if it has gone, or if it isn't the one that was read and holds
  // no intact record.
  claim if succeeds and result is none {
    any io.stat_no_follow(looked_at) returned stat {
      looked_at == path
        and (stat?.kind != :file
          or (any file_details.open_regular_file(_) failed failure {
            failure.reason is :missing | :not_folder
          })
          or any file_details.open_regular_file(opened) returned file {
            opened == path
              and Source.may_be(source, file) returned false
              and holds_intact_record(file) returned false
          })
    }
  }

  // A save replaces nothing but a regular file.
  if io.stat_no_follow(path)?.kind != :file { return none }

  file = file_details.open_regular_file(path) catch failure {
    return if failure.reason is :missing | :not_folder { none } else { :unreadable(failure.reason) }
  }

  {
    if source.may_be(file) { return :this_journal }
    if holds_intact_record(file) { :other_journal } else { none }
  } catch failure {
    :unreadable(failure.reason)
  }
}

// The library keeps this many bytes of the target's name in the draft's. It adds 26 of its own, and
// the whole has to fit the 255 that a disk allows. The figure is the library's, and has to match.
const max_name_in_draft = 222

// The hidden file that the library writes a save to first. It doesn't give this name out, so a test
// checks that it's still the same.
fn draft_of(target: Path) -> Path? {
  name = (try target.name()).bytes
  folder = copy try target.display().strip_suffix(system.decode_file_name(name))

  // A long name is cut short, but not inside a character. In UTF-8, a character has up to three
  // bytes after its first, each from 0x80 to 0xbf.
  var size = min(name.size, max_name_in_draft)
  while max_name_in_draft - 3 < size < name.size and name[size] is 0x80..=0xbf { size -= 1 }
  start = system.decode_file_name(name[..size])
  system.any_path("{folder}.{start}.{fnv.hash_64(name).hex(16)}.saving~")
}

// The file that `output` leads to, if it's a link, and otherwise `output`. It needn't exist.
fn target_of(output: Path) -> Path fails io.Error {
  file_details.resolve_link(output) catch io.Error { reason: :denied, .. } {
    // The library also says that of a link to a stream, such as /dev/stdout, or into a missing
    // folder. Those get the reason that a save to their target would.
    if is_device_path(file_details.link_target(output)) { fail device_failure(output) }
    fail io.error(output, if io.stat(output) is none { :missing } else { :denied })
  }
}

// Whether the library takes this for a device. /dev/shm/ is a folder of ordinary files that happens
// to be in /dev/, and a report can be saved there.
fn is_device_path(path: [u8]) -> Bool {
  path.starts_with("/dev/") and not path.starts_with("/dev/shm/")
}

// The failure that the library gives for a save to a device. No reason says that, and an io.Error
// has no field for a message, so the library adds these words to the path.
fn device_failure(path: Path) -> io.Error {
  io.Error { path: "{path.display()} (it's a pipe or a device)", reason: :invalid }
}
