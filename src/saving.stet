// Saves a report in a file, unless that would cost a journal. Nothing else in the program changes
// a file.
import file_changes
import file_details
import fnv
import io
import system
import unix { FileInfo }
import ./journal { holds_record }
import ./source { Source }

// Why a file has to stay.
pub type Obstacle = this_journal | other_journal | unreadable(system.FsError)

// The failure for a save that could destroy a journal. `report` is the name as it was typed.
pub type Refusal = replaces(report: Text, Obstacle) | removes(report: Text, journal: Text)

pub Refusal is Shown {
  fn text(self) -> LogLine {
    match self {
      :replaces(report, :this_journal) =>
        "{report}: it's the journal, which a report never replaces"
      :replaces(report, :unreadable(reason)) =>
        "{report}: it can't be read, to see if it's a journal: {reason}"
      :replaces(report, :other_journal) => "{report}: it's a journal, which a report never replaces"
      :removes(report, journal) => "{report}: saving it would remove the journal {journal}"
    }
  }
}

// Whatever stops it, `output` holds either what it did before or all of `text`.
pub fn save_report(text: Str, output: Path, journal: Path, source: Source)
    fails io.Error | Refusal {
  // The only change is one save of what `output` leads to.
  claim never uses files except [files.read, save_file]
  claim save_file.calls.size <= 1
  claim before save_file(saved, path, _, spared) {
    saved == text
      and spared == source
      and (any target_of(link) returned target { link == output and path == target })
      and last io.is_same_file(output, journal) returned false
  }

  // No failure is hidden, and only /dev/null succeeds without a save.
  claim succeeds
    == (save_file returned _ or any target_of(_) returned path { path.display() == "/dev/null" })
  claim after io.is_same_file(_, _) returned false { target_of called }
  claim after target_of(_) returned path { path.display() == "/dev/null" or save_file called }

  report = output.display()
  if io.is_same_file(output, journal) { fail Refusal.replaces(report, :this_journal) }

  target = target_of(output)
  if target.display() == "/dev/null" { return }

  save_file(text, target, report, source) catch io.Error(failure) {
    note = failure.path.strip_prefix(target.display()) else ""
    fail io.Error { ..failure, path: "{report}{note}" }
  }
}

fn save_file(text: Str, target: Path, report: Str, source: Source) fails io.Error | Refusal {
  claim never uses files except [
    files.read,
    file_changes.save_by_writer,
    file_changes.Writer.add,
    file_changes.Writer.sync,
    io.sync_parent,
  ]
  claim file_changes.save_by_writer.calls.size <= 1

  // Nothing is written until the file has been looked at, and found not to be a journal.
  claim before file_changes.save_by_writer(path, _, _) {
    path == target and examine(target, source) returned none and spare_draft returned _
  }

  // No failure is hidden.
  claim succeeds == (file_changes.save_by_writer returned _ and io.sync_parent returned _)

  examined = io.stat_no_follow(target)
  spare_target(target, report, source)
  spare_draft(target, report, source)

  // The syncs are made here, and not by the library, so that the slow part is over before the last
  // look. A journal may have been moved to that name meanwhile.
  file_changes.save_by_writer(target, durable: false, writer => {
    writer.add(text)
    writer.sync()
    if io.stat_no_follow(target) != examined { spare_target(target, report, source) }
  })

  io.sync_parent(target)
}

fn spare_target(target: Path, report: Str, source: Source) fails io.Error | Refusal {
  if examine(target, source) is some(obstacle) { fail Refusal.replaces(report, obstacle) }
}

// A save takes whatever has its draft's name to be left by a crash, and removes it if it may.
fn spare_draft(target: Path, report: Str, source: Source) fails io.Error | Refusal {
  draft = draft_of(target) else return

  // The program's limits would deny a look at gone/../draft, where the save itself says :missing.
  if FileInfo.open_parent(target, :read) is :failed(:missing | :not_folder) { return }

  obstacle = examine(draft, source) catch io.Error { reason: :invalid, .. } { return }  // too long
  match obstacle {
    none | some(:unreadable(:denied)) => {}  // Another user's crash mustn't stop every save.
    some(:unreadable(reason)) => fail io.error(target, reason)
    some(:this_journal | :other_journal) => fail Refusal.removes(report, draft.display())
  }
}

fn examine(path: Path, source: Source) -> Obstacle? fails io.Error {
  // A regular file is cleared only if it has gone, or if it isn't the one that was read and holds
  // no intact record.
  claim if succeeds and result is none {
    any io.stat_no_follow(looked_at) returned stat {
      looked_at == path
        and (stat?.kind != :file
          or (any file_details.open_regular_file(_) failed failure {
            failure.reason is :missing | :not_folder
          })
          or any file_details.open_regular_file(opened) returned file {
            opened == path
              and Source.may_be(source, file) returned false
              and holds_record(file) returned false
          })
    }
  }

  // A save replaces nothing but a regular file.
  if io.stat_no_follow(path)?.kind != :file { return none }

  file = file_details.open_regular_file(path) catch failure {
    return if failure.reason is :missing | :not_folder { none } else { :unreadable(failure.reason) }
  }

  {
    if source.may_be(file) { return :this_journal }
    if holds_record(file) { :other_journal } else { none }
  } catch failure {
    :unreadable(failure.reason)
  }
}

const max_name_in_draft = 222

// The hidden file that the library writes a save to first. It doesn't give this name out, so a test
// checks that it's still the same.
fn draft_of(target: Path) -> Path? {
  name = (try target.name()).bytes
  folder = copy try target.display().strip_suffix(system.decode_file_name(name))

  // A long name is cut short, but not inside a character.
  var size = min(name.size, max_name_in_draft)
  while max_name_in_draft - 3 < size < name.size and name[size] is 0x80..=0xbf { size -= 1 }
  start = system.decode_file_name(name[..size])
  system.any_path("{folder}.{start}.{fnv.hash_64(name).hex(16)}.saving~")
}

// The file that `output` leads to, if it's a link, and otherwise `output`. It needn't exist.
fn target_of(output: Path) -> Path fails io.Error {
  file_details.resolve_link(output) catch io.Error { reason: :denied, .. } {
    // The library also says that of a link to a stream, such as /dev/stdout, or into a missing
    // folder. Those get the reason that a save to their target would.
    written = file_details.link_target(output)
    if written.starts_with("/dev/") and not written.starts_with("/dev/shm/") {
      fail io.Error { path: "{output.display()} (it's a pipe or a device)", reason: :invalid }
    }

    fail io.error(output, if io.stat(output) is none { :missing } else { :denied })
  }
}
