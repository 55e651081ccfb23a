// Saves a report in a file. Nothing else in the program changes one.
import file_details
import io

// The failure for a report that would replace the journal that it's about.
pub data IsJournal { path: Text }

pub IsJournal is Shown {
  fn text(self) -> LogLine { "{@path}: it's the journal, which a report never replaces" }
}

// Whatever stops it, `output` holds either what it did before or all of `text`.
pub fn save_report(text: Str, output: Path, journal: Path) fails io.Error | IsJournal {
  // The only change is one save of what `output` leads to, once that's known not to be the journal.
  claim never uses files except [files.read, io.save_with]
  claim io.save_with.calls.size <= 1
  claim before io.save_with(path, _, _) {
    (any target_of(link) returned target { link == output and path == target })
      and last io.is_same_file(output, journal) returned false
  }

  // No failure is hidden, and any file but the journal is tried.
  claim succeeds == (io.save_with returned _)
  claim after io.is_same_file(_, _) returned false { target_of called }
  claim after target_of(_) returned _ { io.save_with called }

  if io.is_same_file(output, journal) { fail IsJournal { path: output.display() } }

  target = target_of(output)

  // io.save and io.save_or_print would write to a name such as /dev/fd/3 in place, which could
  // leave part of a report there.
  io.save_with(target, add => add(text)) catch failure {
    note = failure.path.strip_prefix(target.display()) else ""
    fail io.Error { ..failure, path: "{output.display()}{note}" }
  }
}

// The file that `output` leads to, if it's a link, and otherwise `output`. It needn't exist.
fn target_of(output: Path) -> Path fails io.Error {
  file_details.resolve_link(output) catch io.Error { reason: :denied, .. } {
    // The library also says that of a link to a stream, such as /dev/stdout, or into a missing
    // folder. Those get the reason that a save to their target would.
    written = file_details.link_target(output)
    if written.starts_with("/dev/") and not written.starts_with("/dev/shm/") {
      fail io.Error { path: "{output.display()} (it's a pipe or a device)", reason: :invalid }
    }

    fail io.error(output, if io.stat(output) is none { :missing } else { :denied })
  }
}
