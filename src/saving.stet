// Saves a report in a file. Nothing else in the program changes one.
import io

// The failure for a report that would replace the journal that it's about.
pub data IsJournal { path: Text }

pub IsJournal is Shown {
  fn text(self) -> LogLine { "{@path}: it's the journal, which a report never replaces" }
}

// Whatever stops it, `output` holds either what it did before or all of `text`.
pub fn save_report(text: Str, output: Path, journal: Path) fails io.Error | IsJournal {
  // The only change is one save of `output`, once that's known not to be the journal.
  claim never uses files except [files.read, io.save_with]
  claim io.save_with.calls.size <= 1
  claim before io.save_with(path, _, _) {
    path == output and last io.is_same_file(output, journal) returned false
  }

  // No failure is hidden, and any file but the journal is tried.
  claim succeeds == (io.save_with returned _)
  claim after io.is_same_file(_, _) returned false { io.save_with called }

  if io.is_same_file(output, journal) { fail IsJournal { path: output.display() } }

  // io.save and io.save_or_print would write to a name such as /dev/fd/3 in place, which could
  // leave part of a report there.
  io.save_with(output, add => add(text))
}
