// Saves a report in a file. Nothing else in the program changes one.
import io

// The failure for a report that would replace the journal that it's about.
pub data IsJournal { path: Text }

pub IsJournal is Shown {
  fn text(self) -> LogLine { "{@path}: it's the journal, which a report never replaces" }
}

// Whatever stops it, `output` holds either what it did before or all of `text`.
pub fn save_report(text: Str, output: Path, journal: Path) fails io.Error | IsJournal {
  if io.is_same_file(output, journal) { fail IsJournal { path: output.display() } }

  // io.save and io.save_or_print would write to a name such as /dev/fd/3 in place, which could
  // leave part of a report there.
  io.save_with(output, add => add(text))
}
