// Runs cellj's commands in a scene, and says what to expect of them.
import server/scenarios { CommandResult, read_file_bytes, run_command, write_file }
import ../main { with_tool }

// For the journals that are kept short by having up to five hours between readings.
pub const slow_logging = "--max-gap 18000"

// Runs the command on a file that's called journal. Expects it to print just these lines, and to
// leave the file as it was.
pub fn expect_output(journal: [u8], command: Str, exit_code: Int, stdout: Str, stderr: Str = "") {
  with_tool(() => {
    write_file("journal", journal)
    expect run_command(command)
      == CommandResult { exit_code, stdout: as_lines(stdout), stderr: as_lines(stderr) }
    expect read_file_bytes("journal") is some(after) and after == journal
  })
}

fn as_lines(text: Str) -> Text {
  if text.is_empty() { "" } else { "{text}\n" }
}

// How a command ends if it gives this message in place of a report.
pub fn error_exit(message: Str) -> CommandResult {
  CommandResult { exit_code: 2, stderr: "cellj: {message}\n" }
}

pub fn expect_values_refused(command: Str, option: Str, values: [Str]) {
  for value in values {
    result = run_command("{command} {option} {value}")
    expect result.exit_code == 2 and result.stdout == ""
    expect result.stderr.starts_with("cellj: {option}")
  }
}

pub fn inspect_journal(journal: [u8]) -> CommandResult {
  write_file("journal", journal)
  run_command("inspect journal")
}

// Each form of report that --output can save.
pub fn each_reporting_command() -> Str { each("inspect", "life", "life --csv") }

// It's longer than the reports that replace it, so that any of it that's left would show.
pub fn old_report() -> Text { "yesterday's report\n".repeat(40) }
