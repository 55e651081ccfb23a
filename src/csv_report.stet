// Prints the life report for plotting: its rows as CSV, and the rest of it to standard error.
part proofs/csv_report

import io
import ./cycles { Cycle }
import ./inspection { Finding, Inspection }
import ./life { Life, Percentage, efficiency }
import ./report { describe, ending, line, list_of, milliamp_hours, percent, print_line, reasons }

const heading = "cycle,in_mah,out_mah,efficiency_percent,retention_percent,status,reasons"

// Standard error has no buffer, and a journal can have millions of findings.
const findings_per_write = 1000

// Standard error's reader stopped early. For standard output, the runtime ends the program itself.
pub data ClosedPipe {}

// The heading, and a line for each cycle.
pub spec fn csv_of(cycles: [Cycle], life: Life) -> [u8] {
  last = cycles.last() else return line(heading)
  line(heading)
    + rows_of(cycles[..cycles.size - 1], life)
    + line(csv_row(last, is_last: true, life))
}

spec fn rows_of(cycles: [Cycle], life: Life) -> [u8] {
  cycles.flat_map(cycle => "{csv_row(cycle, is_last: false, life)}\n".bytes)
}

// All that follows the table in the other form of the report.
pub spec fn rest_of(inspection: Inspection, life: Life) -> [u8] {
  list_of(inspection.findings) + line(ending(inspection, life))
}

// All that a function has written to standard error, apart from the log.
pub spec fn written_to_stderr() -> [u8] { Stderr.write.calls.flat_map(call => call.args.bytes) }

pub fn print_csv(cycles: [Cycle], life: Life) fails io.Error {
  claim if succeeds { io.printed() == csv_of(cycles, life) }

  print_line(heading)
  if cycles.last() is some(last) {
    print_earlier_cycles(cycles[..cycles.size - 1], life)
    print_line(csv_row(last, is_last: true, life))
  }
}

fn print_earlier_cycles(cycles: [Cycle], life: Life) fails io.Error {
  claim if succeeds { io.printed() == rows_of(cycles, life) }

  io.with_stdout(add => for cycle in cycles { add("{csv_row(cycle, is_last: false, life)}\n") })
}

// The same lines, to be saved.
pub fn csv_text(cycles: [Cycle], life: Life) -> Text {
  claim result.bytes == csv_of(cycles, life)

  var text = "{heading}\n"
  last = cycles.last() else return text
  for cycle in cycles[..cycles.size - 1] { text.add("{csv_row(cycle, is_last: false, life)}\n") }
  text.add("{csv_row(last, is_last: true, life)}\n")
  text
}

pub fn write_rest(inspection: Inspection, life: Life) fails io.Error | ClosedPipe {
  claim if succeeds { written_to_stderr() == rest_of(inspection, life) }

  write_findings(inspection.findings)
  write_stderr("{ending(inspection, life)}\n")
}

fn write_findings(findings: [Finding]) fails io.Error | ClosedPipe {
  claim if succeeds { written_to_stderr() == list_of(findings) }

  var pending = ""
  for at, finding in findings {
    invariant written_to_stderr() + pending.bytes == list_of(findings[..at])

    pending.add("{describe(finding)}\n")
    if (at + 1) % findings_per_write == 0 {
      write_stderr(pending)
      pending.clear()
    }
  }

  write_stderr(pending)
}

// This is part of the report, so unlike io.print_error it doesn't ignore a failure.
fn write_stderr(bytes: [u8]) fails io.Error | ClosedPipe {
  claim written_to_stderr() == bytes
  claim succeeds == (Stderr.write returned :done)

  match Stderr.write(bytes) {
    :done => {}
    :failed(:closed) => fail ClosedPipe {}
    :failed(reason) => fail io.Error { path: "standard error", reason }
  }
}

// No field can hold a comma or a quote, so none is quoted.
fn csv_row(cycle: Cycle, is_last: Bool, life: Life) -> Text {
  totals = "{milliamp_hours(cycle.charge_in)},{milliamp_hours(cycle.charge_out)}"
  fade = "{field(efficiency(cycle, is_last))},{field(life.retention(cycle, is_last))}"
  "{cycle.number},{totals},{fade},{cycle.status(is_last).name},{reasons(cycle, "; ")}"
}

fn field(percentage: Percentage?) -> Text {
  if percentage is some(known) { percent(known) } else { "" }
}
