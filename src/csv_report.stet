// Words the life report for plotting: its rows as CSV, and the rest of it for standard error.
part proofs/csv_report

import io
import ./cycles { Cycle }
import ./inspection { Finding, Inspection }
import ./life { Life, Percentage, efficiency }
import ./report { describe, ending, list_of, milliamp_hours, percent, reasons }
import ./sink { Sink, has_taken, line }

const heading = "cycle,in_mah,out_mah,efficiency_percent,retention_percent,status,reasons"

// Standard error has no buffer, and a journal can have millions of findings.
const findings_per_write = 1000

// Standard error's reader stopped early. For standard output, the runtime ends the program itself.
pub data ClosedPipe {}

// The heading, and a line for each cycle.
pub spec fn csv_of(cycles: [Cycle], life: Life) -> [u8] {
  last = cycles.last() else return line(heading)
  line(heading)
    + rows_of(cycles[..cycles.size - 1], life)
    + line(csv_row(last, is_last: true, life))
}

spec fn rows_of(cycles: [Cycle], life: Life) -> [u8] {
  cycles.flat_map(cycle => "{csv_row(cycle, is_last: false, life)}\n".bytes)
}

// All that follows the table in the other form of the report.
pub spec fn rest_of(inspection: Inspection, life: Life) -> [u8] {
  list_of(inspection.findings) + line(ending(inspection, life))
}

// All that a function has written to standard error, apart from the log.
pub spec fn written_to_stderr() -> [u8] { Stderr.write.calls.flat_map(call => call.args.bytes) }

pub fn write_csv(cycles: [Cycle], life: Life, edit sink: Sink) fails io.Error {
  claim if succeeds { has_taken(old sink, sink, csv_of(cycles, life)) }

  sink.add_line(heading)
  last = cycles.last() else return
  write_earlier_rows(cycles[..cycles.size - 1], life, edit sink)
  sink.add_line(csv_row(last, is_last: true, life))
}

fn write_earlier_rows(cycles: [Cycle], life: Life, edit sink: Sink) fails io.Error {
  claim if succeeds { has_taken(old sink, sink, rows_of(cycles, life)) }

  for at, cycle in cycles {
    invariant has_taken(old sink, sink, rows_of(cycles[..at], life))

    sink.add_line(csv_row(cycle, is_last: false, life))
  }
}

pub fn write_rest(inspection: Inspection, life: Life) fails io.Error | ClosedPipe {
  claim if succeeds { written_to_stderr() == rest_of(inspection, life) }

  write_findings(inspection.findings)
  write_stderr("{ending(inspection, life)}\n")
}

fn write_findings(findings: [Finding]) fails io.Error | ClosedPipe {
  claim if succeeds { written_to_stderr() == list_of(findings) }

  var pending = ""
  for at, finding in findings {
    invariant written_to_stderr() + pending.bytes == list_of(findings[..at])

    pending.add("{describe(finding)}\n")
    if (at + 1) % findings_per_write == 0 {
      write_stderr(pending)
      pending.clear()
    }
  }

  write_stderr(pending)
}

// This is part of the report, so unlike io.print_error it doesn't ignore a failure.
fn write_stderr(bytes: [u8]) fails io.Error | ClosedPipe {
  claim written_to_stderr() == bytes
  claim succeeds == (Stderr.write returned :done)

  match Stderr.write(bytes) {
    :done => {}
    :failed(:closed) => fail ClosedPipe {}
    :failed(reason) => fail io.Error { path: "standard error", reason }
  }
}

// No field can hold a comma or a quote, so none is quoted.
fn csv_row(cycle: Cycle, is_last: Bool, life: Life) -> Text {
  totals = "{milliamp_hours(cycle.charge_in)},{milliamp_hours(cycle.charge_out)}"
  fade = "{field(efficiency(cycle, is_last))},{field(life.retention(cycle, is_last))}"
  "{cycle.number},{totals},{fade},{cycle.status(is_last).name},{reasons(cycle, "; ")}"
}

fn field(percentage: Percentage?) -> Text {
  if percentage is some(known) { percent(known) } else { "" }
}
