// Prints the life report for plotting: its rows as CSV, and the rest of it to standard error.
import io
import ./cycles { Cycle }
import ./inspection { Finding, Inspection }
import ./life { Life, Percentage, efficiency }
import ./report { describe, ending, milliamp_hours, percent, print_line, reasons }

const heading = "cycle,in_mah,out_mah,efficiency_percent,retention_percent,status,reasons"

// Standard error has no buffer, and a journal can have millions of findings.
const findings_per_write = 1000

// Standard error's reader stopped early. For standard output, the runtime ends the program itself.
pub data ClosedPipe {}

pub fn print_csv(inspection: Inspection, life: Life) fails io.Error | ClosedPipe {
  cycles = inspection.totals.cycles
  print_line(heading)
  if cycles.last() is some(last) {
    print_earlier_cycles(cycles[..cycles.size - 1], life)
    print_line(csv_row(last, is_last: true, life))
  }

  write_findings(inspection.findings)
  write_stderr("{ending(inspection, life)}\n")
}

fn print_earlier_cycles(cycles: [Cycle], life: Life) fails io.Error {
  io.with_stdout(add => for cycle in cycles { add("{csv_row(cycle, is_last: false, life)}\n") })
}

fn write_findings(findings: [Finding]) fails io.Error | ClosedPipe {
  for batch in findings.chunks(findings_per_write) {
    var text = ""
    for finding in batch { text.add("{describe(finding)}\n") }
    write_stderr(text)
  }
}

// This is part of the report, so unlike io.print_error it doesn't ignore a failure.
fn write_stderr(bytes: [u8]) fails io.Error | ClosedPipe {
  match Stderr.write(bytes) {
    :done => {}
    :failed(:closed) => fail ClosedPipe {}
    :failed(reason) => fail io.Error { path: "standard error", reason }
  }
}

// No field can hold a comma or a quote, so none is quoted.
fn csv_row(cycle: Cycle, is_last: Bool, life: Life) -> Text {
  totals = "{milliamp_hours(cycle.charge_in)},{milliamp_hours(cycle.charge_out)}"
  fade = "{field(efficiency(cycle, is_last))},{field(life.retention(cycle, is_last))}"
  "{cycle.number},{totals},{fade},{cycle.status(is_last).name},{reasons(cycle, "; ")}"
}

fn field(percentage: Percentage?) -> Text {
  if percentage is some(known) { percent(known) } else { "" }
}
