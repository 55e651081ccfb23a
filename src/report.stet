// Words an inspection for the terminal.
part proofs/report

import io
import ./cycles { Charge, Cycle }
import ./inspection { Finding, Inspection }
import ./journal { Span }
import ./life { Life, Percentage, efficiency }
import ./record { Milliseconds }
import ./sink { Sink, has_taken, line }

// A nanoamp-hour is 3,600 microamp-milliseconds, and a Charge counts halves of those.
const charge_per_nanoamp_hour = 2 * 3600

// The whole report: a line for each cycle and for each finding, in order, and then the summary. The
// cell's life, if it's given, adds two columns and two lines at the end.
pub spec fn report_of(inspection: Inspection, life: Life?) -> [u8] {
  table_of(inspection.totals.cycles, life)
    + list_of(inspection.findings)
    + line(ending(inspection, life))
}

spec fn table_of(cycles: [Cycle], life: Life?) -> [u8] {
  last = cycles.last() else return []
  line(heading(life))
    + rows_of(cycles[..cycles.size - 1], life)
    + line(cycle_row(last, is_last: true, life))
    + line("")
}

spec fn rows_of(cycles: [Cycle], life: Life?) -> [u8] {
  cycles.flat_map(cycle => "{cycle_row(cycle, is_last: false, life)}\n".bytes)
}

pub spec fn list_of(findings: [Finding]) -> [u8] {
  findings.flat_map(finding => "{describe(finding)}\n".bytes)
}

pub fn write_report(inspection: Inspection, life: Life?, edit sink: Sink) fails io.Error {
  claim if succeeds { has_taken(old sink, sink, report_of(inspection, life)) }

  write_table(inspection.totals.cycles, life, edit sink)
  write_findings(inspection.findings, edit sink)
  sink.add_line(ending(inspection, life))
}

fn write_table(cycles: [Cycle], life: Life?, edit sink: Sink) fails io.Error {
  claim if succeeds { has_taken(old sink, sink, table_of(cycles, life)) }

  last = cycles.last() else return
  sink.add_line(heading(life))
  write_earlier_rows(cycles[..cycles.size - 1], life, edit sink)
  sink.add_line(cycle_row(last, is_last: true, life))
  sink.add_line("")
}

fn write_earlier_rows(cycles: [Cycle], life: Life?, edit sink: Sink) fails io.Error {
  claim if succeeds { has_taken(old sink, sink, rows_of(cycles, life)) }

  for at, cycle in cycles {
    invariant has_taken(old sink, sink, rows_of(cycles[..at], life))

    sink.add_line(cycle_row(cycle, is_last: false, life))
  }
}

fn write_findings(findings: [Finding], edit sink: Sink) fails io.Error {
  claim if succeeds { has_taken(old sink, sink, list_of(findings)) }

  for finding in findings { sink.add_line(describe(finding)) }
}

fn heading(life: Life?) -> Text {
  fade = if life is none { "" } else { fade_columns("efficiency", "retention") }
  row("cycle", "in (mAh)", "out (mAh)", fade, "status")
}

fn row(cycle: Str, charge_in: Str, charge_out: Str, fade: Str, status: Str) -> Text {
  "{cycle.pad_start(5)}  {charge_in.pad_start(14)}  {charge_out.pad_start(14)}  {fade}{status}"
}

fn fade_columns(efficiency_cell: Str, retention_cell: Str) -> Text {
  "{efficiency_cell.pad_start(10)}  {retention_cell.pad_start(10)}  "
}

fn cycle_row(cycle: Cycle, is_last: Bool, life: Life?) -> Text {
  charge_in = milliamp_hours(cycle.charge_in)
  charge_out = milliamp_hours(cycle.charge_out)
  fade = if life is some(known) { fade_of(cycle, is_last, known) } else { "" }
  row("{cycle.number}", charge_in, charge_out, fade, status(cycle, is_last))
}

fn fade_of(cycle: Cycle, is_last: Bool, life: Life) -> Text {
  fade_columns(
    percent_cell(efficiency(cycle, is_last)),
    percent_cell(life.retention(cycle, is_last)),
  )
}

fn percent_cell(percentage: Percentage?) -> Text {
  if percentage is some(known) { "{percent(known)}%" } else { "-" }
}

fn status(cycle: Cycle, is_last: Bool) -> Text {
  // A cycle with a loss is never called complete or open.
  claim result.starts_with("INCOMPLETE: ") == (cycle.losses.size > 0)
  claim (result == "complete") == (cycle.losses.size == 0 and not is_last)
  claim result.starts_with("open") == (cycle.losses.size == 0 and is_last)

  match cycle.status(is_last) {
    :complete => "complete"
    :incomplete => "INCOMPLETE: {reasons(cycle, ", ")}"
    :open => "open: the journal ends in this cycle"
  }
}

pub fn reasons(cycle: Cycle, separator: Str) -> Text {
  cycle.losses.map(loss => loss.description).join(separator)
}

pub fn milliamp_hours(charge: Charge) -> Text {
  // It's rounded to the nearest millionth. One mAh is 3,600,000,000 microamp-milliseconds.
  spec millionths = (charge * 1_000_000 + 3_600_000_000) / (2 * 3_600_000_000)
  claim result
    == signed_decimal(millionths / 1_000_000) + ['.'] + zero_padded(millionths % 1_000_000, 6)

  nanoamp_hours = charge.div_round(charge_per_nanoamp_hour, :half_up) else never
  "{nanoamp_hours / 1_000_000}.{Int(nanoamp_hours % 1_000_000).zero_pad(6)}"
}

pub fn percent(thousandths: Percentage) -> Text {
  claim result == signed_decimal(thousandths / 1000) + ['.'] + zero_padded(thousandths % 1000, 3)

  "{thousandths / 1000}.{Int(thousandths % 1000).zero_pad(3)}"
}

fn seconds(time: Milliseconds) -> Text { "{time / 1000}.{(time % 1000).zero_pad(3)} s" }

pub fn describe(finding: Finding) -> Text {
  match finding {
    :corruption(Span { offset, size }) =>
      "CORRUPTION at byte {offset}: skipped {size.with_noun("damaged byte", "damaged bytes")}"
    :torn_tail(Span { offset, size }) => "torn tail at byte {offset}: ignored a partly written record of {size.with_noun("byte", "bytes")}"
    :counter_reset(offset, from, to) =>
      "counter reset at byte {offset}: fell from {seconds(from)} to {seconds(to)}"
    :time_gap(offset, from, to) =>
      "time gap at byte {offset}: no readings from {seconds(from)} to {seconds(to)}"
    :cycle_jump(offset, from, to) => "cycle number jump at byte {offset}: from {from} to {to}"
  }
}

// The lines that follow the findings.
pub fn ending(inspection: Inspection, life: Life?) -> Text {
  known = life else return summary(inspection)
  "{summary(inspection)}\n{baseline_line(known)}\n{end_line(known)}"
}

fn baseline_line(life: Life) -> Text {
  baseline = life.baseline else return "Baseline: none."
  "Baseline: cycle {baseline.number}, {milliamp_hours(baseline.charge_out)} mAh."
}

fn end_line(life: Life) -> Text {
  outcome = match life.end {
    :ended(first_low, last_good) => "cycle {first_low}. Last at or above it: cycle {last_good}."
    :not_confirmed(low_since) => "not confirmed. Below it since cycle {low_since}."
    :not_reached(last_complete) => "not reached by cycle {last_complete}."
    :unknown => "unknown."
  }

  "End of life ({life.end_at}%): {outcome}"
}

fn summary(inspection: Inspection) -> Text {
  verdict = match inspection.verdict() {
    :clean => "No damage or resets found."
    :interrupted => "The run was interrupted, but no corruption was found."
    :corrupt if inspection.record_count == 0 => "The file is corrupt, or isn't a journal."
    :corrupt => "The journal is corrupt."
  }

  "Read {inspection.record_count.with_noun("intact record", "intact records")}. {verdict}"
}
