// Words an inspection for the terminal.
import ./cycles { Charge, Cycle }
import ./inspection { Finding, Inspection }
import ./journal { Span }
import ./record { Milliseconds }

// A nanoamp-hour is 3,600 microamp-milliseconds, and a Charge counts halves of those.
const charge_per_nanoamp_hour = 2 * 3600

// Passes each line of the report to `print`.
pub fn write_report<E>(inspection: Inspection, print: fn(Str) fails E) {
  cycles = inspection.totals.cycles
  if not cycles.is_empty() {
    print(row("cycle", "in (mAh)", "out (mAh)", "status"))
    for at, cycle in cycles { print(cycle_row(cycle, is_last: at == cycles.size - 1)) }

    print("")
  }

  for finding in inspection.findings { print(describe(finding)) }
  print(summary(inspection))
}

fn row(cycle: Str, charge_in: Str, charge_out: Str, status: Str) -> Text {
  "{cycle.pad_start(5)}  {charge_in.pad_start(14)}  {charge_out.pad_start(14)}  {status}"
}

fn cycle_row(cycle: Cycle, is_last: Bool) -> Text {
  charge_in = milliamp_hours(cycle.charge_in)
  charge_out = milliamp_hours(cycle.charge_out)
  row("{cycle.number}", charge_in, charge_out, status(cycle, is_last))
}

// Nothing in a journal shows that its last cycle finished, so that one is never called complete.
fn status(cycle: Cycle, is_last: Bool) -> Text {
  if not cycle.losses.is_empty() {
    return "INCOMPLETE: {cycle.losses.map(loss => loss.description).join(", ")}"
  }

  if is_last { "open: the journal ends in this cycle" } else { "complete" }
}

fn milliamp_hours(charge: Charge) -> Text {
  nanoamp_hours = charge.div_round(charge_per_nanoamp_hour, :half_up) else never
  "{nanoamp_hours / 1_000_000}.{Int(nanoamp_hours % 1_000_000).zero_pad(6)}"
}

fn seconds(time: Milliseconds) -> Text { "{time / 1000}.{(time % 1000).zero_pad(3)} s" }

fn describe(finding: Finding) -> Text {
  match finding {
    :corruption(Span { offset, size }) =>
      "CORRUPTION at byte {offset}: skipped {size.with_noun("damaged byte", "damaged bytes")}"
    :torn_tail(Span { offset, size }) => "torn tail at byte {offset}: ignored a partly written record of {size.with_noun("byte", "bytes")}"
    :counter_reset(offset, from, to) =>
      "counter reset at byte {offset}: fell from {seconds(from)} to {seconds(to)}"
    :cycle_jump(offset, from, to) => "cycle number jump at byte {offset}: from {from} to {to}"
  }
}

fn summary(inspection: Inspection) -> Text {
  verdict = match inspection.verdict() {
    :clean => "No damage or resets found."
    :interrupted => "The run was interrupted, but no corruption was found."
    :corrupt if inspection.record_count == 0 => "The file is corrupt, or isn't a journal."
    :corrupt => "The journal is corrupt."
  }

  "Read {inspection.record_count.with_noun("intact record", "intact records")}. {verdict}"
}

test "charge is rounded to the nearest nanoamp-hour" {
  expect milliamp_hours(0) == "0.000000"
  expect milliamp_hours(3599) == "0.000000" and milliamp_hours(3600) == "0.000001"
  expect milliamp_hours(7_199_999_999) == "1.000000"
  expect milliamp_hours(i128(7200) * Int.max_value() * 10) == "92233720368547.758070"
}
