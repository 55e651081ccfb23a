// Works out how a cell fades from its cycles' totals. Every ratio and comparison is exact.
import ./cycles { Charge, Cycle }

// A new cell takes this many cycles to settle.
const settling_cycles = 5

// One cold night shouldn't condemn a cell, so it takes this many low cycles in a row.
const lows_to_end = 3

// A percentage in thousandths, so 99.875% is 99,875.
pub type Percentage = i128 where it >= 0

// A cycle is low if its retention is below this percentage.
pub type Threshold = Int where 1 <= it <= 99

// Each number is a cycle's.
pub type EndOfLife =
  | ended(first_low: u32, last_good: u32)
  | not_confirmed(low_since: u32)
  | not_reached(last_complete: u32)
  | unknown  // There's no baseline.

pub type Life {
  pub readonly baseline: Cycle?,
  pub readonly end_at: Threshold,
  pub readonly end: EndOfLife,
}

// Why the cycle that was chosen by its number can't be the baseline.
pub table BadBaseline | message: LogLine {
  no_row              | "no row has that cycle number"
  several_rows        | "more than one row has that cycle number"
  not_complete        | "that cycle isn't complete"
  no_charge           | "that cycle gave out no charge"
}

// `chosen` is the baseline's cycle number, if the user gave one.
pub fn life_of(cycles: [Cycle], chosen: u32?, end_at: Threshold) -> Life fails BadBaseline {
  complete = complete_cycles(cycles)
  baseline = match chosen {
    some(number) => some(chosen_baseline(cycles, complete, number))
    none => settled_baseline(complete)
  }

  at = baseline else return Life { baseline: none, end_at, end: :unknown }
  Life { baseline: complete[at], end_at, end: end_of_life(complete, at, end_at) }
}

fn complete_cycles(cycles: [Cycle]) -> List<Cycle> {
  var complete = List<Cycle>()
  for row, cycle in cycles {
    if cycle.status(is_last: row == cycles.size - 1) is :complete { complete.push(cycle) }
  }

  complete
}

// Finds the cycle with this number among the complete ones.
fn chosen_baseline(cycles: [Cycle], complete: [Cycle], number: u32) -> Size fails BadBaseline {
  row_count = cycles.count(cycle => cycle.number == number)
  if row_count == 0 { fail BadBaseline.no_row }
  if row_count > 1 { fail BadBaseline.several_rows }
  at = complete.find_where(cycle => cycle.number == number) else fail BadBaseline.not_complete
  if complete[at].charge_out == 0 { fail BadBaseline.no_charge }
  at
}

// Of the first five that gave out any charge, finds the one that gave most, or the earliest such.
fn settled_baseline(complete: [Cycle]) -> Size? {
  var best: Size? = none, most: Charge = 0, candidates = 0
  for at, cycle in complete {
    if candidates == settling_cycles { break }
    if cycle.charge_out > 0 { candidates += 1 }
    if cycle.charge_out > most {
      best = at
      most = cycle.charge_out
    }
  }

  best
}

// Judges the cycles after the baseline, which is given by its position.
fn end_of_life(complete: [Cycle], baseline: Size, end_at: Threshold) -> EndOfLife {
  require baseline < complete.size

  var last_good = baseline
  for at in baseline + 1..complete.size {
    is_low = complete[at].charge_out * 100 < complete[baseline].charge_out * end_at
    if not is_low { last_good = at }
    if at - last_good == lows_to_end {
      return :ended(complete[last_good + 1].number, complete[last_good].number)
    }
  }

  if complete.get(last_good + 1) is some(low) { return :not_confirmed(low.number) }
  :not_reached(complete[last_good].number)
}

pub fn efficiency(cycle: Cycle, is_last: Bool) -> Percentage? {
  if cycle.status(is_last) is not :complete or cycle.charge_in == 0 { return none }
  percentage(cycle.charge_out, cycle.charge_in)
}

pub fn Life.retention(self, cycle: Cycle, is_last: Bool) -> Percentage? {
  if cycle.status(is_last) is not :complete { return none }
  baseline = try @baseline
  percentage(cycle.charge_out, baseline.charge_out)
}

fn percentage(part: Charge, whole: Charge) -> Percentage {
  require whole > 0

  (part * 100_000).div_round(whole, :half_up) else never
}
