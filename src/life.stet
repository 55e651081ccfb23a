// Works out how a cell fades from its cycles' totals. Every ratio and comparison is exact.
import ./cycles { Charge, Cycle }
import ./life_rules {
  complete_of, is_baseline, is_end_of_life, is_low, is_percentage, is_settling, objection_to,
  starts_three_lows,
}

// A new cell takes this many cycles to settle.
const settling_cycles = 5

// One cold night shouldn't condemn a cell, so it takes this many low cycles in a row.
const lows_to_end = 3

// A percentage in thousandths, so 99.875% is 99,875.
pub type Percentage = i128 where it >= 0

// A cycle is low if its retention is below this percentage.
pub type Threshold = Int where 1 <= it <= 99

// Each number is a cycle's.
pub type EndOfLife =
  | ended(first_low: u32, last_good: u32)
  | not_confirmed(low_since: u32)
  | not_reached(last_complete: u32)
  | unknown  // There's no baseline.

pub type Life {
  pub readonly baseline: Cycle?,
  pub readonly end_at: Threshold,
  pub readonly end: EndOfLife,
}
  claim if @baseline is some(cycle) { cycle.charge_out > 0 }

// Why the cycle that was chosen by its number can't be the baseline.
pub table BadBaseline | message: LogLine {
  no_row              | "no row has that cycle number"
  several_rows        | "more than one row has that cycle number"
  not_complete        | "that cycle isn't complete"
  no_charge           | "that cycle gave out no charge"
}

// `chosen` is the baseline's cycle number, if the user gave one.
pub fn life_of(cycles: [Cycle], chosen: u32?, end_at: Threshold) -> Life fails BadBaseline {
  spec rows = complete_of(cycles)

  // It fails exactly when the chosen cycle can't be used, and says why.
  claim if chosen is some(number) and objection_to(cycles, number) is some(objection) {
    fails BadBaseline(problem) and problem == objection
  } else {
    succeeds and result.end_at == end_at
  }

  claim if succeeds {
    match result.baseline {
      some(cycle) => any at in 0..rows.size {
        cycle == rows[at]
          and is_baseline(rows, at, chosen)
          and is_end_of_life(result.end, rows, at, end_at)
      }
      none => chosen is none
        and result.end == :unknown
        and every cycle in rows { cycle.charge_out == 0 }
    }
  }

  // The baseline is never an INCOMPLETE or open cycle.
  claim if succeeds and result.baseline is some(cycle) {
    cycle.losses.size == 0 and any row in 0..cycles.size - 1 { cycles[row] == cycle }
  }

  // A cell is only condemned on three complete cycles, each of which really gave too little, and
  // the one that's named as its last good one really gave enough.
  claim if succeeds and result.end is :ended(_, last_good) and result.baseline is some(cycle) {
    enough = cycle.charge_out * end_at
    any at in 0..rows.size - 3 {
      rows[at].number == last_good
        and rows[at].charge_out * 100 >= enough
        and every low in at + 1..=at + 3 { rows[low].charge_out * 100 < enough }
    }
  }

  complete = complete_cycles(cycles)
  baseline = match chosen {
    some(number) => some(chosen_baseline(cycles, complete, number))
    none => settled_baseline(complete)
  }

  at = baseline else return Life { baseline: none, end_at, end: :unknown }
  Life { baseline: complete[at], end_at, end: end_of_life(complete, at, end_at) }
}

fn complete_cycles(cycles: [Cycle]) -> List<Cycle> {
  claim result == complete_of(cycles)

  var complete = List<Cycle>()
  for row, cycle in cycles {
    invariant complete
      == cycles[..min(row, max(cycles.size - 1, 0))].filter(done => done.losses.size == 0)

    if cycle.status(is_last: row == cycles.size - 1) is :complete { complete.push(cycle) }
  }

  complete
}

// Finds the cycle with this number among the complete ones.
fn chosen_baseline(cycles: [Cycle], complete: [Cycle], number: u32) -> Size fails BadBaseline {
  proved require complete == complete_of(cycles)
  claim match objection_to(cycles, number) {
    some(objection) => fails BadBaseline(problem) and problem == objection
    none => succeeds and is_baseline(complete, result, number) and complete[result].charge_out > 0
  }

  row_count = cycles.count(cycle => cycle.number == number)
  if row_count == 0 { fail BadBaseline.no_row }
  if row_count > 1 { fail BadBaseline.several_rows }
  at = complete.find_where(cycle => cycle.number == number) else fail BadBaseline.not_complete
  if complete[at].charge_out == 0 { fail BadBaseline.no_charge }
  at
}

// Of the first five that gave out any charge, finds the one that gave most, or the earliest such.
fn settled_baseline(complete: [Cycle]) -> Size? {
  claim match result {
    some(at) => is_baseline(complete, at, none)
    none => every cycle in complete { cycle.charge_out == 0 }
  }

  var best: Size? = none, most: Charge = 0, candidates = 0
  for at, cycle in complete {
    invariant candidates == complete[..at].count(done => done.charge_out > 0) and candidates <= 5
    invariant every other in 0..at { complete[other].charge_out <= most }
    invariant match best {
      some(so_far) => so_far < at
        and is_settling(complete, so_far)
        and most == complete[so_far].charge_out
        and every other in 0..so_far { complete[other].charge_out < most }
      none => most == 0 and candidates == 0
    }

    if candidates == settling_cycles { break }
    if cycle.charge_out > 0 { candidates += 1 }
    if cycle.charge_out > most {
      best = at
      most = cycle.charge_out
    }
  }

  best
}

// Judges the cycles after the baseline, which is given by its position.
fn end_of_life(complete: [Cycle], baseline: Size, end_at: Threshold) -> EndOfLife {
  require baseline < complete.size
  claim is_end_of_life(result, complete, baseline, end_at)

  var last_good = baseline
  for at in baseline + 1..complete.size {
    invariant baseline <= last_good < at <= last_good + 3
    invariant not is_low(complete, last_good, baseline, end_at)
    invariant every since in last_good + 1..at { is_low(complete, since, baseline, end_at) }
    invariant every earlier in 0..=last_good {
      not starts_three_lows(complete, earlier, baseline, end_at)
    }

    is_good = complete[at].charge_out * 100 >= complete[baseline].charge_out * end_at
    if is_good { last_good = at }
    if at - last_good == lows_to_end {
      return :ended(complete[last_good + 1].number, complete[last_good].number)
    }
  }

  if complete.get(last_good + 1) is some(low) { return :not_confirmed(low.number) }
  :not_reached(complete[last_good].number)
}

pub fn efficiency(cycle: Cycle, is_last: Bool) -> Percentage? {
  claim (result is none) == (cycle.losses.size > 0 or is_last or cycle.charge_in == 0)
  claim if result is some(known) { is_percentage(known, cycle.charge_out, cycle.charge_in) }

  if cycle.status(is_last) is not :complete or cycle.charge_in == 0 { return none }
  percentage(cycle.charge_out, cycle.charge_in)
}

pub fn Life.retention(self, cycle: Cycle, is_last: Bool) -> Percentage? {
  claim (result is none) == (cycle.losses.size > 0 or is_last or @baseline is none)
  claim if result is some(known) and @baseline is some(base) {
    is_percentage(known, cycle.charge_out, base.charge_out)
  }

  if cycle.status(is_last) is not :complete { return none }
  baseline = try @baseline
  percentage(cycle.charge_out, baseline.charge_out)
}

fn percentage(part: Charge, whole: Charge) -> Percentage {
  require whole > 0
  claim is_percentage(result, part, whole)

  (part * 100_000).div_round(whole, :half_up) else never
}

// Whatever totals the INCOMPLETE and open cycles have, the baseline and the end are the same.
pub proof fn only_complete_totals_matter(a: [Cycle], b: [Cycle], chosen: u32?, end_at: Threshold) {
  require a.size == b.size
  require every row, cycle in a {
    cycle.number == b[row].number
      and cycle.losses == b[row].losses
      and if cycle.losses.size == 0 and row < a.size - 1 { cycle == b[row] }
  }

  spec objection = if chosen is some(number) { objection_to(a, number) } else { none }
  claim if chosen is some(number) { objection_to(b, number) == objection }
  claim if objection is none { life_of(a, chosen, end_at) == life_of(b, chosen, end_at) }

  same_complete_cycles(a, b, max(a.size - 1, 0))
}

proof fn same_complete_cycles(a: [Cycle], b: [Cycle], count: Int) {
  require 0 <= count <= a.size, count <= b.size
  require every row in 0..count {
    a[row].losses == b[row].losses and if a[row].losses.size == 0 { a[row] == b[row] }
  }

  claim a[..count].filter(cycle => cycle.losses.size == 0)
    == b[..count].filter(cycle => cycle.losses.size == 0)

  if count > 0 { same_complete_cycles(a, b, count - 1) }
}
