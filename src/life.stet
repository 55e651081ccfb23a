// Works out how a cell fades from its cycles' totals. Every ratio and comparison is exact.
import ./cycles { Charge, Cycle }

// A new cell takes this many cycles to settle.
const settling_cycles = 5

// A percentage in thousandths, so 99.875% is 99,875.
pub type Percentage = i128 where it >= 0

pub type Life { pub readonly baseline: Cycle? }

pub fn life_of(cycles: [Cycle]) -> Life {
  complete = complete_cycles(cycles)
  at = settled_baseline(complete) else return Life { baseline: none }
  Life { baseline: complete[at] }
}

// The last cycle is open at best, since a journal doesn't say whether it finished.
fn is_complete(cycle: Cycle, is_last: Bool) -> Bool { cycle.losses.is_empty() and not is_last }

fn complete_cycles(cycles: [Cycle]) -> List<Cycle> {
  var complete = List<Cycle>()
  for row, cycle in cycles {
    if is_complete(cycle, is_last: row == cycles.size - 1) { complete.push(cycle) }
  }

  complete
}

// Of the first five that gave out any charge, finds the one that gave most, or the earliest such.
fn settled_baseline(complete: [Cycle]) -> Size? {
  var best: Size? = none, most: Charge = 0, candidates = 0
  for at, cycle in complete {
    if candidates == settling_cycles { break }
    if cycle.charge_out > 0 { candidates += 1 }
    if cycle.charge_out > most {
      best = at
      most = cycle.charge_out
    }
  }

  best
}

pub fn efficiency(cycle: Cycle, is_last: Bool) -> Percentage? {
  if not is_complete(cycle, is_last) or cycle.charge_in == 0 { return none }
  percentage(cycle.charge_out, cycle.charge_in)
}

pub fn Life.retention(self, cycle: Cycle, is_last: Bool) -> Percentage? {
  if not is_complete(cycle, is_last) { return none }
  baseline = try @baseline
  percentage(cycle.charge_out, baseline.charge_out)
}

fn percentage(part: Charge, whole: Charge) -> Percentage {
  require whole > 0

  (part * 100_000).div_round(whole, :half_up) else never
}
