// What the life command has to find, in terms of a report's rows. Only claims use this module.
import ./cycles { Cycle }
import ./life { BadBaseline, EndOfLife }

// The rows that are called complete: those with no mark, apart from the last.
pub spec fn complete_of(cycles: [Cycle]) -> [Cycle] {
  cycles[..max(cycles.size - 1, 0)].filter(cycle => cycle.losses.size == 0)
}

// Whether it's one of the first five that gave out any charge.
pub spec fn is_settling(complete: [Cycle], at: Int) -> Bool {
  0 <= at < complete.size
    and complete[at].charge_out > 0
    and complete[..at].count(cycle => cycle.charge_out > 0) < 5
}

// Whether it has the chosen number, or else gave most of those five, and is the earliest on a tie.
pub spec fn is_baseline(complete: [Cycle], at: Int, chosen: u32?) -> Bool {
  if chosen is some(number) {
    return 0 <= at < complete.size and complete[at].number == number
  }

  is_settling(complete, at) and every other in 0..complete.size {
    if is_settling(complete, other) {
      complete[other].charge_out <= complete[at].charge_out
        and if other < at { complete[other].charge_out < complete[at].charge_out }
    }
  }
}

// What's wrong with choosing this cycle number, if anything.
pub spec fn objection_to(cycles: [Cycle], number: u32) -> BadBaseline? {
  row = cycles.find_where(cycle => cycle.number == number) else return :no_row
  if cycles.count(cycle => cycle.number == number) > 1 { return :several_rows }
  if cycles[row].losses.size > 0 or row == cycles.size - 1 { return :not_complete }
  if cycles[row].charge_out == 0 { :no_charge } else { none }
}

// Whether it comes after the baseline, and its retention is below the threshold.
pub spec fn is_low(complete: [Cycle], at: Int, baseline: Int, end_at: Int) -> Bool {
  0 <= baseline < at < complete.size
    and 100 * complete[at].charge_out < end_at * complete[baseline].charge_out
}

pub spec fn starts_three_lows(complete: [Cycle], at: Int, baseline: Int, end_at: Int) -> Bool {
  is_low(complete, at, baseline, end_at)
    and is_low(complete, at + 1, baseline, end_at)
    and is_low(complete, at + 2, baseline, end_at)
}

pub spec fn is_end_of_life(end: EndOfLife, complete: [Cycle], baseline: Int, end_at: Int) -> Bool {
  last = complete.size - 1
  has_ended = any at in 0..last { starts_three_lows(complete, at, baseline, end_at) }
  match end {
    :ended(first_low, last_good) => any at in 1..last {
      starts_three_lows(complete, at, baseline, end_at)
        and (every earlier in 0..at { not starts_three_lows(complete, earlier, baseline, end_at) })
        and first_low == complete[at].number
        and last_good == complete[at - 1].number
    }
    :not_confirmed(low_since) => not has_ended
      and is_low(complete, last, baseline, end_at)
      and low_since
        == complete[
          if is_low(complete, last - 1, baseline, end_at) { last - 1 } else { last }
        ].number
    :not_reached(last_complete) => not has_ended
      and not is_low(complete, last, baseline, end_at)
      and last >= 0
      and last_complete == complete[last].number
    :unknown => false
  }
}

// A ratio in thousandths of a percent, with halves rounded up.
pub spec fn is_percentage(thousandths: Int, part: Int, whole: Int) -> Bool {
  (2 * thousandths - 1) * whole <= 2 * 100_000 * part < (2 * thousandths + 1) * whole
}
