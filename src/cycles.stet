// Totals the charge that went in and came out during each cycle.
//
// Between two records, each one's current is taken to flow for half of the time. That's the
// trapezoid rule, except that each half keeps its own direction and its own cycle. So nothing
// cancels when the current reverses, and nothing is lost where one cycle meets the next.
import ./record { Milliseconds, Record }

// An amount of charge in halves of a microamp-millisecond, in which every total is exact. It would
// take a journal of several petabytes to overflow one.
pub type Charge = i128 where it >= 0

// A reason why a cycle's totals may be missing some charge.
pub table Loss  | description: Str {
  counter_reset | "counter reset"
  time_gap      | "time gap"
  cycle_jump    | "cycle number jump"
  corruption    | "corruption"
  torn_tail     | "torn tail"
}

// A sign, in a record's own numbers, that it doesn't carry on from the one before it.
pub type Break =
  | counter_reset(from: Milliseconds, to: Milliseconds)
  | time_gap(from: Milliseconds, to: Milliseconds)
  | cycle_jump(from: u32, to: u32)

fn Break.loss(self) -> Loss {
  match self {
    :counter_reset(_, _) => :counter_reset
    :time_gap(_, _) => :time_gap
    :cycle_jump(_, _) => :cycle_jump
  }
}

// The first record is compared with this, so a run starts at time zero and in cycle 0 or 1.
const start_of_run = Record { cycle: 0, elapsed: 0, microamps: 0, microvolts: 0 }

// Both a cycle's marks and the findings come from this list, and keep its order.
fn breaks_between(earlier: Record, later: Record, max_gap: Milliseconds) -> List<Break> {
  var breaks = List<Break>()
  interval = later.elapsed - earlier.elapsed
  if interval < 0 { breaks.push(:counter_reset(earlier.elapsed, later.elapsed)) }
  if interval > max_gap { breaks.push(:time_gap(earlier.elapsed, later.elapsed)) }

  // The tester counts cycles up by one, so any other change means a restart or missing records.
  if later.cycle < earlier.cycle or later.cycle - earlier.cycle > 1 {
    breaks.push(:cycle_jump(earlier.cycle, later.cycle))
  }

  breaks
}

// Consecutive records with the same cycle number. It's incomplete if it has any losses.
pub data Cycle {
  number: u32,
  charge_in: Charge = 0,
  charge_out: Charge = 0,
  losses: List<Loss> = [],
}

pub type Status = complete | incomplete | open

// Nothing in a journal shows that its last cycle finished, so that one is never called complete.
pub fn Cycle.status(self, is_last: Bool) -> Status {
  if not @losses.is_empty() { :incomplete } else if is_last { :open } else { :complete }
}

pub type Totals {
  pub readonly max_gap: Milliseconds,  // Any longer without a reading is a time gap.
  pub readonly cycles: List<Cycle> = [],
  pub readonly previous: Record? = none,
  pub readonly damage: Loss? = none,  // what has interrupted the journal since the previous record
}
  claim match @previous {
    some(record) => @cycles.size > 0 and @cycles[@cycles.size - 1].number == record.cycle
    none => @cycles.size == 0
  }
  claim if @damage is not none and @cycles.size > 0 { @cycles[@cycles.size - 1].losses.size > 0 }

pub fn Totals.new(max_gap: Milliseconds) -> Totals { Totals { max_gap } }

// Notes that bytes after the latest record couldn't be read. They may have belonged to its cycle or
// to the next record's, so both are marked.
pub fn Totals.interrupt(edit self, damage: Loss) {
  claim @damage == some(damage) and @previous == old @previous and @max_gap == old @max_gap
  claim @cycles.size == old @cycles.size and adds_no_charge(old @cycles, @cycles)
  claim keeps_numbers(old @cycles, @cycles)

  // The latest cycle is given this reason, and no other mark is added or lost.
  claim every at, cycle in @cycles {
    every loss: Loss {
      cycle.losses.has(loss)
        == ((old @cycles)[at].losses.has(loss) or (at == @cycles.size - 1 and loss == damage))
    }
  }

  @damage = damage
  if @cycles.size > 0 { @cycles[@cycles.size - 1].losses.push_unique(damage) }
}

// Counts the interval up to this record, and returns the breaks in it.
pub fn Totals.add(edit self, record: Record) -> List<Break> {
  spec before = old @cycles
  spec is_unbroken = old @damage is none
    and old @previous is some(earlier)
    and earlier.elapsed <= record.elapsed <= earlier.elapsed + old @max_gap
    and earlier.cycle <= record.cycle <= earlier.cycle + 1

  claim @previous == some(record) and @damage is none and @max_gap == old @max_gap
  claim keeps_numbers(before, @cycles)

  // A cycle starts exactly when the number changes.
  claim @cycles.size
    == before.size
      + if old @previous is some(earlier) and earlier.cycle == record.cycle { 0 } else { 1 }

  // Nothing is counted across a break.
  claim if not is_unbroken { adds_no_charge(before, @cycles) }

  // The cycles on both sides are given every reason for it and no other, and earlier reasons stay.
  claim every at, cycle in @cycles {
    every loss: Loss {
      is_reason = old @damage == some(loss) or shows_loss(old @previous, record, loss, @max_gap)
      was_marked = at < before.size and before[at].losses.has(loss)
      cycle.losses.has(loss) == (was_marked or (at >= before.size - 1 and is_reason))
    }
  }

  // With no break, each end of the interval adds its half to its own cycle, and nothing is marked.
  claim if is_unbroken and old @previous is some(earlier) {
    every at, cycle in @cycles {
      was = if at < before.size { before[at] } else { Cycle { number: record.cycle } }
      first = if at == before.size - 1 { Int(earlier.microamps) } else { 0 }
      second = if at == @cycles.size - 1 { Int(record.microamps) } else { 0 }
      interval = record.elapsed - earlier.elapsed
      cycle.charge_in == was.charge_in + max(first, 0) * interval + max(second, 0) * interval
        and cycle.charge_out
          == was.charge_out - min(first, 0) * interval - min(second, 0) * interval
        and cycle.losses == was.losses
    }
  }

  // Whatever the counter says, two readings never stand for more than max_gap of their currents.
  claim every at, cycle in @cycles {
    was = if at < before.size { before[at].charge_in + before[at].charge_out } else { 0 }
    first = Int((old @previous)?.microamps else 0).abs()
    second = Int(record.microamps).abs()
    cycle.charge_in + cycle.charge_out <= was + first * @max_gap + second * @max_gap
  }

  breaks = breaks_between(@previous else start_of_run, record, @max_gap)

  var interval: Milliseconds = 0  // It stays 0 across a break, so that no charge is counted.
  if @previous is some(earlier) {
    if @damage is none and breaks.is_empty() { interval = record.elapsed - earlier.elapsed }
    @cycles[@cycles.size - 1].add_half(earlier.microamps, interval, @damage, breaks)
  }

  if @previous?.cycle != record.cycle { @cycles.push(Cycle { number: record.cycle }) }
  @cycles[@cycles.size - 1].add_half(record.microamps, interval, @damage, breaks)
  @previous = record
  @damage = none
  breaks
}

// Accounts for this cycle's half of an interval between two records, and what went wrong in it.
fn Cycle.add_half(
  edit self,
  microamps: i32,
  interval: Milliseconds,
  damage: Loss?,
  breaks: [Break],
) {
  claim @number == old @number
  claim @charge_in == old @charge_in + max(Int(microamps), 0) * interval
  claim @charge_out == old @charge_out - min(Int(microamps), 0) * interval
  claim if damage is none and breaks.size == 0 { @losses == old @losses } else { @losses.size > 0 }
  claim every loss: Loss {
    @losses.has(loss)
      == ((old @losses).has(loss)
        or damage == some(loss)
        or breaks.any(found => found.loss() == loss))
  }

  charge = i128(microamps) * interval
  if charge >= 0 { @charge_in += charge } else { @charge_out -= charge }
  if damage is some(loss) { @losses.push_unique(loss) }
  for found in breaks { @losses.push_unique(found.loss()) }
}

// Whether the numbers in two records, one read after the other, show this kind of loss. A run
// starts at zero, so its first record can show a time gap or a jump too.
pub spec fn shows_loss(previous: Record?, later: Record, loss: Loss, max_gap: Int) -> Bool {
  earlier = previous
    else return (loss == :time_gap and later.elapsed > max_gap)
      or (loss == :cycle_jump and later.cycle > 1)

  match loss {
    :counter_reset => later.elapsed < earlier.elapsed
    :time_gap => later.elapsed > earlier.elapsed + max_gap
    :cycle_jump => later.cycle != earlier.cycle and later.cycle != earlier.cycle + 1
    :corruption | :torn_tail => false
  }
}

// Whether the old cycles have the same totals, and any new one has none.
spec fn adds_no_charge(before: [Cycle], after: [Cycle]) -> Bool {
  every at, cycle in after {
    if at < before.size {
      cycle.charge_in == before[at].charge_in and cycle.charge_out == before[at].charge_out
    } else {
      cycle.charge_in == 0 and cycle.charge_out == 0
    }
  }
}

// Whether each old cycle is still there, with its number.
spec fn keeps_numbers(before: [Cycle], after: [Cycle]) -> Bool {
  before.size <= after.size and every at, cycle in before { after[at].number == cycle.number }
}
