// Each reading is a cycle number, a counter and a current.
fn cycles_of(readings: [(u32, Milliseconds, i32)], max_gap: Milliseconds = 1000) -> List<Cycle> {
  var totals = Totals.new(max_gap)
  for (cycle, elapsed, microamps) in readings {
    _ = totals.add(Record { cycle, elapsed, microamps, microvolts: 0 })
  }

  totals.cycles
}

test "a ramp gives the area of its trapezoid" {
  // A mean of 20 for 100 ms is 2,000, which is 4,000 halves.
  expect cycles_of([(1, 500, 10), (1, 600, 30)]) == [Cycle { number: 1, charge_in: 4000 }]
}

test "charge in and charge out don't cancel" {
  expect cycles_of([(1, 0, 5), (1, 10, -5)]) == [Cycle { number: 1, charge_in: 50, charge_out: 50 }]
}

test "neighboring cycles share the interval between them" {
  expect cycles_of([(1, 0, -3), (2, 10, 7)])
    == [Cycle { number: 1, charge_out: 30 }, Cycle { number: 2, charge_in: 70 }]
}

test "a counter that stands still hasn't been reset" {
  expect cycles_of([(1, 10, 5), (1, 10, 9)]) == [Cycle { number: 1 }]
}

test "charge is counted on each side of a reset, and not across it" {
  expect cycles_of([(1, 100, 1), (1, 110, 1), (1, 3, 1), (1, 5, 1)])
    == [Cycle { number: 1, charge_in: 24, losses: [:counter_reset] }]
}

test "a reset between two cycles marks both" {
  expect cycles_of([(1, 100, 1), (2, 0, 1)]).map(cycle => cycle.losses)
    == [[:counter_reset], [:counter_reset]]
}

test "a cycle number that comes round again isn't added to the earlier cycle" {
  cycles = cycles_of([(1, 0, 1), (2, 10, 1), (1, 0, 1), (1, 4, 1)])
  expect cycles.map(cycle => (cycle.number, cycle.charge_in)) == [(1, 10), (2, 10), (1, 8)]
  expect cycles.map(cycle => cycle.losses.size) == [0, 2, 2]
}

test "a cycle keeps each of its reasons, once and in the order that they were found" {
  var totals = Totals.new(max_gap: 1000)
  for elapsed in [30, 20, 10] {
    _ = totals.add(Record { cycle: 1, elapsed, microamps: 1, microvolts: 0 })
    if elapsed < 30 { totals.interrupt(:corruption) }
  }

  _ = totals.add(Record { cycle: 5, elapsed: 40, microamps: 1, microvolts: 0 })
  totals.interrupt(:torn_tail)
  expect totals.cycles == [
    Cycle { number: 1, losses: [:counter_reset, :corruption, :cycle_jump] },
    Cycle { number: 5, losses: [:corruption, :cycle_jump, :torn_tail] },
  ]
}

test "the largest current for the longest time is exact" {
  longest = (1 << 48) - 1
  expect cycles_of([(1, 0, i32.min_value()), (1, longest, i32.min_value())], max_gap: longest)
    == [Cycle { number: 1, charge_out: i128(longest) * (1 << 32) }]
}

// Few values, so that ties, resets, gaps and repeated numbers are common.
type SmallCycle = u32 where it <= 2
type SmallTime = Int where 0 <= it <= 6
data Step { is_after_damage: Bool, cycle: SmallCycle, elapsed: SmallTime, microamps: i32 }

fn is_joined(earlier: Step, later: Step, max_gap: SmallTime) -> Bool {
  not later.is_after_damage
    and later.elapsed >= earlier.elapsed
    and later.elapsed - earlier.elapsed <= max_gap
    and (later.cycle == earlier.cycle or later.cycle == earlier.cycle + 1)
}

// The model goes record by record, where the code goes interval by interval: a record's current
// flows for the time that's nearer to it than to its neighbors.
test "matches a simple model" (steps: List<Step>, max_gap: SmallTime) {
  var totals = Totals.new(max_gap), expected = List<(u32, Charge, Charge, Bool)>()
  for at, step in steps {
    if step.is_after_damage { totals.interrupt(:corruption) }
    _ = totals.add(Record {
      cycle: step.cycle,
      elapsed: step.elapsed,
      microamps: step.microamps,
      microvolts: 0,
    })

    var from = step.elapsed, to = step.elapsed, is_incomplete = step.is_after_damage
    if at == 0 and (step.elapsed > max_gap or step.cycle > 1) { is_incomplete = true }
    if steps.get(at - 1) is some(earlier) {
      if is_joined(earlier, step, max_gap) { from = earlier.elapsed } else { is_incomplete = true }
    }

    if steps.get(at + 1) is some(later) {
      if is_joined(step, later, max_gap) { to = later.elapsed } else { is_incomplete = true }
    }

    if at == 0 or steps[at - 1].cycle != step.cycle { expected.push((step.cycle, 0, 0, false)) }
    edit row = expected[expected.size - 1]
    amount = Int(step.microamps).abs() * (to - from)
    if step.microamps > 0 { row.1 += amount } else { row.2 += amount }
    row.3 = row.3 or is_incomplete
  }

  expect totals.cycles.map(c => (c.number, c.charge_in, c.charge_out, c.losses.size > 0))
    == expected
}
