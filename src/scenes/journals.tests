// Builds the journals that the scenes use. A time is always a Duration, and a current is always in
// microamps. `journal_of` writes any records, and the other builders are short ways to call it.
import ../record { Record, encode }
import ../sample { CycleCount, Kind, write_sample }

// Each reading is a cycle number, the counter and a current.
pub fn journal_of(readings: [(u32, Duration, i32)]) -> List<u8> {
  readings.flat_map(((number, counter, microamps)) => {
    encode(Record { cycle: number, elapsed: counter.ms(), microamps, microvolts: 0 })
  })
}

// A cycle's records at these times, while it charges at 1.8 A, which is 0.5 mAh a second.
pub fn charging(number: u32, times: [Duration]) -> List<u8> {
  journal_of(times.map(time => (number, time, i32(1_800_000))))
}

// What happens after a cycle's first record, while no current flows.
pub type Mishap =
  | noise                 // five bytes that aren't a record
  | reset(to: Duration)   // the counter falls
  | rest(time: Duration)  // no readings, which is a time gap if it's too long

// A cycle that charges for a time and then drains for a time. It does both at 360 A, which is
// 100 mAh a second.
pub data CyclePlan { number: u32, time_in: Duration, time_out: Duration, mishaps: List<Mishap> }

pub fn cycle(
  number: u32,
  time_in: Duration,
  time_out: Duration,
  mishaps: [Mishap] = [],
) -> CyclePlan {
  CyclePlan { number, time_in, time_out, mishaps }
}

// Each cycle has nine records. The current switches on and off in no time, so that the totals are
// just the planned ones.
pub fn journal_of_cycles(plans: [CyclePlan]) -> List<u8> {
  var journal = List<u8>(), counter = 0s
  for plan in plans {
    number = plan.number
    journal += journal_of([(number, counter, 0)])
    for mishap in plan.mishaps {
      match mishap {
        :noise => journal.extend("noise")
        :reset(to) => counter = to
        :rest(time) => counter += time
      }
    }

    for (current, time) in [(i32(360_000_000), plan.time_in), (i32(-360_000_000), plan.time_out)] {
      journal += journal_of([(number, counter, 0), (number, counter, current)])
      counter += time
      journal += journal_of([(number, counter, current), (number, counter, 0)])
    }
  }

  journal
}

pub fn sample_of(kind: Kind, cycle_count: CycleCount) -> List<u8> {
  var journal = List<u8>()
  write_sample(kind, cycle_count, bytes => journal.extend(bytes))
  journal
}

// Two cycles. Each charges at 1 A for an hour, and then drains at 0.9 A for an hour.
pub fn two_cycles() -> List<u8> {
  journal_of([(1, 0h, 1_000_000), (1, 1h, 1_000_000), (1, 1h, -900_000), (1, 2h, -900_000)])
    + journal_of([(2, 2h, 1_000_000), (2, 3h, 1_000_000), (2, 3h, -900_000), (2, 4h, -900_000)])
}

pub fn healthy_journal() -> List<u8> {
  journal_of_cycles([cycle(1, 10s, 9.9s), cycle(2, 10s, 9.8s), cycle(3, 5s, 0s)])
}

// One cycle, with a time gap between each record and the next.
pub fn journal_with_gaps(gap_count: Size) -> List<u8> {
  charging(1, List.filled_by(gap_count + 1, n => 200s * n))
}

// A cycle for a test to generate. It has few values, so that ties and empty cycles are common.
pub data DrawnCycle {
  luck: Digit,  // The unluckiest cycles skip a number.
  milliseconds_in: Digit,
  milliseconds_out: Digit,
  mishap: DrawnMishap?,
}

pub type Digit = Int where 0 <= it <= 9
pub type DrawnMishap = noise | reset | rest(milliseconds: RestTime)

// With --max-gap 2, the longer half of these are time gaps.
pub type RestTime = Int where 0 <= it < 4000

// The journal of the first twelve cycles, with some bytes lost from its end.
pub fn drawn_journal(cycles: [DrawnCycle], lost_bytes: u8) -> List<u8> {
  var plans = List<CyclePlan>(), number: u32 = 0
  for drawn in cycles.first_items(12) {
    number += if drawn.luck == 9 { 2 } else { 1 }
    mishaps: List<Mishap> = match drawn.mishap {
      some(:noise) => [:noise]
      some(:reset) => [:reset(0s)]
      some(:rest(milliseconds)) => [:rest(1ms * milliseconds)]
      none => []
    }

    plans.push(cycle(number, 1ms * drawn.milliseconds_in, 1ms * drawn.milliseconds_out, mishaps))
  }

  journal = journal_of_cycles(plans)
  journal[..max(journal.size - lost_bytes, 0)]
}
