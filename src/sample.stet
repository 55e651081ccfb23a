// Makes up journals of a cell of about 2 Ah that slowly fades, with or without a mishap.
import ./record { Record, encode, record_size }

pub type Kind =
  | clean    // a run with nothing wrong
  | torn     // the power fails partway through a record of the last cycle
  | corrupt  // a bit is flipped in a record of the middle cycle
  | restart  // the tester misses part of the middle cycle, and its counter starts again

// Many more cycles would overflow the elapsed-time counter.
pub type CycleCount = Int where 1 <= it <= 10_000_000

// A step of 10 s at 0.9 A is 2.5 mAh, so the totals are easy to check by hand.
const step_milliseconds = 10_000
const test_microamps = 900_000
const rest_steps = 30
const steps_missed_in_restart = 180
const empty_microvolts = 3_000_000
const full_microvolts = 4_200_000

data Reading { microamps: i32, microvolts: i32 }

// Passes the journal's bytes to `add`, a record at a time.
pub fn write_sample<E>(kind: Kind, cycle_count: CycleCount, add: fn([u8]) fails E) {
  mishap_cycle = if kind is :torn { cycle_count } else { cycle_count.ceil_div(2) }
  var elapsed = 0
  for cycle in 1..=cycle_count {
    readings = readings_of(cycle)
    mishap_step = readings.size * 3 / 4  // This is about halfway through the discharge.
    var step = 0
    while step < readings.size {
      is_mishap = cycle == mishap_cycle and step == mishap_step
      if is_mishap and kind is :restart {
        step += steps_missed_in_restart
        elapsed = 0
      }

      Reading { microamps, microvolts } = readings[step]
      var bytes = encode(Record { cycle: u32(cycle), elapsed, microamps, microvolts })
      if is_mishap and kind is :torn {
        add(bytes[..record_size / 2])
        return
      }

      if is_mishap and kind is :corrupt { bytes[record_size / 2] ^= 1 }
      add(bytes)
      step += 1
      elapsed += step_milliseconds
    }
  }
}

// The cell takes 2,000 mAh at first, and 5 mAh less in each cycle until it's down to 1,200. It
// gives back 2.5 mAh less than it took.
fn readings_of(cycle: Int) -> List<Reading> {
  charge_steps = max(800 - 2 * (cycle - 1), 480)
  phase(rest_steps, 0, empty_microvolts, empty_microvolts)
    + phase(charge_steps, test_microamps, empty_microvolts, full_microvolts)
    + phase(rest_steps, 0, full_microvolts, full_microvolts)
    + phase(charge_steps - 1, -test_microamps, full_microvolts, empty_microvolts)
    + phase(rest_steps, 0, empty_microvolts, empty_microvolts)
}

// Readings at a constant current, while the voltage moves steadily from one level to another.
fn phase(steps: Size, microamps: i32, from_microvolts: Int, to_microvolts: Int) -> List<Reading> {
  List.filled_by(steps, step => {
    microvolts = from_microvolts + (to_microvolts - from_microvolts) * (step + 1) / steps
    Reading { microamps, microvolts: i32(microvolts) }
  })
}
