import system { FakeDisk }
import ./cycles { Cycle }
import ./inspection { Inspection, inspect }

with Fs, Disk, FileInfo, FileControl = FakeDisk.new()

fn inspect_sample(kind: Kind, cycle_count: CycleCount) -> Inspection {
  var journal = List<u8>()
  write_sample(kind, cycle_count, bytes => journal.extend(bytes))
  Fs.files["journal"] = journal
  inspect("journal", max_gap: 120_000)
}

test "a clean sample has the capacities that it was made with" {
  inspection = inspect_sample(:clean, 2)
  microamp_hour = 7_200_000
  expect inspection.findings == []
  expect inspection.totals.cycles == [
    Cycle {
      number: 1,
      charge_in: 2_000_000 * microamp_hour,
      charge_out: 1_997_500 * microamp_hour,
    },
    Cycle {
      number: 2,
      charge_in: 1_995_000 * microamp_hour,
      charge_out: 1_992_500 * microamp_hour,
    },
  ]
}

test "each other kind has its one mishap, however short it is" {
  cycle_count = each(1, 2, 3)
  expect inspect_sample(:torn, cycle_count).findings is [:torn_tail(_)]
  expect inspect_sample(:corrupt, cycle_count).findings is [:corruption(_)]
  expect inspect_sample(:restart, cycle_count).findings is [:counter_reset(_, _, 0)]
}

test "a restart lowers only its own cycle, which is marked" {
  clean = inspect_sample(:clean, 3).totals.cycles
  restarted = inspect_sample(:restart, 3).totals.cycles
  expect restarted[0] == clean[0] and restarted[2] == clean[2]
  expect restarted[1].charge_out < clean[1].charge_out and restarted[1].losses == [:counter_reset]
}

test "the most worn cell still has room for a restart" {
  steps = readings_of(10_000_000).size
  expect steps * 3 / 4 + steps_missed_in_restart < steps
}
