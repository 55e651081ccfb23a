import io
import system { FakeDisk }
import ./cycles { Cycle }
import ./record { encode }

with Fs, Disk, FileInfo, FileControl = FakeDisk.new()

fn inspect_bytes(bytes: [u8], max_gap: Milliseconds = 1000) -> Inspection {
  Fs.files["journal"] = copy bytes
  inspect("journal", max_gap)
}

fn reading(cycle: u32, elapsed: Milliseconds) -> List<u8> {
  encode(Record { cycle, elapsed, microamps: 1, microvolts: 0 })
}

test "an undamaged journal is clean" {
  inspection = inspect_bytes(reading(1, 0) + reading(1, 10))
  expect inspection.verdict() == :clean and inspection.record_count == 2
  expect inspection.totals.cycles == [Cycle { number: 1, charge_in: 20 }]
}

test "a torn tail marks only the last cycle" {
  inspection = inspect_bytes(concat([reading(1, 0), reading(2, 10), reading(2, 20)[..9]]))
  expect inspection.verdict() == :interrupted
  expect inspection.findings == [:torn_tail(Span { offset: 56, size: 9 })]
  expect inspection.totals.cycles.map(cycle => cycle.losses) == [[], [:torn_tail]]
}

test "a restart from the first cycle is a reset and a jump" {
  inspection = inspect_bytes(reading(5, 900) + reading(1, 0))
  expect inspection.verdict() == :interrupted
  expect inspection.findings
    == [:cycle_jump(0, 0, 5), :counter_reset(28, 900, 0), :cycle_jump(28, 5, 1)]
}

test "a reset is still found behind corruption, which decides the verdict" {
  inspection = inspect_bytes(concat([reading(1, 50), reading(1, 60)[..9], reading(1, 0)]))
  expect inspection.verdict() == :corrupt
  expect inspection.findings
    == [:corruption(Span { offset: 28, size: 9 }), :counter_reset(37, 50, 0)]
}

type Damage = overwrite(u8) | insert(u8) | remove | cut

// This looks for the harm itself: a wrong total that's presented as sound.
test "after any damage, an unmarked cycle before the last has its true totals" (
  damages: List<(u16, Damage)>,
) {
  original = List.filled_by(15, i => reading(u32(i / 3), i * i)).join([])
  var bytes = copy original

  // With no more than three, the damage can't add up to a whole record that vanishes unseen.
  for (position, damage) in damages.first_items(3) {
    if bytes.is_empty() { break }
    at = Int(position) % bytes.size
    match damage {
      :overwrite(byte) => bytes[at] = byte
      :insert(byte) => bytes.insert(at, byte)
      :remove => _ = bytes.remove(at)
      :cut => bytes.truncate(at)
    }
  }

  truth = inspect_bytes(original).totals.cycles
  found = inspect_bytes(bytes).totals.cycles
  for at, cycle in found {
    if cycle.losses.is_empty() and at < found.size - 1 { expect cycle == truth[cycle.number] }
  }
}

// The limit is the time between readings, so even one lost record leaves more than that.
test "whichever whole records are lost, an unmarked cycle before the last has its true totals" {
  records = List.filled_by(9, i => reading(u32(i / 3), (i + 1) * 10))
  truth = inspect_bytes(records.join([]), max_gap: 10).totals.cycles
  for kept in 0..1 << records.size {  // Each bit stands for one record.
    var bytes = List<u8>()
    for at, record in records {
      if (kept >> at) % 2 == 1 { bytes.extend(record) }
    }

    inspection = inspect_bytes(bytes, max_gap: 10)
    found = inspection.totals.cycles
    for at, cycle in found {
      if cycle.losses.is_empty() and at < found.size - 1 { expect cycle == truth[cycle.number] }
    }

    // Only records from the very end can go unnoticed.
    expect (inspection.verdict() == :clean) == records.join([]).starts_with(bytes)
  }
}

// The counter starts again, so only the cycle number can show what's missing.
test "wherever a run restarts into a new file after cycle 1, no part of a cycle is unmarked" {
  truth = inspect_bytes(List.filled_by(18, i => reading(u32(i / 3), i * 10)).join([])).totals.cycles
  for lost in 6..18 {
    rest = List.filled_by(18 - lost, i => reading(u32((lost + i) / 3), i * 10))
    inspection = inspect_bytes(rest.join([]))
    expect inspection.verdict() == :interrupted
    for cycle in inspection.totals.cycles {
      if cycle.losses.is_empty() { expect cycle == truth[cycle.number] }
    }
  }
}

test "a journal that really is busy isn't said to have got shorter" {
  if each(false, true) {
    Disk.open.answer_next(:failed(:busy))
  } else {
    Disk.read_at_yielding.answer_next(:failed(:busy))
  }

  expect inspect_bytes(reading(1, 0)) fails io.Error { reason: :busy, .. }
}

test "a journal whose times can't be found, before the read or after it, isn't taken on trust" {
  Fs.files["journal"] = reading(1, 0)
  metadata = file_details.metadata_of(io.open("journal"))
  if each(false, true) { FileInfo.stat_of.answer_next(:ok(metadata)) }
  FileInfo.stat_of.answer_next(:failed(:other))
  expect inspect("journal", 1000) fails io.Error { reason: :other, .. }
}
