// What an inspection has to find, in terms of a journal's bytes and its parts. Only claims use this
// module.
import ./cycles { Loss, shows_loss }
import ./inspection { Finding }
import ./journal { Part }
import ./record { Milliseconds, Record, decode, is_unfinished, starts_intact }

// Whether the bytes begin with this many intact records, back to back.
pub spec fn begins_with_records(contents: [u8], count: Int) -> Bool {
  0 <= count * 28 <= contents.size and every n in 0..count { starts_intact(contents[n * 28..]) }
}

// Whether the bytes are intact records, and then at most one that's unfinished. Anything else is
// corrupt. This doesn't depend on how the reader splits a journal or finds its place again.
pub spec fn is_undamaged(contents: [u8]) -> Bool {
  any count in 0..=contents.size {
    begins_with_records(contents, count) and is_unfinished(contents[count * 28..])
  }
}

// Whether the bytes are only intact records, each of which carries on from the one before it, or
// from the start of the run.
pub spec fn is_clean(contents: [u8], max_gap: Int) -> Bool {
  contents.size % 28 == 0
    and begins_with_records(contents, contents.size / 28)
    and (if record_at(contents, 0) is some(first) { starts_run(first, max_gap) })
    and every n in 1..contents.size / 28 {
      record_at(contents, n - 1) is some(earlier)
        and record_at(contents, n) is some(later)
        and carries_on(earlier, later, max_gap)
    }
}

// The record in the nth slot of 28 bytes.
pub spec fn record_at(contents: [u8], n: Int) -> Record? {
  if 0 <= n and n * 28 + 28 <= contents.size { decode(contents[n * 28..n * 28 + 28]) } else { none }
}

pub spec fn starts_run(first: Record, max_gap: Int) -> Bool {
  first.elapsed <= max_gap and first.cycle <= 1
}

pub spec fn carries_on(earlier: Record, later: Record, max_gap: Int) -> Bool {
  0 <= later.elapsed - earlier.elapsed <= max_gap
    and earlier.cycle <= later.cycle <= earlier.cycle + 1
}

// The last intact record.
pub spec fn latest_record(parts: [Part]) -> Record? {
  last = parts.last() else return none
  if last.piece is :intact(record) { record } else { latest_record(parts[..parts.size - 1]) }
}

// The counter of the last intact record before the nth part, or zero if there's none.
pub spec fn counter_before(parts: [Part], n: Int) -> Milliseconds {
  if 0 <= n <= parts.size { latest_record(parts[..n])?.elapsed else 0 } else { 0 }
}

// Everything that's wrong, in the journal's order.
pub spec fn findings_of(parts: [Part], max_gap: Int) -> [Finding] {
  last = parts.last() else return []
  before = parts[..parts.size - 1]
  findings_of(before, max_gap) + findings_at(last, latest_record(before), max_gap)
}

// What's wrong with one part. A record is compared with the one before it, even across damage.
pub spec fn findings_at(part: Part, previous: Record?, max_gap: Int) -> [Finding] {
  match part.piece {
    :corrupt(span) => [:corruption(span)]
    :torn_tail(span) => [:torn_tail(span)]
    :intact(later) => {
      reset = Finding.counter_reset(part.start, previous?.elapsed else 0, later.elapsed)
      gap = Finding.time_gap(part.start, previous?.elapsed else 0, later.elapsed)
      jump = Finding.cycle_jump(part.start, previous?.cycle else 0, later.cycle)
      (if shows_loss(previous, later, :counter_reset, max_gap) { [reset] } else { [] })
        + (if shows_loss(previous, later, :time_gap, max_gap) { [gap] } else { [] })
        + (if shows_loss(previous, later, :cycle_jump, max_gap) { [jump] } else { [] })
    }
  }
}

// How many rows the report has. A row starts wherever the cycle number changes.
pub spec fn row_count(parts: [Part]) -> Int {
  claim result >= 0 and (result == 0) == (latest_record(parts) is none)

  last = parts.last() else return 0
  before = parts[..parts.size - 1]
  starts_row = last.piece is :intact(record) and latest_record(before)?.cycle != record.cycle
  row_count(before) + if starts_row { 1 } else { 0 }
}

// The row of the record that's the nth part.
pub spec fn row_of(parts: [Part], n: Int) -> Int {
  if 0 <= n < parts.size { row_count(parts[..n + 1]) - 1 } else { -1 }
}

// Whether the nth part and the next are both intact records, with no break between them.
pub spec fn is_joined(parts: [Part], n: Int, max_gap: Int) -> Bool {
  0 <= n < parts.size - 1
    and parts[n].piece is :intact(earlier)
    and parts[n + 1].piece is :intact(later)
    and carries_on(earlier, later, max_gap)
}

// A row's charge in one direction. Only records that are joined have any between them.
pub spec fn charge_of(parts: [Part], row: Int, direction: Direction, max_gap: Int) -> Int {
  claim if row >= row_count(parts) { result == 0 }

  if parts.size < 2 { return 0 }
  before = parts[..parts.size - 1]
  so_far = charge_of(before, row, direction, max_gap)
  :intact(earlier) = parts[parts.size - 2].piece else return so_far
  :intact(later) = parts[parts.size - 1].piece else return so_far
  if not carries_on(earlier, later, max_gap) { return so_far }

  interval = later.elapsed - earlier.elapsed
  so_far
    + (if row == row_count(before) - 1 { flow(earlier, direction) * interval } else { 0 })
    + (if row == row_count(parts) - 1 { flow(later, direction) * interval } else { 0 })
}

pub type Direction = inward | outward

// The current that flows this way, which is none if it flows the other way.
pub spec fn flow(record: Record, direction: Direction) -> Int {
  match direction {
    :inward => max(Int(record.microamps), 0)
    :outward => -min(Int(record.microamps), 0)
  }
}

// The damage that the parts end in, if any.
pub spec fn last_damage(parts: [Part]) -> Loss? {
  last = parts.last() else return none
  match last.piece {
    :intact(_) => none
    :corrupt(_) => :corruption
    :torn_tail(_) => :torn_tail
  }
}

// Whether a row has this loss. Each break counts against the rows on both sides of it.
pub spec fn has_loss(parts: [Part], row: Int, loss: Loss, max_gap: Int) -> Bool {
  claim if result { row < row_count(parts) }

  last = parts.last() else return false
  before = parts[..parts.size - 1]
  is_found_here = if last.piece is :intact(later) {
    last_damage(before) == some(loss) or shows_loss(latest_record(before), later, loss, max_gap)
  } else {
    last_damage(parts) == some(loss)
  }

  has_loss(before, row, loss, max_gap)
    or (is_found_here and row_count(before) - 1 <= row < row_count(parts))
}
