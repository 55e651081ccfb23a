// What an inspection has to find, in terms of a journal's bytes and its parts. Only claims use this
// module.
import ./cycles { shows_loss }
import ./inspection { Finding }
import ./journal { Part }
import ./record { Record, decode, is_unfinished, starts_intact }

// Whether the bytes begin with this many intact records, back to back.
pub spec fn begins_with_records(contents: [u8], count: Int) -> Bool {
  0 <= count * 28 <= contents.size and every n in 0..count { starts_intact(contents[n * 28..]) }
}

// Whether the bytes are intact records, and then at most one that's unfinished. Anything else is
// corrupt. This doesn't depend on how the reader splits a journal or finds its place again.
pub spec fn is_undamaged(contents: [u8]) -> Bool {
  any count in 0..=contents.size {
    begins_with_records(contents, count) and is_unfinished(contents[count * 28..])
  }
}

// Whether the bytes are only intact records, each of which carries on from the one before it.
pub spec fn is_clean(contents: [u8]) -> Bool {
  contents.size % 28 == 0
    and begins_with_records(contents, contents.size / 28)
    and every n in 1..contents.size / 28 {
      record_at(contents, n - 1) is some(earlier)
        and record_at(contents, n) is some(later)
        and carries_on(earlier, later)
    }
}

// The record in the nth slot of 28 bytes.
pub spec fn record_at(contents: [u8], n: Int) -> Record? {
  if 0 <= n and n * 28 + 28 <= contents.size { decode(contents[n * 28..n * 28 + 28]) } else { none }
}

pub spec fn carries_on(earlier: Record, later: Record) -> Bool {
  earlier.elapsed <= later.elapsed and earlier.cycle <= later.cycle <= earlier.cycle + 1
}

// The last intact record.
pub spec fn latest_record(parts: [Part]) -> Record? {
  last = parts.last() else return none
  if last.piece is :intact(record) { record } else { latest_record(parts[..parts.size - 1]) }
}

// Everything that's wrong, in the journal's order.
pub spec fn findings_of(parts: [Part]) -> [Finding] {
  last = parts.last() else return []
  before = parts[..parts.size - 1]
  findings_of(before) + findings_at(last, latest_record(before))
}

// What's wrong with one part. A record is compared with the one before it, even across damage.
pub spec fn findings_at(part: Part, previous: Record?) -> [Finding] {
  match part.piece {
    :corrupt(span) => [:corruption(span)]
    :torn_tail(span) => [:torn_tail(span)]
    :intact(later) => {
      earlier = previous else return []
      reset = Finding.counter_reset(part.start, earlier.elapsed, later.elapsed)
      jump = Finding.cycle_jump(part.start, earlier.cycle, later.cycle)
      (if shows_loss(earlier, later, :counter_reset) { [reset] } else { [] })
        + (if shows_loss(earlier, later, :cycle_jump) { [jump] } else { [] })
    }
  }
}
