// What an inspection has to find, in terms of the journal's parts. Only claims use this module, and
// it calls none of the code that they judge.
import ./cycles { shows_loss }
import ./inspection { Finding }
import ./journal { Part }
import ./record { Record }

// The last intact record.
pub spec fn latest_record(parts: [Part]) -> Record? {
  last = parts.last() else return none
  if last.piece is :intact(record) { record } else { latest_record(parts[..parts.size - 1]) }
}

// Everything that's wrong, in the journal's order.
pub spec fn findings_of(parts: [Part]) -> [Finding] {
  last = parts.last() else return []
  before = parts[..parts.size - 1]
  findings_of(before) + findings_at(last, latest_record(before))
}

// What's wrong with one part. A record is compared with the one before it, even across damage.
pub spec fn findings_at(part: Part, previous: Record?) -> [Finding] {
  match part.piece {
    :corrupt(span) => [:corruption(span)]
    :torn_tail(span) => [:torn_tail(span)]
    :intact(later) => {
      earlier = previous else return []
      reset = Finding.counter_reset(part.start, earlier.elapsed, later.elapsed)
      jump = Finding.cycle_jump(part.start, earlier.cycle, later.cycle)
      (if shows_loss(earlier, later, :counter_reset) { [reset] } else { [] })
        + (if shows_loss(earlier, later, :cycle_jump) { [jump] } else { [] })
    }
  }
}
