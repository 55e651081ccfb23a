// The lemmas that lead from a journal's parts to inspect's claims about its bytes.
part of inspection

// Up to the first damage, the parts are the journal's slots of 28 bytes.
proof fn intact_parts_are_slots(parts: [Part], contents: [u8], count: Int) {
  require covers(parts, contents, contents.size), 0 <= count <= parts.size
  require every n in 0..count { parts[n].piece is :intact(_) }
  claim end_of(parts, count) == count * 28
  claim begins_with_records(contents, count)
  claim every n in 0..count {
    parts[n].piece is :intact(record) and record_at(contents, n) == some(record)
  }

  if count > 0 { intact_parts_are_slots(parts, contents, count - 1) }
}

// And the other way round.
proof fn intact_slots_are_parts(parts: [Part], contents: [u8], count: Int) {
  require covers(parts, contents, contents.size), begins_with_records(contents, count)
  claim count <= parts.size and end_of(parts, count) == count * 28
  claim every n in 0..count { parts[n].piece is :intact(_) }

  if count > 0 { intact_slots_are_parts(parts, contents, count - 1) }
}

proof fn corruption_is_listed(parts: [Part], max_gap: Int) {
  claim findings_of(parts, max_gap).any(finding => finding is :corruption(_))
    == any part in parts { part.piece is :corrupt(_) }

  if parts.size > 0 { corruption_is_listed(parts[..parts.size - 1], max_gap) }
}

proof fn no_findings_means_no_breaks(parts: [Part], max_gap: Int) {
  claim findings_of(parts, max_gap).is_empty() == every n, part in parts {
    part.piece is :intact(later)
      and if n == 0 {
        starts_run(later, max_gap)
      } else {
        parts[n - 1].piece is :intact(earlier) and carries_on(earlier, later, max_gap)
      }
  }

  if parts.size > 0 {
    no_findings_means_no_breaks(parts[..parts.size - 1], max_gap)
  }
}

proof fn corrupt_means_damaged(inspection: Inspection, contents: [u8]) {
  require covers(inspection.parts, contents, contents.size)
  claim (inspection.verdict() == :corrupt) == not is_undamaged(contents)

  parts = inspection.parts
  corruption_is_listed(parts, inspection.totals.max_gap)
  first_damage = parts.find_where(part => part.piece is not :intact(_)) else parts.size
  intact_parts_are_slots(parts, contents, first_damage)
  prove every count in 0..=contents.size {
    if begins_with_records(contents, count) and is_unfinished(contents[count * 28..]) {
      every part in parts { part.piece is not :corrupt(_) }
    }
  } by {
    intact_slots_are_parts(parts, contents, count)

    // Only the unfinished record can follow them. Saying so shortens the search.
    prove if count < parts.size {
      parts[count].piece is :torn_tail(_) and parts.size == count + 1
    }
  }
}

proof fn clean_means_clean(inspection: Inspection, contents: [u8]) {
  require covers(inspection.parts, contents, contents.size)
  claim (inspection.verdict() == :clean) == is_clean(contents, inspection.totals.max_gap)

  parts = inspection.parts
  max_gap = inspection.totals.max_gap
  no_findings_means_no_breaks(parts, max_gap)
  if is_clean(contents, max_gap) { intact_slots_are_parts(parts, contents, contents.size / 28) }
  if parts.all(part => part.piece is :intact(_)) {
    intact_parts_are_slots(parts, contents, parts.size)
  }
}

proof fn torn_tail_is_reported(inspection: Inspection, contents: [u8], count: Int) {
  require covers(inspection.parts, contents, contents.size), begins_with_records(contents, count)
  require count * 28 < contents.size, is_unfinished(contents[count * 28..])
  claim inspection.record_count == count
  claim inspection.findings.last() is some(:torn_tail(span))
    and span.offset == count * 28
    and span.size == contents.size - count * 28

  intact_slots_are_parts(inspection.parts, contents, count)
}

// Whichever of the first `count` parts holds the tear's first byte can only be the torn tail.
proof fn a_tear_is_in_the_torn_tail(
  parts: [Part],
  contents: [u8],
  at: Int,
  count: Int,
  max_gap: Int,
) {
  require covers(parts, contents, contents.size), 0 <= count <= parts.size
  require 0 <= at < end_of(parts, count), is_plainly_unfinished(contents[at..])
  require every earlier in max(at - 27, 0)..at { not starts_intact(contents[earlier..]) }
  claim findings_of(parts, max_gap).last() is some(:torn_tail(span))
    and span.offset <= at
    and span.offset + span.size == contents.size

  if at < end_of(parts, count - 1) {
    a_tear_is_in_the_torn_tail(parts, contents, at, count - 1, max_gap)
  }
}

proof fn a_break_is_a_loss(parts: [Part], n: Int, max_gap: Int) {
  require 0 <= n < parts.size
  claim if parts[n].piece is :intact(record)
      and ((n == 0 and not starts_run(record, max_gap))
        or (n > 0 and not is_joined(parts, n - 1, max_gap))
        or (n < parts.size - 1 and not is_joined(parts, n, max_gap))) {
    any loss: Loss { has_loss(parts, row_of(parts, n), loss, max_gap) }
  }

  if n < parts.size - 1 { a_break_is_a_loss(parts[..parts.size - 1], n, max_gap) }
}

proof fn a_time_gap_is_reported(parts: [Part], n: Int, max_gap: Int) {
  require 0 <= n < parts.size

  spec from = counter_before(parts, n)
  claim if parts[n].piece is :intact(record) and record.elapsed - from > max_gap {
    findings_of(parts, max_gap).has(:time_gap(parts[n].start, from, record.elapsed))
      and every row in row_of(parts, n - 1)..=row_of(parts, n) {
        has_loss(parts, row, :time_gap, max_gap)
      }
  }

  if n < parts.size - 1 { a_time_gap_is_reported(parts[..parts.size - 1], n, max_gap) }
}

// The first row is the first intact record's, which is compared with zero.
proof fn a_late_start_is_reported(parts: [Part], max_gap: Int) {
  claim if row_count(parts) > 0 {
    any n, part in parts {
      part.piece is :intact(first)
        and row_of(parts, n) == 0
        and if first.cycle > 1 {
          has_loss(parts, 0, :cycle_jump, max_gap) and not findings_of(parts, max_gap).is_empty()
        }
    }
  }

  if parts.size > 0 { a_late_start_is_reported(parts[..parts.size - 1], max_gap) }
}
