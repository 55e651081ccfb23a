// Reads a whole journal, and collects its cycles' totals and everything that's wrong with it.
part proofs/inspection

import file_details
import io
import system
import ./cycles { Break, Loss, Totals }
import ./journal { Part, Piece, Span, covers, end_of, read_piece }
import ./record { Milliseconds, Record, is_plainly_unfinished, is_unfinished, starts_intact }
import ./rules {
  begins_with_records, carries_on, charge_of, counter_before, findings_of, has_loss, is_clean,
  is_joined, is_undamaged, last_damage, latest_record, record_at, row_count, row_of, starts_run,
}
import ./source { Changed, Source }

pub type Finding =
  | corruption(Span)
  | torn_tail(Span)
  | counter_reset(offset: Int, from: Milliseconds, to: Milliseconds)
  | time_gap(offset: Int, from: Milliseconds, to: Milliseconds)
  | cycle_jump(offset: Int, from: u32, to: u32)

pub type Verdict = clean | interrupted | corrupt

pub type Inspection {
  pub readonly source: Source,
  pub readonly totals: Totals,
  pub readonly findings: List<Finding> = [],  // in the journal's order
  pub readonly record_count: Int = 0,
  pub readonly parts: ProofOnly<List<Part>> = proof_only([]),  // all that has been read
}
  claim @findings == findings_of(@parts, @totals.max_gap)
  claim @record_count == @parts.count(part => part.piece is :intact(_))
  claim @totals.previous == latest_record(@parts) and @totals.damage == last_damage(@parts)

  // Each record belongs to a row with its number, whose totals and marks follow from the parts.
  claim @totals.cycles.size == row_count(@parts)
  claim every n, part in @parts {
    if part.piece is :intact(record) {
      @totals.cycles.get(row_of(@parts, n)) is some(cycle) and cycle.number == record.cycle
    }
  }
  claim every row, cycle in @totals.cycles {
    cycle.charge_in == charge_of(@parts, row, :inward, @totals.max_gap)
      and cycle.charge_out == charge_of(@parts, row, :outward, @totals.max_gap)
  }
  claim every row, cycle in @totals.cycles {
    every loss: Loss {
      cycle.losses.has(loss) == has_loss(@parts, row, loss, @totals.max_gap)
    }
  }

pub fn inspect(path: Path, max_gap: Milliseconds) -> Inspection fails io.Error | Changed {
  claim never uses files except [files.read]
  claim if succeeds {
    result.source.path == path and result.totals.max_gap == max_gap
  }

  // It fails exactly when the file can't be opened or read, or no longer holds what was read, and
  // never because of what's in it.
  claim fails
    == (io.open failed
      or file_details.metadata_of failed
      or io.Reader.fill failed
      or Source.confirm failed)

  // That's checked before every report, and nothing is read after it.
  claim if succeeds { Source.confirm(failure: none) returned _ }
  claim before read_piece(_, _) { Source.confirm never called }

  // Every byte is accounted for. Inspection's own claims say what's made of each part.
  claim every contents: List<u8> {
    if succeeds and io.holds(path.display(), contents) {
      covers(result.parts, contents, contents.size)
    }
  }

  // Damage is never passed off as anything milder, and there are no false alarms.
  claim every contents: List<u8> {
    if succeeds and io.holds(path.display(), contents) {
      (result.verdict() == :corrupt) == not is_undamaged(contents)
        and (result.verdict() == :clean) == is_clean(contents, max_gap)
    }
  } by {
    corrupt_means_damaged(result, contents)
    clean_means_clean(result, contents)
  }

  // Every record before a torn tail is recovered, and the tail is reported.
  claim every contents: List<u8> {
    every count in 0..contents.size {
      if succeeds
          and io.holds(path.display(), contents)
          and begins_with_records(contents, count)
          and count * 28 < contents.size
          and is_unfinished(contents[count * 28..]) {
        result.record_count == count
          and result.findings.last() is some(:torn_tail(span))
          and span.offset == count * 28
          and span.size == contents.size - count * 28
      }
    }
  } by {
    torn_tail_is_reported(result, contents, count)
  }

  // No damage before a torn tail can hide it. A marker inside an intact record is only its data.
  claim every contents: List<u8> {
    every at in 0..contents.size {
      if succeeds
          and io.holds(path.display(), contents)
          and is_plainly_unfinished(contents[at..])
          and every earlier in max(at - 27, 0)..at { not starts_intact(contents[earlier..]) } {
        result.findings.last() is some(:torn_tail(span))
          and span.offset <= at
          and span.offset + span.size == contents.size
      }
    }
  } by {
    a_tear_is_in_the_torn_tail(result.parts, contents, at, result.parts.size, max_gap)
  }

  // In a cycle with no mark, every record has an intact neighbor on each side, with no break
  // between them, unless the run has only just started or the file ends there.
  claim if succeeds {
    every n, part in result.parts {
      if part.piece is :intact(record)
          and result.totals.cycles.get(row_of(result.parts, n)) is some(cycle)
          and cycle.losses.is_empty() {
        ((n == 0 and starts_run(record, max_gap)) or is_joined(result.parts, n - 1, max_gap))
          and (n == result.parts.size - 1 or is_joined(result.parts, n, max_gap))
      }
    }
  } by {
    a_break_is_a_loss(result.parts, n, max_gap)
  }

  // Too long without a reading is always listed and marks the cycles on both sides, whatever else
  // is wrong there.
  claim if succeeds {
    every n, part in result.parts {
      from = counter_before(result.parts, n)
      if part.piece is :intact(record) and record.elapsed - from > max_gap {
        result.findings.has(:time_gap(part.start, from, record.elapsed))
          and result.verdict() != :clean
          and every row, cycle in result.totals.cycles {
            if row_of(result.parts, n - 1) <= row <= row_of(result.parts, n) {
              cycle.losses.has(:time_gap)
            }
          }
      }
    }
  } by {
    a_time_gap_is_reported(result.parts, n, max_gap)
  }

  // Every run starts at cycle 0 or 1. A journal that begins later may have only a part of its first
  // cycle, so that's never passed off as a whole one.
  claim if succeeds and result.totals.cycles.first() is some(first) and first.number > 1 {
    first.losses.has(:cycle_jump) and result.verdict() != :clean
  } by {
    a_late_start_is_reported(result.parts, max_gap)
  }

  file = io.open(path)
  source = Source { path, opened: file_details.metadata_of(file) }
  var input = file.reader(), inspection = Inspection { source, totals: Totals.new(max_gap) }
  loop {
    // A failure leaves the loop. Saying so shortens the search.
    invariant io.open never failed and file_details.metadata_of never failed
    invariant io.Reader.fill never failed and Source.confirm never called
    invariant every contents: List<u8> {
      if io.holds(path.display(), contents) {
        input.position() <= contents.size and covers(inspection.parts, contents, input.position())
      }
    }

    offset = input.position()
    next = read_piece(edit input, edit inspection.source.seen) catch failure {
      inspection.source.confirm(file, input, failure)
      fail failure
    }

    piece = next else {
      inspection.source.confirm(file, input, failure: none)
      return inspection
    }

    inspection.add(piece, offset, proof_only(input.position()))
  }
}

pub fn Inspection.verdict(self) -> Verdict {
  if @findings.any(finding => finding is :corruption(_)) { return :corrupt }
  if @findings.is_empty() { :clean } else { :interrupted }
}

fn Inspection.add(edit self, piece: Piece, offset: Int, end: ProofOnly<Int>) {
  claim @parts == old @parts + [Part { piece, start: offset, end }]
  claim @totals.max_gap == old @totals.max_gap

  @parts = proof_only(@parts + [Part { piece, start: offset, end }])
  match piece {
    :intact(record) => {
      for found in @totals.add(record) { @findings.push(finding_of(found, offset)) }
      @record_count += 1
    }
    :corrupt(span) => {
      @findings.push(:corruption(span))
      @totals.interrupt(:corruption)
    }
    :torn_tail(span) => {
      @findings.push(:torn_tail(span))
      @totals.interrupt(:torn_tail)
    }
  }
}

// `offset` is that of the record after the break.
fn finding_of(found: Break, offset: Int) -> Finding {
  match found {
    :counter_reset(from, to) => :counter_reset(offset, from, to)
    :time_gap(from, to) => :time_gap(offset, from, to)
    :cycle_jump(from, to) => :cycle_jump(offset, from, to)
  }
}
