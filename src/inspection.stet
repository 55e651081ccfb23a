// Reads a whole journal, and collects its cycles' totals and everything that's wrong with it.
import io
import ./cycles { Totals, is_counter_reset, is_cycle_jump }
import ./journal { Piece, Span, read_piece }
import ./record { Milliseconds, Record }

pub type Finding =
  | corruption(Span)
  | torn_tail(Span)
  | counter_reset(offset: Int, from: Milliseconds, to: Milliseconds)
  | cycle_jump(offset: Int, from: u32, to: u32)

pub type Verdict = clean | interrupted | corrupt

pub type Inspection {
  pub readonly totals: Totals,
  pub readonly findings: List<Finding> = [],  // in the journal's order
  pub readonly record_count: Int = 0,
}

pub fn inspect(path: Path) -> Inspection fails io.Error {
  claim never uses files except [files.read]

  var input = io.reader(path), inspection = Inspection { totals: Totals.new() }
  loop {
    offset = input.position()
    piece = read_piece(edit input) else return inspection
    inspection.add(piece, offset)
  }
}

pub fn Inspection.verdict(self) -> Verdict {
  if @findings.any(finding => finding is :corruption(_)) { return :corrupt }
  if @findings.is_empty() { :clean } else { :interrupted }
}

fn Inspection.add(edit self, piece: Piece, offset: Int) {
  match piece {
    :intact(record) => {
      @note_breaks(record, offset)
      @totals.add(record)
      @record_count += 1
    }
    :corrupt(span) => {
      @findings.push(:corruption(span))
      @totals.interrupt(:corruption)
    }
    :torn_tail(span) => {
      @findings.push(:torn_tail(span))
      @totals.interrupt(:torn_tail)
    }
  }
}

fn Inspection.note_breaks(edit self, record: Record, offset: Int) {
  earlier = @totals.previous else return
  if is_counter_reset(earlier, record) {
    @findings.push(:counter_reset(offset, earlier.elapsed, record.elapsed))
  }

  if is_cycle_jump(earlier, record) {
    @findings.push(:cycle_jump(offset, earlier.cycle, record.cycle))
  }
}
