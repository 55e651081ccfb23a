// Sends a report where it was asked to go: to standard output, or to a file.
import io
import ./csv_report { csv_of, write_csv }
import ./inspection { Inspection }
import ./life { Life }
import ./report { report_of, write_report }
import ./saving { save_report }
import ./sink { Sink }

pub type Layout = text(Life?) | csv(Life)

// Whether exactly these bytes have gone where they were asked to, and nowhere else.
pub spec fn is_delivered(report: [u8], output: Path?) -> Bool {
  if output is none {
    io.printed() == report and save_report never called
  } else {
    io.printed() == "".bytes and any save_report(saved, _, _) returned _ { saved.bytes == report }
  }
}

spec fn laid_out(inspection: Inspection, layout: Layout) -> [u8] {
  match layout {
    :text(life) => report_of(inspection, life)
    :csv(life) => csv_of(inspection.totals.cycles, life)
  }
}

pub fn deliver(inspection: Inspection, layout: Layout, output: Path?) {
  claim if succeeds { is_delivered(laid_out(inspection, layout), output) }

  var sink = Sink.new(prints: output is none)
  match layout {
    :text(life) => write_report(inspection, life, edit sink)
    :csv(life) => write_csv(inspection.totals.cycles, life, edit sink)
  }

  match output {
    some(file) => save_report(sink.held, file, inspection.source)
    none => sink.print_held()
  }
}
