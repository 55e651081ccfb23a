// The command line of cellj, which inspects a battery tester's journal.
import cli
import io
import ./csv_report { ClosedPipe, csv_of, rest_of, write_rest, written_to_stderr }
import ./delivery { Layout, deliver, is_delivered }
import ./inspection { Verdict, inspect }
import ./life { BadBaseline, Threshold, life_of }
import ./record { Milliseconds }
import ./report { report_of }
import ./rules { is_clean, is_undamaged }
import ./sample { CycleCount, Kind, write_sample }
import ./saving { save_report }

// Totals the charge of each cycle in a battery tester's journal.
// Exits with 0 if it's clean, 1 if the run was interrupted, 2 on an error and 3 if it's corrupt.
type Command =
  | inspect(journal: cli.File, InspectOptions)  // report on a journal, without changing it
  | life(journal: cli.File, LifeOptions)        // report how the cell fades, and its end of life
  | sample(kind: Kind, SampleOptions)           // print a clean, torn, corrupt or restart journal

data InspectOptions {
  max_gap: GapSeconds = default_max_gap,  // any longer without a reading is a time gap
  output: cli.File?,                      // save the report in this file, in place of printing it
}

data LifeOptions {
  max_gap: GapSeconds = default_max_gap,  // any longer without a reading is a time gap
  baseline: u32?,  // the cycle to compare with, in place of the best of the first five
  end_at: Threshold = 80,  // life ends when retention stays below this
  csv: Bool,  // print the rows as CSV, and the rest to standard error
  output: cli.File?,  // save the report in this file, in place of printing it
}

type GapSeconds = Int where 1 <= it <= 1_000_000

const default_max_gap = 120

data SampleOptions {
  cycles: CycleCount = 5,  // how many cycles to run
}

Command is cli.Cli
InspectOptions is cli.Cli { max_gap as "--max-gap SECONDS", output as "--output REPORT" }

LifeOptions is cli.Cli {
  max_gap as "--max-gap SECONDS",
  baseline as "--baseline CYCLE",
  end_at as "--end-at PERCENT",
  output as "--output REPORT"
}

SampleOptions is cli.Cli

const error_code: u8 = 2
const closed_pipe_code: u8 = 141

table exit_code(verdict: Verdict) -> u8 {
  :clean       => 0
  :interrupted => 1
  :corrupt     => 3
}

fn run_inspect(journal: Path, max_gap: Milliseconds, output: Path?) -> u8 {
  claim never uses files except [files.read, save_report]

  // Nothing is printed or saved until it has all been read, so a read error can't pass for the
  // journal's end.
  claim if inspect failed {
    fails and io.printed() == "".bytes and save_report never called
  }

  // Then it prints or saves that journal's report, and nothing else.
  claim if succeeds {
    any inspect(path, limit) returned inspection {
      path == journal and limit == max_gap and is_delivered(report_of(inspection, none), output)
    }
  }

  // Whatever happens, it saves no file but the one that was named, and no more than once.
  claim save_report.calls.size <= 1
  claim before save_report(_, file, source) {
    output == some(file)
      and source.path == journal
      and any inspect(_, _) returned inspection { source == inspection.source }
  }

  // The exit code follows from the file's bytes.
  claim every contents: List<u8> {
    if succeeds and io.holds(journal.display(), contents) {
      result == if is_clean(contents, max_gap) { 0 } else if is_undamaged(contents) { 1 } else { 3 }
    }
  }

  inspection = inspect(journal, max_gap)
  deliver(inspection, :text(none), output)
  exit_code(inspection.verdict())
}

fn run_life(journal: Path, options: LifeOptions) -> u8 {
  claim never uses files except [files.read, save_report]
  spec max_gap = options.max_gap * 1000
  spec output = options.output?.path()

  // There's no report unless it has all been read, and there's no objection to the baseline.
  claim if inspect failed or life_of failed {
    fails and io.printed() == "".bytes and Stderr.write never called and save_report never called
  }

  // Then it prints or saves what inspect finds in that journal, with the life of those same cycles.
  claim if succeeds {
    any inspect(path, limit) returned inspection {
      path == journal and limit == max_gap and any life_of(cycles, chosen, end_at) returned life {
        cycles == inspection.totals.cycles
          and chosen == options.baseline
          and end_at == options.end_at
          and if options.csv {
            is_delivered(csv_of(cycles, life), output)
              and written_to_stderr() == rest_of(inspection, life)
          } else {
            is_delivered(report_of(inspection, life), output)
          }
      }
    }
  }

  // Whatever happens, it saves no file but the one that was named, and no more than once.
  claim save_report.calls.size <= 1
  claim before save_report(_, file, source) {
    output == some(file)
      and source.path == journal
      and any inspect(_, _) returned inspection { source == inspection.source }
  }

  // The exit code is inspect's, however the cell fared.
  claim every contents: List<u8> {
    if succeeds and io.holds(journal.display(), contents) {
      result == if is_clean(contents, max_gap) { 0 } else if is_undamaged(contents) { 1 } else { 3 }
    }
  }

  inspection = inspect(journal, options.max_gap * 1000)
  life = life_of(inspection.totals.cycles, options.baseline, options.end_at)
  layout: Layout = if options.csv { :csv(life) } else { :text(life) }
  deliver(inspection, layout, options.output?.path())
  if options.csv { write_rest(inspection, life) }
  exit_code(inspection.verdict())
}

// Samples go to standard output, so that the program never writes a journal itself.
fn run_sample(kind: Kind, cycle_count: CycleCount) -> u8 {
  if Terminal.is_terminal(:output) {
    return io.report(error_code, "cellj: a journal is binary, so send it to a file with > FILE")
  }

  io.with_stdout(add => write_sample(kind, cycle_count, add))
  0
}

// Prints the help that was asked for, or says what's wrong with the command line.
fn answer_usage(stop: cli.Error) -> u8 {
  code = cli.report(stop)

  // cli.report can't tell whether the help was written. This flushes it, and fails if it was lost.
  io.with_stdout(_ => {}) catch e { return io.report(error_code, "cellj: {e}") }
  code
}

fn main() -> u8 {
  // No command writes, renames or removes any file, except to save a report.
  claim never uses files except [files.read, save_report]
  claim never uses save_report except [run_inspect, run_life]

  // Nothing is added to a report, or printed in place of one.
  claim never uses Stdout except [run_inspect, run_life, run_sample, cli.read, answer_usage]
  claim run_inspect.calls.size <= 1
  claim if run_inspect called {
    run_life never called and run_sample never called and answer_usage never called
  }

  claim run_life.calls.size <= 1
  claim if run_life called { run_sample never called and answer_usage never called }

  // The journal that's inspected is the one that was named, with the options that were given.
  claim cli.read<Command>(_, _, _, _, _) called
  claim after cli.read<Command>(_, _, _, _, _) returned :inspect(_, _) { run_inspect called }
  claim before run_inspect(path, max_gap, output) {
    any cli.read<Command>(_, _, _, _, _) returned asked {
      asked is :inspect(file, options)
        and path == file.path()
        and max_gap == options.max_gap * 1000
        and output == options.output?.path()
    }
  }

  claim after cli.read<Command>(_, _, _, _, _) returned :life(_, _) { run_life called }
  claim before run_life(path, given) {
    any cli.read<Command>(_, _, _, _, _) returned asked {
      asked is :life(file, options) and path == file.path() and given == options
    }
  }

  // An inspection's exit code is passed on, and its failure is never taken for a verdict.
  claim every run_inspect(_, _, _) returned code { result == code }
  claim if run_inspect failed { result == 2 }
  claim every run_life(_, _) returned code { result == code }
  claim every run_life(_, _) failed problem {
    result == if problem is ClosedPipe(_) { 141 } else { 2 }
  }

  command = cli.read<Command>("cellj", prints_help: false) catch e { return answer_usage(e) }
  {
    match command {
      :inspect(journal, options) => {
        run_inspect(journal.path(), options.max_gap * 1000, options.output?.path())
      }
      :life(journal, options) => run_life(journal.path(), options)
      :sample(kind, options) => run_sample(kind, options.cycles)
    }
  } catch e {
    match e {
      BadBaseline(problem) => io.report(error_code, "cellj: --baseline: {problem.message}")
      ClosedPipe(_) => closed_pipe_code
      else => io.report(error_code, "cellj: {e}")
    }
  }
}
