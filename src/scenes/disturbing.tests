// Disturbs a command partway through, as another program or a failing disk would.
import io
import sim
import server/scenarios { CommandResult, main_host, run_command, write_file }

// A command's file operations are numbered from 1. The first three open the journal and find its
// times and size, and the reads come next.
pub const first_read = 4

// Runs the command, and calls `disturb` just before its file operation with this number. Returns
// none if there were fewer operations than that.
pub fn run_disturbed(command: Str, operation: Int, disturb: concurrent fn()) -> CommandResult? {
  (result, was_disturbed) = sim.pause_at_file_operation(
    operation,
    1m,
    () => run_command(command),
    _ => {
      disturb()
      true
    },
  )

  if was_disturbed is none { none } else { result }
}

// Runs the command once for each of its file operations from `first` on, and disturbs that one.
// Before each run, `prepare` puts the files back. After it, `check` gets the operation's number and
// the result. Returns the number of the last operation.
pub fn disturb_each_operation<E>(
  command: Str,
  first: Int = 1,
  prepare: fn() fails E,
  disturb: concurrent fn(),
  check: fn(Int, CommandResult),
) -> Int {
  var operation = first
  loop {
    prepare()
    result = run_disturbed(command, operation, disturb) else return operation - 1
    check(operation, result)

    // A fault that this run didn't meet would cut the next one short.
    main_host().edit_disk(disk => disk.failing_calls = [])
    operation += 1
  }
}

pub fn fail_next_operation() { main_host().edit_disk(disk => disk.failing_calls = [0]) }

pub fn is_fault_unused() -> Bool { main_host().edit_disk(disk => disk.failing_calls == [0]) }

// Writes over the journal in place, as dd does. It waits so that the disk's clock has moved on.
pub fn overwrite_journal(contents: [u8]) {
  scenarios.wait(1s)
  write_file("journal", contents)
}

// This waits too, since a rename changes the file's status-change time.
pub fn move_file(from: Path, to: Path) {
  scenarios.wait(1s)
  io.rename(from, to) catch e { panic("{e}") }
}
