// A journal that can't be read to its end, or that another program changes during the read.
import file_details
import io
import server/scenarios { CommandResult, read_file, write_file }
import ../main { with_tool }
import ./commands { each_reporting_command, error_exit, inspect_journal, old_report }
import ./disturbing {
  disturb_each_operation, fail_next_operation, first_read, is_fault_unused, move_file,
  overwrite_journal, run_disturbed,
}
import ./journals { journal_of, sample_of, two_cycles }

const changed_message = "\"journal\": it changed while it was being read"
const shorter_message = "\"journal\": it got shorter while it was being read"

// Three cycles of 1,000 records, which is more than the reader takes in two reads.
fn long_journal() -> List<u8> {
  journal_of(List.filled_by(3000, minute => (u32(minute / 1000), 1m * minute, i32(600_000))))
}

fn inspect_disturbed(journal: [u8], operation: Int, disturb: concurrent fn()) -> CommandResult? {
  write_file("journal", journal)
  run_disturbed("inspect journal", operation, disturb)
}

test "a read that fails after some records prints no totals" with scenarios {
  var journal = long_journal()

  // With this damage, the later reads are made during the search for the next intact record.
  if each(false, true) {
    journal = journal[..280] + List.filled(80_000, u8(0)) + journal[280..560]
  }

  with_tool(() => {
    var unfailed = List<Int>()
    last = disturb_each_operation(
      "inspect journal",
      prepare: () => write_file("journal", journal),
      disturb: fail_next_operation,
      check: (operation, result) => if is_fault_unused() {
        unfailed.push(operation)
      } else {
        expect result == error_exit("\"journal\": the system reported an error")
      },
    )

    // The fake disk has no fault for the last operation, which looks at the journal's times.
    // src/inspection.tests makes that one fail.
    expect unfailed == [last]
    expect last > first_read + 2  // So the second and third reads have both failed.
  })
}

test "a journal that grows is read up to the size that it had when it was opened" with scenarios {
  grown = long_journal()
  opened = grown[..each(0, 28, 4096, 2900 * 28, 2900 * 28 + 13)]
  with_tool(() => {
    expected = inspect_journal(opened)
    last = disturb_each_operation(
      "inspect journal",
      first: first_read,
      prepare: () => write_file("journal", opened),
      disturb: () => write_file("journal", grown),
      check: (_, result) => { expect result == expected },
    )

    expect last >= first_read
  })
}

test "a journal that's renamed is read to its end, even if another takes its name" with scenarios {
  journal = long_journal()
  operation = each(first_read..first_read + 5)
  with_tool(() => {
    expected = inspect_journal(journal)
    result = inspect_disturbed(journal, operation, () => {
      move_file("journal", "renamed")
      write_file("journal", two_cycles())
    })

    expect result == expected
  })
}

test "a journal that shrinks while it's read is an error, and not a shorter run" with scenarios {
  journal = long_journal()
  with_tool(() => {
    operation = each(first_read, first_read + 1)
    expect inspect_disturbed(journal, operation, () => write_file("journal", journal[..5600]))
      == error_exit(shorter_message)
  })
}

test "a journal got shorter wherever it's cut, and whichever read finds that" with scenarios {
  var journal = long_journal()

  // With this damage, the later reads are made during the search for the next intact record.
  if each(false, true) { journal = journal[..280] + List.filled(80_000, u8(0)) }

  kept = each(0, 13, 4096, 50_000, journal.size - 28, journal.size - 1)
  operation = each(first_read..first_read + 3)
  with_tool(() => {
    expect inspect_disturbed(journal, operation, () => write_file("journal", journal[..kept]))
      == error_exit(shorter_message)
  })
}

test "a journal that's cut short after its last read got shorter" with scenarios {
  journal = two_cycles()
  with_tool(() => {
    expect inspect_disturbed(journal, first_read + 2, () => overwrite_journal(journal[..28]))
      == error_exit(shorter_message)
  })
}

test "a corrupt journal that's overwritten by another during the read isn't clean" with scenarios {
  var other = sample_of(:clean, 5)
  other[0] = 'X'
  command = "{each_reporting_command()} journal {each("", "--output report")}"
  with_tool(() => {
    write_file("journal", sample_of(:corrupt, 5))
    write_file("report", old_report())
    expect run_disturbed(command, first_read + 2, () => overwrite_journal(other))
      == error_exit(changed_message)
    expect read_file("report") == old_report()
  })
}

test "an overwrite is noticed even if it puts the journal's time back" with scenarios {
  journal = two_cycles()
  with_tool(() => {
    write_file("journal", journal)
    before = file_details.metadata_of(io.open("journal"))
    result = run_disturbed("inspect journal", first_read + 1, () => {
      overwrite_journal(journal.reversed())
      file_details.set_times("journal", before.modified, before.accessed) catch e { panic("{e}") }
    })

    expect result == error_exit(changed_message)
  })
}

// Any one byte is changed, or none, and the journal may grow too.
test "whenever a journal is written, a report is of the bytes that it holds in the end" (
  position: u16?,
  grows: Bool,
) with scenarios {
  var original = copy long_journal()[..24_000]
  original[100..200].fill(0)  // So that a change can fall in damage, a record or a torn tail.
  var changed = copy original
  at = position.map(n => Int(n) % original.size)
  if at is some(offset) { changed[offset] ^= 1 }

  with_tool(() => {
    truth = inspect_journal(changed)
    written = if grows { concat([changed, "more"]) } else { changed }
    last = disturb_each_operation(
      "inspect journal",
      first: first_read,
      prepare: () => write_file("journal", original),
      disturb: () => overwrite_journal(written),
      check: (operation, result) => {
        // The reader takes 4 KB and then 16 KB, and then the rest.
        bytes_read = [0, 4096, 20_480].get(operation - first_read) else original.size
        was_read = at is some(offset) and offset < bytes_read
        expect result == if was_read { error_exit(changed_message) } else { truth }
      },
    )

    expect last >= first_read + 3  // So it was also written after the last read.
  })
}
