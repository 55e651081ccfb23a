// That --output never destroys a journal.
import file_details
import io
import system
import server/scenarios {
  CommandResult, main_host, read_file, read_file_bytes, run_command, write_file,
}
import ../main { with_tool }
import ../record { Record, decode, encode }
import ./commands { each_reporting_command, error_exit, old_report }
import ./disturbing { disturb_each_operation, first_read, move_file, run_disturbed }
import ./journals { charging, healthy_journal, two_cycles }

// Where a report that's called r is written before it's renamed.
const draft_of_r = ".r.af63ef4c86020cd5.saving~"

fn other_journal_refusal(name: Str) -> CommandResult {
  error_exit("\"{name}\": it's a journal, which a report never replaces")
}

// Moves a journal to `name` before each of a run's file operations in turn, and counts the runs
// that destroyed it. It's either another journal, or the one that's read, whatever that holds.
fn count_losses(name: Str) -> Int {
  (moved, journal) = each(
    ("other", healthy_journal()),
    ("live", healthy_journal()),
    ("live", copy two_cycles()[..27]),
    ("live", concat(["noise"])),
    ("live", List<u8>()),
  )
  has_old_report = each(false, true)
  var losses = 0
  _ = disturb_each_operation(
    "inspect live --output r",
    prepare: () => {
      for stale in ["r", draft_of_r] { io.remove("./{stale}") }
      if has_old_report { write_file("r", old_report()) }
      write_file("live", two_cycles())
      write_file(moved, journal)
    },
    disturb: () => move_file("./{moved}", "./{name}"),
    check: (_, _) => if read_file_bytes(name) != journal { losses += 1 },
  )

  losses
}

// Finds the name of a save's hidden file by watching, so as not to share the program's idea of it.
fn watch_for_draft(command: Str) -> Text {
  _ = disturb_each_operation(
    command,
    prepare: () => {},
    disturb: () => {
      names = main_host().edit_disk(disk => disk.files.keys())
      if names.first_where(name => name.ends_with("~")) is some(draft) { write_file("seen", draft) }
    },
    check: (_, result) => { expect result.exit_code == 0 },
  )

  read_file("seen") else panic("the save had no hidden file")
}

test "--output never replaces the journal" with scenarios {
  name = each("cells/run.ccj", "./cells/run.ccj", "cells/../cells/run.ccj", "/here/cells/run.ccj")
  with_tool(() => {
    write_file("cells/run.ccj", healthy_journal())
    expect run_command("{each_reporting_command()} cells/run.ccj --output {name}")
      == error_exit("\"{name}\": it's the journal, which a report never replaces")
    expect read_file_bytes("cells/run.ccj") == healthy_journal()
  })
}

test "--output doesn't replace the journal after it's renamed to REPORT" with scenarios {
  with_tool(() => {
    write_file("live", healthy_journal())
    expect run_disturbed(
      "inspect live --output saved",
      first_read,
      () => move_file("live", "saved"),
    ) == error_exit("\"saved\": it's the journal, which a report never replaces")
    expect read_file_bytes("saved") == healthy_journal()
  })
}

test "--output doesn't replace another journal, as in inspect --output *.ccj" with scenarios {
  with_tool(() => {
    write_file("a.ccj", two_cycles())
    write_file("b.ccj", healthy_journal())
    expect run_command("{each_reporting_command()} --output a.ccj b.ccj")
      == other_journal_refusal("a.ccj")
    expect read_file_bytes("a.ccj") == two_cycles()
  })
}

test "one intact record among noise makes REPORT a journal" with scenarios {
  damaged = concat(["noise at the start\n", charging(1, [0s]), "and more noise"])
  with_tool(() => {
    write_file("run.ccj", healthy_journal())
    write_file("old.dat", damaged)
    expect run_command("life run.ccj --csv --output old.dat") == other_journal_refusal("old.dat")
    expect read_file_bytes("old.dat") == damaged
  })
}

test "a start marker alone doesn't make REPORT a journal" with scenarios {
  with_tool(() => {
    write_file("run.ccj", healthy_journal())
    write_file("note.ccj", "CCJ1 is the start marker. This is only a note.\r\n")
    expect run_command("inspect run.ccj --output note.ccj") == CommandResult { exit_code: 0 }
    expect read_file("note.ccj") == run_command("inspect run.ccj").stdout
  })
}

test "REPORT is replaced exactly when it holds no intact record" (
  noise: (List<u8>, List<u8>),
  padding: u16,
  record: Record,
  damage: u8?,
) with scenarios {
  var middle = encode(record)
  if damage is some(at) { middle[at % 28] ^= 1 }
  held = concat([List.filled(padding % 4200, u8('C')), noise.0, middle, noise.1])
  with_tool(() => {
    write_file("run.ccj", healthy_journal())
    write_file("report", held)
    result = run_command("inspect run.ccj --output report")
    if List.filled_by(held.size, at => decode(held[at..])).any(found => found is not none) {
      expect result == other_journal_refusal("report") and read_file_bytes("report") == held
    } else {
      expect result == CommandResult { exit_code: 0 }
      expect read_file("report") == run_command("inspect run.ccj").stdout
    }
  })
}

test "a REPORT that can't be read is refused" with scenarios {
  with_tool(() => {
    write_file("run.ccj", healthy_journal())
    write_file("report", old_report())
    file_details.chmod("report", 0o200)
    expect run_command("inspect run.ccj --output report")
      == error_exit("\"report\": it can't be read, to see if it's a journal: access is denied")
    expect read_file("report") == old_report()
  })
}

test "--output doesn't remove a journal that has the name of the save's hidden file"
    with scenarios {
  with_tool(() => {
    write_file(draft_of_r, healthy_journal())
    expect run_command("inspect {draft_of_r} --output r")
      == error_exit("\"r\": saving it would remove the journal \"{draft_of_r}\"")
    expect read_file_bytes(draft_of_r) == healthy_journal() and read_file("r") is none
  })
}

test "whatever REPORT is called, a journal with the name of its hidden file survives"
    with scenarios {
  name =
    each("r", ".r", "a".repeat(222), "a".repeat(255), "a{"é".repeat(120)}", "aaa{"😀".repeat(60)}")
  output = each("reports/{name}", "link")
  with_tool(() => {
    write_file("run.ccj", healthy_journal())
    io.make_folders("reports")
    file_details.make_symlink(system.any_path("reports/{name}"), "link")

    command = "inspect run.ccj --output {output}"
    draft = watch_for_draft(command)
    write_file(draft, two_cycles())
    expect run_command(command).exit_code == 2 and read_file_bytes(draft) == two_cycles()

    // What a crash left there is still cleared away.
    write_file(draft, old_report())
    expect run_command(command).exit_code == 0 and read_file(draft) is none
  })
}

// No look can cover the instant between itself and the change. That's the rename for REPORT, and
// the three operations in which the library opens the folder and makes its hidden file.
test "a journal that's moved into a save's way survives, but for the last instant" with scenarios {
  with_tool(() => {
    (name, uncovered) = each(("r", 1), (draft_of_r, 3))
    expect count_losses(name) <= uncovered
  })
}
