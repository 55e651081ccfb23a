// Tests the command line. Like the scenes in scenes/, which test what each command does, these run
// the real main on a simulated machine.
import file_details
import io
import system
import server/scenarios {
  CommandResult, main_host, read_file, read_file_bytes, run_command, write_file,
}
import ./record { Record, decode, encode }
import ./scenes/commands {
  each_reporting_command, error_exit, expect_output, expect_values_refused, inspect_journal,
  old_report,
}
import ./scenes/disturbing {
  disturb_each_operation, fail_next_operation, first_read, move_file, run_disturbed,
}
import ./scenes/journals {
  DrawnCycle, Mishap, charging, cycle, drawn_journal, healthy_journal, journal_of,
  journal_of_cycles, journal_with_gaps, two_cycles,
}

pub fn with_tool(scene: fn()) { scenarios.run(main, autostart: false, scene) }

test "--max-gap takes only a whole number from 1 to 1000000" with scenarios {
  with_tool(() => {
    write_file("journal", "")
    expect run_command("inspect journal --max-gap 1").exit_code == 0
    values = ["0", "1000001", "-1", "1.5", "1e3", "2m", "-x", "99999999999999999999", ""]
    expect_values_refused("inspect journal", "--max-gap", values)
  })
}

test "a missing file, and a wrong command line" with scenarios {
  with_tool(() => {
    expect run_command("inspect x") == error_exit("\"x\": no such file or folder")
    expect run_command("inspect").exit_code == 2
    expect run_command("--help").stdout.contains("usage")
  })
}

test "a sample isn't written to a terminal" with scenarios {
  with_tool(() => {
    result = run_command("sample clean", has_terminal: true)
    expect result.exit_code == 2 and not result.stdout.contains("CCJ1")
  })
}

test "interrupted cycles get no percentages, and don't look like a dead cell" with scenarios {
  journal = journal_of_cycles([
    cycle(1, 10s, 10s),
    cycle(2, 10s, 9.9s),
    cycle(3, 10s, 4.5s, [:reset(0s)]),
    cycle(4, 10s, 3s, [:rest(200s)]),
    cycle(5, 10s, 2s, [:noise]),
    cycle(6, 10s, 1s),
  ])
  report = """
    cycle        in (mAh)       out (mAh)  efficiency   retention  status
        1     1000.000000     1000.000000    100.000%    100.000%  complete
        2     1000.000000      990.000000     99.000%     99.000%  complete
        3     1000.000000      450.000000           -           -  INCOMPLETE: counter reset
        4     1000.000000      300.000000           -           -  INCOMPLETE: time gap
        5     1000.000000      200.000000           -           -  INCOMPLETE: corruption
        6     1000.000000      100.000000           -           -  INCOMPLETE: torn tail

    counter reset at byte 532: fell from 39.900 s to 0.000 s
    time gap at byte 784: no readings from 14.500 s to 214.500 s
    CORRUPTION at byte 1036: skipped 5 damaged bytes
    torn tail at byte 1517: ignored a partly written record of 5 bytes
    Read 54 intact records. The journal is corrupt.
    Baseline: cycle 1, 1000.000000 mAh.
    End of life (80%): not reached by cycle 2.
    """
  expect_output(concat([journal, "CCJ1", [6]]), "life journal", 3, report)
}

test "with no baseline there's no retention" with scenarios {
  report = """
    cycle        in (mAh)       out (mAh)  efficiency   retention  status
        1     1000.000000        0.000000      0.000%           -  complete
        2     1000.000000      990.000000           -           -  open: the journal ends in this cycle

    Read 18 intact records. No damage or resets found.
    Baseline: none.
    End of life (80%): unknown.
    """
  expect_output(
    journal_of_cycles([cycle(1, 10s, 0s), cycle(2, 10s, 9.9s)]),
    "life journal",
    0,
    report,
  )
}

test "percentages come from the exact totals, and may overflow their columns" with scenarios {
  journal = journal_of([(1, 0ms, 3), (1, 1ms, 3), (1, 1ms, -1), (1, 2ms, -1)])
    + journal_of([(2, 2ms, 1), (2, 3ms, 1), (2, 3ms, -3600), (2, 4ms, -3600)])
    + journal_of([(3, 4ms, 0)])
  report = """
    cycle        in (mAh)       out (mAh)  efficiency   retention  status
        1        0.000000        0.000000     33.333%      0.028%  complete
        2        0.000000        0.000001  360000.000%    100.000%  complete
        3        0.000000        0.000000           -           -  open: the journal ends in this cycle

    Read 9 intact records. No damage or resets found.
    Baseline: cycle 2, 0.000001 mAh.
    End of life (80%): not reached by cycle 2.
    """
  expect_output(journal, "life journal", 0, report)
}

test "the life of an empty journal" with scenarios {
  report = """
    Read 0 intact records. No damage or resets found.
    Baseline: none.
    End of life (80%): unknown.
    """
  expect_output([], "life journal", 0, report)
}

test "life has the same errors as inspect" with scenarios {
  with_tool(() => {
    expect run_command("life x {each("", "--csv")}") == run_command("inspect x")
    write_file("journal", "")
    expect_values_refused("life journal", "--max-gap", ["0", "1000001", "1.5"])
  })
}

test "a cell that dips, reaches exactly 80% and then dies" with scenarios {
  journal = journal_of_cycles([
    cycle(1, 11s, 9.5s),
    cycle(2, 10.1s, 10s),
    cycle(3, 10s, 9.9s),
    cycle(4, 8s, 7.9s),
    cycle(5, 7.9s, 7.8s),
    cycle(6, 8.1s, 8s),
    cycle(7, 8.1s, 7.999s),
    cycle(8, 7.9s, 7.8s),
    cycle(9, 7.1s, 7s),
    cycle(10, 8.3s, 8.2s),
    cycle(11, 8s, 3s),
  ])
  report = """
    cycle        in (mAh)       out (mAh)  efficiency   retention  status
        1     1100.000000      950.000000     86.364%     95.000%  complete
        2     1010.000000     1000.000000     99.010%    100.000%  complete
        3     1000.000000      990.000000     99.000%     99.000%  complete
        4      800.000000      790.000000     98.750%     79.000%  complete
        5      790.000000      780.000000     98.734%     78.000%  complete
        6      810.000000      800.000000     98.765%     80.000%  complete
        7      810.000000      799.900000     98.753%     79.990%  complete
        8      790.000000      780.000000     98.734%     78.000%  complete
        9      710.000000      700.000000     98.592%     70.000%  complete
       10      830.000000      820.000000     98.795%     82.000%  complete
       11      800.000000      300.000000           -           -  open: the journal ends in this cycle

    Read 99 intact records. No damage or resets found.
    Baseline: cycle 2, 1000.000000 mAh.
    End of life (80%): cycle 7. Last at or above it: cycle 6.
    """
  expect_output(journal, "life journal", 0, report)
}

test "incomplete cycles are passed over on the way to the end of life" with scenarios {
  journal = journal_of_cycles([
    cycle(1, 12.5s, 12s, [:noise]),
    cycle(2, 10s, 10s),
    cycle(3, 9.1s, 9s, [:rest(30s)]),    // This is too short to be a time gap.
    cycle(4, 8.6s, 4s, [:reset(0.1s)]),  // A counter needn't fall all the way to zero.
    cycle(5, 7.9s, 7.8s),
    cycle(6, 9.6s, 9.5s, [:noise]),
    cycle(7, 7.7s, 7.6s),
    cycle(8, 7.5s, 0s),
    cycle(9, 7s, 6.9s),
  ])
  report = """
    cycle        in (mAh)       out (mAh)  efficiency   retention  status
        1     1250.000000     1200.000000           -           -  INCOMPLETE: corruption
        2     1000.000000     1000.000000    100.000%    100.000%  complete
        3      910.000000      900.000000     98.901%     90.000%  complete
        4      860.000000      400.000000           -           -  INCOMPLETE: counter reset
        5      790.000000      780.000000     98.734%     78.000%  complete
        6      960.000000      950.000000           -           -  INCOMPLETE: corruption
        7      770.000000      760.000000     98.701%     76.000%  complete
        8      750.000000        0.000000      0.000%      0.000%  complete
        9      700.000000      690.000000           -           -  open: the journal ends in this cycle

    CORRUPTION at byte 28: skipped 5 damaged bytes
    counter reset at byte 789: fell from 92.600 s to 0.100 s
    CORRUPTION at byte 1293: skipped 5 damaged bytes
    Read 81 intact records. The journal is corrupt.
    Baseline: cycle 2, 1000.000000 mAh.
    End of life (80%): cycle 5. Last at or above it: cycle 3.
    """
  expect_output(journal, "life journal", 3, report)
}

test "a tie for the baseline, and an end that isn't confirmed" with scenarios {
  journal = journal_of_cycles([
    cycle(0, 5s, 0s),
    cycle(1, 0s, 3s),
    cycle(2, 10s, 9.6s),
    cycle(3, 10s, 9.6s),
    cycle(4, 6.4s, 6.37s),
    cycle(5, 10s, 9.5s),
    cycle(6, 10.6s, 10.56s),
    cycle(7, 7.7s, 7.6s),
    cycle(8, 7.6s, 7.5s),
    cycle(9, 7.5s, 7.4s),
  ])
  report = """
    cycle        in (mAh)       out (mAh)  efficiency   retention  status
        0      500.000000        0.000000      0.000%      0.000%  complete
        1        0.000000      300.000000           -     31.250%  complete
        2     1000.000000      960.000000     96.000%    100.000%  complete
        3     1000.000000      960.000000     96.000%    100.000%  complete
        4      640.000000      637.000000     99.531%     66.354%  complete
        5     1000.000000      950.000000     95.000%     98.958%  complete
        6     1060.000000     1056.000000     99.623%    110.000%  complete
        7      770.000000      760.000000     98.701%     79.167%  complete
        8      760.000000      750.000000     98.684%     78.125%  complete
        9      750.000000      740.000000           -           -  open: the journal ends in this cycle

    Read 90 intact records. No damage or resets found.
    Baseline: cycle 2, 960.000000 mAh.
    End of life (80%): not confirmed. Below it since cycle 7.
    """
  expect_output(journal, "life journal", 0, report)
}

test "--end-at takes only a whole number from 1 to 99" with scenarios {
  with_tool(() => {
    write_file("journal", journal_of_cycles([
      cycle(1, 0.1s, 0.1s),
      cycle(2, 0.1s, 0.05s),
      cycle(3, 0s, 0s),
    ]))
    expect run_command("life journal --end-at 1").stdout
      .ends_with("End of life (1%): not reached by cycle 2.\n")
    expect run_command("life journal --end-at 99").stdout
      .ends_with("End of life (99%): not confirmed. Below it since cycle 2.\n")
    values = ["0", "100", "-1", "79.5", "80%", "1e1", "-x", "99999999999999999999", ""]
    expect_values_refused("life journal", "--end-at", values)
  })
}

test "every option at once" with scenarios {
  journal = journal_of_cycles([
    cycle(1, 10s, 5s),
    cycle(2, 10s, 6s),
    cycle(3, 10s, 7s),
    cycle(4, 10s, 8s, [:rest(200s)]),
    cycle(5, 7.3s, 7.199s),
    cycle(6, 7.2s, 7.1s),
    cycle(7, 7.1s, 7s),
    cycle(8, 7s, 1s),
  ])
  report = """
    cycle        in (mAh)       out (mAh)  efficiency   retention  status
        1     1000.000000      500.000000     50.000%     62.500%  complete
        2     1000.000000      600.000000     60.000%     75.000%  complete
        3     1000.000000      700.000000     70.000%     87.500%  complete
        4     1000.000000      800.000000     80.000%    100.000%  complete
        5      730.000000      719.900000     98.616%     89.988%  complete
        6      720.000000      710.000000     98.611%     88.750%  complete
        7      710.000000      700.000000     98.592%     87.500%  complete
        8      700.000000      100.000000           -           -  open: the journal ends in this cycle

    Read 72 intact records. No damage or resets found.
    Baseline: cycle 4, 800.000000 mAh.
    End of life (90%): cycle 5. Last at or above it: cycle 4.
    """
  expect_output(journal, "life journal --max-gap 300 --baseline 4 --end-at 90", 0, report)
}

fn expect_bad_baseline(journal: [u8], number: Int, message: Str) {
  command = "life journal --baseline {number} {each("", "--csv")}"
  expect_output(journal, command, 2, stdout: "", stderr: "cellj: --baseline: {message}")
}

test "--baseline refuses a number that two rows have" with scenarios {
  journal = journal_of_cycles([
    cycle(1, 10s, 10s),
    cycle(2, 10s, 9.9s),
    cycle(3, 10s, 9.8s),
    cycle(1, 10s, 9.7s, [:reset(0s)]),
    cycle(2, 10s, 9.6s),
    cycle(3, 10s, 9.5s),
  ])

  // Both rows of cycle 2 are complete, one of cycle 1 is, and neither of cycle 3.
  expect_bad_baseline(journal, each(1, 2, 3), "more than one row has that cycle number")
}

test "--baseline says why a cycle can't be used, even in a corrupt journal" with scenarios {
  journal =
    journal_of_cycles([cycle(0, 0.1s, 0s), cycle(1, 0.1s, 0s, [:noise]), cycle(2, 0.1s, 0.1s)])
  (number, message) = each(
    (0, "that cycle gave out no charge"),
    (1, "that cycle isn't complete"),
    (2, "that cycle isn't complete"),
    (3, "no row has that cycle number"),
  )
  expect_bad_baseline(journal, number, message)
}

test "a journal that begins partway through a run doesn't call its first cycle complete"
    with scenarios {
  journal = journal_of_cycles([
    cycle(3, 0s, 5s),
    cycle(4, 20s, 19.9s),
    cycle(5, 19.9s, 19.8s),
    cycle(6, 19.8s, 19.7s),
  ])
  report = """
    cycle        in (mAh)       out (mAh)  efficiency   retention  status
        3        0.000000      500.000000           -           -  INCOMPLETE: cycle number jump
        4     2000.000000     1990.000000     99.500%    100.000%  complete
        5     1990.000000     1980.000000     99.497%     99.497%  complete
        6     1980.000000     1970.000000           -           -  open: the journal ends in this cycle

    cycle number jump at byte 0: from 0 to 3
    Read 36 intact records. The run was interrupted, but no corruption was found.
    Baseline: cycle 4, 1990.000000 mAh.
    End of life (80%): not reached by cycle 5.
    """
  expect_output(journal, "life journal", 1, report)
}

test "--baseline refuses the first cycle of a journal that begins after cycle 1" with scenarios {
  journal =
    journal_of_cycles([cycle(2, 20s, 19.9s), cycle(3, 19.9s, 19.8s), cycle(4, 19.8s, 19.7s)])
  expect_bad_baseline(journal, 2, "that cycle isn't complete")
}

test "--baseline takes only a cycle number" with scenarios {
  with_tool(() => {
    write_file("journal", journal_of_cycles([cycle(0, 0.1s, 0.1s), cycle(1, 0.1s, 0.1s)]))
    expect run_command("life journal --baseline 0").exit_code == 0
    values = ["-1", "4294967296", "0.0", "first", ""]
    expect_values_refused("life journal", "--baseline", values)
  })
}

test "--csv prints only the rows, and the rest goes to standard error" with scenarios {
  journal = journal_of_cycles([
    cycle(1, 10s, 9.98s),
    cycle(2, 0s, 9s),
    cycle(3, 10s, 4.5s, [:noise, :reset(0s)]),
    cycle(4, 9.9s, 9.85s),
    cycle(5, 9.8s, 2s),
  ])
  rows = """
    cycle,in_mah,out_mah,efficiency_percent,retention_percent,status,reasons
    1,1000.000000,998.000000,99.800,100.000,complete,
    2,0.000000,900.000000,,90.180,complete,
    3,1000.000000,450.000000,,,incomplete,corruption; counter reset
    4,990.000000,985.000000,99.495,98.697,complete,
    5,980.000000,200.000000,,,open,
    """
  rest = """
    CORRUPTION at byte 532: skipped 5 damaged bytes
    counter reset at byte 537: fell from 28.980 s to 0.000 s
    Read 45 intact records. The journal is corrupt.
    Baseline: cycle 1, 998.000000 mAh.
    End of life (80%): not reached by cycle 4.
    """
  expect_output(journal, "life journal --csv", 3, rows, rest)
}

test "--csv prints its heading even with no cycles" with scenarios {
  heading = "cycle,in_mah,out_mah,efficiency_percent,retention_percent,status,reasons"
  rest = """
    Read 0 intact records. No damage or resets found.
    Baseline: none.
    End of life (80%): unknown.
    """
  expect_output([], "life journal --csv", 0, heading, rest)
}

test "--csv loses no finding, however many there are" with scenarios {
  gap_count = each(999, 1000, 1001, 2500)
  journal = journal_with_gaps(gap_count)
  with_tool(() => {
    write_file("journal", journal)
    rest = run_command("inspect journal").stdout.cut_text("\n\n").1 else panic("no table")
    expect rest.count("time gap at") == gap_count
    expect run_command("life journal --csv").stderr
      == "{rest}Baseline: none.\nEnd of life (80%): unknown.\n"
  })
}

// Rebuilds a row of inspect's table from a line of --csv.
fn row_from_csv(line: Str) -> Text {
  [cycle, charge_in, charge_out, efficiency, retention, status, reasons] = line.split(',')
      .list() else {
    panic("a line has seven fields")
  }

  expect (status == "incomplete") == (reasons != "")
  expect status == "complete" or (efficiency == "" and retention == "")
  words: Text = match status {
    "incomplete" => "INCOMPLETE: {reasons.replace(";", ",")}"
    "open" => "open: the journal ends in this cycle"
    else => status
  }

  "{cycle.pad_start(5)}  {charge_in.pad_start(14)}  {charge_out.pad_start(14)}  {words}"
}

test "both forms of life agree with inspect" (cycles: List<DrawnCycle>, lost_bytes: u8)
    with scenarios {
  with_tool(() => {
    write_file("journal", drawn_journal(cycles, lost_bytes))
    inspected = run_command("inspect journal --max-gap 2")
    lines = inspected.stdout.lines()
    table_size = lines.find("") else 0

    // The table has two more columns, in the 24 characters before the status.
    life = run_command("life journal --max-gap 2")
    life_lines = life.stdout.lines()
    expect life.exit_code == inspected.exit_code and life_lines.size == lines.size + 2
    for at, line in lines {
      shown = life_lines[at]
      expect line == if at < table_size { "{shown[..39]}{shown[63..]}" } else { shown }
    }

    csv = run_command("life journal --max-gap 2 --csv")
    expect csv.exit_code == inspected.exit_code
    rows = csv.stdout.lines()[1..].map(line => row_from_csv(line))
    if table_size == 0 {
      expect rows.is_empty() and csv.stderr == life.stdout
    } else {
      expect rows.join("\n") == lines[1..table_size].join("\n")
      expect csv.stderr.lines() == life_lines[table_size + 1..]
    }
  })
}

test "--output creates or replaces a file that isn't a journal, whatever it's called"
    with scenarios {
  report = """
    cycle        in (mAh)       out (mAh)  status
        1     1000.000000      990.000000  complete
        2     1000.000000      980.000000  complete
        3      500.000000        0.000000  open: the journal ends in this cycle

    Read 27 intact records. No damage or resets found.
    """
  name = each("report.txt", "other.ccj", "reports/run.ccj")
  with_tool(() => {
    write_file("run.ccj", healthy_journal())
    write_file("reports/unrelated", "")
    if each(false, true) { write_file(name, old_report()) }

    expect run_command("inspect run.ccj --output {name}") == CommandResult { exit_code: 0 }
    expect read_file(name) == "{report}\n"
    expect read_file_bytes("run.ccj") == healthy_journal()
  })
}

test "with no report, --output neither creates nor changes its file" with scenarios {
  command = each_reporting_command()
  mistake = each("missing.ccj", "reports", "run.ccj --max-gap 0", "run.ccj --unknown")
  with_tool(() => {
    write_file("run.ccj", healthy_journal())
    write_file("reports/old", old_report())
    refusal = run_command("{command} {mistake}")
    expect refusal.exit_code == 2
    expect run_command("{command} {mistake} --output reports/old") == refusal
    expect run_command("{command} {mistake} --output reports/new") == refusal
    expect read_file("reports/old") == old_report() and read_file("reports/new") is none
  })
}

test "--output doesn't create folders" with scenarios {
  with_tool(() => {
    write_file("run.ccj", healthy_journal())
    expect run_command("{each_reporting_command()} run.ccj --output nowhere/report.txt")
      == error_exit("\"nowhere/report.txt\": no such file or folder")
    expect not main_host().edit_disk(disk => disk.is_folder("nowhere"))
  })
}

test "a full disk leaves the old report, and nothing beside it" with scenarios {
  with_tool(() => {
    write_file("run.ccj", healthy_journal())
    write_file("report.txt", old_report())
    room = each(0, 100)
    before = main_host().edit_disk(disk => {
      disk.free_bytes = room
      copy disk.files
    })

    expect run_command("{each_reporting_command()} run.ccj --output report.txt")
      == error_exit("\"report.txt\": the disk is full")
    expect main_host().edit_disk(disk => disk.files == before)
  })
}

test "--output never replaces the journal" with scenarios {
  name = each("cells/run.ccj", "./cells/run.ccj", "cells/../cells/run.ccj", "/here/cells/run.ccj")
  with_tool(() => {
    write_file("cells/run.ccj", healthy_journal())
    expect run_command("{each_reporting_command()} cells/run.ccj --output {name}")
      == error_exit("\"{name}\": it's the journal, which a report never replaces")
    expect read_file_bytes("cells/run.ccj") == healthy_journal()
  })
}

fn other_journal_refusal(name: Str) -> CommandResult {
  error_exit("\"{name}\": it's a journal, which a report never replaces")
}

test "--output doesn't replace another journal, as in inspect --output *.ccj" with scenarios {
  with_tool(() => {
    write_file("a.ccj", two_cycles())
    write_file("b.ccj", healthy_journal())
    expect run_command("{each_reporting_command()} --output a.ccj b.ccj")
      == other_journal_refusal("a.ccj")
    expect read_file_bytes("a.ccj") == two_cycles()
  })
}

test "one intact record among noise makes REPORT a journal" with scenarios {
  damaged = concat(["noise at the start\n", charging(1, [0s]), "and more noise"])
  with_tool(() => {
    write_file("run.ccj", healthy_journal())
    write_file("old.dat", damaged)
    expect run_command("life run.ccj --csv --output old.dat") == other_journal_refusal("old.dat")
    expect read_file_bytes("old.dat") == damaged
  })
}

test "a start marker alone doesn't make REPORT a journal" with scenarios {
  with_tool(() => {
    write_file("run.ccj", healthy_journal())
    write_file("note.ccj", "CCJ1 is the start marker. This is only a note.\r\n")
    expect run_command("inspect run.ccj --output note.ccj") == CommandResult { exit_code: 0 }
    expect read_file("note.ccj") == run_command("inspect run.ccj").stdout
  })
}

test "--output doesn't replace the journal after it's renamed to REPORT" with scenarios {
  with_tool(() => {
    write_file("live", healthy_journal())
    expect run_disturbed(
      "inspect live --output saved",
      first_read,
      () => move_file("live", "saved"),
    ) == error_exit("\"saved\": it's the journal, which a report never replaces")
    expect read_file_bytes("saved") == healthy_journal()
  })
}

// Where a report that's called r is written before it's renamed.
const draft_of_r = ".r.af63ef4c86020cd5.saving~"

test "--output doesn't remove a journal that has the name of the save's hidden file"
    with scenarios {
  with_tool(() => {
    write_file(draft_of_r, healthy_journal())
    expect run_command("inspect {draft_of_r} --output r")
      == error_exit("\"r\": saving it would remove the journal \"{draft_of_r}\"")
    expect read_file_bytes(draft_of_r) == healthy_journal() and read_file("r") is none
  })
}

test "REPORT is replaced exactly when it holds no intact record" (
  noise: (List<u8>, List<u8>),
  padding: u16,
  record: Record,
  damage: u8?,
) with scenarios {
  var middle = encode(record)
  if damage is some(at) { middle[at % 28] ^= 1 }
  held = concat([List.filled(padding % 4200, u8('C')), noise.0, middle, noise.1])
  with_tool(() => {
    write_file("run.ccj", healthy_journal())
    write_file("report", held)
    result = run_command("inspect run.ccj --output report")
    if List.filled_by(held.size, at => decode(held[at..])).any(found => found is not none) {
      expect result == other_journal_refusal("report") and read_file_bytes("report") == held
    } else {
      expect result == CommandResult { exit_code: 0 }
      expect read_file("report") == run_command("inspect run.ccj").stdout
    }
  })
}

test "a REPORT that can't be read is refused" with scenarios {
  with_tool(() => {
    write_file("run.ccj", healthy_journal())
    write_file("report", old_report())
    file_details.chmod("report", 0o200)
    expect run_command("inspect run.ccj --output report")
      == error_exit("\"report\": it can't be read, to see if it's a journal: access is denied")
    expect read_file("report") == old_report()
  })
}

// Moves a journal to `name` before each of a run's file operations in turn, and counts the runs
// that destroyed it. It's either another journal, or the one that's read, whatever that holds.
fn count_losses(name: Str) -> Int {
  (moved, journal) = each(
    ("other", healthy_journal()),
    ("live", healthy_journal()),
    ("live", copy two_cycles()[..27]),
    ("live", concat(["noise"])),
    ("live", List<u8>()),
  )
  has_old_report = each(false, true)
  var losses = 0
  _ = disturb_each_operation(
    "inspect live --output r",
    prepare: () => {
      for stale in ["r", draft_of_r] { io.remove("./{stale}") }
      if has_old_report { write_file("r", old_report()) }
      write_file("live", two_cycles())
      write_file(moved, journal)
    },
    disturb: () => move_file("./{moved}", "./{name}"),
    check: (_, _) => if read_file_bytes(name) != journal { losses += 1 },
  )

  losses
}

// No look can cover the instant between itself and the change. That's the rename for REPORT, and
// the three operations in which the library opens the folder and makes its hidden file.
test "a journal that's moved into a save's way survives, but for the last instant" with scenarios {
  with_tool(() => {
    (name, uncovered) = each(("r", 1), (draft_of_r, 3))
    expect count_losses(name) <= uncovered
  })
}

// Finds the name of a save's hidden file by watching, so as not to share the program's idea of it.
fn watch_for_draft(command: Str) -> Text {
  _ = disturb_each_operation(
    command,
    prepare: () => {},
    disturb: () => {
      names = main_host().edit_disk(disk => disk.files.keys())
      if names.first_where(name => name.ends_with("~")) is some(draft) { write_file("seen", draft) }
    },
    check: (_, result) => { expect result.exit_code == 0 },
  )

  read_file("seen") else panic("the save had no hidden file")
}

test "whatever REPORT is called, a journal with the name of its hidden file survives"
    with scenarios {
  name =
    each("r", ".r", "a".repeat(222), "a".repeat(255), "a{"é".repeat(120)}", "aaa{"😀".repeat(60)}")
  output = each("reports/{name}", "link")
  with_tool(() => {
    write_file("run.ccj", healthy_journal())
    io.make_folders("reports")
    file_details.make_symlink(system.any_path("reports/{name}"), "link")

    command = "inspect run.ccj --output {output}"
    draft = watch_for_draft(command)
    write_file(draft, two_cycles())
    expect run_command(command).exit_code == 2 and read_file_bytes(draft) == two_cycles()

    // What a crash left there is still cleared away.
    write_file(draft, old_report())
    expect run_command(command).exit_code == 0 and read_file(draft) is none
  })
}

test "sample doesn't take --output" with scenarios {
  with_tool(() => {
    result = run_command("sample clean --output run.ccj")
    expect result.exit_code == 2 and result.stdout == "" and result.stderr.contains("--output")
    expect read_file_bytes("run.ccj") is none
  })
}

// Four cycles, with this mishap in the second.
fn troubled_journal(mishap: Mishap) -> List<u8> {
  journal_of_cycles([
    cycle(1, 10s, 10s),
    cycle(2, 10s, 4.5s, [mishap]),
    cycle(3, 10s, 9s),
    cycle(4, 2s, 0s),
  ])
}

test "an interrupted journal's life is saved like any other" with scenarios {
  report = """
    cycle        in (mAh)       out (mAh)  efficiency   retention  status
        1     1000.000000     1000.000000    100.000%    100.000%  complete
        2     1000.000000      450.000000           -           -  INCOMPLETE: counter reset
        3     1000.000000      900.000000     90.000%     90.000%  complete
        4      200.000000        0.000000           -           -  open: the journal ends in this cycle

    counter reset at byte 280: fell from 20.000 s to 0.000 s
    Read 36 intact records. The run was interrupted, but no corruption was found.
    Baseline: cycle 1, 1000.000000 mAh.
    End of life (95%): not confirmed. Below it since cycle 3.
    """
  with_tool(() => {
    write_file("run.ccj", troubled_journal(:reset(0s)))
    write_file("reports/life.txt", old_report())
    expect run_command("life run.ccj --end-at 95 --output reports/life.txt")
      == CommandResult { exit_code: 1 }
    expect read_file("reports/life.txt") == "{report}\n"
  })
}

test "--csv saves only the rows, and the rest still goes to standard error" with scenarios {
  rows = """
    cycle,in_mah,out_mah,efficiency_percent,retention_percent,status,reasons
    1,1000.000000,1000.000000,100.000,100.000,complete,
    2,1000.000000,450.000000,,,incomplete,corruption
    3,1000.000000,900.000000,90.000,90.000,complete,
    4,200.000000,0.000000,,,open,
    """
  rest = """
    CORRUPTION at byte 280: skipped 5 damaged bytes
    Read 36 intact records. The journal is corrupt.
    Baseline: cycle 1, 1000.000000 mAh.
    End of life (80%): not reached by cycle 3.
    """
  with_tool(() => {
    write_file("run.ccj", troubled_journal(:noise))
    write_file("fade.csv", old_report())
    expect run_command("life run.ccj --csv --output fade.csv")
      == CommandResult { exit_code: 3, stderr: "{rest}\n" }
    expect read_file("fade.csv") == "{rows}\n"
  })
}

test "a --baseline that can't be used leaves the old report" with scenarios {
  with_tool(() => {
    write_file("run.ccj", troubled_journal(:reset(0s)))
    write_file("report.txt", old_report())
    for name in ["report.txt", "new.txt"] {
      expect run_command("life run.ccj --baseline 2 --output {name} {each("", "--csv")}")
        == error_exit("--baseline: that cycle isn't complete")
    }

    expect read_file("report.txt") == old_report() and read_file("new.txt") is none
  })
}

test "what's saved is what would be printed" (cycles: List<DrawnCycle>, lost_bytes: u8)
    with scenarios {
  with_tool(() => {
    write_file("journal", drawn_journal(cycles, lost_bytes))
    for command in ["inspect", "life --end-at 50", "life --csv", "life --baseline 2"] {
      write_file("report", old_report())
      printed = run_command("{command} journal --max-gap 2")
      expect run_command("{command} journal --max-gap 2 --output report")
        == CommandResult { ..printed, stdout: "" }
      expect read_file("report")
        == if printed.exit_code == 2 { old_report() } else { printed.stdout }
    }
  })
}

test "a kill, a power cut or a failing disk leaves the old report or the new one" with scenarios {
  set_time_limit(120s)
  command = each_reporting_command()
  has_old_report = each(true, false)
  with_tool(() => {
    write_file("run.ccj", healthy_journal())
    if has_old_report { write_file("report", old_report()) }
    scenarios.check_all_or_nothing("{command} run.ccj --output report")
  })
}

test "two runs that save to one file leave one whole report" with scenarios {
  with_tool(() => {
    write_file("a.ccj", healthy_journal())
    write_file("b.ccj", troubled_journal(:noise))
    write_file("report", old_report())
    scenarios.check_concurrent("inspect a.ccj --output report", "life b.ccj --output report")
  })
}

test "whichever file operation fails, the report is whole and the journal unchanged"
    with scenarios {
  // Its report takes more than one write.
  journal = journal_with_gaps(2500)
  output = each("report", "journal")
  with_tool(() => {
    printed = inspect_journal(journal)
    last = disturb_each_operation(
      "inspect journal --output {output}",
      prepare: () => write_file("report", old_report()),
      disturb: fail_next_operation,
      check: (_, result) => {
        expect read_file_bytes("journal") == journal and result.stdout == ""
        if result.exit_code == 2 {
          expect ["journal", output].any(name => result.stderr.starts_with("cellj: \"{name}\": "))
          expect read_file("report") == old_report() or read_file("report") == printed.stdout
        } else {
          expect result == CommandResult { exit_code: 1 } and read_file("report") == printed.stdout
        }
      },
    )

    expect last >= first_read + 3  // So it went on past the reads.
  })
}
