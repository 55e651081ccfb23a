// That --output saves the whole report, or leaves the old one.
import server/scenarios {
  CommandResult, main_host, read_file, read_file_bytes, run_command, write_file,
}
import ../main { with_tool }
import ./commands { each_reporting_command, error_exit, inspect_journal, old_report }
import ./disturbing { disturb_each_operation, fail_next_operation, first_read }
import ./journals {
  DrawnCycle, Mishap, cycle, drawn_journal, healthy_journal, journal_of_cycles, journal_with_gaps,
}

// Four cycles, with this mishap in the second.
fn troubled_journal(mishap: Mishap) -> List<u8> {
  journal_of_cycles([
    cycle(1, 10s, 10s),
    cycle(2, 10s, 4.5s, [mishap]),
    cycle(3, 10s, 9s),
    cycle(4, 2s, 0s),
  ])
}

test "--output creates or replaces a file that isn't a journal, whatever it's called"
    with scenarios {
  report = """
    cycle        in (mAh)       out (mAh)  status
        1     1000.000000      990.000000  complete
        2     1000.000000      980.000000  complete
        3      500.000000        0.000000  open: the journal ends in this cycle

    Read 27 intact records. No damage or resets found.
    """
  name = each("report.txt", "other.ccj", "reports/run.ccj")
  with_tool(() => {
    write_file("run.ccj", healthy_journal())
    write_file("reports/unrelated", "")
    if each(false, true) { write_file(name, old_report()) }

    expect run_command("inspect run.ccj --output {name}") == CommandResult { exit_code: 0 }
    expect read_file(name) == "{report}\n"
    expect read_file_bytes("run.ccj") == healthy_journal()
  })
}

test "an interrupted journal's life is saved like any other" with scenarios {
  report = """
    cycle        in (mAh)       out (mAh)  efficiency   retention  status
        1     1000.000000     1000.000000    100.000%    100.000%  complete
        2     1000.000000      450.000000           -           -  INCOMPLETE: counter reset
        3     1000.000000      900.000000     90.000%     90.000%  complete
        4      200.000000        0.000000           -           -  open: the journal ends in this cycle

    counter reset at byte 280: fell from 20.000 s to 0.000 s
    Read 36 intact records. The run was interrupted, but no corruption was found.
    Baseline: cycle 1, 1000.000000 mAh.
    End of life (95%): not confirmed. Below it since cycle 3.
    """
  with_tool(() => {
    write_file("run.ccj", troubled_journal(:reset(0s)))
    write_file("reports/life.txt", old_report())
    expect run_command("life run.ccj --end-at 95 --output reports/life.txt")
      == CommandResult { exit_code: 1 }
    expect read_file("reports/life.txt") == "{report}\n"
  })
}

test "--csv saves only the rows, and the rest still goes to standard error" with scenarios {
  rows = """
    cycle,in_mah,out_mah,efficiency_percent,retention_percent,status,reasons
    1,1000.000000,1000.000000,100.000,100.000,complete,
    2,1000.000000,450.000000,,,incomplete,corruption
    3,1000.000000,900.000000,90.000,90.000,complete,
    4,200.000000,0.000000,,,open,
    """
  rest = """
    CORRUPTION at byte 280: skipped 5 damaged bytes
    Read 36 intact records. The journal is corrupt.
    Baseline: cycle 1, 1000.000000 mAh.
    End of life (80%): not reached by cycle 3.
    """
  with_tool(() => {
    write_file("run.ccj", troubled_journal(:noise))
    write_file("fade.csv", old_report())
    expect run_command("life run.ccj --csv --output fade.csv")
      == CommandResult { exit_code: 3, stderr: "{rest}\n" }
    expect read_file("fade.csv") == "{rows}\n"
  })
}

test "what's saved is what would be printed" (cycles: List<DrawnCycle>, lost_bytes: u8)
    with scenarios {
  with_tool(() => {
    write_file("journal", drawn_journal(cycles, lost_bytes))
    for command in ["inspect", "life --end-at 50", "life --csv", "life --baseline 2"] {
      write_file("report", old_report())
      printed = run_command("{command} journal --max-gap 2")
      expect run_command("{command} journal --max-gap 2 --output report")
        == CommandResult { ..printed, stdout: "" }
      expect read_file("report")
        == if printed.exit_code == 2 { old_report() } else { printed.stdout }
    }
  })
}

test "with no report, --output neither creates nor changes its file" with scenarios {
  command = each_reporting_command()
  mistake = each("missing.ccj", "reports", "run.ccj --max-gap 0", "run.ccj --unknown")
  with_tool(() => {
    write_file("run.ccj", healthy_journal())
    write_file("reports/old", old_report())
    refusal = run_command("{command} {mistake}")
    expect refusal.exit_code == 2
    expect run_command("{command} {mistake} --output reports/old") == refusal
    expect run_command("{command} {mistake} --output reports/new") == refusal
    expect read_file("reports/old") == old_report() and read_file("reports/new") is none
  })
}

test "a --baseline that can't be used leaves the old report" with scenarios {
  with_tool(() => {
    write_file("run.ccj", troubled_journal(:reset(0s)))
    write_file("report.txt", old_report())
    for name in ["report.txt", "new.txt"] {
      expect run_command("life run.ccj --baseline 2 --output {name} {each("", "--csv")}")
        == error_exit("--baseline: that cycle isn't complete")
    }

    expect read_file("report.txt") == old_report() and read_file("new.txt") is none
  })
}

test "--output doesn't create folders" with scenarios {
  with_tool(() => {
    write_file("run.ccj", healthy_journal())
    expect run_command("{each_reporting_command()} run.ccj --output nowhere/report.txt")
      == error_exit("\"nowhere/report.txt\": no such file or folder")
    expect not main_host().edit_disk(disk => disk.is_folder("nowhere"))
  })
}

test "a full disk leaves the old report, and nothing beside it" with scenarios {
  with_tool(() => {
    write_file("run.ccj", healthy_journal())
    write_file("report.txt", old_report())
    room = each(0, 100)
    before = main_host().edit_disk(disk => {
      disk.free_bytes = room
      copy disk.files
    })

    expect run_command("{each_reporting_command()} run.ccj --output report.txt")
      == error_exit("\"report.txt\": the disk is full")
    expect main_host().edit_disk(disk => disk.files == before)
  })
}

test "whichever file operation fails, the report is whole and the journal unchanged"
    with scenarios {
  // Its report takes more than one write.
  journal = journal_with_gaps(2500)
  output = each("report", "journal")
  with_tool(() => {
    printed = inspect_journal(journal)
    last = disturb_each_operation(
      "inspect journal --output {output}",
      prepare: () => write_file("report", old_report()),
      disturb: fail_next_operation,
      check: (_, result) => {
        expect read_file_bytes("journal") == journal and result.stdout == ""
        if result.exit_code == 2 {
          expect ["journal", output].any(name => result.stderr.starts_with("cellj: \"{name}\": "))
          expect read_file("report") == old_report() or read_file("report") == printed.stdout
        } else {
          expect result == CommandResult { exit_code: 1 } and read_file("report") == printed.stdout
        }
      },
    )

    expect last >= first_read + 3  // So it went on past the reads.
  })
}

test "a kill, a power cut or a failing disk leaves the old report or the new one" with scenarios {
  set_time_limit(120s)
  command = each_reporting_command()
  has_old_report = each(true, false)
  with_tool(() => {
    write_file("run.ccj", healthy_journal())
    if has_old_report { write_file("report", old_report()) }
    scenarios.check_all_or_nothing("{command} run.ccj --output report")
  })
}

test "two runs that save to one file leave one whole report" with scenarios {
  with_tool(() => {
    write_file("a.ccj", healthy_journal())
    write_file("b.ccj", troubled_journal(:noise))
    write_file("report", old_report())
    scenarios.check_concurrent("inspect a.ccj --output report", "life b.ccj --output report")
  })
}
