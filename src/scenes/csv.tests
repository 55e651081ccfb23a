// What life --csv prints, and that it agrees with the other reports.
import server/scenarios { run_command, write_file }
import ../main { with_tool }
import ./commands { expect_output }
import ./journals { DrawnCycle, cycle, drawn_journal, journal_of_cycles, journal_with_gaps }

// Rebuilds a row of inspect's table from a line of --csv.
fn row_from_csv(line: Str) -> Text {
  [cycle, charge_in, charge_out, efficiency, retention, status, reasons] = line.split(',')
      .list() else {
    panic("a line has seven fields")
  }

  expect (status == "incomplete") == (reasons != "")
  expect status == "complete" or (efficiency == "" and retention == "")
  words: Text = match status {
    "incomplete" => "INCOMPLETE: {reasons.replace(";", ",")}"
    "open" => "open: the journal ends in this cycle"
    else => status
  }

  "{cycle.pad_start(5)}  {charge_in.pad_start(14)}  {charge_out.pad_start(14)}  {words}"
}

test "--csv prints only the rows, and the rest goes to standard error" with scenarios {
  journal = journal_of_cycles([
    cycle(1, 10s, 9.98s),
    cycle(2, 0s, 9s),
    cycle(3, 10s, 4.5s, [:noise, :reset(0s)]),
    cycle(4, 9.9s, 9.85s),
    cycle(5, 9.8s, 2s),
  ])
  rows = """
    cycle,in_mah,out_mah,efficiency_percent,retention_percent,status,reasons
    1,1000.000000,998.000000,99.800,100.000,complete,
    2,0.000000,900.000000,,90.180,complete,
    3,1000.000000,450.000000,,,incomplete,corruption; counter reset
    4,990.000000,985.000000,99.495,98.697,complete,
    5,980.000000,200.000000,,,open,
    """
  rest = """
    CORRUPTION at byte 532: skipped 5 damaged bytes
    counter reset at byte 537: fell from 28.980 s to 0.000 s
    Read 45 intact records. The journal is corrupt.
    Baseline: cycle 1, 998.000000 mAh.
    End of life (80%): not reached by cycle 4.
    """
  expect_output(journal, "life journal --csv", 3, rows, rest)
}

test "--csv prints its heading even with no cycles" with scenarios {
  heading = "cycle,in_mah,out_mah,efficiency_percent,retention_percent,status,reasons"
  rest = """
    Read 0 intact records. No damage or resets found.
    Baseline: none.
    End of life (80%): unknown.
    """
  expect_output([], "life journal --csv", 0, heading, rest)
}

test "--csv loses no finding, however many there are" with scenarios {
  gap_count = each(999, 1000, 1001, 2500)
  journal = journal_with_gaps(gap_count)
  with_tool(() => {
    write_file("journal", journal)
    rest = run_command("inspect journal").stdout.cut_text("\n\n").1 else panic("no table")
    expect rest.count("time gap at") == gap_count
    expect run_command("life journal --csv").stderr
      == "{rest}Baseline: none.\nEnd of life (80%): unknown.\n"
  })
}

test "both forms of life agree with inspect" (cycles: List<DrawnCycle>, lost_bytes: u8)
    with scenarios {
  with_tool(() => {
    write_file("journal", drawn_journal(cycles, lost_bytes))
    inspected = run_command("inspect journal --max-gap 2")
    lines = inspected.stdout.lines()
    table_size = lines.find("") else 0

    // The table has two more columns, in the 24 characters before the status.
    life = run_command("life journal --max-gap 2")
    life_lines = life.stdout.lines()
    expect life.exit_code == inspected.exit_code and life_lines.size == lines.size + 2
    for at, line in lines {
      shown = life_lines[at]
      expect line == if at < table_size { "{shown[..39]}{shown[63..]}" } else { shown }
    }

    csv = run_command("life journal --max-gap 2 --csv")
    expect csv.exit_code == inspected.exit_code
    rows = csv.stdout.lines()[1..].map(line => row_from_csv(line))
    if table_size == 0 {
      expect rows.is_empty() and csv.stderr == life.stdout
    } else {
      expect rows.join("\n") == lines[1..table_size].join("\n")
      expect csv.stderr.lines() == life_lines[table_size + 1..]
    }
  })
}
