// Tests the command line. Like the scenes in scenes/, which test what each command does, these run
// the real main on a simulated machine.
import server/scenarios { read_file_bytes, run_command, write_file }
import ./scenes/commands { error_exit, expect_values_refused }
import ./scenes/journals { cycle, journal_of_cycles }

pub fn with_tool(scene: fn()) { scenarios.run(main, autostart: false, scene) }

test "a missing file, and a wrong command line" with scenarios {
  with_tool(() => {
    expect run_command("inspect x") == error_exit("\"x\": no such file or folder")
    expect run_command("inspect").exit_code == 2
    expect run_command("--help").stdout.contains("usage")
  })
}

test "life has the same errors as inspect" with scenarios {
  with_tool(() => {
    expect run_command("life x {each("", "--csv")}") == run_command("inspect x")
    write_file("journal", "")
    expect_values_refused("life journal", "--max-gap", ["0", "1000001", "1.5"])
  })
}

test "--max-gap takes only a whole number from 1 to 1000000" with scenarios {
  with_tool(() => {
    write_file("journal", "")
    expect run_command("inspect journal --max-gap 1").exit_code == 0
    values = ["0", "1000001", "-1", "1.5", "1e3", "2m", "-x", "99999999999999999999", ""]
    expect_values_refused("inspect journal", "--max-gap", values)
  })
}

test "--end-at takes only a whole number from 1 to 99" with scenarios {
  with_tool(() => {
    write_file("journal", journal_of_cycles([
      cycle(1, 0.1s, 0.1s),
      cycle(2, 0.1s, 0.05s),
      cycle(3, 0s, 0s),
    ]))
    expect run_command("life journal --end-at 1").stdout
      .ends_with("End of life (1%): not reached by cycle 2.\n")
    expect run_command("life journal --end-at 99").stdout
      .ends_with("End of life (99%): not confirmed. Below it since cycle 2.\n")
    values = ["0", "100", "-1", "79.5", "80%", "1e1", "-x", "99999999999999999999", ""]
    expect_values_refused("life journal", "--end-at", values)
  })
}

test "--baseline takes only a cycle number" with scenarios {
  with_tool(() => {
    write_file("journal", journal_of_cycles([cycle(0, 0.1s, 0.1s), cycle(1, 0.1s, 0.1s)]))
    expect run_command("life journal --baseline 0").exit_code == 0
    values = ["-1", "4294967296", "0.0", "first", ""]
    expect_values_refused("life journal", "--baseline", values)
  })
}

test "a sample isn't written to a terminal" with scenarios {
  with_tool(() => {
    result = run_command("sample clean", has_terminal: true)
    expect result.exit_code == 2 and not result.stdout.contains("CCJ1")
  })
}

test "sample doesn't take --output" with scenarios {
  with_tool(() => {
    result = run_command("sample clean --output run.ccj")
    expect result.exit_code == 2 and result.stdout == "" and result.stderr.contains("--output")
    expect read_file_bytes("run.ccj") is none
  })
}
