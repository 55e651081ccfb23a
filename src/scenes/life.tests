// What life reports: its percentages, the baseline and the end of life.
import server/scenarios
import ./commands { expect_output }
import ./journals { cycle, journal_of, journal_of_cycles }

fn expect_bad_baseline(journal: [u8], number: Int, message: Str) {
  command = "life journal --baseline {number} {each("", "--csv")}"
  expect_output(journal, command, 2, stdout: "", stderr: "cellj: --baseline: {message}")
}

test "the life of an empty journal" with scenarios {
  report = """
    Read 0 intact records. No damage or resets found.
    Baseline: none.
    End of life (80%): unknown.
    """
  expect_output([], "life journal", 0, report)
}

test "with no baseline there's no retention" with scenarios {
  report = """
    cycle        in (mAh)       out (mAh)  efficiency   retention  status
        1     1000.000000        0.000000      0.000%           -  complete
        2     1000.000000      990.000000           -           -  open: the journal ends in this cycle

    Read 18 intact records. No damage or resets found.
    Baseline: none.
    End of life (80%): unknown.
    """
  expect_output(
    journal_of_cycles([cycle(1, 10s, 0s), cycle(2, 10s, 9.9s)]),
    "life journal",
    0,
    report,
  )
}

test "percentages come from the exact totals, and may overflow their columns" with scenarios {
  journal = journal_of([(1, 0ms, 3), (1, 1ms, 3), (1, 1ms, -1), (1, 2ms, -1)])
    + journal_of([(2, 2ms, 1), (2, 3ms, 1), (2, 3ms, -3600), (2, 4ms, -3600)])
    + journal_of([(3, 4ms, 0)])
  report = """
    cycle        in (mAh)       out (mAh)  efficiency   retention  status
        1        0.000000        0.000000     33.333%      0.028%  complete
        2        0.000000        0.000001  360000.000%    100.000%  complete
        3        0.000000        0.000000           -           -  open: the journal ends in this cycle

    Read 9 intact records. No damage or resets found.
    Baseline: cycle 2, 0.000001 mAh.
    End of life (80%): not reached by cycle 2.
    """
  expect_output(journal, "life journal", 0, report)
}

test "interrupted cycles get no percentages, and don't look like a dead cell" with scenarios {
  journal = journal_of_cycles([
    cycle(1, 10s, 10s),
    cycle(2, 10s, 9.9s),
    cycle(3, 10s, 4.5s, [:reset(0s)]),
    cycle(4, 10s, 3s, [:rest(200s)]),
    cycle(5, 10s, 2s, [:noise]),
    cycle(6, 10s, 1s),
  ])
  report = """
    cycle        in (mAh)       out (mAh)  efficiency   retention  status
        1     1000.000000     1000.000000    100.000%    100.000%  complete
        2     1000.000000      990.000000     99.000%     99.000%  complete
        3     1000.000000      450.000000           -           -  INCOMPLETE: counter reset
        4     1000.000000      300.000000           -           -  INCOMPLETE: time gap
        5     1000.000000      200.000000           -           -  INCOMPLETE: corruption
        6     1000.000000      100.000000           -           -  INCOMPLETE: torn tail

    counter reset at byte 532: fell from 39.900 s to 0.000 s
    time gap at byte 784: no readings from 14.500 s to 214.500 s
    CORRUPTION at byte 1036: skipped 5 damaged bytes
    torn tail at byte 1517: ignored a partly written record of 5 bytes
    Read 54 intact records. The journal is corrupt.
    Baseline: cycle 1, 1000.000000 mAh.
    End of life (80%): not reached by cycle 2.
    """
  expect_output(concat([journal, "CCJ1", [6]]), "life journal", 3, report)
}

test "a journal that begins partway through a run doesn't call its first cycle complete"
    with scenarios {
  journal = journal_of_cycles([
    cycle(3, 0s, 5s),
    cycle(4, 20s, 19.9s),
    cycle(5, 19.9s, 19.8s),
    cycle(6, 19.8s, 19.7s),
  ])
  report = """
    cycle        in (mAh)       out (mAh)  efficiency   retention  status
        3        0.000000      500.000000           -           -  INCOMPLETE: cycle number jump
        4     2000.000000     1990.000000     99.500%    100.000%  complete
        5     1990.000000     1980.000000     99.497%     99.497%  complete
        6     1980.000000     1970.000000           -           -  open: the journal ends in this cycle

    cycle number jump at byte 0: from 0 to 3
    Read 36 intact records. The run was interrupted, but no corruption was found.
    Baseline: cycle 4, 1990.000000 mAh.
    End of life (80%): not reached by cycle 5.
    """
  expect_output(journal, "life journal", 1, report)
}

test "a cell that dips, reaches exactly 80% and then dies" with scenarios {
  journal = journal_of_cycles([
    cycle(1, 11s, 9.5s),
    cycle(2, 10.1s, 10s),
    cycle(3, 10s, 9.9s),
    cycle(4, 8s, 7.9s),
    cycle(5, 7.9s, 7.8s),
    cycle(6, 8.1s, 8s),
    cycle(7, 8.1s, 7.999s),
    cycle(8, 7.9s, 7.8s),
    cycle(9, 7.1s, 7s),
    cycle(10, 8.3s, 8.2s),
    cycle(11, 8s, 3s),
  ])
  report = """
    cycle        in (mAh)       out (mAh)  efficiency   retention  status
        1     1100.000000      950.000000     86.364%     95.000%  complete
        2     1010.000000     1000.000000     99.010%    100.000%  complete
        3     1000.000000      990.000000     99.000%     99.000%  complete
        4      800.000000      790.000000     98.750%     79.000%  complete
        5      790.000000      780.000000     98.734%     78.000%  complete
        6      810.000000      800.000000     98.765%     80.000%  complete
        7      810.000000      799.900000     98.753%     79.990%  complete
        8      790.000000      780.000000     98.734%     78.000%  complete
        9      710.000000      700.000000     98.592%     70.000%  complete
       10      830.000000      820.000000     98.795%     82.000%  complete
       11      800.000000      300.000000           -           -  open: the journal ends in this cycle

    Read 99 intact records. No damage or resets found.
    Baseline: cycle 2, 1000.000000 mAh.
    End of life (80%): cycle 7. Last at or above it: cycle 6.
    """
  expect_output(journal, "life journal", 0, report)
}

test "incomplete cycles are passed over on the way to the end of life" with scenarios {
  journal = journal_of_cycles([
    cycle(1, 12.5s, 12s, [:noise]),
    cycle(2, 10s, 10s),
    cycle(3, 9.1s, 9s, [:rest(30s)]),    // This is too short to be a time gap.
    cycle(4, 8.6s, 4s, [:reset(0.1s)]),  // A counter needn't fall all the way to zero.
    cycle(5, 7.9s, 7.8s),
    cycle(6, 9.6s, 9.5s, [:noise]),
    cycle(7, 7.7s, 7.6s),
    cycle(8, 7.5s, 0s),
    cycle(9, 7s, 6.9s),
  ])
  report = """
    cycle        in (mAh)       out (mAh)  efficiency   retention  status
        1     1250.000000     1200.000000           -           -  INCOMPLETE: corruption
        2     1000.000000     1000.000000    100.000%    100.000%  complete
        3      910.000000      900.000000     98.901%     90.000%  complete
        4      860.000000      400.000000           -           -  INCOMPLETE: counter reset
        5      790.000000      780.000000     98.734%     78.000%  complete
        6      960.000000      950.000000           -           -  INCOMPLETE: corruption
        7      770.000000      760.000000     98.701%     76.000%  complete
        8      750.000000        0.000000      0.000%      0.000%  complete
        9      700.000000      690.000000           -           -  open: the journal ends in this cycle

    CORRUPTION at byte 28: skipped 5 damaged bytes
    counter reset at byte 789: fell from 92.600 s to 0.100 s
    CORRUPTION at byte 1293: skipped 5 damaged bytes
    Read 81 intact records. The journal is corrupt.
    Baseline: cycle 2, 1000.000000 mAh.
    End of life (80%): cycle 5. Last at or above it: cycle 3.
    """
  expect_output(journal, "life journal", 3, report)
}

test "a tie for the baseline, and an end that isn't confirmed" with scenarios {
  journal = journal_of_cycles([
    cycle(0, 5s, 0s),
    cycle(1, 0s, 3s),
    cycle(2, 10s, 9.6s),
    cycle(3, 10s, 9.6s),
    cycle(4, 6.4s, 6.37s),
    cycle(5, 10s, 9.5s),
    cycle(6, 10.6s, 10.56s),
    cycle(7, 7.7s, 7.6s),
    cycle(8, 7.6s, 7.5s),
    cycle(9, 7.5s, 7.4s),
  ])
  report = """
    cycle        in (mAh)       out (mAh)  efficiency   retention  status
        0      500.000000        0.000000      0.000%      0.000%  complete
        1        0.000000      300.000000           -     31.250%  complete
        2     1000.000000      960.000000     96.000%    100.000%  complete
        3     1000.000000      960.000000     96.000%    100.000%  complete
        4      640.000000      637.000000     99.531%     66.354%  complete
        5     1000.000000      950.000000     95.000%     98.958%  complete
        6     1060.000000     1056.000000     99.623%    110.000%  complete
        7      770.000000      760.000000     98.701%     79.167%  complete
        8      760.000000      750.000000     98.684%     78.125%  complete
        9      750.000000      740.000000           -           -  open: the journal ends in this cycle

    Read 90 intact records. No damage or resets found.
    Baseline: cycle 2, 960.000000 mAh.
    End of life (80%): not confirmed. Below it since cycle 7.
    """
  expect_output(journal, "life journal", 0, report)
}

test "a cycle that shows 80.000% can still be below it" with scenarios {
  journal = journal_of_cycles([cycle(1, 41s, 40.004s), cycle(2, 33s, 32.003s), cycle(3, 5s, 0s)])
  report = """
    cycle        in (mAh)       out (mAh)  efficiency   retention  status
        1     4100.000000     4000.400000     97.571%    100.000%  complete
        2     3300.000000     3200.300000     96.979%     80.000%  complete
        3      500.000000        0.000000           -           -  open: the journal ends in this cycle

    Read 27 intact records. No damage or resets found.
    Baseline: cycle 1, 4000.400000 mAh.
    End of life (80%): not confirmed. Below it since cycle 2.
    """
  expect_output(journal, "life journal", 0, report)
}

test "after a restart from cycle 1, the last line can mean two rows by one number" with scenarios {
  journal = journal_of_cycles([
    cycle(1, 10s, 10s),
    cycle(2, 10s, 9.5s),
    cycle(3, 10s, 4s),
    cycle(1, 0s, 4s, [:reset(0s)]),
    cycle(2, 8s, 7.9s),
    cycle(3, 7.9s, 7.8s),
    cycle(4, 7.8s, 7.7s),
    cycle(5, 5s, 0s),
  ])
  report = """
    cycle        in (mAh)       out (mAh)  efficiency   retention  status
        1     1000.000000     1000.000000    100.000%    100.000%  complete
        2     1000.000000      950.000000     95.000%     95.000%  complete
        3     1000.000000      400.000000           -           -  INCOMPLETE: cycle number jump
        1        0.000000      400.000000           -           -  INCOMPLETE: cycle number jump, counter reset
        2      800.000000      790.000000     98.750%     79.000%  complete
        3      790.000000      780.000000     98.734%     78.000%  complete
        4      780.000000      770.000000     98.718%     77.000%  complete
        5      500.000000        0.000000           -           -  open: the journal ends in this cycle

    cycle number jump at byte 756: from 3 to 1
    counter reset at byte 784: fell from 53.500 s to 0.000 s
    Read 72 intact records. The run was interrupted, but no corruption was found.
    Baseline: cycle 1, 1000.000000 mAh.
    End of life (80%): cycle 2. Last at or above it: cycle 2.
    """
  expect_output(journal, "life journal", 1, report)
}

test "--baseline may pick a cycle that gave out only a trickle" with scenarios {
  journal = journal_of_cycles([cycle(1, 20s, 1ms), cycle(2, 20s, 19.9s), cycle(3, 5s, 0s)])
  report = """
    cycle        in (mAh)       out (mAh)  efficiency   retention  status
        1     2000.000000        0.100000      0.005%    100.000%  complete
        2     2000.000000     1990.000000     99.500%  1990000.000%  complete
        3      500.000000        0.000000           -           -  open: the journal ends in this cycle

    Read 27 intact records. No damage or resets found.
    Baseline: cycle 1, 0.100000 mAh.
    End of life (80%): not reached by cycle 2.
    """
  expect_output(journal, "life journal --baseline 1", 0, report)
}

test "every option at once" with scenarios {
  journal = journal_of_cycles([
    cycle(1, 10s, 5s),
    cycle(2, 10s, 6s),
    cycle(3, 10s, 7s),
    cycle(4, 10s, 8s, [:rest(200s)]),
    cycle(5, 7.3s, 7.199s),
    cycle(6, 7.2s, 7.1s),
    cycle(7, 7.1s, 7s),
    cycle(8, 7s, 1s),
  ])
  report = """
    cycle        in (mAh)       out (mAh)  efficiency   retention  status
        1     1000.000000      500.000000     50.000%     62.500%  complete
        2     1000.000000      600.000000     60.000%     75.000%  complete
        3     1000.000000      700.000000     70.000%     87.500%  complete
        4     1000.000000      800.000000     80.000%    100.000%  complete
        5      730.000000      719.900000     98.616%     89.988%  complete
        6      720.000000      710.000000     98.611%     88.750%  complete
        7      710.000000      700.000000     98.592%     87.500%  complete
        8      700.000000      100.000000           -           -  open: the journal ends in this cycle

    Read 72 intact records. No damage or resets found.
    Baseline: cycle 4, 800.000000 mAh.
    End of life (90%): cycle 5. Last at or above it: cycle 4.
    """
  expect_output(journal, "life journal --max-gap 300 --baseline 4 --end-at 90", 0, report)
}

test "--baseline refuses a number that two rows have" with scenarios {
  journal = journal_of_cycles([
    cycle(1, 10s, 10s),
    cycle(2, 10s, 9.9s),
    cycle(3, 10s, 9.8s),
    cycle(1, 10s, 9.7s, [:reset(0s)]),
    cycle(2, 10s, 9.6s),
    cycle(3, 10s, 9.5s),
  ])

  // Both rows of cycle 2 are complete, one of cycle 1 is, and neither of cycle 3.
  expect_bad_baseline(journal, each(1, 2, 3), "more than one row has that cycle number")
}

test "--baseline says why a cycle can't be used, even in a corrupt journal" with scenarios {
  journal =
    journal_of_cycles([cycle(0, 0.1s, 0s), cycle(1, 0.1s, 0s, [:noise]), cycle(2, 0.1s, 0.1s)])
  (number, message) = each(
    (0, "that cycle gave out no charge"),
    (1, "that cycle isn't complete"),
    (2, "that cycle isn't complete"),
    (3, "no row has that cycle number"),
  )
  expect_bad_baseline(journal, number, message)
}

test "--baseline refuses the first cycle of a journal that begins after cycle 1" with scenarios {
  journal =
    journal_of_cycles([cycle(2, 20s, 19.9s), cycle(3, 19.9s, 19.8s), cycle(4, 19.8s, 19.7s)])
  expect_bad_baseline(journal, 2, "that cycle isn't complete")
}
