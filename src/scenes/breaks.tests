// What inspect reports of counter resets, time gaps and jumps in the cycle number.
import server/scenarios
import ./commands { expect_output, slow_logging }
import ./journals { charging, journal_of, sample_of }

// Three cycles of the clean sample, less the bytes from `start` up to `end`.
fn sample_without(start: Int, end: Int) -> List<u8> {
  var journal = sample_of(:clean, 3)
  journal.remove_range(start, end)
  journal
}

// Three cycles, with no readings for 3,610 s in the second.
fn journal_with_silence() -> List<u8> {
  charging(1, [0s, 10s, 20s]) + charging(2, [30s, 70s, 3680s, 3690s]) + charging(3, [3700s, 3740s])
}

test "a counter reset" with scenarios {
  journal = journal_of([
    (1, 0m, 600_000),
    (1, 30m, 600_000),
    (1, 1m, 600_000),
    (1, 11m, 600_000),
    (2, 11m, 600_000),
  ])
  report = """
    cycle        in (mAh)       out (mAh)  status
        1      400.000000        0.000000  INCOMPLETE: counter reset
        2        0.000000        0.000000  open: the journal ends in this cycle

    counter reset at byte 56: fell from 1800.000 s to 60.000 s
    Read 5 intact records. The run was interrupted, but no corruption was found.
    """
  expect_output(journal, "inspect journal {slow_logging}", 1, report)
}

test "a counter that falls is only a reset, and no time gap, wherever it lands" with scenarios {
  journal = charging(1, [0s, 70s]) + charging(2, [160s, 220s, 200s, 210s]) + charging(3, [220s])
  report = """
    cycle        in (mAh)       out (mAh)  status
        1       57.500000        0.000000  complete
        2       60.000000        0.000000  INCOMPLETE: counter reset
        3        2.500000        0.000000  open: the journal ends in this cycle

    counter reset at byte 112: fell from 220.000 s to 200.000 s
    Read 7 intact records. The run was interrupted, but no corruption was found.
    """
  expect_output(journal, "inspect journal", 1, report)
}

test "charge is counted on each side of a time gap, and not across it" with scenarios {
  report = """
    cycle        in (mAh)       out (mAh)  status
        1       12.500000        0.000000  complete
        2       30.000000        0.000000  INCOMPLETE: time gap
        3       22.500000        0.000000  open: the journal ends in this cycle

    time gap at byte 140: no readings from 70.000 s to 3680.000 s
    Read 9 intact records. The run was interrupted, but no corruption was found.
    """
  expect_output(journal_with_silence(), "inspect journal", 1, report)
}

test "an hour of records missing from the middle is a time gap" with scenarios {
  report = """
    cycle        in (mAh)       out (mAh)  status
        1     2000.000000     1997.500000  complete
        2     1995.000000     1131.250000  INCOMPLETE: time gap
        3     1990.000000     1987.500000  open: the journal ends in this cycle

    time gap at byte 84000: no readings from 29990.000 s to 33600.000 s
    Read 4,695 intact records. The run was interrupted, but no corruption was found.
    """
  expect_output(sample_without(84_000, 94_080), "inspect journal", 1, report)
}

test "120 s isn't a time gap, and a millisecond more between two cycles marks both" with scenarios {
  journal = charging(1, [0s, 17s, 137s, 145s]) + charging(2, [265.001s, 275s]) + charging(3, [285s])
  report = """
    cycle        in (mAh)       out (mAh)  status
        1       72.500000        0.000000  INCOMPLETE: time gap
        2        7.499500        0.000000  INCOMPLETE: time gap
        3        2.500000        0.000000  open: the journal ends in this cycle

    time gap at byte 112: no readings from 145.000 s to 265.001 s
    Read 7 intact records. The run was interrupted, but no corruption was found.
    """
  expect_output(journal, "inspect journal", 1, report)
}

test "records missing from the start are a time gap" with scenarios {
  report = """
    cycle        in (mAh)       out (mAh)  status
        1     1073.750000     1997.500000  INCOMPLETE: time gap
        2     1995.000000     1992.500000  complete
        3     1990.000000     1987.500000  open: the journal ends in this cycle

    time gap at byte 0: no readings from 0.000 s to 4000.000 s
    Read 4,655 intact records. The run was interrupted, but no corruption was found.
    """
  expect_output(sample_without(0, 11_200), "inspect journal", 1, report)
}

test "a time gap before the first record marks only the first cycle" with scenarios {
  report = """
    cycle        in (mAh)       out (mAh)  status
        1        7.500000        0.000000  INCOMPLETE: time gap
        2        2.500000        0.000000  open: the journal ends in this cycle

    time gap at byte 0: no readings from 0.000 s to 200.000 s
    Read 3 intact records. The run was interrupted, but no corruption was found.
    """
  expect_output(charging(1, [200s, 210s]) + charging(2, [220s]), "inspect journal", 1, report)
}

test "--max-gap can allow a longer time between readings" with scenarios {
  report = """
    cycle        in (mAh)       out (mAh)  status
        1       12.500000        0.000000  complete
        2     1835.000000        0.000000  complete
        3       22.500000        0.000000  open: the journal ends in this cycle

    Read 9 intact records. No damage or resets found.
    """
  expect_output(
    journal_with_silence(),
    "inspect journal --max-gap {each(3610, 1_000_000)}",
    0,
    report,
  )
}

test "--max-gap can allow a shorter time, even while no current flows" with scenarios {
  resting = journal_of([(1, 30s, 0), (1, 70s, 0)])
  journal = charging(1, [10s, 20s]) + resting + charging(2, [74s]) + charging(3, [84s])
  report = """
    cycle        in (mAh)       out (mAh)  status
        1        7.500000        0.000000  INCOMPLETE: time gap
        2        3.500000        0.000000  complete
        3        2.500000        0.000000  open: the journal ends in this cycle

    time gap at byte 84: no readings from 30.000 s to 70.000 s
    Read 6 intact records. The run was interrupted, but no corruption was found.
    """
  expect_output(journal, "inspect journal --max-gap 10", 1, report)
}

test "a missing cycle" with scenarios {
  report = """
    cycle        in (mAh)       out (mAh)  status
        1        0.000000        0.000000  INCOMPLETE: cycle number jump
        3        0.000000        0.000000  INCOMPLETE: cycle number jump

    cycle number jump at byte 28: from 1 to 3
    Read 2 intact records. The run was interrupted, but no corruption was found.
    """
  expect_output(
    journal_of([(1, 0m, 600_000), (3, 300m, 600_000)]),
    "inspect journal {slow_logging}",
    1,
    report,
  )
}

test "a time gap comes after corruption and before a jump in the same place" with scenarios {
  journal =
    concat([charging(1, [0s, 10s]), "xxxxx", charging(4, [3680s, 3690s]), charging(5, [3700s])])
  report = """
    cycle        in (mAh)       out (mAh)  status
        1        5.000000        0.000000  INCOMPLETE: corruption, time gap, cycle number jump
        4        7.500000        0.000000  INCOMPLETE: corruption, time gap, cycle number jump
        5        2.500000        0.000000  open: the journal ends in this cycle

    CORRUPTION at byte 56: skipped 5 damaged bytes
    time gap at byte 61: no readings from 10.000 s to 3680.000 s
    cycle number jump at byte 61: from 1 to 4
    Read 5 intact records. The journal is corrupt.
    """
  expect_output(journal, "inspect journal", 3, report)
}

// The first record's counter and number are the smallest that make a gap and a jump.
test "before the first intact record, corruption comes first, then a gap and then a jump"
    with scenarios {
  journal = concat(["x", charging(2, [120.001s, 130.001s]), charging(3, [140.001s])])
  report = """
    cycle        in (mAh)       out (mAh)  status
        2        7.500000        0.000000  INCOMPLETE: corruption, time gap, cycle number jump
        3        2.500000        0.000000  open: the journal ends in this cycle

    CORRUPTION at byte 0: skipped 1 damaged byte
    time gap at byte 1: no readings from 0.000 s to 120.001 s
    cycle number jump at byte 1: from 0 to 2
    Read 3 intact records. The journal is corrupt.
    """
  expect_output(journal, "inspect journal", 3, report)
}

test "several kinds of finding, and every reason for each cycle" with scenarios {
  journal = concat([
    journal_of([(6, 0m, 600_000), (6, 10m, 600_000), (7, 10m, -600_000), (7, 606.007s, -600_000)]),
    "x",
    journal_of([(1, 45ms, 0)]),
    "C",
  ])
  report = """
    cycle        in (mAh)       out (mAh)  status
        6      100.000000        0.000000  INCOMPLETE: cycle number jump
        7        0.000000        1.001167  INCOMPLETE: corruption, counter reset, cycle number jump
        1        0.000000        0.000000  INCOMPLETE: corruption, counter reset, cycle number jump, torn tail

    cycle number jump at byte 0: from 0 to 6
    CORRUPTION at byte 112: skipped 1 damaged byte
    counter reset at byte 113: fell from 606.007 s to 0.045 s
    cycle number jump at byte 113: from 7 to 1
    torn tail at byte 141: ignored a partly written record of 1 byte
    Read 5 intact records. The journal is corrupt.
    """
  expect_output(journal, "inspect journal {slow_logging}", 3, report)
}
