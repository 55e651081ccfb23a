// What inspect reports of a clean journal, a torn tail and corruption.
import server/scenarios
import ./commands { expect_output, slow_logging }
import ./journals { cycle, journal_of, journal_of_cycles, two_cycles }

// Eighteen records, or 504 bytes, that stop partway through the second cycle's discharge.
fn before_power_cut() -> List<u8> {
  journal_of_cycles([cycle(1, 20s, 19.9s), cycle(2, 19.9s, 7s)])
}

// The start marker and the cycle number of the record that would have come next.
fn torn_record() -> List<u8> { concat(["CCJ1", [2, 0, 0, 0]]) }

test "a clean journal" with scenarios {
  report = """
    cycle        in (mAh)       out (mAh)  status
        1     1000.000000      900.000000  complete
        2     1000.000000      900.000000  open: the journal ends in this cycle

    Read 8 intact records. No damage or resets found.
    """
  expect_output(two_cycles(), "inspect journal {slow_logging}", 0, report)
}

test "an empty journal" with scenarios {
  expect_output([], "inspect journal", 0, "Read 0 intact records. No damage or resets found.")
}

test "a torn tail" with scenarios {
  report = """
    cycle        in (mAh)       out (mAh)  status
        1     1000.000000      900.000000  complete
        2     1000.000000        0.000000  INCOMPLETE: torn tail

    torn tail at byte 196: ignored a partly written record of 14 bytes
    Read 7 intact records. The run was interrupted, but no corruption was found.
    """
  expect_output(two_cycles()[..210], "inspect journal {slow_logging}", 1, report)
}

test "a torn tail whose unwritten part reads as zeros" with scenarios {
  journal = before_power_cut() + torn_record() + List.filled(20, u8(0))
  report = """
    cycle        in (mAh)       out (mAh)  status
        1     2000.000000     1990.000000  complete
        2     1990.000000      700.000000  INCOMPLETE: torn tail

    torn tail at byte 504: ignored a partly written record of 28 bytes
    Read 18 intact records. The run was interrupted, but no corruption was found.
    """
  expect_output(journal, "inspect journal", 1, report)
}

test "a journal whose only record is torn" with scenarios {
  report = """
    torn tail at byte 0: ignored a partly written record of 27 bytes
    Read 0 intact records. The run was interrupted, but no corruption was found.
    """
  expect_output(two_cycles()[..27], "inspect journal {slow_logging}", 1, report)
}

test "corruption in the middle" with scenarios {
  var journal = two_cycles()
  journal[40] ^= 1
  report = """
    cycle        in (mAh)       out (mAh)  status
        1        0.000000      900.000000  INCOMPLETE: corruption
        2     1000.000000      900.000000  open: the journal ends in this cycle

    CORRUPTION at byte 28: skipped 28 damaged bytes
    Read 7 intact records. The journal is corrupt.
    """
  expect_output(journal, "inspect journal {slow_logging}", 3, report)
}

test "a finished last record that fails its checksum isn't a torn tail" with scenarios {
  var journal = journal_of([(1, 0m, 600_000), (1, 10m, 600_000)])
  journal[42] ^= 1
  report = """
    cycle        in (mAh)       out (mAh)  status
        1        0.000000        0.000000  INCOMPLETE: corruption

    CORRUPTION at byte 28: skipped 28 damaged bytes
    Read 1 intact record. The journal is corrupt.
    """
  expect_output(journal, "inspect journal {slow_logging}", 3, report)
}

test "too many zeros or a wrong checksum at the end marks only the last cycle" with scenarios {
  var wrong_checksum = journal_of([(2, 66.8s, 0)])
  wrong_checksum[14] ^= 1
  tail = each(List.filled(29, u8(0)), wrong_checksum)
  report = """
    cycle        in (mAh)       out (mAh)  status
        1     2000.000000     1990.000000  complete
        2     1990.000000      700.000000  INCOMPLETE: corruption

    CORRUPTION at byte 504: skipped {tail.size} damaged bytes
    Read 18 intact records. The journal is corrupt.
    """
  expect_output(before_power_cut() + tail, "inspect journal", 3, report)
}

test "a torn record that a restarted tester appended to is corruption" with scenarios {
  restarted = journal_of_cycles([cycle(2, 0s, 9s), cycle(3, 19.8s, 19.7s), cycle(4, 5s, 0s)])
  report = """
    cycle        in (mAh)       out (mAh)  status
        1     2000.000000     1990.000000  complete
        2     1990.000000     1600.000000  INCOMPLETE: corruption, counter reset
        3     1980.000000     1970.000000  complete
        4      500.000000        0.000000  open: the journal ends in this cycle

    CORRUPTION at byte 504: skipped 8 damaged bytes
    counter reset at byte 512: fell from 66.800 s to 0.000 s
    Read 45 intact records. The journal is corrupt.
    """
  expect_output(before_power_cut() + torn_record() + restarted, "inspect journal", 3, report)
}

test "bytes that are lost from the middle aren't passed off as a torn tail" with scenarios {
  journal = concat([two_cycles()[..70], two_cycles()[212..]])
  report = """
    cycle        in (mAh)       out (mAh)  status
        1     1000.000000        0.000000  INCOMPLETE: corruption

    CORRUPTION at byte 56: skipped 26 damaged bytes
    Read 2 intact records. The journal is corrupt.
    """
  expect_output(journal, "inspect journal {slow_logging}", 3, report)
}

test "a torn tail right after corruption" with scenarios {
  var journal = copy two_cycles()[..210]
  journal[180] ^= 1
  report = """
    cycle        in (mAh)       out (mAh)  status
        1     1000.000000      900.000000  complete
        2     1000.000000        0.000000  INCOMPLETE: corruption, torn tail

    CORRUPTION at byte 168: skipped 28 damaged bytes
    torn tail at byte 196: ignored a partly written record of 14 bytes
    Read 6 intact records. The journal is corrupt.
    """
  expect_output(journal, "inspect journal {slow_logging}", 3, report)
}

test "a file that isn't a journal" with scenarios {
  report = """
    CORRUPTION at byte 0: skipped 6 damaged bytes
    Read 0 intact records. The file is corrupt, or isn't a journal.
    """
  expect_output("hello\n", "inspect journal", 3, report)
}
