// What inspect reports of a clean journal, a torn tail and corruption.
import server/scenarios
import ./commands { expect_output, slow_logging }
import ./journals { journal_of, two_cycles }

test "a clean journal" with scenarios {
  report = """
    cycle        in (mAh)       out (mAh)  status
        1     1000.000000      900.000000  complete
        2     1000.000000      900.000000  open: the journal ends in this cycle

    Read 8 intact records. No damage or resets found.
    """
  expect_output(two_cycles(), "inspect journal {slow_logging}", 0, report)
}

test "an empty journal" with scenarios {
  expect_output([], "inspect journal", 0, "Read 0 intact records. No damage or resets found.")
}

test "a torn tail" with scenarios {
  report = """
    cycle        in (mAh)       out (mAh)  status
        1     1000.000000      900.000000  complete
        2     1000.000000        0.000000  INCOMPLETE: torn tail

    torn tail at byte 196: ignored a partly written record of 14 bytes
    Read 7 intact records. The run was interrupted, but no corruption was found.
    """
  expect_output(two_cycles()[..210], "inspect journal {slow_logging}", 1, report)
}

test "a journal whose only record is torn" with scenarios {
  report = """
    torn tail at byte 0: ignored a partly written record of 27 bytes
    Read 0 intact records. The run was interrupted, but no corruption was found.
    """
  expect_output(two_cycles()[..27], "inspect journal {slow_logging}", 1, report)
}

test "corruption in the middle" with scenarios {
  var journal = two_cycles()
  journal[40] ^= 1
  report = """
    cycle        in (mAh)       out (mAh)  status
        1        0.000000      900.000000  INCOMPLETE: corruption
        2     1000.000000      900.000000  open: the journal ends in this cycle

    CORRUPTION at byte 28: skipped 28 damaged bytes
    Read 7 intact records. The journal is corrupt.
    """
  expect_output(journal, "inspect journal {slow_logging}", 3, report)
}

test "a finished last record that fails its checksum isn't a torn tail" with scenarios {
  var journal = journal_of([(1, 0m, 600_000), (1, 10m, 600_000)])
  journal[42] ^= 1
  report = """
    cycle        in (mAh)       out (mAh)  status
        1        0.000000        0.000000  INCOMPLETE: corruption

    CORRUPTION at byte 28: skipped 28 damaged bytes
    Read 1 intact record. The journal is corrupt.
    """
  expect_output(journal, "inspect journal {slow_logging}", 3, report)
}

test "bytes that are lost from the middle aren't passed off as a torn tail" with scenarios {
  journal = concat([two_cycles()[..70], two_cycles()[212..]])
  report = """
    cycle        in (mAh)       out (mAh)  status
        1     1000.000000        0.000000  INCOMPLETE: corruption

    CORRUPTION at byte 56: skipped 26 damaged bytes
    Read 2 intact records. The journal is corrupt.
    """
  expect_output(journal, "inspect journal {slow_logging}", 3, report)
}

test "a torn tail right after corruption" with scenarios {
  var journal = copy two_cycles()[..210]
  journal[180] ^= 1
  report = """
    cycle        in (mAh)       out (mAh)  status
        1     1000.000000      900.000000  complete
        2     1000.000000        0.000000  INCOMPLETE: corruption, torn tail

    CORRUPTION at byte 168: skipped 28 damaged bytes
    torn tail at byte 196: ignored a partly written record of 14 bytes
    Read 6 intact records. The journal is corrupt.
    """
  expect_output(journal, "inspect journal {slow_logging}", 3, report)
}

test "a file that isn't a journal" with scenarios {
  report = """
    CORRUPTION at byte 0: skipped 6 damaged bytes
    Read 0 intact records. The file is corrupt, or isn't a journal.
    """
  expect_output("hello\n", "inspect journal", 3, report)
}
