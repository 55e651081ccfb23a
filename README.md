# cellj

Reads a battery tester's binary journal, and shows how much charge went in and came out during each cycle. It recovers from a half-written last record, reports corruption, and counts no charge across a restart of the tester.

    stet build -o tmp/cellj
    tmp/cellj sample restart --cycles 3 > tmp/run.ccj
    tmp/cellj inspect tmp/run.ccj

That prints:

    cycle        in (mAh)       out (mAh)  status
        1     2000.000000     1997.500000  complete
        2     1995.000000     1540.000000  INCOMPLETE: counter reset
        3     1990.000000     1987.500000  open: the journal ends in this cycle

    counter reset at byte 82656: fell from 29510.000 s to 0.000 s
    Read 4,875 intact records. The run was interrupted, but no corruption was found.

The kinds of sample are `clean`, `torn`, `corrupt` and `restart`.

## Reading the report
- **complete**: nothing was found wrong in the cycle, and the next one followed it.
- **INCOMPLETE**: some of its charge may be missing, so don't compare it with other cycles. The totals cover what could be read. A break between two cycles marks both.
- **open**: it's the last cycle, and a journal doesn't say whether that one finished.

| Exit code | Meaning |
|-|-|
| 0 | The journal is clean |
| 1 | The run was interrupted: a torn tail, a counter reset or a jump in the cycle number |
| 2 | A wrong command line, a file that can't be read, or output that can't be written |
| 3 | The journal is corrupt. The records on both sides of the damage are still used |

Between two records, each one's current is taken to flow for half of the time. That's the trapezoid rule, except that each half keeps its own direction and its own cycle. Sums are exact, and are rounded only for printing.

## The journal
A journal is a series of 28-byte records, with no header. Numbers are little-endian.

| Offset | Size | Field |
|-:|-:|-|
| 0 | 4 | The start marker, `CCJ1` |
| 4 | 4 | Cycle number, unsigned, counting up by one |
| 8 | 6 | Elapsed time in milliseconds, unsigned, running on from cycle to cycle |
| 14 | 4 | Current in microamps, signed. Positive charges the cell |
| 18 | 4 | Voltage in microvolts, signed |
| 22 | 4 | CRC-32 (as in zlib) of the 22 bytes before it |
| 26 | 2 | The end marker, CR LF |

A **torn tail** is at most one record's worth of bytes at the very end, which begin as a record does and stop early. The unwritten part, even all of it, may read as zeros. Any other bytes that aren't an intact record are **corruption**.

## What's proved
- The program only reads files. Its limits also enforce that at run time.
- A record reads back as it was written, and is refused if any one of its bytes has changed. No bytes can crash the decoder.
- In a file that doesn't change while it's read, each step of reading finds an intact record, a corrupt stretch that hides no intact record, or a torn tail. It finds the end only at the file's real end.
- A torn tail reaches the end of the file and is no longer than one record. An unfinished record that follows an intact one, or is alone in the file, is always called a torn tail.
- When a record is added to the totals after a counter reset, a jump in the cycle number or reported damage, no charge is added, and the cycles on both sides are marked incomplete. A mark is never taken off.
- Otherwise, adding a record adds exactly the charge described above, and marks nothing.

## What's only tested
- Passing what was read to the totals, the list of findings, the conversion to mAh, the report's text and the exit codes.
- The position of each field, against bytes from an independent encoder.
- Whole journals, against a simple model and under random damage, and the samples.

Overflow of a total is checked at run time, and would take a journal of petabytes. Damage to several bytes of a record can get past its checksum about once in four billion times. NOTES.md lists what a journal can't reveal.
