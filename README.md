# cellj

Reads a battery tester's binary journal, and shows how much charge went in and came out during each cycle. It recovers from a half-written last record, reports corruption, and counts no charge across a restart of the tester or a gap in its readings. It also shows how the cell fades, and when its life ended.

    stet build -o tmp/cellj
    tmp/cellj sample restart --cycles 3 > tmp/run.ccj
    tmp/cellj inspect tmp/run.ccj

That prints:

    cycle        in (mAh)       out (mAh)  status
        1     2000.000000     1997.500000  complete
        2     1995.000000     1540.000000  INCOMPLETE: counter reset
        3     1990.000000     1987.500000  open: the journal ends in this cycle

    counter reset at byte 82656: fell from 29510.000 s to 0.000 s
    Read 4,875 intact records. The run was interrupted, but no corruption was found.

The kinds of sample are `clean`, `torn`, `corrupt` and `restart`.

## Reading the report
Cycles are listed in the journal's order, and a number that comes back after another gets a new row. An empty file is a clean journal with no cycles, and its report replaces REPORT like any other.

- **complete**: nothing was found wrong in the cycle, and the next one followed it.
- **INCOMPLETE**: some of its charge may be missing, so don't compare it with other cycles. The totals cover what could be read. A break between two cycles marks both.
- **open**: it's the last cycle, and a journal doesn't say whether that one finished.

| Exit code | Meaning |
|-|-|
| 0 | The journal is clean |
| 1 | The run was interrupted: a torn tail, a counter reset, a time gap or a jump in the cycle number |
| 2 | A wrong command line, a `--baseline` that can't be used, a file that can't be read or that changes meanwhile, or output that can't be written or saved |
| 3 | The journal is corrupt. The records on both sides of the damage are still used |
| 141 | The output went to a pipe that was closed early, as by `head` |

Between two records, each one's current is taken to flow for half of the time. That's the trapezoid rule, except that each half keeps its own direction and its own cycle. Sums are exact, and are rounded only for printing.

## Time gaps
A **time gap** is where an intact record's counter is more than 120 seconds above that of the intact record before it, whatever the currents are, and even with corruption between them. Every run starts at zero, so the first intact record is compared with zero. A counter that falls is only a reset, wherever it lands.

A gap is a break, like a reset: no charge is calculated across it, and the cycles on both sides are INCOMPLETE. It's listed at the later record:

    time gap at byte 84000: no readings from 29990.000 s to 33600.000 s

Where one place has several troubles, corruption comes first, then a counter reset or a time gap, and then a jump in the cycle number.

If your lab logs at another rate, `inspect FILE --max-gap SECONDS` replaces the 120 with a whole number from 1 to 1000000. **A loss of records that leaves no more than this limit between two readings can't be seen, and charge is calculated across it.** The same goes for a restart that leaves the counter no lower than it was, and within the limit.

## The start of a run
Every run starts at cycle 0 or 1, so the first intact record's cycle number is compared with zero, like its counter. A number above 1, as when the tester restarted into a new file, is a jump, and that cycle is INCOMPLETE:

    cycle number jump at byte 0: from 0 to 3

Two more losses can't be seen, and can leave a cycle "complete" with too little charge:
- **A restart into a new file during cycle 0 or 1.** The new file looks like the start of a run.
- **A counter that sticks.** No time seems to pass between its records, so no charge is counted there. That can give a false end of life.

## The cell's life
`cellj life tmp/run.ccj` reads a journal as `inspect` does, with the same `--max-gap`, errors and exit codes. Its report has two more columns and two more lines:

    cycle        in (mAh)       out (mAh)  efficiency   retention  status
        1     2000.000000     1997.500000     99.875%    100.000%  complete
        2     1995.000000     1540.000000           -           -  INCOMPLETE: counter reset
        3     1990.000000     1987.500000           -           -  open: the journal ends in this cycle

    counter reset at byte 82656: fell from 29510.000 s to 0.000 s
    Read 4,875 intact records. The run was interrupted, but no corruption was found.
    Baseline: cycle 1, 1997.500000 mAh.
    End of life (80%): not reached by cycle 1.

**Efficiency** is a cycle's charge out over its charge in, and **retention** is its charge out over the baseline's. Both are rounded to three decimals, with halves up, and may exceed 100%. An INCOMPLETE or open cycle shows `-` for both. Efficiency is also `-` if nothing went in, and retention if there's no baseline. Every ratio and comparison uses the exact totals, so a cycle that shows 80.000% can still be just below 80%.

The **baseline** is the one that gave most of the first five complete cycles that gave out any charge, and the earliest on a tie. `--baseline CYCLE` picks it by number instead. Exactly one row must have that number, and it must be complete and have given out some charge. Otherwise there's no report, and a message says which of those failed.

Only complete cycles after the baseline's row are judged, in the journal's order. One is low if its retention is below 80%, or below `--end-at PERCENT`, a whole number from 1 to 99. **Life ends** at the first of three low cycles in a row. INCOMPLETE cycles among them neither count nor break the streak, and a later recovery doesn't undo it.

| After `End of life (80%):` | Meaning |
|-|-|
| `cycle 7. Last at or above it: cycle 4.` | Life ended at cycle 7, and 4 is the nearest complete cycle before it |
| `not confirmed. Below it since cycle 7.` | It hasn't ended, but the last one or two judged cycles are low |
| `not reached by cycle 9.` | Neither of those, and 9 is the last complete cycle |
| `unknown.` | There's no baseline |

A trickle of charge can become the baseline, and `--baseline` is the way around that. The last two lines may name a cycle number that several rows have.

For plotting, `life FILE --csv` prints only a heading and the rows. The findings, the summary and the last two lines go to standard error. A cycle's reasons are separated by semicolons.

    cycle,in_mah,out_mah,efficiency_percent,retention_percent,status,reasons
    1,2000.000000,1997.500000,99.875,100.000,complete,
    2,1995.000000,1540.000000,,,incomplete,counter reset
    3,1990.000000,1987.500000,,,open,

## Saving a report
`inspect` and `life` take `--output REPORT`, which saves all that would have gone to standard output in that file. The exit code is the same, and with `--csv` the rest still goes to standard error.

    tmp/cellj life tmp/run.ccj --csv --output tmp/fade.csv

REPORT is created, or replaced without asking. Unlike the shell's `>`, this leaves it alone if there's no report. It holds either what it held before or the whole new report, even after a kill or a power cut, though on a FAT or exFAT disk a power cut can lose both. If it can't be saved, the exit code is 2 and a message names it. No folder is created. If the last sync of a save fails, the exit code is 2, but REPORT may hold the whole new report.

**A journal is refused as REPORT.** The exit code is 2, and nothing is changed. That covers:
- any file that holds an intact record anywhere, however damaged, and any that can't be read to find out.
- the journal that's being read, whatever it holds, through any link and after any rename. If it arrives through a pipe, that's any file with just the same bytes. One with no intact record that was only partly piped in can't be recognized.

A printed report goes wherever the shell sends it, even onto the journal itself, as with `inspect FILE >> FILE`.

REPORT is looked at before the save, and again just before the new report takes its name. A journal that another program puts there in the instant between that look and the rename would still be lost.

The report is put together in memory, written to a hidden file beside REPORT, and then renamed. So the folder has to be writable, and have room for both reports. A run that's killed may leave the hidden file, which the next save removes. If a journal has that file's name when the save begins, the save is refused.

## The journal
A journal is a series of 28-byte records, with no header and no end-of-run mark. Numbers are little-endian.

| Offset | Size | Field |
|-:|-:|-|
| 0 | 4 | The start marker, `CCJ1` |
| 4 | 4 | Cycle number, unsigned, counting up by one. Any other change is a jump, which is a break |
| 8 | 6 | Elapsed time in milliseconds, unsigned, running on from cycle to cycle |
| 14 | 4 | Current in microamps, signed. Positive charges the cell |
| 18 | 4 | Voltage in microvolts, signed |
| 22 | 4 | CRC-32 (as in zlib) of the 22 bytes before it |
| 26 | 2 | The end marker, CR LF |

A **torn tail** is at most one record's worth of bytes at the very end, which begin as an intact record does and stop early. As much of the checksum and the markers as was written has to be right. The unwritten part, even all of it, may read as zeros. Right after corruption, it also needs its whole start marker. Any other bytes that aren't an intact record are **corruption**. A large loss just before the end can look like only a torn tail.

### A journal that changes during the read
A journal may be inspected during a run, and is read up to the size that it had when it was opened. A record that's still being written then shows as a torn tail. It may also be renamed.

If, when the read ends, the file no longer holds the bytes that were read, there's no report and REPORT is left alone. The exit code is 2, and the message says "it changed while it was being read", or "it got shorter while it was being read". To find out, a journal whose size or times have changed is read a second time, and compared by a 64-bit checksum.

These changes can't be noticed:
- One that leaves the file's size and both its modification and status-change times as they were. That can be so of a write through a memory mapping, a single long write that began before the journal was opened, a write within one tick of the disk's clock after the last (a few milliseconds, or 2 s on FAT), and another machine's write to a network disk.
- An overwrite that's unfinished, but hasn't yet changed a byte that was already read. The file then really does hold the mix that's reported.
- One that's undone before the second read gets there, or that happens to keep the checksum.
- Any change to the file behind a pipe, as in `cat FILE | cellj inspect /dev/stdin`, or to a device.

## What's proved
The proofs say what a report holds when there is one. That you do get one, for every journal that can be read and every `--baseline` that can be used, is only tested. So is most of the report's wording, as the next section lists.

For any journal that doesn't change while it's read, and any `--max-gap`:
- **Records.** A record reads back as it was written, each field from its place above, and is refused if any one of its bytes has changed. No bytes can crash the decoder.
- **Reading.** Every byte belongs to exactly one intact record, corrupt stretch or torn tail. A corrupt stretch hides no intact record, and no torn tail that has its whole start marker. It ends at the next of those, or at the end of the file. A torn tail is always at the very end, and is something that an interrupted write of an intact record could leave.
- **A torn tail.** If intact records are followed by an unfinished one, they're all counted, and the tail is found, with its place and size. A torn tail that has its whole start marker is found after any damage too.
- **Findings.** Every corrupt stretch, torn tail, counter reset, time gap and jump in the cycle number is listed, in the journal's order, and nothing else is.
- **The verdict.** A journal is clean exactly when it's only intact records, with no reset, time gap or jump between them and no time gap or jump before the first. It's corrupt exactly when it holds anything besides intact records and one torn tail. The report's summary line and the exit code both give that verdict.
- **Totals.** Each cycle's charge in and charge out are exactly the sums described above. Charge is counted only between two intact records that are next to each other in the file, with no reset, time gap or jump between them.
- **Marks.** The cycles on both sides of a break get every reason for it, and keep them. No cycle gets any other. A journal that begins after cycle 1 is never clean, and its first cycle is marked.
- **The report.** It has a line for each cycle and each finding, and nothing but the report goes to standard output. A cycle's line has its number, and its totals to the nearest millionth of a mAh. A marked cycle is always printed as INCOMPLETE, and never as complete or open. An unmarked one is open if it's the last, and otherwise complete.
- **Percentages.** Efficiency and retention are the ratios of the exact totals, rounded as above, and are left out in just the cases above. An INCOMPLETE or open cycle never shows one, in the table or the CSV.
- **The baseline and the end of life** are exactly the ones described above, for any `--baseline` and `--end-at`. An INCOMPLETE or open cycle is never the baseline, and changing its totals changes neither. If `--baseline` names a cycle that can't be used, no report is printed or saved, and the exit code is 2. The two lines that print the baseline and the end of life are only tested, numbers and all.
- **`life` agrees with `inspect`.** In both forms it has the same rows, totals, statuses, findings and summary, and the same exit code for the verdict.
- **`--output`.** The text that's passed on to be saved is byte for byte what would have been printed, and nothing goes to standard output. The verdict's exit code is the same, and is given only if the save succeeded. With `--csv`, standard error gets the same rest. Writing that text to the file is only tested.

Even if the journal changes or can't be read:
- Without `--output`, the program only reads files. With it, it saves REPORT at most once, and changes nothing else. Its limits also enforce at run time that only REPORT is written.
- No save begins until REPORT has been examined. A regular file passes only if it was searched and no intact record was found, and that search misses none in a file that stays as it is. Telling the journal that was read from other files, the second look and the look at the hidden file are only tested.
- If the journal can't be opened, or any read of it fails, no report is printed or saved and the exit code is 2.
- Every report comes after a check that the journal still holds what was read. That the check notices a change, and lets an unchanged journal pass, is only tested.

src/rules.stet defines what an inspection has to find, and src/life_rules.stet what `life` has to. The proofs are about runs that finish. They take Stet's library as given, including its CRC-32, its reader, its saving of a file and its parsing of the command line.

## What's only tested
- That a journal that grows is read up to the size that it had when it was opened, that one that shrinks or is overwritten is an error that says so, and that a pause in a pipe isn't the end.
- The rest of the report's text: the heading, the reasons after INCOMPLETE, the lines for resets, time gaps and jumps, and the numbers in the findings and the summary.
- The text of `life`'s headings, of its last two lines and the numbers in them, of the reasons in the CSV, and of the messages about `--baseline`.
- That `--max-gap` is 120 and `--end-at` is 80 unless they're given, and which values the options take.
- The exit codes for a wrong command line, for output or help that can't be written or saved, and for a closed pipe.
- That REPORT ends up with exactly the report's bytes, and is the old file or the whole new one after a kill, a power cut, a failing or full disk, or a second run at the same time.
- That a wrong command line leaves REPORT alone, that links are followed, that the journal is recognized through a link, a rename or a pipe, and the messages about a REPORT that can't be saved.
- That the checksum is zlib's, against bytes from an independent encoder.
- The samples.

The totals, the baseline and the end of life are also tested against simple models, and whole journals under random damage and the loss of whole records.

Overflow of a total, or of a ratio or comparison of totals, is checked at run time, and would take a journal of petabytes. Damage to several bytes of a record can get past its checksum about once in four billion times, and the proofs then count that record as intact. Damage that leaves just what an interrupted write could have left counts as a torn tail.
