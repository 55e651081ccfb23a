# cellj

A battery tester charges and drains a cell over and over, and appends its readings to a binary journal. `cellj` reads that journal, and shows how much charge went in and came out during each cycle. It also shows how the cell fades, and when its life ended.

You can use it after a power cut. It recovers everything before a half-written last record, reports corruption, and counts no charge across a restart of the tester or a gap in its readings. It marks the cycles that those affect, so that nobody mistakes them for a weakening cell. It doesn't change the journal.

## Getting started
These commands build the program, make a sample journal in which the tester restarts, and inspect it:

    stet build -o tmp/cellj
    tmp/cellj sample restart --cycles 3 > tmp/run.ccj
    tmp/cellj inspect tmp/run.ccj

The last one prints this report, and exits with 1 because the run was interrupted:

    cycle        in (mAh)       out (mAh)  status
        1     2000.000000     1997.500000  complete
        2     1995.000000     1540.000000  INCOMPLETE: counter reset
        3     1990.000000     1987.500000  open: the journal ends in this cycle

    counter reset at byte 82656: fell from 29510.000 s to 0.000 s
    Read 4,875 intact records. The run was interrupted, but no corruption was found.

The other kinds of sample are `clean`, `torn` and `corrupt`.

## Reading the report
The table lists the cycles in the journal's order, and a number that comes back after another gets a new row. Each has a status:
- A cycle is **complete** if nothing was found wrong in it, and the next one followed it.
- It's **INCOMPLETE** if some of its charge may be missing, so don't compare it with other cycles. Its totals cover what could be read.
- Otherwise the last cycle is **open**, since a journal doesn't say whether that one finished.

Below the table are the findings, which say what went wrong and where. No charge is calculated across any of them. Each makes its cycle INCOMPLETE, and one between two cycles marks both.

| Finding | Meaning |
|-|-|
| torn tail | The last record was only partly written. |
| CORRUPTION | Some other bytes aren't an intact record. The records on both sides are still used. |
| counter reset | The elapsed-time counter fell, as it does when the tester restarts. |
| time gap | More than 120 seconds passed with no reading. |
| cycle number jump | The number changed other than by going up by one, or the journal begins after cycle 1. |

If your lab logs at another rate, `--max-gap SECONDS` replaces the 120 with a whole number from 1 to 1000000.

| Exit code | Meaning |
|-|-|
| 0 | The journal is clean. An empty file is a clean journal with no cycles. |
| 1 | The run was interrupted: there's a torn tail, a counter reset, a time gap or a jump. |
| 2 | The command line is wrong, a `--baseline` can't be used, the file can't be read or changes meanwhile, or the output can't be written or saved. |
| 3 | The journal is corrupt. |
| 141 | The output went to a pipe that was closed early, as by `head`. |

You can inspect a journal during a run. It's read up to the size that it had when it was opened, and a record that's still being written shows as a torn tail.

## The cell's life
`life` reads a journal as `inspect` does, with the same `--max-gap`, errors and exit codes:

    tmp/cellj life tmp/run.ccj

Its report has two more columns and two more lines:

    cycle        in (mAh)       out (mAh)  efficiency   retention  status
        1     2000.000000     1997.500000     99.875%    100.000%  complete
        2     1995.000000     1540.000000           -           -  INCOMPLETE: counter reset
        3     1990.000000     1987.500000           -           -  open: the journal ends in this cycle

    counter reset at byte 82656: fell from 29510.000 s to 0.000 s
    Read 4,875 intact records. The run was interrupted, but no corruption was found.
    Baseline: cycle 1, 1997.500000 mAh.
    End of life (80%): not reached by cycle 1.

**Efficiency** is a cycle's charge out over its charge in, and **retention** is its charge out over the baseline's. Both are rounded to three decimals, with halves up, and may exceed 100%. An INCOMPLETE or open cycle shows `-` for both. Efficiency is also `-` if nothing went in, and retention if there's no baseline. Every ratio and comparison uses the exact totals, so a cycle that shows 80.000% can still be just below 80%.

Of the first five complete cycles that gave out any charge, the **baseline** is the one that gave most, and the earliest on a tie. `--baseline CYCLE` picks it by number instead. Exactly one row must have that number, and it must be complete and have given out some charge. Otherwise there's no report, and a message says which of those failed.

Only complete cycles after the baseline's row are judged, in the journal's order. One is low if its retention is below 80%, or below `--end-at PERCENT`, a whole number from 1 to 99. **Life ends** at the first of three low cycles in a row. INCOMPLETE cycles among them neither count nor break the streak, and a later recovery doesn't undo it.

| After `End of life (80%):` | Meaning |
|-|-|
| `cycle 7. Last at or above it: cycle 4.` | Life ended at cycle 7, and 4 is the nearest complete cycle before it. |
| `not confirmed. Below it since cycle 7.` | It hasn't ended, but the last one or two judged cycles are low. |
| `not reached by cycle 9.` | It hasn't ended, and 9, the last complete cycle, isn't low. |
| `unknown.` | There's no baseline. |

For plotting, add `--csv`:

    tmp/cellj life tmp/run.ccj --csv

Standard output then gets only a heading and the rows, in which a cycle's reasons are separated by semicolons. The findings, the summary and the last two lines go to standard error.

    cycle,in_mah,out_mah,efficiency_percent,retention_percent,status,reasons
    1,2000.000000,1997.500000,99.875,100.000,complete,
    2,1995.000000,1540.000000,,,incomplete,counter reset
    3,1990.000000,1987.500000,,,open,

## Saving a report
`inspect` and `life` take `--output REPORT`, which saves all that would have gone to standard output in that file. The exit code is the same, and with `--csv` the rest still goes to standard error.

    tmp/cellj life tmp/run.ccj --csv --output tmp/fade.csv

REPORT is created, or replaced without asking, and holds either what it held before or the whole new report. Unlike the shell's `>`, this leaves it alone if there's no report, and refuses to replace a journal. No folder is created. If the report can't be saved, the exit code is 2 and a message names REPORT.

## The journal
A journal is a series of 28-byte records, with no header and no end-of-run mark. Numbers are little-endian.

| Offset | Size | Field |
|-:|-:|-|
| 0 | 4 | The start marker, `CCJ1` |
| 4 | 4 | Cycle number, unsigned, counting up by one |
| 8 | 6 | Elapsed time in milliseconds, unsigned, running on from cycle to cycle |
| 14 | 4 | Current in microamps, signed. Positive charges the cell |
| 18 | 4 | Voltage in microvolts, signed |
| 22 | 4 | CRC-32 (as in zlib) of the 22 bytes before it |
| 26 | 2 | The end marker, CR LF |

### How charge is calculated
Between two records, each one's current is taken to flow for half of the time. That's the trapezoid rule, except that each half keeps its own direction and its own cycle. Sums are exact, and are rounded only for printing.

### Torn tails and corruption
A torn tail is at most one record's worth of bytes at the very end, which begin as an intact record does and stop early. As much of the checksum and the markers as was written has to be right. The unwritten part, even all of it, may read as zeros. Right after corruption, it also needs its whole start marker.

Any other bytes that aren't an intact record are corruption. That includes a last record whose checksum is wrong, and a torn record that the tester later appended to.

### Resets, time gaps and jumps
Each intact record is compared with the intact record before it, whatever the currents are, and even with corruption between them. What that shows is listed at the later record. A counter that falls is only a reset, wherever it lands, and one that stays the same isn't a reset.

Every run starts at time zero, and at cycle 0 or 1. So the first intact record's counter and cycle number are both compared with zero. If the tester restarted into a new file during cycle 3, that cycle is INCOMPLETE, and the report says `cycle number jump at byte 0: from 0 to 3`.

Where one place has several troubles, corruption comes first, then a counter reset or a time gap, and then a jump.

## Limits
### Losses that a journal can't reveal
A loss that goes unseen can leave a cycle "complete" with the wrong charge.
- **A loss of records that leaves no more than `--max-gap` between two readings can't be seen, and charge is calculated across it.** The same goes for a restart that leaves the counter no lower than it was, and within that limit.
- A restart into a new file during cycle 0 or 1 looks like the start of a run.
- If the counter sticks, no time seems to pass between its records, so no charge is counted there. That can give a false end of life.
- Damage that leaves just what an interrupted write could have left counts as a torn tail. So a large loss just before the end can look like only a torn tail.
- Damage to several bytes of a record gets past its checksum about once in four billion times. That record then counts as intact, in the proofs too.

### The baseline and the end of life
- A cycle that gave out only a trickle of charge can become the baseline, and hide the end of life. `--baseline` is the way around that.
- If the tester began counting again, the last two lines of `life` may name a cycle number that several rows have.

### Saving
- The report is put together in memory, written to a hidden file beside REPORT, and then renamed. So the folder has to be writable, and have room for both reports. A run that's killed may leave the hidden file, which the next save removes.
- After a kill or a power cut, REPORT is the old file or the whole new one. On a FAT or exFAT disk, though, a power cut can lose both.
- If the last sync of a save fails, the exit code is 2, but REPORT may hold the whole new report.
- An empty journal is clean, so its report replaces REPORT like any other.

### How journals are protected
A save is refused, with exit code 2 and nothing changed, in these cases:
- REPORT holds an intact record anywhere, however damaged the rest is, or it can't be read to find out.
- REPORT is the journal that's being read, whatever it holds, through any link and after any rename. If the journal arrives through a pipe, that's any file with just the same bytes.
- A journal has the hidden file's name when the save begins.

A journal can still be harmed in these ways:
- REPORT is looked at before the save, and again just before the new report takes its name. A journal that another program puts there in the instant between that look and the rename is lost. So is one that's put at the hidden file's name just after the look there.
- A journal with no intact record can't be recognized if only a part of it was piped in.
- A printed report goes wherever the shell sends it, even onto the journal itself, as with `inspect FILE >> FILE`.

### A journal that changes during the read
A journal may grow or be renamed while it's read. But if, when the read ends, the file no longer holds the bytes that were read, there's no report and REPORT is left alone. The exit code is 2, and the message says "it changed while it was being read", or "it got shorter while it was being read". To find out, a journal whose size or times have changed is read a second time, and compared by a 64-bit checksum.

A change can't be noticed in these cases:
- It leaves the file's size and both its modification and status-change times as they were. That can be so of a write through a memory mapping, a single long write that began before the journal was opened, a write within one tick of the disk's clock after the last (a few milliseconds, or 2 s on FAT), and another machine's write to a network disk.
- It's an overwrite that's unfinished, but hasn't yet changed a byte that was already read. The file then really does hold the mix that's reported.
- It's undone before the second read gets there, or happens to keep the checksum.
- It's a change to a device, or to the file behind a pipe, as in `cat FILE | cellj inspect /dev/stdin`.

## What's proved
The proofs are about runs that finish, and say what a report holds when there is one. They take Stet's library as given, including its CRC-32, its reader, its saving of a file and its parsing of the command line.

These hold for any journal that doesn't change while it's read, and any `--max-gap`:
- **Records.** A record reads back as it was written, each field from its place above, and is refused if any one of its bytes has changed. No bytes can crash the decoder.
- **Reading.** Every byte belongs to exactly one intact record, corrupt stretch or torn tail. A corrupt stretch hides no intact record, and no torn tail that has its whole start marker. It ends at the next of those, or at the end of the file. A torn tail is always at the very end, and is something that an interrupted write of an intact record could leave.
- **A torn tail.** If intact records are followed by an unfinished one, they're all counted, and the tail is found, with its place and size. A torn tail that has its whole start marker is found after any damage too.
- **Findings.** Every corrupt stretch, torn tail, counter reset, time gap and jump in the cycle number is listed, in the journal's order, and nothing else is.
- **The verdict.** A journal is clean exactly when it's only intact records, with no reset, time gap or jump between them and no time gap or jump before the first. It's corrupt exactly when it holds anything besides intact records and one torn tail. The report's summary line and the exit code both give that verdict.
- **Totals.** Each cycle's charge in and charge out are exactly the sums described above. Charge is counted only between two intact records that are next to each other in the file, with no reset, time gap or jump between them.
- **Marks.** The cycles on both sides of a finding get it as a reason, and keep it. No cycle gets any other. A journal that begins after cycle 1 is never clean, and its first cycle is marked.
- **The report.** It has a line for each cycle and each finding, and nothing but the report goes to standard output. A cycle's line has its number, and its totals to the nearest millionth of a mAh. A marked cycle is always printed as INCOMPLETE, and never as complete or open. An unmarked one is open if it's the last, and otherwise complete.
- **Percentages.** Efficiency and retention are the ratios of the exact totals, rounded as above, and are left out in just the cases above. An INCOMPLETE or open cycle never shows one, in the table or the CSV.
- **The baseline and the end of life** are worked out exactly as described above, for any `--baseline` and `--end-at`. An INCOMPLETE or open cycle is never the baseline, and changing its totals changes neither. If `--baseline` names a cycle that can't be used, no report is printed or saved, and the exit code is 2.
- **`life` agrees with `inspect`.** In both forms it has the same rows, totals, statuses, findings and summary, and the same exit code for the verdict.
- **`--output`.** The text that's passed on to be saved is byte for byte what would have been printed, and nothing goes to standard output. The verdict's exit code is the same, and is given only if the save succeeded. With `--csv`, standard error gets the same rest.

These hold even if the journal changes or can't be read:
- Without `--output`, the program only reads files. With it, it saves REPORT at most once, and changes nothing else.
- No save begins until REPORT has been examined. A regular file passes only if it was searched and no intact record was found, and that search misses none in a file that stays as it is.
- If the journal can't be opened, or any read of it fails, no report is printed or saved and the exit code is 2.
- Every report comes after a check that the journal still holds what was read.

Two more rules are checked as the program runs. The limits in package.stet let it write only REPORT. It also stops if a total, or a ratio or comparison of totals, overflows, which would take a journal of petabytes.

## What's only tested
- **Getting a report.** You do get one for every journal that can be read, and every `--baseline` that can be used.
- **A journal that changes.** The check notices a change, and lets an unchanged journal pass. One that grows is read up to the size that it had when it was opened, and one that shrinks or is overwritten is an error that says so. A pause in a pipe isn't the end.
- **The rest of the wording.** Tests cover the headings, the reasons after INCOMPLETE and in the CSV, the lines for resets, time gaps and jumps, and the numbers in the findings and the summary. They also cover the two lines that print the baseline and the end of life, numbers and all, and the messages about `--baseline` and about a REPORT that can't be saved.
- **The options.** `--max-gap` is 120 and `--end-at` is 80 unless they're given, and each option takes just the values above.
- **The other exit codes.** A wrong command line exits with 2, and so does output or help that can't be written or saved. A closed pipe exits with 141.
- **Writing REPORT.** It ends up with exactly the report's bytes. It's the old file or the whole new one after a kill, a power cut, a failing or full disk, or a second run at the same time. A wrong command line leaves it alone, and links are followed.
- **Protecting journals.** The journal that was read is told from other files, through a link, a rename or a pipe. REPORT gets its second look, and a journal with the hidden file's name is left alone.
- **The checksum and the samples.** The checksum is zlib's, as bytes from an independent encoder show. The samples have the charge and the mishaps that they were made with.

The totals, the baseline and the end of life are also tested against simple models, and whole journals under random damage and the loss of whole records.

## Working on the code
A change has to pass `stet prove --thorough` and `stet test --thorough --scripts`.

| To change | Look in src/ at |
|-|-|
| The command line | main.stet |
| Reading a journal, and noticing that it changed | record.stet, journal.stet and source.stet |
| Totals, marks and findings | cycles.stet and inspection.stet, which are proved against rules.stet |
| The cell's life | life.stet, which is proved against life_rules.stet |
| A report's words and layout | report.stet and csv_report.stet |
| Printing and saving | delivery.stet, sink.stet and saving.stet |
| The samples | sample.stet |

A module's tests are beside it, and longer proofs are in src/proofs/. The tests in src/scenes/ run whole commands on a simulated machine, with a file for each subject. Their helpers are there too, in journals.tests, commands.tests and disturbing.tests. The scripts in test/ run the built program.
