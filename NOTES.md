# Notes

## Rules that must always hold
1. Inspecting a journal never changes it. Saving a report never destroys that journal, or replaces any file that holds an intact record. README.md gives the one instant that can't be covered.
2. If the last record was only partly written, I get every record before it, and I'm told about the torn tail, unless too little of it was written to tell it from damage just before it.
3. Damage in the middle is reported as corruption. It's never passed off as the end of the journal, and a damaged record never counts toward a total.
4. A cycle's totals are its current integrated over time, and what went in never cancels what came out. No charge is calculated across a counter reset, a time gap, a jump in the cycle number or corruption.
5. A cycle that may have lost charge is marked INCOMPLETE, so I can't mistake it for a weakening cell. That includes one with a time gap in it or beside it, and the first cycle of a journal that begins after cycle 1. Every cause is listed, and such a journal is never called clean. README.md gives the losses that a journal can't reveal.
6. An INCOMPLETE or open cycle never gets a percentage or becomes the baseline, and its totals never affect the end of life.
7. `life`, in either form, never disagrees with `inspect` about totals, statuses or findings.
8. REPORT holds either what it held before or the whole new report, which is exactly what the same command would have printed.
9. A report never mixes a journal's old and new contents. README.md gives the changes that can't be noticed.

## Other rules
### Reading a journal
- Unreadable bytes at the end that are longer than one record are corruption even if they're all zeros, since each record reaches the disk before the next is written.
- A journal that's found to be shorter than when it was opened, even after its last byte was read, "got shorter" and not "changed". It's called busy only if it really is, or if it was cut short and is back to its full size with the bytes read so far unchanged.
- A journal that's written over with the same bytes, or only where the read hasn't yet reached, gets its report.

### The report
- A cycle gives each of its reasons once, where it first came up.
- Voltage isn't reported.
- Charge that's too little to show in the table still counts as some, for a percentage and for the baseline.
- A percentage that's too long for its column is printed in full, and pushes the rest of its row along.
- With no cycles, neither `inspect` nor `life` prints a table, but `life` still prints its two lines.
- A `--baseline` that can't be used exits with 2 even if the journal is corrupt. If it fails in several ways, the message gives the first of these: no row or several rows, not complete, no charge given out.
- With `--csv`, standard error holds part of the report, so a failure to write there is an error too.

### Saving
- A REPORT that can't be replaced in one step, such as a pipe or a terminal, can't be saved. /dev/null is accepted.
- A REPORT that's replaced keeps its permissions, and one that the user may not write is refused.
- If REPORT is a symbolic link, the file that it leads to is saved, and the link stays. It fares as its target would, even /dev/null, and a message names it as it was typed.
- Some links aren't followed: another user's in a folder such as /tmp, one to the file that a standard stream goes to, and a link to a link to such a stream. Those are "denied", or "no such file or folder" if nothing is there.
- A link to a folder that the link itself is in, as after `ln -s . here`, is refused with "access is denied" and a line about the program's limits. Saying "it's a folder" would need wider limits in package.stet, and the owner chose to keep them.
- An empty REPORT is taken to be the journal if an empty journal arrives through a pipe.
- A file with the name of the save's hidden file that the user may not read doesn't stop the save, since another user's killed run can leave one.
- With `--csv`, REPORT is saved before the rest goes to standard error. So if the save fails there's only its message, and if standard error fails the new REPORT stays.

### Samples
- `sample` refuses to write to a terminal.
