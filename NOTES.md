# Notes

## Open questions
- Should the program be allowed to read any file, to word one message better? A REPORT that's a link to a folder that the link itself is in, as after `ln -s . here`, is refused with "access is denied" and a line about the program's limits, where the ticket asks for "it's a folder". Only `may read anything` in package.stet would let it see that, so for now the limit stays.

## Rules that must always hold
1. Inspecting a journal never changes it.
2. If the last record was only partly written, I get every record before it, and I'm told about the torn tail, unless too little of it was written to tell it from damage just before it.
3. Damage in the middle is reported as corruption. It's never passed off as the end of the journal, and a damaged record never counts toward a total.
4. No charge is calculated across a counter reset, a time gap or corruption.
5. A cycle that may have lost charge is marked incomplete, so I can't mistake it for a weakening cell. README.md gives the losses that a journal can't reveal.
6. A cycle's totals are its current integrated over time, and what went in never cancels what came out.
7. A cycle that has a time gap in it or beside it is always incomplete, every gap is listed, and such a journal is never called clean.
8. An INCOMPLETE or open cycle never gets a percentage or becomes the baseline, and its totals never affect the end of life.
9. `life`, in either form, never disagrees with `inspect` about totals, statuses or findings.
10. A saved report is exactly what the same command would have printed.
11. REPORT holds either what it held before or the whole new report, and never a part of one.
12. A journal that begins after cycle 1 is never clean, and its first cycle is INCOMPLETE.
13. A report never mixes a journal's old and new contents. README.md gives the changes that can't be noticed.
14. Saving a report never destroys the journal that's being read, or replaces a file that holds an intact record. README.md gives the one instant that can't be covered.

## Other rules
- A last record that fails its checksum is corruption, and not a torn tail, even if it's also too short.
- Unreadable bytes at the end that are longer than one record are corruption, even if they're all zeros, since each record reaches the disk before the next is written. A torn record that follows them is reported too, if it has its whole start marker. Otherwise it's counted with them.
- A torn record that the tester later appended to is corruption, since it's now in the middle.
- Two records with the same counter aren't a reset. No time passed between them.
- A cycle gives each of its reasons once, where it first came up.
- Cycles are listed in the journal's order. A number that comes back after another gets a new row.
- An empty file is a clean journal with no cycles.
- If reading fails partway, no totals are printed.
- A journal that's still growing is read up to the size that it had when it was opened. One that's found to be shorter than that, even after its last byte was read, "got shorter" and not "changed". It's called busy only if it really is, or if it was cut short and is back to its full size with the bytes read so far unchanged.
- A journal that's written over with the same bytes, or only where the read hasn't yet reached, gets its report.
- Voltage is covered by the checksum, but isn't reported.
- A printed report goes wherever the shell sends it, even onto the journal itself, as with `inspect FILE >> FILE`.
- When the journal arrives through a pipe, a REPORT with just the same bytes is taken to be it, even if both are empty. One with no intact record that was only partly piped in can't be recognized.
- A file with the name of the save's hidden file that the user may not read doesn't stop the save, since another user's killed run can leave one.
- A REPORT that can't be replaced in one step, such as a pipe, a terminal or a file in a read-only folder, can't be saved. /dev/null is accepted.
- A REPORT that's replaced keeps its permissions, and one that the user may not write is refused. If it's a symbolic link, the file that it leads to is saved, and the link stays.
- A link as REPORT fares as its target would, even /dev/null, and a message names it as it was typed. Some aren't followed: another user's in a folder such as /tmp, one to the file that a standard stream goes to, and a link to a link to such a stream. Those are "denied", or "no such file or folder" if nothing is there.
- With `--csv`, REPORT is saved before the rest goes to standard error. So if the save fails there's only its message, and if standard error fails the new REPORT stays.
- Charge that's too little to show in the table still counts as some, for a percentage and for the baseline.
- A percentage that's too long for its column is printed in full, and pushes the rest of its row along.
- With no cycles, `life` prints no table, as `inspect` doesn't, but still prints its two lines.
- A `--baseline` that can't be used exits with 2 even if the journal is corrupt. If it fails in several ways, the message gives the first of these: no row or several rows, not complete, no charge given out.
- With `--csv`, standard error holds part of the report, so a failure to write there is an error too.
- `sample` refuses to write to a terminal.
