# Notes

## Open questions
- **Should a record say that it's the last of a run?** With the fields that the spec lists, a finished run looks just like a power cut between two records. So the last cycle is never called complete: at best it's "open".
- **Should records be numbered?** Without that, whole records that vanish from within a cycle leave no trace. Nor does a restart that leaves the counter no lower than it was. Charge is calculated across both.
- **Can the tester skip cycle numbers, or reuse them?** We assume that it counts up by one. Any other change is a break, like a counter reset.

## Rules that must always hold
1. Inspecting a journal never changes it.
2. If the last record was only partly written, I get every record before it, and I'm told about the torn tail.
3. Damage in the middle is reported as corruption. It's never passed off as the end of the journal, and a damaged record never counts toward a total.
4. No charge is calculated across a counter reset, or across corruption.
5. A cycle that may have lost charge is marked incomplete, so I can't mistake it for a weakening cell.
6. A cycle's totals are its current integrated over time, and what went in never cancels what came out.

## Other rules
- A last record that fails its checksum is corruption, and not a torn tail, even if it's also too short.
- Unreadable bytes at the end that are longer than one record are corruption, even if they're all zeros. A torn record that follows them is reported too, if it has its whole start marker. Otherwise it's counted with them.
- A torn record that the tester later appended to is corruption, since it's now in the middle.
- Two records with the same counter aren't a reset. No time passed between them.
- Cycles are listed in the journal's order. A number that comes back after another gets a new row.
- An empty file is a clean journal with no cycles.
- If reading fails partway, no totals are printed.
- A journal that's still growing is read up to the size that it had when it was opened. One that gets shorter before it has all been read is a read error.
- Voltage is covered by the checksum, but isn't reported.
- `sample` refuses to write to a terminal.
