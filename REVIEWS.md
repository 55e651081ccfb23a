# Reviews

## 2027-01-06, at 7ae3efa
I found no wrong total, status, finding or end of life. There are two bugs in `--output`, both in rare situations. Below, `j` is `cellj sample clean --cycles 3`.

### What I tried
- 10,000 random journals against an independent model, through `inspect`, `life` and `life --csv`, printed and saved, from files and pipes. They had ties, the largest and smallest field values, resets, gaps, jumps, tears, zeros, flipped bits and repeated content. Every report and exit code matched.
- A journal of 589 MB, one of 2,000,000 cycles, and 100 to 200 MB of zeros, start markers or bad checksums. Each took under a second.
- A journal that grows, shrinks, or is removed or renamed while it's read, a named pipe, and a report given as the journal.
- REPORT with odd and 255-byte names, through links, on another file system, locked, and the same file as a standard stream.
- REPORT with a trailing slash, with `..` after a linked folder, as /dev/fd/3, and as the journal that is redirected to standard input. Each was saved in the right place or refused, and the journal was left alone.
- Kills during a save, 200 runs at once on three REPORTs, a file size limit, and injected errors in reading, writing, syncing and renaming. REPORT was always the old file or the whole new one.
- Not tried: a real power cut, or a user without permission to write, since I ran as root.

### Bugs
**1. `--output` destroys the journal that's being read, if the journal's name changes during the run.**

    cellj sample clean --cycles 20000 > run1
    ln -s run1 current
    cellj inspect current --output run1 &
    sleep 0.15; ln -sfn j current; wait $!

- Right answer: exit with 2 and leave `run1` alone, as it does if the link stays put. NOTES.md's rule 1 is that inspecting a journal never changes it, and NOTES.md says that `--output` refuses the journal under any of its names.
- What it did: it exited with 0 and no message. The 588,882,560-byte journal that it had just read was replaced by its own 960,134-byte report.
- The same happens with no link: `cellj inspect live --output saved`, with `mv live saved` during the read.
- It takes both a mistaken REPORT and a rename during the read, so it's unlikely. But the journal is gone for good.

**2. A REPORT that's a link to /dev/null is refused, by a message that doesn't name it.**

    ln -s /dev/null discard
    cellj inspect j --output discard

- Right answer: exit with 0, as `--output /dev/null` does. NOTES.md says that /dev/null is accepted, and that a link's file is the one that's saved. If it's to be refused, the ticket asks for a message that names REPORT.
- What it did: it exited with 2 and `cellj: "/dev/null (it's a pipe or a device)": the path or the operation is invalid`. Nothing is lost.
- Other failures through a link are also hard to follow. A link to a folder or a pipe is reported only by its target's name. A link into a missing folder gives "access is denied" and advice to remove the link, where the same path without the link gives "no such file or folder".

### For the owner to decide
Each of these is as the ticket, README.md or NOTES.md has it, but could hurt.

1. **Should `--output` refuse to replace any journal?** In a folder with two journals, `cellj inspect --output *.ccj` replaced the first with the second's report, and exited with 0. Swapping the two names, as in `inspect REPORT --output JOURNAL`, destroys the journal too. So does `cat j | cellj inspect /dev/stdin --output j`. This goes with the open question in NOTES.md.
2. **Should an empty journal be clean?** It replaces yesterday's report with `Read 0 intact records. No damage or resets found.` and exits with 0. So does `cat missing | cellj inspect /dev/stdin --output REPORT`, which is much like the loss that the ticket set out to stop.
3. **Is 120 s the right default for a tester that logs every 10 s?** With 11 records taken from `j` at byte 71316, cycle 2 gave out 1978.75 mAh in place of 1992.5. It was still "complete", and the exit code was 0.
4. **Is it acceptable that a large loss can pass for the journal's end?** The first 84010 bytes of `j` and its last 8 gave a torn tail and "no corruption was found", though 2,055 records were lost. Cycle 2 was INCOMPLETE. You settled this rule earlier, so this only shows how far it reaches.
5. **Should a printed report be refused when it goes onto the journal?** `cellj inspect j >> j` appended the report, and the journal was corrupt from then on.
6. **Should exit code 2 always mean that the old REPORT is still there?** When the last sync failed, it exited with 2 and REPORT held the whole new report.
7. **Are reports ever saved on FAT or exFAT, such as a USB stick?** Stet's documentation of `io.save` says that a power cut there can lose both the old file and the new. I couldn't try that.
