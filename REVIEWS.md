# Reviews

## 2027-01-06, at 7ae3efa
I found no wrong total, status, finding or end of life. There are two bugs in `--output`, both in rare situations. Below, `j` is `cellj sample clean --cycles 3`.

### What I tried
- 10,000 random journals against an independent model, through `inspect`, `life` and `life --csv`, printed and saved, from files and pipes. They had ties, the largest and smallest field values, resets, gaps, jumps, tears, zeros, flipped bits and repeated content. Every report and exit code matched.
- A journal of 589 MB, one of 2,000,000 cycles, and 100 to 200 MB of zeros, start markers or bad checksums. Each took under a second.
- A journal that grows, shrinks, or is removed or renamed while it's read, a named pipe, and a report given as the journal.
- REPORT with odd and 255-byte names, through links, on another file system, locked, and the same file as a standard stream.
- REPORT with a trailing slash, with `..` after a linked folder, as /dev/fd/3, and as the journal that is redirected to standard input. Each was saved in the right place or refused, and the journal was left alone.
- Kills during a save, 200 runs at once on three REPORTs, a file size limit, and injected errors in reading, writing, syncing and renaming. REPORT was always the old file or the whole new one.
- Not tried: a real power cut, or a user without permission to write, since I ran as root.

### Bugs
**1. `--output` destroys the journal that's being read, if the journal's name changes during the run.**

    cellj sample clean --cycles 20000 > run1
    ln -s run1 current
    cellj inspect current --output run1 &
    sleep 0.15; ln -sfn j current; wait $!

- Right answer: exit with 2 and leave `run1` alone, as it does if the link stays put. NOTES.md's rule 1 is that inspecting a journal never changes it, and NOTES.md says that `--output` refuses the journal under any of its names.
- What it did: it exited with 0 and no message. The 588,882,560-byte journal that it had just read was replaced by its own 960,134-byte report.
- The same happens with no link: `cellj inspect live --output saved`, with `mv live saved` during the read.
- It takes both a mistaken REPORT and a rename during the read, so it's unlikely. But the journal is gone for good.

**2. A REPORT that's a link to /dev/null is refused, by a message that doesn't name it.**

    ln -s /dev/null discard
    cellj inspect j --output discard

- Right answer: exit with 0, as `--output /dev/null` does. NOTES.md says that /dev/null is accepted, and that a link's file is the one that's saved. If it's to be refused, the ticket asks for a message that names REPORT.
- What it did: it exited with 2 and `cellj: "/dev/null (it's a pipe or a device)": the path or the operation is invalid`. Nothing is lost.
- Other failures through a link are also hard to follow. A link to a folder or a pipe is reported only by its target's name. A link into a missing folder gives "access is denied" and advice to remove the link, where the same path without the link gives "no such file or folder".

### For the owner to decide
Each of these is as the ticket, README.md or NOTES.md has it, but could hurt.

1. **Should `--output` refuse to replace any journal?** In a folder with two journals, `cellj inspect --output *.ccj` replaced the first with the second's report, and exited with 0. Swapping the two names, as in `inspect REPORT --output JOURNAL`, destroys the journal too. So does `cat j | cellj inspect /dev/stdin --output j`. This goes with the open question in NOTES.md.
2. **Should an empty journal be clean?** It replaces yesterday's report with `Read 0 intact records. No damage or resets found.` and exits with 0. So does `cat missing | cellj inspect /dev/stdin --output REPORT`, which is much like the loss that the ticket set out to stop.
3. **Is 120 s the right default for a tester that logs every 10 s?** With 11 records taken from `j` at byte 71316, cycle 2 gave out 1978.75 mAh in place of 1992.5. It was still "complete", and the exit code was 0.
4. **Is it acceptable that a large loss can pass for the journal's end?** The first 84010 bytes of `j` and its last 8 gave a torn tail and "no corruption was found", though 2,055 records were lost. Cycle 2 was INCOMPLETE. You settled this rule earlier, so this only shows how far it reaches.
5. **Should a printed report be refused when it goes onto the journal?** `cellj inspect j >> j` appended the report, and the journal was corrupt from then on.
6. **Should exit code 2 always mean that the old REPORT is still there?** When the last sync failed, it exited with 2 and REPORT held the whole new report.
7. **Are reports ever saved on FAT or exFAT, such as a USB stick?** Stet's documentation of `io.save` says that a power cut there can lose both the old file and the new. I couldn't try that.

## 2027-01-06, a second review, at b4d3fde
I looked where the review above didn't, and found one more bug. The code hasn't changed since, so that review's bugs and questions still stand, and the numbers here go on from them.

### What I tried
- A journal that's overwritten in place while it's read, by `cp` and by `dd`.
- A last record torn at every byte, with every amount of zeros, and then appended to. Every flipped bit of a four-record journal. Cuts and damage around the edges of the reader's chunks. Each gave the right exit code and count of records.
- A restart into a new file, a counter that sticks, cycles numbered from 1 again, records written twice, converted line endings, and a journal inside a tar file.
- About 50 odd command lines, odd names for the journal, chains of links, and REPORT's link or folder changing during the run.
- Closed standard streams, few file descriptors, and slow or non-blocking pipes, sockets and terminals for the output. No output was lost without an error. A socket as /dev/stdin is refused with 2.
- Links, a folder and a pipe in the place of the save's hidden file, which did no harm. A journal that itself has that name, `.r.af63ef4c86020cd5.saving~` for `--output r`, is read and then removed. I don't count that, since no user would name one so.
- Every kind of sample at ten sizes, and 100,000 cycles through a pipe. A report of 21 million time gaps took 6 s and 0.5 GB of memory to print, and 8 s and 2.1 GB to save.
- Not tried: a sample of 10,000,000 cycles, and still neither a real power cut nor a user without permission to write.

### Bugs
**3. A journal that's overwritten while it's read gives a mix of the two journals, which can pass for clean.** Here `strace` only holds up one read, as a slow disk would.

    cellj sample corrupt > live
    cellj sample clean > other
    printf X | dd of=other conv=notrunc
    strace -o /dev/null -e inject=pread64:delay_enter=1s:when=2 cellj inspect live &
    sleep 0.5; cp other live; wait $!

- Right answer: exit with 2 and no report. `cp` empties the file before it fills it, and NOTES.md says that a journal that gets shorter before it has all been read is a read error. At the least it can't be clean, since both journals are corrupt, the old one at byte 129752 and the new one at byte 0 (rule 3).
- What it did: it exited with 0 and `Read 8,405 intact records. No damage or resets found.`, in ten runs of ten. With `--output`, that report replaced the old one.
- It can also condemn a healthy cell. I made two clean 10 MB journals of 500 cycles on the same schedule, of a 2,000 mAh cell and a 1,000 mAh one, neither of which fades. With `life` paused while the second was copied over the first, it exited with 0 and `End of life (80%): cycle 390.` Each alone gives `not reached by cycle 499.`
- It's rare. With no pause, I never saw `cp` cause it, and got "it got shorter" instead. An overwrite that keeps the size, as by `dd conv=notrunc`, needs no pause. It gave false ends of life with exit code 0, and at other times corruption that neither journal had.

### For the owner to decide
Each of these follows the tickets or NOTES.md, but could hurt.

8. **Can a restarted tester begin a new file?** If so, the cycle that it restarted in is called complete. `cellj sample restart | tail -c +129753 | cellj life /dev/stdin` reads only what came after the restart. Cycle 3 gave out 526.25 mAh in place of 1987.5, and was "complete" with a retention of 26.545% and exit code 0. The journal begins at cycle 3 and in the middle of a discharge, but its counter is zero, so nothing is marked.
9. **Should a counter that sticks be a break?** NOTES.md says that no time passes between records with the same counter, and sets no limit. I held the counter of `sample clean` at 20,000 s for its last 6,405 records, with the currents unchanged. Cycles 2 to 4 gave out 0 mAh and were "complete", the journal was clean, and life ended at cycle 2.
10. **Should a trickle of charge count toward the baseline?** With five resting cycles at -1 µA before the real ones, the baseline was 0.001 mAh. The cell then fell from 2,000 to 200 mAh, and its end of life was "not reached". `--baseline` is the way around that, if someone notices.
11. **Should the end of life say which row it means, when numbers repeat?** A tester restarted after 300 cycles and counted from 1 again, and the cell faded in the 304th. The restart was listed, but the last line was `End of life (80%): cycle 4. Last at or above it: cycle 3.`
