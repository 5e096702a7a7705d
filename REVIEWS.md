# Reviews

## 2027-01-07, of cff4821
**No bug found.** The gaps below are mostly ones that README.md or NOTES.md names, but each could hurt the desk.

### What I tried
All of it was on the built program, with real files.
- Ends and folder dates at their edges, odd identifiers, names that aren't UTF-8, bad and odd endings, and links, pipes and a 5 GB file with an attachment's name.
- 120 watchers, each through 25 rounds of random writes, open files, moves, swaps and removals of files and folders, with temporary names and attachments. They gave no replacements or cancellations. After every round the list matched a new `--once`.
- Charts that come and go without pause, 30,000 folders moved in at once, a notice that lapses while it's watched, output that's left unread for a minute or sent into the tree, and Ctrl-C during a reading.
- A book that's linked, repointed, moved or inside the tree. Of 600 runs of `--chased`, 20 at a time and by two paths, a third were sent a kill, and no confirmed chase was lost.
- A chain and a circle of a million notices, and 500 notices sent six times a day for a year. None took over about 5 s.

I didn't try several users, denied files, a full disk or running out of watches.

### For the owner to decide
The worst come first. In each, `2026-03-01/a.txt` gives A1 with an end that has passed.

1. **An attachment that holds a copy of a bulletin is obeyed.** Let a.txt begin with a `Sender:` line, and let `2026-03-02/a.txt` extend A1 to 2099. Nothing is overdue. Then `2026-03-03/history.tar` lands, a tar of the first file. With `--attachment .tar`, A1 is listed as lapsed, `last mentioned in 2026-03-03/history.tar`, with no problem and exit code 0. An uncompressed zip does the same. The ticket says to skip such a file, and the open question in NOTES.md doesn't count this among the costs of reading it. Should labels in an attachment be shown as a problem, and not obeyed?
2. **A cancellation can be missed with no warning.** In each of these, the desk is told to chase A1.
   - `2026-03-02/h` cancels A1, and is overwritten by the sender's next bulletin 0.3 s later.
   - The cancellation is `c.txt`, in UTF-16, and the option is `--attachment .txt`.
   - The cancellation's file is removed, and a new run is started. So too if A1 was sent again on 03-03, after a cancellation on 03-02, and only 03-01 is archived, though an unmatched line then gives a hint.
3. **A damaged label is free text, with no warning.** README.md warns only of a cut in the free text.
   - A2's file is cut short in a label, so that it ends with `Replac`. A2 counts, A1 stays overdue, and the exit code is 0. So too if `Replaces` has a no-break space before its colon.
   - Two bulletins are joined with no line break, as `Notice: C1`, `Cancels: A1`, `Reopened.Notice: B1` and `Ends:` with a past time. B1 is lost, and the desk is told to chase C1.
   - A notice whose lines end in a bare CR is lost if it follows free text in a file that's otherwise good.
4. **A corrected identifier stays on the watcher's list, and can't be chased.** The file says A11 by a slip, and is rewritten to say A1. The watcher lists both, each `last mentioned in` that file, until it's restarted or A11 is cancelled. `--chased A1 --chased A11` says `not overdue: A11`, and records neither.
5. **A notice is flagged while its cancellation is still open for writing,** even if all of it is there. The file is shown as a problem, and the flag goes at its close.
6. **A chart with a line such as `Notice: not for navigation` still shows,** as in an SVG, and `--once` exits with 1. That's the open question in NOTES.md, and goes against the ticket's "never shows".
7. **Attachments are read by every new run.** With 365 charts of 150 MB, `--once` takes under 0.1 s without `--attachment` and 27 s with it, and those were sparse files, which cost the disk nothing. Charts of 20 MB take 5 s either way, from the cache.
8. **Recording a chase splits a book that has a hard link.** The other name keeps the old contents, so whoever uses it doesn't see the chase. README.md doesn't say that only a symbolic link will do.

### Seen, but only on input that a desk is unlikely to have
- A cancellation that lands at a path of over about 4,096 bytes isn't read within a second, but within a minute.
- 40,000 cancellations of one notice, all dated before it, take 7 s, and 10,000 take 0.1 s.
- Of 197,000 non-blocking opens of a watched bulletin for writing, one was refused with EAGAIN.

### What's called proved
In a scratch copy I made these seven slips together, and `stet prove` still passed with all 112 claims. I didn't run the tests on them. README.md now calls these jobs only tested.
- Reading a file drops every notice's end, replacement and cancellation.
- The list is printed with only its first five entries.
- Every group's heading has no sender, and has "chase" and "waiting" the wrong way round.
- Only the first problem reaches the list.
- The files that are taken for attachments are those without the ending.
- The wait is in minutes.
- Recording a chase throws away the rest of the book.
