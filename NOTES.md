# Notes

## Rules that must always hold
The limits in README.md say where the program is known to fall short of these.

1. I'm never told to chase a notice until the clock is strictly past its estimated end.
2. I'm never told to chase a notice that a later file replaces or cancels.
3. A closed notice stays closed while the program runs, whatever arrives afterwards, and whatever is sent again, moved, deleted or rewritten.
4. Every notice that has lapsed with nothing to take its place is on my list, with when it lapsed and the file that last mentioned it.
5. Every replacement link points at a notice that the program has read.
6. The order in which the files arrive doesn't change what is overdue. A file's modification time counts as part of the file, though a sender who doesn't preserve it stamps the file as it arrives.
7. A bulletin that can't be read is shown to me, and doesn't stop the others from being read, though one under a write lease delays them.
8. Once the tree has been read, each notice in it that isn't closed has the end and the file that a new run would give it. So a file that has gone never hides an overdue notice that the tree still gives, whatever takes its place. Rule 3 comes first.
9. Whatever the book says, each overdue notice is listed exactly once, and it's waiting only if it was chased since its present end, within the wait.
10. A chase that the program confirmed is never lost, even when several of us record at once, or a run is killed.
11. A chart or a checksum with an `--attachment` ending never shows on my list or in the log, whether it was there at the start or lands later. Where it can't be told from a bulletin, rules 2, 4 and 7 come first, so the option never hides a file with a labeled line.
12. With `--book`, I'm warned whenever files in the tree give one identifier under two senders.
13. Neither files that keep moving nor a subfolder that was once denied holds up my list.

## Other rules
These are the ones that neither SPEC.md nor README.md gives.

### Bulletins
- Identifiers are compared exactly, so `a1` isn't `A1`, and none is used again for another notice.
- A label still starts its line if it follows a byte order mark, or a control character such as a page break.
- A notice with a mistake is left out whole, along with its replacement or cancellation, and the rest of its file is read. A `Notice:` line with a stray space still starts its notice, so the one before is unharmed.
- A file's first 100 mistakes are shown, and then how many it has.
- A `Sender:` line neither starts nor ends a notice, and isn't one of those 100.
- If dated folders are nested, the one nearest the file counts. A date in the future is taken as it stands.
- A file with no notices, one outside any dated folder, one of over 100 MB, a symbolic link, a pipe and a device are each shown as a problem, and give no notices.

### Replacements and cancellations
- A cancellation that gives an end of its own can become overdue like any other notice.
- Cancelling a replacement doesn't bring back what it replaced.
- Notices that only replace one another, in a circle, aren't flagged, but are shown as a problem.
- An unmatched line is shown once for each file, for as long as that file says it. The lines are sorted by path and then by the rest of the line. The replacement or the cancellation takes effect if its notice arrives later.

### Which file counts
- If one file gives a notice twice, is rewritten, or has its time changed, what was read last counts, even with an earlier time.
- Each name of a hard-linked file counts as a file, and all are read again when it's rewritten.
- A file has gone once it's moved, renamed or deleted, or something else takes its name, its inode number or the name of a folder above it, even something that can't be read yet. A file that's rewritten without a notice, or with a mistake in it, has gone for that notice. If every file that gave a notice has gone, the latest of them counts, with the path, the time and the sender that it had then.
- A file that's open for writing, denied, too large, or in a folder that can't be listed hasn't gone. If it's moved while it's denied, or is known to be open, it counts under its old path until it's read, so long as its new folder can be listed.
- Files are told apart by when they were made. If one is denied, or its disk doesn't record that, it's the same file only if it has its old size and modification time, or the watch saw how it got where it is. So one that's changed and also moved into a brand-new folder can count as gone until it's read.

### Watching
- A file that's open for writing is shown as a problem, and read once it's closed. Another user's is read at its close, after a minute with no writes, or at once if no write was seen under its present path, even if it's half written.
- A file or a subfolder that couldn't be read is tried again every second, and a subfolder that couldn't be watched is watched within a second of being allowed. One that's moved or removed just as it's about to be read is a problem until then.
- The whole tree is looked over for files that haven't been read as they stand before the first list, before any flag is raised, before a waiting notice is to be chased again, and before a file that has gone or been rewritten changes the list. If that too finds a file gone or rewritten, and the list changes, it's looked over once more, and what has gone by then counts until the next round. So in a very large tree those changes come later, by at most two looks.
- A file that the watch saw moved counts under its old path until it's found. So a move between dated folders raises no flag in passing, but for the cases that README.md gives.
- A look over the tree that fails is logged, except by `--chased`, and the program goes on with what it has. It ends if the top folder can't be opened for a reading.
- A new run logs the flags and the closings again for all that's in the tree.

### Attachments
- An attachment is never a problem, even if it's open for writing, too large, or gone just as it's about to be read. It's judged by what has been written so far, up to its first 100 MB, and even a mistaken label makes it a bulletin.
- A bulletin that's being overwritten by an attachment is still a bulletin until that's been read.

### Chases
- A chase counts if it's strictly after the notice's present end, and not after the clock. A notice is waiting until the clock is strictly more than the wait past its last chase that counts. Two chases are equal if they have the same identifier and instant, however that's written.
- Senders' names are compared byte for byte, so two that aren't UTF-8 can look alike and still have a group each.
- A line of the book has exactly one space before its identifier, and none at either end. It may end in CR LF, and the book may begin with a byte order mark. A line of nothing but spaces is blank, even if it's the last and has no line break. Every bad line is shown.
- A book that's there but can't be read is a problem, and gives no chases, even if it was read before. Nor can a folder, a pipe or a device be read as one.
- A book that's kept inside the tree works, but is also read as a bulletin, and shown as a problem, whatever its ending.
- `--chased` keeps the clock's fraction of a second, and adds its lines at the end without changing the others. It doesn't create the book's folder, and ignores `--once` and `--wait`. If another run holds the book for a whole minute, it can't be written.
