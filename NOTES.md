# Notes

## Rules that must always hold
1. I'm never told to chase a notice until the clock is strictly past its estimated end.
2. I'm never told to chase a notice that a later file replaces or cancels.
3. A cancelled notice stays closed, whatever arrives afterwards.
4. Every notice that has lapsed with nothing to take its place is on my list, with when it lapsed and the file that last mentioned it.
5. Every replacement link points at a notice that the program has read.
6. The order in which the files arrive doesn't change what is overdue.
7. A bulletin that can't be read is shown to me, and doesn't stop the others from being read, though one under a write lease delays them.
8. Once the tree has been read, each notice in it that isn't closed has the end and the file that a new run would give it.
9. While the program runs, nothing that's moved, deleted or rewritten reopens a closed notice.
10. Whatever the book says, each overdue notice is listed exactly once, and it's waiting only if it was chased since its present end, within the wait.
11. A chase that the program confirmed is never lost, even when several of us record at once, or a run is killed.
12. A chart or a checksum with an `--attachment` ending never shows on my list or in the log, whether it was there at the start or lands later. Where it can't be told from a bulletin, rules 2, 4 and 7 come first, so the option never hides a file with a labeled line.
13. A file with any other ending is treated just as it is without the option.
14. With `--book`, I'm warned whenever files in the tree give one identifier under two senders.
15. A file that has gone never hides an overdue notice that the tree still gives, whatever takes its place. Rules 3 and 9 come first, so what it replaced or cancelled stays closed.
16. Neither files that keep moving nor a subfolder that was once denied holds up my list.

## Other rules
- The later file is the one in the later dated folder, whenever it arrived. Nothing reliably orders several senders' files within a day, so a replacement or a cancellation also counts against a notice of the same day. Rule 6 takes the modification time to be part of the file, though a sender who doesn't preserve it stamps the file as it arrives.
- One identifier is one notice, whoever sends it, and none is used again.
- A file of over 100 MB, which is room for a million notices, is shown as a problem and isn't read.
- A `Notice:` that's joined on to free text, with no line break, is free text. The labels after it go to the notice before.
- A notice takes its end and its file from the latest file that gives it now: by the folder's date, then the file's modification time, then its path. A later end lowers its flag, and deleting that extension raises it again. Each name of a hard-linked file counts as a file, and all are read again when it's rewritten. If one file gives a notice twice, is rewritten, or has its time changed, what was read last counts, even with an earlier time.
- A file that was moved, renamed, deleted or rewritten without the notice counts only when no file in the tree gives it. Then the latest such file counts, under the path and the time that it had when it gave the notice. So a renamed file ranks by its new path, but its old one can count again once every file with the notice has gone.
- A file that can't be read just now counts as last read: one that's open for writing, denied, too large, or in a folder that can't be listed. If it's moved while it's denied, or is known to be open, it counts under its old path until it's read, so long as its new folder can be listed. A notice that now has a mistake is one that its file no longer gives.
- A file has gone once another takes its name or its inode number, even one that can't be read yet, and so has what was in a folder whose name is taken. Files are told apart by when they were made. If one is denied, or its disk doesn't record that, it's the same file only if it has its old size and modification time, or the watch saw how it got where it is. So one that's changed and also moved into a brand-new folder can count as gone until it's read.
- Neither sending a notice again, nor changing or removing a file, undoes a replacement or a cancellation, and cancelling a replacement doesn't bring back what it replaced.
- A replacement or a cancellation that's dated before the notice's first day doesn't close it.
- One is unmatched if no file read, of its day or before, gives the notice that it names. It waits for such a file, and meanwhile is shown at the very end of the list, for as long as its own file says it. Once its folder's date is more than 7 days before the clock's date in UTC, it's shown only while the notice that it names is overdue.
- Unmatched lines are shown once for each file, sorted by path and then by the rest of the line. They aren't problems, aren't logged and don't change the exit code.
- A cancellation that gives an end of its own can become overdue like any other notice.
- Notices that only replace one another, in a circle, aren't flagged, but are shown as a problem.
- A label still starts its line if it follows a byte order mark, or a control character such as a page break. A line that would be labeled, but for spaces or tabs before its label or its colon, is a mistake. Such a `Notice:` line still starts its notice, so the one before is unharmed.
- Identifiers are compared exactly, so `a1` isn't `A1`.
- A notice with a mistake is left out whole, along with its replacement or cancellation. The rest of its file is read. A file's first 100 mistakes are shown, and then how many it has.
- If dated folders are nested, the one nearest the file counts. A date in the future is taken as it stands.
- A file with no notices, one outside any dated folder, a symbolic link, a pipe and a device are each shown as a problem, unless it's an attachment.
- An attachment is a plain file with an `--attachment` ending and no `Notice:`, `Ends:`, `Replaces:` or `Cancels:` line, even a mistaken one. It's never a problem, even if it's open for writing, too large, or gone just as it's about to be read. It's judged by what has been written so far, up to its first 100 MB. A bulletin that's being overwritten by one is still a bulletin until that's been read.
- A file that's open for writing is shown as a problem, and read once it's closed. Linux won't say whether another user's file is open, so that is read at its close, after a minute with no writes, or at once if no write was seen under its present path, even if it's half written.
- A file or a subfolder that couldn't be read is tried again every second, and a folder that couldn't be watched is watched within a second of being allowed. One that's moved or removed just as it's about to be read is a problem until then.
- Before the first list, before any flag is raised, before a waiting notice is to be chased again, before a file that has gone or been rewritten changes the list, and once a minute, the whole tree is looked over for files that haven't been read as they stand. If that too finds a file gone or rewritten, and the list changes, it's looked over once more, and what has gone by then counts until the next round. A file that the watch saw moved counts under its old path until it's found. So a move between dated folders raises no flag in passing, but for the cases that README.md gives, and in a very large tree those changes come later, by at most two looks. A look that fails is logged, and the watcher goes on with what it has, but it ends if the top folder can't be opened for a reading.
- A new run logs the flags and the closings again for all that's in the tree.
- A chase counts if it's strictly after the notice's present end, and not after the clock. A notice is waiting until the clock is strictly more than the wait past its last chase that counts. Two chases are equal if they have the same identifier and instant, however that's written.
- A line of the book has exactly one space before its identifier, and none at either end. It may end in CR LF, and the book may begin with a byte order mark. A line of nothing but spaces is blank, even if it's the last and has no line break. Every bad line is shown.
- A book that's there but can't be read is a problem, and gives no chases, even if it was read before. Nor can a folder, a pipe or a device be read as one. A symbolic link to the book is followed.
- A book that's kept inside the tree still works, but is also read as a bulletin, and shown as a problem, whatever its ending.
- `--chased` keeps the clock's fraction of a second, and adds its lines at the end without changing the others. It doesn't create the book's folder. If another run holds the book for a whole minute, it can't be written. `--once` and `--wait` make no difference to it.
- A notice keeps the sender that was given with it, even once that file has gone or been rewritten without it. Senders' names are compared byte for byte, so two that aren't UTF-8 can look alike and still have a group each.
- A `Sender:` line neither starts nor ends a notice, and isn't one of the 100 mistakes that are shown for a file.
