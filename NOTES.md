# Notes

## Open questions
SPEC.md leaves these open. Each has the answer that the program gives today.

1. **What does a bulletin look like?** No sample was given, so the format in README.md is our own.
2. **Which file is "later"?** The one in the later dated folder, whenever it arrived. Nothing reliably orders several senders' files within a day, so a replacement or a cancellation also counts against a notice of the same day. If two files of one day give a notice different ends, the modification time decides. So rule 6 takes that time to be part of the file, though a sender who doesn't preserve it stamps the file as it arrives.
3. **Does "for good" have to outlast the cancellation's file?** Nothing is saved: the tree is the record. Deleting a file, or taking a notice out of one, takes nothing back while the program runs, but a new run knows only what is then in the tree. So archive the oldest folders first. Even then, a notice that was sent again after its cancellation reopens in a new run, once its first file has been archived.
4. **Can two senders use the same identifier?** We assume not, and that none is used again. One identifier is one notice.
5. **How large can a bulletin be?** We allow 100 MB, which is room for a million notices. A larger file is shown as a problem and isn't read, so that it can't use up the memory and stop the rest.
6. **Should moving a misfiled bulletin correct its date?** It counts under both dates until a restart, since nothing is taken back. So one that was filed under 2072 keeps its end, even after it's moved to 2027 and a later file extends the notice. The alternative is to drop the end from any file that has gone, but then deleting an extension would raise the flag again.
7. **Does a file stay for at least a second?** We assume so. If a sender overwrites or removes it sooner, it may never be read, and nothing says so. A cancellation can be lost that way, if each bulletin has the same name.
8. **Should a cancellation or a replacement of an unknown notice be shown?** It isn't, since that notice may be on its way, or archived. So after a slip such as `Cancels: A1.` or `Cancels: A1,A2`, the desk is told to chase A1 with no hint of why.
9. **Should a bulletin have a last line that marks its end?** It has none, so one that's cut short outside a labeled line looks complete. And if a `Notice:` line is indented, or is joined on to free text with no line break, the labels after it go to the notice before. That's shown as a problem only if that notice then has two ends, or two notes.

## Rules that must always hold
1. I'm never told to chase a notice until the clock is strictly past its estimated end.
2. I'm never told to chase a notice that a later file replaces or cancels.
3. A cancelled notice stays closed, whatever arrives afterwards.
4. Every notice that has lapsed with nothing to take its place is on my list, with when it lapsed and the file that last mentioned it.
5. Every replacement link points at a notice that the program has read.
6. The order in which the files arrive doesn't change what is overdue.
7. A bulletin that can't be read is shown to me, and doesn't stop the others from being read.

## Other rules
- A notice that's sent again takes its end from the latest file: by the folder's date, then the file's modification time, then its path. A later end lowers its flag. Each name of a hard-linked file counts as a file, and all are read again when it's rewritten. If one file gives a notice twice, is rewritten, or has its time changed, what was read last counts, even with an earlier time.
- A file that's renamed within its date is listed under its new name, and keeps its place in that order. It's recognized by its modification time and the notice's end, once its old name is gone.
- Sending a notice again doesn't undo a replacement or a cancellation, and cancelling a replacement doesn't bring back what it replaced.
- A replacement or a cancellation that's dated before the notice's first day doesn't close it.
- One that names a notice that hasn't been read waits for it, and isn't shown meanwhile.
- A cancellation that gives an end of its own can become overdue like any other notice.
- Notices that only replace one another, in a circle, aren't flagged, but are shown as a problem.
- A label still starts its line if it follows a byte order mark, or a control character such as a page break. A space or a tab makes the line free text.
- Identifiers are compared exactly, so `a1` isn't `A1`.
- A notice with a mistake is left out whole, along with its replacement or cancellation. The rest of its file is read. A file's first 100 mistakes are shown, and then how many it has.
- If dated folders are nested, the one nearest the file counts. A date in the future is taken as it stands.
- A file with no notices, one outside any dated folder, a symbolic link, a pipe and a device are each shown as a problem.
- A file that's open for writing is shown as a problem, and read once it's closed. Linux won't say whether another user's file is open, so that is read at its close, after a minute with no writes, or at once if no write was seen.
- A file or a folder that couldn't be read is tried again every second. One that's moved or removed just as it's about to be read is a problem until then.
- Before the first list, before any flag is raised, and once a minute, the whole tree is looked over for files that haven't been read as they stand. So in a very large tree a flag comes later. If the top folder can't be listed then, that's logged, and the watcher goes on with what it has.
- A new run logs the flags and the closings again for all that's in the tree.
