# Estimated End Watcher
This is a Linux program for a duty desk that receives notices of closures, outages and restrictions. Senders drop them as files, called bulletins, into dated folders, and each notice has an estimated end. The program watches those folders and lists the notices that are overdue: their end has passed, and nothing has replaced or cancelled them. The desk can then chase the sender, and record the chase in a book so that nobody repeats it too soon.

## An example
From the top of this project, build the program and move to an empty folder.

```sh
stet build -o tmp/end-watcher
PATH="$PWD/tmp:$PATH"
cd "$(mktemp -d)"
```

Two senders each give a notice on March 1. The next day, the harbor replaces its own.

```sh
mkdir -p bulletins/2026-03-01 bulletins/2026-03-02
printf 'Sender: Harbor Office\nNotice: A1\nEnds: 2026-03-02T12:00:00Z\n' > bulletins/2026-03-01/harbor.txt
printf 'Sender: Rail Control\nNotice: R1\nEnds: 2026-03-04T06:00:00Z\n' > bulletins/2026-03-01/rail.txt
printf 'Sender: Harbor Office\nNotice: A2\nEnds: 2026-03-03T12:00:00Z\nReplaces: A1\n' > bulletins/2026-03-02/harbor.txt
```

Ask what's overdue on the morning of March 5. Here `--at` sets the clock, so that you get just this output, and the program's log is sent to a file.

```sh
end-watcher --once --at 2026-03-05T08:00:00Z bulletins 2>> log
```

```text
2 overdue at 2026-03-05T08:00:00.000Z
  A2  lapsed 2026-03-03T12:00:00Z  last mentioned in 2026-03-02/harbor.txt  replaces A1
  R1  lapsed 2026-03-04T06:00:00Z  last mentioned in 2026-03-01/rail.txt
```

You ring the harbor about A2 at nine, and record that in a new book.

```sh
end-watcher --book book.txt --chased A2 --at 2026-03-05T09:00:00Z bulletins
```

```text
chased A2
```

With the book, the list at noon shows whom you still have to chase, and whom you're waiting for.

```sh
end-watcher --once --book book.txt --at 2026-03-05T12:00:00Z bulletins 2>> log
```

```text
2 overdue at 2026-03-05T12:00:00.000Z, 1 to chase
  chase Rail Control:
    R1  lapsed 2026-03-04T06:00:00Z  last mentioned in 2026-03-01/rail.txt
  waiting for Harbor Office:
    A2  lapsed 2026-03-03T12:00:00Z  last mentioned in 2026-03-02/harbor.txt  replaces A1  chases 1, last 2026-03-05T09:00:00Z
```

## Watching
At the desk, leave out `--once` and `--at`.

    end-watcher --book book.txt bulletins

The program then prints the list, and prints it again whenever it changes, usually within about a second. Ctrl-C stops it. It writes no file, except when it records a chase.

- The overdue notices come first, starting with the one that lapsed longest ago. A notice is said to be *flagged* while it's overdue, and *closed* once it has been replaced or cancelled.
- Whatever can't be read comes below them, on a line that begins with `problem:`.
- Last comes each replacement or cancellation that names a notice which no file of its day or before gives, as after a slip in an identifier. Such a line reads `unmatched: 2026-03-02/harbor.txt: C1 cancels a1`. It isn't a problem, isn't logged and doesn't change the exit code. Once its folder's date is more than 7 days past, in UTC, it's shown only while the notice that it names is overdue.

The log goes to standard error. It has a line for each flag that's raised or lowered, each notice that's closed and each thing that can't be read.

With `--once`, the program prints the list and exits, with 0 or, if the list has problems, with 1. You can then add `--at TIME`, written as for `Ends:`, to set the clock. Every file still counts, whatever its date. Exit code 2 means that the command line is wrong, or that the program couldn't carry on, as when the folder is missing or is taken away.

Run it on the machine that holds the tree, since Linux doesn't report what other machines write to a network share. Nor does it report a write through a hard link that's outside the tree, or that's renamed or removed in the same second. The watcher finds such changes by looking the tree over once a minute, unless they leave a file's size and modification time as they were.

## Bulletins
A bulletin is a text file of up to 100 MB, anywhere below a folder that's named for its date, as YYYY-MM-DD. It has one or more notices.

    Notice: A2
    Ends: 2026-03-03T13:00:00+01:00
    Replaces: A1
    The north lock stays closed for another day.

    Notice: A3
    Cancels: A2

- `Notice:` starts a notice, and gives its identifier, which is one word.
- `Ends:` is its estimated end, in RFC 3339, with seconds and a time zone. Only a cancellation may leave it out.
- `Replaces:` or `Cancels:` names one earlier notice. Files go by their folders' dates, whenever they arrive. Nothing reliably orders several senders' files within a day, so it closes a notice that was first given on the same day or before.
- These labels start their lines, in upper or lower case, and those lines have to end with a line break. A space or a tab before a label or its colon is a mistake. All other lines are free text.

Files and folders are ignored if their names begin with a dot, or end in `~`, `.tmp`, `.part` or `.filepart`. NOTES.md has the finer rules.

## Attachments
A chart or a checksum that's dropped beside a bulletin is a problem, since it has no notices. To keep such files off the list, give each ending that you expect with `--attachment`:

    end-watcher --attachment .pdf --attachment .sha256 bulletins

Those files then aren't listed or logged, anywhere in the tree, and don't change the exit code or have the list printed again. The option works when watching, with `--once` and with `--book`, and `--chased` accepts it. It never applies to the book, or to a file with any other ending.

An ending is a dot and at least one more character, with no slash, such as `.tar.gz`. It's plain text, and is compared with the end of a file's name, never a folder's. A to Z match in either case, so `.pdf` covers `LOCK.PDF`, but not `lock.pdf.txt`.

A name alone doesn't hide a file, or a notice could be lost. One that has a `Notice:`, `Ends:`, `Replaces:` or `Cancels:` line is a bulletin, whatever its ending, so its notices count and its mistakes are shown. A symbolic link, a pipe and a file that can't be read are still problems too.

## Chasing
`--book FILE` names the desk's record of chases. Keep it outside the tree. To record that you've chased some notices, name each with a `--chased` of its own, as in the example. That adds a chase at the clock's time, or at the one that `--at` gives, and prints a line for each. It creates the book if need be. If any of the notices isn't overdue, or the book has a problem or can't be written, it records nothing, says why and exits with 2. Several people can record at once. Each has to be able to write to the book and to its folder, and [Limits](#limits) says where that isn't enough.

With `--book`, the list is grouped by sender, whether it's watching or `--once`. The groups to chase come first, and then the waiting ones. Notices with no sender are listed under `(no sender)`.

A notice waits for 24 hours after its last chase, or for `--wait HOURS`, from 1 to 1000. Only chases since its present end count, so one that's extended and lapses again starts afresh, and a replacement inherits nothing.

A bulletin names the sender of all its notices with a line such as `Sender: Harbor Office`, anywhere in it. Names are compared exactly. If such a line is empty, has a stray space, lacks its line break or differs from an earlier one, that's a problem, and the file's notices have no sender. Without `--book`, it's free text.

One identifier is one notice, whoever sends it, so one sender's notice can take the place of another's. With `--book`, each identifier that files now in the tree give under different senders is a problem, even if it's closed. The line names each sender, in byte order, with their latest file that gives it.

      problem: 17 is given by more than one sender: Harbor in 2026-03-01/h.txt, Power in 2026-03-02/p.txt

These lines come in order of identifier, after the line for any notices that only replace one another in a circle, and before the book's problems. They make `--once` exit with 1, but aren't logged and don't stop `--chased`.

You may correct the book by hand. Each line has a time, written as for `Ends:`, a space, an identifier and a line break. They may come in any order. Blank lines are skipped, and any other line is a problem.

    2026-03-05T09:00:00Z A1

## Corrections
A later file can extend a notice by giving it again with a later end, which lowers its flag. Deleting that extension raises the flag again.

A notice takes its end and its file from the latest file that gives it now, by the folder's date, then the modification time, then the path. So to correct an end, move, rewrite or delete the file that's wrong. Such a file still counts if no other gives the notice.

A file that can't be read just now counts as it was last read, unless it's a new one under the old name, or is another user's and is moved while it's being rewritten.

A replacement or a cancellation is never taken back while the program runs.

## Limits
**A notice can be flagged when it shouldn't be.**
- Another user's file can raise a false flag if it's moved while it's being rewritten, or if a new run finds it half written. Linux won't say whether such a file is open.
- An extension that's deleted and uploaded again raises the flag until the upload is closed. A cancellation doesn't count until its file is closed either.
- A file that's moved twice in quick succession can raise a false flag if no watch can follow it, as with `--once` or into a brand-new folder.
- Touching a file can undo an extension of the same day, since the file with the later modification time counts.
- An identifier that's corrected in place stays listed, beside the right one, until the watcher is restarted.
- Archiving can reopen a notice. Nothing is saved, so a new run knows only what's in the tree. Archive the oldest folders first. Even then, a notice that was sent again after its cancellation reopens in a new run, once its first file has gone.

**Something can be missed or misread, with no warning.**
- A file that stays for under a second may be missed. A cancellation can be lost that way, if each bulletin overwrites the last.
- A label is free text if it's cut short, is joined on to free text or has a no-break space. If it was a `Notice:`, the labels after it go to the notice before. A bulletin that's cut short in its free text looks complete too.
- One sender can still hide another's notice. There's no warning without `--book`, if either file has no sender or has left the tree, or if the notice is replaced or cancelled, and not given again.
- A bulletin with an `--attachment` ending is skipped if none of its labels can be made out, as when it's empty, is in UTF-16 or is really a PDF. So don't give an ending that your bulletins use.
- A tar that holds a bulletin is obeyed, even with `--attachment .tar`.

**The book needs some care.**
- A book in a folder that doesn't exist reads as empty, so after a slip in its path every notice is to chase.
- Recording can be refused in a sticky folder, or where an access list shares a book of another group.
- Recording replaces the book's file, so it leaves a hard link to the book behind, with the old contents. Use a symbolic link, which is followed.
- A run that's killed can leave a hidden file beside the book, which can block other users from recording until it's removed.
- A chase that wasn't confirmed may still be in the book, if the run was killed or the disk failed at the very end. Look at the list before you record it again.
- An editor can overwrite a chase that was recorded after it opened the book. So correct the book while nobody is recording.

**The program can stop or be slow.**
- Denying the top folder, even briefly, can end the watcher. So does running out of Linux's watches, which is reported as `too many files are open`.
- A file under a write lease, such as a file server takes, can hold the watcher up for 45 seconds.
- Every new run reads the attachments, so large ones slow it down.

## What's proved
The compiler proves these for every input. They're about what the program decides from the notices and chases that it has read. Here a notice is closed if it's replaced or cancelled by a file that's dated no earlier than the first to give it.

**Overdue notices**
- A notice is listed as overdue exactly when it isn't closed and the clock is strictly past its end.
- Its end, its file and its sender come from the latest file that gives it now, or if none does, from the latest that once did. If that file gives it twice, what was read last counts.
- Each overdue notice is listed once, whatever the book says. Before they're grouped, they're in order of lapse time and then identifier.
- While the program runs, nothing that lands, changes or goes reopens a closed notice.
- If a notice is in the tree and isn't closed, a new run would agree on whether it's overdue, and give it the same end, file and sender.
- The order in which files are read, and how often, doesn't change what's overdue. This compares runs that have read the same versions, agree on each file's last version, and have seen the same files go.

**Replacements and cancellations**
- Two notices are linked exactly when one closes the other by replacing it, and both have been read.
- An entry's chain has every notice that it replaces, directly or through others, once each. It has no others.
- Notices are reported as a circle exactly when they're closed by nothing but one another.
- A replacement or a cancellation is shown as unmatched exactly when its file still has it, and no file read of its day or before gives its notice. After 7 days, that notice also has to be overdue. It's shown once for each file.

**Senders and chases**
- The list warns of an identifier exactly when the files that give it now have two different senders.
- A notice is waiting exactly when the book has a chase of it that's after its present end, not after the clock, and at most the wait ago.
- An entry counts the chases from its end up to the clock, and has the last of them.
- Grouping puts each entry in just one group, and keeps their order within it.
- No file is written without `--book` and `--chased`, and `chased` is printed only after the book has been saved.
- Adding chases to a book's text leaves all that was there.

**Watching**
- After each round, the last list is up to date with what the watcher has read. That covers the overdue notices, their chases, the identifiers with two senders and the unmatched lines.
- However many files are moving, a list waits for at most two looks over the tree and three readings of what has changed.

**Problems and attachments**
- A file that's read has a problem if it has a mistake, whatever its ending, or if it has no notices and isn't an attachment. An attachment that's read has none.
- Reading a file adds at most one problem beyond the limit on the mistakes that are shown, or two with `--book`.
- An ending matches exactly the files whose own names end that way, with A to Z in either case.

The limits in package.stet let the program read only the tree and the book, and write only the book and the hidden file that takes its place. That's checked when it's built, and again as it runs.

## What's only tested
Everything around those rules is only tested, and the program isn't proved never to panic.

- **Finding the files** is only tested. That includes watching them, reading their dates, and noticing what has gone or can't be read. So it isn't proved that every file gets read, or how soon, that a cancellation which has landed is read before a flag is raised, or that a move raises no flag in passing.
- **Parsing** the options, the bulletins, their senders and the book is only tested. So is passing what they say on to the proved rules.
- **Printing** is only tested. That includes the wording, the log, the exit codes, and that every entry and problem reaches the page, with 100 mistakes for a file at most. It also includes the order of the groups, chains and unmatched lines, each group's heading, the senders and files that a warning names, and printing again when only a chain or a problem changes.
- **Recording** is only tested to take just overdue notices, to save both the old chases and the new, and to lose none to another run or a kill.
- **Skipping attachments** is only tested to pick the files with the given endings, never the book, and to keep quiet about one that's undated, open, too large or just gone.

The tests in src/end_to_end/ run the whole program on a simulated machine. They draw sequences of drops, rewrites, moves, removals, restarts and chases, and compare every list and log line with a plain model and with a new run. They also deny folders, pause the watcher, and interrupt or fail each call to the disk in turn. Runs that record are killed, or lose their power, at each such call.

The scripts in test/ run the built program on real files. Twenty senders drop 20,000 files at once, the kernel's queue of changes overflows, files keep moving in a large tree, inode numbers are used again, and a file of the largest size is read. Four hundred runs record chases, 20 at a time, and half of them are sent a kill.

## Working on it
`stet prove --thorough` checks the proofs, and `stet test --thorough --scripts` runs the tests. slow/unreported.sh takes a minute and is run by hand, to try the writes that Linux doesn't report.

| In src/ | What it does |
|-|-|
| main.stet | It reads the options. |
| desk.stet, listing.stet, journal.stet | They keep the list up to date, print it and write the log. |
| board.stet, board/, sources.stet | They hold the notices that have been read, and the proved rules about them. |
| inbox.stet, inbox/, sightings.stet | They read files onto the board, and decide which have gone. |
| tree.stet, watch.stet, changes.stet, moves.stet | They walk the folders, and follow what Linux reports. |
| bulletin.stet, attachments.stet | They parse a bulletin, and match an attachment's ending. |
| book.stet, book_file.stet, recording.stet | They read the book, and record chases in it. |
| end_to_end/ | It has a file of tests for each subject, and what they share is in helpers.tests. |
