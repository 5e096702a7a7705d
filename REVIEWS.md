# Reviews

## 2027-01-07, a second review, of 9c3a9ca
**Six bugs found.** In the first five, the watcher's list is wrong or late.

### What I tried
I looked where the review below didn't, with the built program and real files.
- Denied files and folders, and other users' files. I ran as root throughout, but without the capabilities that override a file's mode and owner, and gave files to other users by `chown`. To repeat bugs 1, 5 and 6, run the program so, or as an ordinary user.
- 160 watchers with a book, each through up to 14 rounds of random notices, replacements, cancellations, moves, rewrites, chases and changes of mode, and compared with a new `--once` after each. Of 80 whose folders were made as they went, 9 differed, which led to bug 1. Of 80 whose folders were all there at the start, none did.
- Trees of 2,000 to 200,000 files that keep changing, a link left in a folder's place, reused inodes, and files under a lease.
- A book that's read-only, another user's, shared by an access list, a pipe or a dangling link.
- A full disk and running out of watches, both by failing the system calls, and not for real. No chase was lost or wrongly confirmed.
- Every byte in a name, folders 1,500 deep, extreme modification times, an identifier of 5 MB, and 100,000 log lines for a slow reader. None gave a wrong list.

### Bugs
The worst come first. Unless it says otherwise, `in/2026-03-01/a.txt` gives A1 with an end that has passed, `in/2026-03-02/x.txt` extends A1 to 2099, and the watcher has printed `0 overdue`.

1. **Files in a folder that was made while its parent was denied are read up to a minute late from then on, and a cancellation can be lost.**
   - **Input:** `in/s` is a sender's folder, and its only file gives A1, A2 and A3, all lapsed. While it's watched, the sender runs `chmod 700 in/s; mkdir in/s/2026-03-02; sleep 2; chmod 755 in/s`. The problem line comes and goes. Then a cancellation of A1 lands in the new folder, and after it one of A2. Last, `h.txt` there cancels A3, and is overwritten by another bulletin 30 s later.
   - **Right:** each leaves the list within about a second, and stays closed. README.md warns only of a file that stays for under a second, and this isn't among the unreported changes that it names.
   - **Seen:** A1 left after 55 s, and A2 after 60 s. A3 never did, and no problem was shown.
2. **A deleted extension hides an overdue notice for good, if its folder was archived behind a link.**
   - **Input:** these commands, with a few seconds between the lines. Without the first, the list is right.

         exec 3>> in/2026-03-02/x.txt
         mkdir in/archive; mv in/2026-03-02 in/archive/
         ln -s archive/2026-03-02 in/2026-03-02
         exec 3>&-
         rm in/archive/2026-03-02/x.txt

   - **Right:** A1 is overdue, from a.txt, as a new run says (rules 4 and 8 in NOTES.md).
   - **Seen:** still `0 overdue` two minutes later. The list also keeps `problem: 2026-03-02/x.txt: it's a symbolic link, which isn't followed`, though that file never was one, and has gone.
3. **So does an extension that's moved away and deleted, if a link or an open file takes its inode.**
   - **Input:** `mv in/2026-03-02/x.txt .; rm x.txt; ln -s ../2026-03-01/a.txt in/2026-03-02/latest`. On ext4 the link got x.txt's inode in both tries. With a plain `rm` in place of the move, the list is right.
   - **Right:** A1 is overdue within about a second, as a new run says (rules 4 and 8).
   - **Seen:** still `0 overdue` over two minutes later, with only the link as a problem.
   - **With no warning at all:** under `--attachment .pdf`, rename x.txt to `x.txt~`, remove that, and at once begin to upload `c.pdf` beside it. A1 stayed off the list for the whole 100 s that the chart was open.
4. **While files keep moving in a large tree, nothing is flagged or printed, and `--once` doesn't finish.**
   - **Input:** a tree of 200,000 bulletins of one notice each, in 365 folders, none overdue. Another 720, each with an overdue notice, are moved from `in/2025-01-01` to `in/archive/2025-01-01`, four a second. Z1 lands as that begins, and lapses 10 s later.
   - **Right:** Z1 is listed within seconds (rule 4), as it is when one file moves each second. NOTES.md allows that changes "come later" in a very large tree, but this one is read whole in 7 s.
   - **Seen:** no list was printed for the whole 180 s of the moves, and Z1 came at 183 s. A `--once` that began meanwhile took 176 s. With 20,000 files and 50 moves a second, Z1 likewise wasn't flagged until the moves stopped, after 45 s.
5. **Moving another user's file while it's being rewritten raises a false flag.**
   - **Input:** x.txt is another user's, who opens it for writing, which empties it. The watcher shows `it's still being written`. It's then renamed to y.txt, or its folder is moved to `in/s/2026-03-02`. Two seconds later, the same extension is written and the file is closed.
   - **Right:** no flag. NOTES.md says that a file which is moved while it's open counts under its old path until it's read, and that another user's is read at once only if no write was seen.
   - **Seen:** A1 was listed and logged as overdue, with `y.txt: it has no notices`, until the close.
6. **Someone who may write to the book and to its folder can't always record.**
   - **Input:** the book's folder is shared by a default access list that gives each person `rwx`. The book has its first user's own group, as it would after their first chase. A second person, who can append to the book and make files beside it, runs `--chased A1` for an overdue A1.
   - **Right:** `chased A1`. README.md says "Several people can record at once, if each may write to the book and to its folder."
   - **Seen:** `the book can't be written: "b/book": access is denied`, and exit code 2. So too for another user's book of mode 666 in their folder of mode 1777. Nothing is lost, and a book whose group is the recorder's works.

### For the owner to decide
1. **Two senders who use the same identifier hide each other's notices, with no warning.** Harbor's notice 17 has lapsed. The next day, a file with `Sender: Power` gives its own 17, or cancels it. With `--book`, that's `0 overdue` and exit code 0. NOTES.md says that one identifier is one notice, but README.md doesn't warn of it. Should a change of sender be shown?
2. **A file under a write lease holds up the whole watcher,** for 45 s each if the holder doesn't give way. File servers take such leases for their clients. With three, a cancellation in another folder took 136 s, and nothing was shown meanwhile.
3. **Denying the top folder for two seconds ends the watcher,** with exit code 2. NOTES.md's "the watcher goes on with what it has" reads as if it wouldn't.
4. **A new run takes another user's half-written file as it stands.** While x.txt was being rewritten, `--once` listed A1, with `it has no notices`, and `--chased A1` was recorded, though the watcher rightly didn't list A1.
5. **Touching a file can undo an extension of the same day.** If a.txt and the extension share a folder, `touch a.txt` makes A1 overdue, with no problem. So might restoring the tree without its times.
6. **A `--book` in a folder that doesn't exist is an empty book,** so after a slip in its path every notice is to chase, with no problem and exit code 0.

### Seen, but unlikely to hurt
- A run that's killed just as it creates the hidden file beside the book leaves it with mode 600. Other users then can't record until it's removed, and the message says so.
- Running out of watches ends the watcher with `too many files are open`, which points at the wrong limit.

## 2027-01-07, of cff4821
**No bug found.** The gaps below are mostly ones that README.md or NOTES.md names, but each could hurt the desk.

### What I tried
All of it was on the built program, with real files.
- Ends and folder dates at their edges, odd identifiers, names that aren't UTF-8, bad and odd endings, and links, pipes and a 5 GB file with an attachment's name.
- 120 watchers, each through 25 rounds of random writes, open files, moves, swaps and removals of files and folders, with temporary names and attachments. They gave no replacements or cancellations. After every round the list matched a new `--once`.
- Charts that come and go without pause, 30,000 folders moved in at once, a notice that lapses while it's watched, output that's left unread for a minute or sent into the tree, and Ctrl-C during a reading.
- A book that's linked, repointed, moved or inside the tree. Of 600 runs of `--chased`, 20 at a time and by two paths, a third were sent a kill, and no confirmed chase was lost.
- A chain and a circle of a million notices, and 500 notices sent six times a day for a year. None took over about 5 s.

I didn't try several users, denied files, a full disk or running out of watches.

### For the owner to decide
The worst come first. In each, `2026-03-01/a.txt` gives A1 with an end that has passed.

1. **An attachment that holds a copy of a bulletin is obeyed.** Let a.txt begin with a `Sender:` line, and let `2026-03-02/a.txt` extend A1 to 2099. Nothing is overdue. Then `2026-03-03/history.tar` lands, a tar of the first file. With `--attachment .tar`, A1 is listed as lapsed, `last mentioned in 2026-03-03/history.tar`, with no problem and exit code 0. An uncompressed zip does the same. The ticket says to skip such a file, and the open question in NOTES.md doesn't count this among the costs of reading it. Should labels in an attachment be shown as a problem, and not obeyed?
2. **A cancellation can be missed with no warning.** In each of these, the desk is told to chase A1.
   - `2026-03-02/h` cancels A1, and is overwritten by the sender's next bulletin 0.3 s later.
   - The cancellation is `c.txt`, in UTF-16, and the option is `--attachment .txt`.
   - The cancellation's file is removed, and a new run is started. So too if A1 was sent again on 03-03, after a cancellation on 03-02, and only 03-01 is archived, though an unmatched line then gives a hint.
3. **A damaged label is free text, with no warning.** README.md warns only of a cut in the free text.
   - A2's file is cut short in a label, so that it ends with `Replac`. A2 counts, A1 stays overdue, and the exit code is 0. So too if `Replaces` has a no-break space before its colon.
   - Two bulletins are joined with no line break, as `Notice: C1`, `Cancels: A1`, `Reopened.Notice: B1` and `Ends:` with a past time. B1 is lost, and the desk is told to chase C1.
   - A notice whose lines end in a bare CR is lost if it follows free text in a file that's otherwise good.
4. **A corrected identifier stays on the watcher's list, and can't be chased.** The file says A11 by a slip, and is rewritten to say A1. The watcher lists both, each `last mentioned in` that file, until it's restarted or A11 is cancelled. `--chased A1 --chased A11` says `not overdue: A11`, and records neither.
5. **A notice is flagged while its cancellation is still open for writing,** even if all of it is there. The file is shown as a problem, and the flag goes at its close.
6. **A chart with a line such as `Notice: not for navigation` still shows,** as in an SVG, and `--once` exits with 1. That's the open question in NOTES.md, and goes against the ticket's "never shows".
7. **Attachments are read by every new run.** With 365 charts of 150 MB, `--once` takes under 0.1 s without `--attachment` and 27 s with it, and those were sparse files, which cost the disk nothing. Charts of 20 MB take 5 s either way, from the cache.
8. **Recording a chase splits a book that has a hard link.** The other name keeps the old contents, so whoever uses it doesn't see the chase. README.md doesn't say that only a symbolic link will do.

### Seen, but only on input that a desk is unlikely to have
- A cancellation that lands at a path of over about 4,096 bytes isn't read within a second, but within a minute.
- 40,000 cancellations of one notice, all dated before it, take 7 s, and 10,000 take 0.1 s.
- Of 197,000 non-blocking opens of a watched bulletin for writing, one was refused with EAGAIN.

### What's called proved
In a scratch copy I made these seven slips together, and `stet prove` still passed with all 112 claims. I didn't run the tests on them. README.md now calls these jobs only tested.
- Reading a file drops every notice's end, replacement and cancellation.
- The list is printed with only its first five entries.
- Every group's heading has no sender, and has "chase" and "waiting" the wrong way round.
- Only the first problem reaches the list.
- The files that are taken for attachments are those without the ending.
- The wait is in minutes.
- Recording a chase throws away the rest of the book.
