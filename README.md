# Estimated End Watcher
Watches a folder tree of notice bulletins, and lists the notices that have passed their estimated end with nothing to replace or cancel them. It runs on Linux, and only reads the tree.

## Running it
    stet build -o tmp/end-watcher

    mkdir -p tmp/bulletins/2026-03-01 tmp/bulletins/2026-03-02
    printf 'Notice: A1\nEnds: 2026-03-02T12:00:00Z\n' > tmp/bulletins/2026-03-01/harbor.txt
    printf 'Notice: A2\nEnds: 2026-03-03T12:00:00Z\nReplaces: A1\n' > tmp/bulletins/2026-03-02/harbor.txt
    tmp/end-watcher tmp/bulletins

It prints the list, longest lapsed first, and prints it again within about a second of any change. Ctrl-C stops it.

    1 overdue at 2027-01-07T09:00:00.000Z
      A2  lapsed 2026-03-03T12:00:00Z  last mentioned in 2026-03-02/harbor.txt  replaces A1

Whatever can't be read is shown below the notices as a `problem:`. Each flag raised or lowered, each notice closed and each thing not read is logged on standard error.

With `--once` it prints the list and exits, with 1 if the list has problems. Exit code 2 means that it couldn't carry on, as when the folder is missing or is taken away.

Run it on the machine that holds the tree, since Linux doesn't report what other machines write to a network share. Nor does it report a write through a hard link that's outside the tree, and one through a link that's renamed or removed in the same second is missed under the file's other names.

## Bulletins
A bulletin is a text file of up to 100 MB, anywhere below a folder that's named for its date, as YYYY-MM-DD. It has one or more notices.

    Notice: A2
    Ends: 2026-03-03T13:00:00+01:00
    Replaces: A1
    The north lock stays closed for another day.

    Notice: A3
    Cancels: A2

- `Notice:` starts a notice, and gives its identifier, which is one word.
- `Ends:` is its estimated end, in RFC 3339, with seconds and a time zone. Only a cancellation may leave it out.
- `Replaces:` or `Cancels:` names one earlier notice, of the same day or before.
- These labels start their lines, in upper or lower case, and those lines have to end with a line break. All other lines are free text.

Files and folders are ignored if their names begin with a dot, or end in `~`, `.tmp`, `.part` or `.filepart`. NOTES.md has the finer rules.

## What's proved
For any notices that have been read, in any order:
- A notice is listed as overdue exactly when the clock is strictly past its end, as the latest file gives it, and no file of the notice's first day or later replaces or cancels it.
- Its entry has that end, and the last file to mention it. Of files with the same date and modification time, which counts as the latest is only tested.
- Nothing that the same run reads afterwards reopens a cancelled or replaced notice.
- Every replacement link joins two notices that have been read. That they're the right two, and the chains that are shown, are only tested, against a plain model.

Parsing bulletins, finding and watching the files, printing the list when it changes and logging are only tested. Those tests use a simulated machine, and a real one on which 20 senders drop 20,000 files at once.
