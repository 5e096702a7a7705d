#!/usr/bin/env python3
"""Runs the built program, $PROGRAM, with a real watch, a real clock and many senders."""
import datetime
import os
import signal
import threading
import time

from helpers import FAR_AHEAD, LONG_AGO, drop, last_list, read, run, watching

SENDERS = 20
DAYS = 1000


def folder(day):
    return f"in/{datetime.date(1990, 1, 1) + datetime.timedelta(day)}"


def send_chain(sender):
    """Replaces the sender's notice each day. Every other sender starts with its last file."""
    for day in sorted(range(DAYS), reverse=sender % 2):
        note = f"Replaces: S{sender}-{day - 1}\n" if day else ""
        drop(f"{folder(day)}/{sender}.txt", f"Notice: S{sender}-{day}\n{LONG_AGO}{note}")


def check(watcher):
    watcher.wait_for_lines([])

    # A notice lapses with no file arriving, and not before its time.
    end = datetime.datetime.now(datetime.timezone.utc) + datetime.timedelta(seconds=3)
    drop("in/1980-01-01/a", f"Notice: A\nEnds: {end.isoformat()}\n")
    watcher.wait_for_lines(["A"])
    assert datetime.datetime.now(datetime.timezone.utc) > end

    # A file that's still open isn't read, though it so far seems to cancel A.
    with open("in/1980-01-01/slow", "w") as slow:
        slow.write("Notice: X\nCancels: A")
        slow.flush()
        watcher.wait_for_lines(["A", "problem:"])
        slow.write("2\n")
    watcher.wait_for_lines(["A"])

    # A file that's linked in is never written or closed under its new name.
    drop("staging/c", "Notice: Y\nCancels: A\n")
    os.link("staging/c", "in/1980-01-01/c")
    watcher.wait_for_lines([])

    # Linux reports a write to a hard-linked file under one name, and here the other is the later.
    drop("in/1980-01-01/d", f"Notice: D\n{LONG_AGO}")
    watcher.wait_for_lines(["D"])
    os.mkdir("in/1980-01-03")
    os.link("in/1980-01-01/d", "in/1980-01-03/d")
    drop("in/1980-01-03/e", f"Notice: E\n{LONG_AGO}")
    watcher.wait_for_lines(["D", "E"])
    drop("in/1980-01-01/d", f"Notice: D\n{FAR_AHEAD}")
    watcher.wait_for_lines(["E"])
    drop("in/1980-01-03/e", f"Notice: E\n{FAR_AHEAD}")
    watcher.wait_for_lines([])

    # It's the same through any kind of name in the tree. The simulated disk reports a write under
    # every name, so only a real one can show this.
    names = ["in/.staging/f", "in/1980-01-04/f", "in/1980-01-04/x.tmp/f", "in/1980-01-04/.f"]
    names += [f"in/1980-01-04/f{suffix}" for suffix in ["~", ".tmp", ".part", ".filepart"]]
    os.mkdir("in/1980-01-05")
    for n, name in enumerate(names):
        drop(name, f"Notice: F{n}\n{LONG_AGO}")
        os.link(name, f"in/1980-01-05/f{n}")
    watcher.wait_for_lines([f"F{n}" for n in range(len(names))])
    for n, name in enumerate(names):
        drop(name, f"Notice: F{n}\n{FAR_AHEAD}")
    watcher.patience = 20
    watcher.wait_for_lines([])
    watcher.patience = 60

    # An extension holds as it's moved about, open or not, and only its deletion raises the flag. The
    # file that's opened just then is likely to be given its inode.
    drop("in/1980-01-01/g", f"Notice: G\n{LONG_AGO}")
    watcher.wait_for_lines(["G"])
    drop("in/1981-01-01/g", f"Notice: G\n{FAR_AHEAD}")
    watcher.wait_for_lines([])
    for year in range(1982, 1988):
        os.renames(f"in/{year - 1}-01-01/g", f"in/{year}-01-01/g")
        time.sleep(0.4)
    with open("in/1987-01-01/g", "a"):
        os.renames("in/1987-01-01/g", "in/1988-01-01/g")
        watcher.wait_for_lines(["problem:"])
    watcher.wait_for_lines([])
    assert watcher.log().count('flag raised notice="G"') == 1
    os.remove("in/1988-01-01/g")
    with open("in/1988-01-01/h", "w") as slow:
        watcher.wait_for_lines(["G", "problem:"])
        slow.write(f"Notice: G\n{FAR_AHEAD}")
    watcher.wait_for_lines([])

    senders = [threading.Thread(target=send_chain, args=[n]) for n in range(SENDERS)]
    for sender in senders:
        sender.start()
    for sender in senders:
        sender.join()
    latest = [f"S{sender}-{DAYS - 1}" for sender in range(SENDERS)]
    watcher.wait_for_lines(latest)

    # The kernel's queue overflows while the watcher is stopped, so Z's own events are lost. So are
    # those of a cancellation, whose notice passes its end before the watcher goes on.
    end = datetime.datetime.now(datetime.timezone.utc) + datetime.timedelta(seconds=8)
    drop("in/1980-01-01/p", f"Notice: P\nEnds: {end.isoformat()}\nNotice: Q\n{LONG_AGO}")
    latest.append("Q")
    watcher.wait_for_lines(latest)
    watcher.process.send_signal(signal.SIGSTOP)
    for n in range(int(read("/proc/sys/fs/inotify/max_queued_events")) + 100):
        os.utime(f"{folder(0)}/{n % 2}.txt")
    drop("in/1980-01-02/z", f"Notice: Z\n{LONG_AGO}Notice: W\nCancels: P\n")
    time.sleep(max(2, end.timestamp() - time.time() + 1))
    watcher.process.send_signal(signal.SIGCONT)
    watcher.wait_for_lines(latest + ["Z"])
    assert 'flag raised notice="P"' not in watcher.log()

    # A new run reads the tree in another order, and has to print the same list.
    once = run("--once", "in")
    assert once.returncode == 0 and last_list(once.stdout) == last_list(watcher.output())
    assert watcher.log().count("notice closed") == SENDERS * (DAYS - 1) + 2

    os.rename("in", "gone")
    assert watcher.process.wait(60) == 2


os.mkdir("in")
with watching("in") as watcher:
    check(watcher)
