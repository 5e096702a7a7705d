#!/usr/bin/env python3
"""Runs the built program, $PROGRAM, with a real watch, a real clock and many senders."""
import contextlib
import datetime
import os
import signal
import tempfile
import threading
import time

from helpers import FAR_AHEAD, LONG_AGO, drop, last_list, read, run, watching

SENDERS = 20
DAYS = 1000


@contextlib.contextmanager
def new_tree(patience=60):
    """Watches an empty tree, in a working folder of its own."""
    start = os.getcwd()
    os.chdir(tempfile.mkdtemp(dir=start))
    os.mkdir("in")
    with watching("in", patience=patience) as watcher:
        watcher.wait_for_lines([])
        yield watcher
    os.chdir(start)


def check_ending(watcher, closings):
    """A new run reads the tree in another order, and has to print the same list."""
    once = run("--once", "in")
    assert once.returncode == 0 and last_list(once.stdout) == last_list(watcher.output())
    assert watcher.log().count("notice closed") == closings


def now():
    return datetime.datetime.now(datetime.timezone.utc)


def check_lapse():
    """A notice lapses with no file arriving, and not before its time."""
    with new_tree() as watcher:
        end = now() + datetime.timedelta(seconds=3)
        drop("in/1980-01-01/a", f"Notice: A\nEnds: {end.isoformat()}\n")
        watcher.wait_for_lines(["A"])
        assert now() > end
        check_ending(watcher, closings=0)


def check_open_file():
    """A file that's still open isn't read, though it so far seems to cancel A."""
    with new_tree() as watcher:
        drop("in/1980-01-01/a", f"Notice: A\n{LONG_AGO}")
        watcher.wait_for_lines(["A"])
        with open("in/1980-01-01/slow", "w") as slow:
            slow.write("Notice: X\nCancels: A")
            slow.flush()
            watcher.wait_for_lines(["A", "problem:"])
            slow.write("2\n")
        watcher.wait_for_lines(["A"])
        check_ending(watcher, closings=0)


def check_file_linked_in():
    """A file that's linked in is never written or closed under its new name."""
    with new_tree() as watcher:
        drop("in/1980-01-01/a", f"Notice: A\n{LONG_AGO}")
        watcher.wait_for_lines(["A"])
        drop("staging/c", "Notice: Y\nCancels: A\n")
        os.link("staging/c", "in/1980-01-01/c")
        watcher.wait_for_lines([])
        check_ending(watcher, closings=1)


def check_hard_link():
    """Linux reports a write to a hard-linked file under one name, and the other is the later."""
    with new_tree() as watcher:
        drop("in/1980-01-01/d", f"Notice: D\n{LONG_AGO}")
        watcher.wait_for_lines(["D"])
        os.mkdir("in/1980-01-03")
        os.link("in/1980-01-01/d", "in/1980-01-03/d")
        drop("in/1980-01-03/e", f"Notice: E\n{LONG_AGO}")
        watcher.wait_for_lines(["D", "E"])
        drop("in/1980-01-01/d", f"Notice: D\n{FAR_AHEAD}")
        watcher.wait_for_lines(["E"])
        drop("in/1980-01-03/e", f"Notice: E\n{FAR_AHEAD}")
        watcher.wait_for_lines([])
        check_ending(watcher, closings=0)


def check_hard_links_with_any_name():
    """A write through any kind of name in the tree is read under the file's other name.

    The simulated disk reports a write under every name, so only a real one can show this. The wait
    is short, so that it isn't the look over the tree once a minute that finds it.
    """
    with new_tree(patience=20) as watcher:
        names = ["in/.staging/f", "in/1980-01-04/f", "in/1980-01-04/x.tmp/f", "in/1980-01-04/.f"]
        names += [f"in/1980-01-04/f{suffix}" for suffix in ["~", ".tmp", ".part", ".filepart"]]
        os.mkdir("in/1980-01-05")
        for n, name in enumerate(names):
            drop(name, f"Notice: F{n}\n{LONG_AGO}")
            os.link(name, f"in/1980-01-05/f{n}")
        watcher.wait_for_lines([f"F{n}" for n in range(len(names))])
        for n, name in enumerate(names):
            drop(name, f"Notice: F{n}\n{FAR_AHEAD}")
        watcher.wait_for_lines([])
        check_ending(watcher, closings=0)


def check_moved_extension():
    """An extension holds as it's moved about, open or not, and only its deletion raises the flag.

    The file that's opened just then is likely to be given its inode.
    """
    with new_tree() as watcher:
        drop("in/1980-01-01/g", f"Notice: G\n{LONG_AGO}")
        watcher.wait_for_lines(["G"])
        drop("in/1981-01-01/g", f"Notice: G\n{FAR_AHEAD}")
        watcher.wait_for_lines([])
        for year in range(1982, 1988):
            os.renames(f"in/{year - 1}-01-01/g", f"in/{year}-01-01/g")
            time.sleep(0.4)
        with open("in/1987-01-01/g", "a"):
            os.renames("in/1987-01-01/g", "in/1988-01-01/g")
            watcher.wait_for_lines(["problem:"])
        watcher.wait_for_lines([])
        assert watcher.log().count('flag raised notice="G"') == 1
        os.remove("in/1988-01-01/g")
        with open("in/1988-01-01/h", "w") as slow:
            watcher.wait_for_lines(["G", "problem:"])
            slow.write(f"Notice: G\n{FAR_AHEAD}")
        watcher.wait_for_lines([])
        check_ending(watcher, closings=0)


def folder(day):
    return f"in/{datetime.date(1990, 1, 1) + datetime.timedelta(day)}"


def send_chain(sender):
    """Replaces the sender's notice each day. Every other sender starts with its last file."""
    for day in sorted(range(DAYS), reverse=sender % 2):
        note = f"Replaces: S{sender}-{day - 1}\n" if day else ""
        drop(f"{folder(day)}/{sender}.txt", f"Notice: S{sender}-{day}\n{LONG_AGO}{note}")


def send_chains(watcher):
    """Has all the senders drop their files at once, and returns the notices that are left."""
    senders = [threading.Thread(target=send_chain, args=[n]) for n in range(SENDERS)]
    for sender in senders:
        sender.start()
    for sender in senders:
        sender.join()
    latest = [f"S{sender}-{DAYS - 1}" for sender in range(SENDERS)]
    watcher.wait_for_lines(latest)
    return latest


def check_overflow_in_a_busy_tree():
    """After 20,000 files have landed, the kernel's queue overflows while the watcher is stopped.

    So Z's own events are lost. So are those of a cancellation, whose notice passes its end before
    the watcher goes on.
    """
    with new_tree() as watcher:
        latest = send_chains(watcher)
        end = now() + datetime.timedelta(seconds=8)
        drop("in/1980-01-01/p", f"Notice: P\nEnds: {end.isoformat()}\nNotice: Q\n{LONG_AGO}")
        latest.append("Q")
        watcher.wait_for_lines(latest)
        watcher.process.send_signal(signal.SIGSTOP)
        for n in range(int(read("/proc/sys/fs/inotify/max_queued_events")) + 100):
            os.utime(f"{folder(0)}/{n % 2}.txt")
        drop("in/1980-01-02/z", f"Notice: Z\n{LONG_AGO}Notice: W\nCancels: P\n")
        time.sleep(max(2, end.timestamp() - time.time() + 1))
        watcher.process.send_signal(signal.SIGCONT)
        watcher.wait_for_lines(latest + ["Z"])
        assert 'flag raised notice="P"' not in watcher.log()
        check_ending(watcher, closings=SENDERS * (DAYS - 1) + 1)


def check_folder_taken_away():
    with new_tree() as watcher:
        drop("in/1980-01-01/a", f"Notice: A\n{LONG_AGO}")
        watcher.wait_for_lines(["A"])
        os.rename("in", "gone")
        assert watcher.process.wait(60) == 2


check_lapse()
check_open_file()
check_file_linked_in()
check_hard_link()
check_hard_links_with_any_name()
check_moved_extension()
check_overflow_in_a_busy_tree()
check_folder_taken_away()
