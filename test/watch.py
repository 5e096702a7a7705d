#!/usr/bin/env python3
"""Runs the built program, $PROGRAM, with a real watch, a real clock and many senders."""
import datetime
import os
import signal
import subprocess
import threading
import time

PROGRAM = os.environ["PROGRAM"]
LONG_AGO = "Ends: 2001-01-01T00:00:00Z\n"
FAR_AHEAD = "Ends: 9999-01-01T00:00:00Z\n"
SENDERS = 20
DAYS = 1000


def drop(path, text):
    os.makedirs(os.path.dirname(path), exist_ok=True)
    with open(path, "w") as file:
        file.write(text)


def read(path):
    with open(path) as file:
        return file.read()


def last_list(output):
    return output.rpartition(" overdue at ")[2].splitlines()[1:]


def wait_for(names, seconds=60):
    """Waits until the list's lines begin with exactly these words."""
    deadline = time.monotonic() + seconds
    while True:
        output = read("out")
        if output.endswith("\n"):
            found = sorted(line.split()[0] for line in last_list(output))
            if found == sorted(names):
                return
        assert time.monotonic() < deadline, f"expected {names}, but got {output[-1000:]}"
        time.sleep(0.1)


def folder(day):
    return f"in/{datetime.date(1990, 1, 1) + datetime.timedelta(day)}"


def send_chain(sender):
    """Replaces the sender's notice each day. Every other sender starts with its last file."""
    for day in sorted(range(DAYS), reverse=sender % 2):
        note = f"Replaces: S{sender}-{day - 1}\n" if day else ""
        drop(f"{folder(day)}/{sender}.txt", f"Notice: S{sender}-{day}\n{LONG_AGO}{note}")


def check(watcher):
    wait_for([])

    # A notice lapses with no file arriving, and not before its time.
    end = datetime.datetime.now(datetime.timezone.utc) + datetime.timedelta(seconds=3)
    drop("in/1980-01-01/a", f"Notice: A\nEnds: {end.isoformat()}\n")
    wait_for(["A"])
    assert datetime.datetime.now(datetime.timezone.utc) > end

    # A file that's still open isn't read, though it so far seems to cancel A.
    with open("in/1980-01-01/slow", "w") as slow:
        slow.write("Notice: X\nCancels: A")
        slow.flush()
        wait_for(["A", "problem:"])
        slow.write("2\n")
    wait_for(["A"])

    # A file that's linked in is never written or closed under its new name.
    drop("staging/c", "Notice: Y\nCancels: A\n")
    os.link("staging/c", "in/1980-01-01/c")
    wait_for([])

    # Linux reports a write to a hard-linked file under one name, and here the other is the later.
    drop("in/1980-01-01/d", f"Notice: D\n{LONG_AGO}")
    wait_for(["D"])
    os.mkdir("in/1980-01-03")
    os.link("in/1980-01-01/d", "in/1980-01-03/d")
    drop("in/1980-01-03/e", f"Notice: E\n{LONG_AGO}")
    wait_for(["D", "E"])
    drop("in/1980-01-01/d", f"Notice: D\n{FAR_AHEAD}")
    wait_for(["E"])
    drop("in/1980-01-03/e", f"Notice: E\n{FAR_AHEAD}")
    wait_for([])

    # It's the same through any kind of name in the tree. The simulated disk reports a write under
    # every name, so only a real one can show this.
    names = ["in/.staging/f", "in/1980-01-04/f", "in/1980-01-04/x.tmp/f", "in/1980-01-04/.f"]
    names += [f"in/1980-01-04/f{suffix}" for suffix in ["~", ".tmp", ".part", ".filepart"]]
    os.mkdir("in/1980-01-05")
    for n, name in enumerate(names):
        drop(name, f"Notice: F{n}\n{LONG_AGO}")
        os.link(name, f"in/1980-01-05/f{n}")
    wait_for([f"F{n}" for n in range(len(names))])
    for n, name in enumerate(names):
        drop(name, f"Notice: F{n}\n{FAR_AHEAD}")
    wait_for([], seconds=20)

    # An extension holds as it's moved about, open or not, and only its deletion raises the flag. The
    # file that's opened just then is likely to be given its inode.
    drop("in/1980-01-01/g", f"Notice: G\n{LONG_AGO}")
    wait_for(["G"])
    drop("in/1981-01-01/g", f"Notice: G\n{FAR_AHEAD}")
    wait_for([])
    for year in range(1982, 1988):
        os.renames(f"in/{year - 1}-01-01/g", f"in/{year}-01-01/g")
        time.sleep(0.4)
    with open("in/1987-01-01/g", "a"):
        os.renames("in/1987-01-01/g", "in/1988-01-01/g")
        wait_for(["problem:"])
    wait_for([])
    assert read("log").count('flag raised notice="G"') == 1
    os.remove("in/1988-01-01/g")
    with open("in/1988-01-01/h", "w") as slow:
        wait_for(["G", "problem:"])
        slow.write(f"Notice: G\n{FAR_AHEAD}")
    wait_for([])

    senders = [threading.Thread(target=send_chain, args=[n]) for n in range(SENDERS)]
    for sender in senders:
        sender.start()
    for sender in senders:
        sender.join()
    latest = [f"S{sender}-{DAYS - 1}" for sender in range(SENDERS)]
    wait_for(latest)

    # The kernel's queue overflows while the watcher is stopped, so Z's own events are lost. So are
    # those of a cancellation, whose notice passes its end before the watcher goes on.
    end = datetime.datetime.now(datetime.timezone.utc) + datetime.timedelta(seconds=8)
    drop("in/1980-01-01/p", f"Notice: P\nEnds: {end.isoformat()}\nNotice: Q\n{LONG_AGO}")
    latest.append("Q")
    wait_for(latest)
    watcher.send_signal(signal.SIGSTOP)
    for n in range(int(read("/proc/sys/fs/inotify/max_queued_events")) + 100):
        os.utime(f"{folder(0)}/{n % 2}.txt")
    drop("in/1980-01-02/z", f"Notice: Z\n{LONG_AGO}Notice: W\nCancels: P\n")
    time.sleep(max(2, end.timestamp() - time.time() + 1))
    watcher.send_signal(signal.SIGCONT)
    wait_for(latest + ["Z"])
    assert 'flag raised notice="P"' not in read("log")

    # A new run reads the tree in another order, and has to print the same list.
    once = subprocess.run([PROGRAM, "--once", "in"], capture_output=True, text=True, check=True)
    assert last_list(once.stdout) == last_list(read("out"))
    assert read("log").count("notice closed") == SENDERS * (DAYS - 1) + 2

    os.rename("in", "gone")
    assert watcher.wait(60) == 2


os.mkdir("in")
with open("out", "w") as out, open("log", "w") as log:
    process = subprocess.Popen([PROGRAM, "in"], stdout=out, stderr=log)
    try:
        check(process)
    finally:
        process.kill()
