#!/usr/bin/env python3
"""Runs the built program, $PROGRAM, with real attachments: large, slow, and coming and going."""
import os
import random
import threading
import time

from helpers import LONG_AGO, drop, run, watching

OPTIONS = ["--attachment", ".pdf", "--attachment", b".\xff", "in"]
CHART = b"%PDF-1.7\n" + random.Random(1).randbytes(100_000)
LIMIT = 100_000_000


def send_charts(sender):
    """Uploads, renames and removes charts for a few of the watcher's rounds."""
    folder = "in/2000-01-02" if sender % 2 else "in"
    deadline = time.monotonic() + 4
    with open(f"{folder}/slow{sender}.pdf", "wb", buffering=0) as slow:
        while time.monotonic() < deadline:
            slow.write(CHART[:1000])
            drop(f"{folder}/{sender}.pdf", CHART)
            os.rename(f"{folder}/{sender}.pdf", f"{folder}/{sender}.PDF")
            os.remove(f"{folder}/{sender}.PDF")
            time.sleep(0.002)


def check_charts_coming_and_going(watcher):
    watcher.wait_for_text("A1")
    senders = [threading.Thread(target=send_charts, args=[n]) for n in range(8)]
    for sender in senders:
        sender.start()
    for sender in senders:
        sender.join()

    # Once this is listed, the watcher has seen all the charts.
    drop("in/2000-01-02/b.part", f"Notice: B1\n{LONG_AGO}")
    os.rename("in/2000-01-02/b.part", "in/2000-01-02/b.pdf")
    watcher.wait_for_text("B1")
    output, log = watcher.output(), watcher.log()
    assert output.count(" overdue at ") == 2 and "problem" not in output, output
    assert "not read" not in log, log


drop("in/2000-01-02/a.txt", f"Notice: A1\n{LONG_AGO}")
drop(b"in/2000-01-02/a.\xff", CHART)

# The largest file that's read whole, and the smallest that isn't.
drop("in/2000-01-02/large.pdf", CHART, LIMIT)
drop("in/2000-01-02/huge.pdf", CHART, LIMIT + 1)

with watching(*OPTIONS) as watcher:
    check_charts_coming_and_going(watcher)

# These aren't attachments, whatever their names.
drop("in/2000-01-02/cancel.pdf", "Notice: X\nCancels: A1\n", LIMIT + 1)
drop(b"in/2000-01-02/a.\xfe", CHART)
os.mkfifo("in/2000-01-02/pipe.pdf")
once = run("--once", *OPTIONS)
assert once.returncode == 1
assert [line.split(": ")[2] for line in once.stdout.splitlines()[3:]] == [
    "it has no notices",
    "it has more than 100,000,000 bytes",
    "it's a pipe, a socket or a device that can't be used here",
], once.stdout
