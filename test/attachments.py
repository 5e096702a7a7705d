#!/usr/bin/env python3
"""Runs the built program, $PROGRAM, with real attachments: large, slow, and coming and going."""
import os
import random
import subprocess
import threading
import time

PROGRAM = os.environ["PROGRAM"]
OPTIONS = ["--attachment", ".pdf", "--attachment", b".\xff", "in"]
CHART = b"%PDF-1.7\n" + random.Random(1).randbytes(100_000)
LONG_AGO = b"Ends: 2001-01-01T00:00:00Z\n"
LIMIT = 100_000_000


def drop(path, contents, size=None):
    with open(path, "wb") as file:
        file.write(contents)
        file.truncate(size)


def read(path):
    with open(path) as file:
        return file.read()


def wait_for(text):
    deadline = time.monotonic() + 60
    while text not in read("out"):
        assert time.monotonic() < deadline, f"expected {text}, but got {read('out')}"
        time.sleep(0.1)


def send_charts(sender):
    """Uploads, renames and removes charts for a few of the watcher's rounds."""
    folder = "in/2000-01-02" if sender % 2 else "in"
    deadline = time.monotonic() + 4
    with open(f"{folder}/slow{sender}.pdf", "wb", buffering=0) as slow:
        while time.monotonic() < deadline:
            slow.write(CHART[:1000])
            drop(f"{folder}/{sender}.pdf", CHART)
            os.rename(f"{folder}/{sender}.pdf", f"{folder}/{sender}.PDF")
            os.remove(f"{folder}/{sender}.PDF")
            time.sleep(0.002)


def check_watcher():
    wait_for("A1")
    senders = [threading.Thread(target=send_charts, args=[n]) for n in range(8)]
    for sender in senders:
        sender.start()
    for sender in senders:
        sender.join()

    # Once this is listed, the watcher has seen all the charts.
    drop("in/2000-01-02/b.part", b"Notice: B1\n" + LONG_AGO)
    os.rename("in/2000-01-02/b.part", "in/2000-01-02/b.pdf")
    wait_for("B1")
    assert read("out").count(" overdue at ") == 2 and "problem" not in read("out"), read("out")
    assert "not read" not in read("log"), read("log")


os.makedirs("in/2000-01-02")
drop("in/2000-01-02/a.txt", b"Notice: A1\n" + LONG_AGO)
drop(b"in/2000-01-02/a.\xff", CHART)

# The largest file that's read whole, and the smallest that isn't.
drop("in/2000-01-02/large.pdf", CHART, LIMIT)
drop("in/2000-01-02/huge.pdf", CHART, LIMIT + 1)

with open("out", "w") as out, open("log", "w") as log:
    process = subprocess.Popen([PROGRAM, *OPTIONS], stdout=out, stderr=log)
    try:
        check_watcher()
    finally:
        process.kill()

# These aren't attachments, whatever their names.
drop("in/2000-01-02/cancel.pdf", b"Notice: X\nCancels: A1\n", LIMIT + 1)
drop(b"in/2000-01-02/a.\xfe", CHART)
os.mkfifo("in/2000-01-02/pipe.pdf")
once = subprocess.run([PROGRAM, "--once", *OPTIONS], capture_output=True, timeout=60)
assert once.returncode == 1
assert [line.split(b": ")[2] for line in once.stdout.splitlines()[3:]] == [
    b"it has no notices",
    b"it has more than 100,000,000 bytes",
    b"it's a pipe, a socket or a device that can't be used here",
], once.stdout
