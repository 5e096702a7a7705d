#!/usr/bin/env python3
"""Runs the built program, $PROGRAM, with a real book that many runs add to at once."""
import concurrent.futures
import os
import random
import subprocess
import time

from helpers import LONG_AGO, PROGRAM, drop, read, run, watching

NOTICES = 400
BOOK = "desk/book"


def record(n):
    """Chases a pair of notices, and returns whether that was confirmed. Odd runs are killed."""
    command = [PROGRAM, "--book", BOOK, "--chased", f"A{n}", "--chased", f"B{n}", "in"]
    process = subprocess.Popen(command, stdout=subprocess.PIPE, stderr=subprocess.PIPE, text=True)
    if n % 2:
        time.sleep(random.random() * 0.05)
        process.kill()
    output, log = process.communicate(timeout=90)
    if n % 2 == 0:
        assert (process.returncode, output, log) == (0, f"chased A{n}\nchased B{n}\n", "")
    return output != ""


def check_many_at_once(watcher):
    # The watcher began before the book's folder was made.
    watcher.wait_for_chases(2 * NOTICES)
    os.mkdir("desk")
    with concurrent.futures.ThreadPoolExecutor(20) as pool:
        confirmed = list(pool.map(record, range(NOTICES)))
    chased = [line.split()[1] for line in read(BOOK).splitlines()]
    for n in range(NOTICES):
        counts = (chased.count(f"A{n}"), chased.count(f"B{n}"))
        assert counts == (1, 1) or (counts == (0, 0) and not confirmed[n]), (n, counts)
    watcher.wait_for_chases(2 * NOTICES - len(chased))
    assert "problem:" not in watcher.output()

    drop(BOOK, "")
    watcher.wait_for_chases(2 * NOTICES)


def check_odd_books():
    os.symlink(BOOK, "link")
    assert run("--book", "link", "--chased", "A0", "in").returncode == 0
    assert os.path.islink("link") and read(BOOK).endswith(" A0\n")

    os.mkfifo("pipe")
    for book in ["pipe", "desk", "/dev/null", "/dev/zero"]:
        listed = run("--once", "--book", book, "in")
        assert listed.returncode == 1, book
        assert listed.stdout.splitlines()[-1].startswith("  problem: book: "), book
        refused = run("--book", book, "--chased", "A0", "in")
        assert (refused.returncode, refused.stdout) == (2, ""), book


def check_large():
    """A million chases, and a name that would take 10 GB if each notice had its own copy."""
    drop(BOOK, "".join(f"2002-01-01T00:00:00.{n:06}Z N{n % 1000}\n" for n in range(1_000_000)))
    notices = "".join(f"Notice: N{n}\n{LONG_AGO}" for n in range(100_000))
    drop("large/2000-01-01/a", f"Sender: {'x' * 100_000}\n{notices}")
    assert run("--book", BOOK, "--chased", "N0", "large").returncode == 0
    lines = run("--once", "--book", BOOK, "large").stdout.splitlines()
    assert len(lines) == 100_003 and lines[0].endswith(", 99999 to chase")
    assert "  chases 1001, last " in lines[-1]


pairs = "".join(f"Notice: A{n}\n{LONG_AGO}Notice: B{n}\n{LONG_AGO}" for n in range(NOTICES))
drop("in/2000-01-01/a", f"Sender: Harbor Office\n{pairs}")
with watching("--book", BOOK, "in", patience=20) as watcher:
    check_many_at_once(watcher)
check_odd_books()
check_large()
