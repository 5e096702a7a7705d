#!/usr/bin/env python3
"""Runs the built program, $PROGRAM, with a real book that many runs add to at once."""
import concurrent.futures
import os
import random
import subprocess
import time

PROGRAM = os.environ["PROGRAM"]
LONG_AGO = "Ends: 2001-01-01T00:00:00Z\n"
NOTICES = 400
BOOK = "desk/book"


def write(path, text):
    os.makedirs(os.path.dirname(path), exist_ok=True)
    with open(path, "w") as file:
        file.write(text)


def read(path):
    with open(path) as file:
        return file.read()


def run(*arguments):
    return subprocess.run([PROGRAM, *arguments], capture_output=True, text=True, timeout=60)


def record(n):
    """Chases a pair of notices, and returns whether that was confirmed. Odd runs are killed."""
    command = [PROGRAM, "--book", BOOK, "--chased", f"A{n}", "--chased", f"B{n}", "in"]
    process = subprocess.Popen(command, stdout=subprocess.PIPE, stderr=subprocess.PIPE, text=True)
    if n % 2:
        time.sleep(random.random() * 0.05)
        process.kill()
    output, log = process.communicate(timeout=90)
    if n % 2 == 0:
        assert (process.returncode, output, log) == (0, f"chased A{n}\nchased B{n}\n", "")
    return output != ""


def wait_for(to_chase):
    deadline = time.monotonic() + 20
    while not read("out").rpartition(" overdue at ")[2].partition("\n")[0].endswith(
        f", {to_chase} to chase"
    ):
        assert time.monotonic() < deadline, f"expected {to_chase}, but got {read('out')[-1000:]}"
        time.sleep(0.1)


def check_many_at_once():
    # The watcher began before the book's folder was made.
    wait_for(2 * NOTICES)
    os.mkdir("desk")
    with concurrent.futures.ThreadPoolExecutor(20) as pool:
        confirmed = list(pool.map(record, range(NOTICES)))
    chased = [line.split()[1] for line in read(BOOK).splitlines()]
    for n in range(NOTICES):
        counts = (chased.count(f"A{n}"), chased.count(f"B{n}"))
        assert counts == (1, 1) or (counts == (0, 0) and not confirmed[n]), (n, counts)
    wait_for(2 * NOTICES - len(chased))
    assert "problem:" not in read("out")

    write(BOOK, "")
    wait_for(2 * NOTICES)


def check_odd_books():
    os.symlink(BOOK, "link")
    assert run("--book", "link", "--chased", "A0", "in").returncode == 0
    assert os.path.islink("link") and read(BOOK).endswith(" A0\n")

    os.mkfifo("pipe")
    for book in ["pipe", "desk", "/dev/null", "/dev/zero"]:
        listed = run("--once", "--book", book, "in")
        assert listed.returncode == 1, book
        assert listed.stdout.splitlines()[-1].startswith("  problem: book: "), book
        refused = run("--book", book, "--chased", "A0", "in")
        assert (refused.returncode, refused.stdout) == (2, ""), book


def check_large():
    """A million chases, and a name that would take 10 GB if each notice had its own copy."""
    write(BOOK, "".join(f"2002-01-01T00:00:00.{n:06}Z N{n % 1000}\n" for n in range(1_000_000)))
    notices = "".join(f"Notice: N{n}\n{LONG_AGO}" for n in range(100_000))
    write("large/2000-01-01/a", f"Sender: {'x' * 100_000}\n{notices}")
    assert run("--book", BOOK, "--chased", "N0", "large").returncode == 0
    lines = run("--once", "--book", BOOK, "large").stdout.splitlines()
    assert len(lines) == 100_003 and lines[0].endswith(", 99999 to chase")
    assert "  chases 1001, last " in lines[-1]


pairs = "".join(f"Notice: A{n}\n{LONG_AGO}Notice: B{n}\n{LONG_AGO}" for n in range(NOTICES))
write("in/2000-01-01/a", f"Sender: Harbor Office\n{pairs}")
with open("out", "w") as out, open("log", "w") as log:
    watcher = subprocess.Popen([PROGRAM, "--book", BOOK, "in"], stdout=out, stderr=log)
    try:
        check_many_at_once()
    finally:
        watcher.kill()
check_odd_books()
check_large()
