#!/usr/bin/env python3
"""Runs the built program, $PROGRAM, as extensions go and other files take their inode numbers.

The simulated disk never uses an inode number twice, so only a real one can show this.
"""
import os
import subprocess
import time

COMMAND = [os.environ["PROGRAM"], "--attachment", ".pdf", "in"]
LONG_AGO = "Ends: 2001-01-01T00:00:00Z\n"
FAR_AHEAD = "Ends: 9999-01-01T00:00:00Z\n"
uploads = []


def drop(path, text):
    os.makedirs(os.path.dirname(path), exist_ok=True)
    with open(path, "w") as file:
        file.write(text)


def wait_for(ids):
    """Waits until just these notices are overdue."""
    deadline = time.monotonic() + 20
    while True:
        with open("out") as out:
            heading, _, rest = out.read().rpartition(" overdue at ")
        found = {line.split()[0] for line in rest.splitlines() if "  lapsed " in line}
        if heading and found == set(ids):
            return
        assert time.monotonic() < deadline, f"wrongly on or off the list: {sorted(found ^ set(ids))}"
        time.sleep(0.1)


def extend(ids):
    """Gives each notice an end that has passed, and an extension in a folder of its own."""
    for id in ids:
        drop(f"in/2000-01-01/{id}", f"Notice: {id}\n{LONG_AGO}")
        drop(f"in/2000-01-02/{id}/x.txt", f"Notice: {id}\n{FAR_AHEAD}")


def move_out(path):
    os.rename(path, "gone")
    os.remove("gone")


def back_up(path):
    os.rename(path, f"{path}~")
    os.remove(f"{path}~")


def link(path):
    os.symlink("elsewhere", path)


def upload(path):
    uploads.append(open(path, "wb", buffering=0))
    uploads[-1].write(b"%PDF-1.7\n")


def take_inode(inode, make, path):
    """Makes a file at this path, and tries a few times to have it given this inode number."""
    for _ in range(50):
        make(path)
        if os.lstat(path).st_ino == inode:
            return
        os.rename(path, f"spare/{os.lstat(path).st_ino}")
    make(path)


def check():
    wait_for([])
    for id, leave, make, name in [("A1", move_out, link, "latest"), ("A2", back_up, upload, "c.pdf")]:
        inode = os.stat(f"in/2000-01-02/{id}/x.txt").st_ino
        leave(f"in/2000-01-02/{id}/x.txt")
        take_inode(inode, make, f"in/2000-01-02/{id}/{name}")
    wait_for(["A1", "A2"])


os.mkdir("spare")
extend(["A1", "A2"])
with open("out", "w") as out, open("log", "w") as log:
    process = subprocess.Popen(COMMAND, stdout=out, stderr=log)
    try:
        check()
    finally:
        process.kill()
