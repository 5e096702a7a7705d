#!/usr/bin/env python3
"""Runs the built program, $PROGRAM, as extensions go and other files take their inode numbers.

The simulated disk never uses an inode number twice, so only a real one can show this.
"""
import os
import time

from helpers import FAR_AHEAD, LONG_AGO, drop, watching

uploads = []


def extend(ids):
    """Gives each notice an end that has passed, and an extension in a folder of its own."""
    for id in ids:
        drop(f"in/2000-01-01/{id}", f"Notice: {id}\n{LONG_AGO}")
        drop(f"in/2000-01-02/{id}/x.txt", f"Notice: {id}\n{FAR_AHEAD}")


def move_out(path):
    os.rename(path, "gone")
    os.remove("gone")


def back_up(path):
    os.rename(path, f"{path}~")
    os.remove(f"{path}~")


def link(path):
    os.symlink("elsewhere", path)


def upload(path):
    uploads.append(open(path, "wb", buffering=0))
    uploads[-1].write(b"%PDF-1.7\n")


def denied(path):
    drop(path, "Notice: Z\n")
    os.chmod(path, 0)


def too_large(path):
    drop(path, "Notice: Z\n")
    os.truncate(path, 100_000_001)


def take_inode(inode, make, path):
    """Makes a file at this path, and tries a few times to have it given this inode number."""
    for _ in range(50):
        make(path)
        if os.lstat(path).st_ino == inode:
            return
        os.rename(path, f"spare/{os.lstat(path).st_ino}")
    make(path)


def give_way(id, leave, make, made_at, ends_at):
    folder = f"in/2000-01-02/{id}"
    inode = os.stat(f"{folder}/x.txt").st_ino
    leave(f"{folder}/x.txt")
    made_at, ends_at = (os.path.normpath(f"{folder}/{name}") for name in (made_at, ends_at))
    take_inode(inode, make, made_at)
    os.makedirs(os.path.dirname(ends_at), exist_ok=True)
    os.rename(made_at, ends_at)


def move_about(id, is_open, is_denied, names):
    path = f"in/2000-01-02/{id}/x.txt"
    if is_open:
        uploads.append(open(path, "wb", buffering=0))
    if is_denied:
        os.chmod(path, 0)
    for name in names:
        path, before = f"in/2000-01-02/{id}/{name}", path
        os.makedirs(os.path.dirname(path), exist_ok=True)
        os.rename(before, path)
    return path


# How an extension goes, what takes its inode, where that's made and where it's then put.
GOING = {
    f"{leave.__name__}-{make.__name__}-{place}": (leave, make, *names)
    for leave in [os.remove, move_out, back_up]
    for make in [link, os.mkfifo, upload, denied, too_large]
    for place, names in {
        "same_name": ("x.txt", "x.txt"),
        "beside": ("c.pdf", "c.pdf"),
        "renamed": ("c.part", "c.pdf"),
        "moved_in": ("../../../spare/c", "x.txt"),
        "new_folder": ("c.part", "new/c.pdf"),
    }.items()
}

# These extensions can't be read, but stay in the tree. One that's open has been emptied.
STAYING = {
    f"{state}-{route}": (state != "denied", state != "open", names)
    for state in ["open", "denied", "both"]
    for route, names in {
        "still": [],
        "renamed": ["y.txt"],
        "twice": ["y.tmp", "y.txt"],
        "new_folder": ["new/y.txt"],
    }.items()
    # Nothing says that it's the same file if it's changed, denied and moved unseen.
    if (state, route) != ("both", "new_folder")
}


def check_extensions(watcher):
    watcher.wait_for_overdue([])
    paths = [move_about(id, *how) for id, how in STAYING.items()]
    for id, how in GOING.items():
        give_way(id, *how)
    watcher.wait_for_overdue(GOING)

    # Nothing changes as the uploads go on.
    for file in uploads:
        file.write(b"More.\n")
    time.sleep(2.5)
    watcher.wait_for_overdue(GOING)
    assert watcher.log().count("flag ") == len(GOING)

    for path in paths:
        move_out(path)
    watcher.wait_for_overdue(GOING | STAYING)


# Root may read any file, unless the program is started without that privilege.
unprivileged = ["setpriv", "--bounding-set=-dac_override,-dac_read_search"]
launcher = unprivileged if os.geteuid() == 0 else []

os.mkdir("spare")
extend(GOING | STAYING)
with watching("--attachment", ".pdf", "in", launcher=launcher, patience=20) as watcher:
    check_extensions(watcher)
