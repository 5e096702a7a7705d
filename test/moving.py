#!/usr/bin/env python3
"""Runs the built program, $PROGRAM, on a large tree in which files keep moving."""
import datetime
import itertools
import os
import subprocess
import threading
import time

PROGRAM = os.environ["PROGRAM"]
LONG_AGO = "Ends: 2001-01-01T00:00:00Z\n"
FAR_AHEAD = "Ends: 9999-01-01T00:00:00Z\n"
STILL = 20_000
MOVING = 2250
MOVES_A_SECOND = 50


def drop(path, text):
    os.makedirs(os.path.dirname(path), exist_ok=True)
    with open(path, "w") as file:
        file.write(text)


def read(path):
    with open(path) as file:
        return file.read()


def wait_for(text):
    deadline = time.monotonic() + 60
    while text not in read("out"):
        assert time.monotonic() < deadline, f"{text} wasn't printed"
        time.sleep(0.1)


def archive(stop):
    for n in range(MOVING):
        os.rename(f"in/2025-01-01/{n}", f"in/archive/2025-01-01/{n}")
        # One that goes to a folder which has just been listed is missed in both.
        os.rename(f"in/2024-12-31/x{n}", f"in/{['2024-01-01', '2025-12-01'][n % 2]}/x{n}")
        if stop.wait(1 / MOVES_A_SECOND):
            return


def pass_round(stop):
    """Moves one extension on and on, far more often than the tree can be looked over."""
    months = itertools.cycle(f"in/2024-{month:02}-01/y" for month in range(12, 0, -1))
    for here, there in itertools.pairwise(months):
        os.rename(here, there)
        if stop.wait(0.002):
            return


def check(stop, stop_passing):
    wait_for(f"{MOVING} overdue at ")
    mover = threading.Thread(target=archive, args=[stop])
    passer = threading.Thread(target=pass_round, args=[stop_passing])
    mover.start()
    passer.start()
    end = datetime.datetime.now(datetime.timezone.utc) + datetime.timedelta(seconds=3)
    drop("in/2025-01-02/z", f"Notice: Z1\nEnds: {end.isoformat()}\n")
    wait_for("  Z1  lapsed ")
    assert mover.is_alive(), "the flag waited for the moves to stop"

    # With no watch to follow it by, --once could miss that one.
    stop_passing.set()
    passer.join()
    once = subprocess.run([PROGRAM, "--once", "in"], capture_output=True, text=True, timeout=60)
    assert mover.is_alive(), "--once waited for the moves to stop"
    assert once.returncode == 0 and once.stdout.startswith(f"{MOVING + 1} overdue at ")
    assert read("log").count("flag ") == MOVING + 1


for n in range(STILL):
    day = datetime.date(2024, 1, 1) + datetime.timedelta(n % 730)
    drop(f"in/{day}/s{n}", f"Notice: S{n}\n{FAR_AHEAD}")
for n in range(MOVING):
    drop(f"in/2025-01-01/{n}", f"Notice: M{n}\n{LONG_AGO}")
    drop(f"in/2024-12-31/x{n}", f"Notice: X{n}\n{FAR_AHEAD}")
drop("in/2024-12-01/y", f"Notice: Y\n{FAR_AHEAD}")
extended = [f"X{n}" for n in range(MOVING)] + ["Y"]
drop("in/2023-01-01/first", "".join(f"Notice: {id}\n{LONG_AGO}" for id in extended))
os.makedirs("in/archive/2025-01-01")

with open("out", "w") as out, open("log", "w") as log:
    process = subprocess.Popen([PROGRAM, "in"], stdout=out, stderr=log)
    stops = [threading.Event(), threading.Event()]
    try:
        check(*stops)
    finally:
        for stop in stops:
            stop.set()
        process.kill()
