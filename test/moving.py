#!/usr/bin/env python3
"""Runs the built program, $PROGRAM, on a large tree in which files keep moving."""
import datetime
import itertools
import os
import threading

from helpers import FAR_AHEAD, LONG_AGO, drop, run, watching

STILL = 20_000
MOVING = 2250
MOVES_A_SECOND = 50


def archive(stop):
    for n in range(MOVING):
        os.rename(f"in/2025-01-01/{n}", f"in/archive/2025-01-01/{n}")
        # One that goes to a folder which has just been listed is missed in both.
        os.rename(f"in/2024-12-31/x{n}", f"in/{['2024-01-01', '2025-12-01'][n % 2]}/x{n}")
        if stop.wait(1 / MOVES_A_SECOND):
            return


def pass_round(stop):
    """Moves one extension on and on, far more often than the tree can be looked over."""
    months = itertools.cycle(f"in/2024-{month:02}-01/y" for month in range(12, 0, -1))
    for here, there in itertools.pairwise(months):
        os.rename(here, there)
        if stop.wait(0.002):
            return


def check_list_is_prompt(watcher, stop, stop_passing):
    watcher.wait_for_text(f"{MOVING} overdue at ")
    mover = threading.Thread(target=archive, args=[stop])
    passer = threading.Thread(target=pass_round, args=[stop_passing])
    mover.start()
    passer.start()
    end = datetime.datetime.now(datetime.timezone.utc) + datetime.timedelta(seconds=3)
    drop("in/2025-01-02/z", f"Notice: Z1\nEnds: {end.isoformat()}\n")
    watcher.wait_for_text("  Z1  lapsed ")
    assert mover.is_alive(), "the flag waited for the moves to stop"

    # With no watch to follow it by, --once could miss that one.
    stop_passing.set()
    passer.join()
    once = run("--once", "in")
    assert mover.is_alive(), "--once waited for the moves to stop"
    assert once.returncode == 0 and once.stdout.startswith(f"{MOVING + 1} overdue at ")
    assert watcher.log().count("flag ") == MOVING + 1


for n in range(STILL):
    day = datetime.date(2024, 1, 1) + datetime.timedelta(n % 730)
    drop(f"in/{day}/s{n}", f"Notice: S{n}\n{FAR_AHEAD}")
for n in range(MOVING):
    drop(f"in/2025-01-01/{n}", f"Notice: M{n}\n{LONG_AGO}")
    drop(f"in/2024-12-31/x{n}", f"Notice: X{n}\n{FAR_AHEAD}")
drop("in/2024-12-01/y", f"Notice: Y\n{FAR_AHEAD}")
extended = [f"X{n}" for n in range(MOVING)] + ["Y"]
drop("in/2023-01-01/first", "".join(f"Notice: {id}\n{LONG_AGO}" for id in extended))
os.makedirs("in/archive/2025-01-01")

with watching("in") as watcher:
    stops = [threading.Event(), threading.Event()]
    try:
        check_list_is_prompt(watcher, *stops)
    finally:
        for stop in stops:
            stop.set()
