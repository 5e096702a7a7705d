"""What the scripts here share. Each starts in an empty folder, with the program in $PROGRAM."""
import contextlib
import os
import subprocess
import time

PROGRAM = os.environ["PROGRAM"]
LONG_AGO = "Ends: 2001-01-01T00:00:00Z\n"
FAR_AHEAD = "Ends: 9999-01-01T00:00:00Z\n"


def drop(path, contents, size=None):
    """Writes text or bytes in place, as a sender would, and pads them with zeros to `size`."""
    os.makedirs(os.path.dirname(path), exist_ok=True)
    with open(path, "wb") as file:
        file.write(contents.encode() if isinstance(contents, str) else contents)
        if size is not None:
            file.truncate(size)


def read(path):
    with open(path) as file:
        return file.read()


def run(*arguments):
    return subprocess.run([PROGRAM, *arguments], capture_output=True, text=True, timeout=60)


def last_list(output):
    """Returns the lines of the last list that was printed, without its heading."""
    return output.rpartition(" overdue at ")[2].splitlines()[1:]


class Watcher:
    """The program as it watches a tree."""

    def __init__(self, process, patience):
        self.process = process
        self.patience = patience

    def output(self):
        return read("out")

    def log(self):
        return read("log")

    def wait_until(self, is_ready, expected):
        """Waits until `is_ready` accepts what has been printed. `expected` describes that."""
        deadline = time.monotonic() + self.patience
        while not ((output := self.output()).endswith("\n") and is_ready(output)):
            assert time.monotonic() < deadline, f"expected {expected}, but got {output[-1000:]}"
            time.sleep(0.1)

    def wait_for_text(self, text):
        self.wait_until(lambda output: text in output, text)

    def wait_for_lines(self, words):
        """Waits until the list's lines begin with exactly these words, in any order."""
        def first_words(output):
            return sorted(line.split()[0] for line in last_list(output))

        self.wait_until(lambda output: first_words(output) == sorted(words), words)

    def wait_for_overdue(self, ids):
        """Waits until just these notices are overdue, whatever problems the list has."""
        def overdue(output):
            return {line.split()[0] for line in last_list(output) if "  lapsed " in line}

        self.wait_until(lambda output: overdue(output) == set(ids), sorted(ids))

    def wait_for_chases(self, count):
        """Waits until the list has this many notices to chase."""
        def heading(output):
            return output.rpartition(" overdue at ")[2].partition("\n")[0]

        ending = f", {count} to chase"
        self.wait_until(lambda output: heading(output).endswith(ending), ending)


@contextlib.contextmanager
def watching(*arguments, launcher=(), patience=60):
    """Runs the watcher until the block ends. Each wait for it fails after `patience` seconds."""
    with open("out", "w") as out, open("log", "w") as log:
        process = subprocess.Popen([*launcher, PROGRAM, *arguments], stdout=out, stderr=log)
    try:
        yield Watcher(process, patience)
    finally:
        process.kill()
        process.wait()
