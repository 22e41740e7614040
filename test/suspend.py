#!/usr/bin/env python3
"""Presses Ctrl-Z under a real shell, and looks at the files as soon as its prompt is back."""
import contextlib
import fcntl
import glob
import json
import os
import pty
import select
import shutil
import signal
import struct
import subprocess
import termios

PROGRAM = os.environ["PROGRAM"]
SAMPLE = os.path.join(os.path.dirname(os.path.abspath(__file__)), "..", "examples", "hilltop.json")
CTRL_Z, PROMPT, LEAVE_SCREEN = b"\x1a", b"shell> ", b"\x1b[?1049l"


class Terminal:
    def __init__(self, fd):
        self.fd = fd

    def type(self, keys, awaited):
        """Returns what's printed from then until `awaited` is."""
        os.write(self.fd, keys)
        shown = b""
        while awaited not in shown:
            assert select.select([self.fd], [], [], 30)[0], (awaited, shown)
            shown += os.read(self.fd, 65536)
        return shown

    def suspend_after(self, keys):
        """Returns what's left on the shell's screen."""
        shown = self.type(keys + CTRL_Z, PROMPT)
        assert b"Stopped" in shown, shown
        return shown.rpartition(LEAVE_SCREEN)[2]


@contextlib.contextmanager
def open_sample():
    """Starts the program from a shell, with a fresh copy of the sample and an empty home folder."""
    shutil.copyfile(SAMPLE, "plan.json")
    shutil.rmtree("home", ignore_errors=True)
    os.mkdir("home")
    ours, theirs = pty.openpty()
    fcntl.ioctl(theirs, termios.TIOCSWINSZ, struct.pack("HHHH", 24, 80, 0, 0))
    shell = subprocess.Popen(
        [shutil.which("bash"), "--norc", "-i"], stdin=theirs, stdout=theirs, stderr=theirs,
        env={"HOME": os.path.abspath("home"), "PS1": PROMPT.decode(), "PROGRAM": PROGRAM},
        start_new_session=True, preexec_fn=lambda: fcntl.ioctl(0, termios.TIOCSCTTY, 0),
    )
    os.close(theirs)
    terminal, job = Terminal(ours), None
    try:
        terminal.type(b"", PROMPT)
        terminal.type(b'"$PROGRAM" plan.json\n', b"approved")
        job = os.tcgetpgrp(ours)
        yield terminal
    finally:
        with contextlib.suppress(ProcessLookupError):
            if job:
                os.killpg(job, signal.SIGKILL)
        shell.kill()
        shell.wait()
        os.close(ours)


def read(path):
    with open(path, "rb") as file:
        return file.read()


def pocket():
    return subprocess.check_output([PROGRAM, "plan.json", "--pocket"])


def rescued_slots():
    copies = glob.glob("home/star-party-rescue/*.json")
    return [json.loads(read(copy))["telescopes"][0]["slots"][0] for copy in copies]


def after_quitting(keys):
    with open_sample() as terminal:
        terminal.type(keys + b"q", PROMPT)
    return read("plan.json")


# The change is in the file while the program is suspended, and after it's killed.
with open_sample() as terminal:
    assert b"NOT SAVED" not in terminal.suspend_after(b"+")
    assert b"18:45 Orion Nebula" in pocket()
assert b"18:45 Orion Nebula" in pocket() and rescued_slots() == []

# So is a search's result.
planned = after_quitting(b"P")
with open_sample() as terminal:
    terminal.suspend_after(b"P")
    assert read("plan.json") == planned != read(SAMPLE)

# If something else has changed the file, the shell's screen says so, and where the change is.
with open_sample() as terminal:
    theirs = read(SAMPLE).replace(b"Maya", b"Ann")
    with open("plan.json", "wb") as file:
        file.write(theirs)
    left = terminal.suspend_after(b"+")
    assert b"NOT SAVED" in left and b"Rescue copy: ~/star-party-rescue/plan-" in left, left
    assert read("plan.json") == theirs and rescued_slots() == [{"object": "Saturn", "minutes": 30}]
    terminal.type(b"fg\n", b"18:15-18:45")

# A form that hasn't been handed in isn't saved, and is still there afterward.
with open_sample() as terminal:
    terminal.suspend_after(b"t Two")
    assert read("plan.json") == read(SAMPLE)
    terminal.type(b"fg\n", b"Dob Two")
    terminal.suspend_after(b" More\x13")
    assert b"Dob Two More" in pocket()

# Once the terminal is given back, Ctrl-Z stops the program wherever it is, so the save comes first.
lengthened = after_quitting(b"+")
for keys in [b"+q", b"+\x03"]:
    with open_sample() as terminal:
        terminal.type(keys, LEAVE_SCREEN)
        assert read("plan.json") == lengthened
