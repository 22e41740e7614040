#!/usr/bin/env python3
"""Presses Ctrl-Z under a real shell, and looks at the files as soon as its prompt is back."""
import contextlib
import glob
import json
import os
import shutil
import signal
import subprocess

from terminal import PROGRAM, Terminal

SAMPLE = os.path.join(os.path.dirname(os.path.abspath(__file__)), "..", "examples", "hilltop.json")
CTRL_Z, PROMPT, LEAVE_SCREEN = b"\x1a", b"shell> ", b"\x1b[?1049l"


def suspend_after(terminal, keys):
    """Returns what's left on the shell's screen."""
    terminal.type(keys + CTRL_Z)
    shown = terminal.wait_for(PROMPT)
    assert b"Stopped" in shown, shown
    return shown.rpartition(LEAVE_SCREEN)[2]


@contextlib.contextmanager
def open_sample():
    """Starts the program from a shell, with a fresh copy of the sample and an empty home folder."""
    shutil.copyfile(SAMPLE, "plan.json")
    shutil.rmtree("home", ignore_errors=True)
    os.mkdir("home")
    env = {"HOME": os.path.abspath("home"), "PS1": PROMPT.decode(), "PROGRAM": PROGRAM}
    with Terminal([shutil.which("bash"), "--norc", "-i"], env=env) as terminal:
        terminal.wait_for(PROMPT)
        terminal.type(b'"$PROGRAM" plan.json\n')
        terminal.wait_for(b"approved")
        job = os.tcgetpgrp(terminal.fd)
        try:
            yield terminal
        finally:
            with contextlib.suppress(ProcessLookupError):
                os.killpg(job, signal.SIGKILL)


def read(path):
    with open(path, "rb") as file:
        return file.read()


def pocket():
    return subprocess.check_output([PROGRAM, "plan.json", "--pocket"])


def rescued_slots():
    copies = glob.glob("home/star-party-rescue/*.json")
    return [json.loads(read(copy))["telescopes"][0]["slots"][0] for copy in copies]


def after_quitting(keys):
    with open_sample() as terminal:
        terminal.type(keys + b"q")
        terminal.wait_for(PROMPT)
    return read("plan.json")


# The change is in the file while the program is suspended, and after it's killed.
with open_sample() as terminal:
    assert b"NOT SAVED" not in suspend_after(terminal, b"+")
    assert b"18:45 Orion Nebula" in pocket()
assert b"18:45 Orion Nebula" in pocket() and rescued_slots() == []

# So is a search's result.
planned = after_quitting(b"P")
with open_sample() as terminal:
    suspend_after(terminal, b"P")
    assert read("plan.json") == planned != read(SAMPLE)

# If something else has changed the file, the shell's screen says so, and where the change is.
with open_sample() as terminal:
    theirs = read(SAMPLE).replace(b"Maya", b"Ann")
    with open("plan.json", "wb") as file:
        file.write(theirs)
    left = suspend_after(terminal, b"+")
    assert b"NOT SAVED" in left and b"Rescue copy: ~/star-party-rescue/plan-" in left, left
    assert read("plan.json") == theirs and rescued_slots() == [{"object": "Saturn", "minutes": 30}]
    terminal.type(b"fg\n")
    terminal.wait_for(b"18:15-18:45")

# A form that hasn't been handed in isn't saved, and is still there afterward.
with open_sample() as terminal:
    suspend_after(terminal, b"t Two")
    assert read("plan.json") == read(SAMPLE)
    terminal.type(b"fg\n")
    terminal.wait_for(b"Dob Two")
    suspend_after(terminal, b" More\x13")
    assert b"Dob Two More" in pocket()

# Once the terminal is given back, Ctrl-Z stops the program wherever it is, so the save comes first.
lengthened = after_quitting(b"+")
for keys in [b"+q", b"+\x03"]:
    with open_sample() as terminal:
        terminal.type(keys)
        terminal.wait_for(LEAVE_SCREEN)
        assert read("plan.json") == lengthened
