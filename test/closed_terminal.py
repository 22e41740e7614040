#!/usr/bin/env python3
"""Closes a real terminal at NOT SAVED, under the program's real limits on files."""
import fcntl
import json
import os
import pty
import select
import struct
import subprocess
import termios
import time

PROGRAM = os.environ["PROGRAM"]
PLAN = {
    "site": {
        "name": "Test", "latitude": "40 N", "longitude": "105 W", "time_zone": "America/Denver",
        "date": "2027-01-09", "opens": "18:00", "closes": "20:00",
    },
    "telescopes": [{"name": "Dob", "skyline": "all 0", "slots": [{"minutes": 25}]}],
}


def close_at_not_saved(name, home, awaited):
    """Removes the plan's file, lengthens its slot, and closes the terminal once it shows `awaited`."""
    with open(name, "w") as file:
        json.dump(PLAN, file)
    ours, theirs = pty.openpty()
    fcntl.ioctl(theirs, termios.TIOCSWINSZ, struct.pack("HHHH", 24, 80, 0, 0))
    child = subprocess.Popen(
        [PROGRAM, name], stdin=theirs, stdout=theirs, stderr=theirs, start_new_session=True,
        env={} if home is None else {"HOME": home},
        preexec_fn=lambda: fcntl.ioctl(0, termios.TIOCSCTTY, 0),
    )
    os.close(theirs)

    def wait_for(text):
        shown, deadline = b"", time.monotonic() + 30
        while text not in shown:
            assert select.select([ours], [], [], max(deadline - time.monotonic(), 0))[0], (text, shown)
            shown += os.read(ours, 65536)

    try:
        wait_for(b"approved")
        os.remove(name)
        os.write(ours, b"+?")
        wait_for(awaited)
        os.close(ours)
        assert child.wait(30) != 0 and not os.path.exists(name)
    finally:
        child.kill()


# The first is closed as soon as the keys have been read, so it's likely to be rescued on the way out.
for number, (name, start, awaited) in enumerate([
    (b"party.json", b"party-", b"Help"),
    (b"caf\xe9 night.json", b"caf\xe9 night-", b"Rescue"),
    (b"n" * 250 + b".json", b"n" * 241 + b"-", b"Rescue"),
]):
    home = os.path.abspath(f"home{number}")
    os.mkdir(home)
    close_at_not_saved(name, home, awaited)
    folder = os.fsencode(f"{home}/star-party-rescue")
    [copy] = os.listdir(folder)
    assert copy.startswith(start) and os.stat(folder).st_mode & 0o077 == 0, copy
    with open(os.path.join(folder, copy), encoding="utf-8") as file:
        assert json.load(file)["telescopes"][0]["slots"][0]["minutes"] == 30

# The program starts and goes on, even where the place that its limits name can't be used.
os.mkdir("blocked")
open("blocked/star-party-rescue", "w").close()
before = sorted(os.listdir())
for home in [None, "", os.path.abspath("missing"), os.path.abspath("blocked")]:
    close_at_not_saved(b"party.json", home, b"either")
    assert sorted(os.listdir()) == before and os.path.getsize("blocked/star-party-rescue") == 0
